// Turns the rungs that the search found into the lines that are printed.
import ./exact { Checker }
import ./figure { Digits, Figure, usual_digits }
import ./fill { is_true_with }
import ./fraction { Fraction }
import ./rules
import ./search { Formula, Limit }

// If it has a number, that's written in place of the size.
pub data Line { formula: Formula, figure: Figure, is_shared: Bool, number: Text? = none }

// The formula is true within the number that the figure's text stands for, both for the size and as
// it's written.
pub spec fn Line.is_true(self, size: Fraction) -> Bool {
  opaque

  @figure.covers(@formula, size)
    and if @number is some(number) { is_true_with(@formula, number, @figure.value) }
}

// If its formula is within the tolerance for the size, then it still is as it's written.
pub spec fn Line.stays_within(self, size: Fraction, tolerance: Fraction) -> Bool {
  if @number is some(number) {
    @formula.is_false(size, tolerance) or is_true_with(@formula, number, tolerance)
  }
}

pub fn lines_of(rungs: [Formula], size: Fraction, step: Fraction, limit: Limit) -> List<Line> {
  claim result.size == rungs.size
  claim every at, line in result { identical(line.formula, rungs[at]) and line.is_true(size) }
  claim every line in result { line.number is none }

  // Each figure is too small for the rung above.
  claim every at in 1..result.size { rungs[at - 1].is_false(size, result[at].figure.value) }

  neighbors = neighbors_of(size, step)
  var lines = List<Line>()
  for at, formula in rungs {
    figure = figure_of(formula, rungs.get(at - 1), size, limit)
    is_shared = neighbors.any(neighbor => fits(formula, neighbor, figure.value))
    lines.push(Line { formula, figure, is_shared })
  }

  lines
}

// Gives the line a number for the size, and changes nothing else.
pub fn Line.fill_in(edit self, size: Fraction, tolerance: Fraction?) {
  claim @number is not none and identical(self, Line { ..old self, number: @number })
  claim if (old self).is_true(size) { @is_true(size) }
  claim if tolerance is some(asked) { @stays_within(size, asked) }

  var tolerances: List<Fraction> = [@figure.value]

  // The last rung's figure may be above the tolerance that the ladder stopped for.
  if tolerance is some(asked) {
    var checker = Checker.new(size)
    if @formula.holds(edit checker, asked) { tolerances.push(asked) }
  }

  @number = fill.number_for(@formula, size, tolerances)
}

pub fn written(lines: [Line]) -> Text {
  var text = "length  within    formula"
  for Line { formula, figure, is_shared, number } in lines {
    length = "{formula.length()}".pad_start(6)
    text.add("\n{length}  {figure.text}  {formula.written(number)}")
    if is_shared { text.add("  (shared)") }
  }

  text
}

// Rounds a rung's gap up to the fewest digits at which no shorter formula is within it.
fn figure_of(formula: Formula, above: read Formula?, size: Fraction, limit: Limit) -> Figure {
  claim result.covers(formula, size)
  claim if above is some(rung) { rung.is_false(size, result.value) }

  var checker = Checker.new(size), digits: Digits = usual_digits
  loop {
    within = figure.of_gap(formula, edit checker, digits)
    rung = above else return within
    if not admits_shorter(edit checker, within.value, rung, formula.length(), limit) {
      return within
    }

    digits += 1
  }
}

// Whether a formula with fewer than `length` symbols holds. If the rung above doesn't, only one
// that ties with it can, and only if the tolerance is the same float as their gaps.
fn admits_shorter(
  edit checker: Checker,
  within: Fraction,
  above: Formula,
  length: Int,
  limit: Limit,
) -> Bool {
  if above.holds(edit checker, within) { return true }
  above.ties_with(within)
    and search.shortest_formula(edit checker, within, limit) is some(shortest)
    and shortest.length() < length
}

fn neighbors_of(size: Fraction, step: Fraction) -> List<Fraction> {
  var sizes: List<Fraction> = [size.add(step)]
  if size.checked_sub(step) is some(smaller) { sizes.push(smaller) }
  sizes.filter(neighbor => rules.is_in_range(neighbor))
}

// The exact check can only take a formula whose parts are all defined, so the rules come first.
fn fits(formula: Formula, size: Fraction, within: Fraction) -> Bool {
  if not rules.can_be_side(formula.left, size) { return false }
  var checker = Checker.new(size)
  formula.holds(edit checker, within)
}
