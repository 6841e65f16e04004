// Turns the rungs that the search found into the lines that are printed.
import ./exact { Checker }
import ./figure { Digits }
import ./fraction { Fraction }
import ./rules
import ./search { Formula, Limit }

const usual_digits = 3

pub data Line { formula: Formula, figure: Text, is_shared: Bool }

// The formula is true within the number that the figure's text stands for.
pub spec fn Line.is_true(self, size: Fraction) -> Bool {
  Fraction.parse_tolerance(@figure, size) is some(within) and @formula.is_true(size, within)
}

// Its figure is too small for the other formula.
spec fn Line.rules_out(self, other: Formula, size: Fraction) -> Bool {
  Fraction.parse_tolerance(@figure, size) is some(within) and other.is_false(size, within)
}

pub fn lines_of(rungs: [Formula], size: Fraction, step: Fraction, limit: Limit) -> List<Line> {
  claim result.size == rungs.size
  claim every at, line in result { identical(line.formula, rungs[at]) and line.is_true(size) }
  claim every at in 1..result.size { result[at].rules_out(rungs[at - 1], size) }

  neighbors = neighbors_of(size, step)
  var lines = List<Line>()
  for at, formula in rungs {
    (figure, within) = figure_of(formula, rungs.get(at - 1), size, limit)
    is_shared = neighbors.any(neighbor => fits(formula, neighbor, within))
    lines.push(Line { formula, figure, is_shared })
  }

  lines
}

pub fn written(lines: [Line]) -> Text {
  var text = "length  within    formula"
  for Line { formula, figure, is_shared } in lines {
    length = "{formula.length()}".pad_start(6)
    text.add("\n{length}  {figure}  {formula.written()}")
    if is_shared { text.add("  (shared)") }
  }

  text
}

// Returns a rung's figure, as text and as a number. The number is read back from the text, so that
// what's checked is what's printed.
fn figure_of(
  formula: Formula,
  above: read Formula?,
  size: Fraction,
  limit: Limit,
) -> (Text, Fraction) {
  claim Fraction.parse_tolerance(result.0, size) == result.1 and formula.is_true(size, result.1)
  claim if above is some(rung) { rung.is_false(size, result.1) }

  var digits: Digits = usual_digits
  loop {
    text = figure.of_gap(formula.left, formula.right, size, digits)
    within = Fraction.parse_tolerance(text, size) else panic("a figure can't be read back")
    checker = Checker.new(size, within)
    if not formula.holds(checker) { panic("a figure is below its gap") }
    if above is some(rung) and admits_shorter(checker, rung, formula.length(), limit) {
      digits += 1
    } else {
      return (text, within)
    }
  }
}

// Whether a formula with fewer than `length` symbols holds. If the rung above doesn't, only one
// that ties with it can, and only if the tolerance is the same float as their gaps.
fn admits_shorter(checker: Checker, above: Formula, length: Int, limit: Limit) -> Bool {
  if above.holds(checker) { return true }
  above.ties_with(checker.tolerance)
    and search.shortest_formula(checker.size, checker.tolerance, limit) is some(shortest)
    and shortest.length() < length
}

fn neighbors_of(size: Fraction, step: Fraction) -> List<Fraction> {
  var sizes: List<Fraction> = [size.add(step)]
  if size.checked_sub(step) is some(smaller) { sizes.push(smaller) }
  sizes.filter(neighbor => rules.is_allowed_size(neighbor))
}

// The exact check can only take a formula whose parts are all defined, so the rules come first.
fn fits(formula: Formula, size: Fraction, within: Fraction) -> Bool {
  rules.is_allowed_side(formula.left, size) and formula.holds(Checker.new(size, within))
}
