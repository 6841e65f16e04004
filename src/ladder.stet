// Turns the rungs that the search found into the lines that are printed.
import ./exact { Checker }
import ./figure { Digits }
import ./fraction { Fraction }
import ./rules
import ./search { Formula }

const usual_digits = 3

pub data Line { formula: Formula, figure: Text, is_shared: Bool }

pub fn lines_of(rungs: [Formula], size: Fraction, step: Fraction) -> List<Line> {
  neighbors = neighbors_of(size, step)
  var lines = List<Line>()
  for at, formula in rungs {
    (figure, within) = figure_of(formula, rungs.get(at - 1), size)
    is_shared = neighbors.any(neighbor => fits(formula, neighbor, within))
    lines.push(Line { formula, figure, is_shared })
  }

  lines
}

pub fn written(lines: [Line]) -> Text {
  var text = "length  within    formula"
  for Line { formula, figure, is_shared } in lines {
    length = "{formula.length()}".pad_start(6)
    text.add("\n{length}  {figure}  {formula.written()}")
    if is_shared { text.add("  (shared)") }
  }

  text
}

// Returns a rung's figure, as text and as a number. The number is read back from the text, so that
// what's checked is what's printed.
fn figure_of(formula: Formula, above: read Formula?, size: Fraction) -> (Text, Fraction) {
  var digits: Digits = usual_digits
  loop {
    text = figure.of_gap(formula.left, formula.right, size, digits)
    within = Fraction.parse(text) else panic("a figure can't be read back")
    checker = Checker.new(size, within)
    if not formula.holds(checker) { panic("a figure is below its gap") }
    rival = above else return (text, within)
    if not rival.holds(checker) { return (text, within) }
    digits += 1
  }
}

fn neighbors_of(size: Fraction, step: Fraction) -> List<Fraction> {
  var sizes: List<Fraction> = [size.add(step)]
  if size.checked_sub(step) is some(smaller) { sizes.push(smaller) }
  sizes.filter(neighbor => rules.is_allowed_size(neighbor))
}

// The exact check can only take a formula whose parts are all defined, so the rules come first.
fn fits(formula: Formula, size: Fraction, within: Fraction) -> Bool {
  rules.is_allowed_side(formula.left, size) and formula.holds(Checker.new(size, within))
}
