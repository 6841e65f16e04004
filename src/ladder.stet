// Turns the rungs that the search found into the lines that are printed.
import ./exact { Checker }
import ./figure { Digits }
import ./fraction { Fraction }
import ./search { Formula }

const usual_digits = 3

pub data Line { formula: Formula, figure: Text }

pub fn lines_of(rungs: [Formula], size: Fraction) -> List<Line> {
  var lines = List<Line>()
  for at, formula in rungs {
    (figure, _) = figure_of(formula, rungs.get(at - 1), size)
    lines.push(Line { formula, figure })
  }

  lines
}

pub fn written(lines: [Line]) -> Text {
  var text = "length  within    formula"
  for Line { formula, figure } in lines {
    length = "{formula.length()}".pad_start(6)
    text.add("\n{length}  {figure}  {formula.written()}")
  }

  text
}

// Returns a rung's figure, and a checker with that as its tolerance. The figure is read back from
// its text, so that what's checked is what's printed.
fn figure_of(formula: Formula, above: read Formula?, size: Fraction) -> (Text, Checker) {
  var digits: Digits = usual_digits
  loop {
    text = figure.of_gap(formula.left, formula.right, size, digits)
    within = Checker.new(size, Fraction.parse(text) else panic("a figure can't be read back"))
    if not formula.holds(within) { panic("a figure is below its gap") }
    rival = above else return (text, within)
    if not rival.holds(within) { return (text, within) }
    digits += 1
  }
}
