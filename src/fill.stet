// Chooses the number that --fill writes in place of the word "size".
import ./exact { Checker }
import ./fraction { Fraction }
import ./rules
import ./search { Formula }

const usual_places = 2

// A size may need thousands of places, which would be too slow to try one by one.
const doubles_from = 50

// The formula is true for the number that the text stands for, as a reader would work it out.
pub spec fn is_true_with(formula: Formula, number: Str, tolerance: Fraction) -> Bool {
  Fraction.parse(number) is some(size) and formula.is_true(size, tolerance)
}

// Rounds the size to two places, or to more if the formula would then be false or undefined.
//
// For the size itself, the formula has to hold within each tolerance. Its gap is never exactly a
// tolerance, so it also holds for any number that's near enough, and the loop ends.
pub fn number_for(formula: Formula, size: Fraction, tolerances: [Fraction]) -> Text {
  claim every tolerance in tolerances { is_true_with(formula, result, tolerance) }

  var places: Size = usual_places
  loop {
    text = size.rounded(places)
    number = Fraction.parse(text) else panic("a rounded size can't be read back")

    // The exact check can only take a formula whose parts are all defined.
    if rules.has_usable_parts(formula.left, number)
        and holds_within_all(formula, number, tolerances) {
      return text
    }

    places = if places < doubles_from { places + 1 } else { places * 2 }
  }
}

fn holds_within_all(formula: Formula, size: Fraction, tolerances: [Fraction]) -> Bool {
  claim if result {
    every tolerance in tolerances { formula.is_true(size, tolerance) }
  }

  var checker = Checker.new(size)
  for tolerance in tolerances {
    if not formula.holds(edit checker, tolerance) { return false }
  }

  true
}
