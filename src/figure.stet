// Writes a formula's true gap as a figure such as 2.67e-07, rounded up and never down.
import big { Nat }
import ./enclosure { divide_down, divide_up }
import ./exact { Checker }
import ./expression { Expression }
import ./fraction { Fraction }
import ./search { Formula }

// How many significant digits a figure has.
pub type Digits = Int where it >= 2

pub const usual_digits = 3

// The text can be given as a tolerance. The formula is true within it, and it's no larger than the
// tolerance that was asked for.
pub spec fn is_quotable(figure: Str, formula: Formula, size: Fraction, asked: Fraction) -> Bool {
  Fraction.parse_tolerance(figure, size) is some(within)
    and formula.is_true(size, within)
    and within.ratio().is_at_most(asked.ratio())
}

// The formula has to be one that `Checker.check` can take. Its gap is then transcendental, so it
// isn't exactly any figure, and at some precision both of its bounds round alike.
pub fn of_gap(left: Expression, right: Expression, edit checker: Checker, digits: Digits) -> Text {
  claim checker.size == old checker.size

  loop {
    (low, high) = checker.gap_bounds(left, right)
    if figure_between(low, high, digits) is some(figure) { return figure }
    checker.sharpen()
  }
}

// Rounds the gap up to the usual digits, or to the fewest more at which it isn't above the
// tolerance. That has to be a decimal, within which the formula holds.
pub fn within_tolerance(formula: Formula, edit checker: Checker, tolerance: Fraction) -> Text {
  claim checker.size == old checker.size and is_quotable(result, formula, checker.size, tolerance)

  loop {
    (low, high) = checker.gap_bounds(formula.left, formula.right)
    if figure_between(low, high, digits_below(low, tolerance)) is some(figure) {
      within = checked(figure, formula, edit checker)
      if not within.is_at_most(tolerance) { panic("a figure is above the tolerance") }
      return figure
    }

    checker.sharpen()
  }
}

// Reads a figure back from its text, so that what's checked is what's printed.
pub fn checked(figure: Str, formula: Formula, edit checker: Checker) -> Fraction {
  claim checker.size == old checker.size
  claim Fraction.parse_tolerance(figure, checker.size) == result
  claim formula.is_true(checker.size, result)

  within = Fraction.parse_tolerance(figure, checker.size) else panic("a figure can't be read back")
  if not formula.holds(edit checker, within) { panic("a figure is below its gap") }
  within
}

// Returns the figure that all numbers from `low` to `high` round up to, if there's just one.
fn figure_between(low: Fraction, high: Fraction, digits: Digits) -> Text? {
  if low.numerator.is_zero() { return none }
  figure = rounded_up(high, digits)
  if rounded_up(low, digits) == figure { figure } else { none }
}

// A figure for anything that's just above the number is within a larger decimal once it reaches the
// first digit at which the two differ. They may share thousands, too many to round to one by one.
fn digits_below(number: Fraction, decimal: Fraction) -> Digits {
  below = divide_down(number.numerator.mul(decimal.denominator), number.denominator).decimal()
  above = decimal.numerator.decimal()
  if below.size < above.size { return usual_digits }
  var shared = 0
  while shared < below.size and below[shared] == above[shared] { shared += 1 }
  max(usual_digits, shared + 1)
}

fn rounded_up(number: Fraction, digits: Digits) -> Text {
  require not number.numerator.is_zero()

  // It starts with too many places, however small the number is.
  ten = Nat.from_u64(10)
  var places = digits + number.denominator.decimal().size
  var units = divide_up(number.numerator.mul(ten.pow(places)), number.denominator)

  // If rounding up carries, as from 9.999, it takes a second round.
  while units.decimal().size > digits {
    extra = units.decimal().size - digits
    units = divide_up(units, ten.pow(extra))
    places -= extra
  }

  (written, exponent) = (units.decimal(), digits - 1 - places)
  sign = if exponent < 0 { "-" } else { "+" }
  "{written[..1]}.{written[1..]}e{sign}{exponent.abs().zero_pad(2)}"
}
