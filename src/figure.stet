// Writes a formula's true gap as a figure such as 2.67e-07, rounded up and never down.
import big { Nat }
import ./enclosure { divide_down, divide_up }
import ./exact { Checker }
import ./fraction { Fraction }
import ./search { Formula }

// How many significant digits a figure has.
pub type Digits = Int where it >= 2

pub const usual_digits = 3

// The text that's printed, and the number that's read back from it. Only `checked` makes one.
pub type Figure { pub readonly text: Text, pub readonly value: Fraction }

// Given as a tolerance, its text stands for its value, and the formula is true within that.
pub spec fn Figure.covers(self, formula: Formula, size: Fraction) -> Bool {
  Fraction.parse_tolerance(@text, size) == @value and formula.is_true(size, @value)
}

// It covers the formula, and it's no larger than the tolerance that was asked for.
pub spec fn Figure.is_quotable(self, formula: Formula, size: Fraction, asked: Fraction) -> Bool {
  @covers(formula, size) and @value.ratio().is_at_most(asked.ratio())
}

// The formula has to be one that `Checker.check` can take. Its gap is then transcendental, so it
// isn't exactly any figure, and at some precision both of its bounds round alike.
pub fn of_gap(formula: Formula, edit checker: Checker, digits: Digits) -> Figure {
  claim checker.size == old checker.size and result.covers(formula, checker.size)

  loop {
    (low, high) = checker.gap_bounds(formula.left, formula.right)
    if figure_between(low, high, digits) is some(text) {
      return checked(text, formula, edit checker)
    }

    checker.sharpen()
  }
}

// Rounds the gap up to the usual digits, or to the fewest more at which it isn't above the
// tolerance.
pub fn within_tolerance(formula: Formula, edit checker: Checker, tolerance: Fraction) -> Figure {
  // Otherwise no number of digits would do, and the loop wouldn't end.
  proved require formula.is_true(checker.size, tolerance)
  claim checker.size == old checker.size and result.is_quotable(formula, checker.size, tolerance)

  var digits: Digits = usual_digits
  loop {
    figure = of_gap(formula, edit checker, digits)
    if figure.value.is_at_most(tolerance) { return figure }

    // Rounding up at a digit that the gap shares with the tolerance always goes past it, as when
    // 0.141592 becomes 0.14160 and passes 0.141599. So it skips those, which may be thousands.
    (low, _) = checker.gap_bounds(formula.left, formula.right)
    digits = max(digits, shared_digits(low, tolerance)) + 1
  }
}

// Reads a figure back from its text, so that what's checked is what's printed.
fn checked(take text: Text, formula: Formula, edit checker: Checker) -> Figure {
  claim checker.size == old checker.size and result.covers(formula, checker.size)

  value = Fraction.parse_tolerance(text, checker.size) else panic("a figure can't be read back")
  if not formula.holds(edit checker, value) { panic("a figure is below its gap") }
  Figure { text, value }
}

// Returns the figure that all numbers from `low` to `high` round up to, if there's just one.
fn figure_between(low: Fraction, high: Fraction, digits: Digits) -> Text? {
  if low.numerator.is_zero() { return none }
  figure = rounded_up(high, digits)
  if rounded_up(low, digits) == figure { figure } else { none }
}

// Counts the significant digits at the start of both numbers that are the same. It only looks at
// the places that the first one has.
fn shared_digits(a: Fraction, b: Fraction) -> Int {
  scale = Nat.from_u64(10).pow(places_in(a))
  first = divide_down(a.numerator.mul(scale), a.denominator).decimal()
  second = divide_down(b.numerator.mul(scale), b.denominator).decimal()
  if first.size != second.size { return 0 }
  var shared = 0
  while shared < first.size and first[shared] == second[shared] { shared += 1 }
  shared
}

fn rounded_up(number: Fraction, digits: Digits) -> Text {
  require not number.numerator.is_zero()

  // It starts with too many places, however small the number is.
  ten = Nat.from_u64(10)
  var places = digits + places_in(number)
  var units = divide_up(number.numerator.mul(ten.pow(places)), number.denominator)

  // If rounding up carries, as from 9.999, it takes a second round.
  while units.decimal().size > digits {
    extra = units.decimal().size - digits
    units = divide_up(units, ten.pow(extra))
    places -= extra
  }

  (written, exponent) = (units.decimal(), digits - 1 - places)
  sign = if exponent < 0 { "-" } else { "+" }
  "{written[..1]}.{written[1..]}e{sign}{exponent.abs().zero_pad(2)}"
}

// It's at least the number of digits in its bottom, as a bit is less than 0.302 of a digit. Writing
// them out to count them would be slow.
fn places_in(number: Fraction) -> Int { number.denominator.bit_length() * 302 / 1000 + 1 }
