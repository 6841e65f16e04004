// Writes a formula's true gap as a figure such as 2.67e-07, rounded up and never down.
import big { Nat }
import ./enclosure { divide_up }
import ./exact
import ./expression { Expression }
import ./fraction { Fraction }
import ./search { Formula }

// How many significant digits a figure has.
pub type Digits = Int where it >= 2

// The text can be given as a tolerance. The formula is true within it, and it's no larger than the
// tolerance that was asked for.
pub spec fn is_quotable(figure: Str, formula: Formula, size: Fraction, asked: Fraction) -> Bool {
  Fraction.parse_tolerance(figure, size) is some(within)
    and formula.is_true(size, within)
    and within.ratio().is_at_most(asked.ratio())
}

// The formula has to be one that `Checker.check` can take. Its gap is then transcendental, so it
// isn't exactly any figure, and at some precision both of its bounds round alike.
pub fn of_gap(left: Expression, right: Expression, size: Fraction, digits: Digits) -> Text {
  var bits = exact.first_bits(size)
  loop {
    (low, high) = exact.gap_bounds(left, right, size, bits)
    figure = rounded_up(high, digits)
    if not low.numerator.is_zero() and rounded_up(low, digits) == figure { return figure }
    bits *= 2
  }
}

fn rounded_up(number: Fraction, digits: Digits) -> Text {
  require not number.numerator.is_zero()

  // It starts with too many places, however small the number is.
  ten = Nat.from_u64(10)
  var places = digits + number.denominator.decimal().size
  var units = divide_up(number.numerator.mul(ten.pow(places)), number.denominator)

  // If rounding up carries, as from 9.999, it takes a second round.
  while units.decimal().size > digits {
    extra = units.decimal().size - digits
    units = divide_up(units, ten.pow(extra))
    places -= extra
  }

  (written, exponent) = (units.decimal(), digits - 1 - places)
  sign = if exponent < 0 { "-" } else { "+" }
  "{written[..1]}.{written[1..]}e{sign}{exponent.abs().zero_pad(2)}"
}
