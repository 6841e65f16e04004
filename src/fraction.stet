// The numbers that the user types, kept exactly.
import big { Nat }
import ./meaning { Ratio }

// A larger exponent would take a long time to expand, and no shoe or tolerance needs one.
const max_exponent = 9999

const float_bits = 53

// A number that's zero or more.
pub data Fraction { numerator: Nat, denominator: Nat } where not denominator.is_zero()

pub spec fn Fraction.ratio(self) -> Ratio {
  Ratio { top: @numerator.value(), bottom: @denominator.value() }
}

// Reads a decimal such as 42, 9.5, .001 or 1e-9.
pub fn Fraction.parse(text: Str) -> Fraction? { parse_decimal(text, -max_exponent) }

// Reads a decimal, or a shoe's label such as 9 1/2. A fraction alone isn't a size, since 41/42 on a
// shoe means two sizes.
pub fn Fraction.parse_size(text: Str) -> Fraction? {
  (whole, some(part)) = text.cut(' ') else return Fraction.parse(text)
  units = Fraction { numerator: try parse_digits(whole), denominator: Nat.from_u64(1) }
  units.add(try parse_proper(part))
}

// Reads what a size may be, or a fraction alone such as 2/3.
pub fn Fraction.parse_step(text: Str) -> Fraction? {
  parse_proper(text) else Fraction.parse_size(text)
}

// A size with thousands of decimals may match pi in all of them, so its gaps need lower exponents.
// This allows about three places for each of its own.
pub fn Fraction.parse_tolerance(text: Str, size: Fraction) -> Fraction? {
  parse_decimal(text, -max(max_exponent, size.denominator.bit_length()))
}

fn parse_decimal(text: Str, least_exponent: Int) -> Fraction? {
  lowered = text.lower_ascii()
  (mantissa, exponent_text) = lowered.cut('e')
  exponent = try (exponent_text else "0").to_int()
  if not least_exponent <= exponent <= max_exponent { return none }

  (whole, after_point) = mantissa.cut('.')
  decimals = after_point else ""
  digits = try parse_digits("{whole}{decimals}")
  shift = exponent - decimals.size
  ten = Nat.from_u64(10)
  Fraction { numerator: digits.mul(ten.pow(max(shift, 0))), denominator: ten.pow(max(-shift, 0)) }
}

// Reads a fraction whose top is at least 1 and less than its bottom.
fn parse_proper(text: Str) -> Fraction? {
  (top, bottom) = text.cut('/')
  (numerator, denominator) = (try parse_digits(top), try parse_digits(try bottom))
  if numerator.is_zero() or numerator.compare(denominator) >= 0 { return none }
  Fraction { numerator, denominator }
}

fn parse_digits(text: Str) -> Nat? { Nat.parse_decimal(text, text.size) }

// Its bottom is a power of ten.
pub fn Fraction.is_decimal(self) -> Bool {
  @denominator.trailing_zeros() is some(zeros) and @denominator == Nat.from_u64(10).pow(zeros)
}

pub fn Fraction.is_at_most(self, other: Fraction) -> Bool {
  claim result == @ratio().is_at_most(other.ratio())

  @numerator.mul(other.denominator).compare(other.numerator.mul(@denominator)) <= 0
}

pub fn Fraction.add(self, other: Fraction) -> Fraction {
  Fraction {
    numerator: @numerator.mul(other.denominator).add(other.numerator.mul(@denominator)),
    denominator: @denominator.mul(other.denominator),
  }
}

// Returns none if the difference is negative.
pub fn Fraction.checked_sub(self, other: Fraction) -> Fraction? {
  Fraction {
    numerator: try @numerator.mul(other.denominator).checked_sub(other.numerator.mul(@denominator)),
    denominator: @denominator.mul(other.denominator),
  }
}

// Writes it to some number of places, halves up, with no trailing zeros or bare point.
pub fn Fraction.rounded(self, places: Size) -> Text {
  doubled = @numerator.mul(Nat.from_u64(10).pow(places)).shl(1)
  division = doubled.add(@denominator).div_rem(@denominator.shl(1)) else panic("a bottom is zero")
  var digits = division.quotient.decimal().pad_start(places + 1, '0')
  digits.insert(digits.size - places, ".")
  while digits.ends_with("0") { _ = digits.pop() }
  digits.trim_suffix(".")
}

// Returns the nearest F64, which is infinity if the number is too large for any other.
pub fn Fraction.to_float(self) -> F64 {
  @numerator.to_integer().divide_to_float(@denominator.to_integer()) else F64.infinity()
}

// The float has to be finite, and zero or more.
pub fn Fraction.of_float(number: F64) -> Fraction {
  (mantissa, exponent) = number.frexp()
  digits = mantissa.ldexp(float_bits).to_int() else panic("it isn't finite")
  shift = exponent - float_bits
  Fraction {
    numerator: Nat.from_u64(u64(digits)).shl(max(shift, 0)),
    denominator: Nat.from_u64(1).shl(max(-shift, 0)),
  }
}
