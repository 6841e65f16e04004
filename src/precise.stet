// Values to about 28 digits, which is what it takes to tell a table's values apart. Their estimates
// can't: 7 + 7.000000000000001 and 2 * 7.000000000000001 differ by less than their rounding.
//
// An estimate is far narrower than its value, so one more float can say just where in it the value
// is. Each operation works out that offset from its operands', and from what its own rounding lost.
import big { Integer, Nat }
import math
import ./estimate { Estimate, mantissa_bits }
import ./expression { Binary, Unary }
import ./fraction { Fraction }

// The value is `offset` above the estimate's low end. That means nothing unless it's usable.
pub data Precise { estimate: Estimate, offset: F64 }

// Where a value may be, on a scale that divides the step from each float to the next.
pub data Place { low: i128, high: i128 }

// An offset is wrong by less than one part in 2 to this power of its estimate's width. Operations
// magnify that error as they do the width, and each adds a few roundings of a part in 2^53.
const offset_bits = 44

// A place has this many bits more than a float.
const place_bits = 48

// How far pi is above its nearest float.
const pi_remainder = 1.2246467991473532e-16

// The number has to be within the range of values.
pub fn Precise.of(number: Fraction) -> Precise {
  // This many bits make any such float a whole number.
  bits = 64
  nearest = number.to_float()
  units = Integer.from_float(nearest.ldexp(bits)) else panic("it's out of range")
  denominator = number.denominator.to_integer()
  excess = number.numerator.shl(bits).to_integer().sub(units.mul(denominator))
  remainder = excess.divide_to_float(denominator.shl(bits)) else panic("a remainder is small")
  Precise.near(nearest, remainder)
}

pub fn Precise.pi() -> Precise { Precise.near(math.pi, pi_remainder) }

// The value is `remainder` above its nearest float.
pub fn Precise.near(nearest: F64, remainder: F64 = 0.0) -> Precise {
  estimate = Estimate.around(nearest)
  Precise { estimate, offset: nearest - estimate.low + remainder }
}

pub inline fn Precise.apply(self, operation: Unary) -> Precise {
  estimate = @estimate.apply(operation)
  (x, low) = (@estimate.low, estimate.low)
  offset = match operation {
    :square => x.mul_add(x, -low) + @offset * (x + @nearest())
    :root => (low.mul_add(-low, x) + @offset) / (low + @nearest().sqrt())
  }

  Precise { estimate, offset }
}

pub inline fn Precise.combine(self, operation: Binary, other: Precise) -> Precise {
  estimate = @estimate.combine(operation, other.estimate)
  (x, y, low) = (@estimate.low, other.estimate.low, estimate.low)
  offset = match operation {
    :add => sum_above(x, y, low) + (@offset + other.offset)
    :subtract => sum_above(x, -y, low) + (@offset - other.offset)
    // The tables may swap the operands, so this rounds the same either way around.
    :multiply => x.mul_add(y, -low) + (x * other.offset + y * @offset) + @offset * other.offset
    :divide => (low.mul_add(-y, x) + @offset - low * other.offset) / other.nearest()
  }

  Precise { estimate, offset }
}

// Two expressions for one value have places that overlap.
pub inline fn Precise.place(self) -> Place { @try_place() else panic("it isn't usable") }

// Every usable value has one.
pub fn Precise.try_place(self) -> Place? {
  claim never panics
  claim if result is some(place) { 0 < place.low <= place.high }

  nearest = @nearest()
  remainder = @offset - (nearest - @estimate.low)
  step = F64.from_bits(nearest.bits() >> mantissa_bits << mantissa_bits) * F64.epsilon()
  parts = try (remainder / step * F64(1 << place_bits)).to_int()
  middle = (i128(nearest.bits()) << place_bits) + parts
  error = i128(@estimate.width()) << (place_bits - offset_bits)
  if middle <= error { return none }
  Place { low: middle - error, high: middle + error }
}

// Returns true only if the two differ by more than `tolerance`, which may itself have been rounded.
pub fn Precise.is_far_from(self, other: Precise, tolerance: F64) -> Bool {
  gap = (@estimate.low - other.estimate.low) + (@offset - other.offset)
  gap.abs() - @error() - other.error() > tolerance * (1.0 + 8.0 * F64.epsilon())
}

inline fn Precise.error(self) -> F64 { (@estimate.high - @estimate.low) / F64(1 << offset_bits) }

inline fn Precise.nearest(self) -> F64 { @estimate.low + @offset }

// Returns x + y - low, for a `low` that's near the sum, with what rounding the sum would lose.
inline fn sum_above(x: F64, y: F64, low: F64) -> F64 {
  sum = x + y
  kept_of_y = sum - x
  (sum - low) + ((x - (sum - kept_of_y)) + (y - kept_of_y))
}
