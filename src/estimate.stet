// The quick arithmetic that fills the tables. A positive value is held between two floats, so
// rounding can blur it but never lose it.
import ./expression { Binary, Unary }

// A value outside this range is discarded. That rules out overflow, division by zero and the root
// of a negative number. It also rules out formulas that only hold because the size and pi have both
// been shrunk to nothing.
pub const smallest_value = 0.001
pub const largest_value = 1_000_000.0

// A float's last bits, which place it within its octave.
pub const mantissa_bits = 52

// Multiplying by these moves a float by at least one place, which is more than an operation's
// error.
const round_down = 1.0 - F64.epsilon()
const round_up = 1.0 + F64.epsilon()

// It also serves for a span of values.
pub data Estimate { low: F64, high: F64 }

// Every usable estimate is inside this span.
pub const all_values = Estimate { low: smallest_value / 2.0, high: largest_value * 2.0 }

// Tables keep the bits of their floats, which are in the same order and quicker to work with.
pub inline fn Estimate.of_bits(low: u64, width: u32) -> Estimate {
  Estimate { low: F64.from_bits(low), high: F64.from_bits(low + u64(width)) }
}

// Encloses any number whose nearest float is `value`.
pub inline fn Estimate.around(value: F64) -> Estimate { widened(value, value) }

pub inline fn Estimate.apply(self, operation: Unary) -> Estimate {
  match operation {
    :square => widened(@low * @low, @high * @high)
    :root => widened(@low.sqrt(), @high.sqrt())
  }
}

// A difference that isn't positive gives a result that's only good for discarding.
pub inline fn Estimate.combine(self, operation: Binary, other: Estimate) -> Estimate {
  match operation {
    :add => widened(@low + other.low, @high + other.high)
    :subtract => widened(@low - other.high, @high - other.low)
    :multiply => widened(@low * other.low, @high * other.high)
    :divide => widened(@low / other.high, @high / other.low)
  }
}

// Whether a table may hold the value. One that's within rounding of an end of the range may be
// exactly on it, so it's kept.
pub inline fn Estimate.is_usable(self) -> Bool {
  is_in_range = (@low > 0.0) & (@high >= smallest_value) & (@low <= largest_value)
  is_in_range & (@width() <= u64(u32.max_value()))
}

// It's so far inside the range of floats that no operation on it overflows or underflows.
pub spec fn Estimate.is_moderate(self) -> Bool { 1e-9 <= @low <= 1e13 and 1e-9 <= @high <= 1e13 }

// Counts the floats from one end to the other. A value whose width doesn't fit in a u32 has lost
// all but six or so of its digits to rounding. It wraps if the ends are out of order, as they may
// be in a result that's only good for discarding.
pub inline fn Estimate.width(self) -> u64 { @high.bits() -% @low.bits() }

pub inline fn Estimate.overlaps(self, other: Estimate) -> Bool {
  (@low <= other.high) & (other.low <= @high)
}

pub inline fn Estimate.hull(self, other: Estimate) -> Estimate {
  Estimate { low: min(@low, other.low), high: max(@high, other.high) }
}

pub inline fn Estimate.intersection(self, other: Estimate) -> Estimate {
  Estimate { low: max(@low, other.low), high: min(@high, other.high) }
}

// Encloses every number that's within `tolerance`, which may itself have been rounded.
pub inline fn Estimate.blurred(self, tolerance: F64) -> Estimate {
  reach = tolerance * round_up
  widened(@low - reach, @high + reach)
}

// Widens it by more than one operation's rounding can add to a result.
pub inline fn Estimate.loosened(self) -> Estimate {
  Estimate { low: @low * (1.0 - 4.0 * F64.epsilon()), high: @high * (1.0 + 4.0 * F64.epsilon()) }
}

inline fn widened(low: F64, high: F64) -> Estimate {
  Estimate { low: low * round_down, high: high * round_up }
}
