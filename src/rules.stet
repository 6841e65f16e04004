// Which sizes and sides the game allows. The tables apply the same rules to whole levels at a time.
import math
import ./estimate { Estimate, largest_value, smallest_value }
import ./expression { Expression }
import ./fraction { Fraction }

// Any two numbers are close if they're small enough, so a side has to be at least this.
pub const smallest_side = 1.0

pub fn is_in_range(size: Fraction) -> Bool { smallest_value <= size.to_float() <= largest_value }

pub fn can_be_side(side: Expression, size: Fraction) -> Bool {
  estimate_of(side, size.to_float()) is some(value) and value.high >= smallest_side
}

pub fn has_usable_parts(side: Expression, size: Fraction) -> Bool {
  estimate_of(side, size.to_float()) is not none
}

// Rounds just as the tables do, and returns none if they'd discard any part.
fn estimate_of(expression: Expression, size: F64) -> Estimate? {
  value = match expression {
    :size => Estimate.around(size)
    :pi => Estimate.around(math.pi)
    :digit(digit) => Estimate.around(F64(digit))
    :unary(operation, operand) => (try estimate_of(operand, size)).apply(operation)
    :binary(operation, left, right) => {
      (try estimate_of(left, size)).combine(operation, try estimate_of(right, size))
    }
  }

  if value.is_usable() { value } else { none }
}
