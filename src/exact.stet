// Has the last word on whether a formula holds. It works both sides out afresh from their
// expressions, to as many digits as it takes to be sure, and uses none of the tables' arithmetic.
import big { Nat }
import ./enclosure { Enclosure }
import ./expression { Expression }
import ./fraction { Fraction }

// Enough to settle nearly every formula at the first try.
const spare_bits = 160

// A formula's two sides and the gap between them. The gap is the nearest F64 to its true value, so
// formulas that are rearrangements of each other get exactly the same one.
pub data Measures { left: F64, right: F64, gap: F64 }

type Verdict = holds(Measures) | misses | unsure

// The values of the two names, to some number of bits after the point.
type Precision { bits: Size, one: Nat, size: Enclosure, pi: Enclosure }

pub type Checker { size: Fraction, tolerance: Fraction, first: Precision }

pub fn Checker.new(size: Fraction, tolerance: Fraction) -> Checker {
  // A size that has many digits may agree with pi in all of them.
  Checker {
    size,
    tolerance,
    first: Precision.new(spare_bits + size.denominator.bit_length(), size),
  }
}

// Returns none if the sides differ by more than the tolerance. Every part of both has to be
// positive, and only the right one may use pi, exactly once. The gap is then transcendental, so it
// isn't exactly the tolerance, and some precision tells them apart.
pub fn Checker.check(self, left: Expression, right: Expression) -> Measures? {
  var verdict = @first.judge(left, right, @tolerance), bits = @first.bits
  loop {
    match verdict {
      :holds(measures) => return measures
      :misses => return none
      :unsure => {
        bits *= 2
        verdict = Precision.new(bits, @size).judge(left, right, @tolerance)
      }
    }
  }
}

fn Precision.new(bits: Size, size: Fraction) -> Precision {
  one = Nat.from_u64(1).shl(bits)
  Precision { bits, one, size: Enclosure.of(size, one), pi: Enclosure.pi(one) }
}

fn Precision.judge(self, left: Expression, right: Expression, tolerance: Fraction) -> Verdict {
  compare_sides(@enclose(left), @enclose(right), tolerance, @one)
}

fn compare_sides(left: Enclosure, right: Enclosure, tolerance: Fraction, one: Nat) -> Verdict {
  // A formula is accepted only if its sides are near enough wherever they lie in their enclosures.
  spec allowed = tolerance.numerator.value() * one.value()
  claim if result is :holds(_) {
    (left.high.value() - right.low.value()) * tolerance.denominator.value() <= allowed
      and (right.high.value() - left.low.value()) * tolerance.denominator.value() <= allowed
  }

  // It's turned down only if they're too far apart wherever they lie.
  claim if result is :misses {
    (left.low.value() - right.high.value()) * tolerance.denominator.value() > allowed
      or (right.low.value() - left.high.value()) * tolerance.denominator.value() > allowed
  }

  gap = left.distance(right)
  is_near = gap.is_at_most(tolerance, one) else return :unsure
  if not is_near { return :misses }
  :holds(Measures {
    left: Fraction { numerator: left.low, denominator: one }.to_float(),
    right: Fraction { numerator: right.low, denominator: one }.to_float(),
    gap: gap.to_float(one) else return :unsure,
  })
}

fn Precision.enclose(self, expression: Expression) -> Enclosure {
  match expression {
    :size => copy @size
    :pi => copy @pi
    :digit(digit) => {
      units = @one.mul(Nat.from_u64(u64(digit)))
      Enclosure { low: units, high: units }
    }
    :unary(operation, operand) => {
      inner = @enclose(operand)
      match operation {
        :square => inner.multiply(inner, @one)
        :root => inner.root(@one)
      }
    }
    :binary(operation, left, right) => {
      first = @enclose(left)
      second = @enclose(right)
      match operation {
        :add => first.add(second)
        :subtract => first.subtract(second)
        :multiply => first.multiply(second, @one)
        :divide => first.divide(second, @one)
      }
    }
  }
}
