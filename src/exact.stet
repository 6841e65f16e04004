// Has the last word on whether a formula holds. It works both sides out afresh from their
// expressions, to as many digits as it takes to be sure, and uses none of the tables' arithmetic.
part proofs/exact

import big { Nat }
import ./enclosure { Enclosure }
import ./expression { Binary, Expression, Unary }
import ./fraction { Fraction }
import ./meaning { Bounds, Ratio, Working, are_far, are_near, is_false, is_true }

// Enough to settle nearly every formula at the first try, however many digits the size has.
const first_bits = 160

// The gap is the nearest F64 to its true value, so formulas that are rearrangements of each other
// get exactly the same one.
pub type Verdict = holds(gap: F64) | misses | unsure

// The values of the two names, to some number of bits after the point.
type Precision {
  bits: Size,
  one: Nat,
  size: Enclosure,
  pi: Enclosure,
  exact_size: ProofOnly<Ratio>,
}
  claim @one.value() > 0
  claim @size.bounds(@one).cover(@exact_size, @exact_size) and @pi.bounds(@one).hold_pi()

// Answers questions about one size. It keeps the precision that it last needed, since pi is slow to
// work out to thousands of digits, and every later question is then worked out to that precision.
//
// So it's made by a function whose questions need about the same digits, such as those about one
// formula. That function owns it, and lends it with `edit`.
pub type Checker { pub readonly size: Fraction, precision: Precision }
  claim @precision.exact_size == @size.ratio()

pub fn Checker.new(size: Fraction) -> Checker {
  claim result.size == size

  Checker { size, precision: Precision.new(first_bits, size) }
}

// Returns the gap, or none if it's more than the tolerance. Every part of both sides has to be
// positive, and only the right one may use pi, exactly once. The gap is then transcendental, so it
// isn't exactly the tolerance, and some precision tells them apart.
pub fn Checker.check(edit self, left: Expression, right: Expression, tolerance: Fraction) -> F64? {
  claim @size == old @size
  claim if result is none {
    is_false(left, right, @size.ratio(), tolerance.ratio())
  } else {
    is_true(left, right, @size.ratio(), tolerance.ratio())
  }

  loop {
    match @judge(left, right, tolerance) {
      :holds(gap) => return gap
      :misses => return none
      :unsure => @sharpen()
    }
  }
}

// The same, as far as the present precision can tell.
pub fn Checker.judge(self, left: Expression, right: Expression, tolerance: Fraction) -> Verdict {
  claim if result is :holds(_) { is_true(left, right, @size.ratio(), tolerance.ratio()) }
  claim if result is :misses { is_false(left, right, @size.ratio(), tolerance.ratio()) }

  compare_sides(@precision.enclose(left), @precision.enclose(right), tolerance, @precision.one)
}

// Returns the F64 that's nearest to a side. One that all of the size's digits can't tell from
// halfway between two may be exactly there, where no precision would settle it.
pub fn Checker.value_of(edit self, side: Expression) -> F64 {
  loop {
    value = @precision.enclose(side)
    if value.to_float(@precision.one) is not none or @precision.bits >= full_bits(@size) {
      return Fraction { numerator: value.low, denominator: @precision.one }.to_float()
    }

    @sharpen()
  }
}

// Returns fractions on either side of the gap, which close in on it as the checker is sharpened.
pub fn Checker.gap_bounds(self, left: Expression, right: Expression) -> (Fraction, Fraction) {
  Enclosure { low, high } = @precision.enclose(left).distance(@precision.enclose(right))
  denominator = @precision.one
  (Fraction { numerator: low, denominator }, Fraction { numerator: high, denominator })
}

// Doubles the bits. Near to all that the size could need, it goes straight there, so that the tries
// on the way cost next to nothing beside that one.
pub fn Checker.sharpen(edit self) {
  claim @size == old @size

  (bits, full) = (@precision.bits, full_bits(@size))
  @precision = Precision.new(if full / 16 <= bits < full { full } else { 2 * bits }, @size)
}

// Gives up any bits that only a long tolerance called for. They'd slow down every other pair.
pub fn Checker.relax(edit self) {
  claim @size == old @size

  full = full_bits(@size)
  if @precision.bits > full { @precision = Precision.new(full, @size) }
}

// A size that has many digits may agree with pi in all of them. A label's top and bottom both
// count, as 3 16/113 is right to six places.
fn full_bits(size: Fraction) -> Size {
  bits = size.denominator.bit_length()
  first_bits + if size.is_decimal() { bits } else { 2 * bits }
}

fn Precision.new(bits: Size, size: Fraction) -> Precision {
  claim result.exact_size == size.ratio()

  one = Nat.from_u64(1).shl(bits)
  Precision {
    bits,
    one,
    size: Enclosure.of(size, one),
    pi: Enclosure.pi(one),
    exact_size: proof_only(size.ratio()),
  }
}

fn compare_sides(left: Enclosure, right: Enclosure, tolerance: Fraction, one: Nat) -> Verdict {
  // A formula is accepted only if its sides are near enough wherever they lie in their enclosures.
  spec allowed = tolerance.numerator.value() * one.value()
  claim if result is :holds(_) {
    (left.high.value() - right.low.value()) * tolerance.denominator.value() <= allowed
      and (right.high.value() - left.low.value()) * tolerance.denominator.value() <= allowed
  }

  // It's turned down only if they're too far apart wherever they lie.
  claim if result is :misses {
    (left.low.value() - right.high.value()) * tolerance.denominator.value() > allowed
      or (right.low.value() - left.high.value()) * tolerance.denominator.value() > allowed
  }

  // The same two, in terms of fractions.
  claim if one.value() > 0 and result is :holds(_) {
    are_near(left.bounds(one), right.bounds(one), tolerance.ratio())
  }

  claim if one.value() > 0 and result is :misses {
    are_far(left.bounds(one), right.bounds(one), tolerance.ratio())
  }

  proof scaled_gap(left.low.value() - right.high.value(), one.value(), tolerance.ratio())
  gap = left.distance(right)
  is_near = gap.is_at_most(tolerance, one) else return :unsure
  if not is_near { return :misses }
  :holds(gap.to_float(one) else return :unsure)
}

fn Precision.enclose(self, expression: Expression) -> Enclosure {
  claim result.bounds(@one).hold(expression, @exact_size)

  match expression {
    :size => copy @size
    :pi => copy @pi
    :digit(digit) => {
      units = @one.mul(Nat.from_u64(u64(digit)))
      value = Enclosure { low: units, high: units }
      proof leaf_holds(value.bounds(@one), expression, @exact_size)
      value
    }
    :unary(operation, operand) => {
      inner = @enclose(operand)
      value = inner.apply(operation, @one)
      proof unary_holds(value.bounds(@one), operation, operand, inner.bounds(@one), @exact_size)
      value
    }
    :binary(operation, left, right) => {
      (first, second) = (@enclose(left), @enclose(right))
      value = first.combine(operation, second, @one)
      spec a = first.bounds(@one)
      spec b = second.bounds(@one)
      proof binary_holds(value.bounds(@one), operation, left, a, right, b, @exact_size)
      value
    }
  }
}
