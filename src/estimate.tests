import big { Integer, Nat }
import ./enclosure { Enclosure }
import ./fraction { Fraction }
import ./truth { Thousandths, bits, one }

fn estimate(number: Thousandths) -> Estimate { Estimate.around(F64(number) / 1000.0) }

fn exact(number: Thousandths) -> Enclosure {
  Enclosure.of(
    Fraction { numerator: Nat.from_u64(u64(number)), denominator: Nat.from_u64(1000) },
    one(),
  )
}

fn units(value: F64) -> Nat {
  Integer.from_float(value.ldexp(bits))?.magnitude else panic("finite")
}

fn Estimate.covers(self, truth: Enclosure) -> Bool {
  units(@low).compare(truth.low) <= 0 and units(@high).compare(truth.high) >= 0
}

test "an estimate always covers the true value" (a: Thousandths, b: Thousandths) {
  expect estimate(a).covers(exact(a))
  expect estimate(a).apply(:square).covers(exact(a).multiply(exact(a), one()))
  expect estimate(a).apply(:root).covers(exact(a).root(one()))
  expect estimate(a).combine(:add, estimate(b)).covers(exact(a).add(exact(b)))
  expect estimate(a).combine(:multiply, estimate(b)).covers(exact(a).multiply(exact(b), one()))
  expect estimate(a).combine(:divide, estimate(b)).covers(exact(a).divide(exact(b), one()))
  if a > b {
    expect estimate(a).combine(:subtract, estimate(b)).covers(exact(a).subtract(exact(b)))
  }
}

test "an operand's whole range is allowed for" {
  (a, b) = (Estimate { low: 8.0, high: 16.0 }, Estimate { low: 1.0, high: 4.0 })
  expect a.combine(:add, b) == widened(9.0, 20.0)
  expect a.combine(:subtract, b) == widened(4.0, 15.0)
  expect a.combine(:multiply, b) == widened(8.0, 64.0)
  expect a.combine(:divide, b) == widened(2.0, 16.0)
  expect b.apply(:square) == widened(1.0, 16.0)
  expect b.apply(:root) == widened(1.0, 2.0)
}

test "the ends of the range are usable" { expect Estimate.around(each(0.001, 1e6)).is_usable() }

test "what's undefined, out of range or badly blurred isn't" {
  expect not Estimate.around(each(0.0, -1.0, 0.000999, 1000000.1, F64.infinity(), F64.nan()))
    .is_usable()
  expect not estimate(7).combine(:subtract, estimate(7)).is_usable()
  expect not Estimate { low: 1.0, high: 1.00001 }.is_usable()
}
