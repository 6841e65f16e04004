import ./truth { fraction }

const pi_digits = "31415926535897932384626433832795028841971693993751058209749445923078164062862089"

fn between(low: u64, high: u64) -> Enclosure {
  Enclosure { low: Nat.from_u64(low), high: Nat.from_u64(high) }
}

test "pi is closely enclosed at every precision" {
  places = each(1..pi_digits.size)
  pi = Enclosure.pi(Nat.from_u64(10).pow(places))
  rounded_down = fraction(pi_digits[..places + 1]).numerator
  expect pi.low.compare(rounded_down) <= 0 and pi.high.compare(rounded_down) > 0
  expect pi.high.compare(pi.low.add(Nat.from_u64(200))) < 0
}

test "each operation rounds outward, by as little as it can" {
  one = Nat.from_u64(100)
  (a, b) = (between(314, 315), between(141, 142))
  expect Enclosure.of(fraction("3.14159"), one) == a
  expect Enclosure.of(fraction("2"), one).root(one) == b
  expect a.add(b) == between(455, 457)
  expect a.subtract(b) == between(172, 174)
  expect a.multiply(b, one) == between(442, 448)
  expect a.divide(b, one) == between(221, 224)
  expect b.distance(a) == between(172, 174)
  expect a.distance(a) == between(0, 1)
}

test "a comparison or a float waits for enough precision" {
  one = Nat.from_u64(100)
  expect between(10, 20).is_at_most(fraction("0.2"), one) == true
  expect between(10, 20).is_at_most(fraction("0.1"), one) is none
  expect between(10, 20).is_at_most(fraction("0.099"), one) == false
  expect between(10, 11).to_float(one) is none
  expect between(10, 10).to_float(one) == 0.1
}
