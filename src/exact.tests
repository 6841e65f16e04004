import ./reader { read_expression }
import ./truth { fraction }

fn check(size: Str, left: Str, right: Str, tolerance: Str) -> F64? {
  var checker = Checker.new(fraction(size))
  checker.check(read_expression(left), read_expression(right), fraction(tolerance))
}

fn value_of(size: Str, side: Str) -> F64 {
  var checker = Checker.new(fraction(size))
  checker.value_of(read_expression(side))
}

test "22/7 is within 0.0013 of pi, but not 0.0012" {
  expect check("22", "size / 7", "pi", "0.0013") == 0.0012644892673496187
  expect value_of("22", "size / 7") == 22.0 / 7.0 and value_of("22", "pi") == 3.141592653589793
  expect check("22", "size / 7", "pi", "0.0012") is none
}

test "every operation is worked out" {
  side = "sqrt(size^2 + 9) * 3 / 2 - 1"
  expect check("4", side, "pi * 2", "1") is not none and value_of("4", side) == 6.5
}

test "a tolerance that agrees with the gap to 70 places is still told from it" {
  digits = "0.141592653589793238462643383279502884197169399375105820974944592307816"
  expect check("3", "size", "pi", "{digits}4") is none
  expect check("3", "size", "pi", "{digits}5") is not none
}

test "a size that a float can't tell from pi isn't pi" {
  expect check("3.141592653589793", "size", "pi", "0") is none
  expect check("3.141592653589793", "size", "pi", "2e-16") is none
  expect check("3.141592653589793", "size", "pi", "3e-16") == 2.384626433832795e-16
}

test "rearranging a formula doesn't change its gap" {
  expect check("9.5", "size / 3", "pi", "1") == check("9.5", "size / 3 + 7", "pi + 7", "1")
}

// For such a size there are millions of pairs, and the threads have to settle them at one try.
test "a relaxed checker settles a label that matches pi to twice the digits of its bottom" {
  top = "126447838034828677520963664168392120232068972242504051074249084994561"
  bottom = "893039538627191313089158596549606265611472858084463970643690535852361"
  size = Fraction.parse_size("3 {top}/{bottom}") else panic("not a size")
  tolerance = fraction("1e-200")
  var checker = Checker.new(size)
  expect checker.check(:size, :pi, tolerance) is none
  checker.relax()
  expect checker.judge(:size, :pi, tolerance) is :misses
}

test "it keeps the precision that a long tolerance took, until it's relaxed" {
  tolerance = fraction("0.1415926535897932384626433832795028841971693993751058209749445923078165")
  var checker = Checker.new(fraction("3"))
  expect checker.judge(:size, :pi, tolerance) is :unsure
  expect checker.check(:size, :pi, tolerance) is not none
  expect checker.judge(:size, :pi, tolerance) is :holds(_)
  checker.relax()
  expect checker.judge(:size, :pi, tolerance) is :unsure
}

test "a long size takes only the bits that the question needs" {
  var far = Checker.new(fraction("42.{"3".repeat(100_000)}"))
  expect far.check(:size, :pi, fraction("40")) is not none and far.value_of(:size) == 127.0 / 3.0
  expect far.precision.bits == first_bits

  pi = "3.141592653589793238462643383279502884197169399375105820974944"
  var near = Checker.new(fraction("{pi}{"3".repeat(100_000)}"))
  expect near.check(:size, :pi, fraction("1e-9")) is not none
  expect near.precision.bits == 2 * first_bits
}

test "a side that's exactly halfway between two floats still gets one of them" {
  // Thirds aren't exact at any precision, and this is halfway from 42 to the next float.
  halfway = "42.000000000000003552713678800500929355621337890625"
  expect value_of(halfway, "size / 3 * 3") == 42.0
}
