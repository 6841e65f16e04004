import ./reader { read_expression }
import ./truth { fraction }

type FewDigits = Int where 2 <= it <= 9

test "a number is rounded up, and written with one digit before the point" {
  (number, digits, figure) = each(
    ("6.351", 3, "6.36e+00"),
    ("0.00075", 3, "7.50e-04"),
    ("0.00075000000000000000000001", 3, "7.51e-04"),
    ("4.6312e-7", 4, "4.632e-07"),
    ("9.99", 3, "9.99e+00"),
    ("9.991", 3, "1.00e+01"),
    ("0.9999", 3, "1.00e+00"),
    ("999996.8", 3, "1.00e+06"),
    ("1e-400", 3, "1.00e-400"),
  )

  expect rounded_up(fraction(number), digits) == figure
}

test "a figure is the least that isn't below the number" (
  top: u32,
  bottom: u32,
  digits: FewDigits,
) {
  number = Fraction {
    numerator: Nat.from_u64(u64(top) + 1),
    denominator: Nat.from_u64(u64(bottom) + 1),
  }

  figure = rounded_up(number, digits)
  (mantissa, some(power)) = figure.cut('e') else panic("it has no exponent")
  units = mantissa.replace(".", "").to_int() else panic("it has no digits")
  exponent = (power.to_int() else panic("it has no exponent")) - (digits - 1)
  expect 10.pow(digits - 1) <= units < 10.pow(digits)
  expect number.is_at_most(fraction(figure))

  // Just below a power of ten, figures are ten times as close together.
  before = if units == 10.pow(digits - 1) { units * 10 - 1 } else { units * 10 - 10 }
  expect not number.is_at_most(fraction("{before}e{exponent - 1}"))
}

fn gap(size: Str, left: Str, digits: Digits) -> Text {
  var checker = Checker.new(fraction(size))
  of_gap(Formula { left: read_expression(left), right: :pi, gap: 0.0 }, edit checker, digits).text
}

test "a gap is rounded from its true value, to any number of digits" {
  expect gap("22", "size / 7", 3) == "1.27e-03"
  expect gap("3", "size", 70)
    == "1.415926535897932384626433832795028841971693993751058209749445923078165e-01"
}

test "floats don't decide which side of a figure a gap is on" {
  expect gap("3.64159265358979323846264338327", "size", 3) == "5.00e-01"
  expect gap("3.64159265358979323846264338328", "size", 3) == "5.01e-01"
}

fn gap_within(size: Str, tolerance: Str) -> Text {
  formula = Formula { left: :size, right: :pi, gap: 0.0 }
  var checker = Checker.new(fraction(size))
  within_tolerance(formula, edit checker, fraction(tolerance)).text
}

test "a figure takes the fewest digits at which it's within the tolerance" {
  (size, tolerance, figure) = each(
    // The gap is 0.14159265…
    ("3", "1", "1.42e-01"),
    ("3", "0.142", "1.42e-01"),
    ("3", "0.14199999", "1.416e-01"),
    ("3", "0.14160000", "1.416e-01"),
    ("3", "1415999e-7", "1.41593e-01"),
    // It's 9.99990734…, so rounding it up may carry.
    ("13.1415", "10", "1.00e+01"),
    ("13.1415", "9.99999999", "9.99991e+00"),
    // It's 0.50000000000000000000000000000049…, and then 0.49999999999999999999999999999049…
    ("3.64159265358979323846264338328", "0.50001", "5.0001e-01"),
    ("3.64159265358979323846264338327", "0.5", "5.00e-01"),
  )

  expect gap_within(size, tolerance) == figure
}

test "the tolerance needn't be a decimal" {
  // This is 0.14159292…, and the gap is 0.14159265…
  tolerance = Fraction { numerator: Nat.from_u64(16), denominator: Nat.from_u64(113) }
  formula = Formula { left: :size, right: :pi, gap: 0.0 }
  var checker = Checker.new(fraction("3"))
  expect within_tolerance(formula, edit checker, tolerance).text == "1.415927e-01"
}

test "digits are only shared if they're in the same places" {
  (a, b, shared) = each(
    ("0.141592", "0.141599", 5),
    ("0.000141592", "0.0001416", 3),
    ("0.141592", "1.41592", 0),
    ("9.9999", "10", 0),
  )

  expect shared_digits(fraction(a), fraction(b)) == shared
}

type ManyDigits = Int where 2 <= it <= 80

test "that's what trying each number of digits gives" (size: u16, tolerance_digits: ManyDigits) {
  tolerance = gap("{size}.5", "size", tolerance_digits)
  var digits: Digits = 3
  while not fraction(gap("{size}.5", "size", digits)).is_at_most(fraction(tolerance)) {
    digits += 1
  }

  expect gap_within("{size}.5", tolerance) == gap("{size}.5", "size", digits)
}
