fn shown(text: Str) -> Text? {
  Fraction.parse(text).map(number => "{number.numerator}/{number.denominator}")
}

test "a decimal is read exactly" {
  expect shown("42") == "42/1"
  expect shown("9.5") == "95/10"
  expect shown(".001") == "1/1000"
  expect shown("0") == "0/1"
  expect shown("2.5E-3") == "25/10000"
  expect shown("1.5e+3") == "1500/1"
  expect shown("0.30000000000000000001") == "30000000000000000001/100000000000000000000"
}

test "anything else is refused" {
  text = each("", ".", "e5", "1e", "-1", "1.2.3", "1e2e3", "4 2", "9,5", "nan", "inf", "1e10000")
  expect shown(text) is none
}

test "a label stands for exactly its number" (whole: u16, top: u16, rest: u16) {
  (numerator, bottom) = (u64(top) + 1, u64(top) + u64(rest) + 2)
  label = "{whole} {numerator}/{bottom}"
  expect Fraction.parse_size(label) == Fraction {
    numerator: Nat.from_u64(u64(whole) * bottom + numerator),
    denominator: Nat.from_u64(bottom),
  }

  expect Fraction.parse_step(label) == Fraction.parse_size(label)
}

test "a label's parts may have any number of digits" {
  zeros = "0".repeat(6000)
  expect Fraction.parse_size("{zeros}9 1{zeros}/02{zeros}")?.to_float() == 9.5
}

test "a number is a decimal if its bottom is a power of ten" {
  expect Fraction.parse_size(each("42", "9.5", "1e-3", "9 5/10"))?.is_decimal() == true
  expect Fraction.parse_size(each("9 1/2", "42 2/3", "9 1/30"))?.is_decimal() == false
}

test "a fraction alone is only a step" {
  expect Fraction.parse_step("2/3")?.to_float() == 2.0 / 3.0
  expect Fraction.parse_size("2/3") is none
}

test "a fraction has plain digits, and a top that's from 1 to less than its bottom" {
  part = each(
    "0/2",
    "2/2",
    "3/2",
    "1/0",
    "0/0",
    "/2",
    "1/",
    "/",
    "1/2/3",
    "1 /2",
    "1/ 2",
    "1/2 ",
    " 1/2",
    "+1/2",
    "1/-2",
    "1.0/2",
    "1/2.0",
    "1/2e1",
    "1/1_0",
    "½",
    "1\u{2044}2",
  )

  expect Fraction.parse_size("9 {part}") is none and Fraction.parse_step("9 {part}") is none
  expect Fraction.parse_step(part) is none
}

test "a label has a whole number, one space and a fraction" {
  text = each(
    "9 ",
    "9 1",
    "9 .5",
    " 9 1/2",
    "9\t1/2",
    "9-1/2",
    "9.0 1/2",
    "1e1 1/2",
    "+9 1/2",
    "-9 1/2",
    "9 9 1/2",
    "1/2 1/2",
  )

  expect Fraction.parse_size(text) is none and Fraction.parse_step(text) is none
}

test "it converts to the nearest float" (digits: u32, exponent: i8) {
  text = "{digits}.5e{exponent}"
  expect Fraction.parse(text)?.to_float() == text.to_float()
}

test "a number may be beyond the range of floats" {
  expect Fraction.parse("1e9999")?.to_float() == F64.infinity()
  expect Fraction.parse("1e-9999")?.to_float() == 0.0
}

test "a float is taken exactly" {
  number = each(0.0, 5e-324, 1e-310, 0.1, 42.0, 1e300)
  expect Fraction.of_float(number).to_float() == number
  Fraction { numerator, denominator } = Fraction.of_float(0.1)
  expect numerator.shl(55) == denominator.mul(Nat.from_u64(3_602_879_701_896_397))
}

test "a tolerance may have a lower exponent only if the size has thousands of decimals" {
  usual = Fraction.parse("9.5") else panic("not a number")
  long = Fraction.parse("9.{"5".repeat(10_000)}") else panic("not a number")
  expect Fraction.parse_tolerance("1e-9999", usual) == Fraction.parse("1e-9999")
  expect Fraction.parse_tolerance("1e-10000", usual) is none
  expect Fraction.parse_tolerance("1e-10000", long) == Fraction.parse("0.1e-9999")
}

test "it's rounded exactly, halves up, with no trailing zeros or bare point" {
  (size, rounded) = each(
    ("9 1/2", "9.5"),
    ("10 1/4", "10.25"),
    ("2.700e2", "270"),
    ("42 2/3", "42.67"),
    ("37 1/3", "37.33"),
    ("9 1/8", "9.13"),
    ("1.005", "1.01"),
    ("1.004999999999999999999999", "1"),
    ("99.995", "100"),
    (".05", "0.05"),
    ("0.004", "0"),
  )

  expect Fraction.parse_size(size)?.rounded(2) == rounded
}
