import ./reader { read_expression }
import ./truth { fraction }

fn number_in(text: Str, size: Str, tolerances: [Str]) -> Text {
  (left, some(right)) = text.cut_text(" = ") else panic("not a formula")
  formula = Formula { left: read_expression(left), right: read_expression(right), gap: 0.0 }
  exact_size = Fraction.parse_size(size) else panic("not a size")
  number_for(formula, exact_size, tolerances.map(tolerance => fraction(tolerance)))
}

test "two places are kept wherever the formula holds with them" {
  expect number_in("size = pi", "42 2/3", ["39.6"]) == "42.67"
  expect number_in("size = pi", "3.14159", ["0.00159265358979323847"]) == "3.14"

  // The side is then 0.99, but the formula is still true.
  expect number_in("size * 3 = pi / 3", "0 1/3", ["0.06"]) == "0.33"
}

test "otherwise it takes the fewest places at which it holds" {
  expect number_in("size = pi", "3.14159", ["0.00159265358979323846"]) == "3.142"
  expect number_in("size = pi", "3.14159265", ["1e-6"]) == "3.141593"
  expect number_in("size = pi", "3.14159265", ["1e-8"]) == "3.14159265"
  expect number_in("4 - 7 / sqrt(size) = sqrt((6 - pi) * 3)", "42 2/3", ["1e-6"]) == "42.6667"
}

test "it holds within every tolerance" {
  expect number_in("size = pi", "3.14159265", each(["1", "1e-6"], ["1e-6", "1"])) == "3.141593"
}

test "no part becomes zero, undefined or too large, however wide the tolerance" {
  (formula, size) = each(
    ("size + 3 = pi", "0.004"),
    ("1 / size = pi", "0.001"),
    ("1 / (size - 4) = pi", "4.002"),
    ("sqrt(size - sqrt(3)) + 3 = pi", "1.734"),
    ("size^2 * 3 = pi", "0.032"),
    ("size^2 * 2 = pi", "707.106"),
  )

  expect number_in(formula, size, ["1e9"]) == size
}

test "past 50 places, they're doubled" {
  // This is 3 1/3 - pi, rounded up to 60 places. Rounding the size down only brings it closer.
  gap = "0.191740679743540094870689950053830449136163933958227512358389"
  expect number_in("size = pi", "3 1/3", [gap]) == "3.33"

  // And this is 3 2/3 - pi.
  wider = "0.525074013076873428204023283387163782469497267291560845691723"
  expect number_in("size = pi", "3 2/3", [wider]) == "3.{"6".repeat(99)}7"
}
