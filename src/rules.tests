import ./plain
import ./precise { Precise }
import ./reader { read_expression }
import ./truth { fraction }

test "a side is discarded if it's under 1, or a part is undefined, out of range or blurred" {
  (side, allowed, discarded) = each(
    ("size / 3", "3", "2.999"),
    ("sqrt(size - 4) + 1", "4.5", "3.5"),
    ("1 / (size - 4)", "4.5", "4"),
    ("size - 4 + 1", "4.001", "4.0009"),
    ("size^2 / 9", "1000", "1000.001"),
    ("1 / (size - (9^2 * 9)^2)", "531441.5", "531441.003"),
  )

  expect can_be_side(read_expression(side), fraction(allowed))
  expect not can_be_side(read_expression(side), fraction(discarded))
}

test "an expression gets the estimate that it has in a table" {
  size = fraction(each("0.001", "9.5", "6561.002"))
  for level in plain.sides(:size, Precise.of(size), 5) + plain.sides(:pi, Precise.pi(), 3) {
    for term in level {
      expect estimate_of(term.expression, size.to_float()) == term.value.estimate
    }
  }
}
