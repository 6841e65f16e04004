import ./reader { read_expression }

test "what's written reads back as the same expression" (expression: Expression) {
  expect read_expression(expression.written()) == expression
}

test "only the parentheses that matter are written" {
  text = each(
    "size - 1 - 2",
    "size - (1 - 2)",
    "(size + 1) * 2",
    "size * 2 + 1",
    "9 / (pi * 2)",
    "(pi^2)^2",
    "sqrt(pi + 1)^2",
    "(pi / 2)^2",
  )

  expect read_expression(text).written() == text
}

test "each number, name and operation is one symbol" {
  expect read_expression("pi").length() == 1
  expect read_expression("sqrt(size^2)").length() == 3
  expect read_expression("(size + 1) / (2 * 3)").length() == 7
}

test "a number changes only how the size is written" (expression: Expression) {
  expect expression.written("9.5") == expression.written().replace("size", "9.5")
}
