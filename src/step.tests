import ./truth { Thousandths }

fn blurred(number: Thousandths, width: u16) -> Estimate {
  Estimate.of_bits((F64(number) / 1000.0).bits(), u32(width))
}

test "a step is the operation that it's made from" {
  (operation, x, n) = (each(Binary.all), Estimate.around(9.5), Estimate.around(0.7))
  expect Step.of_binary(operation, false).apply(x, n) == x.combine(operation, n)
  expect Step.of_binary(operation, true).apply(n, x) == x.combine(operation, n)
}

test "undoing either end of a result finds the operand" (
  a: Thousandths,
  b: Thousandths,
  widths: (u16, u16),
) {
  (operand, fixed) = (blurred(a, widths.0), blurred(b, widths.1))
  for step in Step.all {
    result = step.apply(operand, fixed)
    if not result.is_usable() { continue }
    for end in [result.low, result.high] {
      expect step.undo(Estimate { low: end, high: end }, fixed).overlaps(operand)
    }
  }
}
