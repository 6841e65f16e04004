type FewCellBits = Int where 0 <= it <= 6

// Covers up to 256 floats, from one of the first 65,536 above 1.
fn span_of(start: u16, width: u8) -> Estimate {
  Estimate.of_width(1.0 + F64(start) * F64.epsilon(), u32(width))
}

test "a filter has all that overlaps a mark" (marks: List<(u16, u8)>, cell_bits: FewCellBits) {
  var filter = Filter.new(1000, cell_bits, each(0, 1, 2))
  spans = marks.map(((start, width)) => span_of(start, width))
  for span in spans { filter.mark(span) }
  for span in spans {
    expect filter.may_overlap(Estimate { low: span.low - 1e-14, high: span.low })
    expect filter.may_overlap(Estimate { low: span.high, high: span.high + 1e-14 })
  }
}

test "a span of countless cells is marked and tested at once" {
  var filter = Filter.new(10, 0, 0)
  expect filter.may_overlap(Estimate { low: 1.0, high: 1e6 })
  filter.mark(Estimate { low: 1.0, high: 1e6 })
  expect filter.may_overlap(Estimate.around(42.0))
}

test "false alarms are rare" {
  var filter = Filter.new(3000, 16, 0)
  for n in 0..3000 { filter.mark(Estimate.around(F64(2 * n + 1).sqrt() + 0.1)) }
  others = List.filled_by(10_000, n => Estimate.around(F64(2 * n + 2).sqrt() + 0.1))
  expect others.count(other => filter.may_overlap(other)) < 200
}
