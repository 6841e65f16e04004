fn presence_of(values: [Estimate]) -> Presence { Presence.new(values.size, at => values[at]) }

test "a span that overlaps an entry is never ruled out" (numbers: List<(u16, u32)>, reach: u8) {
  values = numbers.map(((n, width)) => Estimate.of_bits((0.001 + F64(n) / 7.0).bits(), width))
  presence = presence_of(values)
  share = 0.9.powi(reach)
  for value in values {
    expect presence.may_overlap(Estimate { low: value.low * (1.0 - share), high: value.low })
    expect presence.may_overlap(Estimate { low: value.high, high: value.high * (1.0 + share) })
    expect presence.may_overlap(Estimate { low: -share, high: value.low })
  }
}

test "most narrow spans between entries are" {
  presence = presence_of(List.filled_by(1000, n => Estimate.around(1.01.powi(n))))
  expect List
      .filled_by(1000, n => Estimate.around(1.01.powi(n) * 1.003))
      .count(span => presence.may_overlap(span))
    < 100
}

test "a level that has no bitmap rules out only what's negative" {
  presence = Presence.new(most_entries + 1, _ => Estimate.around(1.0))
  expect presence.may_overlap(Estimate.around(2.0))
  expect not presence.may_overlap(Estimate.around(-2.0))
}
