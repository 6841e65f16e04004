const everything = Estimate { low: 0.0005, high: 2e6 }

fn near(value: F64, recipe: Int) -> (Precise, Int) { (Precise.near(value), recipe) }

fn candidates(items: [(Precise, Int)]) -> Candidates {
  var all = Candidates.new(0)
  for (value, recipe) in items { all.push(value, u32(recipe)) }
  all
}

fn kept(items: [(Precise, Int)], span: Estimate = everything) -> List<Int> {
  candidates(items).new_values(span).map(entry => Int(entry.recipe))
}

test "an entry gives back its estimate" {
  value = Precise.near(each(0.001, 1.0, 9.5, 1e6))
  entry = candidates([(value, 1)]).new_values(everything)[0]
  expect entry.value() == value.estimate and entry.offset == value.offset
}

test "the first recipe is kept for each new value, in order of value" {
  three = Precise.near(3.0).apply(:root).apply(:square)
  items = [near(3.0, 5), near(2.0, 4), (three, 2), near(1.0, 3), near(2.0, 1)]
  expect kept(items) == [3, 1, 2]
  expect kept([near(2.0, 1), near(2.0, already_known), near(4.0, 2)]) == [2]
  expect kept([]).is_empty()
}

test "values that agree to 14 digits, or to 27, are still told apart" {
  expect kept([near(1.0, 1), near(1.00000000000001, 2)]).size == 2
  expect kept([(Precise.near(1.0, 1e-27), 1), near(1.0, 2)]) == [2, 1]
}

test "a wide estimate hides no value inside it, and comes before those that start later" {
  wide = Precise { estimate: Estimate { low: 1.9999999, high: 2.0000001 }, offset: 1.5e-7 }
  expect kept([near(2.0, 2), (wide, 1)]) == [1, 2]
  expect kept([near(2.0, 2), (wide, already_known)]) == [2]
}

test "what's unusable or outside the span is left out" {
  items = [near(-1.0, 1), near(F64.nan(), 2), near(1.0, 3), near(2.0, 4), near(3.0, 5)]
  expect kept(items, Estimate { low: 0.5, high: 2.0 }) == [3, 4]
}

test "the sort agrees with the library's, with or without a crowd" (spread: Set<u16>, crowd: u8) {
  var values = spread.map(n => 3.0 + F64(n))
  for at in 0..Int(crowd) { values.push(2.0 + F64(at * 37 % 257) * 1e-14) }
  items = List.filled_by(values.size, at => near(values[at], at + 1))
  expect kept(items).map(recipe => values[recipe - 1]) == values.sorted_by(value => value)
}

test "places that overlap through others are one value, in any order" (ranges: List<(u8, u8)>) {
  // Each value is at one of 256 points just above 1, and its place reaches up to 3 on either side.
  items = List.filled_by(ranges.size, at => {
    (start, width) = ranges[at]
    estimate = Estimate.of_bits(1.0.bits(), u32(width % 4))
    (Precise { estimate, offset: F64(start).ldexp(-96) }, at + 1)
  })

  var expected = List<Int>(), reach = i128(0)
  for (value, recipe) in items.sorted_by(((value, _)) => value.place().low) {
    if value.place().low > reach { expected.push(recipe) }
    expected[expected.size - 1] = min(expected[expected.size - 1], recipe)
    reach = max(reach, value.place().high)
  }

  expect kept(items) == expected
}
