const everything = Estimate { low: 0.0005, high: 2e6 }

fn near(value: F64, recipe: Int) -> (Estimate, Int) { (Estimate.around(value), recipe) }

fn candidates(items: [(Estimate, Int)]) -> Candidates {
  Candidates {
    lows: items.map(((value, _)) => value.low.bits()),
    highs: items.map(((value, _)) => value.high.bits()),
    recipes: items.map(((_, recipe)) => u32(recipe)),
  }
}

fn kept(items: [(Estimate, Int)], span: Estimate = everything) -> List<Int> {
  candidates(items).new_values(span).map(entry => Int(entry.recipe))
}

test "an entry gives back its estimate" {
  value = Estimate.around(each(0.001, 1.0, 9.5, 1e6))
  entry = candidates([(value, 1)]).new_values(everything)[0]
  expect entry.value() == value
}

test "the first recipe is kept for each new value, in order of value" {
  items = [near(3.0, 5), near(2.0, 4), near(3.0000000000000004, 2), near(1.0, 3), near(2.0, 1)]
  expect kept(items) == [3, 1, 2]
  expect kept([near(2.0, 1), near(2.0, already_known), near(4.0, 2)]) == [2]
  expect kept([]).is_empty()
}

test "values that agree to 14 digits are still told apart" {
  expect kept([near(1.0, 1), near(1.00000000000001, 2)]).size == 2
}

test "what's unusable or outside the span is left out" {
  items = [near(-1.0, 1), near(F64.nan(), 2), near(1.0, 3), near(2.0, 4), near(3.0, 5)]
  expect kept(items, Estimate { low: 0.5, high: 2.0 }) == [3, 4]
}

test "the sort agrees with the library's, with or without a crowd" (spread: Set<u16>, crowd: u8) {
  var values = spread.map(n => 3.0 + F64(n))
  for at in 0..Int(crowd) { values.push(2.0 + F64(at * 37 % 257) * 1e-14) }
  items = List.filled_by(values.size, at => near(values[at], at + 1))
  expect kept(items).map(recipe => values[recipe - 1]) == values.sorted_by(value => value)
}

test "estimates that overlap through others are one value, in any order" (ranges: List<(u8, u8)>) {
  // Each range covers up to 8 floats, from one of the first 256 above 1.
  items = List.filled_by(ranges.size, at => {
    (start, width) = ranges[at]
    (Estimate.of_bits(1.0.bits() + u64(start), u32(width % 8)), at + 1)
  })

  var expected = List<Int>(), reach = 0.0
  for (value, recipe) in items.sorted_by(((value, _)) => value.low) {
    if value.low > reach { expected.push(recipe) }
    expected[expected.size - 1] = min(expected[expected.size - 1], recipe)
    reach = max(reach, value.high)
  }

  expect kept(items) == expected
}
