fn near(value: F64, recipe: Int) -> Entry { Entry.new(Estimate.around(value), recipe) }

test "an entry gives back its estimate" {
  value = Estimate.around(each(0.001, 1.0, 9.5, 1e6))
  expect Entry.new(value, 1).value() == value
}

test "the first recipe is kept for each new value, in order of value" {
  entries = [near(3.0, 5), near(2.0, 4), near(3.0000000000000004, 2), near(1.0, 3), near(2.0, 1)]
  expect new_values(entries).map(entry => entry.recipe) == [3, 1, 2]
  expect new_values([near(2.0, 1), near(2.0, 7).as_known(), near(4.0, 2)]) == [near(4.0, 2)]
  expect new_values([]).is_empty()
}

test "values that agree to 14 digits are still told apart" {
  expect new_values([near(1.0, 1), near(1.00000000000001, 2)]).size == 2
}

test "the sort agrees with the library's, with or without a crowd" (spread: List<u16>, crowd: u8) {
  var entries = spread.map(n => near(1.0 + F64(n), 1))
  for at in 0..Int(crowd) { entries.push(near(2.0 + F64(at * 37 % 101) * 1e-15, at + 2)) }
  expect sorted(entries) == entries.sorted_by(entry => entry.low)
}
