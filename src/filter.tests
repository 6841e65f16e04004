test "a filter has every key that's added" (keys: List<u32>, ranges: List<(u32, u8)>) {
  var filter = Filter.new(1000, each(0, 1, 2))
  filter.add_all(keys)
  for (first, count) in ranges { filter.add_range(first, count) }
  expect keys.all(key => filter.has(key))
  for (first, count) in ranges {
    expect count == 0 or filter.has_any(first -% 3, 4) and filter.has(first +% u32(count - 1))
  }
}

test "a group of keys gets the same answers as each by itself" (keys: [u32; 48]) {
  var filter = Filter.new(10, 0)
  filter.add_all(keys[5..30])
  found = filter.test_all(keys)
  for at, key in keys {
    expect ((found[at / 16] >> (at % 16)) & 1 == 1) == filter.has(key)
  }
}

test "a range of countless keys is added and tested at once" {
  var filter = Filter.new(10, 0)
  expect filter.has_any(0, 1 << 40)
  filter.add_range(7, 1 << 40)
  expect filter.has(3)
}

test "false alarms are rare" {
  keys = List.filled_by(14_000, n => u32.wrap((F64(n) + 0.1).sqrt().bits() >> 16))
  var filter = Filter.new(4000, 0)
  filter.add_all(keys[..4000])
  expect keys[4000..].count(key => filter.has(key)) < 200
}
