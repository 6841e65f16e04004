import ./samples { entry_of }

// Each number n stands for the range from 2n + 1 to 2n + 2 floats above 1, so all is exact.
fn level_of(numbers: [u8]) -> Level {
  unit = F64.epsilon()
  entries = numbers.map(n => {
    low = 1.0 + F64(2 * Int(n) + 1) * unit
    entry_of(Estimate { low, high: low + unit })
  })

  Level.new([entries])
}

test "it visits the same pairs as a comparison of every pair" (a: Set<u8>, b: Set<u8>, reach: u8) {
  (left, right) = (a.keys().sorted(), b.keys().sorted())
  var expected = List<(Int, Int)>()
  for i, x in left {
    for j, y in right {
      if 2 * (Int(x) - Int(y)).abs() - 1 <= Int(reach) { expected.push((i, j)) }
    }
  }

  tolerance = F64(reach) * F64.epsilon()
  visited = near_pairs(level_of(left), 0, left.size, level_of(right), tolerance)
  expect visited == expected
}

// Each number n stands for n + 1, so the entries are spread over many of the index's buckets.
fn spread_level(numbers: [u8]) -> Level {
  Level.new([numbers.map(n => entry_of(Estimate.around(F64(n) + 1.0)))])
}

test "so it does if it skips through either side by the index" (numbers: Set<u8>, reach: u8) {
  (few, many) = (numbers.keys().sorted(), List.filled_by(256, n => u8(n)))
  (left, right) = each((many, few), (few, many))
  var expected = List<(Int, Int)>()
  for i, x in left {
    for j, y in right {
      if (Int(x) - Int(y)).abs() <= Int(reach) { expected.push((i, j)) }
    }
  }

  visited = near_pairs(spread_level(left), 0, left.size, spread_level(right), F64(reach))
  expect visited == expected
}

// Each pair of numbers is a range's start and its width, in floats above 1.
fn overlapping_level(ranges: [(u8, u8)]) -> Level {
  values =
    ranges.sorted().map(((low, width)) => Estimate.of_bits(1.0.bits() + u64(low), width % 32))
  Level.new([values.map(value => entry_of(value))])
}

test "it skips no near pair of entries that overlap their neighbors" (
  a: List<(u8, u8)>,
  b: List<(u8, u8)>,
  reach: u8,
) {
  (left, right) = (overlapping_level(a), overlapping_level(b))
  tolerance = F64(reach % 8) * F64.epsilon()
  visited = Set.of(near_pairs(left, 0, left.size, right, tolerance))
  for i, x in left.values() {
    for j, y in right.values() {
      if max(x.low - y.high, y.low - x.high) <= tolerance { expect visited.has((i, j)) }
    }
  }
}
