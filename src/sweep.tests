import ./entry { Entry }

// Each number n stands for the range from 2n + 1 to 2n + 2 floats above 1, so all is exact.
fn level_of(numbers: [u8]) -> Level {
  unit = F64.epsilon()
  entries = numbers.map(n => {
    low = 1.0 + F64(2 * Int(n) + 1) * unit
    Entry.new(Estimate { low, high: low + unit }, 1)
  })

  Level.new([entries])
}

test "it visits the same pairs as a comparison of every pair" (a: Set<u8>, b: Set<u8>, reach: u8) {
  (left, right) = (a.keys().sorted(), b.keys().sorted())
  var expected = List<(Int, Int)>()
  for i, x in left {
    for j, y in right {
      if 2 * (Int(x) - Int(y)).abs() - 1 <= Int(reach) { expected.push((i, j)) }
    }
  }

  tolerance = F64(reach) * F64.epsilon()
  visited = near_pairs(level_of(left), 0, left.size, level_of(right), tolerance)
  expect visited == expected
}

// Each number n stands for n + 1, so the entries are spread over many of the index's buckets.
fn spread_level(numbers: [u8]) -> Level {
  Level.new([numbers.map(n => Entry.new(Estimate.around(F64(n) + 1.0), 1))])
}

test "so it does if it skips through either side by the index" (numbers: Set<u8>, reach: u8) {
  (few, many) = (numbers.keys().sorted(), List.filled_by(256, n => u8(n)))
  (left, right) = each((many, few), (few, many))
  var expected = List<(Int, Int)>()
  for i, x in left {
    for j, y in right {
      if (Int(x) - Int(y)).abs() <= Int(reach) { expected.push((i, j)) }
    }
  }

  visited = near_pairs(spread_level(left), 0, left.size, spread_level(right), F64(reach))
  expect visited == expected
}
