import ./samples { entry_of }

// Spreads the numbers over the whole range of values. Each entry is as wide as one can be.
fn level_of(numbers: [u16]) -> Level {
  entries = numbers.map(n => entry_of(Estimate.of_bits(value_of(n).bits(), u32.max_value()), n))
  Level.new(entries.chunks(3).map(shard => copy shard))
}

fn value_of(n: u16) -> F64 { 0.001 * 10.0.pow(F64(n) / 7282.0) }

test "a level has its shards' entries" (numbers: Set<u16>) {
  level = level_of(numbers.keys().sorted())
  expect List.filled_by(level.size, at => level.recipe(at)) == numbers.map(n => Int(n)).sorted()
}

fn expect_found(level: Level, span: Estimate) {
  (start, end) = level.overlapping(span)
  expect level.values()[start..end] == level.values().filter(value => value.overlaps(span))
}

test "the index finds the entries that overlap a span" (numbers: Set<u16>, a: u16, b: u16) {
  level = level_of(numbers.keys().sorted())
  expect_found(level, Estimate { low: value_of(min(a, b)), high: value_of(max(a, b)) })
  for value in level.values().first_items(3) {
    expect_found(level, Estimate { low: value.high, high: value.high })
    expect_found(level, Estimate { low: -1.0, high: value.low })
    expect_found(level, Estimate { low: value.low, high: F64.infinity() })
  }
}

test "it finds entries that overlap each other, or lie inside a wider one" (
  ranges: List<(u8, u8)>,
  ends: (u8, u8),
) {
  // Each starts at one of 256 places around the edge of a bucket, and is up to 255 places wide.
  (first, place) = (2.0.bits() - (128 << 24), u32(1) << 24)
  values = ranges.sorted().map(((start, width)) => {
    Estimate.of_bits(first + u64(u32(start) * place), u32(width) * place)
  })

  span = Estimate.of_bits(first + u64(u32(ends.0) * place), u32(ends.1 % 4) * place)
  (start, end) = Level.new([values.map(value => entry_of(value))]).overlapping(span)
  if values.find_where(value => value.overlaps(span)) is some(at) {
    expect start == at and values.find_last_where(value => value.overlaps(span)) == end - 1
  } else {
    expect start == end
  }
}

test "an entry is found from the bucket after its own" {
  level = Level.new([[entry_of(Estimate.of_bits(1.9999999.bits(), u32.max_value()))]])
  expect level.overlapping(Estimate { low: 2.0, high: 2.0 }) == (0, 1)
}

test "an index that's built in several jobs finds every entry" {
  level = level_of(List.filled_by(40_000, n => u16(n)))
  for at in 0..level.size { expect level.overlapping(level.value(at)) == (at, at + 1) }
}

test "a level that's made in waves is the same as one that's joined at once" {
  count = each(0, shards_per_wave, shards_per_wave + 1, 3 * shards_per_wave)
  shards = List.filled_by(count, shard => {
    List.filled_by(shard % 3, at => entry_of(Estimate.around(F64(3 * shard + at)), shard + at))
  })

  room = shards.sum(shard => shard.size) + each(0, 100)
  expect Level.in_waves(count, room, at => copy shards[at]) == Level.new(shards)
}
