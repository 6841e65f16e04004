// A table's entries, and how a batch of candidates for them is put in order without repeats.
import cpu/simd512
import sorted/numbers
import ./estimate { Estimate }
import ./level { Lane, row_size }

// A value in 16 bytes. Its recipe is a number that stands for an operation and for the positions of
// the operands in the tables of shorter expressions.
pub data Entry { low: u64, width: u32, recipe: u32 }

// Marks a value that a shorter expression already has. Real recipes are all above it.
pub const already_known = 0

// Expressions that have been worked out, in no order. The first columns have the bits of floats.
pub data Candidates { lows: List<u64>, highs: List<u64>, recipes: List<u32> }

// Candidates whose estimates overlap, directly or through others. Its ends are the bits of positive
// floats, which are in the same order. `first` is the least recipe, above its candidate's position.
data Cluster { low: u64, high: u64, first: u64 }

const nothing = Cluster { low: 0, high: 0, first: 0 }

type Shift = Int where 0 <= it < 32

pub inline fn Entry.new(value: Estimate, recipe: Int) -> Entry {
  Entry { low: value.low.bits(), width: u32(value.width()), recipe: u32(recipe) }
}

pub fn Entry.value(self) -> Estimate { Estimate.of_bits(@low, @width) }

pub fn Candidates.new(size: Int) -> Candidates {
  Candidates {
    lows: List.filled(size, u64(0)),
    highs: List.filled(size, u64(0)),
    recipes: List.filled(size, u32(0)),
  }
}

pub fn Candidates.push(edit self, value: Estimate, recipe: u32) {
  @lows.push(value.low.bits())
  @highs.push(value.high.bits())
  @recipes.push(recipe)
}

pub inline fn Candidates.put_row(
  edit self,
  at: Int,
  value: fn(Lane) -> Estimate,
  recipe: fn(Lane) -> u32,
) {
  var lows = [u64(0); row_size], highs = [u64(0); row_size], recipes = [u32(0); row_size]
  for k in 0..row_size {
    result = value(k)
    (lows[k], highs[k], recipes[k]) = (result.low.bits(), result.high.bits(), recipe(k))
  }

  @lows[at..at + row_size].copy_from(lows)
  @highs[at..at + row_size].copy_from(highs)
  @recipes[at..at + row_size].copy_from(recipes)
}

pub fn Candidates.truncate(edit self, size: Int) {
  @lows.truncate(size)
  @highs.truncate(size)
  @recipes.truncate(size)
}

// Sorts the usable candidates that overlap the span, and keeps one for each value that isn't
// already known: the one with the first recipe. Candidates have the same value if their estimates
// overlap, as those of 2 * (pi + 1) and pi * 2 + 2 must, however they were rounded.
pub fn Candidates.new_values(self, span: Estimate) -> List<Entry> {
  clusters = @clusters(@rough_order(span))
  var kept = List.filled(clusters.size, Entry { low: 0, width: 0, recipe: 0 }), count = 0
  for cluster in clusters[1..] {
    (recipe, at) = (u32(cluster.first >> 32), u32.wrap(cluster.first))
    kept[count] = Entry { low: @lows[at], width: u32(@highs[at] - @lows[at]), recipe }
    count += Int(recipe != already_known)
  }

  kept.truncate(count)
  kept
}

// Returns how far the longest chain of overlapping estimates reaches, as a share of its value.
pub fn Candidates.longest_chain(self, span: Estimate) -> F64 {
  var longest = 0.0
  for cluster in @clusters(@rough_order(span))[1..] {
    longest = max(longest, F64.from_bits(cluster.high) / F64.from_bits(cluster.low) - 1.0)
  }

  longest
}

// Returns the positions of the usable candidates that overlap the span, nearly in order of value.
// It sorts 32-bit keys, each of which is a position below as much of the value as fits.
simd fn Candidates.rough_order(self, span: Estimate) -> List<u32> {
  simd512.enable()
  position_bits = Shift(u64(@lows.size).bit_width())

  // A rank is a value's share of the way through the span, by its bits. The last one is left over.
  // The rank of a value that's beyond the span may wrap, but isn't used.
  floor = span.low.bits()
  shift = max(0, span.width().bit_width() - 31)
  ranks = u64(u32.max_value() >> position_bits)
  scale = u32(min((ranks << 31) / ((span.width() >> shift) + 1), 1 << 31))
  var keys = List.filled(@lows.size, u32(0))
  highs = @highs[..@lows.size]
  for at, low in @lows {
    value = Estimate { low: F64.from_bits(low), high: F64.from_bits(highs[at]) }
    rank = (u64(u32.wrap((max(low, floor) - floor) >> shift)) * u64(scale)) >> 31
    key = u32.wrap(rank <<% position_bits) | u32(at)
    keys[at] = if value.is_usable() & value.overlaps(span) { key } else { u32.max_value() }
  }

  numbers.sort_u32s(edit keys)
  keys.truncate(keys.partition_point(key => key != u32.max_value()))
  position_mask = ~(u32.max_value() <<% position_bits)
  keys.map(key => key & position_mask)
}

// Any order gives the same clusters, but it's quick if nearly all of it is by value.
fn Candidates.clusters(self, order: [u32]) -> List<Cluster> {
  (highs, recipes) = (@highs[..@lows.size], @recipes[..@lows.size])

  // The list starts with a cluster of nothing, so that there's always one before the last.
  var clusters = List.filled(order.size + 1, nothing), count = 0, last = nothing, before = u64(0)
  for position in order {
    first = (u64(recipes[position]) << 32) | u64(position)
    next = Cluster { low: @lows[position], high: highs[position], first }
    if (next.high < last.low) | (next.low <= before) {
      count = insert(edit clusters, count, next)
      (last, before) = (clusters[count], clusters[count - 1].high)
      continue
    }

    // Whether it starts a new cluster is too hard to predict for a branch.
    is_new = u64(next.low > last.high)
    forget = 0 -% is_new
    before = max(before, last.high & forget)
    last =
      Cluster { low: last.low | forget, high: last.high, first: last.first | forget }.joined(next)
    count += Int(is_new)
    clusters[count] = last
  }

  clusters.truncate(count + 1)
  clusters
}

// Puts a cluster among those from 1 to `count`, and returns how many there are then.
fn insert(edit clusters: [Cluster], count: Int, cluster: Cluster) -> Int {
  var end = count + 1
  while clusters[end - 1].low > cluster.high { end -= 1 }
  var start = end, joined = cluster
  while clusters[start - 1].high >= cluster.low {
    start -= 1
    joined = joined.joined(clusters[start])
  }

  clusters.copy_items(end, start + 1, count + 1 - end)
  clusters[start] = joined
  count + 1 - (end - start)
}

inline fn Cluster.joined(self, other: Cluster) -> Cluster {
  Cluster {
    low: min(@low, other.low),
    high: max(@high, other.high),
    first: min(@first, other.first),
  }
}
