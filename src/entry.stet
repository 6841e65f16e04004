// A table's entries, and how a batch of candidates for them is put in order without repeats.
import cpu/simd512
import sorted/numbers
import ./estimate { Estimate }
import ./level { Lane, row_size }

// A value in 16 bytes. Its recipe is a number that stands for an operation and for the positions of
// the operands in the tables of shorter expressions.
pub data Entry { low: F64, width: u32, recipe: u32 }

// Marks a value that a shorter expression already has. Real recipes are all above it.
pub const already_known = 0

// Expressions that have been worked out, in columns and in no order.
pub data Candidates { lows: List<F64>, highs: List<F64>, recipes: List<u32> }

// Candidates whose estimates overlap, directly or through others, and the first of them by recipe.
data Cluster { extent: Estimate, recipe: u32, position: u32 }

pub inline fn Entry.new(value: Estimate, recipe: Int) -> Entry {
  Entry { low: value.low, width: u32(value.width()), recipe: u32(recipe) }
}

pub fn Candidates.new(size: Int) -> Candidates {
  Candidates {
    lows: List.filled(size, 0.0),
    highs: List.filled(size, 0.0),
    recipes: List.filled(size, u32(0)),
  }
}

pub fn Candidates.push(edit self, value: Estimate, recipe: u32) {
  @lows.push(value.low)
  @highs.push(value.high)
  @recipes.push(recipe)
}

pub inline fn Candidates.put_row(
  edit self,
  at: Int,
  value: fn(Lane) -> Estimate,
  recipe: fn(Lane) -> u32,
) {
  var lows = [0.0; row_size], highs = [0.0; row_size], recipes = [u32(0); row_size]
  for k in 0..row_size {
    result = value(k)
    (lows[k], highs[k], recipes[k]) = (result.low, result.high, recipe(k))
  }

  @lows[at..at + row_size].copy_from(lows)
  @highs[at..at + row_size].copy_from(highs)
  @recipes[at..at + row_size].copy_from(recipes)
}

pub fn Candidates.truncate(edit self, size: Int) {
  @lows.truncate(size)
  @highs.truncate(size)
  @recipes.truncate(size)
}

// Sorts the usable candidates that overlap the span, and keeps one for each value that isn't
// already known: the one with the first recipe. Candidates have the same value if their estimates
// overlap, as those of 2 * (pi + 1) and pi * 2 + 2 must, however they were rounded.
pub fn Candidates.new_values(self, span: Estimate) -> List<Entry> {
  clusters = @clusters(@rough_order(span))
  var kept = List.filled(clusters.size, Entry { low: 0.0, width: 0, recipe: 0 }), count = 0
  for cluster in clusters {
    kept[count] = Entry.new(@value(cluster.position), cluster.recipe)
    count += Int(cluster.recipe != already_known)
  }

  kept.truncate(count)
  kept
}

// Returns how far the longest chain of overlapping estimates reaches, as a share of its value.
pub fn Candidates.longest_chain(self, span: Estimate) -> F64 {
  var longest = 0.0
  for Cluster { extent, .. } in @clusters(@rough_order(span)) {
    longest = max(longest, (extent.high - extent.low) / extent.low)
  }

  longest
}

inline fn Candidates.value(self, at: Int) -> Estimate {
  Estimate { low: @lows[at], high: @highs[at] }
}

// Returns the positions of the usable candidates that overlap the span, nearly in order of value.
// It sorts 32-bit keys, each of which is a position below as much of the value as fits.
simd fn Candidates.rough_order(self, span: Estimate) -> List<u32> {
  simd512.enable()
  position_bits = u64(@lows.size).bit_width()
  shift = max(0, span.width().bit_width() + position_bits - 31)
  floor = span.low.bits()
  var keys = List.filled(@lows.size, u32(0))
  highs = @highs[..@lows.size]
  for at, low in @lows {
    value = Estimate { low, high: highs[at] }
    rank = (max(low.bits(), floor) -% floor) >> shift
    key = u32.wrap(rank <<% position_bits) | u32.wrap(at)
    keys[at] = if value.is_usable() & value.overlaps(span) { key } else { u32.max_value() }
  }

  numbers.sort_u32s(edit keys)
  keys.truncate(keys.partition_point(key => key != u32.max_value()))
  position_mask = u32((1 << position_bits) - 1)
  for edit key in keys { key &= position_mask }
  keys
}

// Any order gives the same clusters, but it's quick if nearly all of it is by value.
fn Candidates.clusters(self, order: [u32]) -> List<Cluster> {
  var clusters = List<Cluster>()
  clusters.reserve(order.size)
  for position in order {
    var cluster = Cluster { extent: @value(position), recipe: @recipes[position], position }
    var end = clusters.size
    while end > 0 and clusters[end - 1].extent.low > cluster.extent.high { end -= 1 }
    var start = end
    while start > 0 and clusters[start - 1].extent.high >= cluster.extent.low {
      start -= 1
      cluster = cluster.joined(clusters[start])
    }

    if start == clusters.size {
      clusters.push(cluster)
    } else if start == end {
      clusters.insert(start, cluster)
    } else {
      clusters[start] = cluster
      if start + 1 < end { clusters.remove_range(start + 1, end) }
    }
  }

  clusters
}

inline fn Cluster.joined(self, other: Cluster) -> Cluster {
  first = if @recipe < other.recipe { self } else { other }
  Cluster { ..first, extent: @extent.hull(other.extent) }
}
