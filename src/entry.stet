// A table's entries, and how a batch of candidates for them is put in order without repeats.
part proofs/entry

import cpu/simd512
import sorted/numbers
import ./estimate { Estimate }
import ./level { Lane, row_size }
import ./precise { Place, Precise }

// A value in 24 bytes. Its recipe is a number that stands for an operation and for the positions of
// the operands in the tables of shorter expressions.
pub data Entry { low: u64, width: u32, recipe: u32, offset: F64 }

// Marks a value that a shorter expression already has. Real recipes are all above it.
pub const already_known = 0

// Expressions that have been worked out, in no order. The first columns have the bits of floats.
pub data Candidates { lows: List<u64>, highs: List<u64>, offsets: List<F64>, recipes: List<u32> }

// Candidates whose places overlap, directly or through others. `first` is the least recipe, above
// its candidate's position.
data Cluster { low: i128, high: i128, first: u64 }

const nothing = Cluster { low: 0, high: 0, first: 0 }

// What claims take for the place of a value that has none.
const nowhere = Place { low: 1, high: 1 }

type Shift = Int where 0 <= it < 32

pub inline fn Entry.new(value: Precise, recipe: Int) -> Entry {
  Precise { estimate, offset } = value
  Entry { low: estimate.low.bits(), width: u32(estimate.width()), recipe: u32(recipe), offset }
}

pub fn Entry.value(self) -> Estimate { Estimate.of_bits(@low, @width) }

spec fn Entry.place(self) -> Place {
  opaque

  estimate = Estimate { low: F64.from_bits(@low), high: F64.from_bits(@low +% u64(@width)) }
  Precise { estimate, offset: @offset }.try_place() else nowhere
}

pub fn Candidates.new(size: Int) -> Candidates {
  Candidates {
    lows: List.filled(size, u64(0)),
    highs: List.filled(size, u64(0)),
    offsets: List.filled(size, 0.0),
    recipes: List.filled(size, u32(0)),
  }
}

pub fn Candidates.push(edit self, value: Precise, recipe: u32) {
  @lows.push(value.estimate.low.bits())
  @highs.push(value.estimate.high.bits())
  @offsets.push(value.offset)
  @recipes.push(recipe)
}

pub inline fn Candidates.put_row(
  edit self,
  at: Int,
  value: fn(Lane) -> Precise,
  recipe: fn(Lane) -> u32,
) {
  var lows = [u64(0); row_size], highs = [u64(0); row_size], recipes = [u32(0); row_size]
  var offsets = [0.0; row_size]
  for k in 0..row_size {
    Precise { estimate, offset } = value(k)
    (lows[k], highs[k]) = (estimate.low.bits(), estimate.high.bits())
    (offsets[k], recipes[k]) = (offset, recipe(k))
  }

  @lows[at..at + row_size].copy_from(lows)
  @highs[at..at + row_size].copy_from(highs)
  @offsets[at..at + row_size].copy_from(offsets)
  @recipes[at..at + row_size].copy_from(recipes)
}

pub fn Candidates.truncate(edit self, size: Int) {
  @lows.truncate(size)
  @highs.truncate(size)
  @offsets.truncate(size)
  @recipes.truncate(size)
}

inline fn Candidates.estimate(self, at: Int) -> Estimate {
  Estimate { low: F64.from_bits(@lows[at]), high: F64.from_bits(@highs[at]) }
}

inline fn Candidates.place(self, at: Int) -> Place {
  claim result == @place_of(at)

  Precise { estimate: @estimate(at), offset: @offsets[at] }.place()
}

// The same, for claims, which need an answer even for a candidate that has no place.
spec fn Candidates.place_of(self, at: Int) -> Place {
  opaque

  claim 0 < result.low <= result.high

  if not 0 <= at < min(@lows.size, min(@highs.size, @offsets.size)) { return nowhere }
  Precise { estimate: @estimate(at), offset: @offsets[at] }.try_place() else nowhere
}

spec fn Candidates.is_wanted(self, at: Int, span: Estimate) -> Bool {
  if not 0 <= at < min(@lows.size, @highs.size) { return false }
  value = Estimate { low: F64.from_bits(@lows[at]), high: F64.from_bits(@highs[at]) }
  value.is_usable() and value.overlaps(span)
}

spec fn Candidates.is_entry(self, at: Int, entry: Entry) -> Bool {
  @lows.get(at) == entry.low
    and @recipes.get(at) == entry.recipe
    and @highs.get(at) is some(high)
    and high == entry.low + entry.width
    and @offsets.get(at) is some(offset)
    and identical(offset, entry.offset)
}

spec fn Candidates.is_in(self, at: Int, entries: [Entry]) -> Bool {
  @recipes.get(at) == already_known or any entry in entries { @is_entry(at, entry) }
}

// The wanted candidates' places leave no gap from one point to the other.
spec fn Candidates.bridge(self, from: i128, to: i128, span: Estimate) -> Bool {
  every point: i128 {
    if from <= point < to or to <= point < from { @cover(point, span) }
  }
}

// One place has both this point and the next. Places that only come side by side don't overlap.
spec fn Candidates.cover(self, point: i128, span: Estimate) -> Bool {
  opaque

  any at in 0..@lows.size {
    @is_wanted(at, span) and @place_of(at).low <= point < @place_of(at).high
  }
}

// The two places overlap, directly or through those of wanted candidates.
spec fn Candidates.are_one_value(self, a: Place, b: Place, span: Estimate) -> Bool {
  (a.low <= b.high and b.low <= a.high) or @bridge(a.low, b.low, span)
}

// No wanted candidate that has the entry's value is already known.
spec fn Candidates.is_new(self, entry: Entry, span: Estimate) -> Bool {
  every at, recipe in @recipes {
    if recipe == already_known and @is_wanted(at, span) {
      not @are_one_value(entry.place(), @place_of(at), span)
    }
  }
}

// The candidate at `kept` has the same value as the one at `at`, and a recipe that's no later.
spec fn Candidates.stands_for(self, kept: Int, at: Int, span: Estimate) -> Bool {
  size = min(@lows.size, @recipes.size)
  0 <= kept < size
    and 0 <= at < size
    and @recipes[kept] <= @recipes[at]
    and @bridge(@place_of(kept).low, @place_of(at).low, span)
}

// Sorts the usable candidates that overlap the span, and keeps one for each value that isn't
// already known: the one with the first recipe. Candidates have the same value if their places
// overlap, as those of 2 * (pi + 1) and pi * 2 + 2 must, however they were rounded.
pub fn Candidates.new_values(self, span: Estimate) -> List<Entry> {
  // The entries are in order of their low ends.
  claim every j in 0..result.size {
    every i in 0..j { result[i].low <= result[j].low }
  }

  // Each is a wanted candidate, with that candidate's own recipe.
  claim every entry in result {
    entry.recipe != already_known
      and any at in 0..@lows.size { @is_wanted(at, span) and @is_entry(at, entry) }
  }

  // No value is lost. Something stands for it that's either kept or already known.
  claim every at in 0..@lows.size {
    if @is_wanted(at, span) {
      any kept in 0..@lows.size { @stands_for(kept, at, span) and @is_in(kept, result) }
    }
  }

  // No value is kept twice, and none is kept that's already known.
  claim every j in 0..result.size {
    every i in 0..j {
      not @are_one_value(result[i].place(), result[j].place(), span)
    }
  }

  claim every entry in result { @is_new(entry, span) }

  order = @rough_order(span)
  clusters = @clusters(order, proof_only(span))
  prove @are_all_clusters(clusters, span)
  var kept = List.filled(clusters.size, Entry { low: 0, width: 0, recipe: 0, offset: 0.0 })
  var count = 0
  for next in 1..clusters.size {
    invariant every i in 1..next { @is_in(u32.wrap(clusters[i].first), kept[..count]) }

    // Every entry so far is below the gap that comes before the next cluster.
    invariant every entry in kept[..count] {
      entry.place().low <= entry.place().high <= clusters[next - 1].high
    }

    cluster = clusters[next]
    (recipe, at) = (u32(cluster.first >> 32), u32.wrap(cluster.first))
    width = u32(@highs[at] - @lows[at])
    kept[count] = Entry { low: @lows[at], width, recipe, offset: @offsets[at] }
    proof first_is_new(self, clusters, next, kept[count], span)
    proof gap_after(self, clusters, next - 1, span)
    count += Int(recipe != already_known)
  }

  // They're in order of value, but a wide estimate may start below that of a smaller value.
  kept.truncate(count)
  kept.sort_by(entry => entry.low)
  kept
}

// Returns the width of the widest usable estimate, as a share of its value.
pub fn Candidates.widest(self) -> F64 {
  var widest = 0.0
  for at in 0..@lows.size {
    value = @estimate(at)
    if value.is_usable() { widest = max(widest, value.high / value.low - 1.0) }
  }

  widest
}

// Returns the positions of the usable candidates that overlap the span, nearly in order of value.
// It sorts 32-bit keys, each of which is a position below as much of the value as fits.
simd fn Candidates.rough_order(self, span: Estimate) -> List<u32> {
  claim every at in result { @is_wanted(at, span) }
  claim every at in 0..@lows.size {
    if @is_wanted(at, span) {
      any position in result { position == at }
    }
  }

  simd512.enable()
  position_bits = Shift(u64(@lows.size).bit_width())

  // A rank is a value's share of the way through the span, by its bits. The last one is left over.
  // The rank of a value that's beyond the span may wrap, but isn't used.
  floor = span.low.bits()
  shift = max(0, span.width().bit_width() - 31)
  ranks = u64(u32.max_value() >> position_bits)
  scale = u32(min((ranks << 31) / ((span.width() >> shift) + 1), 1 << 31))
  var keys = List.filled(@lows.size, u32(0))
  highs = @highs[..@lows.size]
  position_mask = ~(u32.max_value() <<% position_bits)
  for at, low in @lows {
    invariant every i in 0..at {
      if @is_wanted(i, span) {
        keys[i] != u32.max_value() and keys[i] & position_mask == i
      } else {
        keys[i] == u32.max_value()
      }
    }

    value = Estimate { low: F64.from_bits(low), high: F64.from_bits(highs[at]) }
    rank = (u64(u32.wrap((max(low, floor) - floor) >> shift)) * u64(scale)) >> 31
    key = u32.wrap(rank <<% position_bits) | u32(at)
    proof key_keeps_position(rank, u32(at), position_bits)
    keys[at] = if value.is_usable() & value.overlaps(span) { key } else { u32.max_value() }
  }

  sort_without_unwanted(edit keys)
  keys.map(key => key & position_mask)
}

inline fn sort_without_unwanted(edit keys: List<u32>) {
  claim every key in keys { key != u32.max_value() and (old keys).has(key) }
  claim every key in old keys { key == u32.max_value() or keys.has(key) }

  numbers.sort_u32s(edit keys)
  keys.truncate(keys.partition_point(key => key != u32.max_value()))
}

// Any order gives the same clusters, but it's quick if nearly all of it is by value.
fn Candidates.clusters(self, order: [u32], span: ProofOnly<Estimate>) -> List<Cluster> {
  proved require every at in order { @is_wanted(at, span) }
  claim result.size >= 1 and @are_clusters(result, result.size - 1, span)
  claim every at in order { is_among(@alone(at), result, result.size - 1) }
  claim @recipes.size >= @lows.size

  recipes = @recipes[..@lows.size]

  // The list starts with a cluster of nothing, so that there's always one before the last.
  var clusters = List.filled(order.size + 1, nothing), count = 0, last = nothing, before = i128(0)
  for done, position in order {
    // The clusters so far are in order and apart, and have every candidate that's been seen.
    invariant 0 <= count <= done and @are_clusters(clusters, count, span)
    invariant last == clusters[count] and before == clusters[max(count - 1, 0)].high
    invariant every i in 0..done { is_among(@alone(order[i]), clusters, count) }

    first = (u64(recipes[position]) << 32) | u64(position)
    Place { low, high } = @place(position)
    next = Cluster { low, high, first }
    proof alone_is_a_cluster(self, position, span)
    if (next.high < last.low) | (next.low <= before) {
      count = insert(edit clusters, count, next, proof_only(self), span)
      (last, before) = (clusters[count], clusters[count - 1].high)
      continue
    }

    is_new = next.low > last.high
    (last, before) = if is_new { (next, last.high) } else { (last.joined(next), before) }
    spec earlier = clusters
    spec earlier_count = count
    count += Int(is_new)
    clusters[count] = last
    proof replaced(
      self,
      span,
      earlier,
      earlier_count,
      count,
      earlier_count + 1,
      next,
      last,
      clusters,
    )
  }

  clusters.truncate(count + 1)
  clusters
}

// Puts a cluster among those from 1 to `count`, and returns how many there are then.
fn insert(
  edit clusters: [Cluster],
  count: Int,
  cluster: Cluster,
  candidates: ProofOnly<Candidates>,
  span: ProofOnly<Estimate>,
) -> Int {
  proved require candidates.are_clusters(clusters, count, span)
    and candidates.is_cluster(cluster, span)
  claim result >= 1 and result <= count + 1 and candidates.are_clusters(clusters, result, span)
  claim is_among(cluster, clusters, result)
  claim every other: Cluster {
    if is_among(other, old clusters, count) { is_among(other, clusters, result) }
  }

  var end = count + 1
  while clusters[end - 1].low > cluster.high { end -= 1 }

  var start = end, joined = cluster
  while clusters[start - 1].high >= cluster.low {
    invariant joined.includes(cluster) and every i in start..end { joined.includes(clusters[i]) }
    invariant joined.low == cluster.low or clusters[start - 1].high < joined.low

    start -= 1
    joined = joined.joined(clusters[start])
  }

  clusters.copy_items(end, start + 1, count + 1 - end)
  clusters[start] = joined
  proof replaced(candidates, span, old clusters, count, start, end, cluster, joined, clusters)
  count + 1 - (end - start)
}

inline fn Cluster.joined(self, other: Cluster) -> Cluster {
  Cluster {
    low: min(@low, other.low),
    high: max(@high, other.high),
    first: min(@first, other.first),
  }
}
