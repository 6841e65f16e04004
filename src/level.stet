// A sorted table of values, with an index that finds a value's place in one step.
import parallel
import ./entry { Entry }
import ./estimate { Estimate, mantissa_bits }
import ./precise { Precise }
import ./presence { Presence }

// How many entries a vector loop reads at once.
pub const row_size = 8

pub type Lane = Int where 0 <= it < row_size

// Some neighboring entries, in a form that stays in vector registers.
pub data Row { lows: [F64; row_size], highs: [F64; row_size] }

// Every usable value is well inside these 32 octaves.
const index_floor = 1.0 / 2048.0
const index_ceiling = 2_097_152.0
const index_octaves = 32
const floor_bits = index_floor.bits()
const ceiling_bits = index_ceiling.bits()

// An index of more than 1,024 buckets to the octave would crowd the cache.
const most_bucket_bits = 10

// Smaller jobs aren't worth a thread.
const entries_per_job = 16_384

// Enough to keep the cores busy, in a few megabytes.
const shards_per_wave = 256

type Shift = Int where mantissa_bits - most_bucket_bits <= it <= mantissa_bits

// Its entries are in order of their low ends, and may overlap. They're kept in columns, each of
// which has a spare row at its end, so that a loop can read whole rows.
pub type Level {
  pub readonly size: Size,
  pub readonly lows: List<u64>,
  pub readonly widths: List<u32>,
  offsets: List<F64>,
  recipes: List<u32>,
  // A value's bucket comes from the bits of its float, without the last `shift` of them.
  shift: Shift,
  bucket_starts: List<u32>,
  pub readonly presence: Presence,
}

// Its entries are in order, and its index and its bitmap agree with them. `into_level` makes every
// level, and claims this. As a claim on the type, it would have to be proved of the prebuilt levels
// by their values, which are too many.
pub spec fn Level.is_sound(self) -> Bool {
  are_in_order(@size, @lows, @widths)
    and (every bucket, start in @bucket_starts { is_start(@lows[..@size], @shift, bucket, start) })
    and (every at in 0..@size { @presence.has(@value(at)) })
}

// The entries are within the index's range, and none starts above a later one.
spec fn are_in_order(size: Int, lows: [u64], widths: [u32]) -> Bool {
  size <= lows.size
    and size <= widths.size
    and (every i in 0..size { floor_bits <= lows[i] <= ceiling_bits })
    and (every j in 0..size {
      every i in 0..j { lows[i] <= lows[j] }
    })
}

// The entries before `start` are just those whose low ends are in earlier buckets.
spec fn is_start(lows: [u64], shift: Shift, bucket: Int, start: Int) -> Bool {
  start <= lows.size
    and every at, low in lows { (at < start) == (bucket_of_bits(low, shift) < bucket) }
}

// A level that's being filled, of which the first `size` entries are done.
type Columns {
  size: Size,
  lows: List<u64>,
  widths: List<u32>,
  offsets: List<F64>,
  recipes: List<u32>,
} where size <= lows.size and size <= widths.size

// Joins shards that are in order.
pub fn Level.new(shards: [List<Entry>]) -> Level {
  var columns = Columns.new(shards.sum(shard => shard.size))
  columns.add(shards)
  columns.into_level()
}

// The same, but it makes the shards on all cores, and holds only a wave of them at a time. Together
// they have at most `most_entries`.
pub fn Level.in_waves(count: Int, most_entries: Int, shard: pure fn(Int) -> List<Entry>) -> Level {
  if count <= shards_per_wave { return Level.new(parallel.filled_by(count, shard)) }

  // The room that's never used is never touched, so it takes no memory.
  var columns = Columns.new(most_entries)
  for first in 0..count by shards_per_wave {
    columns.add(parallel.filled_by(min(shards_per_wave, count - first), at => shard(first + at)))
  }

  columns.into_level()
}

fn Columns.new(room: Int) -> Columns {
  Columns {
    size: 0,
    lows: List.filled(room + row_size, u64(0)),
    widths: List.filled(room + row_size, u32(0)),
    offsets: List.filled(room + row_size, 0.0),
    recipes: List.filled(room + row_size, u32(0)),
  }
}

// Copying on all cores shares out the cost of touching new memory.
fn Columns.add(edit self, shards: [List<Entry>]) {
  copy_field(edit @lows[@size..], shards, entry => entry.low)
  copy_field(edit @widths[@size..], shards, entry => entry.width)
  copy_field(edit @offsets[@size..], shards, entry => entry.offset)
  copy_field(edit @recipes[@size..], shards, entry => entry.recipe)
  @size += shards.sum(shard => shard.size)
}

fn Columns.into_level(take self) -> Level {
  claim result.is_sound()

  @lows.truncate(@size + row_size)
  @widths.truncate(@size + row_size)
  @offsets.truncate(@size + row_size)
  @recipes.truncate(@size + row_size)

  Columns { size, lows, widths, offsets, recipes } = take self
  check_order(size, lows, widths)
  bucket_bits = min(u64(size / 8).bit_width(), most_bucket_bits)
  shift = Shift(mantissa_bits - bucket_bits)
  Level {
    size,
    offsets,
    recipes,
    shift,
    bucket_starts: bucket_starts(lows[..size], shift),
    presence: Presence.new(size, at => Estimate.of_bits(lows[at], widths[at])),
    lows,
    widths,
  }
}

// That shards follow each other isn't proved, and every search relies on it.
fn check_order(size: Size, lows: [u64], widths: [u32]) {
  require size <= lows.size, size <= widths.size
  claim are_in_order(size, lows, widths)

  var least = floor_bits
  for at in 0..size {
    if not least <= lows[at] <= ceiling_bits { panic("a level's entries are out of order") }
    least = lows[at]
  }
}

pub inline fn Level.value(self, at: Int) -> Estimate { Estimate.of_bits(@lows[at], @widths[at]) }

pub inline fn Level.precise(self, at: Int) -> Precise {
  Precise { estimate: @value(at), offset: @offsets[at] }
}

pub inline fn Level.row_offsets(self, at: Int) -> [F64] { @offsets[at..at + row_size] }

pub inline fn Level.row(self, at: Int) -> Row {
  claim every k in 0..row_size { identical(result.value(k), @value(at + k)) }

  (lows, widths) = (@lows[at..at + row_size], @widths[at..at + row_size])
  var row = Row { lows: [0.0; row_size], highs: [0.0; row_size] }
  for k in 0..row_size {
    value = Estimate.of_bits(lows[k], widths[k])
    (row.lows[k], row.highs[k]) = (value.low, value.high)
  }

  row
}

pub inline fn Row.value(self, k: Lane) -> Estimate { Estimate { low: @lows[k], high: @highs[k] } }

pub inline fn Row.map(self, change: fn(Estimate) -> Estimate) -> Row {
  var row = Row { lows: [0.0; row_size], highs: [0.0; row_size] }
  for k in 0..row_size {
    value = change(@value(k))
    (row.lows[k], row.highs[k]) = (value.low, value.high)
  }

  row
}

pub inline fn Level.prefetch(self, at: Int) {
  @lows.prefetch(at)
  @widths.prefetch(at)
}

pub fn Level.recipe(self, at: Int) -> Int { @recipes[at] }

pub fn Level.values(self) -> List<Estimate> { List.filled_by(@size, at => @value(at)) }

// Returns a range of positions that has every entry that overlaps the span, and a few more.
pub inline fn Level.around(self, span: Estimate) -> (Int, Int) {
  claim if @is_sound() { 0 <= result.0 <= @size and 0 <= result.1 <= @size }
  claim if @is_sound() {
    every at in 0..result.0 { @value(at).high < span.low }
  }

  claim if @is_sound() {
    every at in result.1..@size { not @value(at).low <= span.high }
  }

  (first, last) = @buckets(span)
  (start, end) = @positions(first, last)
  (start, end)
}

// The two halves of `around`, which are apart so that the first can be vectorized.
pub inline fn Level.buckets(self, span: Estimate) -> (u32, u32) {
  claim every at in 0..@size {
    if @is_sound() and bucket_of_bits(@lows[at], @shift) < result.0 { @value(at).high < span.low }
  }

  claim every at in 0..@size {
    if @is_sound() and bucket_of_bits(@lows[at], @shift) >= result.1 {
      not @value(at).low <= span.high
    }
  }

  claim if @is_sound() { @has_in_buckets(span, result.0, result.1) }

  (first, last) = (earliest_start(span), index_bits(span.high))
  (bucket_of_bits(first, @shift), bucket_of_bits(last, @shift) + 1)
}

pub inline fn Level.positions(self, first: u32, last: u32) -> (u32, u32) {
  claim every span: Estimate {
    if @has_in_buckets(span, first, last) { @has_between(span, result.0, result.1) }
  }

  (@bucket_starts[first], @bucket_starts[last])
}

// Every entry that overlaps the span starts in a bucket from `first` up to `last`.
pub spec fn Level.has_in_buckets(self, span: Estimate, first: Int, last: Int) -> Bool {
  opaque

  @is_sound() and every at in 0..@size {
    if @value(at).overlaps(span) { first <= bucket_of_bits(@lows[at], @shift) < last }
  }
}

// Every entry that overlaps the span has a position from `start` up to `end`.
pub spec fn Level.has_between(self, span: Estimate, start: Int, end: Int) -> Bool {
  opaque

  @is_sound() and every at in 0..@size {
    if @value(at).overlaps(span) { start <= at < end }
  }
}

// Returns the shortest range of positions that has every entry that overlaps the span.
pub inline fn Level.overlapping(self, span: Estimate) -> (Int, Int) {
  claim if @is_sound() { @has_between(span, result.0, result.1) }
  claim if @is_sound() and span.low <= span.high and result.0 < result.1 {
    @value(result.0).overlaps(span) and @value(result.1 - 1).overlaps(span)
  }

  (first, last) = @around(span)
  var start = first + @lows[first..last].partition_point(low => low < earliest_start(span))
  while start < last and @value(start).high < span.low { start += 1 }

  var end = start
  while end < last and @value(end).low <= span.high { end += 1 }
  while end > start and @value(end - 1).high < span.low { end -= 1 }
  (start, end)
}

// An entry that overlaps the span may start below it, by as much as a width can be.
inline fn earliest_start(span: Estimate) -> u64 { index_bits(span.low) - u64(u32.max_value()) }

// A value beyond either end of the index, even a negative one, is in the bucket at that end.
inline fn index_bits(value: F64) -> u64 {
  above = if value > index_floor { value } else { index_floor }
  max(above.bits(), floor_bits)
}

inline fn bucket_of_bits(bits: u64, shift: Shift) -> u32 {
  u32((bits.clamp(floor_bits, ceiling_bits) - floor_bits) >> shift)
}

// Item n is the number of entries whose low ends are in buckets before the nth.
fn bucket_starts(lows: [u64], shift: Shift) -> List<u32> {
  proved require every j in 0..lows.size {
    every i in 0..j { lows[i] <= lows[j] }
  }

  claim every bucket, start in result { is_start(lows, shift, bucket, start) }

  var starts = List.filled((index_octaves << (mantissa_bits - shift)) + 2, u32(0))
  jobs = lows.size / entries_per_job + 1
  starts.parallel_chunks(starts.size.ceil_div(jobs), (first, edit part) => {
    fill_starts(edit part, first, lows, shift)
  })

  starts
}

// Fills the part of the index that starts with the `first` bucket.
fn fill_starts(edit part: [u32], first: Int, lows: [u64], shift: Shift) {
  proved require are_by_bucket(lows, shift)
  claim every slot, start in part { is_start(lows, shift, first + slot, start) }

  start = count_before(first, lows, shift)
  end = count_before(first + part.size - 1, lows, shift)
  part.fill(0)

  // A bucket starts after the last entry of the one before it, if that has any.
  for at in start..end {
    invariant every slot, mark in part { is_early(lows, shift, first + slot, mark) }
    invariant every slot, mark in part {
      every i in start..at {
        if bucket_of_bits(lows[i], shift) + 1 == first + slot { i < mark }
      }
    }

    part[Int(bucket_of_bits(lows[at], shift)) + 1 - first] = u32(at + 1)
  }

  var before = u32(start)
  for slot in 0..part.size {
    invariant is_start(lows, shift, first + max(slot - 1, 0), before)
    invariant every done in 0..slot { is_start(lows, shift, first + done, part[done]) }

    before = max(before, part[slot])
    part[slot] = before
  }
}

// The entries before `mark` are all in earlier buckets.
spec fn is_early(lows: [u64], shift: Shift, bucket: Int, mark: Int) -> Bool {
  mark <= lows.size and every at in 0..mark { bucket_of_bits(lows[at], shift) < bucket }
}

fn count_before(bucket: Int, lows: [u64], shift: Shift) -> Size {
  proved require are_by_bucket(lows, shift)
  claim is_start(lows, shift, bucket, result)

  lows.partition_point(low => bucket_of_bits(low, shift) < bucket)
}

spec fn are_by_bucket(lows: [u64], shift: Shift) -> Bool {
  every j in 0..lows.size {
    every i in 0..j {
      bucket_of_bits(lows[i], shift) <= bucket_of_bits(lows[j], shift)
    }
  }
}

inline fn copy_field<T: Plain>(
  edit column: [T],
  shards: [List<Entry>],
  field: pure fn(Entry) -> T,
) {
  var bounds: List<Int> = [0]
  for at, shard in shards { bounds.push(bounds[at] + shard.size) }
  parallel.parts(edit column, bounds, (shard, edit part) => {
    for at, entry in shards[shard] { part[at] = field(entry) }
  })
}
