// A sorted table of values, with an index that finds a value's place in one step.
import parallel
import ./entry { Entry }
import ./estimate { Estimate }
import ./presence { Presence }

// How many entries a vector loop reads at once.
pub const row_size = 8

pub type Lane = Int where 0 <= it < row_size

// Some neighboring entries, in a form that stays in vector registers.
pub data Row { lows: [F64; row_size], highs: [F64; row_size] }

// Every usable value is well inside these 32 octaves.
const index_floor = 1.0 / 2048.0
const index_ceiling = 2_097_152.0
const index_octaves = 32
const floor_bits = index_floor.bits()
const ceiling_bits = index_ceiling.bits()

const fraction_bits = 52

// An index of more than 1,024 buckets to the octave would crowd the cache.
const most_bucket_bits = 10

// Smaller jobs aren't worth a thread.
const entries_per_job = 16_384

// Enough to keep the cores busy, in a few megabytes.
const shards_per_wave = 256

type Shift = Int where fraction_bits - most_bucket_bits <= it <= fraction_bits

// Its entries are in order, and no two overlap. They're kept in columns, each of which has a spare
// row at its end, so that a loop can read whole rows.
pub type Level {
  pub readonly size: Size,
  pub readonly lows: List<u64>,
  pub readonly widths: List<u32>,
  recipes: List<u32>,
  // A value's bucket comes from the bits of its float, without the last `shift` of them.
  shift: Shift,
  bucket_starts: List<u32>,
  pub readonly presence: Presence,
}

// A level that's being filled, of which the first `size` entries are done.
type Columns { size: Size, lows: List<u64>, widths: List<u32>, recipes: List<u32> }
  where size <= lows.size and size <= widths.size

// Joins shards that are in order.
pub fn Level.new(shards: [List<Entry>]) -> Level {
  var columns = Columns.new(shards.sum(shard => shard.size))
  columns.add(shards)
  columns.into_level()
}

// The same, but it makes the shards on all cores, and holds only a wave of them at a time. Together
// they have at most `most_entries`.
pub fn Level.in_waves(count: Int, most_entries: Int, shard: pure fn(Int) -> List<Entry>) -> Level {
  if count <= shards_per_wave { return Level.new(parallel.filled_by(count, shard)) }

  // The room that's never used is never touched, so it takes no memory.
  var columns = Columns.new(most_entries)
  for first in 0..count by shards_per_wave {
    columns.add(parallel.filled_by(min(shards_per_wave, count - first), at => shard(first + at)))
  }

  columns.into_level()
}

fn Columns.new(room: Int) -> Columns {
  Columns {
    size: 0,
    lows: List.filled(room + row_size, u64(0)),
    widths: List.filled(room + row_size, u32(0)),
    recipes: List.filled(room + row_size, u32(0)),
  }
}

// Copying on all cores shares out the cost of touching new memory.
fn Columns.add(edit self, shards: [List<Entry>]) {
  copy_field(edit @lows[@size..], shards, entry => entry.low)
  copy_field(edit @widths[@size..], shards, entry => entry.width)
  copy_field(edit @recipes[@size..], shards, entry => entry.recipe)
  @size += shards.sum(shard => shard.size)
}

fn Columns.into_level(take self) -> Level {
  @lows.truncate(@size + row_size)
  @widths.truncate(@size + row_size)
  @recipes.truncate(@size + row_size)

  Columns { size, lows, widths, recipes } = take self
  bucket_bits = min(u64(size / 8).bit_width(), most_bucket_bits)
  shift = Shift(fraction_bits - bucket_bits)
  Level {
    size,
    recipes,
    shift,
    bucket_starts: bucket_starts(lows[..size], shift),
    presence: Presence.new(size, at => Estimate.of_bits(lows[at], widths[at])),
    lows,
    widths,
  }
}

pub inline fn Level.value(self, at: Int) -> Estimate { Estimate.of_bits(@lows[at], @widths[at]) }

pub inline fn Level.row(self, at: Int) -> Row {
  (lows, widths) = (@lows[at..at + row_size], @widths[at..at + row_size])
  var row = Row { lows: [0.0; row_size], highs: [0.0; row_size] }
  for k in 0..row_size {
    value = Estimate.of_bits(lows[k], widths[k])
    (row.lows[k], row.highs[k]) = (value.low, value.high)
  }

  row
}

pub inline fn Row.value(self, k: Lane) -> Estimate { Estimate { low: @lows[k], high: @highs[k] } }

pub inline fn Row.map(self, change: fn(Estimate) -> Estimate) -> Row {
  var row = Row { lows: [0.0; row_size], highs: [0.0; row_size] }
  for k in 0..row_size {
    value = change(@value(k))
    (row.lows[k], row.highs[k]) = (value.low, value.high)
  }

  row
}

pub inline fn Level.prefetch(self, at: Int) {
  @lows.prefetch(at)
  @widths.prefetch(at)
}

pub fn Level.recipe(self, at: Int) -> Int { @recipes[at] }

pub fn Level.values(self) -> List<Estimate> { List.filled_by(@size, at => @value(at)) }

// Returns a range of positions that has every entry that overlaps the span, and a few more.
pub inline fn Level.around(self, span: Estimate) -> (Int, Int) {
  (first, last) = @buckets(span)
  (@bucket_start(first), @bucket_start(last))
}

// The two halves of `around`, which are apart so that the first can be vectorized.
pub inline fn Level.buckets(self, span: Estimate) -> (u32, u32) {
  (bucket_of(span.lowest_overlapping(), @shift), bucket_of(span.high, @shift) + 1)
}

pub inline fn Level.bucket_start(self, bucket: u32) -> u32 { @bucket_starts[bucket] }

// Returns the range of positions of just the entries that overlap the span.
pub inline fn Level.overlapping(self, span: Estimate) -> (Int, Int) {
  (first, last) = @around(span)
  var start = first + @lows[first..last].partition_point(low => F64.from_bits(low) < span.low)
  var end = start
  if start > first and @value(start - 1).high >= span.low { start -= 1 }
  while end < last and @value(end).low <= span.high { end += 1 }
  (start, end)
}

// A value beyond either end of the index, even a negative one, is in the bucket at that end.
inline fn bucket_of(value: F64, shift: Shift) -> u32 {
  above = if value > index_floor { value } else { index_floor }
  bucket_of_bits(above.bits(), shift)
}

inline fn bucket_of_bits(bits: u64, shift: Shift) -> u32 {
  u32((bits.clamp(floor_bits, ceiling_bits) - floor_bits) >> shift)
}

// Item n is the number of entries whose low ends are in buckets before the nth.
fn bucket_starts(lows: [u64], shift: Shift) -> List<u32> {
  var starts = List.filled((index_octaves << (fraction_bits - shift)) + 2, u32(0))
  jobs = lows.size / entries_per_job + 1
  starts.parallel_chunks(starts.size.ceil_div(jobs), (first, edit part) => {
    start = lows.partition_point(low => bucket_of_bits(low, shift) < first)
    end = lows.partition_point(low => bucket_of_bits(low, shift) < first + part.size - 1)
    for at in start..end {
      part[Int(bucket_of_bits(lows[at], shift)) + 1 - first] = u32(at + 1)
    }

    var before = u32(start)
    for edit slot in part {
      before = max(before, slot)
      slot = before
    }
  })

  starts
}

inline fn copy_field<T: Plain>(
  edit column: [T],
  shards: [List<Entry>],
  field: pure fn(Entry) -> T,
) {
  var bounds: List<Int> = [0]
  for at, shard in shards { bounds.push(bounds[at] + shard.size) }
  parallel.parts(edit column, bounds, (shard, edit part) => {
    for at, entry in shards[shard] { part[at] = field(entry) }
  })
}
