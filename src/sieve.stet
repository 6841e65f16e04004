// Finds where the two sides' values may meet, without storing their two longest levels.
//
// Each thread takes a shard of the number line. It marks one side's values in a filter as they're
// worked out, and tests the other side's against it. The few that get through are sorted and swept.
// Nothing here decides what's an entry, so it may find too much, but it never finds too little.
import masks
import parallel
import cpu/simd512
import ./bits { each_bit }
import ./estimate { Estimate, all_values }
import ./filter { Filter, group_size }
import ./scan { CellBits, Scan, View, cells, floats_in, scans_of, straddling }
import ./tables { Family, LevelId, Stream, Tables, usual_size }

// A place where a left side and a right side from these levels may be within the tolerance.
pub data Spot { left: LevelId, right: LevelId, span: Estimate }
  where left.family == :size and right.family == :pi

// The formulas to look for have from `shortest` to `longest` symbols, and sides that overlap
// `sides`.
pub data Goal { shortest: Int, longest: Int, limit: Int, sides: Estimate, tolerance: F64 }

// One family's levels are marked, and the other's, which are at least as long, are tested.
data Pass { marked_family: Family, marked: List<Stream>, tested: List<Stream> }

// A span of the number line for one pass, and about how many values are marked and tested in it.
data Shard { pass: Int, span: Estimate, marks: Int, tests: Int }

// A value that got through a filter.
data Suspect { value: Estimate, id: LevelId }

// So many values meet that sifting them is no use, as when the size is pi to 16 digits.
pub type Crowded {}

// About how many floats a value's error covers, on average.
const usual_error = 1000.0

// A shard is crowded if it has more than a few spots, and more than one for this many values.
const few_spots = 2000
const values_per_spot = 32

// How many shards are sifted before any others. If they're crowded, most of the rest will be.
const first_wave = 8

// Returns spots that cover both sides of every formula that meets the goal. It may fail with
// Crowded.
pub fn spots(edit tables: Tables, goal: Goal, marks_per_run: Int) -> List<Spot> {
  // Every formula has a side that's no longer than half of it.
  shorter = min(goal.longest / 2, goal.limit)
  longer = min(goal.longest - 1, goal.limit)
  for family in Family.all { tables.extend(family, longer - 2) }

  least = max(1, goal.shortest - longer)
  var passes: List<Pass> = [
    Pass {
      marked_family: :size,
      marked: streams_of(tables, :size, least, shorter),
      tested: streams_of(tables, :pi, least, longer),
    },
  ]

  if longer > shorter {
    passes.push(Pass {
      marked_family: :pi,
      marked: streams_of(tables, :pi, least, shorter),
      tested: streams_of(tables, :size, shorter + 1, longer),
    })
  }

  var shards = List<Shard>()
  for at, pass in passes {
    shards.append(shards_of(tables, at, pass, goal, marks_per_run))
  }

  // A parallel map runs to its end after a failure, so the shards go in waves, which grow.
  var found = List<Spot>(), done = 0
  while done < shards.size {
    wave = shards[done..].first_items(max(first_wave, 4 * done))
    found.append(parallel.map(wave, shard => spots_in(shard, passes[shard.pass], goal)).flatten())
    done += wave.size
  }

  found
}

fn streams_of(tables: Tables, family: Family, shortest: Int, longest: Int) -> List<Stream> {
  var streams = List<Stream>()
  for length in shortest..=longest { streams.append(tables.streams(LevelId { family, length })) }
  streams
}

// A family's levels are all spread in much the same way, so its longest whole one gives the cuts.
fn shards_of(tables: Tables, at: Int, pass: Pass, goal: Goal, marks_per_run: Int) -> List<Shard> {
  marks = value_count(pass.marked) * 3 / 4
  tests = value_count(pass.tested) * 3 / 4
  runs = (pass.marked + pass.tested).sum(stream => stream.runs.fixed.size)
  count = max((marks + tests / 8) / (runs * marks_per_run) + 1, min((marks + tests) / 100_000, 8))

  family = pass.marked_family
  guide = tables.level(LevelId { family, length: tables.whole_length(family) })
  first = guide.lows[..guide.size].partition_point(low => low < goal.sides.low.bits())
  var cuts: List<F64> = [goal.sides.low]
  if first < guide.size {
    for cut in 1..count {
      cuts.push(guide.value(first + (guide.size - first) * cut / count).low)
    }
  }

  cuts.push(goal.sides.high)
  cuts.dedup()
  List.filled_by(cuts.size - 1, cut => Shard {
    pass: at,
    span: Estimate { low: cuts[cut], high: cuts[cut + 1] },
    marks: marks / (cuts.size - 1),
    tests: tests / (cuts.size - 1),
  })
}

fn value_count(streams: [Stream]) -> Int { streams.sum(stream => stream.runs.count()) }

// Narrow cells make more values straddle, and wide ones make more share a cell by chance. This
// balances the two.
fn cell_bits_for(shard: Shard, tolerance: F64) -> CellBits {
  blur = F64(floats_in(tolerance, shard.span.low)) * F64(shard.marks) / F64(shard.tests + 1)
  spacing = F64(shard.span.width()) / F64(shard.marks + 1)
  CellBits((((usual_error + 4.0 * blur) * spacing).log2() / 2.0).round().to_int_clamped(16, 46))
}

// Each side in turn is narrowed to what may meet the other. The marked side's values are blurred by
// the tolerance, so to meet is to overlap.
fn spots_in(shard: Shard, pass: Pass, goal: Goal) -> List<Spot> {
  cell_bits = cell_bits_for(shard, goal.tolerance)
  sharp = View { span: shard.span, blur: 0.0, cell_bits }
  nearby = shard.span.blurred(goal.tolerance).intersection(goal.sides)
  blurred = View { span: nearby, blur: goal.tolerance, cell_bits }
  scans = pass.marked.flat_map(stream => scans_of(stream, blurred))
  var marks = Filter.new(scans.sum(scan => scan.size), 0)
  marks.add(straddling)
  marked_keys = scans.map(scan => mark_all(edit marks, cell_bits, scan))

  var tested = List<Suspect>(), marked = List<Suspect>()
  for stream in pass.tested {
    for scan in scans_of(stream, sharp) { sift(edit tested, scan, scan.keys(), marks, cell_bits) }
  }

  second_filter = filter_of(tested, cell_bits, 1)
  for at, scan in scans {
    sift(edit marked, scan, marked_keys[at], second_filter, cell_bits)
  }

  last_filter = filter_of(marked, cell_bits, 2)
  tested.retain(suspect => may_overlap(last_filter, cell_bits, suspect.value))
  swept(marked + tested, goal, max(few_spots, (shard.marks + shard.tests) / values_per_spot))
}

// Marks the scan's values, and returns their keys.
fn mark_all(edit filter: Filter, cell_bits: CellBits, scan: Scan) -> List<u32> {
  keys = scan.keys()
  filter.add_all(keys[..scan.size])
  scan.each_value(find_straddling(keys), value => mark(edit filter, cell_bits, value))
  keys
}

simd fn find_straddling(keys: [u32]) -> List<u16> {
  simd512.enable()
  var found = List.filled(keys.size / group_size, u16(0))
  for group, edit mask in found {
    part = keys.chunk(group, group_size)
    mask = masks.bitmask_x16(k => part[k] == straddling)
  }

  found
}

fn filter_of(suspects: [Suspect], cell_bits: CellBits, seed: Int) -> Filter {
  var filter = Filter.new(suspects.size * 2, seed)
  filter.add(straddling)
  for suspect in suspects { mark(edit filter, cell_bits, suspect.value) }
  filter
}

fn mark(edit filter: Filter, cell_bits: CellBits, value: Estimate) {
  (first, count) = cells(value, cell_bits)
  filter.add_range(first, count)
}

fn may_overlap(filter: Filter, cell_bits: CellBits, value: Estimate) -> Bool {
  (first, count) = cells(value, cell_bits)
  filter.has_any(first, count)
}

// Adds the scan's values that may overlap what's in the filter.
fn sift(
  edit suspects: List<Suspect>,
  scan: Scan,
  keys: [u32],
  filter: Filter,
  cell_bits: CellBits,
) {
  scan.each_value(filter.test_all(keys), value => {
    if may_overlap(filter, cell_bits, value) {
      suspects.push(Suspect { value, id: scan.stream.id })
    }
  })
}

// Finds the chains of overlapping suspects, and the formulas that each could hold.
fn swept(take suspects: List<Suspect>, goal: Goal, most_spots: Int) -> List<Spot> {
  suspects.sort_by(suspect => suspect.value.low)
  var spots = List<Spot>(), at = 0
  while at < suspects.size {
    var span = suspects[at].value, lefts = u64(0), rights = u64(0)
    while suspects.get(at) is some(suspect) and suspect.value.low <= span.high {
      span = span.hull(suspect.value)
      edit lengths = if suspect.id.family == :size { lefts } else { rights }
      lengths |= u64(1) << suspect.id.length
      at += 1
    }

    each_bit(lefts, left_length => each_bit(rights, right_length => {
      if goal.shortest <= left_length + right_length <= goal.longest {
        left = LevelId { family: :size, length: left_length }
        spots.push(Spot { left, right: LevelId { family: :pi, length: right_length }, span })
      }
    }))

    if spots.size > most_spots { fail Crowded {} }
  }

  spots
}
