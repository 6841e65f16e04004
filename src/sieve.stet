// Finds where the two sides' values may meet, without storing their two longest levels.
//
// Each thread takes a shard of the number line. It marks one side's values in a filter as they're
// worked out, and tests the other side's against it. The few that get through are sorted and swept.
// Nothing here decides what's an entry, so it may find too much, but it never finds too little.
import masks
import parallel
import cpu/simd
import cpu/simd512
import ./estimate { Estimate, all_values }
import ./filter { CellBits, Filter }
import ./level { Row, row_size }
import ./tables { Family, LevelId, Stream, Tables, usual_size }

// A place where a left side and a right side from these levels may be within the tolerance.
pub data Spot { left: LevelId, right: LevelId, span: Estimate }

// The formulas to look for have from `shortest` to `longest` symbols, and sides that overlap
// `sides`.
pub data Goal { shortest: Int, longest: Int, limit: Int, sides: Estimate, tolerance: F64 }

// One family's levels are marked, and the other's, which are at least as long, are tested.
data Pass { marked_family: Family, marked: List<Stream>, tested: List<Stream> }

data Shard { pass: Int, span: Estimate, marks: Int }

// A value that got through a filter.
data Suspect { value: Estimate, length: Int, is_marked: Bool }

// So many values meet that sifting them is no use, as when the size is pi to 16 digits.
pub type Crowded {}

const most_spots_in_shard = 2000

// Returns spots that cover both sides of every formula that meets the goal. It may fail with
// Crowded.
pub fn spots(edit tables: Tables, goal: Goal, marks_per_shard: Int) -> List<Spot> {
  // Every formula has a side that's no longer than half of it.
  shorter = min(goal.longest / 2, goal.limit)
  longer = min(goal.longest - 1, goal.limit)
  for family in Family.all { tables.extend(family, longer - 2) }

  least = max(1, goal.shortest - longer)
  var passes: List<Pass> = [
    Pass {
      marked_family: :size,
      marked: streams_of(tables, :size, least, shorter),
      tested: streams_of(tables, :pi, least, longer),
    },
  ]

  if longer > shorter {
    passes.push(Pass {
      marked_family: :pi,
      marked: streams_of(tables, :pi, least, shorter),
      tested: streams_of(tables, :size, shorter + 1, longer),
    })
  }

  var shards = List<Shard>()
  for at, pass in passes {
    shards.append(shards_of(tables, at, pass, goal, marks_per_shard))
  }

  parallel.map(shards, shard => spots_in(shard, passes[shard.pass], tables, goal)).flatten()
}

fn streams_of(tables: Tables, family: Family, shortest: Int, longest: Int) -> List<Stream> {
  var streams = List<Stream>()
  for length in shortest..=longest { streams.append(tables.streams(LevelId { family, length })) }
  streams
}

// A family's levels are all spread in much the same way, so its longest whole one gives the cuts.
fn shards_of(tables: Tables, at: Int, pass: Pass, goal: Goal, marks_per_shard: Int) -> List<Shard> {
  marks = value_count(tables, pass.marked) * 3 / 4
  work = marks + value_count(tables, pass.tested)
  count = max(marks / marks_per_shard + 1, min(work / 100_000, 8))

  family = pass.marked_family
  guide = tables.level(LevelId { family, length: tables.whole_length(family) })
  first = guide.lows[..guide.size].partition_point(low => low < goal.sides.low)
  var cuts: List<F64> = [goal.sides.low]
  if first < guide.size {
    for cut in 1..count {
      cuts.push(guide.lows[first + (guide.size - first) * cut / count])
    }
  }

  cuts.push(goal.sides.high)
  cuts.dedup()
  List.filled_by(cuts.size - 1, cut => Shard {
    pass: at,
    span: Estimate { low: cuts[cut], high: cuts[cut + 1] },
    marks: marks / (cuts.size - 1),
  })
}

fn value_count(tables: Tables, streams: [Stream]) -> Int {
  streams.sum(stream => stream.runs.fixed.size * tables.level(stream.runs.along).size)
}

// Cells have to be wide enough for few values to straddle two, once they're blurred.
fn cell_bits_for(tolerance: F64) -> CellBits {
  floats = (tolerance / F64.epsilon()).to_int_clamped(128, 1 << 40)
  CellBits(u64(floats).bit_width() + 8)
}

// Each side in turn is narrowed to what may meet the other. The marked side's values are blurred by
// the tolerance, so to meet is to overlap.
fn spots_in(shard: Shard, pass: Pass, tables: Tables, goal: Goal) -> List<Spot> {
  cell_bits = cell_bits_for(goal.tolerance)
  var marks = Filter.new(shard.marks, cell_bits, 0)
  mark(edit marks, tables, pass.marked, shard.span, goal.tolerance)
  tested = sift(marks, tables, pass.tested, shard.span, none)
  if tested.is_empty() { return [] }

  marked = sift(filter_of(tested, cell_bits, 1), tables, pass.marked, shard.span, goal.tolerance)
  last_filter = filter_of(marked, cell_bits, 2)
  suspects = marked + tested.filter(suspect => last_filter.may_overlap(suspect.value))
  swept(suspects, pass.marked_family, goal)
}

fn filter_of(suspects: [Suspect], cell_bits: CellBits, seed: Int) -> Filter {
  // It's small, so it can afford to be sparse.
  var filter = Filter.new(suspects.size * 4, cell_bits, seed)
  for suspect in suspects { filter.mark(suspect.value) }
  filter
}

// Finds the chains of overlapping suspects, and the formulas that each could hold.
fn swept(take suspects: List<Suspect>, marked_family: Family, goal: Goal) -> List<Spot> {
  suspects.sort_by(suspect => suspect.value.low)
  var spots = List<Spot>(), at = 0
  while at < suspects.size {
    var span = suspects[at].value, lefts = u64(0), rights = u64(0)
    while suspects.get(at) is some(suspect) and suspect.value.low <= span.high {
      span = span.hull(suspect.value)
      edit lengths = if suspect.is_marked == (marked_family == :size) { lefts } else { rights }
      lengths |= u64(1) << suspect.length
      at += 1
    }

    each_bit(lefts, left_length => each_bit(rights, right_length => {
      if goal.shortest <= left_length + right_length <= goal.longest {
        left = LevelId { family: :size, length: left_length }
        spots.push(Spot { left, right: LevelId { family: :pi, length: right_length }, span })
      }
    }))

    if spots.size > most_spots_in_shard { fail Crowded {} }
  }

  spots
}

simd fn mark(edit filter: Filter, tables: Tables, streams: [Stream], span: Estimate, blur: F64) {
  simd512.enable()
  var straddling = List<Estimate>()
  for stream in streams {
    scan(tables, stream, span, blur, row => filter.mark_row(row), value => straddling.push(value))
  }

  for value in straddling { filter.mark(value) }
}

// Returns the values in the span that may overlap what's in the filter.
simd fn sift(
  filter: Filter,
  tables: Tables,
  streams: [Stream],
  span: Estimate,
  blur: F64?,
) -> List<Suspect> {
  simd512.enable()
  simd.enable_gathers()
  var suspects = List<Suspect>()
  for stream in streams {
    scan(
      tables,
      stream,
      span,
      blur else 0.0,
      row => filter.test_row(row),
      value => {
        if filter.may_overlap(value) {
          suspects.push(Suspect { value, length: stream.length, is_marked: blur is not none })
        }
      },
    )
  }

  suspects
}

// Passes rows of a stream's blurred values to `pick`. They include all that overlap the span, among
// others that may be nonsense. Those that it picks, by a mask, go to `visit` if they're usable and
// do overlap the span.
inline fn scan(
  tables: Tables,
  stream: Stream,
  span: Estimate,
  blur: F64,
  pick: fn(Row) -> u8,
  visit: fn(Estimate),
) {
  Stream { runs, last_step, .. } = stream
  level = tables.level(runs.along)
  results = last_step.undo(span.blurred(blur).intersection(all_values), span)
  runs.step.specialize(step => {
    for fixed in runs.fixed {
      (start, end) = level.around(step.undo(results, fixed))
      for at in start..end by row_size {
        var row = level.row(at).map(value => step.apply(value, fixed))
        if last_step == :square { row = row.map(value => value.apply(:square)) }
        if last_step == :root { row = row.map(value => value.apply(:root)) }
        picked = pick(row.map(value => value.blurred(blur)))
        if picked == 0 { continue }

        each_bit(u64(picked), k => {
          if at + k >= end { return }
          value = last_step.apply(step.apply(level.value(at + k), fixed), fixed)
          blurred = value.blurred(blur).intersection(all_values)
          if value.is_usable() and blurred.overlaps(span) { visit(blurred) }
        })
      }
    }
  })
}

inline fn each_bit(mask: u64, visit: fn(Int)) {
  var rest = mask
  while rest != 0 {
    visit(masks.first_set_bit(rest))
    rest = masks.clear_first_set_bit(rest)
  }
}
