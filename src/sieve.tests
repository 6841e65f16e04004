import ./level { Level }
import ./precise { Precise }
import ./runs { Runs }
import ./samples { entry_of }
import ./sweep
import ./truth { Halves }

type SmallLimit = Int where 2 <= it <= 5
type Bits = Int where 0 <= it <= 31

const sides = Estimate { low: 1.0, high: 2e6 }

// Sweeps the whole tables, and returns how many near pairs they have.
fn expect_a_spot_for_each_pair(size: F64, goal: Goal, marks_per_run: Int) -> Int {
  var tables = Tables.new(Precise.near(size), 1000)
  var whole = Tables.new(Precise.near(size), 1000)
  var pairs = 0
  found = spots(edit tables, goal, marks_per_run) catch _ { panic("it's crowded") }
  expect tables.whole_length(:size) == max(1, min(goal.longest - 1, goal.limit) - 2)
  for family in [Family.size, Family.pi] { whole.extend(family, goal.limit) }

  for left_length in 1..=goal.limit {
    for right_length in 1..=goal.limit {
      if not goal.shortest <= left_length + right_length <= goal.longest { continue }
      left = LevelId { family: :size, length: left_length }
      right = LevelId { family: :pi, length: right_length }
      (lefts, rights) = (whole.level(left), whole.level(right))
      spans = found.filter(spot => spot.left == left and spot.right == right).map(spot => spot.span)
      for (i, j) in sweep.near_pairs(lefts, 0, lefts.size, rights, goal.tolerance) {
        (a, b) = (lefts.value(i), rights.value(j))
        if min(a.low, b.low) < 1.0 { continue }
        expect spans.any(span => span.overlaps(a) and span.overlaps(b))
        pairs += 1
      }
    }
  }

  pairs
}

test "every near pair has a spot" (halves: Halves, limit: SmallLimit, lengths: (u8, u8)) {
  longest = 2 + Int(lengths.0) % (2 * limit - 1)
  shortest = 2 + Int(lengths.1) % (longest - 1)
  goal = Goal { shortest, longest, limit, sides, tolerance: 10.0.powi(1 - limit) }
  _ = expect_a_spot_for_each_pair(F64(halves) / 2.0, goal, 1)
}

test "so it does in larger tables, in one shard or many" {
  (size, tolerance) = each((7.0, 3e-6), (42.0, 3e-6), (1.0, 1e-5), (0.001, 1e-5), (1e6, 1e-4))
  goal = Goal { shortest: 2, longest: each(11, 12), limit: 6, sides, tolerance }
  expect expect_a_spot_for_each_pair(size, goal, each(1, 1000)) > 0
}

test "where nothing is near, there are no spots" {
  var tables = Tables.new(Precise.near(42.0), 1000)
  goal = Goal { shortest: 2, longest: 12, limit: 6, sides, tolerance: 1e-12 }
  expect spots(edit tables, goal, 16).is_empty()
}

test "it gives up if nearly everything meets" {
  var tables = Tables.new(Precise.near(3.141592653589793), 1000)
  goal = Goal { shortest: 2, longest: 12, limit: 6, sides, tolerance: 1e-17 }
  expect spots(edit tables, goal, 1000) fails Crowded {}
}

fn level_of(value: Estimate) -> Level { Level.new([[entry_of(value)]]) }

fn stream_of(family: Family, level: Level) -> Stream {
  runs = Runs { step: :keep, along: level, fixed: level }
  Stream { id: LevelId { family, length: 1 }, runs, last_step: :keep }
}

// With nothing else in the shard, no false alarm can let the pair through by luck. Either value may
// be wide enough to straddle cells, and the shard only touches the tested one.
test "a lone pair is found at a tolerance of just its gap, across a shard's edge" (
  place: u32,
  widths: (Bits, Bits),
  gap: Bits,
) {
  lower = Estimate.of_bits(1.5.bits() + u64(place), u32(1) << widths.0)
  upper = Estimate.of_bits(lower.high.bits() + (u64(1) << gap), u32(1) << widths.1)
  (marked, tested, span) = each(
    (lower, upper, Estimate { low: upper.low, high: upper.low + 1e-9 }),
    (upper, lower, Estimate { low: lower.high - 1e-9, high: lower.high }),
  )

  (lefts, rights) = (level_of(marked), level_of(tested))
  pass = Pass {
    marked_family: :size,
    marked: [stream_of(:size, lefts)],
    tested: [stream_of(:pi, rights)],
  }

  goal = Goal { shortest: 2, longest: 2, limit: 1, sides, tolerance: upper.low - lower.high }
  found = spots_in(Shard { pass: 0, span, marks: 1, tests: 1 }, pass, goal)
  expect found.any(spot => spot.span.overlaps(lower) and spot.span.overlaps(upper))
}
