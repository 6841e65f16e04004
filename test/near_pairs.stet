// Builds whole tables at the limits that people use, and checks that the sieve and the excerpts
// lose none of their near pairs. An answer only shows the best pair, where this sees thousands.
import ../src/estimate { Estimate }
import ../src/precise { Precise }
import ../src/sieve { Goal, Spot }
import ../src/sweep
import ../src/tables { LevelId, Request, Tables }

const sides = Estimate { low: 0.999, high: 2e6 }

data Side { id: LevelId, at: Int, value: Estimate }
data Pair { left: Side, right: Side }

fn main() {
  for size in [0.001, 1.0, 1.0001, 7.0, 7.000000000000001, 9.5, 42.0, 999_999.0] {
    check(size, 9, 1e-9)
  }

  check(38.5, 10, 1e-10)
}

fn check(size: F64, limit: Int, tolerance: F64) {
  var whole = Tables.new(Precise.near(size), 512)
  whole.extend(:size, limit)
  whole.extend(:pi, limit)
  pairs = near_pairs(whole, limit, tolerance).sorted_by(pair => pair.gap())
  Log.line("size {size}: {pairs.size} pairs at a limit of {limit}")
  if pairs.size < 50 { panic("there are too few pairs to tell") }

  // Each tolerance is exactly some pair's gap, and each of these has different shards and passes.
  for (share, longest, marks_per_run) in [
    (1, 2 * limit, 16),
    (2, 2 * limit - 1, 3),
    (10, 2 * limit, 1),
  ] {
    nearest = pairs[..pairs.size / share]
    goal = Goal { shortest: 2, longest, limit, sides, tolerance: nearest[nearest.size - 1].gap() }
    var tables = Tables.new(Precise.near(size), 512)
    spots = sieve.spots(edit tables, goal, marks_per_run) catch _ { panic("it's crowded") }
    for pair in nearest {
      if pair.length() <= longest and not spots.any(spot => pair.is_at(spot)) {
        panic("the sieve lost a pair")
      }
    }
  }

  var tables = Tables.new(Precise.near(size), 512)
  for some_pairs in pairs.first_items(400).chunks(20) {
    check_excerpts(edit tables, whole, some_pairs.flat_map(pair => [pair.left, pair.right]))
  }

  if tables.whole_length(:size) == limit { panic("no excerpt was tried") }
}

// Finds them by a plain merge, and checks that the sweep finds the same.
fn near_pairs(whole: Tables, limit: Int, tolerance: F64) -> List<Pair> {
  var pairs = List<Pair>()
  for left_length in 1..=limit {
    for right_length in 1..=limit {
      left = LevelId { family: :size, length: left_length }
      right = LevelId { family: :pi, length: right_length }
      (lefts, rights) = (whole.level(left), whole.level(right))
      var merged = List<(Int, Int)>(), first = 0
      for i in 0..lefts.size {
        a = lefts.value(i)
        while first < rights.size and a.low - rights.value(first).high > tolerance { first += 1 }
        for j in first..rights.size {
          b = rights.value(j)
          if b.low - a.high > tolerance { break }
          if a.low - b.high > tolerance { continue }
          merged.push((i, j))
          if min(a.high, b.high) < 1.0 { continue }
          pairs.push(Pair {
            left: Side { id: left, at: i, value: a },
            right: Side { id: right, at: j, value: b },
          })
        }
      }

      // The sweep may also return an entry that's only inside a wider one that's near.
      swept = sweep.near_pairs(lefts, 0, lefts.size, rights, tolerance)
        .filter(((i, j)) => lefts.value(i).low - rights.value(j).high <= tolerance)
      if swept != merged { panic("the sweep and the merge disagree") }
    }
  }

  pairs
}

// Each request only touches one end of its entry.
fn check_excerpts(edit tables: Tables, whole: Tables, wanted: [Side]) {
  tables.provide(wanted.map(side => {
    end = if side.at % 2 == 0 { side.value.low } else { side.value.high }
    Request { id: side.id, spans: [Estimate { low: end, high: end }] }
  }))

  for Side { id, at, value } in wanted {
    (excerpt, entry) = (tables.level(id), whole.level(id).precise(at))
    (start, end) = excerpt.overlapping(value)
    positions = List.filled_by(end - start, k => start + k)
    [position] = positions.filter(other => excerpt.precise(other) == entry)
      else panic("an excerpt lost an entry, or has it twice")

    if tables.expression(id, position) != whole.expression(id, at) {
      panic("an excerpt has another expression")
    }
  }
}

fn Pair.gap(self) -> F64 {
  max(0.0, max(@left.value.low - @right.value.high, @right.value.low - @left.value.high))
}

fn Pair.length(self) -> Int { @left.id.length + @right.id.length }

fn Pair.is_at(self, spot: Spot) -> Bool {
  (spot.left, spot.right) == (@left.id, @right.id)
    and spot.span.overlaps(@left.value)
    and spot.span.overlaps(@right.value)
}
