// Finds the shortest formula, by sweeping the size's tables against pi's on all cores.
//
// Each shard is swept by itself, and the shards' results are compared in a fixed order, so nothing
// depends on which thread ran which, or when.
import parallel
import ./exact { Checker, Measures }
import ./expression { Expression }
import ./fraction { Fraction }
import ./sweep
import ./tables { LevelId, Request, ShardSize, Tables }

// Any two numbers are close if they're small enough, so a side has to be at least this.
const smallest_side = 1.0

pub const default_shard_size = 1024

// The most symbols on a side. At 12, the tables would take some 60 GB, and recipes would come close
// to outgrowing their 32 bits.
pub type Limit = Int where 1 <= it <= 11

pub data Formula { left: Expression, right: Expression, measures: Measures }

// Some of the size's entries of one length, to be swept against all of pi's of another.
data Shard { left: LevelId, right: LevelId, start: Int, end: Int }

// Returns the shortest formula that holds, if any does. Ties go to the one with the smallest gap,
// and then to the shorter left side, the smaller left side and the smaller right side.
pub fn shortest_formula(
  size: Fraction,
  tolerance: Fraction,
  limit: Limit,
  shard_size: ShardSize = default_shard_size,
) -> Formula? {
  checker = Checker.new(size, tolerance)
  reach = tolerance.to_float()
  var tables = Tables.new(size.to_float(), shard_size)
  for length in 2..=2 * limit {
    request_partners(edit tables, length, limit, reach)
    shards = shards_for(tables, length, limit, shard_size)
    found = parallel.map(shards, shard => formulas_in(shard, tables, reach, checker)).flatten()
    if found.min_by(formula => formula.measures.gap) is some(closest) { return closest }
  }

  none
}

// Lists every way of sharing `length` symbols between the two sides.
fn splits(length: Int, limit: Limit) -> List<(LevelId, LevelId)> {
  var pairs = List<(LevelId, LevelId)>()
  for left in max(1, length - limit)..=min(limit, length - 1) {
    pairs.push(
      (LevelId { family: :size, length: left }, LevelId { family: :pi, length: length - left })
    )
  }

  pairs
}

// Builds each split's shorter side whole, and of its longer side, just what's near to that.
fn request_partners(edit tables: Tables, length: Int, limit: Limit, reach: F64) {
  var requests = List<Request>()
  for (left, right) in splits(length, limit) {
    (shorter, longer) = if left.length <= right.length { (left, right) } else { (right, left) }
    tables.extend(shorter.family, shorter.length)
    if longer.length == shorter.length { tables.extend(longer.family, longer.length) }
    if longer.length <= tables.whole_length(longer.family) { continue }
    spans = tables.level(shorter).values().filter_map(value => {
      if value.high >= smallest_side { value.blurred(reach) } else { none }
    })

    requests.push(Request { id: longer, spans })
  }

  tables.provide(requests)
}

fn shards_for(tables: Tables, length: Int, limit: Limit, shard_size: ShardSize) -> List<Shard> {
  var shards = List<Shard>()
  for (left, right) in splits(length, limit) {
    count = tables.level(left).size
    for start in 0..count by shard_size {
      shards.push(Shard { left, right, start, end: min(start + shard_size, count) })
    }
  }

  shards
}

// The sweep proposes pairs, and the exact check decides.
fn formulas_in(shard: Shard, tables: Tables, reach: F64, checker: Checker) -> List<Formula> {
  (lefts, rights) = (tables.level(shard.left), tables.level(shard.right))
  var found = List<Formula>()
  sweep.each_near_pair(lefts, shard.start, shard.end, rights, reach, (left_at, right_at) => {
    if min(lefts.value(left_at).high, rights.value(right_at).high) < smallest_side { return }
    left = tables.expression(shard.left, left_at)
    right = tables.expression(shard.right, right_at)
    if checker.check(left, right) is some(measures) {
      found.push(Formula { left, right, measures })
    }
  })

  found
}
