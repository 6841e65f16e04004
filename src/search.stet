// Finds the shortest formula, by sweeping the size's tables against pi's on all cores.
//
// The sweep is cut into jobs, whose results are compared in a fixed order, so nothing depends on
// which thread ran which, or when.
import parallel
import ./estimate { Estimate, all_values }
import ./exact { Checker, Verdict }
import ./expression { Expression }
import ./fraction { Fraction }
import ./meaning { Ratio, is_false, is_true }
import ./prebuilt { prebuilt }
import ./precise { Precise }
import ./rules { smallest_side }
import ./sieve { Crowded, Goal, Spot }
import ./sweep
import ./tables { LevelId, Request, ShardSize, Tables, longest_level, nothing_given }

// Every side is inside this span, even one that's only within rounding of the smallest.
const all_sides = Estimate { low: smallest_side * 0.999, high: all_values.high }

// The most symbols on a side.
pub type Limit = Int where 1 <= it <= longest_level

// Its gap is the nearest F64 to the true one.
pub data Formula { left: Expression, right: Expression, gap: F64 }

pub fn Formula.length(self) -> Int { @left.length() + @right.length() }

pub fn Formula.written(self, number: Str? = none) -> Text {
  "{@left.written(number)} = {@right.written()}"
}

// Works it out afresh, for the checker's size.
pub fn Formula.holds(self, edit checker: Checker, tolerance: Fraction) -> Bool {
  spec size = old checker.size
  claim checker.size == size
  claim if result { @is_true(size, tolerance) } else { @is_false(size, tolerance) }

  checker.check(@left, @right, tolerance) is not none
}

// Its gap rounds to the same float as `gap` does.
pub fn Formula.ties_with(self, gap: Fraction) -> Bool { @gap == gap.to_float() }

pub spec fn Formula.is_true(self, size: Fraction, tolerance: Fraction) -> Bool {
  is_true(@left, @right, size.ratio(), tolerance.ratio())
}

pub spec fn Formula.is_false(self, size: Fraction, tolerance: Fraction) -> Bool {
  is_false(@left, @right, size.ratio(), tolerance.ratio())
}

// The size is only on the left and pi only on the right, once each.
pub spec fn Formula.links_size_to_pi(self) -> Bool {
  (@left.mentions(:size), @left.mentions(:pi)) == (1, 0)
    and (@right.mentions(:size), @right.mentions(:pi)) == (0, 1)
}

// If it's within the tolerance, that's by its last rung.
pub data Ladder { rungs: List<Formula>, is_within_tolerance: Bool }

// How the work is divided. It only affects the speed.
pub data Tuning {
  // It's also how many of the size's entries one job sweeps.
  shard_size: ShardSize = 512,
  marks_per_run: Int = 16,
  uses_prebuilt: Bool = true,
  // The length of the first formulas to be found by the sieve, if not the usual one.
  sift_from: Int? = none,
}

// Some of the size's entries of one length, to be swept against all of pi's of another.
data SweepJob { left: LevelId, right: LevelId, start: Int, end: Int }
  where left.family == :size and right.family == :pi

// Two sides that the sweep found near each other, and what the exact check first made of them.
data Pair { left: Expression, right: Expression, verdict: Verdict }

// The tables hold floats, so pairs are proposed by the rounded tolerance, and then settled by the
// exact one. It's rounded just once, since it may have thousands of digits.
data Tolerance { exact: Fraction, rounded: F64 }

fn Tolerance.of(exact: Fraction) -> Tolerance { Tolerance { exact, rounded: exact.to_float() } }

type Search {
  tables: Tables,
  tolerance: Tolerance,
  limit: Limit,
  tuning: Tuning,
  // What the sieve last found, which covers formulas of up to `sifted_to` symbols.
  spots: List<Spot> = [],
  sifted_to: Int = 0,
  is_crowded: Bool = false,
}

// Returns the shortest formula that holds for the checker's size, if any does. Ties go to the one
// with the smallest gap, and then to the shorter left side, the smaller left side and the smaller
// right side.
pub fn shortest_formula(
  edit checker: Checker,
  tolerance: Fraction,
  limit: Limit,
  tuning: Tuning = Tuning {},
) -> Formula? {
  claim checker.size == old checker.size
  claim if result is some(formula) {
    formula.is_true(checker.size, tolerance) and formula.links_size_to_pi()
  }

  // Pi is transcendental, so no formula is exact.
  if tolerance.numerator.is_zero() { return none }

  size = copy checker.size
  var search = Search.new(size, tolerance, limit, tuning)
  for length in 2..=2 * limit {
    if search.closest_of(length, edit checker) is some(formula) { return formula }
  }

  none
}

// Returns the rungs of the ladder, shortest first: each length's closest formula, if it's closer
// than all that are shorter and doesn't tie with them. It stops at one that's within `tolerance`.
pub fn ladder(
  size: Fraction,
  tolerance: Fraction?,
  limit: Limit,
  tuning: Tuning = Tuning {},
) -> Ladder {
  claim every rung in result.rungs { rung.links_size_to_pi() }

  // It stops at the first rung that's within the tolerance, and says whether there was one.
  claim if result.is_within_tolerance { tolerance is not none and result.rungs.size > 0 }
  claim if tolerance is some(within) {
    every at, rung in result.rungs {
      if result.is_within_tolerance and at == result.rungs.size - 1 {
        rung.is_true(size, within)
      } else {
        rung.is_false(size, within)
      }
    }
  }

  var checker = Checker.new(size)
  var search = Search.new(size, Fraction.of_float(all_sides.high), limit, tuning)
  var rungs = List<Formula>()
  for length in 2..=2 * limit {
    invariant if tolerance is some(within) {
      every rung in rungs { rung.is_false(size, within) }
    }

    formula = search.closest_of(length, edit checker) else continue
    gap = formula.gap
    if rungs.last() is some(above) and gap >= above.gap { continue }

    rungs.push(formula)
    if tolerance is some(within) {
      // A tolerance that nearly matches this gap can take thousands of digits. They'd only slow
      // down the search and the later rungs, so this question has a checker to itself.
      var rung_checker = Checker.new(size)
      if formula.holds(edit rung_checker, within) {
        return Ladder { rungs, is_within_tolerance: true }
      }
    }

    // Any smaller gap would round to the same float.
    if gap == 0.0 { break }
    search.narrow_to(gap)
  }

  Ladder { rungs, is_within_tolerance: false }
}

fn Search.new(size: Fraction, tolerance: Fraction, limit: Limit, tuning: Tuning) -> Search {
  given = if tuning.uses_prebuilt { prebuilt[..] } else { nothing_given[..] }
  Search {
    tables: Tables.new(Precise.of(size), tuning.shard_size, given),
    tolerance: Tolerance.of(tolerance),
    limit,
    tuning,
  }
}

// The spots for a wider tolerance cover this one too.
fn Search.narrow_to(edit self, tolerance: F64) {
  @tolerance = Tolerance.of(Fraction.of_float(tolerance))
}

// Returns the closest formula of one length that holds. The lengths have to be asked for in order.
fn Search.closest_of(edit self, length: Int, edit checker: Checker) -> Formula? {
  claim @tolerance.exact == old @tolerance.exact and checker.size == old checker.size
  claim if result is some(formula) {
    formula.is_true(checker.size, @tolerance.exact) and formula.links_size_to_pi()
  }

  sift_from = @tuning.sift_from else usual_sift_from(@tolerance.rounded, @limit)
  if length >= sift_from and length > @sifted_to and not @is_crowded {
    goal = @goal_from(length)
    {
      @spots = sieve.spots(edit @tables, goal, @tuning.marks_per_run)
      @sifted_to = goal.longest
    } catch Crowded(_) {
      @is_crowded = true
    }
  }

  places = if length <= @sifted_to { @provide_spots(length) } else { @provide_partners(length) }
  @closest(places, edit checker)
}

// Guesses the length of the shortest formula. Each symbol makes one about 7.5 times as close.
fn likely_length(tolerance: F64) -> Int {
  (4.75 - tolerance.log2() / 7.5.log2()).round().to_int_clamped(2, 100)
}

// While the shorter side is very short, it's quicker to look up its partners than to sift the whole
// of the longer one. But if sifting will probably be needed anyway, it may as well start early.
fn usual_sift_from(tolerance: F64, limit: Limit) -> Int {
  break_even = 3 * limit / 2
  if likely_length(tolerance) > break_even { limit } else { break_even }
}

// Sifting costs much the same for each length, so it covers as many as are likely to be needed. An
// odd length comes free with the one before it.
fn Search.goal_from(self, shortest: Int) -> Goal {
  longest = min(max(shortest, likely_length(@tolerance.rounded)) | 1, 2 * @limit)
  Goal { shortest, longest, limit: @limit, sides: all_sides, tolerance: @tolerance.rounded }
}

// Builds the entries at the spots for formulas of one length, and returns those spots in order.
fn Search.provide_spots(edit self, length: Int) -> List<Spot> {
  spots = @spots.filter(spot => spot.left.length + spot.right.length == length)
  @tables.provide(spots.flat_map(spot => [
    Request { id: spot.left, spans: [spot.span] },
    Request { id: spot.right, spans: [spot.span] },
  ]))

  spots.sorted_by(spot => (spot.left.length, spot.span.low))
}

// For every way of sharing `length` symbols between the two sides, it builds the shorter side
// whole, and of the longer side, just what's near to that. Returns a spot that covers each way.
fn Search.provide_partners(edit self, length: Int) -> List<Spot> {
  var spots = List<Spot>(), requests = List<Request>()
  for left_length in max(1, length - @limit)..=min(@limit, length - 1) {
    left = LevelId { family: :size, length: left_length }
    right = LevelId { family: :pi, length: length - left_length }
    spots.push(Spot { left, right, span: all_sides })

    (shorter, longer) = if left.length <= right.length { (left, right) } else { (right, left) }
    @tables.extend(shorter.family, shorter.length)
    if longer.length == shorter.length { @tables.extend(longer.family, longer.length) }
    if @tables.is_whole(longer) { continue }
    sides = @tables.level(shorter).values().filter(value => value.high >= smallest_side)
    requests.push(Request {
      id: longer,
      spans: sides.map(value => value.blurred(@tolerance.rounded)),
    })
  }

  @tables.provide(requests)
  spots
}

// Sweeps the tables at the spots, and returns the first of the formulas with the smallest gap.
fn Search.closest(self, spots: [Spot], edit checker: Checker) -> Formula? {
  claim checker.size == old checker.size
  claim if result is some(formula) { formula.is_true(checker.size, @tolerance.exact) }
  claim if result is some(formula) { formula.links_size_to_pi() }

  var jobs = List<SweepJob>()
  for Spot { left, right, span } in spots {
    if @tables.level(right).size == 0 { continue }
    (first, last) = @tables.level(left).overlapping(span)
    for start in first..last by @tuning.shard_size {
      jobs.push(SweepJob { left, right, start, end: min(start + @tuning.shard_size, last) })
    }
  }

  checker.relax()
  pairs = parallel.map(jobs, job => pairs_in(job, @tables, @tolerance, checker))

  // The threads share the checker, so it's only sharpened here. That then serves the longer
  // formulas too, of which there are far more.
  var found = List<Formula>()
  for Pair { left, right, verdict } in pairs.flatten() {
    invariant every formula in found { formula.is_true(checker.size, @tolerance.exact) }
    invariant every formula in found { formula.links_size_to_pi() }

    gap = match verdict {
      :holds(known) => known
      else => checker.check(left, right, @tolerance.exact) else continue
    }

    found.push(Formula { left, right, gap })
  }

  found.min_by(formula => formula.gap)
}

// The sweep proposes pairs, and the exact check drops those that it can tell are too far apart.
fn pairs_in(job: SweepJob, tables: Tables, tolerance: Tolerance, checker: Checker) -> List<Pair> {
  claim every pair in result {
    if pair.verdict is :holds(_) {
      is_true(pair.left, pair.right, checker.size.ratio(), tolerance.exact.ratio())
    }
  }

  claim every pair in result {
    job.left.describes(pair.left) and job.right.describes(pair.right)
  }

  (lefts, rights) = (tables.level(job.left), tables.level(job.right))
  reach = tolerance.rounded
  var found = List<Pair>()
  for (left_at, right_at) in sweep.near_pairs(lefts, job.start, job.end, rights, reach) {
    if min(lefts.value(left_at).high, rights.value(right_at).high) < smallest_side { continue }

    // For a size that's nearly pi, floats can't tell millions of pairs apart, and the check is
    // slow.
    if lefts.precise(left_at).is_far_from(rights.precise(right_at), reach) { continue }
    left = tables.expression(job.left, left_at)
    right = tables.expression(job.right, right_at)
    verdict = checker.judge(left, right, tolerance.exact)
    if verdict is not :misses { found.push(Pair { left, right, verdict }) }
  }

  found
}
