// Finds the values in two sorted tables that nearly meet.
import ./estimate { Estimate }
import ./level { Level }

// It's quicker to look in the index than to walk past this many entries.
const long_walk = 16

// Calls `visit` with the positions of each pair that may be within `tolerance`, in order, for the
// left entries from `start` up to `end`.
pub inline fn each_near_pair(
  left: Level,
  start: Int,
  end: Int,
  right: Level,
  tolerance: F64,
  visit: fn(Int, Int),
) {
  var left_at = start, first = 0
  while left_at < end {
    entry = left.value(left_at)
    first = skip_toward(entry, right, first, tolerance)
    while first < right.size and is_far_below(right.value(first), entry, tolerance) { first += 1 }
    if first == right.size { return }

    for right_at in first..right.size {
      if is_far_below(entry, right.value(right_at), tolerance) { break }
      visit(left_at, right_at)
    }

    left_at = skip_toward(right.value(first), left, left_at + 1, tolerance)
  }
}

// Returns a position from `at` on. It only skips entries that are too far below the target.
inline fn skip_toward(target: Estimate, level: Level, at: Int, tolerance: F64) -> Int {
  if at + long_walk >= level.size or level.value(at + long_walk).low >= target.low { return at }
  max(at, level.around(target.blurred(tolerance)).0)
}

// Rounding never swaps the order of two numbers, so this is never true of a pair that's really
// within the tolerance, even though the difference and the tolerance have both been rounded.
inline fn is_far_below(lower: Estimate, upper: Estimate, tolerance: F64) -> Bool {
  upper.low - lower.high > tolerance
}
