// Finds the values in two sorted tables that nearly meet.
import ./estimate { Estimate }
import ./level { Level }

// Calls `visit` with the positions of each pair that may be within `tolerance`, in order, for the
// left entries from `start` up to `end`.
pub inline fn each_near_pair(
  left: Level,
  start: Int,
  end: Int,
  right: Level,
  tolerance: F64,
  visit: fn(Int, Int),
) {
  var first = 0
  for left_at in start..end {
    entry = left.value(left_at)
    first = max(first, right.around(entry.blurred(tolerance)).0)
    while first < right.size and is_far_below(right.value(first), entry, tolerance) { first += 1 }
    for right_at in first..right.size {
      if is_far_below(entry, right.value(right_at), tolerance) { break }
      visit(left_at, right_at)
    }
  }
}

// Rounding never swaps the order of two numbers, so this is never true of a pair that's really
// within the tolerance, even though the difference and the tolerance have both been rounded.
inline fn is_far_below(lower: Estimate, upper: Estimate, tolerance: F64) -> Bool {
  upper.low - lower.high > tolerance
}
