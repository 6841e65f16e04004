// Finds the values in two sorted lists that nearly meet.
import ./entry { Entry }

// Calls `visit` with the positions of each pair that may be within `tolerance`, in order. The
// entries in each list have to be in order, and mustn't overlap.
pub inline fn each_near_pair(left: [Entry], right: [Entry], tolerance: F64, visit: fn(Int, Int)) {
  first = left.first() else return
  var start = right.partition_point(other => is_far_below(other, first, tolerance))
  for left_at, entry in left {
    while start < right.size and is_far_below(right[start], entry, tolerance) { start += 1 }
    for right_at in start..right.size {
      if is_far_below(entry, right[right_at], tolerance) { break }
      visit(left_at, right_at)
    }
  }
}

// Rounding never swaps the order of two numbers, so this is never true of a pair that's really
// within the tolerance, even though the difference and the tolerance have both been rounded.
inline fn is_far_below(lower: Entry, upper: Entry, tolerance: F64) -> Bool {
  upper.low - lower.high() > tolerance
}
