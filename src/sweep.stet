// Finds the values in two sorted tables that nearly meet.
part proofs/sweep

import ./estimate { Estimate }
import ./level { Level }

// It's quicker to look in the index than to walk past this many entries.
const long_walk = 16

// Returns the positions of each pair that may be within `tolerance`, in order, for the left entries
// from `start` up to `end`. Where entries overlap, it may return a few that are further apart.
pub fn near_pairs(
  left: Level,
  start: Size,
  end: Int,
  right: Level,
  tolerance: F64,
) -> List<(Int, Int)> {
  require end <= left.size, tolerance >= 0.0
  spec is_sound = left.is_sound() and right.is_sound()

  // It skips no near pair.
  claim if is_sound { has_pairs(result, left, start, end, right, tolerance) }

  var pairs = List<(Int, Int)>(), left_at: Int = start, first = 0
  while left_at < end {
    // The right entries that have been passed are too far below all the left ones that remain.
    invariant if is_sound { are_far_below(right, first, left, left_at, tolerance) }
    invariant if is_sound {
      has_pairs(pairs, left, start, min(left_at, end), right, tolerance)
    }

    first = first_near(left, left_at, right, first, tolerance)
    if first == right.size { break }

    add_pairs(edit pairs, left, left_at, right, first, tolerance)
    prove if is_sound { has_pairs(pairs, left, start, left_at + 1, right, tolerance) }
    left_at = skip_toward(right, first, left, left_at + 1, tolerance)
  }

  pairs
}

pub spec fn has_pairs(
  pairs: [(Int, Int)],
  left: Level,
  start: Size,
  end: Int,
  right: Level,
  tolerance: F64,
) -> Bool {
  every i in start..min(end, left.size) {
    every j in 0..right.size {
      pairs.has((i, j))
        or is_far_below(left.value(i), right.value(j), tolerance)
        or is_far_below(right.value(j), left.value(i), tolerance)
    }
  }
}

// All of one level's entries before `end` are too far below all of the other's from `start` on.
spec fn are_far_below(lower: Level, end: Int, upper: Level, start: Int, tolerance: F64) -> Bool {
  every i in 0..min(end, lower.size) {
    every j in max(start, 0)..upper.size { is_far_below(lower.value(i), upper.value(j), tolerance) }
  }
}

// Returns the first position, from `from` on, whose entry isn't too far below the left one.
inline fn first_near(left: Level, left_at: Int, right: Level, from: Int, tolerance: F64) -> Int {
  spec is_sound = left.is_sound() and right.is_sound()
  proved require 0 <= left_at < left.size and 0 <= from and tolerance >= 0.0
  proved require if is_sound {
    from <= right.size and are_far_below(right, from, left, left_at, tolerance)
  }

  claim result >= 0
  claim if is_sound {
    result <= right.size and are_far_below(right, result, left, left_at, tolerance)
  }

  entry = left.value(left_at)
  var first = skip_toward(left, left_at, right, from, tolerance)
  while first < right.size and is_far_below(right.value(first), entry, tolerance) {
    invariant if is_sound {
      first <= right.size and are_far_below(right, first, left, left_at, tolerance)
    }

    proof further_is_farther(right, first, left, left_at, tolerance)
    first += 1
  }

  first
}

// Pairs one left entry with the right ones from `first` on, until they're too far above it.
inline fn add_pairs(
  edit pairs: List<(Int, Int)>,
  left: Level,
  left_at: Int,
  right: Level,
  first: Int,
  tolerance: F64,
) {
  proved require 0 <= left_at < left.size and 0 <= first
  claim every pair in old pairs { pairs.has(pair) }
  claim if left.is_sound() and right.is_sound() {
    every j in first..right.size {
      pairs.has((left_at, j)) or is_far_below(left.value(left_at), right.value(j), tolerance)
    }
  }

  for right_at in first..right.size {
    // Every right entry so far has been paired with it.
    invariant every j in first..right_at { pairs.has((left_at, j)) }

    proof further_is_farther(left, left_at, right, right_at, tolerance)
    if is_far_below(left.value(left_at), right.value(right_at), tolerance) { return }
    pairs.push((left_at, right_at))
  }
}

// Returns a position from `at` on. It only skips entries that are too far below the other level's
// entry at `other_at`.
inline fn skip_toward(other: Level, other_at: Int, level: Level, at: Int, tolerance: F64) -> Int {
  proved require tolerance >= 0.0
  claim result >= at
  claim if level.is_sound() and other.is_sound() and 0 <= other_at < other.size and result > at {
    result <= level.size and are_far_below(level, result, other, other_at, tolerance)
  }

  target = other.value(other_at)
  if at + long_walk >= level.size or level.value(at + long_walk).low >= target.low { return at }
  first = level.around(target.loosened().blurred(tolerance)).0
  prove if level.is_sound() and other.is_sound() and 0 <= other_at < other.size and first > 0 {
    are_far_below(level, first, other, other_at, tolerance)
  } by {
    prove every i in 0..first {
      every j in other_at..other.size { is_far_below(level.value(i), other.value(j), tolerance) }
    } by {
      below_blur_is_far(level.value(i), target, tolerance)
      further_is_farther(level, i, other, other_at, tolerance)
    }
  }

  max(at, first)
}

// Rounding never swaps the order of two numbers, so this is never true of a pair that's really
// within the tolerance, even though the difference and the tolerance have both been rounded.
inline fn is_far_below(lower: Estimate, upper: Estimate, tolerance: F64) -> Bool {
  upper.low - lower.high > tolerance
}
