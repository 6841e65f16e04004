// Why rounding can't make the sweep skip a near pair.
part of sweep

proof fn below_blur_is_far(lower: Estimate, upper: Estimate, tolerance: F64) {
  require 0.0001 < lower.high <= 1e7, 0.0001 < upper.low <= 1e7, tolerance >= 0.0
  require lower.high < upper.loosened().blurred(tolerance).low
  claim is_far_below(lower, upper, tolerance)

  prove tolerance <= 1e8
}

proof fn further_is_farther(lower: Level, i: Int, upper: Level, j: Int, tolerance: F64) {
  claim if lower.is_sound()
      and upper.is_sound()
      and 0 <= i < lower.size
      and 0 <= j < upper.size
      and is_far_below(lower.value(i), upper.value(j), tolerance) {
    every b in j..upper.size { is_far_below(lower.value(i), upper.value(b), tolerance) }
  }
}
