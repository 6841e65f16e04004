// Why the scan's constants are large enough.
//
// Errors here are shares of a value, and `fill` counts them in floats. That one float is between
// half an epsilon and a whole one is beyond the prover, so test/long_scans.stet checks the keys
// too.
part of scan

// An error of this share is more than the widest cell, so the value straddles whatever it is.
const straddling_share = 0.01

// It's 2, and some more for a reach of up to `straddling_share` into the octave below.
const most_floats_per_epsilon = 2.1

// The tables' estimate is within the error that the scan allows for its single float. The operands'
// widths are the shares `a` and `b` of their values.
pub proof fn error_is_bounded(
  step: Step,
  last_step: Step,
  operand: Estimate,
  a: F64,
  fixed: Estimate,
  b: F64,
  least: F64,
) {
  spec inner = step.apply(operand, fixed)
  spec guess = step.approximate(operand.low, fixed.low)

  require last_step is :square | :root | :keep
  require is_operand(operand, a), is_operand(fixed, b), is_result(inner, least)

  spec magnification = step.magnification(fixed.high, least) * last_step.magnification(0.0, least)
  spec allowed =
    magnification * operands_error(a, b) * (floats_per_epsilon / most_floats_per_epsilon)
  claim allowed > straddling_share
    or is_within(last_step.apply(inner, inner), last_step.approximate(guess, 0.0), allowed)

  first = step.magnification(fixed.high, least)
  last = last_step.magnification(0.0, least)
  prove 1.0 <= first <= 1e8 by { cases step }
  first_step_is_bounded(step, operand, a, fixed, b, least)
  if allowed <= straddling_share {
    errors_fit(first, last, operands_error(a, b))
    last_step_is_bounded(last_step, inner, guess, 1.05 * first * operands_error(a, b), allowed)
  }
}

spec fn operands_error(a: F64, b: F64) -> F64 { a + b + F64(rounding_width) * F64.epsilon() }

// These two are true of any usable estimate, whose width is under a millionth of it.
spec fn is_operand(value: Estimate, share: F64) -> Bool {
  0.0001 <= value.low <= value.high <= 1e7
    and 0.0 <= share <= 1e-6
    and value.high - value.low <= value.low * share
}

spec fn is_result(value: Estimate, least: F64) -> Bool {
  0.2 <= least <= value.high <= 1e7 and value.low <= value.high <= value.low * 1.000001
}

spec fn is_within(value: Estimate, guess: F64, share: F64) -> Bool {
  guess - value.low <= guess * share and value.high - guess <= guess * share
}

proof fn first_step_is_bounded(
  step: Step,
  operand: Estimate,
  a: F64,
  fixed: Estimate,
  b: F64,
  least: F64,
) {
  spec value = step.apply(operand, fixed)
  spec guess = step.approximate(operand.low, fixed.low)
  spec magnification = step.magnification(fixed.high, least)

  require is_operand(operand, a), is_operand(fixed, b), is_result(value, least)

  claim 0.1 <= guess <= 2e7 by { cases step }
  claim is_within(value, guess, 1.05 * magnification * operands_error(a, b)) by { cases step }

  if step is :multiply { product_is_bounded(operand, a, fixed, b) }
  if step is :subtract {
    difference_is_bounded(operand, a, fixed, b, fixed.high, least)
  }

  if step is :subtract_from {
    difference_is_bounded(fixed, b, operand, a, fixed.high, least)
  }
}

proof fn product_is_bounded(x: Estimate, a: F64, y: Estimate, b: F64) {
  spec guess = x.low * y.low

  require is_operand(x, a), is_operand(y, b)

  claim x.combine(:multiply, y).high - guess <= guess * (1.05 * operands_error(a, b))

  prove y.high <= y.low * 1.00001
}

proof fn difference_is_bounded(x: Estimate, a: F64, y: Estimate, b: F64, fixed: F64, least: F64) {
  spec value = x.combine(:subtract, y)
  spec guess = x.low - y.low
  spec magnification = Step.subtract.magnification(fixed, least)

  require is_operand(x, a), is_operand(y, b), is_result(value, least)
  require fixed == x.high or fixed == y.high

  claim is_within(value, guess, 1.05 * magnification * operands_error(a, b))

  error = operands_error(a, b)
  prove x.low - y.high >= 0.1
  prove y.high <= fixed <= 1e7
  prove guess >= least * 0.9999
  prove guess * (fixed * (1.0 / least)) >= fixed * 0.999
  prove guess * magnification >= x.low * 0.99
  prove guess - value.low <= x.low * error * 1.01
  prove value.high - guess <= x.low * error * 1.01
  magnified(x.low, guess, magnification, error)
}

proof fn magnified(operand: F64, guess: F64, magnification: F64, error: F64) {
  require 0.0001 <= operand <= 1e7,
    0.1 <= guess <= 1e7,
    1.0 <= magnification <= 1e8,
    1e-16 <= error <= 1.0
  require guess * magnification >= operand * 0.99
  claim operand * error * 1.01 <= guess * (1.05 * magnification * error)
}

proof fn errors_fit(first: F64, last: F64, error: F64) {
  spec allowed = first * last * error * (floats_per_epsilon / most_floats_per_epsilon)

  require 1.0 <= first <= 1e8, 1.0 <= last <= 2.0, 4.0 * F64.epsilon() <= error <= 1.0

  claim 1.05 * first * error >= 4.1 * F64.epsilon()
  claim 1.35 * last * (1.05 * first * error) <= allowed
  claim 1.05 * first * error <= allowed
}

proof fn last_step_is_bounded(step: Step, inner: Estimate, guess: F64, share: F64, allowed: F64) {
  require step is :square | :root | :keep
  require 0.1 <= inner.low <= inner.high <= 1e7, 0.1 <= guess <= 2e7, is_within(inner, guess, share)
  require 4.1 * F64.epsilon() <= share <= allowed <= straddling_share
  require 1.35 * step.magnification(0.0, 1.0) * share <= allowed
  claim is_within(step.apply(inner, inner), step.approximate(guess, 0.0), allowed)

  if step is :square { square_is_bounded(inner, guess, share, allowed) }
}

proof fn square_is_bounded(x: Estimate, guess: F64, share: F64, allowed: F64) {
  require 0.1 <= x.low <= x.high <= 1e7, 0.1 <= guess <= 2e7, is_within(x, guess, share)
  require 4.1 * F64.epsilon() <= share <= 0.01, 2.7 * share <= allowed <= 0.01
  claim is_within(x.apply(:square), guess * guess, allowed)

  prove x.high <= guess * 1.011
  prove (x.high - guess) * (x.high + guess) <= guess * share * (guess * 2.02)

  prove (guess - x.low) * (x.low + guess) <= guess * share * (guess * 2.02) by {
    cases guess >= x.low
  }
}
