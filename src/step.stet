// An operation as one of its operands sees it, when the other is a fixed number.
import ./estimate { Estimate }
import ./expression { Binary, Unary }
import ./precise { Precise }

// `subtract_from` and `divide_into` have the fixed number on the left. The last three ignore it.
pub type Step =
  | add
  | subtract
  | subtract_from
  | multiply
  | divide
  | divide_into
  | square
  | root
  | keep

pub table Step.of_binary(operation: Binary, is_fixed_left: Bool) -> Step {
  :add      | _     => :add
  :subtract | false => :subtract
  :subtract | true  => :subtract_from
  :multiply | _     => :multiply
  :divide   | false => :divide
  :divide   | true  => :divide_into
}

pub table Step.of_unary(operation: Unary) -> Step {
  :square => :square
  :root   => :root
}

pub inline fn Step.apply(self, operand: Estimate, fixed: Estimate) -> Estimate {
  match self {
    :add => operand.combine(:add, fixed)
    :subtract => operand.combine(:subtract, fixed)
    :subtract_from => fixed.combine(:subtract, operand)
    :multiply => operand.combine(:multiply, fixed)
    :divide => operand.combine(:divide, fixed)
    :divide_into => fixed.combine(:divide, operand)
    :square => operand.apply(:square)
    :root => operand.apply(:root)
    :keep => operand
  }
}

pub inline fn Step.apply_precisely(self, operand: Precise, fixed: Precise) -> Precise {
  claim identical(result.estimate, @apply(operand.estimate, fixed.estimate))

  match self {
    :add => operand.combine(:add, fixed)
    :subtract => operand.combine(:subtract, fixed)
    :subtract_from => fixed.combine(:subtract, operand)
    :multiply => operand.combine(:multiply, fixed)
    :divide => operand.combine(:divide, fixed)
    :divide_into => fixed.combine(:divide, operand)
    :square => operand.apply(:square)
    :root => operand.apply(:root)
    :keep => operand
  }
}

// The step on plain floats. It multiplies in place of dividing by the fixed number.
pub inline fn Step.approximate(self, operand: F64, fixed: F64) -> F64 {
  match self {
    :add => operand + fixed
    :subtract => operand - fixed
    :subtract_from => fixed - operand
    :multiply => operand * fixed
    :divide => operand * (1.0 / fixed)
    :divide_into => fixed / operand
    :square => operand * operand
    :root => operand.sqrt()
    :keep => operand
  }
}

// At most how many times the step magnifies its operands' relative errors, if its result is at
// least `least`. A difference keeps the error of its larger operand, which is at most `fixed` above
// it.
pub inline fn Step.magnification(self, fixed: F64, least: F64) -> F64 {
  match self {
    :subtract | :subtract_from => 1.0 + fixed * (1.0 / least)
    :square => 2.0
    :add | :multiply | :divide | :divide_into | :root | :keep => 1.0
  }
}

// Returns a span that an operand has to overlap, if its result is to overlap `results`.
pub inline fn Step.undo(self, results: Estimate, fixed: Estimate) -> Estimate {
  span = results.loosened()
  match self {
    :add => span.combine(:subtract, fixed)
    :subtract => span.combine(:add, fixed)
    :subtract_from => fixed.combine(:subtract, span)
    :multiply => span.combine(:divide, fixed)
    :divide => span.combine(:multiply, fixed)
    :divide_into => fixed.combine(:divide, span)
    :square => span.apply(:root)
    :root => span.apply(:square)
    :keep => results
  }
}

// However the two directions are rounded, undoing a step misses no operand.
pub proof fn undo_misses_nothing(
  step: Step,
  operand: Estimate,
  fixed: Estimate,
  results: Estimate,
) {
  require operand.is_moderate(), fixed.is_moderate(), results.is_moderate()
  require step.apply(operand, fixed).overlaps(results)
  claim step.undo(results, fixed).low <= operand.high by { cases step }
  claim operand.low <= step.undo(results, fixed).high by { cases step }

  low_difference(operand.low, fixed.high, results)
  low_difference(fixed.low, operand.high, results)
  high_difference(operand.high, fixed.low, results)
  high_difference(fixed.high, operand.low, results)
}

// A difference may be far smaller than its operands, so these go by its sign.
proof fn low_difference(a: F64, b: F64, results: Estimate) {
  spec x = Estimate { low: a, high: a }
  spec y = Estimate { low: b, high: b }

  require x.is_moderate(), y.is_moderate(), results.is_moderate()

  spec reaches = x.combine(:subtract, y).low <= results.high
  claim if reaches { a <= results.loosened().combine(:add, y).high } by { cases a - b >= 0.0 }
  claim if reaches { x.combine(:subtract, results.loosened()).low <= b }
}

proof fn high_difference(a: F64, b: F64, results: Estimate) {
  spec x = Estimate { low: a, high: a }
  spec y = Estimate { low: b, high: b }

  require x.is_moderate(), y.is_moderate(), results.is_moderate()

  spec reaches = results.low <= x.combine(:subtract, y).high
  claim if reaches { results.loosened().combine(:add, y).low <= a }
  claim if reaches { b <= x.combine(:subtract, results.loosened()).high }
}

// Calls `body` with the step as a constant, so that a loop in it is compiled once for each step.
pub inline fn Step.specialize(self, body: fn(Step)) {
  match self {
    :add => body(:add)
    :subtract => body(:subtract)
    :subtract_from => body(:subtract_from)
    :multiply => body(:multiply)
    :divide => body(:divide)
    :divide_into => body(:divide_into)
    :square => body(:square)
    :root => body(:root)
    :keep => body(:keep)
  }
}
