// Says what it means for a formula to be true, for the claims about the exact check.
//
// The prover has no real numbers, so a value is described by the ranges of fractions that hold it.
// Nothing here is ever run, and none of it knows about rounding or precision.
import ./expression { Binary, Expression, Unary }

// Its bottom has to be positive.
pub spec data Ratio { top: Int, bottom: Int }

pub spec data Bounds { low: Ratio, high: Ratio }

// Bounds for an expression, and for each part of it.
pub spec data Working { bounds: Bounds, operands: List<Working> }

// A count with no limit.
pub spec data Terms { count: Int }

// The sides differ by no more than the tolerance.
pub spec fn is_true(left: Expression, right: Expression, size: Ratio, tolerance: Ratio) -> Bool {
  any a: Bounds {
    any b: Bounds {
      a.hold(left, size) and b.hold(right, size) and are_near(a, b, tolerance)
    }
  }
}

// The sides differ by more than the tolerance.
pub spec fn is_false(left: Expression, right: Expression, size: Ratio, tolerance: Ratio) -> Bool {
  any a: Bounds {
    any b: Bounds {
      a.hold(left, size) and b.hold(right, size) and are_far(a, b, tolerance)
    }
  }
}

pub spec fn are_near(a: Bounds, b: Bounds, tolerance: Ratio) -> Bool {
  a.high.minus(b.low).is_at_most(tolerance) and b.high.minus(a.low).is_at_most(tolerance)
}

pub spec fn are_far(a: Bounds, b: Bounds, tolerance: Ratio) -> Bool {
  not (a.low.minus(b.high).is_at_most(tolerance) and b.low.minus(a.high).is_at_most(tolerance))
}

// The expression's value is within these bounds, and no part of it is negative or undefined.
pub spec fn Bounds.hold(self, expression: Expression, size: Ratio) -> Bool {
  any working: Working {
    working.bounds == self and working.is_right(expression, size)
  }
}

// Each part's bounds follow from those of its operands.
pub spec fn Working.is_right(self, expression: Expression, size: Ratio) -> Bool {
  @bounds.are_valid() and match expression {
    :size => @bounds.cover(size, size)
    :pi => @bounds.hold_pi()
    :digit(digit) => @bounds.cover(whole(digit), whole(digit))
    :unary(operation, operand) =>
      @operands is [a] and a.is_right(operand, size) and @bounds.hold_unary(operation, a.bounds)
    :binary(operation, left, right) => @operands is [a, b]
      and a.is_right(left, size)
      and b.is_right(right, size)
      and @bounds.hold_binary(operation, a.bounds, b.bounds)
  }
}

// They hold the result for every operand within `a`.
pub spec fn Bounds.hold_unary(self, operation: Unary, a: Bounds) -> Bool {
  match operation {
    :square => @cover(a.low.times(a.low), a.high.times(a.high))
    :root => @low.times(@low).is_at_most(a.low) and a.high.is_at_most(@high.times(@high))
  }
}

// They hold the result for all operands within `a` and `b`.
pub spec fn Bounds.hold_binary(self, operation: Binary, a: Bounds, b: Bounds) -> Bool {
  match operation {
    :add => @cover(a.low.plus(b.low), a.high.plus(b.high))
    :subtract => @cover(a.low.minus(b.high), a.high.minus(b.low))
    :multiply => @cover(a.low.times(b.low), a.high.times(b.high))
    :divide => b.low.top > 0 and @cover(a.low.over(b.high), a.high.over(b.low))
  }
}

// Pi is taken to be 16 arctan(1/5) - 4 arctan(1/239), which is Machin's formula.
pub spec fn Bounds.hold_pi(self) -> Bool {
  opaque

  any a: Bounds {
    any b: Bounds {
      a.hold_arctangent(16, 5) and b.hold_arctangent(4, 239) and @hold_binary(:subtract, a, b)
    }
  }
}

// They hold scale * arctan(1/k). That's positive, and its series alternates with terms that shrink,
// so it's between any partial sum and the next.
pub spec fn Bounds.hold_arctangent(self, scale: Int, k: Int) -> Bool {
  @are_valid() and any terms: Terms {
    terms.count >= 0
      and @reach(series(scale, k, terms.count))
      and @reach(series(scale, k, terms.count + 1))
  }
}

// Adds up the first terms of scale * (1/k - 1/3k^3 + 1/5k^5 and so on).
pub spec fn series(scale: Int, k: Int, terms: Int) -> Ratio {
  if terms <= 0 { return whole(0) }
  last = Ratio { top: scale, bottom: (2 * terms - 1) * k.power(2 * terms - 1) }
  rest = series(scale, k, terms - 1)
  if terms % 2 == 1 { rest.plus(last) } else { rest.minus(last) }
}

pub spec fn Bounds.reach(self, sum: Ratio) -> Bool {
  (@low.top == 0 or @low.is_at_most(sum)) and sum.is_at_most(@high)
}

pub spec fn Bounds.are_valid(self) -> Bool {
  @low.top >= 0 and @low.bottom > 0 and @high.top >= 0 and @high.bottom > 0
}

pub spec fn Bounds.cover(self, least: Ratio, most: Ratio) -> Bool {
  @low.is_at_most(least) and most.is_at_most(@high)
}

pub spec fn whole(number: Int) -> Ratio { Ratio { top: number, bottom: 1 } }

pub spec fn Ratio.is_at_most(self, other: Ratio) -> Bool {
  @top * other.bottom <= other.top * @bottom
}

pub spec fn Ratio.plus(self, other: Ratio) -> Ratio {
  Ratio { top: @top * other.bottom + other.top * @bottom, bottom: @bottom * other.bottom }
}

pub spec fn Ratio.minus(self, other: Ratio) -> Ratio {
  Ratio { top: @top * other.bottom - other.top * @bottom, bottom: @bottom * other.bottom }
}

pub spec fn Ratio.times(self, other: Ratio) -> Ratio {
  Ratio { top: @top * other.top, bottom: @bottom * other.bottom }
}

pub spec fn Ratio.over(self, other: Ratio) -> Ratio {
  Ratio { top: @top * other.bottom, bottom: @bottom * other.top }
}
