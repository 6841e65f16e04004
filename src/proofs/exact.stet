// How the working for an expression is put together from its operands'.
part of exact

proof fn leaf_holds(bounds: Bounds, leaf: Expression, size: Ratio) {
  require Working { bounds, operands: [] }.is_right(leaf, size)
  claim bounds.hold(leaf, size)
}

proof fn unary_holds(
  bounds: Bounds,
  operation: Unary,
  operand: Expression,
  a: Bounds,
  size: Ratio,
) {
  require bounds.are_valid(), a.hold(operand, size), bounds.hold_unary(operation, a)
  claim bounds.hold(:unary(operation, operand), size)

  prove every x: Working {
    if x.bounds == a and x.is_right(operand, size) { bounds.hold(:unary(operation, operand), size) }
  } by {
    prove Working { bounds, operands: [x] }.is_right(:unary(operation, operand), size)
  }
}

proof fn binary_holds(
  bounds: Bounds,
  operation: Binary,
  left: Expression,
  a: Bounds,
  right: Expression,
  b: Bounds,
  size: Ratio,
) {
  require bounds.are_valid(), a.hold(left, size), b.hold(right, size)
  require bounds.hold_binary(operation, a, b)
  claim bounds.hold(:binary(operation, left, right), size)

  whole = Expression.binary(operation, left, right)
  prove every x: Working {
    if x.bounds == a and x.is_right(left, size) { bounds.hold(whole, size) }
  } by {
    prove every y: Working {
      if y.bounds == b and y.is_right(right, size) { bounds.hold(whole, size) }
    } by {
      prove Working { bounds, operands: [x, y] }.is_right(whole, size)
    }
  }
}

proof fn scaled_gap(units: Int, one: Int, limit: Ratio) {
  claim if one > 0 and units * limit.bottom > limit.top * one {
    units * one * limit.bottom > limit.top * one * one
  }
}
