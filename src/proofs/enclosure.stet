// Lemmas about units. Most say why an arctangent is off by no more than one for each term.
part of enclosure

proof fn compare_with_product(units: Int, a: Int, b: Int, one: Int) {
  require one > 0

  spec value = Ratio { top: units, bottom: one }
  spec product = Ratio { top: a, bottom: one }.times(Ratio { top: b, bottom: one })
  claim if units * one <= a * b { value.is_at_most(product) }
  claim if units * one >= a * b { product.is_at_most(value) }
}

proof fn compare_with_quotient(units: Int, a: Int, b: Int, one: Int) {
  require one > 0

  spec value = Ratio { top: units, bottom: one }
  spec quotient = Ratio { top: a, bottom: one }.over(Ratio { top: b, bottom: one })
  claim if units * b <= a * one { value.is_at_most(quotient) }
  claim if units * b >= a * one { quotient.is_at_most(value) }
}

spec fn is_quotient(quotient: Int, dividend: Int, divisor: Int) -> Bool {
  quotient * divisor <= dividend < (quotient + 1) * divisor
}

// So many units are within `error` units of the sum.
spec fn is_within(units: Int, error: Int, one: Int, sum: Ratio) -> Bool {
  sum.bottom > 0 and (units - error) * sum.bottom <= sum.top * one <= (units + error) * sum.bottom
}

proof fn divided_twice(dividend: Int, a: Int, first: Int, b: Int, second: Int) {
  require is_quotient(first, dividend, a), is_quotient(second, first, b)
  claim is_quotient(second, dividend, b * a)
}

proof fn errors_add(units: Int, error: Int, one: Int, sum: Ratio, term: Int, exact: Ratio) {
  require is_within(units, error, one, sum), is_quotient(term, one * exact.top, exact.bottom)
  claim is_within(units + term, error + 1, one, sum.plus(exact))
  claim is_within(units - term, error + 1, one, sum.minus(exact))
}

proof fn next_term(scale: Int, k: Int, terms: Int, one: Int, units: Int, term: Int) {
  require terms >= 0, is_within(units, terms, one, series(scale, k, terms))
  require is_quotient(term, one * scale, (2 * terms + 1) * k.power(2 * terms + 1))

  spec next = if terms % 2 == 0 { units + term } else { units - term }
  claim is_within(next, terms + 1, one, series(scale, k, terms + 1))

  exact = Ratio { top: scale, bottom: (2 * terms + 1) * k.power(2 * terms + 1) }
  errors_add(units, terms, one, series(scale, k, terms), term, exact)
}

proof fn last_term(scale: Int, k: Int, terms: Terms, one: Int, units: Int, low: Int, high: Int) {
  require one > 0, terms.count >= 0
  require is_within(units, terms.count, one, series(scale, k, terms.count))
  require is_quotient(0, one * scale, k.power(2 * terms.count + 1))
  require low == max(0, units - terms.count - 1), high >= max(0, units + terms.count + 1)
  claim in_units(low, high, one).hold_arctangent(scale, k)

  n = terms.count
  next_term(scale, k, n, one, units, 0)
}
