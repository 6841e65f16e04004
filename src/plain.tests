// The method with nothing done for speed: every table is built whole on one thread, and its entries
// hold their expressions. Unlike the model, it rounds as the program does and has the same exact
// check, so the two have to agree on every digit, and on how each value is written.
import ./exact { Checker }
import ./expression { Binary, Digit, Expression, Unary }
import ./fraction { Fraction }
import ./precise { Precise }

pub data Term { value: Precise, expression: Expression }

// Item n of the result has the digits-only values whose shortest expression has n symbols.
pub fn numbers(limit: Int) -> List<List<Term>> {
  digits = List.filled_by(9, at => leaf(Precise.near(F64(at + 1)), :digit(Digit(at + 1))))
  var levels: List<List<Term>> = [[], digits]
  for _ in 2..=limit { levels.push(next_level(levels, levels, has_name: false)) }
  levels
}

// The same, for the expressions that use `name` once.
pub fn sides(name: Expression, value: Precise, limit: Int) -> List<List<Term>> {
  operands = numbers(limit - 2)
  var levels: List<List<Term>> = [[], [leaf(value, name)]]
  for _ in 2..=limit { levels.push(next_level(levels, operands, has_name: true)) }
  levels
}

pub type Found = (Expression, Expression, F64)

pub fn shortest_formula(size: Fraction, tolerance: Fraction, limit: Int) -> Found? {
  (lefts, rights) = (sides(:size, Precise.of(size), limit), sides(:pi, Precise.pi(), limit))
  for length in 2..=2 * limit {
    if closest(lefts, rights, length, size, tolerance) is some(formula) { return formula }
  }

  none
}

pub fn rungs(size: Fraction, limit: Int) -> List<Found> {
  (lefts, rights) = (sides(:size, Precise.of(size), limit), sides(:pi, Precise.pi(), limit))
  var found = List<Found>(), last_gap = 1e7
  for length in 2..=2 * limit {
    plenty = Fraction.parse("{last_gap * 1.5}") else panic("a gap is a number")
    formula = closest(lefts, rights, length, size, plenty) else continue
    if formula.2 < last_gap {
      last_gap = formula.2
      found.push(formula)
    }
  }

  found
}

fn closest(
  lefts: [List<Term>],
  rights: [List<Term>],
  length: Int,
  size: Fraction,
  tolerance: Fraction,
) -> Found? {
  (limit, reach) = (lefts.size - 1, tolerance.to_float())
  var checker = Checker.new(size), found = List<Found>()
  for left_length in max(1, length - limit)..=min(limit, length - 1) {
    others = rights[length - left_length]
    for left in lefts[left_length] {
      // No estimate is wider than a millionth of its value.
      x = left.value.estimate
      start = others.partition_point(right => x.low - right.value.estimate.low * 1.000001 > reach)
      for right in others[start..] {
        y = right.value.estimate
        if y.low - x.high > reach { break }
        if x.low - y.high > reach or min(x.high, y.high) < 1.0 { continue }
        if checker.check(left.expression, right.expression, tolerance) is some(gap) {
          found.push((left.expression, right.expression, gap))
        }
      }
    }
  }

  found.min_by(((_, _, gap)) => gap)
}

fn leaf(value: Precise, take expression: Expression) -> Term { Term { value, expression } }

fn next_level(shorter: [List<Term>], operands: [List<Term>], has_name: Bool) -> List<Term> {
  length = shorter.size
  var terms = List<Term>()
  for operation in Binary.all {
    for number_length in 1..length - 1 {
      (own, others) = (shorter[length - 1 - number_length], operands[number_length])
      terms.append(every_pair(operation, own, others))
      if has_name and operation is :subtract | :divide {
        terms.append(every_pair(operation, others, own))
      }
    }
  }

  for operation in Unary.all {
    for x in shorter[length - 1] {
      expression = Expression.unary(operation, x.expression)
      terms.push(Term { value: x.value.apply(operation), expression })
    }
  }

  usable = terms.filter(x => x.value.estimate.is_usable())
  first_of_each_value(shorter.flat_map(level => copy level), usable)
}

fn every_pair(operation: Binary, lefts: [Term], rights: [Term]) -> List<Term> {
  lefts.flat_map(x => rights.map(y => Term {
    value: x.value.combine(operation, y.value),
    expression: :binary(operation, x.expression, y.expression),
  }))
}

// Places that overlap are of one value. Its first term is kept, unless it's already known.
fn first_of_each_value(known: List<Term>, fresh: List<Term>) -> List<Term> {
  terms = known + fresh
  places = terms.map(term => term.value.place())
  order = List.filled_by(terms.size, at => at).sorted_by(at => places[at].low)
  var firsts = List<Int>(), reach = i128(0)
  for at in order {
    if edit firsts.last() is some(first) and places[at].low <= reach {
      first = min(first, at)
    } else {
      firsts.push(at)
    }

    reach = max(reach, places[at].high)
  }

  kept = firsts.filter(at => at >= known.size).map(at => copy terms[at])
  kept.sorted_by(term => term.value.estimate.low)
}
