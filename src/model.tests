// The plain version, written from the README's rules. It lists every expression's value, repeats
// and all, with ordinary floats and one thread.
import math
import ./expression { Expression }

// How far ordinary floats may be from the truth, in expressions as short as the tests use.
pub const noise = 1e-11

pub fn is_close(a: F64, b: F64) -> Bool { (a - b).abs() <= noise * max(1.0, a) }

fn is_in_range(value: F64) -> Bool { 0.001 * (1.0 - noise) <= value <= 1e6 * (1.0 + noise) }

// Item n has the value of each expression of n symbols that uses `name` once. With no name, the
// expressions have only digits.
pub fn values_by_length(name: F64?, limit: Int) -> List<List<F64>> {
  leaves: List<F64> = if name is some(value) { [value] } else { List.filled_by(9, i => F64(i + 1)) }
  var values: List<List<F64>> = [[], leaves]
  for length in 2..=limit {
    numbers = values_by_length(none, length - 2)
    var found = values[length - 1].flat_map(x => [x * x, x.sqrt()])
    for own in 1..length - 1 {
      for x in values[own] {
        for n in numbers[length - 1 - own] {
          found.extend([x + n, x - n, n - x, x * n, x / n, n / x])
        }
      }
    }

    values.push(found.filter(value => is_in_range(value)))
  }

  values
}

pub fn evaluate(expression: Expression, size: F64) -> F64 {
  value = match expression {
    :size => size
    :pi => math.pi
    :digit(digit) => F64(digit)
    :unary(:square, x) => evaluate(x, size).powi(2)
    :unary(:root, x) => evaluate(x, size).sqrt()
    :binary(:add, x, y) => evaluate(x, size) + evaluate(y, size)
    :binary(:subtract, x, y) => evaluate(x, size) - evaluate(y, size)
    :binary(:multiply, x, y) => evaluate(x, size) * evaluate(y, size)
    :binary(:divide, x, y) => evaluate(x, size) / evaluate(y, size)
  }

  if not is_in_range(value) { panic("a part of the expression is out of range") }
  value
}

pub data Match { left_length: Int, right_length: Int, left: F64, right: F64 }

// Compares every pair of expressions, and picks the best that holds.
pub fn best_match(size: F64, tolerance: F64, limit: Int) -> Match? {
  (lefts, rights) = (values_by_length(size, limit), values_by_length(math.pi, limit))
  var best: Match? = none
  for left_length in 1..=limit {
    for right_length in 1..=limit {
      for left in lefts[left_length] {
        for right in rights[right_length] {
          if (left - right).abs() > tolerance or min(left, right) < 1.0 - noise { continue }
          found = Match { left_length, right_length, left, right }
          if best is some(other) and not found.is_before(other) { continue }
          best = found
        }
      }
    }
  }

  best
}

// Compares every pair for the closest of each length, and keeps those that beat the last one kept.
pub fn rungs(size: F64, limit: Int) -> List<Match> {
  (lefts, rights) = (values_by_length(size, limit), values_by_length(math.pi, limit))
  var kept = List<Match>()
  for length in 2..=2 * limit {
    var best: Match? = none
    for left_length in max(1, length - limit)..=min(limit, length - 1) {
      right_length = length - left_length
      for left in lefts[left_length] {
        for right in rights[right_length] {
          if min(left, right) < 1.0 - noise { continue }
          found = Match { left_length, right_length, left, right }
          if best is some(other) and not found.is_before(other) { continue }
          best = found
        }
      }
    }

    closest = best else continue
    if kept.last() is some(last)
        and (closest.gap() > last.gap() or is_close(closest.gap(), last.gap())) {
      continue
    }

    kept.push(closest)
  }

  kept
}

fn Match.gap(self) -> F64 { (@left - @right).abs() }

fn Match.is_before(self, other: Match) -> Bool {
  theirs = other.rank()
  for at, own in @rank() {
    if not is_close(own, theirs[at]) { return own < theirs[at] }
  }

  false
}

fn Match.rank(self) -> List<F64> {
  [F64(@left_length + @right_length), @gap(), F64(@left_length), @left, @right]
}
