// Has the numbers that tests share, and works values out to 60 digits where floats are too coarse
// to judge.
import big { Nat }
import ./enclosure { Enclosure }
import ./expression { Binary, Expression, Unary }
import ./fraction { Fraction }

pub const bits = 200

// Counts the thousandths in any value that's in range.
pub type Thousandths = Int where 1 <= it <= 1_000_000_000

// Counts the halves in a shoe size, which may be in millimeters.
pub type Halves = Int where 1 <= it <= 700

// A number from 1 to 20 that's a whole number of sixths, or nearly. It's off by one digit that's
// from 12 to 19 places after the point, as when a program prints a float.
pub data NearlySimple { sixths: Sixths, digit: Offset, place: Place }

pub type Sixths = Int where 6 <= it <= 120
pub type Offset = Int where -9 <= it <= 9
pub type Place = Int where 12 <= it <= 19

pub fn NearlySimple.written(self) -> Text {
  "{i128(@sixths) * 10 * 10.pow(@place - 1) / 6 + @digit}e-{@place}"
}

pub fn fraction(text: Str) -> Fraction { Fraction.parse(text) else panic("not a number") }

pub fn one() -> Nat { Nat.from_u64(1).shl(bits) }

// The expression doesn't use pi, and all its parts are positive.
pub fn true_value(expression: Expression, size: Fraction) -> Enclosure {
  match expression {
    :size => Enclosure.of(size, one())
    :pi => panic("it uses pi")
    :digit(digit) => Enclosure.of(fraction("{digit}"), one())
    :unary(operation, x) => true_value(x, size).apply(operation, one())
    :binary(operation, x, y) => true_value(x, size).combine(operation, true_value(y, size), one())
  }
}

// Lists every expression of a length that uses the size once, or only digits, and whose parts are
// all clearly in range.
pub fn every_expression(length: Int, size: Fraction, has_size: Bool = true) -> List<Expression> {
  if length == 1 {
    return if has_size { [:size] } else { List.filled_by(9, n => :digit(n + 1)) }
  }

  var found = List<Expression>()
  for x in every_expression(length - 1, size, has_size) {
    for operation in Unary.all { found.push(:unary(operation, x)) }
  }

  for own in 1..length - 1 {
    numbers = every_expression(length - 1 - own, size, has_size: false)
    for x in every_expression(own, size, has_size) {
      for n in numbers {
        for operation in Binary.all {
          found.extend([:binary(operation, x, n), :binary(operation, n, x)])
        }
      }
    }
  }

  found.filter(expression => is_in_range(expression, size))
}

fn is_in_range(expression: Expression, size: Fraction) -> Bool {
  if expression is :binary(:subtract, x, y)
      and true_value(x, size).low.compare(true_value(y, size).high) <= 0 {
    return false
  }

  value = Fraction { numerator: true_value(expression, size).low, denominator: one() }
  0.0010001 < value.to_float() < 999_999.9
}
