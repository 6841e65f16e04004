import ./enclosure { Enclosure }
import ./expression { Digit, Expression }
import ./reader { read_expression }
import ./truth { NearlySimple, Thousandths, bits, fraction, one, true_value }

// Each of these takes an expression to a longer one.
type Move = unary(Unary) | after(Binary, Number) | before(Binary, Number)

// A digit that's squared a few times, and perhaps rooted. A large one makes sums that cancel.
data Number { digit: Digit, squares: (Bool, Bool, Bool), has_root: Bool }

fn Number.expression(self) -> Expression {
  var number = Expression.digit(@digit)
  for is_squared in [@squares.0, @squares.1, @squares.2] {
    if is_squared { number = :unary(:square, number) }
  }

  if @has_root { :unary(:root, number) } else { number }
}

fn evaluate(expression: Expression, size: Fraction) -> Precise? {
  value = match expression {
    :size => Precise.of(size)
    :pi => Precise.pi()
    :digit(digit) => Precise.near(F64(digit))
    :unary(operation, x) => (try evaluate(x, size)).apply(operation)
    :binary(operation, x, y) => (try evaluate(x, size)).combine(operation, try evaluate(y, size))
  }

  if value.estimate.is_usable() { value } else { none }
}

fn place_of(text: Str, size: Str) -> Place {
  value = evaluate(read_expression(text), fraction(size)) else panic("it isn't usable")
  value.place()
}

fn Place.overlaps(self, other: Place) -> Bool { @low <= other.high and other.low <= @high }

fn units(value: F64) -> Integer {
  Integer.from_float(value.ldexp(bits)) else panic("it isn't finite")
}

// It asks for a quarter of the error that's allowed.
fn expect_near(value: Precise, truth: Enclosure) {
  error = units(value.estimate.low).add(units(value.offset)).sub(truth.low.to_integer()).abs()
  allowed = (value.estimate.high - value.estimate.low).ldexp(-offset_bits)
  expect error.compare(units(allowed / 4.0)) <= 0
}

// It skips the moves whose results aren't usable.
fn expect_near_after(moves: [Move], size: Fraction) {
  var expression = Expression.size
  expect_near(Precise.of(size), true_value(expression, size))
  for move in moves {
    longer: Expression = match move {
      :unary(operation) => :unary(operation, expression)
      :after(operation, number) => :binary(operation, expression, number.expression())
      :before(operation, number) => :binary(operation, number.expression(), expression)
    }

    value = evaluate(longer, size) else continue
    expression = longer
    expect_near(value, true_value(expression, size))
  }
}

test "an offset is within its error of the truth" (size: Thousandths, moves: [Move; 10]) {
  expect_near_after(moves, fraction("{size}e-3"))
}

test "so it is for a size with many digits" (size: NearlySimple, moves: [Move; 10]) {
  expect_near_after(moves, fraction(size.written()))
}

test "so it is when a difference cancels most of its digits" (moves: [Move; 6]) {
  cancel = Move.after(:subtract, Number { digit: 5, squares: (true, true, true), has_root: false })
  expect_near_after([cancel] + moves, fraction("390625.0123456789012345678901234567890123"))
}

// Whether it's far at a tolerance of exactly the gap, and at one that's just under it.
fn far_at_edge(a: Expression, b: Expression, size: Fraction) -> (Bool, Bool) {
  (some(x), some(y)) = (evaluate(a, size), evaluate(b, size)) else panic("it isn't usable")
  gap = true_value(a, size).distance(true_value(b, size))
  tolerance = Fraction { numerator: gap.high, denominator: one() }.to_float()
  (x.is_far_from(y, tolerance), x.is_far_from(y, tolerance * (1.0 - 1e-14) - 1e-23))
}

test "two values are far apart only if their gap is over the tolerance" (size: NearlySimple) {
  (a, b) = each(
    ("size", "size + 7"),
    ("size", "size + (9^2)^2 - (9^2)^2"),
    ("size + 1", "size * 2"),
    ("sqrt(size)", "size^2"),
    ("size / 3", "1 / size"),
  )

  expect far_at_edge(read_expression(a), read_expression(b), fraction(size.written()))
    == (false, true)
}

test "pi is within its error" { expect_near(Precise.pi(), Enclosure.pi(one())) }

test "two ways to write a value have places that overlap, even at a power of two" {
  (a, b) = each(
    ("(size + 1) * 2", "size * 2 + 2"),
    ("size", "size + (9^2)^2 - (9^2)^2"),
    ("sqrt(size * 2)", "sqrt(size) * sqrt(2)"),
    ("1 / 3 * 3", "sqrt(7)^2 - 6"),
    ("pi / 7 * 7", "pi"),
  )

  size = each("1", "2", "0.1", "42.666666666666664")
  expect place_of(a, size).overlaps(place_of(b, size))
}

test "values that agree to 27 digits have places in their own order" {
  zeros = "0".repeat(each(0..26))
  expect place_of("size + 7", "7.{zeros}1").high < place_of("size * 2", "7.{zeros}1").low
  expect place_of("1 / size", "1.{zeros}1").high < place_of("size", "1.{zeros}1").low
}
