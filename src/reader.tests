// Reads an expression back from its text, by the usual rules of precedence. It lets tests write
// expressions as text, and work out afresh what the command printed.
import ./expression { Digit, Expression }

type Reader { rest: Str }

pub fn read_expression(text: Str) -> Expression {
  var reader = Reader { rest: text }
  whole = reader.sum()
  if not reader.rest.is_empty() { panic("there's text after the expression") }
  whole
}

fn Reader.eat(edit self, token: Str) -> Bool {
  @rest = @rest.strip_prefix(token) else return false
  true
}

fn Reader.sum(edit self) -> Expression {
  var sum = @product()
  loop {
    if @eat(" + ") {
      sum = :binary(:add, sum, @product())
    } else if @eat(" - ") {
      sum = :binary(:subtract, sum, @product())
    } else {
      return sum
    }
  }
}

fn Reader.product(edit self) -> Expression {
  var product = @power()
  loop {
    if @eat(" * ") {
      product = :binary(:multiply, product, @power())
    } else if @eat(" / ") {
      product = :binary(:divide, product, @power())
    } else {
      return product
    }
  }
}

// It doesn't read x^2^2, which calculators disagree about.
fn Reader.power(edit self) -> Expression {
  base = @atom()
  if @eat("^2") { :unary(:square, base) } else { base }
}

fn Reader.atom(edit self) -> Expression {
  if @eat("size") { return :size }
  if @eat("pi") { return :pi }
  if @eat("sqrt(") { return :unary(:root, @enclosed()) }
  if @eat("(") { return @enclosed() }
  for digit in 1..=9 {
    if @eat("{digit}") { return :digit(Digit(digit)) }
  }

  panic("expected a number, a name or a parenthesis")
}

fn Reader.enclosed(edit self) -> Expression {
  inside = @sum()
  if not @eat(")") { panic("expected a closing parenthesis") }
  inside
}
