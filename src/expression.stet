// The expressions that make up a formula's sides, and how they're written.

pub type Digit = Int where 1 <= it <= 9
pub type Unary = square | root

pub table Binary | sign: Str | precedence: Int {
  add            | "+"       | 1
  subtract       | "-"       | 1
  multiply       | "*"       | 2
  divide         | "/"       | 2
}

pub type Expression =
  | size
  | pi
  | digit(Digit)
  | unary(Unary, Expression)
  | binary(Binary, Expression, Expression)

const square_precedence = 3
const atom_precedence = 4

// Counts the symbols. Each number, name and operation is one, and parentheses are free.
pub fn Expression.length(self) -> Int {
  claim result == @symbols()

  match self {
    :size | :pi | :digit(_) => 1
    :unary(_, operand) => 1 + operand.length()
    :binary(_, left, right) => 1 + left.length() + right.length()
  }
}

pub spec fn Expression.symbols(self) -> Int {
  match self {
    :unary(_, operand) => 1 + operand.symbols()
    :binary(_, left, right) => 1 + left.symbols() + right.symbols()
    else => 1
  }
}

pub spec fn Expression.mentions(self, name: Expression) -> Int {
  match self {
    :unary(_, operand) => operand.mentions(name)
    :binary(_, left, right) => left.mentions(name) + right.mentions(name)
    else => Int(self == name)
  }
}

// Writes the expression as a calculator would read it, with no more parentheses than it takes to
// keep the order of its operations. If there's a number, it's written in place of the size.
pub fn Expression.written(self, number: Str? = none) -> Text {
  match self {
    :size => number else "size"
    :pi => "pi"
    :digit(digit) => "{digit}"
    :unary(:square, operand) => "{operand.written_above(square_precedence, number)}^2"
    :unary(:root, operand) => "sqrt({operand.written(number)})"
    :binary(operation, left, right) => {
      first = left.written_above(operation.precedence - 1, number)
      "{first} {operation.sign} {right.written_above(operation.precedence, number)}"
    }
  }
}

// Adds parentheses unless the expression binds more tightly than `precedence`.
fn Expression.written_above(self, precedence: Int, number: Str?) -> Text {
  own = match self {
    :size | :pi | :digit(_) | :unary(:root, _) => atom_precedence
    :unary(:square, _) => square_precedence
    :binary(operation, _, _) => operation.precedence
  }

  if own > precedence { @written(number) } else { "({@written(number)})" }
}
