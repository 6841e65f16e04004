// Interval arithmetic at any precision. A positive real number is held between two whole numbers
// of a small unit, and each operation rounds outward. `one` is how many units make 1.
//
// Each claim says that the result reaches from the least value that the operands allow to the
// greatest, so that the true value can't escape.
part proofs/enclosure

import big { Nat }
import ./expression { Binary, Unary }
import ./fraction { Fraction }
import ./meaning { Bounds, Ratio, Terms, series }

pub data Enclosure { low: Nat, high: Nat }

pub spec fn Enclosure.bounds(self, one: Nat) -> Bounds {
  in_units(@low.value(), @high.value(), one.value())
}

pub spec fn in_units(low: Int, high: Int, one: Int) -> Bounds {
  Bounds { low: Ratio { top: low, bottom: one }, high: Ratio { top: high, bottom: one } }
}

pub fn Enclosure.of(number: Fraction, one: Nat) -> Enclosure {
  claim result.low.value() * number.denominator.value() <= number.numerator.value() * one.value()
  claim result.high.value() * number.denominator.value() >= number.numerator.value() * one.value()

  units = number.numerator.mul(one)
  Enclosure {
    low: divide_down(units, number.denominator),
    high: divide_up(units, number.denominator),
  }
}

// Uses Machin's formula, pi = 16 arctan(1/5) - 4 arctan(1/239).
pub fn Enclosure.pi(one: Nat) -> Enclosure {
  proved require one.value() > 0
  claim result.bounds(one).hold_pi()

  (first, second) = (arctangent(16, 5, one), arctangent(4, 239, one))
  pi = first.subtract(second)
  prove pi.bounds(one).hold_binary(:subtract, first.bounds(one), second.bounds(one))
  pi
}

pub fn Enclosure.apply(self, operation: Unary, one: Nat) -> Enclosure {
  proved require one.value() > 0
  claim result.bounds(one).hold_unary(operation, @bounds(one))

  value = match operation {
    :square => @multiply(self, one)
    :root => @root(one)
  }

  proof compare_with_product(value.low.value(), @low.value(), @low.value(), one.value())
  proof compare_with_product(value.high.value(), @high.value(), @high.value(), one.value())
  proof compare_with_product(@low.value(), value.low.value(), value.low.value(), one.value())
  proof compare_with_product(@high.value(), value.high.value(), value.high.value(), one.value())
  value
}

pub fn Enclosure.combine(self, operation: Binary, other: Enclosure, one: Nat) -> Enclosure {
  proved require one.value() > 0
  claim result.bounds(one).hold_binary(operation, @bounds(one), other.bounds(one))

  value = match operation {
    :add => @add(other)
    :subtract => @subtract(other)
    :multiply => @multiply(other, one)
    :divide => @divide(other, one)
  }

  proof compare_with_product(value.low.value(), @low.value(), other.low.value(), one.value())
  proof compare_with_product(value.high.value(), @high.value(), other.high.value(), one.value())
  proof compare_with_quotient(value.low.value(), @low.value(), other.high.value(), one.value())
  proof compare_with_quotient(value.high.value(), @high.value(), other.low.value(), one.value())
  value
}

pub fn Enclosure.add(self, other: Enclosure) -> Enclosure {
  claim result.low.value() == @low.value() + other.low.value()
  claim result.high.value() == @high.value() + other.high.value()

  Enclosure { low: @low.add(other.low), high: @high.add(other.high) }
}

pub fn Enclosure.subtract(self, other: Enclosure) -> Enclosure {
  claim result.low.value() == @low.value() - other.high.value()
  claim result.high.value() == @high.value() - other.low.value()

  Enclosure {
    low: @low.checked_sub(other.high) else panic("a difference isn't positive"),
    high: @high.checked_sub(other.low) else panic("a difference isn't positive"),
  }
}

pub fn Enclosure.multiply(self, other: Enclosure, one: Nat) -> Enclosure {
  claim result.low.value() * one.value() <= @low.value() * other.low.value()
  claim result.high.value() * one.value() >= @high.value() * other.high.value()

  Enclosure {
    low: divide_down(@low.mul(other.low), one),
    high: divide_up(@high.mul(other.high), one),
  }
}

pub fn Enclosure.divide(self, other: Enclosure, one: Nat) -> Enclosure {
  claim other.low.value() > 0
  claim result.low.value() * other.high.value() <= @low.value() * one.value()
  claim result.high.value() * other.low.value() >= @high.value() * one.value()

  Enclosure {
    low: divide_down(@low.mul(one), other.high),
    high: divide_up(@high.mul(one), other.low),
  }
}

pub fn Enclosure.root(self, one: Nat) -> Enclosure {
  claim result.low.value() * result.low.value() <= @low.value() * one.value()
  claim result.high.value() * result.high.value() >= @high.value() * one.value()

  Enclosure { low: root_down(@low.mul(one)), high: root_up(@high.mul(one)) }
}

// Encloses the size of the difference, whichever of the two is larger.
pub fn Enclosure.distance(self, other: Enclosure) -> Enclosure {
  claim result.low.value()
    == max(0, max(@low.value() - other.high.value(), other.low.value() - @high.value()))
  claim result.high.value()
    == max(0, max(@high.value() - other.low.value(), other.high.value() - @low.value()))

  Enclosure {
    low: larger(excess(@low, other.high), excess(other.low, @high)),
    high: larger(excess(@high, other.low), excess(other.high, @low)),
  }
}

// Returns whether the number is at most `limit`, or none if that takes more precision to tell.
pub fn Enclosure.is_at_most(self, limit: Fraction, one: Nat) -> Bool? {
  spec allowed = limit.numerator.value() * one.value()
  claim (result == true) == (@high.value() * limit.denominator.value() <= allowed)
  claim if result == false { @low.value() * limit.denominator.value() > allowed }

  units = limit.numerator.mul(one)
  if @high.mul(limit.denominator).compare(units) <= 0 { return true }
  if @low.mul(limit.denominator).compare(units) > 0 { return false }
  none
}

// Returns the F64 that's nearest to the number, or none if that takes more precision to tell.
pub fn Enclosure.to_float(self, one: Nat) -> F64? {
  low = Fraction { numerator: @low, denominator: one }.to_float()
  high = Fraction { numerator: @high, denominator: one }.to_float()
  if low == high { low } else { none }
}

// Encloses scale * arctan(1/k) by the series 1/k - 1/3k^3 + 1/5k^5 and so on.
fn arctangent(scale: u64, k: u64, one: Nat) -> Enclosure {
  proved require k > 1 and one.value() > 0
  claim result.bounds(one).hold_arctangent(scale, k)

  var power = divide_down(one.mul(Nat.from_u64(scale)), Nat.from_u64(k)), terms = u64(0)
  var added = Nat.zero(), subtracted = Nat.zero()
  while not power.is_zero() {
    invariant is_quotient(power.value(), one.value() * scale, Int(k).power(2 * terms + 1))

    // The sum so far is off by at most a unit for each term.
    invariant is_within(
      added.value() - subtracted.value(),
      terms,
      one.value(),
      series(scale, k, terms),
    )

    spec before = power.value()
    term = divide_down(power, Nat.from_u64(2 * terms + 1))
    proof next_term(scale, k, terms, one.value(), added.value() - subtracted.value(), term.value())
    if terms % 2 == 0 { added = added.add(term) } else { subtracted = subtracted.add(term) }
    power = divide_down(power, Nat.from_u64(k * k))
    proof divided_twice(
      one.value() * scale,
      Int(k).power(2 * terms + 1),
      before,
      k * k,
      power.value(),
    )
    terms += 1
  }

  // Each term is off by less than a unit, and all those that were left out come to less than one.
  sum = excess(added, subtracted)
  error = Nat.from_u64(terms + 1)
  enclosure = Enclosure { low: excess(sum, error), high: sum.add(error) }
  proof last_term(
    scale,
    k,
    Terms { count: terms },
    one.value(),
    added.value() - subtracted.value(),
    enclosure.low.value(),
    enclosure.high.value(),
  )
  enclosure
}

pub fn divide_down(dividend: Nat, divisor: Nat) -> Nat {
  claim is_quotient(result.value(), dividend.value(), divisor.value())

  division = dividend.div_rem(divisor) else panic("a divisor isn't positive")
  division.quotient
}

pub fn divide_up(dividend: Nat, divisor: Nat) -> Nat {
  claim result.value() * divisor.value() >= dividend.value()

  division = dividend.div_rem(divisor) else panic("a divisor isn't positive")
  if division.remainder.is_zero() { return division.quotient }
  division.quotient.add(Nat.from_u64(1))
}

// The library's square root isn't proved, so these two take it as a first guess.
fn root_down(number: Nat) -> Nat {
  claim result.value() * result.value() <= number.value()

  var root = number.sqrt()
  while root.mul(root).compare(number) > 0 { root = excess(root, Nat.from_u64(1)) }
  root
}

fn root_up(number: Nat) -> Nat {
  claim result.value() * result.value() >= number.value()

  var root = number.sqrt().add(Nat.from_u64(1))
  while root.mul(root).compare(number) < 0 { root = root.add(Nat.from_u64(1)) }
  root
}

// Returns how far `a` is above `b`, which is zero if it isn't above.
fn excess(a: Nat, b: Nat) -> Nat { a.checked_sub(b) else Nat.zero() }

fn larger(a: Nat, b: Nat) -> Nat {
  if a.compare(b) >= 0 { a } else { b }
}
