"""Reads the formulas that the program prints, and works them out afresh to 60 digits."""
import collections
import re
from decimal import ROUND_CEILING, Context, Decimal, getcontext

from program import run

getcontext().prec = 60
PI = Decimal("3.14159265358979323846264338327950288419716939937510582097494459")

# A tolerance that's off a gap by this share of it is the same float as the gap.
HAIR = Decimal("1e-25")

# Gaps that agree to within a float tie, so a tolerance is moved by a little more than that.
NUDGE = Decimal("1e-15")

# Every part of a formula has to be in this range. The slack allows for rounding to 60 digits.
SMALLEST, LARGEST = Decimal("0.001"), Decimal(1_000_000)
SLACK = Decimal("1e-50")

Reading = collections.namedtuple("Reading", "length gap formula")


class Kept:
    """A value that raises ArithmeticError if the rules would discard it."""

    def __init__(self, value):
        self.value = Decimal(value)
        if not SMALLEST * (1 - SLACK) <= self.value <= LARGEST * (1 + SLACK):
            raise ArithmeticError

    def __add__(self, other): return Kept(self.value + other.value)
    def __sub__(self, other): return Kept(self.value - other.value)
    def __mul__(self, other): return Kept(self.value * other.value)
    def __truediv__(self, other): return Kept(self.value / other.value)
    def __pow__(self, power): return Kept(self.value**power)
    def sqrt(self): return Kept(self.value.sqrt())


def evaluate(side, size, number=Decimal):
    code = re.sub(r"\d", r"number(\g<0>)", side.replace("^2", "@")).replace("@", "**2")
    names = {"number": number, "sqrt": number.sqrt, "size": number(size), "pi": number(PI)}
    return eval(code, names)


def rounded_up(gap, digits):
    return Context(digits, ROUND_CEILING).plus(gap)


def long_pi():
    """Works pi out to the context's digits, by the method of Gauss and Legendre."""
    a, b, t = Decimal(1), Decimal("0.5").sqrt(), Decimal("0.25")
    for n in range(getcontext().prec.bit_length()):
        a, b, t = (a + b) / 2, (a * b).sqrt(), t - 2**n * ((a - b) / 2) ** 2
    return (a + b) ** 2 / (4 * t)


def shortest(size, tolerance, limit):
    """Returns the formula, once it's been worked out afresh and seen to hold, or else None."""
    case = size, tolerance, limit
    result = run(size, tolerance, "--limit", limit)
    formula = result.lines[0]
    if formula.startswith("No formula"):
        return None
    assert re.findall("size|=|pi", formula) == ["size", "=", "pi"], (case, formula)
    left, right = formula.split(" = ")
    gap = abs(evaluate(left, size) - evaluate(right, size))
    assert gap <= Decimal(tolerance), (case, formula, gap)
    lengths = [len(re.findall(r"sqrt|size|pi|\^2|[-+*/\d]", side)) for side in (left, right)]
    assert max(lengths) <= limit, (case, formula)
    return Reading(sum(lengths), gap, formula)
