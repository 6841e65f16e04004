"""Reads the formulas that the program prints, and works them out afresh to 60 digits."""
import collections
import re
from decimal import Decimal, getcontext

from program import run

getcontext().prec = 60
PI = Decimal("3.14159265358979323846264338327950288419716939937510582097494459")

# A tolerance that's off a gap by this share of it is the same float as the gap.
HAIR = Decimal("1e-25")

Reading = collections.namedtuple("Reading", "length gap formula")


def evaluate(side, size, number=Decimal):
    code = re.sub(r"\d", r"number(\g<0>)", side.replace("^2", "@")).replace("@", "**2")
    names = {"number": number, "sqrt": number.sqrt, "size": number(size), "pi": number(PI)}
    return eval(code, names)


def shortest(size, tolerance, limit):
    """Returns the formula, once it's been worked out afresh and seen to hold, or else None."""
    case = size, tolerance, limit
    result = run(size, tolerance, "--limit", limit)
    formula = result.lines[0]
    if formula.startswith("No formula"):
        return None
    assert re.findall("size|=|pi", formula) == ["size", "=", "pi"], (case, formula)
    left, right = formula.split(" = ")
    gap = abs(evaluate(left, size) - evaluate(right, size))
    assert gap <= Decimal(tolerance), (case, formula, gap)
    lengths = [len(re.findall(r"sqrt|size|pi|\^2|[-+*/\d]", side)) for side in (left, right)]
    assert max(lengths) <= limit, (case, formula)
    return Reading(sum(lengths), gap, formula)
