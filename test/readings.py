"""Runs the built program, $PROGRAM, and works out what it prints afresh, to 60 digits."""
import collections
import os
import re
import subprocess
from decimal import Decimal, getcontext

getcontext().prec = 60
PI = Decimal("3.14159265358979323846264338327950288419716939937510582097494459")

# A tolerance that's off a gap by this share of it is the same float as the gap.
HAIR = Decimal("1e-25")

Reading = collections.namedtuple("Reading", "length gap formula")


def evaluate(side, size, number=Decimal):
    code = re.sub(r"\d", r"number(\g<0>)", side.replace("^2", "@")).replace("@", "**2")
    names = {"number": number, "sqrt": number.sqrt, "size": number(size), "pi": number(PI)}
    return eval(code, names)


def run(size, tolerance, limit):
    """Returns the formula, once it's been worked out afresh and seen to hold, or else None."""
    command = [os.environ["PROGRAM"], str(size), str(tolerance), "--limit", str(limit)]
    result = subprocess.run(command, capture_output=True, text=True)
    if result.returncode == 1 and result.stdout.startswith("No formula"):
        return None
    assert result.returncode == 0, (command, result)
    formula = result.stdout.splitlines()[0]
    assert re.findall("size|=|pi", formula) == ["size", "=", "pi"], (command, formula)
    left, right = formula.split(" = ")
    gap = abs(evaluate(left, size) - evaluate(right, size))
    assert gap <= Decimal(tolerance), (command, formula, gap)
    lengths = [len(re.findall(r"sqrt|size|pi|\^2|[-+*/\d]", side)) for side in (left, right)]
    assert max(lengths) <= limit, (command, formula)
    return Reading(sum(lengths), gap, formula)
