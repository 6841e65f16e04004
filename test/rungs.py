"""Reads a ladder that the program prints, and checks its rungs to 60 digits."""
import collections
import re
from decimal import Decimal

from many_digits import smallest_gap
from program import run
from readings import SLACK, Kept, evaluate, rounded_up, shortest

LINE = re.compile(r"([ \d]{6})  (\d\.\d{2,}e[-+]\d{2,})  (.+? = .+?)(  \(shared\))?")

Rung = collections.namedtuple("Rung", "length figure formula is_shared gap")


def ladder(size, limit, step="0.5"):
    heading, *lines = run(size, "--ladder", "--limit", limit, "--step", step, cores=4).lines
    assert heading == "length  within    formula", (size, limit, heading)
    rungs = []
    for line in lines:
        length, figure, formula, mark = LINE.fullmatch(line).groups()
        left, right = (evaluate(side, size) for side in formula.split(" = "))
        rungs.append(Rung(int(length), figure, formula, bool(mark), abs(left - right)))
    return rungs


def fits(rung, size):
    left, right = rung.formula.split(" = ")
    try:
        value = evaluate(left, size, number=Kept).value
    except ArithmeticError:
        return False
    return value >= 1 - SLACK and abs(value - evaluate(right, size)) <= Decimal(rung.figure)


def check_figures(size, limit, rungs):
    """Each is rounded up to the fewest digits that lead back to its rung."""
    for above, rung in zip([None, *rungs], rungs):
        digits = len(rung.figure.split("e")[0]) - 1
        figures = [rounded_up(rung.gap, n) for n in range(3, digits + 1)]
        assert Decimal(rung.figure) == figures[-1], (size, limit, rung)
        assert not above or figures[-1] < above.gap, (size, limit, rung)
        for fewer in figures[:-1]:
            is_too_wide = fewer >= above.gap or shortest(size, fewer, limit).length < rung.length
            assert is_too_wide, (size, rung)
        found = shortest(size, rung.figure, limit)
        assert (found.length, found.formula) == (rung.length, rung.formula), (size, limit, rung)


def check_marks(size, step, rungs):
    for rung in rungs:
        is_shared = any(fits(rung, Decimal(size) + sign * Decimal(step)) for sign in (-1, 1))
        assert rung.is_shared == is_shared, (size, step, rung)


def check_none_missing(size, limit, rungs):
    """Compares them with a search of every expression."""
    for above, rung in zip(rungs, rungs[1:]):
        assert above.length < rung.length and float(rung.gap) < float(above.gap), (size, rung)
    for length in range(2, 2 * limit + 1):
        last_gap = min((r.gap for r in rungs if r.length <= length), default=Decimal("Infinity"))
        gap = smallest_gap(Decimal(size), length, limit)
        assert float(gap) >= float(last_gap), (size, limit, length, gap)
