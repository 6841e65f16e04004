#!/usr/bin/env python3
"""Checks the ladders of the built program, $PROGRAM, by README.md's rules and to 60 digits."""
import collections
import random
import re
from decimal import ROUND_CEILING, Context, Decimal, getcontext, localcontext

from many_digits import NUDGE, SLACK, nearly_simple, smallest_gap
from program import longest_search_seconds, run, seconds_so_far
from readings import evaluate, shortest

LINE = re.compile(r"([ \d]{6})  (\d\.\d{2,}e[-+]\d{2,})  (.+? = .+?)(  \(shared\))?")
SMALLEST, LARGEST = Decimal("0.001"), Decimal(1_000_000)

Rung = collections.namedtuple("Rung", "length figure formula is_shared gap")


def ladder(size, limit, step="0.5"):
    heading, *lines = run(size, "--ladder", "--limit", limit, "--step", step, cores=4).lines
    assert heading == "length  within    formula", (size, limit, heading)
    rungs = []
    for line in lines:
        length, figure, formula, mark = LINE.fullmatch(line).groups()
        left, right = (evaluate(side, size) for side in formula.split(" = "))
        rungs.append(Rung(int(length), figure, formula, bool(mark), abs(left - right)))
    return rungs


class Kept:
    """A value that raises ArithmeticError if the rules would discard it."""

    def __init__(self, value):
        self.value = Decimal(value)
        if not SMALLEST * (1 - SLACK) <= self.value <= LARGEST * (1 + SLACK):
            raise ArithmeticError

    def __add__(self, other): return Kept(self.value + other.value)
    def __sub__(self, other): return Kept(self.value - other.value)
    def __mul__(self, other): return Kept(self.value * other.value)
    def __truediv__(self, other): return Kept(self.value / other.value)
    def __pow__(self, power): return Kept(self.value**power)
    def sqrt(self): return Kept(self.value.sqrt())


def fits(rung, size):
    left, right = rung.formula.split(" = ")
    try:
        value = evaluate(left, size, number=Kept).value
    except ArithmeticError:
        return False
    return value >= 1 - SLACK and abs(value - evaluate(right, size)) <= Decimal(rung.figure)


def check_figures(size, limit, rungs):
    """Each is rounded up to the fewest digits that lead back to its rung."""
    for above, rung in zip([None, *rungs], rungs):
        digits = len(rung.figure.split("e")[0]) - 1
        figures = [Context(n, ROUND_CEILING).plus(rung.gap) for n in range(3, digits + 1)]
        assert Decimal(rung.figure) == figures[-1], (size, limit, rung)
        assert not above or figures[-1] < above.gap, (size, limit, rung)
        for fewer in figures[:-1]:
            is_too_wide = fewer >= above.gap or shortest(size, fewer, limit).length < rung.length
            assert is_too_wide, (size, rung)
        found = shortest(size, rung.figure, limit)
        assert (found.length, found.formula) == (rung.length, rung.formula), (size, limit, rung)


def check_marks(size, step, rungs):
    for rung in rungs:
        is_shared = any(fits(rung, Decimal(size) + sign * Decimal(step)) for sign in (-1, 1))
        assert rung.is_shared == is_shared, (size, step, rung)


def check_none_missing(size, limit, rungs):
    """Compares them with a search of every expression."""
    for above, rung in zip(rungs, rungs[1:]):
        assert above.length < rung.length and float(rung.gap) < float(above.gap), (size, rung)
    for length in range(2, 2 * limit + 1):
        last_gap = min((r.gap for r in rungs if r.length <= length), default=Decimal("Infinity"))
        gap = smallest_gap(Decimal(size), length, limit)
        assert float(gap) >= float(last_gap), (size, limit, length, gap)


def check_drawn_ladders(rng):
    for _ in range(60):
        any_size = Decimal(f"{10 ** rng.uniform(-3, 6):.3e}")
        size = rng.choice([Decimal(rng.randint(2, 100)) / 2, any_size])

        # Such a step puts the smaller neighbor where it, or a part of the formula, is discarded.
        near_size = max(size - Decimal(rng.choice(["0", "0.001", "0.9", "1", "4"])), SMALLEST)
        step, limit = rng.choice(["0.5", "0.001", "5", near_size]), rng.randint(3, 6)
        rungs = ladder(size, limit, step)
        check_figures(size, limit, rungs)
        check_marks(size, step, rungs)
        check_none_missing(size, limit, rungs)

    for _ in range(30):
        size, limit = nearly_simple(rng), rng.randint(3, 6)
        rungs = ladder(size, limit)
        check_figures(size, limit, rungs)
        check_none_missing(size, limit, rungs)


def check_long_ladder(size, limit):
    """It's too long for the reference, so single searches say that no rung is missing."""
    rungs = ladder(size, limit)
    check_figures(size, limit, rungs)
    check_marks(size, "0.5", rungs)
    for rung, below in zip(rungs, [*rungs[1:], None]):
        found = shortest(size, rung.gap * (1 - NUDGE), limit)
        assert (found and found.formula) == (below and below.formula), (size, limit, rung, found)


def check_threads(size, limit):
    first, *others = (run(size, "--ladder", "--limit", limit, cores=n) for n in (1, 2, 3, 8))
    assert first.code == 0 and first.lines[0].startswith("length"), (size, limit)
    assert all(other == first for other in others), (size, limit)


def check_speed():
    """On the processor, the longest ladder costs only a few single searches."""
    search = longest_search_seconds()
    before = seconds_so_far()
    assert ladder("42", 11)[-1].length == 22
    assert seconds_so_far() - before < 5 * search


def long_pi():
    """Works pi out to the context's digits, by the method of Gauss and Legendre."""
    a, b, t = Decimal(1), Decimal("0.5").sqrt(), Decimal("0.25")
    for n in range(getcontext().prec.bit_length()):
        a, b, t = (a + b) / 2, (a * b).sqrt(), t - 2**n * ((a - b) / 2) ** 2
    return (a + b) ** 2 / (4 * t)


def check_thousands_of_digits():
    """The figure for pi to 10,050 digits has an exponent that's usually too low for a tolerance."""
    with localcontext(prec=10_100):
        pi = long_pi()
        size = round(pi, 10_050)
        figure = f"{Context(3, ROUND_CEILING).plus(abs(size - pi)):e}"
    assert run(size, "--ladder").lines[1:] == [f"     2  {figure}  size = pi"]
    assert run(size, figure).lines[0] == "size = pi"
    assert f"  gap     {figure}" in run(size, 1).lines


if __name__ == "__main__":
    check_drawn_ladders(random.Random(1))
    for shoe_size, most_symbols in ("42", 9), ("9.5", 9), ("22", 8), ("3.1416", 9), ("38.5", 10):
        check_long_ladder(shoe_size, most_symbols)

    check_threads("42", 9)
    check_threads("7.000000000000001", 10)
    check_speed()
    check_thousands_of_digits()
