#!/usr/bin/env python3
"""Checks the ladders of the built program, $PROGRAM, by README.md's rules and to 60 digits."""
import random
from decimal import Decimal, localcontext

from program import longest_search_seconds, run, seconds_so_far
from readings import NUDGE, SMALLEST, long_pi, rounded_up, shortest
from rungs import check_figures, check_marks, check_none_missing, ladder
from sizes import nearly_simple


def check_drawn_ladders(rng):
    for _ in range(60):
        any_size = Decimal(f"{10 ** rng.uniform(-3, 6):.3e}")
        size = rng.choice([Decimal(rng.randint(2, 100)) / 2, any_size])

        # Such a step puts the smaller neighbor where it, or a part of the formula, is discarded.
        near_size = max(size - Decimal(rng.choice(["0", "0.001", "0.9", "1", "4"])), SMALLEST)
        step, limit = rng.choice(["0.5", "0.001", "5", near_size]), rng.randint(3, 6)
        rungs = ladder(size, limit, step)
        check_figures(size, limit, rungs)
        check_marks(size, step, rungs)
        check_none_missing(size, limit, rungs)

    for _ in range(30):
        size, limit = nearly_simple(rng), rng.randint(3, 6)
        rungs = ladder(size, limit)
        check_figures(size, limit, rungs)
        check_none_missing(size, limit, rungs)


def check_long_ladder(size, limit):
    """It's too long for the reference, so single searches say that no rung is missing."""
    rungs = ladder(size, limit)
    check_figures(size, limit, rungs)
    check_marks(size, "0.5", rungs)
    for rung, below in zip(rungs, [*rungs[1:], None]):
        found = shortest(size, rung.gap * (1 - NUDGE), limit)
        assert (found and found.formula) == (below and below.formula), (size, limit, rung, found)


def check_threads(size, limit):
    first, *others = (run(size, "--ladder", "--limit", limit, cores=n) for n in (1, 2, 3, 8))
    assert first.code == 0 and first.lines[0].startswith("length"), (size, limit)
    assert all(other == first for other in others), (size, limit)


def check_speed():
    """On the processor, the longest ladder costs only a few single searches."""
    search = longest_search_seconds()
    before = seconds_so_far()
    assert ladder("42", 11)[-1].length == 22
    assert seconds_so_far() - before < 5 * search


def check_thousands_of_digits():
    """The figure for pi to 10,050 digits has an exponent that's usually too low for a tolerance."""
    with localcontext(prec=10_100):
        pi = long_pi()
        size = round(pi, 10_050)
        figure = f"{rounded_up(abs(size - pi), 3):e}"
    assert run(size, "--ladder").lines[1:] == [f"     2  {figure}  size = pi"]
    assert run(size, figure).lines[0] == "size = pi"
    assert f"  gap     {figure}" in run(size, 1).lines


if __name__ == "__main__":
    check_drawn_ladders(random.Random(1))
    for shoe_size, most_symbols in ("42", 9), ("9.5", 9), ("22", 8), ("3.1416", 9), ("38.5", 10):
        check_long_ladder(shoe_size, most_symbols)

    check_threads("42", 9)
    check_threads("7.000000000000001", 10)
    check_speed()
    check_thousands_of_digits()
