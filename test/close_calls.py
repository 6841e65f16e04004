#!/usr/bin/env python3
"""Checks the built program, $PROGRAM, against a search to 60 digits, where floats can't judge it.

Its sizes are a hair from a simple number, so that many different values share their first digits.
"""
import random
from decimal import Decimal

from many_digits import smallest_gap
from readings import NUDGE, SLACK, evaluate, shortest
from sizes import nearly_simple

ROUNDING = Decimal("1e-14")


def check_every_answer(size, limit):
    """Tries a tolerance just above and just below the smallest gap of each length."""
    gaps = {n: smallest_gap(Decimal(size), n, limit) for n in range(2, 2 * limit + 1)}
    edges = [gap for gap in gaps.values() if gap.is_finite()]
    for tolerance in (gap * (1 + nudge) for gap in edges for nudge in (NUDGE, -NUDGE)):
        length = min((n for n, gap in gaps.items() if gap <= tolerance), default=None)
        found = shortest(size, tolerance, limit)
        if found and 1 - ROUNDING < evaluate(found.formula.split(" = ")[0], size) < 1 - SLACK:
            # NOTES.md lets such a side count as 1, so the program may do better than this search.
            assert length is None or found.length <= length, (size, tolerance, limit, found)
            continue
        assert (found and found.length) == length, (size, tolerance, limit, length, found)
        assert not found or found.gap <= gaps[length] * (1 + NUDGE), (size, tolerance, found)


if __name__ == "__main__":
    draws = random.Random(1)
    for _ in range(30):
        check_every_answer(nearly_simple(draws), limit=draws.randint(4, 6))

    for shoe_size in ("7.000000000000001", "3.141592653589793"):
        check_every_answer(shoe_size, limit=7)
