#!/usr/bin/env python3
"""Checks the built program, $PROGRAM, against a search to 60 digits, where floats can't judge it.

Its sizes are a hair from a simple number, so that many different values share their first digits.
"""
import bisect
import functools
import random
from decimal import Decimal

from readings import PI, evaluate, shortest

# Gaps that agree to within a float tie, so a tolerance is moved by a little more than that.
NUDGE = Decimal("1e-15")
SLACK = Decimal("1e-50")
ROUNDING = Decimal("1e-14")


@functools.cache
def values(name, length):
    """The values of the expressions of this length that use `name` once, or only digits if None."""
    if length == 1:
        return set(map(Decimal, range(1, 10))) if name is None else {name}
    found = {y for x in values(name, length - 1) for y in (x * x, x.sqrt())}
    for own in range(1, length - 1):
        for n in values(None, length - 1 - own):
            for x in values(name, own):
                found.update((x + n, x - n, n - x, x * n, x / n, n / x))
    return {x for x in found if Decimal("0.001") - SLACK <= x <= 1_000_000 + SLACK}


@functools.cache
def sides(name, length):
    return sorted(x for x in values(name, length) if x >= 1 - SLACK)


def smallest_gap(size, length, limit):
    gap = Decimal("Infinity")
    for left_length in range(max(1, length - limit), min(limit, length - 1) + 1):
        rights = sides(PI, length - left_length)
        for left in sides(size, left_length):
            at = bisect.bisect(rights, left)
            for right in rights[max(at - 1, 0) : at + 1]:
                gap = min(gap, abs(left - right))
    return gap


def check_every_answer(size, limit):
    """Tries a tolerance just above and just below the smallest gap of each length."""
    gaps = {n: smallest_gap(Decimal(size), n, limit) for n in range(2, 2 * limit + 1)}
    edges = [gap for gap in gaps.values() if gap.is_finite()]
    for tolerance in (gap * (1 + nudge) for gap in edges for nudge in (NUDGE, -NUDGE)):
        length = min((n for n, gap in gaps.items() if gap <= tolerance), default=None)
        found = shortest(size, tolerance, limit)
        if found and 1 - ROUNDING < evaluate(found.formula.split(" = ")[0], size) < 1 - SLACK:
            # NOTES.md lets such a side count as 1, so the program may do better than this search.
            assert length is None or found.length <= length, (size, tolerance, limit, found)
            continue
        assert (found and found.length) == length, (size, tolerance, limit, length, found)
        assert not found or found.gap <= gaps[length] * (1 + NUDGE), (size, tolerance, found)


def nearly_simple(rng):
    simple = rng.choice([Decimal(rng.randint(6, 60)) / 6, Decimal(rng.randint(1, 9)).sqrt()])
    return simple + rng.choice([1, -1]) * Decimal(rng.randint(1, 9)).scaleb(-rng.randint(15, 18))


if __name__ == "__main__":
    draws = random.Random(1)
    for _ in range(30):
        check_every_answer(nearly_simple(draws), limit=draws.randint(4, 6))

    for shoe_size in ("7.000000000000001", "3.141592653589793"):
        check_every_answer(shoe_size, limit=7)
