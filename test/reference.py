#!/usr/bin/env python3
"""Checks the built program, $PROGRAM, against a reference that shares nothing with it."""
import bisect
import functools
import math

from readings import HAIR, shortest

SLACK = 1e-11


@functools.cache
def values(name, length):
    """The values of the expressions of this length that use `name` once, or only digits if None."""
    if length == 1:
        return set(range(1, 10)) if name is None else {name}
    found = {y for x in values(name, length - 1) for y in (x * x, math.sqrt(x))}
    for own in range(1, length - 1):
        for n in values(None, length - 1 - own):
            for x in values(name, own):
                found.update((x + n, x - n, n - x, x * n, x / n, n / x))
    return {x for x in found if 0.001 * (1 - SLACK) <= x <= 1e6 * (1 + SLACK)}


@functools.cache
def sides(name, length):
    return sorted(x for x in values(name, length) if x >= 1 - SLACK)


def smallest_gap(size, length, limit):
    gap = math.inf
    for left_length in range(max(1, length - limit), min(limit, length - 1) + 1):
        rights = sides(math.pi, length - left_length)
        for left in sides(size, left_length):
            at = bisect.bisect(rights, left)
            for right in rights[max(at - 1, 0) : at + 1]:
                gap = min(gap, abs(left - right))
    return gap


def check_every_record(size, limit):
    """Tries a tolerance just above and just below each gap that beats all shorter formulas'."""
    records = []
    for length in range(2, 2 * limit + 1):
        gap = smallest_gap(float(size), length, limit)
        if gap < (records[-1][1] * 0.99 if records else math.inf):
            records.append((length, gap))
    for at, (length, gap) in enumerate(records):
        found = shortest(size, repr(gap * 1.001), limit)
        assert found and found[0] == length, (size, length, gap, found)
        assert math.isclose(found[1], gap, rel_tol=1e-4), (size, length, gap, found)
        longer = shortest(size, repr(gap * 0.999), limit)
        expected = records[at + 1][0] if at + 1 < len(records) else None
        assert (longer and longer[0]) == expected, (size, expected, longer)


def check_every_edge(size, limit):
    """Tries a tolerance a hair above and a hair below the gap of every answer that the size has."""
    gaps = {n: smallest_gap(float(size), n, limit) for n in range(2, 2 * limit + 1)}
    tolerance = 10**7
    while found := shortest(size, tolerance, limit):
        assert abs(gaps[found.length] - float(found.gap)) <= noise(found.gap), (size, found)
        shorter = [gaps[n] for n in range(2, found.length)]
        assert all(gap > float(tolerance) - noise(gap) for gap in shorter), (size, found)
        assert shortest(size, found.gap * (1 + HAIR), limit) == found, (size, found)
        tolerance = found.gap * (1 - HAIR)
    assert all(gap > float(tolerance) - noise(gap) for gap in gaps.values()), (size, tolerance)


def noise(gap):
    """How far one of the reference's gaps may be from the truth."""
    return 1e-14 + float(gap) * 1e-4


if __name__ == "__main__":
    for shoe_size in ("42", "9.5", "7", "10.3"):
        check_every_record(shoe_size, limit=7)

    check_every_edge("42", limit=8)

    # These tables are too large for the reference, but the formulas can still be worked out.
    assert shortest("38.5", "1e-11", 9)
    assert shortest("44", "1e-13", 10)
    assert shortest("3.141592653589793", "1e-18", 9)
