"""Searches every expression to 60 digits, for scripts that floats are too coarse to judge."""
import bisect
import functools
from decimal import Decimal

from readings import PI, SLACK


@functools.cache
def values(name, length):
    """The values of the expressions of this length that use `name` once, or only digits if None."""
    if length == 1:
        return set(map(Decimal, range(1, 10))) if name is None else {name}
    found = {y for x in values(name, length - 1) for y in (x * x, x.sqrt())}
    for own in range(1, length - 1):
        for n in values(None, length - 1 - own):
            for x in values(name, own):
                found.update((x + n, x - n, n - x, x * n, x / n, n / x))
    return {x for x in found if Decimal("0.001") - SLACK <= x <= 1_000_000 + SLACK}


@functools.cache
def sides(name, length):
    return sorted(x for x in values(name, length) if x >= 1 - SLACK)


def smallest_gap(size, length, limit):
    gap = Decimal("Infinity")
    for left_length in range(max(1, length - limit), min(limit, length - 1) + 1):
        rights = sides(PI, length - left_length)
        for left in sides(size, left_length):
            at = bisect.bisect(rights, left)
            for right in rights[max(at - 1, 0) : at + 1]:
                gap = min(gap, abs(left - right))
    return gap
