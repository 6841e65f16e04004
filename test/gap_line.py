#!/usr/bin/env python3
"""Checks the gap line of the built program, $PROGRAM, by NOTES.md's rules and to 60 digits."""
import itertools
import random
import re
from decimal import Decimal

from program import run
from readings import PI, evaluate, rounded_up
from rungs import ladder
from sizes import drawn_label, nearly_simple

GAP = re.compile(r"  gap     (\d\.\d{2,}e[-+]\d{2,})")


def check_gap(size, tolerance, limit):
    """It's rounded up to the fewest digits that are within the tolerance, and it leads back."""
    case = str(size), str(tolerance), limit
    result = run(size, tolerance, "-l", limit)
    if result.code == 1:
        return
    lines = result.lines
    left, right = (evaluate(side, size) for side in lines[0].split(" = "))
    gap = abs(left - right)
    digits = next(n for n in itertools.count(3) if rounded_up(gap, n) <= tolerance)
    assert (shown := GAP.fullmatch(lines[5])), (case, lines[5])
    figure = Decimal(shown[1])
    assert figure.as_tuple() == rounded_up(gap, digits).as_tuple(), (case, lines[5], gap)
    assert run(size, shown[1], "-l", limit) == result, (case, lines[5])
    assert run(size, tolerance, "-l", limit, "--fill").lines[1:] == lines[1:], case


def drawn_size(rng):
    any_size = Decimal(f"{10 ** rng.uniform(-3, 6):.6e}")
    shoe_size = Decimal(rng.randint(2, 100)) / 2

    # Its first gap is a hair from a figure that has few digits, such as 1.00e+01 or 5.00e-01.
    near_figure = round(PI + Decimal(rng.choice(["10", "1", "0.5", "0.001"])), rng.randint(4, 20))
    return rng.choice([any_size, shoe_size, drawn_label(rng), nearly_simple(rng), near_figure])


def check_drawn_gaps(rng):
    for _ in range(150):
        size, limit = drawn_size(rng), rng.randint(3, 8)
        gap = rng.choice(ladder(size, limit)).gap
        check_gap(size, Decimal(10) ** rng.randint(-9, 6), limit)
        check_gap(size, rounded_up(gap, rng.randint(1, 25)), limit)
        check_gap(size, gap * (1 + Decimal(10) ** -rng.randint(1, 25)), limit)
        check_gap(size, gap * (1 - Decimal(10) ** -rng.randint(1, 25)), limit)


if __name__ == "__main__":
    check_drawn_gaps(random.Random(1))
