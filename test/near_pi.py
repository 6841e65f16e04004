#!/usr/bin/env python3
"""Checks that the built program, $PROGRAM, is quick for a size that's nearly made from pi.

It counts time on the processor, against an ordinary search on this machine, so load can't fail it.
"""
import math
import random
from decimal import Decimal

from program import longest_search_seconds, run
from readings import PI, shortest


def check_quick(size, tolerance, limit, allowed):
    run(size, tolerance, "--limit", limit, most_seconds=allowed)


def check_any_size(rng, allowed):
    """The default limit is quick, and so is the largest if the formula is a short one."""
    digit = rng.randint(2, 9)
    exact = rng.choice([PI, PI.sqrt(), PI * PI, PI * digit, PI + digit, digit / PI])
    places = rng.randint(8, 22)
    size, tolerance = round(exact, places), Decimal(10) ** -rng.randint(places + 2, places + 10)
    check_quick(size, tolerance, 9, allowed)
    if (found := shortest(size, tolerance, 9)) and found.length <= 16:
        check_quick(size, tolerance, 11, allowed)


if __name__ == "__main__":
    allowed = math.ceil(4 * longest_search_seconds())

    check_quick("3.141592653589793", "0", 11, allowed)
    check_quick("3.141592653589793", "1e-30", 9, allowed)
    check_quick("3.14159265359", "1e-16", 11, allowed)

    # Some thousands of pairs nearly meet, which is too few to need the longest levels whole.
    check_quick("3.1415926", "1e-15", 11, 3 * allowed)

    draws = random.Random(1)
    for _ in range(12):
        check_any_size(draws, allowed)
