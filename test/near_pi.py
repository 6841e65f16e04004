#!/usr/bin/env python3
"""Checks that the built program, $PROGRAM, is quick for a size that's nearly made from pi.

It counts time on the processor, against an ordinary search on this machine, so load can't fail it.
"""
import math
import os
import random
import resource
import subprocess
from decimal import Decimal

from readings import PI, run


def seconds_taken(size, tolerance, limit, most):
    """Runs the program, and stops it if it takes more than `most` seconds."""
    command = [os.environ["PROGRAM"], str(size), str(tolerance), "--limit", str(limit)]
    before = seconds_so_far()
    result = subprocess.run(
        command,
        capture_output=True,
        preexec_fn=lambda: resource.setrlimit(resource.RLIMIT_CPU, (most, most)),
    )
    assert result.returncode in (0, 1), f"{command[1:]} failed, or took over {most} s: {result}"
    return seconds_so_far() - before


def seconds_so_far():
    times = os.times()
    return times.children_user + times.children_system


def check_any_size(rng, allowed):
    """The default limit is quick, and so is the largest if the formula is a short one."""
    digit = rng.randint(2, 9)
    exact = rng.choice([PI, PI.sqrt(), PI * PI, PI * digit, PI + digit, digit / PI])
    places = rng.randint(8, 22)
    size, tolerance = round(exact, places), Decimal(10) ** -rng.randint(places + 2, places + 10)
    seconds_taken(size, tolerance, 9, allowed)
    if (found := run(size, tolerance, 9)) and found.length <= 16:
        seconds_taken(size, tolerance, 11, allowed)


if __name__ == "__main__":
    allowed = math.ceil(4 * seconds_taken("42", "1e-17", 11, most=600))

    seconds_taken("3.141592653589793", "0", 11, allowed)
    seconds_taken("3.141592653589793", "1e-30", 9, allowed)
    seconds_taken("3.14159265359", "1e-16", 11, allowed)

    # Some thousands of pairs nearly meet, which is too few to need the longest levels whole.
    seconds_taken("3.1415926", "1e-15", 11, 3 * allowed)

    draws = random.Random(1)
    for _ in range(12):
        check_any_size(draws, allowed)
