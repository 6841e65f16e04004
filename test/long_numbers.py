#!/usr/bin/env python3
"""Checks that the built program, $PROGRAM, is quick for numbers that have 100,000 digits.

It counts time on the processor, against an ordinary search on this machine, so load can't fail it.
"""
import math
import os
import resource
import subprocess

from near_pi import seconds_taken

DIGITS = 100_000


def lines_within(most, *arguments):
    """Returns what the program prints, and stops it if it takes more than `most` seconds."""
    result = subprocess.run(
        [os.environ["PROGRAM"], *arguments],
        capture_output=True,
        text=True,
        preexec_fn=lambda: resource.setrlimit(resource.RLIMIT_CPU, (most, most)),
    )
    shown = [argument[:60] for argument in arguments]
    assert result.returncode == 0, f"{shown} failed, or took over {most} s: {result.stderr}"
    return result.stdout.splitlines()


def check_same(most, long, short, *options):
    assert lines_within(most, *long, *options) == lines_within(most, *short, *options), short


if __name__ == "__main__":
    allowed = math.ceil(2 * seconds_taken("42", "1e-17", 11, most=600))

    for digits in 30_000, DIGITS:
        for fill in [], ["--fill"]:
            check_same(allowed, ["42." + "3" * digits], ["42 1/3"], "--ladder", *fill)
            check_same(allowed, ["42", "--step", f"0.5{'0' * digits}1"], ["42"], "--ladder", *fill)
