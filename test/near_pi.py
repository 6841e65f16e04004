#!/usr/bin/env python3
"""Checks that the built program, $PROGRAM, is quick for a size that's nearly pi.

It counts time on the processor, against an ordinary search on this machine, so load can't fail it.
"""
import math
import os
import resource
import subprocess


def seconds_taken(size, tolerance, limit, most):
    """Runs the program, and stops it if it takes more than `most` seconds."""
    command = [os.environ["PROGRAM"], str(size), str(tolerance), "--limit", str(limit)]
    before = seconds_so_far()
    result = subprocess.run(
        command,
        capture_output=True,
        preexec_fn=lambda: resource.setrlimit(resource.RLIMIT_CPU, (most, most)),
    )
    assert result.returncode in (0, 1), f"{command[1:]} failed, or took over {most} s: {result}"
    return seconds_so_far() - before


def seconds_so_far():
    times = os.times()
    return times.children_user + times.children_system


if __name__ == "__main__":
    allowed = math.ceil(4 * seconds_taken("42", "1e-17", 11, most=600))

    seconds_taken("3.141592653589793", "0", 11, allowed)
    seconds_taken("3.141592653589793", "1e-30", 9, allowed)
    seconds_taken("3.14159265359", "1e-16", 11, allowed)
