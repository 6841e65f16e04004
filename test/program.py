"""Runs the built program, $PROGRAM, for every Python script."""
import os
import resource
import subprocess
from dataclasses import dataclass, field


@dataclass
class Result:
    code: int
    lines: list
    # This is time on the processor, which the machine's load doesn't add to.
    seconds: float = field(default=0, compare=False)


def run(*arguments, cores=None, most_seconds=None):
    """It has to exit with 1 if it ends by saying that there's no formula, and otherwise with 0."""
    def set_limit():
        resource.setrlimit(resource.RLIMIT_CPU, (most_seconds, most_seconds))

    arguments = list(map(str, arguments))
    before = seconds_so_far()
    result = subprocess.run(
        [os.environ["PROGRAM"], *arguments],
        capture_output=True,
        text=True,
        timeout=300,
        env={**os.environ, "STET_CORES": str(cores)} if cores else None,
        preexec_fn=set_limit if most_seconds else None,
    )
    seconds, lines = seconds_so_far() - before, result.stdout.splitlines()
    shown = [argument[:70] for argument in arguments]
    report = f"{shown} exited with {result.returncode} after {seconds:.1f} s: {result.stderr}"
    assert result.stdout.endswith("\n") and not result.stderr, report
    assert result.returncode == (1 if lines[-1].startswith("No formula") else 0), report
    return Result(result.returncode, lines, seconds)


def longest_search_seconds():
    """Times an ordinary search at the largest limit, as a measure of this machine's speed."""
    return run("42", "1e-17", "--limit", 11).seconds


def seconds_so_far():
    times = os.times()
    return times.children_user + times.children_system
