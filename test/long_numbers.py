#!/usr/bin/env python3
"""Checks that the built program, $PROGRAM, is quick for numbers of up to 100,000 digits.

It counts time on the processor, against an ordinary search on this machine, so load can't fail it.
"""
import math
import random
from decimal import Decimal, localcontext

from program import longest_search_seconds, run
from readings import long_pi, rounded_up

DIGITS = 100_000


def check_same(most, long, short, *options):
    result = run(*long, *options, most_seconds=most)
    assert result.code == 0 and result == run(*short, *options, most_seconds=most), short


def drawn_number(rng):
    """Returns a long number, and a short one that agrees with it to about 60 digits."""
    whole, digits = rng.randint(1, 50), "".join(rng.choices("0123456789", k=DIGITS))
    if rng.random() < 0.25:
        top, bottom = f"1{digits[: DIGITS // 2]}", f"7{digits[DIGITS // 2 :]}"
        return f"{whole} {top}/{bottom}", f"{whole} {top[:60]}/{bottom[:60]}"

    # Such a side is so near halfway between two floats that only its last digit says which it is.
    halfway = f"{whole + Decimal(math.ulp(whole)) / 2}"
    start, rest = rng.choice([
        (f"{whole}.", digits),
        (f"{whole}.", digits[: rng.randint(1, 6)] * DIGITS),
        (f"{whole}.", rng.choice("09") * DIGITS),
        (halfway, "0" * DIGITS),
    ])
    return f"{start}{rest[:DIGITS]}1", f"{start}{rest[:60]}1"


def check_drawn_numbers(rng, most):
    """Whichever of the numbers are long, it's quick, and the answer is that of the short ones."""
    for _ in range(30):
        size, step, tolerance = (drawn_number(rng) for _ in range(3))
        exponent = rng.randint(3, 10)
        long = [rng.choice(size), "--step", rng.choice(step)]
        short = [size[1], "--step", step[1]]
        if " " not in tolerance[0]:
            long.append(f"{tolerance[0]}e-{exponent}")
            short.append(f"{tolerance[1]}e-{exponent}")
        check_same(most, long, short, "--ladder", *rng.choice([[], ["--fill"]]))


def check_every_digit_needed(most):
    """Pi isn't worked out again for each digit of a gap line, or for each pair that's near."""
    with localcontext(prec=10_100):
        pi = long_pi()
        gap = rounded_up(pi - 3, 10_000)
        size = round(pi, 10_000)
    assert Decimal(run("3", gap, most_seconds=most).lines[5].split()[1]) == gap
    run(size, "1e-20000", "--limit", 4, most_seconds=most)


if __name__ == "__main__":
    allowed = math.ceil(2 * longest_search_seconds())
    check_drawn_numbers(random.Random(1), allowed)
    check_every_digit_needed(allowed)

    for digits in 30_000, DIGITS:
        for fill in [], ["--fill"]:
            check_same(allowed, ["42." + "3" * digits], ["42 1/3"], "--ladder", *fill)
            check_same(allowed, ["42", "--step", f"0.5{'0' * digits}1"], ["42"], "--ladder", *fill)
