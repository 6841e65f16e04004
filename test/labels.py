#!/usr/bin/env python3
"""Checks labels and --fill in the built program, $PROGRAM, by NOTES.md's rules and to 60 digits."""
import random
from decimal import ROUND_HALF_UP, Decimal

from program import Result, run
from readings import NUDGE, Kept, evaluate
from rungs import LINE, check_figures, check_marks, check_none_missing, ladder
from sizes import Label, drawn_label


def gap_of(formula, number):
    """It's infinite if any part is undefined or out of range."""
    left, right = formula.split(" = ")
    try:
        return abs(evaluate(left, number, number=Kept).value - evaluate(right, number))
    except ArithmeticError:
        return Decimal("Infinity")


def filled(formula, size, within):
    """Writes in the size, to the fewest places from two at which the formula holds."""
    for places in range(2, 50):
        number = size.quantize(Decimal(10) ** -places, ROUND_HALF_UP)
        if gap_of(formula, number) <= within:
            return formula.replace("size", f"{number.normalize():f}")
    raise AssertionError((formula, size, within))


def check_fill(size, tolerance, *options):
    """The output and the exit code are as without --fill, but for the size in each formula."""
    arguments = [size, *([] if tolerance is None else [tolerance]), *options]
    plain = run(*arguments)
    expected = []
    for line in plain.lines:
        if rung := LINE.fullmatch(line):
            within, formula = Decimal(rung[2]), rung[3]
            if tolerance is not None and gap_of(formula, size) <= tolerance:
                within = min(within, tolerance)
            line = line.replace(formula, filled(formula, size, within))
        elif " = " in line:
            line = filled(line, size, tolerance)
        expected.append(line)
    case = list(map(str, arguments))
    assert run(*arguments, "--fill") == Result(plain.code, expected), (case, expected)


def check_drawn_labels(rng):
    """A label's ladder is that of its exact number, though no decimal may be equal to it."""
    for _ in range(30):
        size, step, limit = drawn_label(rng), Label(0, rng.randint(1, 2), 3), rng.randint(3, 6)
        rungs = ladder(size, limit, step)
        check_figures(size, limit, rungs)
        check_marks(size, step, rungs)
        check_none_missing(size, limit, rungs)


def check_drawn_fills(rng):
    for _ in range(100):
        any_size = Decimal(f"{10 ** rng.uniform(-3, 6):.6e}")
        near_digit = rng.randint(0, 9) + Decimal(rng.randint(10, 99)) / 10_000
        size, limit = rng.choice([drawn_label(rng), any_size, near_digit]), rng.randint(3, 7)
        check_fill(size, None, "--ladder", "-l", limit)
        gap = rng.choice(ladder(size, limit)).gap
        for tolerance in gap * (1 + NUDGE), gap * (1 - NUDGE), gap * 2:
            check_fill(size, tolerance, "-l", limit)
            check_fill(size, tolerance, "--ladder", "-l", limit)


def check_spellings(rng):
    for _ in range(10):
        whole, top, scale = rng.randint(0, 50), rng.randint(1, 7), rng.randint(2, 10**40)
        labels = Label(whole, top, 8), Label(whole, top * scale, 8 * scale)
        expected = run(Decimal(labels[0]), "--ladder", "--fill")
        assert all(run(label, "--ladder", "--fill") == expected for label in labels), labels


if __name__ == "__main__":
    check_drawn_labels(random.Random(1))
    check_drawn_fills(random.Random(1))
    check_spellings(random.Random(1))
    check_fill(Label(42, 2, 3), None, "--ladder", "-l", 11)
