#!/usr/bin/env python3
"""Checks that the built program misses no formula at the limits that people use.

It makes up a formula, and solves it for the size that gives it some tiny gap. At a tolerance a hair
above that gap, the program has to print that formula or a better one. This needs no tables, so it
reaches every limit.
"""
import random
from decimal import Decimal

from readings import HAIR, PI, shortest

# Each operation on x and a number n, and how to get x back from its result y.
POWERS = [
    ("({x})^2", lambda x, n: x * x, lambda y, n: y.sqrt()),
    ("sqrt({x})", lambda x, n: x.sqrt(), lambda y, n: y * y),
]
SUMS = [
    ("({x} + {n})", lambda x, n: x + n, lambda y, n: y - n),
    ("({x} - {n})", lambda x, n: x - n, lambda y, n: y + n),
    ("({n} - {x})", lambda x, n: n - x, lambda y, n: n - y),
]
PRODUCTS = [
    ("({x} * {n})", lambda x, n: x * n, lambda y, n: y / n),
    ("({x} / {n})", lambda x, n: x / n, lambda y, n: y * n),
    ("({n} / {x})", lambda x, n: n / x, lambda y, n: n / y),
]


class Discarded(Exception):
    pass


def kept(value, least=Decimal("0.001")):
    if not least <= value <= 1_000_000:
        raise Discarded
    return value


def any_steps(rng, length):
    """Yields the operations, with their numbers, that take one symbol to `length` of them.

    Neighbors are of different kinds, or they'd usually merge into something shorter. But the scan
    has code of its own for a square of a square, and for a root of a root.
    """
    kind = operation = None
    while length > 1:
        repeats = kind is POWERS and (length == 2 or rng.random() < 0.2)
        if not repeats:
            others = [other for other in (POWERS, SUMS, PRODUCTS) if other is not kind]
            kind = POWERS if length == 2 else rng.choice(others)
            operation = rng.choice(kind)
        if kind is POWERS:
            yield operation, (None, None)
            length -= 1
        else:
            own = rng.choice([1, 1, rng.randint(1, length - 2)])
            digit = rng.randint(2, 9)
            yield operation, any_expression(rng, str(digit), Decimal(digit), own)
            length -= own + 1


def any_expression(rng, text, value, length):
    for (form, apply, _), (number_text, number) in any_steps(rng, length):
        text, value = form.format(x=text, n=number_text), kept(apply(value, number))
    return text, value


def any_size(rng, value, length):
    """Returns a left side, and the size for which it has this value."""
    text = "size"
    for (form, _, undo), (number_text, number) in any_steps(rng, length):
        text = text.replace("size", form.format(x="size", n=number_text))
        value = kept(undo(value, number))
    return text, value


def any_formula(rng, lengths, gap):
    while True:
        try:
            right, value = any_expression(rng, "pi", PI, lengths[1])
            target = kept(value, least=1) + rng.choice([gap, -gap])
            left, size = any_size(rng, kept(target, least=1), lengths[0])
            return f"{left} = {right}", size
        except Discarded:
            pass


def check_planted(limit, count, places):
    """Goes on until `count` planted formulas have had no shorter one, which could hide their loss.

    Gaps have from `places` to 17 zeros, which is too many for most chance formulas.
    """
    rng, unbeaten = random.Random(limit), 0
    for _ in range(20 * count):
        # If both sides are at the limit, no rearrangement can stand in for a lost pair.
        lengths = rng.sample([limit, rng.choice([limit, rng.randint(1, limit)])], 2)
        gap = Decimal(rng.randint(10, 99)).scaleb(-2 - rng.randint(places, 17))
        formula, size = any_formula(rng, lengths, gap)
        found = shortest(size, gap * (1 + HAIR), limit)
        assert found and found.length <= sum(lengths), (formula, size, gap, limit, found)
        unbeaten += found.length == sum(lengths)
        if unbeaten == count:
            return
    raise AssertionError(f"too few formulas were the shortest at a limit of {limit}")


if __name__ == "__main__":
    check_planted(limit=8, count=100, places=10)
    check_planted(limit=9, count=80, places=11)
    check_planted(limit=10, count=6, places=13)
