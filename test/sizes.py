"""Draws the awkward sizes that several scripts try."""
from decimal import Decimal


class Label(Decimal):
    """A number that's given to the program as a label."""

    def __new__(cls, whole, top, bottom):
        label = super().__new__(cls, Decimal(whole * bottom + top) / bottom)
        label.text = f"{whole} {top}/{bottom}"
        return label

    def __str__(self): return self.text


def drawn_label(rng):
    bottom = rng.choice([2, 3, 3, 4, 6, 7, 8, 9, 12, 113, 999])
    whole = rng.choice([0, rng.randint(1, 9), rng.randint(1, 50), rng.randint(1, 999_999)])
    return Label(whole, rng.randint(1, bottom - 1), bottom)


def nearly_simple(rng):
    simple = rng.choice([Decimal(rng.randint(6, 60)) / 6, Decimal(rng.randint(1, 9)).sqrt()])
    return simple + rng.choice([1, -1]) * Decimal(rng.randint(1, 9)).scaleb(-rng.randint(15, 18))
