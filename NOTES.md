# Notes

## Open questions about the spec
There are none.

## Rules that must always hold
1. The printed formula is true: worked out afresh, in exact arithmetic, its sides differ by no more
   than the tolerance.
2. No shorter formula within the limit is true.
3. I'm told that there's no formula only when there is none.
4. I get the same answer, and the same ladder, on every run, however many threads there are.
5. The formula really links my size to pi: my size is on the left, pi is on the right, and no part
   of it is undefined or has overflowed.
6. Tables of a few million entries are built and searched in seconds. For a real shoe size, so is a
   whole ladder, at any limit.
7. Every rung is true within its printed figure. Giving that figure as the tolerance, with the same
   size and limit and no `--ladder`, prints that rung's formula.
8. No rung is missing: no formula within the limit is closer than the last rung that's no longer
   than it, ties aside, up to where the ladder stops.
9. `--fill` changes only how the size is written in a formula: never which formulas are chosen, their
   figures and marks, the other lines or the exit code.
10. A size gets the same formulas however I write it, as `9 1/2`, `9 2/4` or `9.5`.
11. A formula is true within its `gap` line, and that line is never above my tolerance.
12. Giving the `gap` line back as the tolerance, with the same size and limit, prints the same
    formula.
13. A ladder for a size that's far from anything made of pi takes seconds, even if the size or the
    step has 100,000 digits. Every one of those digits still counts.

## Other rules
The owner has settled these six, and the ladder shares them.
- The tolerance is absolute. Each side is at least 1, so a formula holds on a relative reading too.
- The limit is on each side, and "shortest" counts both sides together.
- A side uses the size, or pi, just once.
- Values are told apart by about 28 digits, or 19 at worst after a subtraction has cancelled most of
  them, and a table keeps one expression for each. That's an exception to rules 2, 3 and 8: the size
  1.000000000000000000000000000002, the tolerance 0.772453850905516027298167483338145 and a limit of
  2 get "No formula", though `size^2 = sqrt(pi)` holds.
- A value is discarded if rounding has left its float with fewer than about six good digits. The size
  531441.00318309886183790671537767526745 gets "No formula" at 1e-20, though
  `1 / (size - (9^2 * 9)^2) = pi * (5 * 2)^2` holds.
- A size that's nearly pi, or nearly made from pi as 31.41592653589793 is, may be costly: about a
  minute and 12 GB at limit 11.

This is about the `gap` line.
- It's the true gap for the exact size, however large or small, written as a rung's figure is. It's
  rounded up to three significant digits, or to the fewest more at which it isn't above the
  tolerance. So it is for a tied formula that follows a ladder.

These are about the ladder.
- Of the closest formulas of each length, the first is a rung, and so is each that's closer than the
  last rung and doesn't tie with it.
- A rung's figure is its true gap rounded up to three significant digits, or to the fewest more that
  bring it below the true gap of the rung above, and of any formula that ties with that rung.
- A rung is shared if its formula also holds, within its figure, for the size one step smaller or
  larger. That has to be an allowed size, for which the formula wouldn't be discarded.
- The step is 0.5 unless it's given, is written like a size or as a fraction alone, and has the same
  range as a size. It's refused without `--ladder`.
- With a tolerance, the ladder stops at the first rung whose true gap is within it. If none is,
  but a formula that ties with one holds, the rungs and the empty line are followed by that formula,
  as it's printed without `--ladder`, and the exit code is 0.

These are about labels and `--fill`.
- A size may be a whole number, one space and a fraction, and stands for exactly that number. The
  three parts are plain digits, and the fraction's top is at least 1 and less than its bottom. A
  fraction alone isn't a size, and a tolerance takes no fraction.
- `--fill` writes the size as a decimal, rounded to two places, halves up, with no trailing zeros or
  bare point. It still counts as one symbol, and the `size` line shows what was typed.
- The owner has settled that a true formula comes before two places. The filled formula has to hold
  as it's written, with every part in range: within the tolerance, or for a rung within its figure,
  and within the tolerance too if the ladder stops there. If it doesn't at two places, it takes the
  fewest more at which it does, so one ladder may write a size in several ways. Past 50 places,
  they're doubled until it holds.

These are the builder's choices.
- Of the shortest expressions for one value, the one that's printed is the first by its outermost
  operation, in the order `+`, `-`, `*`, `/`, `^2`, `sqrt`. After that it's the one whose operand of
  plain digits is shorter, then the one with that operand on the right, and then the one whose
  operands are smaller, left first.
- Two gaps tie if they round to the same float, which has about 16 digits. All gaps below about
  1e-324 tie, so a ladder ends at the first of those.
- Where a tie goes to the smaller of two values that are within rounding of each other, either may
  count as the smaller, but it's the same one on every run.
- A value that's within rounding of 0.001, 1 or 1,000,000 counts as being on that boundary. So the
  size 0.9999999999999999 may be a whole side.
- The size has to be from 0.001 to 1,000,000, like every other value.
- A tolerance of 0 is accepted, and never has a formula, since pi is transcendental.
- A decimal is written with a point and no sign, and an exponent is from -9999 to 9999. For a size
  with thousands of decimals, the tolerance's may be lower, so that any figure can be given back.
