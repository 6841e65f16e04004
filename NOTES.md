# Notes
README.md explains the words that are used here. A *figure* is the number on a `gap` line, or in a
ladder's `within` column. A size's *neighbors* are the sizes one step smaller and larger.

## Rules that must always hold
1. **A printed formula is true.** Worked out afresh for my size, in exact arithmetic, its sides differ
   by no more than its figure, and a `gap` line is never above my tolerance. Giving any figure back as
   the tolerance, with the same size and limit and no `--ladder`, prints that figure's formula.
2. **It really links my size to pi.** My size is on the left, pi is on the right, and no part of it
   is undefined or has overflowed.
3. **No formula within the limit is missed.** None that's shorter than the answer is true, and I'm
   told that there's no formula only when there is none. Up to where a ladder stops, none is closer
   than the last rung that's no longer than it, ties aside.
4. **I always get the same answer, and the same ladder,** on every run and however many threads there
   are. A size gets the same formulas however I write it, as `9 1/2`, `9 2/4` or `9.5`.
5. **`--fill` changes only how the size is written in a formula.** It never changes which formulas are
   chosen, their figures and marks, the other lines or the exit code.
6. **It takes seconds** to build and search tables of a few million entries, and to make a whole
   ladder for a real shoe size at any limit. That's also true of a ladder whose size or step has
   100,000 digits, if the size is far from anything made of pi. Every one of those digits counts.

### Known exceptions to rule 3
- Values are told apart by about 28 digits, or 19 at worst after a subtraction has cancelled most of
  them, and a table keeps one expression for each. The size 1.000000000000000000000000000002, the
  tolerance 0.772453850905516027298167483338145 and a limit of 2 get "No formula", though
  `size^2 = sqrt(pi)` holds.
- A value is discarded if rounding has left its float with fewer than about six good digits. The size
  531441.00318309886183790671537767526745 gets "No formula" at 1e-20, though
  `1 / (size - (9^2 * 9)^2) = pi * (5 * 2)^2` holds.

## Other rules
### The command line
- A decimal is written with a point and no sign, and an exponent is from -9999 to 9999. For a size
  with thousands of decimals, the tolerance's may be lower, so that any figure can be given back.
- A label is a whole number, one space and a fraction. The three parts are plain digits, and the
  fraction's top is at least 1 and less than its bottom. A tolerance takes no fraction.
- The size and the step have to be from 0.001 to 1,000,000. `--step` is refused without `--ladder`.

### Ties and boundaries
- Two gaps tie if they round to the same float, which has about 16 digits. All gaps below about
  1e-324 tie, so a ladder ends at the first of those.
- Where a tie goes to the smaller of two values that are within rounding of each other, either may
  count as the smaller, but it's the same one on every run.
- Of the shortest expressions for one value, the one that's printed is the first by its outermost
  operation, in the order `+`, `-`, `*`, `/`, `^2`, `sqrt`. After that it's the one whose operand of
  plain digits is shorter, then the one with that operand on the right, and then the one whose
  operands are smaller, left first.
- A value that's within rounding of 0.001, 1 or 1,000,000 counts as being on that boundary. So the
  size 0.9999999999999999 may be a whole side.

### Figures
- A figure is the true gap for the exact size, however large or small, rounded up to three
  significant digits. A `gap` line takes the fewest more at which it isn't above the tolerance. A
  rung takes the fewest more that bring it below the true gap of the rung above, and of any formula
  that ties with that rung.

### The ladder
- Of the closest formulas of each length, the first is a rung, and so is each that's closer than the
  last rung and doesn't tie with it.
- A neighbor only makes a rung `(shared)` if it's an allowed size, for which the formula wouldn't be
  discarded.
- A ladder stops by a rung's true gap, and not by its figure. If no rung is within the tolerance,
  but a formula that ties with one holds, the rungs and the empty line are followed by that formula,
  as it's printed without `--ladder`, and the exit code is 0.

### `--fill`
- The size is rounded with halves up, and written with no trailing zeros or bare point. It counts as
  one symbol.
- The filled formula has to hold as it's written, with every part in range: within the tolerance, or
  for a rung within its figure, and within the tolerance too if the ladder stops there. If it doesn't
  at two places, it takes the fewest more at which it does, so one ladder may write a size in several
  ways. Past 50 places, they're doubled until it holds.
