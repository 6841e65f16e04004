# Notes

## Open questions about the spec
- **Is the tolerance absolute or relative?** It's taken as absolute: the two sides differ by at most
  that much. Each side has to be at least 1, so a formula holds on the relative reading too.
- **Is the limit on a side, or on the whole formula?** It's taken as the limit on each side, since
  it's what bounds a table. "Shortest" counts both sides together.
- **May a side use the size, or pi, more than once?** No. Otherwise the answer to nearly everything
  would be `size / size = pi / pi`.
- **Is it enough to tell values apart by about 28 digits?** A table keeps one expression for each
  value, and takes two to be the same if they agree that far, or to 19 digits at worst after a
  subtraction has cancelled most of them. So rules 2 and 3 have one exception, which SPEC.md doesn't
  make: if two different values agree that closely, and the tolerance falls between their gaps, the
  one that was dropped is missed. Rule 1 has none. For the size 1.000000000000000000000000000002,
  the tolerance 0.772453850905516027298167483338145 and a limit of 2, it says "No formula", though
  `size^2 = sqrt(pi)` holds. Keeping every expression would close this, at the cost of tables that
  are many times larger.
- **May a value be discarded for being blurred?** It is, if rounding has left its float with fewer
  than about six good digits. That takes a subtraction that cancels some nine of them. The size
  531441.00318309886183790671537767526745 gets "No formula" at 1e-20, though
  `1 / (size - (9^2 * 9)^2) = pi * (5 * 2)^2` holds. Keeping such values needs larger entries.
- **Must a size that's nearly pi be quick at the largest limit?** If it has no short formula,
  the tables are built whole: `3.14159265 1e-20 --limit 11` takes half a minute and 10 GB. Building
  them a slice at a time would need far less memory, and more time.

## Rules that must always hold
1. The printed formula is true: worked out afresh, in exact arithmetic, its sides differ by no more
   than the tolerance.
2. No shorter formula within the limit is true.
3. I'm told that there's no formula only when there is none.
4. I get the same answer on every run, however many threads there are.
5. The formula really links my size to pi: my size is on the left, pi is on the right, and no part
   of it is undefined or has overflowed.
6. Tables of a few million entries are built and searched in seconds.

## Other rules
- Of the shortest expressions for one value, the one that's printed is the first by its outermost
  operation, in the order `+`, `-`, `*`, `/`, `^2`, `sqrt`. After that it's the one whose operand of
  plain digits is shorter, then the one with that operand on the right, and then the one whose
  operands are smaller, left first.
- Two gaps tie if they round to the same float, which has about 16 digits.
- Where a tie goes to the smaller of two values that are within rounding of each other, either may
  count as the smaller, but it's the same one on every run.
- A value that's within rounding of 0.001, 1 or 1,000,000 counts as being on that boundary. So the
  size 0.9999999999999999 may be a whole side.
- The size has to be from 0.001 to 1,000,000, like every other value.
- A tolerance of 0 is accepted, and never has a formula, since pi is transcendental.
- A number is written with a point and no sign, and an exponent is from -9999 to 9999.
