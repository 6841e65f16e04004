# Notes

## Open questions about the spec
- **Is the tolerance absolute or relative?** It's taken as absolute: the two sides differ by at most
  that much. Each side has to be at least 1, so a formula holds on the relative reading too.
- **Is the limit on a side, or on the whole formula?** It's taken as the limit on each side, since
  it's what bounds a table. "Shortest" counts both sides together.
- **May a side use the size, or pi, more than once?** No. Otherwise the answer to nearly everything
  would be `size / size = pi / pi`.

## Rules that must always hold
1. The printed formula is true: worked out afresh, in exact arithmetic, its sides differ by no more
   than the tolerance.
2. No shorter formula within the limit is true.
3. I'm told that there's no formula only when there is none.
4. I get the same answer on every run, however many threads there are.
5. The formula really links my size to pi: my size is on the left, pi is on the right, and no part
   of it is undefined or has overflowed.
6. Tables of a few million entries are built and searched in seconds.
