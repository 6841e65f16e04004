# Shoe Size to Pi

Finds the shortest formula that links your shoe size to pi, to within a tolerance.

    $ stet release -o out/shoe-to-pi
    $ out/shoe-to-pi 42 1e-6
    6 / (size + 3 / 8) + 3 = pi

      size    42
      left    3.1415929203539825
      right   3.141592653589793
      gap     2.67e-07
      length  10 symbols
    $ out/shoe-to-pi 42 1e-9 --limit 3
    No formula with up to 3 symbols on each side holds within 1e-9.

It exits with 0 for a formula, 1 if there's none, and 2 for a mistake in the command line. It uses
every core, unless `STET_CORES` says how many.

## The rules of the game
- The left side uses your size once, and the right side uses pi once. Both may use the digits 1 to
  9, `+`, `-`, `*`, `/`, `^2` and `sqrt`.
- Each name, digit and operation is one symbol, and parentheses are free. `--limit` is the most
  symbols on each side, from 1 to 11, and a formula's length counts both.
- An expression is discarded if any part of it is undefined, below 0.001 or above 1,000,000. A whole
  side has to be at least 1.
- A formula holds if its sides differ by no more than the tolerance.
- Among the shortest, the smallest gap wins. Ties then go to the shorter left side, the smaller left
  side and the smaller right side.

| `--limit` | Values, for size 42 | Reaches about | A whole search on 4 cores | Memory |
|-|-|-|-|-|
| 9, the default | 7 million | 1e-12 | 0.03 s | 15 MB |
| 10 | 50 million | 1e-13 | 0.2 s | 50 MB |
| 11 | some 350 million | 1e-15 | 1.6 s | 210 MB |

A short formula is found sooner. The exception is a size that matches pi, or something as simple as
its root, to nine digits or so, with a tolerance that's too small for that match. So many pairs then
nearly meet that the tables may have to be built whole. That takes up to 15 s and 180 MB at the
default limit, and a minute or more and 7 GB at 11.

## How it works
A *level* is the sorted table of one side's values of one length. An entry is 16 bytes: bounds on
its value, and a number that points back to its operation and operands (src/entry.stet,
src/level.stet).

1. The shorter levels are built whole, in shards that each have a span of values (src/tables.stet).
   The shortest that don't depend on the size are built at compile time (src/prebuilt.stet).
2. The two longest levels have nearly all the values, and aren't stored. Threads work them out a
   shard at a time (src/scan.stet), and sift one side through a filter of the other to find the few
   spots where they may meet (src/sieve.stet). For a short formula, the spots are just the values of
   its shorter side.
3. Only the entries at those spots are built (src/excerpts.stet).
4. Threads sweep the size's entries against pi's (src/search.stet), and each pair that may be near
   enough is worked out afresh with big numbers, to as many digits as it takes to decide
   (src/exact.stet).

## What's proved, and what isn't
**Checked on every run:** a formula is printed only after that fresh working shows that it holds.

**Proved,** about that check: its addition, subtraction, multiplication and division never round a
bound inward. Given bounds on the two sides, it accepts a formula only if all values in them are
within the tolerance, and turns one down only if none are.

**Only tested:**
- The rest of the check: reading your numbers, pi, square roots, following the expression, and
  printing it. Printed formulas are read back and worked out again to 60 digits in Python.
- That the formula is the shortest, that ties follow the order above, and that "No formula" is
  right. These are compared with a check of every pair up to a limit of 5. Lengths and gaps are also
  compared with a reference in Python at a limit of 7. NOTES.md has one exception, for different
  values that agree to within rounding.
- That sifting, and building only parts of a level, lose nothing. Answers are compared with a plain
  version that builds every table whole (src/plain.tests) up to a limit of 6, and with 91 answers
  that were recorded from whole tables at limits of 9 to 11 (test/day.sh).
- That the answer is the same for any number of threads and any size of shard.
