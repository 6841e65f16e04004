# Shoe Size to Pi

Finds the shortest formula that links your shoe size to pi, to within a tolerance.

    $ stet release -o out/shoe-to-pi
    $ out/shoe-to-pi 42 1e-6
    6 / (size + 3 / 8) + 3 = pi

      size    42
      left    3.1415929203539825
      right   3.141592653589793
      gap     2.67e-07
      length  10 symbols
    $ out/shoe-to-pi 42 1e-9 --limit 3
    No formula with up to 3 symbols on each side holds within 1e-9.

The `gap` line is the true gap, rounded up, so you can quote it, or give it back as the tolerance and
get the same formula. It has three digits, or more if three would be above your tolerance.

It exits with 0 for a formula, 1 if there's none, and 2 for a mistake in the command line. It uses
every core, unless `STET_CORES` says how many.

## Labels, and your number in the formula
The size may be written as it is on the shoe, in quotes: `"9 1/2"` or `"42 2/3"`. It stands for
exactly that number. A fraction alone isn't a size, since 41/42 on a shoe means two.

`--fill` writes your number in place of the word `size`, with or without `--ladder`.

    $ out/shoe-to-pi "10 1/4" 1e-4 --fill --limit 5
    3 / 10.25 * 5 = sqrt(pi - 1)

      size    10 1/4
      left    1.4634146341463414
      right   1.4634181403788165
      gap     3.51e-06
      length  9 symbols

It's rounded to two places, unless the formula would then be false, or have a part that's undefined
or out of range. There it takes more: `"42 2/3"` is 42.67 in `42.67 = pi` within 40, but at 1e-6 it's
`4 - 7 / sqrt(42.6667) = sqrt((6 - pi) * 3)`. The figures, the marks and the lines under a formula are
always those of your exact size.

## The ladder
`--ladder` shows how near each length can come, so you needn't guess a tolerance.

    $ out/shoe-to-pi 9.5 --ladder --limit 4
    length  within    formula
         2  6.36e+00  size = pi  (shared)
         3  5.94e-02  sqrt(size) = pi  (shared)
         4  2.51e-02  size / 3 = pi
         5  1.69e-02  sqrt(sqrt(size)) = sqrt(pi)  (shared)
         6  7.06e-03  sqrt(size / 3) = sqrt(pi)
         7  8.96e-05  size / 8 = pi / sqrt(7)

- Each line is a *rung*: the closest formula of its length, if that beats all shorter ones.
- Its figure is its true gap, rounded up. Give that as the tolerance, and you get that formula.
- `(shared)` means that it also holds, within its figure, for the size one step smaller or larger.
  `--step` sets the step, which is otherwise 0.5. It may be a label, or a fraction such as `2/3`.
- With a tolerance, it stops at the first rung that's within it. If none is, it prints them all and
  then the "No formula" line, and exits with 1. It also exits with 1 if there are no rungs.

NOTES.md has the exact rules, with two exceptions for gaps that agree to 16 digits. For a real shoe
size, a whole ladder takes under 0.1 s at the default limit, and about 3 s and 300 MB at 11.

## The rules of the game
- The left side uses your size once, and the right side uses pi once. Both may use the digits 1 to
  9, `+`, `-`, `*`, `/`, `^2` and `sqrt`.
- Each name, digit and operation is one symbol, and parentheses are free. `--limit` is the most
  symbols on each side, from 1 to 11, and a formula's length counts both.
- An expression is discarded if any part of it is undefined, below 0.001 or above 1,000,000, or if
  rounding leaves a part with fewer than about six good digits. A whole side has to be at least 1.
- A formula holds if its sides differ by no more than the tolerance. That's absolute, but each side
  is at least 1, so it holds on a relative reading too. A tolerance of 0 never has a formula.
- Among the shortest, the smallest gap wins. Ties then go to the shorter left side, the smaller left
  side and the smaller right side.

| `--limit` | Values, for size 42 | Reaches about | A whole search on 4 cores | Memory |
|-|-|-|-|-|
| 9, the default | 7 million | 1e-12 | 0.02 s | 15 MB |
| 10 | 50 million | 1e-13 | 0.1 s | 60 MB |
| 11 | some 350 million | 1e-15 | 1 s | 300 MB |

A short formula is found sooner. The exception is a size that matches pi, or something as simple as
its root or 31.41592653589793, to eight digits or more, with a tolerance that's too small for that match. So many pairs
then nearly meet that the tables may have to be built whole. That takes about 1 s and 260 MB at the
default limit, and up to a minute and 12 GB at 11. If the size matches to over 25 digits, each of
those pairs needs big numbers too: the default limit takes 6 s for 30 digits, and 50 s for 1,000.
A whole ladder has the same costs for such a size, and took 10 s for 30 digits.

Otherwise a long number costs little, since its digits are only used as far as they're needed. A
ladder takes about 0.1 s for a size or a step with 100,000 digits. If the last of those decides
something, such as a `(shared)` mark, that adds about 3 s.

## How it works
A *level* is the sorted table of one side's values of one length. An entry is 24 bytes: bounds on
its value, an offset that places it between them to about 28 digits, and a number that points back
to its operation and operands (src/entry.stet, src/precise.stet, src/level.stet).

1. The shorter levels are built whole, in shards that each have a span of values (src/tables.stet).
   The shortest that don't depend on the size are built at compile time (src/prebuilt.stet).
2. The two longest levels have nearly all the values, and aren't stored. Threads work them out a
   shard at a time (src/scan.stet), and sift one side through a filter of the other to find the few
   spots where they may meet (src/sieve.stet). For a short formula, the spots are just the values of
   its shorter side.
3. Only the entries at those spots are built (src/excerpts.stet).
4. Threads sweep the size's entries against pi's (src/search.stet), and each pair that may be near
   enough is worked out afresh with big numbers, to as many digits as it takes to decide
   (src/exact.stet). A pair that needs more digits than the threads have is settled after them, and
   they then have those digits for the longer formulas.

A ladder is one such search, whose tolerance narrows to each rung's gap as it's found. Its figures
and marks come from the big numbers too (src/figure.stet, src/ladder.stet). So do the `gap` line and the
number that `--fill` writes, which are chosen after the search (src/fill.stet).

## What's proved, and what isn't
It's proved that a formula is true if the command prints it. It's only tested that the command finds
the shortest, and that "No formula" is right.

The proofs start once your numbers have been read, and stop before the answer is turned into text.
So these are **only tested**, in every section below: reading a decimal or a label, writing a formula
out, laying out the lines under it, the `left`, `right` and `length` lines, the exit code, and that
the command ends without a panic. Printed formulas are read back and worked out again to 60 digits in
Python.

### The printed formula is true
**Checked on every run:** a formula is worked out afresh with big numbers, and is printed only if it
holds.

**Proved:**
- That check is right, square roots and pi included. It accepts a formula only if it's true and no
  part of it is undefined, and turns one down only if it's false.
- So the formula is true for your size and tolerance. It has the size once, on the left, and pi
  once, on the right.

The prover has no real numbers, so src/meaning.stet says what "true" means, by fractions on either
side of each value. It takes for granted Machin's formula for pi, and that an arctangent lies
between any two successive sums of its series.

**Only tested:** that each part is in range, and that each side is at least 1 and within the limit.

### The formula is true within its `gap` line
**Checked on every run:** the gap is read back from its text, the formula is worked out afresh against
it, and it's compared with your tolerance. The program panics if either check fails.

**Proved:** so the formula is true within that gap, for your exact size, and the gap is never above
your tolerance.

**Only tested:** that it's rounded up no further, and to no more digits, than it has to be, and that
giving it back prints the same formula. test/gap_line.py checks these to 60 digits, for drawn sizes
and tolerances.

### Every rung is true within its figure
**Checked on every run:** each figure is read back from its text, and its rung is worked out afresh
against it. The program panics if that doesn't hold.

**Proved:**
- So every rung is true within its figure, for your size. It has the size once, on the left, and pi
  once, on the right.
- A rung's figure is below the true gap of the rung above.
- Of the rungs that it finds, the search stops at the first that's within the tolerance, and rightly
  says whether there was one.

**Only tested:** that no rung is missing; that a figure is rounded up no further than it has to be,
and finds its rung when it's given as the tolerance; the `(shared)` marks; and what follows the last
rung. The rungs are compared with src/model.tests and src/plain.tests. test/ladder.py checks whole
ladders against a search to 60 digits at limits up to 6, and against single searches up to 10, which
slow/large_limits.py takes to 11.

### A filled formula is true as it's written
**Checked on every run:** the number that `--fill` writes is read back from its text, and the formula
is worked out afresh with it. It gets more places until that holds.

**Proved:**
- So the formula is true within the tolerance for that number, as well as for your size.
- Each rung is true within its figure for its number. If it's within the tolerance for your size,
  it's within it for its number too.
- Giving a rung its number leaves its formula, its figure and its mark as they were.

**Only tested:** that the number is your size, rounded, and to no more places than NOTES.md says; that
such a number is always found; that the same formulas are chosen with and without `--fill`; and that
a size gets the same formulas however it's written. test/labels.py checks these to 60 digits, for
drawn sizes and tolerances.

### No shorter formula is true, and "No formula" is right
This is **only tested** as a whole, and it has an exception. Two values count as one if they *match*:
if they agree to about 28 digits, or as few as 19 after a subtraction has cancelled most of them. The
search keeps just one of the two, so it can miss a formula that needs the other. NOTES.md has an
example.

Some parts of the search are **proved**, each by itself. "How it works" says what they're for.

| Part | What's proved | Where the proof stops |
|-|-|-|
| Shards and excerpts (src/runs.stet) | The operands that are picked for a span of values include all whose results overlap it, however they round. | Choosing the spans, and copying the results into a shard |
| Dropping repeats (src/entry.stet) | A shard comes out sorted. None of its values matches another, or one marked as having a shorter expression. A usable value is dropped only for a match, direct or through others, that's shorter or no later in the order of expressions. | Working out the digits, how many of them make a match, and which shard takes a value at its edge |
| Levels (src/level.stet) | The index finds every entry that overlaps a span, and the bitmap rules out no span that has one. | That a whole level is in order is checked each time that one is made, and the program panics if it isn't. |
| Pointing back to the parts (src/tables.stet) | The number for an operation and its operands reads back as just those. An entry's expression has its level's length, and uses the size or pi as its side should. | Storing that number beside the right value |
| Scans (src/scan.stet) | Cutting the picked operands into scans drops none. The margin for rounding is wide enough, as a share of the value, wherever it's under 1%. | That the scan uses that margin rightly, and lets through any value whose margin is wider |
| The filter (src/filter.stet) | It has every key that was added, whether they're added or tested singly, in groups or in ranges. | How the sieve uses it |
| The sweep (src/sweep.stet) | It returns every pair whose bounds, as floats, are no further apart than the tolerance. | Which levels and spans are swept, ruling a pair out by its 28 digits, and picking the best formula |

**Only tested:** the last column, how the parts fit together, that every way to make an expression
is listed, and that an entry's bounds hold its true value. A tolerance of 0 gets "No formula" with
no search, which takes for granted that pi is transcendental.

| What it's compared with | Limits | Where |
|-|-|-|
| A check of every pair, with the order of ties | up to 5 | src/model.tests |
| A plain version that builds every table whole | up to 6 | src/plain.tests |
| Every expression's value, to 60 digits, for sizes a hair from a simple number | up to 5 | src/tables.tests |
| A search to 60 digits, for such sizes, on both sides of each answer's gap | 4 to 7 | test/many_digits.py |
| A reference in Python, at tolerances just above and below each answer's gap | 7 and 8 | test/reference.py |
| Planted formulas, at a tolerance a hair above their gap | 8 to 10 | test/planted.py |
| Whole tables, for thousands of near pairs and not just the best | 9 and 10 | test/near_pairs.stet |
| The tables' arithmetic, for the key of every value that a scan wants | 8 to 11 | test/long_scans.stet |
| 91 answers that were recorded from whole tables | 9 to 11 | test/day.sh |
| The reference at 9, and more planted formulas | 9 to 11 | slow/large_limits.py |

`stet test --scripts` runs all but the last, which takes some minutes. Run that as
`PROGRAM=out/shoe-to-pi slow/large_limits.py`.

### The same answer every time
It's **only tested** that the answer and the ladder are the same for any number of threads and any
size of shard. The times above were measured by hand. test/near_pi.py checks that sizes near pi stay
quick, test/ladder.py that the longest ladder does, and test/long_numbers.py that a ladder does for a
size, a step or a tolerance with 100,000 digits.
