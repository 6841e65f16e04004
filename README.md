# Shoe Size to Pi

This is a command for numerologists. You give it your shoe size and a *tolerance*, which is how far
from equal you'll let two numbers be. It prints the shortest formula that has your size on one side
and pi on the other, and that's true within that tolerance.

## Finding a formula
Build it with the Stet compiler, and then run it with a size and a tolerance.

    $ stet release -o out/shoe-to-pi
    $ out/shoe-to-pi 42 1e-6
    6 / (size + 3 / 8) + 3 = pi

      size    42
      left    3.1415929203539825
      right   3.141592653589793
      gap     2.67e-07
      length  10 symbols

The *gap* is the true difference between the two sides, rounded up. You can quote it, or give it back
as the tolerance and get the same formula. If no formula is close enough, the command says so.

    $ out/shoe-to-pi 42 1e-9 --limit 3
    No formula with up to 3 symbols on each side holds within 1e-9.

It exits with 0 for a formula, 1 if there's none, and 2 for a mistake in the command line.

### The rules of the game
- The left side uses your size once, and the right side uses pi once. Both may use the digits 1 to
  9, `+`, `-`, `*`, `/`, `^2` and `sqrt`.
- Each name, digit and operation is one symbol, and parentheses are free. `--limit` is the most
  symbols on each side, from 1 to 11, and it's 9 by default. A formula's length counts both sides.
- An expression is discarded if any part of it is undefined, below 0.001 or above 1,000,000, or if
  rounding leaves a part with fewer than about six good digits. A whole side has to be at least 1.
- A formula holds if its sides differ by no more than the tolerance. That's absolute, but each side
  is at least 1, so it holds on a relative reading too. A tolerance of 0 never has a formula.
- Among the shortest, the smallest gap wins. Ties then go to the shorter left side, the smaller left
  side and the smaller right side.

NOTES.md has the finer rules.

### Seeing how near each length can come
`--ladder` lists ever closer formulas, so you needn't guess a tolerance.

    $ out/shoe-to-pi 9.5 --ladder --limit 4
    length  within    formula
         2  6.36e+00  size = pi  (shared)
         3  5.94e-02  sqrt(size) = pi  (shared)
         4  2.51e-02  size / 3 = pi
         5  1.69e-02  sqrt(sqrt(size)) = sqrt(pi)  (shared)
         6  7.06e-03  sqrt(size / 3) = sqrt(pi)
         7  8.96e-05  size / 8 = pi / sqrt(7)

- Each line is a *rung*, which is the closest formula of its length, if that beats all shorter ones.
- The `within` column has its gap, rounded up. Give that as the tolerance, and you get that formula.
- `(shared)` means that it also holds, within that gap, for the size one step smaller or larger.
  `--step` sets the step, which is otherwise 0.5. It's written like a size, or as a fraction such as
  `2/3`.
- With a tolerance, the ladder stops at the first rung that's within it. If none is, it prints them
  all and then the "No formula" line, and exits with 1. It also exits with 1 if there are no rungs.

### Using the label on your shoe
The size may be written as it is on the shoe's *label*, in quotes, as `"9 1/2"` or `"42 2/3"`. It
stands for exactly that number. A fraction alone isn't a size, since 41/42 on a shoe means two.

`--fill` writes your number in place of the word `size`, with or without `--ladder`.

    $ out/shoe-to-pi "10 1/4" 1e-4 --fill --limit 5
    3 / 10.25 * 5 = sqrt(pi - 1)

      size    10 1/4
      left    1.4634146341463414
      right   1.4634181403788165
      gap     3.51e-06
      length  9 symbols

The number is rounded to two places, unless the formula needs more to stay true. So `"42 2/3"` is
42.67 in `42.67 = pi` within 40, but at 1e-6 it's `4 - 7 / sqrt(42.6667) = sqrt((6 - pi) * 3)`. The
gaps, the marks and the lines under a formula are always those of your exact size, and the `size`
line shows what you typed.

## What's proved, and what's only tested
**It's proved that a printed formula is true. It's only tested that it's the shortest, and that "No
formula" is right.**

Every formula and its gap are checked on every run, by working them out afresh with big numbers, and
nothing that fails is printed. That check is proved to be right, square roots and pi included, and so
these are **proved**:
- Every formula, and every rung, has your size once on the left and pi once on the right. No part of
  it is undefined, and for your exact size it's true within the gap that's printed for it.
- A single formula is true within your tolerance, and its `gap` line is never above that.
- The number that `--fill` writes keeps a single formula true within your tolerance, and a rung true
  within its printed gap. A rung that's within your tolerance stays within it.

These are **only tested**:
- No shorter or closer formula is missed, and nor is a rung. NOTES.md has two known exceptions,
  whose examples take sizes of over 30 digits.
- The answer is the same on every run, for any number of threads, and however you write your size.
- Each part of a formula is in range, and each side is at least 1 and within the limit.
- A gap is rounded up no further than it has to be, and giving it back prints the same formula.
- The `(shared)` marks are right. `--fill` writes your size, rounded, and changes nothing else.
- Your numbers are read rightly, and the formula is written out rightly. So are the other lines and
  the exit code, and the command ends without a panic.

The prover has no real numbers, so src/meaning.stet says what "true" means, by fractions on either
side of each value. It takes for granted Machin's formula for pi, and that an arctangent lies
between any two successive sums of its series. That a tolerance of 0 has no formula takes for granted
that pi is transcendental.

## Time and memory
It uses every core, unless `STET_CORES` says how many. These times were measured by hand.

| `--limit` | Values, for size 42 | Reaches about | A whole search on 4 cores | Memory |
|-|-|-|-|-|
| 9 | 7 million | 1e-12 | 0.02 s | 15 MB |
| 10 | 50 million | 1e-13 | 0.1 s | 60 MB |
| 11 | some 350 million | 1e-15 | 1 s | 300 MB |

A short formula is found sooner. For a real shoe size, a whole ladder takes under 0.1 s at the default
limit, and about 3 s and 300 MB at 11.

The exception is a size that matches pi, or something simple that's made from it, to eight digits or
more, as 31.41592653589793 does. With a ladder, or a tolerance that's too small for that match, it
takes about 1 s and 260 MB at the default limit, and up to a minute and 12 GB at 11. If it matches to
over 25 digits, even the default limit is slow. A search takes 6 s for 30 digits and 50 s for 1,000,
and a ladder takes 10 s for 30.

Otherwise a long number costs little, since its digits are only used as far as they're needed. A
ladder takes about 0.1 s for a size or a step with 100,000 digits. If the last of those decides
something, such as a `(shared)` mark, that adds about 3 s.

## For a programmer
### How it works
src/question.stet reads the command line, and src/main.stet prints the answer. Between them, the
search goes through these steps.

1. **It builds the short tables.** A *level* is the sorted table of one side's values of one length
   (src/level.stet). Each *entry* in it is 24 bytes, with bounds on a value, an offset that places it
   between them to about 28 digits, and a number that points back to its operation and operands
   (src/entry.stet, src/precise.stet). Threads build a level in *shards*, each of which is one span
   of values (src/tables.stet). The shortest levels that don't depend on the size are built at
   compile time (src/prebuilt.stet).
2. **It finds where the long tables may meet.** The two longest levels have nearly all the values, and
   aren't stored. A *scan* works out a shard's values roughly, in single floats (src/scan.stet). The
   *sieve* puts one side's in a *filter*, which is a small set that may give false alarms, and tests
   the other side's against it (src/sieve.stet). That leaves a few *spots* where the sides may meet.
   For a short formula, the spots are just the values of its shorter side.
3. **It builds only the entries at those spots.** That part of a level is called an *excerpt*
   (src/excerpts.stet).
4. **It checks the near pairs.** A *sweep* walks along the size's entries and pi's together, to find
   pairs that may be near enough (src/sweep.stet, src/search.stet). Each of those is worked out
   afresh with big numbers, to as many digits as it takes to decide (src/exact.stet).

A ladder is one such search, whose tolerance narrows to each rung's gap as it's found. After the
search, big numbers also give each printed gap, which the code calls a *figure* (src/figure.stet), the
marks (src/ladder.stet) and the number that `--fill` writes (src/fill.stet). A figure or a number is
read back from its text before it's checked, so what's checked is what's printed.

Some of these parts have proofs of their own. How they fit together is only tested, and so are the
last column, that every way to make an expression is listed, and that an entry's bounds hold its value.

| Part | What's proved | Where the proof stops |
|-|-|-|
| Shards and excerpts (src/runs.stet) | The operands that are picked for a span of values include all whose results overlap it, however they round. | Choosing the spans, and copying the results into a shard |
| Dropping repeats (src/entry.stet) | A shard comes out sorted, and no two of its values *match*, or agree to about 28 digits. None matches one that's marked as having a shorter expression. A usable value is dropped only for a match, direct or through others, that's shorter or no later in the order of expressions. | Working out the digits, how many of them make a match, and which shard takes a value at its edge |
| Levels (src/level.stet) | Looking up a span finds every entry that overlaps it. | That a whole level is in order is checked each time that one is made. |
| Pointing back (src/tables.stet) | The number for an operation and its operands reads back as just those. An entry's expression has its level's length, and uses the size or pi as its side should. | Storing that number beside the right value |
| Scans (src/scan.stet) | Cutting the picked operands into scans drops none. The margin for rounding is wide enough, as a share of the value, wherever it's under 1%. | That the scan uses that margin rightly, and lets through any value whose margin is wider |
| The filter (src/filter.stet) | It has every key that was added. | How the sieve uses it |
| The sweep (src/sweep.stet) | It returns every pair whose bounds, as floats, are no further apart than the tolerance. | Which levels and spans are swept, ruling a pair out by its 28 digits, and picking the best formula |
| The ladder (src/search.stet, src/ladder.stet) | It stops at the first rung found that's within the tolerance, and rightly says whether there was one. A rung's figure is below the true gap of the rung above, and filling it in changes only its number. | Finding the rungs, and what follows the last |

### The tests
`stet prove` checks the proofs, and `stet test --scripts` runs the tests in src/ and the scripts in
test/. These compare the search with something simpler, at the values of `--limit` shown.

| What it's compared with | Limits | Where |
|-|-|-|
| A check of every pair, with the order of ties | up to 5 | src/model.tests |
| A plain version that builds every table whole | up to 6 | src/plain.tests |
| Every expression's value, to 60 digits, for sizes a hair from a simple number | up to 5 | src/tables.tests |
| A search to 60 digits, for such sizes, on both sides of each answer's gap | 4 to 7 | test/close_calls.py |
| That search for whole ladders, and then single searches for longer ones | 3 to 10 | test/ladder.py |
| A reference in Python, at tolerances just above and below each answer's gap | 7 and 8 | test/reference.py |
| Made-up formulas, at a tolerance a hair above their gap | 8 to 10 | test/planted.py |
| Whole tables, for thousands of near pairs and not just the best | 9 and 10 | test/near_pairs.stet |
| The tables' arithmetic, for every value that a scan works out | 8 to 11 | test/long_scans.stet |
| 91 answers that were recorded from whole tables | 9 to 11 | test/day.sh |

Of the other scripts, gap_line.py and labels.py check `gap` lines, labels and `--fill` to 60 digits,
threads.sh tries different numbers of threads, and near_pi.py and long_numbers.py check that awkward
numbers stay quick. The rest of test/ is their helpers: program.py runs the command, readings.py and
rungs.py read what it prints, sizes.py draws sizes, and many_digits.py is the search to 60 digits.

`PROGRAM=out/shoe-to-pi slow/large_limits.py` takes the reference to a limit of 9, and the made-up
formulas and the ladders to 11. It takes some minutes, so it's run by hand.
