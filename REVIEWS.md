# Reviews

## 2027-01-07, of 26df71a
**No bug found.**

### What I tried
- **Missing formulas.** I wrote a separate search that builds every table whole, to about 30 digits,
  and compared its closest gap at each length with the ladder's. They agreed for 165 shoe sizes
  (whole, halves, thirds and millimeters) at limit 9, 17 sizes at 10, 4 at 11, and 64 at each limit
  from 1 to 8. Those include 0.001, 1, 1000000 and labels such as `0 1/999`.
- **Each rung** of those ladders, to 120 digits: its figure, its `(shared)` mark with six different
  steps, and the number that `--fill` writes, on 1, 2, 3 or 7 threads. I gave each figure back as the
  tolerance, or at limits 10 and 11 a sample of them.
- **Awkward sizes.** The same rung checks for 252 sizes that are a hair from a simple number or from
  something made of pi. Ladders for pi to 100 to 1,000 digits, at limit 5, were true too.
- **Rules that meet.** About 22,000 drawn sizes and tolerances, with and without `--fill` and
  `--ladder`, and with each size spelled two ways.
- **The command line.** About 70 odd sizes, steps and tolerances, and a full disk for the output.
- **Speed.** A filled ladder at limit 11 took at most 2.7 s and 311 MB for each of the 165 shoe sizes.

### For the owner to decide
1. **`--fill` often writes more than two places for a third of a size.** This is the open question in
   NOTES.md. `"42 2/3" --ladder --fill -l 6` writes 42.67, 42.6667, 42.666667 and 42.6666667 in one
   ladder, and a rung at limit 11 can need 15 places or more. The ticket asks for two, but two would
   make those formulas false, which SPEC.md rules out.
2. **A size that's nearly made from pi can use up a laptop's memory, with no warning.** You've accepted
   10 GB for one that's nearly pi. `31.41592653589793 --ladder --fill -l 11` took 62 s and 12 GB, and
   `42.14159265358979` took 46 s and 11 GB. No shoe has such a size.
3. **A ladder is slow for a size with tens of thousands of digits,** even one that's far from pi.
   For 42.333…, it took 2.4 s with 10,000 digits and 21 s with 30,000. With 130,000 and `--fill`, I
   stopped it after 200 s. Nothing limits a size's length.

NOTES.md's two examples of a wrong "No formula" still give it. You've settled both, and they take
sizes of over 30 digits.

## 2027-01-07, of 643b9af
**No bug found.** The code is the same as in the review above, so I looked where that one didn't.

### What I tried
- **Which formula is printed, and how it's spelled.** The last review's search compared only gaps. Mine
  builds whole tables to 33 digits, and follows the written order of ties and of expressions. For 130
  sizes at limits 5 to 9, it gave the same formula, letter for letter, in all 650 ladders and about
  18,500 single searches. Their tolerances were powers of ten, and a hair below each rung's gap.
- **Other kinds of size.** Those 130 include quarters, eighths, sixteenths, centimeters, and what a
  spreadsheet leaves, such as 42.666666666666664, 9.499999999999998 and 10.300000190734863.
- **Single searches at limit 11.** For 48 of those sizes, 240 searches from 1e-12 to 1e-16 each gave the
  formula that the ladder called for, on 4 to 256 threads.
- **Parts at the edge of their range.** About 1,000 filled ladders at limits 8 to 10, for sizes of up to
  40 digits that put a part near 0.001 or 1,000,000, or make a subtraction cancel. None panicked or
  took a second. Every rung was true as written, and the last one's figure found its formula.
- **`--fill`** for 400 labels in thirds, sixths, eighths and sixteenths. All of about 6,000 rungs were
  true as written, and rounding took no side below 1.
- **Where a size near pi gets costly.** README.md's "eight digits" is right. At limit 11, 15 sizes that
  match to seven digits or fewer, such as `3 1/7`, `3 16/113` and 9.869604, took under 5 s and 370 MB.
  3.1415927 and `97 9/22`, whose fourth root is nearly pi, took up to 12 s and 1.5 GB.
- **The surroundings.** Six runs under Valgrind, which has no AVX-512, printed the same as without it.
  So did 24 copies at once. Bad values of `STET_CORES`, arguments that aren't UTF-8, a label without
  its quotes and a closed output each got a clear message.

### For the owner to decide
The three points above still stand. This one is new, and small.

4. **The `gap` line is rounded to the nearest, while a ladder's figure is rounded up.** So giving it back
   as the tolerance may not find its formula. `42 1e-3` prints `sqrt(sqrt(size)) = 8 / pi` with a gap of
   0.000749, where the ladder says 7.50e-04, and `42 0.000749` prints a longer formula. It can also
   look larger than the tolerance: `42 2.6677e-7` shows 2.67e-07. The formulas are right in each case,
   and only a ladder's figure is promised to find its formula.
