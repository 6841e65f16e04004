# Reviews

## 2027-01-07, of 26df71a
**No bug found.**

### What I tried
- **Missing formulas.** I wrote a separate search that builds every table whole, to about 30 digits,
  and compared its closest gap at each length with the ladder's. They agreed for 165 shoe sizes
  (whole, halves, thirds and millimeters) at limit 9, 17 sizes at 10, 4 at 11, and 64 at each limit
  from 1 to 8. Those include 0.001, 1, 1000000 and labels such as `0 1/999`.
- **Each rung** of those ladders, to 120 digits: its figure, its `(shared)` mark with six different
  steps, and the number that `--fill` writes, on 1, 2, 3 or 7 threads. I gave each figure back as the
  tolerance, or at limits 10 and 11 a sample of them.
- **Awkward sizes.** The same rung checks for 252 sizes that are a hair from a simple number or from
  something made of pi. Ladders for pi to 100 to 1,000 digits, at limit 5, were true too.
- **Rules that meet.** About 22,000 drawn sizes and tolerances, with and without `--fill` and
  `--ladder`, and with each size spelled two ways.
- **The command line.** About 70 odd sizes, steps and tolerances, and a full disk for the output.
- **Speed.** A filled ladder at limit 11 took at most 2.7 s and 311 MB for each of the 165 shoe sizes.

### For the owner to decide
1. **`--fill` often writes more than two places for a third of a size.** This is the open question in
   NOTES.md. `"42 2/3" --ladder --fill -l 6` writes 42.67, 42.6667, 42.666667 and 42.6666667 in one
   ladder, and a rung at limit 11 can need 15 places or more. The ticket asks for two, but two would
   make those formulas false, which SPEC.md rules out.
2. **A size that's nearly made from pi can use up a laptop's memory, with no warning.** You've accepted
   10 GB for one that's nearly pi. `31.41592653589793 --ladder --fill -l 11` took 62 s and 12 GB, and
   `42.14159265358979` took 46 s and 11 GB. No shoe has such a size.
3. **A ladder is slow for a size with tens of thousands of digits,** even one that's far from pi.
   For 42.333…, it took 2.4 s with 10,000 digits and 21 s with 30,000. With 130,000 and `--fill`, I
   stopped it after 200 s. Nothing limits a size's length.

NOTES.md's two examples of a wrong "No formula" still give it. You've settled both, and they take
sizes of over 30 digits.
