# Reviews

## 2027-01-09, at a10607d
**No bug found.**

### What was tried
- **Whole reports.** 38,622 random commands matched an independent model in exact fractions, byte
  for byte. About a third were searches, and over half had `--book-as-needed`. Most had up to 6 cats,
  and 1,529 were drawn from up to 12 or 22. They mixed chances of 0%, 0.01%, 99.99% and 100%, goals
  from none to all, 0 evenings, `--evenings` beyond the limit, the largest traps and places, tied
  costs and `--exact`.
- **Large colonies.** Nine runs of 60 to 200 cats agreed with a simulation. For two of them, with 5
  of 200 cats left, all 263 and 365 rows also matched a floating-point model.
- **Odd input.** About 150 commands had signs, commas, exponents, other scripts' digits, bad UTF-8,
  broken ranges, repeated options or numbers just past a limit. Each was read sensibly, or refused
  with exit code 2. A report that can't be written ends with a message and a failing exit code.
- **README.md's examples** print what it shows, and the times that were tried are close to its own.
  A half-unneutered colony of 200 wasn't run for 365 evenings or as a search.

### For the owner to decide
These follow the tickets, and README.md names them, but each could hurt a user.

1. **The closest plan can cost far more for a gain that doesn't show.** Every one of these 25 plans
   prints 99.99% and 5.00 cats. The chosen one, 12 traps and 5 places, costs 4787.56, while 8 traps
   and 1 place cost 1944.93. Nothing says that the difference in odds is too small to show, as the
   comparison of a trap and an evening would. Should a search say so?

       --bold 8 --bold-neutered 6 --bold-enters 60 --bold-reenters 80 --shy 4 --shy-neutered 1
       --shy-enters 30 --shy-reenters 5 --traps 8-12 --places 1-5 --chance 100 --max-evenings 60
       --trap-cost 200 --unused-cost 100

2. **A run within the limits can print nothing for minutes.** This took 43 seconds with 6 traps and
   4 places. With 20 of each it was stopped after four minutes, at 350 MB. So was a colony of 100,
   all unneutered, with 100 of each, at 630 MB. README.md warns of slow runs, but the command
   doesn't. Should it say that it's working?

       --bold 120 --bold-neutered 60 --bold-enters 60 --bold-reenters 85 --shy 80 --shy-neutered 40
       --shy-enters 20 --shy-reenters 5 --traps 20 --places 20

3. **`--book-as-needed` can get fewer cats neutered** when the goal isn't all of them. Adding it here
   takes the unused places from 1.60 to 0.01, but the cats caught from 6.40 to 5.00. `--help` doesn't
   mention that, and nor did the ticket. Should `--help`?

       --bold 10 --bold-enters 80 --shy 0 --shy-enters 0 --traps 4 --places 4 --goal 5
