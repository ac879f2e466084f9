# Reviews

## 2027-01-09, at a10607d
**No bug found.**

### What was tried
- **Whole reports.** 38,622 random commands matched an independent model in exact fractions, byte
  for byte. About a third were searches, and over half had `--book-as-needed`. Most had up to 6 cats,
  and 1,529 were drawn from up to 12 or 22. They mixed chances of 0%, 0.01%, 99.99% and 100%, goals
  from none to all, 0 evenings, `--evenings` beyond the limit, the largest traps and places, tied
  costs and `--exact`.
- **Large colonies.** Nine runs of 60 to 200 cats agreed with a simulation. For two of them, with 5
  of 200 cats left, all 263 and 365 rows also matched a floating-point model.
- **Odd input.** About 150 commands had signs, commas, exponents, other scripts' digits, bad UTF-8,
  broken ranges, repeated options or numbers just past a limit. Each was read sensibly, or refused
  with exit code 2. A report that can't be written ends with a message and a failing exit code.
- **README.md's examples** print what it shows, and the times that were tried are close to its own.
  A half-unneutered colony of 200 wasn't run for 365 evenings or as a search.

### For the owner to decide
These follow the tickets, and README.md names them, but each could hurt a user.

1. **The closest plan can cost far more for a gain that doesn't show.** Every one of these 25 plans
   prints 99.99% and 5.00 cats. The chosen one, 12 traps and 5 places, costs 4787.56, while 8 traps
   and 1 place cost 1944.93. Nothing says that the difference in odds is too small to show, as the
   comparison of a trap and an evening would. Should a search say so?

       --bold 8 --bold-neutered 6 --bold-enters 60 --bold-reenters 80 --shy 4 --shy-neutered 1
       --shy-enters 30 --shy-reenters 5 --traps 8-12 --places 1-5 --chance 100 --max-evenings 60
       --trap-cost 200 --unused-cost 100

2. **A run within the limits can print nothing for minutes.** This took 43 seconds with 6 traps and
   4 places. With 20 of each it was stopped after four minutes, at 350 MB. So was a colony of 100,
   all unneutered, with 100 of each, at 630 MB. README.md warns of slow runs, but the command
   doesn't. Should it say that it's working?

       --bold 120 --bold-neutered 60 --bold-enters 60 --bold-reenters 85 --shy 80 --shy-neutered 40
       --shy-enters 20 --shy-reenters 5 --traps 20 --places 20

3. **`--book-as-needed` can get fewer cats neutered** when the goal isn't all of them. Adding it here
   takes the unused places from 1.60 to 0.01, but the cats caught from 6.40 to 5.00. `--help` doesn't
   mention that, and nor did the ticket. Should `--help`?

       --bold 10 --bold-enters 80 --shy 0 --shy-enters 0 --traps 4 --places 4 --goal 5

## 2027-01-09, second review, at 278c5f1
**No bug found.** This one looked at large colonies, long runs and times.

### What was tried
- **Exact fractions for 23 to 200 cats.** For 597 random commands, every fraction of `--exact`
  matched an independent model, which integrates over the cats' arrival times, modulo a 61-bit
  prime. 124 were searches, where the chosen plan and its cost were checked, and 316 had
  `--book-as-needed`. Three more, each with 200 cats and 18 or more traps, were stopped after a minute.
- **The runs that the first review left out or stopped.** These four finished, and their fractions
  matched too. The machine was busy, so the times are rough.

  | Cats | Unneutered | Traps | Places | Evenings | Minutes | MB |
  |-|-|-|-|-|-|-|
  | 200 | 100 | 6 | 4 | 365 | 62 | 770 |
  | 200 | 100 | 4-8 | 2-5, as needed | 30 | 11 | 140 |
  | 200 | 100 | 20 | 20 | 30 | 8 | 460 |
  | 100 | 100 | 100 | 100 | up to 30 | 7 | 640 |

- **The tickets' promises about speed.** Four searches of 16 to 100 plans, for 40 to 200 cats, were
  quicker than their plans one by one, and each row had the evenings, odds, cats and unused places
  of its plan alone. Four ordinary reports were the same, and as quick, as in the builds from before
  searches and before `--book-as-needed`. `--exact` added a second or two at most where it was timed.
- **Printing.** A report of 500 KB came out whole through a stalled pipe, blocking or not, on a narrow
  terminal, and with a Turkish locale set or an empty environment. Ctrl-C stops a long run at once.

### For the owner to decide
The first review's three points are still open, and this adds to its second.

1. **Even a plan for one evening can take gigabytes.** This had printed nothing when it was stopped
   after 40 minutes, at 3.2 GB and still growing. With 20 traps and 20 places it takes 44 seconds.
   It isn't counted as a bug, since the ticket on limits accepts very slow runs near them, and few
   will borrow 200 traps. But README.md speaks only of "hundreds of megabytes". Should it warn of
   gigabytes, or should such a run be made cheaper?

       --bold 120 --bold-enters 60 --bold-reenters 85 --shy 80 --shy-enters 20 --shy-reenters 5
       --traps 200 --places 200 --max-evenings 1 --exact

## Settled since
The owner's ticket "Say when a cheaper plan is almost as close, and when a run may be slow" settled all
four points above. README.md says what the program does now.
