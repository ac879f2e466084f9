# The Last Unneutered Cats

This command is for neighbors who look after a colony of street cats and want to get the last of
them neutered. They borrow humane traps, set them in the evening, and book *veterinary places*. A
place is an appointment to neuter one cat that's caught that evening, and it goes unused if no cat
is caught for it.

The last cats are hard to catch, because bold ones that are already neutered keep taking the traps.
The command works out the exact odds of catching them, suggests a number of evenings, and says
whether another trap or another evening would help more. It can also search for the cheapest numbers
of traps and places.

Much of the working is proved, but it starts from one evening's odds, which are only tested.
"How it's checked", at the end, says which is which.

## Planning the evenings
Build the command with `stet build`, and then run it from the same folder:

    tmp/main --bold 8 --bold-neutered 6 --bold-enters 60 --bold-reenters 80 \
      --shy 4 --shy-neutered 1 --shy-enters 30 --shy-reenters 5 \
      --traps 4 --places 2 --goal 4 --chance 80

That's 8 bold cats, 6 of them neutered. Each tries a trap on 60% of evenings, or 80% once it has been
caught. There are also 4 shy cats, 1 of them neutered, which go from 30% to 5%. The neighbors have 4
traps and 2 places for each evening, and want an 80% chance of catching 4 of the 5 unneutered cats.
The command prints:

    Kind  Cats  Neutered  Enters a trap  After a capture
    Bold     8         6            60%              80%
    Shy      4         1            30%               5%

    Each evening: 4 traps and 2 veterinary places.
    Goal: catch 4 of 5 unneutered cats.

    Evenings  Odds of goal  Cats caught  Places booked  Places unused
           1         0.00%         1.12           2.00           0.88
           2         3.07%         1.97           4.00           2.03
           3        16.25%         2.61           5.94           3.33
           4        33.81%         3.07           7.61           4.55
           5        50.51%         3.39           8.94           5.55
           6        64.18%         3.61           9.93           6.32
           7        74.53%         3.75          10.64           6.89
           8        82.06%         3.85          11.15           7.30

    Suggested: 8 evenings, the fewest with a chance of at least 80%.

    With 8 evenings:
      Odds of reaching the goal: 82.06%
      Expected unused appointments: 7.30

    Another trap helps more than another evening:
      Odds with one more trap: 91.74%
      Odds with one more evening: 87.42%

So they should allow 8 evenings, and expect about 7 appointments to go unused. If they can borrow a
fifth trap, that will do more for them than a ninth evening.

## Options
| Option | Meaning | If it's left out |
|-|-|-|
| `--bold`, `--shy` | Cats of that kind, including the neutered ones. At most 200 together | required |
| `--bold-neutered`, `--shy-neutered` | How many of them are already neutered | 0 |
| `--bold-enters`, `--shy-enters` | Chance that an unneutered cat tries a trap on an evening | required |
| `--bold-reenters`, `--shy-reenters` | The same for a cat that has been caught and neutered | no change |
| `--traps`, `--places` | Traps and veterinary places for each evening, or a range such as `4-10` | required |
| `--book-as-needed` | Book no more places on an evening than the goal still needs. No cat beyond the goal is caught, so fewer may be neutered | every evening books `--places` |
| `--goal` | Unneutered cats to catch | all of them |
| `--chance` | Wanted chance of reaching the goal | 90 |
| `--max-evenings` | Most evenings to suggest, up to 365 | 30 |
| `--evenings` | Evenings to give the odds and the comparison for, up to 365 | the suggestion, or else the limit |
| `--trap-cost` | Paid once for each trap, even if no evening is held | 0 |
| `--evening-cost` | Paid for each evening that's held, so for none after the goal is reached | 0 |
| `--unused-cost` | Paid for each unused place | 0 |
| `--exact` | Also print the results as fractions, which can be very long | |

Chances are percentages with up to two decimals, such as `60` or `2.5%`. Costs are from 0 to 1000000,
with up to two decimals too.

## What it assumes
- Each evening, every cat decides for itself whether to try a trap. Those that do arrive in a random
  order, and each takes a free trap for the rest of the evening.
- Once there's an unneutered cat for every place booked that evening, the empty traps are closed.
- Places are booked for each evening, and an unused one doesn't carry over.
- Every cat is back by the next trapping evening, which needn't be the next day, and those that were
  caught are neutered.
- Once the goal is reached, that evening is finished, and no more are held or booked.
- Another evening comes with its own places, and another trap is there on every evening.

The cats and places in the table are averages of the totals so far, rounded to the nearest hundredth.
Odds are rounded down, so 100.00% means certain, and tiny odds are shown as <0.01%. The suggestion
and the comparison use the exact odds, which are only as good as the chances that you enter.

## Booking only what's needed
With `--book-as-needed`, each evening books `--places`, or as many places as the goal still needs at
the start of that evening, whichever is fewer. With 3 places and 5 cats to catch, an evening books 3
while no more than two have been caught, 2 once three have, and 1 once four have. The first evening
follows this too, and so do the comparison's extra evening and its plan with one more trap.

The places booked and unused go by these bookings. If you add the option to the first example, the
unused appointments fall from 7.30 to 5.45, and the report says "Each evening: 4 traps and up to 2
veterinary places."

The odds of the goal stay the same. But a cat beyond the goal has no place and isn't caught, so the
cats caught can be fewer if `--goal` isn't all of them. In that example they fall from 3.85 to 3.80.

The option doesn't start a search. In one, it applies to every plan, and the costs and the ranking
follow from it. An evening that's held costs the same however few places it books. The "Places"
column shows each plan's number from `--places`, and the chosen plan's line says "up to" as well.

## Another trap or another evening
The one that gives the higher exact odds of the goal helps more. If the odds with each are exactly
zero, and not merely <0.01%, the report compares the unneutered cats that you can expect to catch.
Here, a few evenings with 2 places can't be enough for 20 cats:

    tmp/main --bold 10 --bold-enters 65 --bold-reenters 50 \
      --shy 10 --shy-enters 20 --shy-reenters 5 \
      --traps 4 --places 2 --evenings 3 --max-evenings 3

The report ends with:

    Neither another trap nor another evening brings the goal within reach:
      Odds with one more trap: 0.00%
      Odds with one more evening: 0.00%

    Another evening catches more cats than another trap:
      Cats caught as planned: 5.98
      Cats caught with one more trap: 6.00
      Cats caught with one more evening: 7.91

The second heading goes by the exact catches, and `--exact` then ends with those too. If a winner's
figure prints like the loser's, by odds or by cats, its block ends with "The difference is too small
to show."

## Choosing the traps and places
Any range or cost option starts a search, even a range of `3-3` or a cost of 0. A range includes
both ends, and each pair of traps and places is a plan:

    tmp/main --bold 8 --bold-neutered 6 --bold-enters 60 --bold-reenters 80 \
      --shy 4 --shy-neutered 1 --shy-enters 30 --shy-reenters 5 \
      --traps 4-5 --places 1-2 --goal 4 --chance 80 --max-evenings 7 \
      --trap-cost 200 --evening-cost 150 --unused-cost 100

It prints this, and then the chosen plan's whole report, whose extra trap may be beyond the range:

    Plans with a chance of at least 80%, cheapest first:
    Traps  Places  Evenings  Odds of goal  Cats caught  Places unused     Cost
        5       2         7        86.99%         3.93           5.37  2234.80

    Plans that fall short, closest first:
    Traps  Places  Evenings  Odds of goal  Cats caught  Places unused     Cost
        5       1         7        76.63%         3.74           1.97  2053.38
        4       2         7        74.53%         3.75           6.89  2287.17
        4       1         7        61.58%         3.55           2.57  1974.03

    Cheapest plan: 5 traps and 2 veterinary places.
      Expected evenings held: 4.65
      Expected cost: 2234.80

A plan has the evenings that its own report would use: `--evenings`, or else its suggestion, or else
the limit. It qualifies if its odds with those evenings reach `--chance`. Its cost is the expected
total of the three costs.

Qualifying plans rank by lowest cost. The rest rank by highest odds, then most cats caught, then
lowest cost. Remaining ties go to fewer traps, then fewer places. The exact figures are compared, so
two that print alike may not tie. The first row is the chosen plan. If none qualifies, it's called
the "Closest plan", and the exit code is still 0. `--exact` ends with its cost as a fraction.

The closest plan can cost far more for a gain that's too small to show. So of the plans whose odds
and cats caught both print just like its own, the search finds the one with the lowest exact cost,
or the first in the table if several tie. If that cost prints lower, the block gets one more line.
This search asks for certainty, which no plan can give:

    tmp/main --bold 8 --bold-neutered 6 --bold-enters 60 --bold-reenters 80 \
      --shy 4 --shy-neutered 1 --shy-enters 30 --shy-reenters 5 \
      --traps 8-12 --places 1-5 --chance 100 --max-evenings 60 \
      --trap-cost 200 --unused-cost 100

All 25 plans print 99.99% and 5.00 cats, and their table is followed by:

    Closest plan: 12 traps and 5 veterinary places.
      Expected evenings held: 5.78
      Expected cost: 4787.56
      Almost as close for less: 8 traps and 1 veterinary place, at 1944.93.

The report that follows is still the closest plan's. A "Cheapest plan" never gets this line, and
`--exact` adds nothing for it.

## Limits
A colony can have at most 200 cats, counting both kinds, neutered or not. `--evenings` and
`--max-evenings` can be at most 365, though the comparison's extra evening may be the 366th. A search
can have at most 100 plans. Anything larger is refused at once, with exit code 2 and a message that
names the options and the limit. Traps and places can be as many as 9,223,372,036,854,775,807, and
more are refused as out of range.

**Runs near the limits can still be very slow.** With half the cats unneutered, 6 traps, 4 places and
30 evenings, 40 cats take 0.2 seconds, 100 take a few seconds and 200 take about a minute. With 365
evenings, 40 cats take 4 seconds and 100 take over two minutes, and 200 take far longer. Chances with
decimals can take over twice as long, and more traps and places take longer too. A search takes
about as long as its plans would one by one, and often half that: 100 plans for 100 cats and 30
evenings take a minute and a half.

**Many unneutered cats with many traps and places can take gigabytes of memory, even for one
evening.** One evening for 200 unneutered cats, with 200 traps and 200 places, had taken 3.2 GB after
40 minutes, and hadn't finished. Such runs are still accepted.

A run is *large* if the colony starts with more than 50 unneutered cats, counting both kinds,
whatever `--goal` is. More than 20 are enough if it's a search, even of one plan, or if `--evenings`
or `--max-evenings` is above 60. Before a large run starts its work, it prints this on standard
error, and then goes on without asking, even if the line can't be written:

    This is a large run. It can take minutes or hours, and gigabytes of memory. Press Ctrl-C to stop it.

That's only a rule of thumb. **Other runs can be slow too,** and a large one may be quick, as it
can be with a goal or a chance of 0.

## How it's checked
**The odds of each catch on a single evening are only tested.** The proofs start from those odds, so
"exact" below means exact if they're right. The proofs are also only about runs that finish. That a
run finishes without a panic is only tested.

`stet prove --thorough` checks the proofs, and `stet test --thorough --scripts` runs the tests.

### One evening
It's proved that an evening catches no more unneutered cats than remain, or than it has traps or
booked places. It's also proved that every way that the traps can fill is considered, and that in
none do they hold more cats than came, or than there are traps.

The odds of those catches are tested against two slow models, even for evenings that book fewer
than `--places`. One follows each of up to five cats, and the other keeps a tally of up to 20. Every
run also checks that an evening's odds add up to exactly one, and would stop without a report if
they didn't.

### A plan
These are proved:
- The odds, cats caught, evenings held, places booked and places unused are exact, as src/exact.stet
  defines them, and are rounded as "What it assumes" says.
- The numbers of bold and shy cats never change, and the odds never fall as evenings are added.
  Thanks to the check on every run, the odds are between 0 and 1, and the unused places are never
  negative.
- Each evening books `--places`, or with `--book-as-needed`, what the goal still needs if that's
  fewer. With the option, no cat beyond the goal is caught.
- The suggestion is the fewest evenings that reach the chance, and there's none only if every number
  within the limit falls short.
- Another trap and another evening are compared correctly by their exact odds, and also by their
  exact catches just when both of those odds are zero.

It's only tested that `--book-as-needed` keeps the odds of the goal and the evenings held, and leaves
no more places unused, for colonies of up to 36 cats. Whole forecasts are also tested against a
simulation of 18 cats and a formula for 100.

### A search
These are proved:
- Every plan in the ranges is ranked once, and no other is. Each has an exact cost and the evenings
  and figures that it would have alone, and qualifies just when its odds reach the chance.
- The order is the one in "Choosing the traps and places", and the first plan is chosen. So no
  qualifying plan costs less, and a plan that falls short is chosen only if all do.
- The plan that's almost as close for less is the one that's described there, and it's always found
  if there is one.

### The options and the limits
These are proved, once each option has been read and is valid by itself:
- A command is refused just if it's beyond the limits, or has more neutered cats than cats, or a goal
  above the unneutered ones. Nothing is worked out beyond the limits on cats, evenings and plans.
- Any range or cost starts a search, and nothing else does.
- Your counts, goal, costs and way of booking are used unchanged.
- A large run prints one message on standard error before any plan is worked out. No other run does,
  and nor does a command that's refused.

Reading the options is only tested, along with their defaults, the refusals' words, order and exit
code, and that your percentages are used unchanged and for the right cats. So are the warning's
words, that it arrives while the run is working, and that the run goes on if it can't be written.

### What's printed
The wording and layout of reports and searches are only tested. That includes which figure goes
where, how far a table runs, the lowest terms of `--exact`, the lines "The difference is too small
to show" and "Almost as close for less", and that a search ends with the chosen plan's report. For
generated commands with up to five cats and 16 plans, every line has to match the cat-by-cat model.

It's also only tested that small colonies take little memory. Large ones can take gigabytes, as
"Limits" says.
