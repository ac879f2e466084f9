# Notes

## Open questions about the spec
None.

## Rules that must always hold
1. A cat occupies at most one trap in an evening, and a trap holds at most one cat.
2. The colony's total never changes.
3. New captures never exceed the veterinary places booked for their evening.
4. The suggested number of evenings is the smallest that reaches the requested chance, if any within
   the limit does.
5. The odds are exact, and the printed odds never promise more than the exact ones.
6. We're never told that an addition helps more, or catches more cats, when it doesn't, nor that
   neither does when one does.
7. The odds are between 0 and 1, and never fall as evenings are added.
8. The expected catches are exact before they're rounded.
9. Nothing within the limits is refused for its size, and nothing beyond them is worked out. They
   are 200 cats in all, 365 for `--evenings` and `--max-evenings`, 100 plans in a search, and
   9,223,372,036,854,775,807 for traps and for places.
10. No qualifying plan in the ranges costs less than the chosen one, and a plan that falls short is
    chosen only if all do.
11. Every plan in the ranges is listed once, with the figures that a run of that plan alone gives.
12. Costs are exact before they're rounded.
13. With `--book-as-needed`, no evening books more places than the goal still needs, or more than
    `--places`. So by rule 3, no cat beyond the goal is caught.
14. The places booked and unused are exact before they're rounded.
15. A plan that's called almost as close prints the chosen plan's odds and cats caught, at a lower
    cost, and no such plan costs less. If the "Closest plan" has one, we're always told.
16. Every large run says so before its work begins, and no other run does. README.md's "Limits" says
    which are large.

## Other rules
- Places are booked for each evening, and an unused one doesn't carry over.
- If the goal is reached early, the neighbors finish that evening and book no more, so the evenings
  after it add no unused appointments.
- Only a cat's first capture changes its readiness. One that's already neutered counts as having
  been caught once.
- A trap isn't reset after a neutered cat enters it. It stays occupied until the evening ends.
- A newly neutered cat is back by the next trapping evening, which needn't be the next day.
- An addition "helps" if it raises the exact odds of the goal, by any amount. A goal that's already
  certain gets "Neither another trap nor another evening helps".
- A tie or a "Neither" never gets "The difference is too small to show", and nor do the fractions
  of `--exact`. Two odds of <0.01% print alike, but <0.01% and 0.00% don't.
- A refusal for size names every option that's over a limit, however many digits it has. For the
  colony, that's both `--bold` and `--shy`, and for a search, both `--traps` and `--places`. It comes
  before a complaint that the neutered cats or the goal are too many, but after one about a value
  that's too low or can't be read, or a range that runs backward.
- A goal or a chance of 0 is already met, so the suggestion is 0 evenings. A colony with no
  unneutered cats has a goal of 0.
- `--evenings` may be above `--max-evenings`, which only limits the suggestion. The extra evening in
  the comparison may be above it too, and may be the 366th.
- The table runs to the suggestion, or to the limit if there's none, or to `--evenings` if that's
  later.
- There has to be at least one trap and one place, and the goal can't be more than the unneutered
  cats. Options that make no sense are refused with exit code 2. A chance that's out of reach isn't
  an error.
- A kind's `--…-enters` is needed even if there are no cats of that kind.
- A range such as `3-3`, or a cost of 0, starts a search too, even though there's only one plan.
- A range that runs backward, lacks an end or starts below 1 is refused by its option's name, and so
  is a cost that isn't from 0 to 1000000 with up to two decimals.
- A cost's decimals are counted as they're typed, so `1.500` is refused, since in Turkey that's how
  1500 is written. A cost has no exponent.
- A large run warns even if it turns out to be quick, as with a goal or a chance of 0. A
  `--max-evenings` above 60 counts even if `--evenings` is lower.
- A search's table with no plans is left out, with its heading. Its tables and costs have no
  thousands separators, but the traps and places of the chosen plan's line and of "Almost as close
  for less" have them, as "Each evening:" does.
