# Notes

## Open questions about the spec
None.

## Rules that must always hold
1. A cat occupies at most one trap in an evening, and a trap holds at most one cat.
2. The colony's total never changes.
3. New captures never exceed the veterinary places booked for their evening. No evening books more
   than `--places`, or with `--book-as-needed`, more than the goal still needs.
4. Every figure is exact before it's rounded, and the printed odds never promise more than the exact
   ones.
5. The odds are between 0 and 1, and never fall as evenings are added.
6. The suggested number of evenings is the smallest that reaches the requested chance, if any within
   the limit does.
7. We're never told that an addition helps more, or catches more cats, when it doesn't, nor that
   neither does when one does.
8. A search lists every plan in the ranges once, with the figures that a run of that plan alone
   gives. No qualifying plan costs less than the chosen one, and a plan that falls short is chosen
   only if all do.
9. A plan that's called almost as close prints the chosen plan's odds and cats caught, at a lower
   cost, and no such plan costs less. If the "Closest plan" has one, we're always told.
10. Nothing within README.md's "Limits" is refused for its size, and nothing beyond them is worked
    out.
11. Every large run says so before its work begins, and no other run does.

## Other rules

### Evenings and the goal
- Only a cat's first capture changes its readiness. One that's already neutered counts as having
  been caught once.
- A goal or a chance of 0 is already met, so the suggestion is 0 evenings. A colony with no
  unneutered cats has a goal of 0. A chance that's out of reach isn't an error.
- `--max-evenings` only limits the suggestion. `--evenings` and the comparison's extra evening may be
  above it.
- An addition "helps" if it raises the exact odds of the goal, by any amount. A goal that's already
  certain gets "Neither another trap nor another evening helps".

### What's printed
- The table of evenings runs to the suggestion, or to the limit if there's none, or to `--evenings`
  if that's later. Any table with no rows is left out, with its heading.
- A tie or a "Neither" never gets "The difference is too small to show", and nor do the fractions
  of `--exact`. Two odds of <0.01% print alike, but <0.01% and 0.00% don't.
- Tables and costs have no thousands separators, but the traps and places in a sentence have them.

### Refusals
- A command that makes no sense is refused with exit code 2, by the name of the option at fault.
  There has to be at least one trap and one place, a range needs both ends and can't run backward,
  and the goal can't be more than the unneutered cats.
- A kind's `--…-enters` is needed even if there are no cats of that kind.
- A cost's decimals are counted as they're typed, so `1.500` is refused, since in Turkey that's how
  1500 is written. A cost has no exponent.
- A refusal for size names every option that's over a limit, however many digits it has. For the
  colony, that's both `--bold` and `--shy`, and for a search, both `--traps` and `--places`. It comes
  before a complaint that the neutered cats or the goal are too many, but after one about a value
  that's too low or can't be read, or a range that runs backward.
