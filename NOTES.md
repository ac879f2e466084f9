# Notes

## Open questions about the spec
The spec is a short brief, so these are decisions that the owner may want to change.
- **Are places booked for each evening, or for the whole effort?** For each evening, the same number
  every time. An unused place doesn't carry over.
- **What happens when the goal is reached early?** The neighbors finish that evening and book no
  more, so the evenings after it add no unused appointments. If all 8 evenings of README.md's example
  had to be booked ahead, 12.15 places would go unused, and not 7.30.
- **Does every capture change a cat's readiness, or only the first?** Only the first. A cat that's
  already neutered counts as having been caught once.
- **Is a trap reset after a neutered cat enters it?** No. It stays occupied until the evening ends.
  With resetting, the example would need 5 evenings, and not 8.
- **When is a newly neutered cat back?** By the next trapping evening, which needn't be the next day.
- **Should a huge colony or number of evenings be refused?** Neither is, since the spec gives no
  limit. But 1,000 cats take over 2 GB, so a typing slip can use up the memory or run for hours.
- **What does "helps" mean?** That it raises the exact odds of the goal, by any amount. So there can
  be a winner when both odds print as 99.99%, and "neither helps" when one more evening is still too
  few, though several more would do. The expected catch could settle those cases instead.

## Rules that must always hold
1. A cat occupies at most one trap in an evening, and a trap holds at most one cat.
2. The colony's total never changes.
3. New captures never exceed the veterinary places booked.
4. The suggested number of evenings is the smallest that reaches the requested chance, if any within
   the limit does.
5. The odds are exact, and the printed odds never promise more than the exact ones.
6. We're never told that a trap or an evening helps more when it doesn't.
7. The odds are between 0 and 1, and never fall as evenings are added.

## Other rules
- A goal or a chance of 0 is already met, so the suggestion is 0 evenings. A colony with no
  unneutered cats has a goal of 0.
- `--evenings` may be above `--max-evenings`, which only limits the suggestion. The extra evening in
  the comparison may be above it too.
- The table runs to the suggestion, or to the limit if there's none, or to `--evenings` if that's
  later.
- There has to be at least one trap and one place, and the goal can't be more than the unneutered
  cats. Options that make no sense are refused with exit code 2. A chance that's out of reach isn't
  an error.
- A kind's `--…-enters` is needed even if there are no cats of that kind.
