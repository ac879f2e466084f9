#!/bin/sh
# Tests the built program, $PROGRAM. It runs in an empty folder.
set -eu
. "$(dirname "$0")/helpers.sh"

"$PROGRAM" --help > out
expect_text "usage: lastcats"
expect_text "at most 200"
expect_text "(0 to 365)"
expect_text "Any range or cost starts a search"
expect_text "up to 100 plans"
expect_text "--book-as-needed"

code=0
"$PROGRAM" --bold many --bold-enters 60 --shy 1 --shy-enters 20 --traps 1 --places 1 \
  2> out || code=$?
[ "$code" = 2 ]
expect_text "--bold has to be an integer"

# A colony of 100. With a trap and a place for every cat, nobody competes, so the odds of catching
# all 40 in n evenings are (1 - 0.4^n)^30 * (1 - 0.8^n)^10.
"$PROGRAM" --bold 80 --bold-neutered 50 --bold-enters 60 --bold-reenters 85 \
  --shy 20 --shy-neutered 10 --shy-enters 20 --shy-reenters 5 --traps 100 --places 40 > out
expect_text "Suggested: 21 evenings"
expect_text "Odds of reaching the goal: 91.15%"

# Both limits at once, for a colony that's quick to work out. The odds are (1 - 0.99^365)^2.
"$PROGRAM" --bold 150 --bold-neutered 148 --bold-enters 1 --bold-reenters 0 \
  --shy 50 --shy-neutered 50 --shy-enters 0 --traps 2 --places 2 \
  --max-evenings 365 --evenings 365 > out
expect_text "With 365 evenings:"
expect_text "Odds of reaching the goal: 94.96%"

# All three limits at once. No plan is certain to catch both cats, so each of the 100 takes all 365
# evenings. The odds stop rising at two traps and two places, and any more only cost more.
"$PROGRAM" --bold 150 --bold-neutered 148 --bold-enters 50 --bold-reenters 0 \
  --shy 50 --shy-neutered 50 --shy-enters 0 --traps 1-10 --places 1-10 \
  --chance 100 --max-evenings 365 --trap-cost 1000000 --unused-cost 1000000 > out
[ "$(grep -c '^ *[0-9][0-9]*  *[0-9][0-9]*  *365  *99.99%  *2.00 ' out)" = 100 ]
expect_text "Closest plan: 2 traps and 2 veterinary places."

# Numbers that are nearly as long as an argument can be.
huge=$(printf '1%0100000d' 0)
code=0
"$PROGRAM" --bold "$huge" --bold-enters 60 --shy "$huge" --shy-enters 20 --traps 1 --places 1 \
  --evenings "$huge" > report 2> out || code=$?
[ "$code" = 2 ]
[ ! -s report ]
expect_text "--bold and --shy add up to more than the limit of 200 cats"
expect_text "--evenings is more than the limit of 365"

code=0
"$PROGRAM" --bold 3 --bold-enters 60 --shy 1 --shy-enters 20 --traps "1-$huge" --places "1-$huge" \
  > report 2> out || code=$?
[ "$code" = 2 ]
[ ! -s report ]
expect_text "--traps and --places make more than the limit of 100 plans"

# Seven traps too many would cost 1400 more, and add nothing that shows.
"$PROGRAM" --bold 18 --bold-neutered 14 --bold-enters 65 --bold-reenters 50 \
  --shy 9 --shy-neutered 2 --shy-enters 20 --shy-reenters 5 --traps 10-25 --places 2-6 \
  --evenings 10 --trap-cost 200 --unused-cost 100 > out
expect_text "Expected cost: 9359.92"
expect_text "Almost as close for less: 18 traps and 6 veterinary places, at 7960.01."
