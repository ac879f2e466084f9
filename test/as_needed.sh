#!/bin/sh
# Tests --book-as-needed at the limits, in the built program, $PROGRAM. It runs in an empty folder.
set -eu
. "$(dirname "$0")/helpers.sh"

# Half of 200 cats come on average, but only the goal's 100 have places. The unused ones average
# 50 * C(200, 100) / 2^200.
"$PROGRAM" --bold 200 --bold-enters 50 --shy 0 --shy-enters 0 --traps 200 --places 120 \
  --goal 100 --max-evenings 1 --book-as-needed > out
expect_text "1        52.81%        97.18         100.00           2.82"

# Each of two cats has a place until it's caught, so 198 * (1 - 0.99^365) are unused.
"$PROGRAM" --bold 150 --bold-neutered 148 --bold-enters 1 --bold-reenters 0 \
  --shy 50 --shy-neutered 50 --shy-enters 0 --traps 2 --places 2 \
  --max-evenings 365 --evenings 365 --book-as-needed > out
expect_text "Odds of reaching the goal: 94.96%"
expect_text "Expected unused appointments: 192.95"

# All three limits at once. With two traps and two places or more, each cat wastes one place on
# average, however many are allowed.
"$PROGRAM" --bold 150 --bold-neutered 148 --bold-enters 50 --bold-reenters 0 \
  --shy 50 --shy-neutered 50 --shy-enters 0 --traps 1-10 --places 1-10 \
  --chance 100 --max-evenings 365 --trap-cost 1000000 --unused-cost 1000000 --book-as-needed > out
[ "$(grep -c '^ *[0-9][0-9]*  *[0-9][0-9]*  *365  *99.99%  *2.00  *2.00 ' out)" = 81 ]
expect_text "Closest plan: 2 traps and up to 2 veterinary places."
