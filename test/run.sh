#!/bin/sh
# Tests the built program, $PROGRAM. It runs in an empty folder.
set -eu

expect_text() {
  grep -qF -- "$1" out || { echo "expected '$1', but got: $(cat out)"; exit 1; }
}

"$PROGRAM" --help > out
expect_text "usage: lastcats"

code=0
"$PROGRAM" --bold many --bold-enters 60 --shy 1 --shy-enters 20 --traps 1 --places 1 \
  2> out || code=$?
[ "$code" = 2 ]
expect_text "--bold has to be an integer"

# A colony of 100. With a trap and a place for every cat, nobody competes, so the odds of catching
# all 40 in n evenings are (1 - 0.4^n)^30 * (1 - 0.8^n)^10.
"$PROGRAM" --bold 80 --bold-neutered 50 --bold-enters 60 --bold-reenters 85 \
  --shy 20 --shy-neutered 10 --shy-enters 20 --shy-reenters 5 --traps 100 --places 40 > out
expect_text "Suggested: 21 evenings"
expect_text "Odds of reaching the goal: 91.15%"
