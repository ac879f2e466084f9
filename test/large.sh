#!/bin/sh
# Tests the warning of a large run in the built program, $PROGRAM. It runs in an empty folder.
set -eu

echo "This is a large run. It can take minutes or hours, and gigabytes of memory." \
  "Press Ctrl-C to stop it." > warning

# This run would take hours, so the warning has to come while it's still working.
mkfifo errors
timeout 30 "$PROGRAM" --bold 120 --bold-enters 60 --bold-reenters 85 --shy 80 --shy-enters 20 \
  --shy-reenters 5 --traps 20 --places 20 --evenings 365 > report 2> errors &
head -n 1 errors > said
kill $!
wait $! || true
cmp warning said
[ ! -s report ]

quick_but_large() {
  "$PROGRAM" --bold 51 --bold-enters 100 --bold-reenters 0 --shy 0 --shy-enters 0 --traps 3 \
    --places 2 --max-evenings 1
}

quick_but_large > expected 2> said
cmp warning said

# The report is the same if standard error is closed, is on a full disk or has lost its reader.
quick_but_large > report 2>&-
cmp expected report
quick_but_large > report 2> /dev/full
cmp expected report

true < errors &
exec 3> errors
wait $!
quick_but_large > report 2>&3
cmp expected report
