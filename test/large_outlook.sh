#!/bin/sh
# Asks the built program, $PROGRAM, for the outlook on far more things than a backer would have.
set -eu

# One overdue step holds up a chain of 100,000.
awk 'BEGIN {
  for (n = 100000; n > 0; n--) print "2026-01-10 step " n ": 1 day after step " n - 1
  print "2026-01-10 step 0: 1 March"
}' > deep
"$PROGRAM" outlook deep --on 2026-03-02 > out
grep -q '^  step 100000  *2299-12-16  LATE by 1 day; held up by step 99999$' out
grep -q '^  step 0: overdue by 1 day; holds up step 100000, step 99999, .*, step 1$' out

# There are 100,000 things to chase, which each hold up one other.
awk 'BEGIN { for (n = 0; n < 100000; n++) print "2026-01-10 reward " n ": after proof " n }' > pairs
"$PROGRAM" outlook pairs --on 2026-01-10 > out
test "$(grep -c '^  proof .*: no date; holds up reward ' out)" = 100000
