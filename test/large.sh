#!/bin/sh
# Runs the built program, $PROGRAM, on far more updates than a backer would have.
set -eu

# A parcel of 200 rewards, which each slip by a year in every month of 40 years.
awk 'BEGIN {
  for (n = 0; n < 200; n++) print "2000-01-01 box: contains reward " n
  for (month = 0; month < 480; month++) for (n = 0; n < 200; n++)
    printf "%d-%02d-%02d reward %d: March %d\n", 2000 + month / 12, month % 12 + 1, n % 5 + 1, n, 2001 + month
}' > wide
"$PROGRAM" report wide --on 2040-01-01 > out
grep -q '^  box  *2480-03-01 to 2480-03-31  held up by reward 0, ' out
test "$(grep -c '^  reward .*: 479 delays' out)" = 200

# Only the 40 rewards whose updates come on the 5th have moved since the 4th.
"$PROGRAM" report wide --on 2040-01-01 --since 2039-12-04 > out
test "$(grep -c '^  reward .*: 479 delays' out)" = 40
test "$(grep -c '^    2039-12-05 .* DELAYED' out)" = 40
test "$(grep -c '^    2' out)" = 40

test "$("$PROGRAM" add wide 2040-01-01 'reward 7' 'mid March 2480')" = 'reward 7: 2480-03-11 to 2480-03-20 (narrowed)'

# A chain of 100,000 milestones, which then closes into a circle.
awk 'BEGIN {
  for (n = 100000; n > 0; n--) print "2026-01-10 step " n ": 1 day after step " n - 1
  print "2026-01-10 step 0: 1 March"
  print "2026-01-11 step 0: after step 100000"
}' > deep
"$PROGRAM" report deep --on 2026-01-10 > out
grep -q '^  step 100000  *2299-12-15 ' out
"$PROGRAM" report deep --on 2026-01-11 > out
grep -q ', step 0: these wait for each other$' out
"$PROGRAM" report deep --on 2026-01-11 --since 2026-01-10 > out
test "$(grep -c '^  step [0-9]*  *no date ' out)" = 100001
