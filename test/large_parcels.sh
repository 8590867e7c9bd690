#!/bin/sh
# Runs the built program, $PROGRAM, on far deeper and wider parcels than a backer would have.
set -eu

# The outermost of 100,000 nested parcels ships, and each of the others is then noted as delivered.
awk 'BEGIN {
  for (n = 0; n < 100000; n++) print "2026-01-10 box " n + 1 ": contains box " n
  print "2026-01-10 box 0: May"
  print "2026-05-10 box 100000: shipped"
  for (n = 0; n < 100000; n++) print "2026-05-14 box " n ": delivered"
}' > nested
"$PROGRAM" report nested --on 2026-06-15 > out
test "$(grep -c '^  box [0-9]*  *2026-05-10  done$' out)" = 100001

# A parcel swaps all of its 50,000 late rewards for undated ones, which then narrow its range.
awk 'BEGIN {
  print "2026-01-10 box: March"
  for (n = 0; n < 50000; n++) print "2026-01-10 old " n ": June\n2026-01-11 new " n ": TBD"
  for (n = 0; n < 50000; n++) print "2026-01-12 new " n ": mid June"
  printf "2026-01-10 box: contains old 0"
  for (n = 1; n < 50000; n++) printf ", old %d", n
  printf "\n2026-01-11 box: contains new 0"
  for (n = 1; n < 50000; n++) printf ", new %d", n
  print ""
}' > swapped
"$PROGRAM" report swapped --on 2026-02-01 > out
grep -q '^  box  *2026-06-11 to 2026-06-20 ' out
grep -qxF '  box: no delays' out
