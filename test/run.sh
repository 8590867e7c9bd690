#!/bin/sh
# Tries the built program, $PROGRAM, with the real C library. It runs in an empty folder.
set -eu

printf '2020-01-10 lamp: February\n2020-02-20 lamp: Q2\n9000-01-01 lamp: March\n' > promises

# Neither the time zone nor the language changes what a promise means.
TZ=XXX-14 LANG=de_DE.UTF-8 "$PROGRAM" report promises --on 2020-01-31 > out
grep -qxF '  lamp  2020-02-01 to 2020-02-29' out

# With no day given, the report is for today where the user is.
for zone in XXX-14 XXX+12; do
  before=$(TZ=$zone date +%F)
  TZ=$zone "$PROGRAM" report promises > out
  grep -qxF -e "As of $before" -e "As of $(TZ=$zone date +%F)" out
  grep -qF 'lamp: 1 delay, 122 days later than first promised' out
done

# Updates that are entered at the same time are all kept.
for n in 1 2 3 4 5 6 7 8; do "$PROGRAM" add together 2026-01-10 "reward $n" March > "out$n" & done
wait
test "$(sort -u together | wc -l)" = 8
test "$(cat out8)" = 'reward 8: 2026-03-01 to 2026-03-31 (first date)'
