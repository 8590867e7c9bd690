// The two calendar functions of the C library that dates are read with. glibc.c answers the port.

import time

// What a text said. A field that it left out is none, so "March" never turns into March 1.
pub data Fields { year: time.Year?, month: time.Month?, day: time.Day? }

pub port Glibc {
  // Returns none unless the whole text matches the format. The day may not exist in that month.
  strptime(text: Str, format: Str) readonly -> Fields?

  // Returns the seconds from 1970 to the start of a day in UTC. A month or a day that's out of
  // range carries over, so day 0 is the last day of the month before.
  timegm(year: i16, month: i16, day: i16) readonly -> Int
}
