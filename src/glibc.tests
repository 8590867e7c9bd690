// These tests call the real C code, in its sandbox.

test "strptime reports the fields that were left out" {
  expect Glibc.strptime("March", "%B") == Fields { year: none, month: 3, day: none }
  expect Glibc.strptime("jan 1900", "%B %Y") == Fields { year: 1900, month: 1, day: none }
  expect Glibc.strptime("1 May", "%d %B") == Fields { year: none, month: 5, day: 1 }
  expect Glibc.strptime("2026", "%Y") == Fields { year: 2026, month: none, day: none }
  expect Glibc.strptime("2026-02-31", "%Y-%m-%d") == Fields { year: 2026, month: 2, day: 31 }
}

test "strptime has to match the whole text" {
  expect Glibc.strptime(each("", "Marching", "March 2026", "March\0 or so"), "%B") is none
}

test "timegm agrees with Stet's own calendar" (date: time.Date) {
  seconds = Glibc.timegm(i16(date.year), i16(date.month), i16(date.day))
  expect seconds == date.start_of_day().seconds()
}

test "timegm carries a day or a month over" {
  expect Glibc.timegm(2028, 3, 0) == Glibc.timegm(2028, 2, 29)
  expect Glibc.timegm(2026, 13, 0) == Glibc.timegm(2026, 12, 31)
}
