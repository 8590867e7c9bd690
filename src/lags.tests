import ./helpers { day }

fn reading(text: Str) -> Lag? { read(text.words().map(word => Text(word))) }

fn later(lag: Str, first: Str, last: Str) -> Text? {
  (try reading(lag)).after(Range { first: day(first), last: day(last) })?.text()
}

test "a length of time is one count or two" {
  expect reading(each("six weeks", "6 weeks")) == Lag { least: 6, most: 6, unit: :weeks }
  expect reading("a month") == Lag { least: 1, most: 1, unit: :months }
  expect reading(each("2-3 days", "2 - 3 days", "two to three days", "2 or 3 days"))
    == Lag { least: 2, most: 3, unit: :days }
  expect reading(each("", "weeks", "6", "-6 weeks", "6-4 weeks", "4294967296 days")) is none
}

test "a lag moves both ends of a range" {
  expect later("six weeks", "2026-05-01", "2026-05-31") == "2026-06-12 to 2026-07-12"
  expect later("1-2 days", "2026-12-31", "2026-12-31") == "2027-01-01 to 2027-01-02"
  expect any_time.after(Range.of_day(5)) == Range { first: 5, last: none }
}

test "a month after a whole month is a whole month" {
  expect later("1 month", "2026-02-01", "2026-02-28") == "2026-03-01 to 2026-03-31"
  expect later("1 month", "2026-01-01", "2026-01-31") == "2026-02-01 to 2026-02-28"
  expect later("1 month", "2026-01-30", "2026-01-30") == "2026-02-28"
}

test "there's no day after the year 9999" {
  expect later(each("1 day", "0-1 weeks", "4294967295 months"), "9999-12-31", "9999-12-31") is none
}

test "narrowing a milestone only narrows what follows it" {
  lag = Lag { least: each(0, 1), most: each(1, 13), unit: each(Unit.all) }
  for first in day("2027-12-01")..day("2028-04-01") {
    for last in first + 1..first + 35 {
      before = lag.after(Range { first, last }) else panic("it's in the calendar")
      for narrower in [Range { first: first + 1, last }, Range { first, last: last - 1 }] {
        expect lag.after(narrower) is some(now)
          and ranges.compare(before, now) is :narrowed | :unchanged
      }
    }
  }
}
