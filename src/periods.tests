import ./helpers { day }

fn reading(text: Str, guess: Guess = :next(day("2026-01-10"))) -> Text? {
  (try read(text.lower_ascii().words().map(word => Text(word)), guess)).range().text()
}

test "what's left out makes the period wider" {
  expect reading(each("2027-03-05", "5 March 2027", "Mar 5th 2027")) == "2027-03-05"
  expect reading(each("2027-03", "March 2027")) == "2027-03-01 to 2027-03-31"
  expect reading("2027") == "2027-01-01 to 2027-12-31"
  expect reading(each("March 27", "the 27th of March")) == "2026-03-27"
}

test "every month of four centuries stays a whole month" {
  for year in 1800..2200 {
    for month in time.YearMonth { year, month: 1 }.through(time.YearMonth { year, month: 12 }) {
      expect reading("{time.month_names[month.month - 1]} {year}")
        == "{month.first_day()} to {month.last_day()}"
    }
  }
}

test "a day is read exactly if it exists" (year: time.Year, month: time.Month, number: time.Day) {
  text = "{year.zero_pad(4)}-{month.zero_pad(2)}-{number.zero_pad(2)}"
  expected = if year < 1000 { none } else { time.Date.of(year, month, number)?.day_number() }
  expect read_day(text) == expected
}

test "quarters, halves and thirds" {
  expect reading(each("Q2", "the second quarter", "2026 Q2")) == "2026-04-01 to 2026-06-30"
  expect reading(each("H2 2027", "second half of 2027")) == "2027-07-01 to 2027-12-31"
  expect reading("early March") == "2026-03-01 to 2026-03-10"
  expect reading(each("mid March", "mid-March")) == "2026-03-11 to 2026-03-20"
  expect reading("the end of February 2028") == "2028-02-21 to 2028-02-29"
  expect reading("late Q1") == "2026-03-01 to 2026-03-31"
  expect reading("mid 2027") == "2027-05-01 to 2027-08-31"
}

test "a promise with no year is the next one that hasn't ended" {
  expect reading("March", :next(day("2026-03-31"))) == "2026-03-01 to 2026-03-31"
  expect reading("March", :next(day("2026-04-01"))) == "2027-03-01 to 2027-03-31"
  expect reading("29 February", :next(day("2096-03-01"))) == "2104-02-29"
  expect reading("March", :next(day("9999-04-01"))) is none
}

test "what has happened is the latest one that has begun" {
  expect reading("December", :latest(day("2026-01-10"))) == "2025-12-01 to 2025-12-31"
  expect reading("10 January", :latest(day("2026-01-10"))) == "2026-01-10"
}

test "two periods make one, and share a year that's given" {
  expect reading(each("March to April", "March or April")) == "2026-03-01 to 2026-04-30"
  expect reading("November to February") == "2025-11-01 to 2026-02-28"
  expect reading(each("November to January 2028", "November 2027 to January"))
    == "2027-11-01 to 2028-01-31"
}

test "a choice is read in the order that leaves its periods nearest" {
  expect reading(each("September or June", "June or September")) == "2026-06-01 to 2026-09-30"
  expect reading("March or November") == "2026-03-01 to 2026-11-30"
  expect reading("December or January") == "2025-12-01 to 2026-01-31"
  expect reading("December or January 2028") == "2027-12-01 to 2028-01-31"
}

test "February 29 doesn't move one end of a span to another year" {
  expect reading(each("29 February to March 2027", "29 February to March")) is none
  expect reading(each("1 February 2027 to 29 February", "28 February 2027 to 29 February")) is none
  expect reading("29 February to March 2028") == "2028-02-29 to 2028-03-31"
  expect reading("29 February to January 2029") == "2028-02-29 to 2029-01-31"
  expect reading("March 2027 to 29 February") == "2027-03-01 to 2028-02-29"
  expect reading("2 March 2027 to 1 March") == "2027-03-02 to 2028-03-01"
  expect reading("2 March to 1 March 2028") == "2027-03-02 to 2028-03-01"
}

test "what isn't a period is refused" {
  expect reading(each("", "soon", "early", "Q5", "27", "March 42027", "3/4/2026")) is none
  expect reading(each("30 February", "2027-02-29", "31 April 2026", "9999-12-32")) is none
  expect reading(each("late 5 May", "May to", "May 2027 to May 2026")) is none
}
