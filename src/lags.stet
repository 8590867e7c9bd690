// Lengths of time such as "six weeks" and "2-3 months", and where they lead from a range.

import time
import ./ranges { Day, Range }

pub type Unit = days | weeks | months

// `most` is none if it could take any time.
pub data Lag { least: u32, most: u32?, unit: Unit } where least <= (most else least)

pub const any_time = Lag { least: 0, most: none, unit: :days }

// Whether it only gives an order, as "after tooling" does.
pub fn Lag.is_order_only(self) -> Bool { @most is none }

// Beside a date or a length of time, a bare "after" adds no time to its milestone's range. Without
// one, it could take any time. The argument is about the thing whose promise this is.
pub fn Lag.adds_time(self, states_date_or_length: Bool) -> Bool {
  not (states_date_or_length and @is_order_only())
}

// Returns none if the words aren't a length of time. They have to be in lower case.
pub fn read(words: [Text]) -> Lag? {
  unit = try unit_named(try words.last())
  amount = words[..words.size - 1].join(" ").replace(" to ", "-").replace(" or ", "-")
  (from, to) = amount.cut('-')
  least = try read_count(from.trim())
  most = try read_count((to else from).trim())
  if least > most { none } else { Lag { least, most, unit } }
}

// Whether the words are written as a length of time is, even one that can't be read, like "a few
// years". They have to be in lower case, and have no punctuation.
pub fn looks_like_one(words: [Text]) -> Bool {
  unit = words.last() else return false
  amount = words[..words.size - 1]
  (unit_named(unit) is not none or unit is "year" | "years")
    and not amount.is_empty()
    and amount.all(word => {
      read_count(word) is not none
        or word.bytes.all(byte => byte.is_digit())
        or other_amounts.has(word)
    })
}

const other_amounts: List<Text> = [
  "to", "or", "half", "few", "couple", "several", "thirteen", "fourteen", "fifteen", "sixteen",
  "seventeen", "eighteen", "nineteen", "twenty", "thirty", "forty", "fifty", "sixty", "seventy",
  "eighty", "ninety", "hundred",
]

table unit_named(word: Str) -> Unit? {
  "day" or "days"     => :days
  "week" or "weeks"   => :weeks
  "month" or "months" => :months
  else                => none
}

const number_names: List<Text> = [
  "zero", "one", "two", "three", "four", "five", "six", "seven", "eight", "nine", "ten", "eleven",
  "twelve",
]

fn read_count(word: Str) -> u32? {
  if word == "a" { return 1 }
  if number_names.find_where(name => name == word) is some(count) { return u32(count) }
  u32.of(try word.to_u64())
}

// Returns when something happens that comes this long after `start`, or none if that's past the
// year 9999.
pub fn Lag.after(self, start: Range) -> Range? {
  claim if result is some(range) {
    range.is_no_sooner_than(start) and (range.last is none) == (start.last is none or @most is none)
  }

  first = try first_day_after(start.first, @least, @unit)
  (some(end), some(most)) = (start.last, @most) else return Range { first, last: none }
  Range { first, last: try last_day_after(end, most, @unit) }
}

// Like `after`, but what would pass the year 9999 has no deadline. This is for a start that's no
// longer promised, which is no reason to refuse an update.
pub fn Lag.after_or_open(self, start: Range) -> Range {
  if @after(start) is some(range) { return range }
  Range { first: first_day_after(start.first, @least, @unit) else ranges.last_day, last: none }
}

// Detail about a milestone is only detail for what follows it.
pub proof fn narrowing_carries_over(lag: Lag, before: Range, now: Range) {
  require now.is_within(before)

  claim if lag.after(before) is some(outer) and lag.after(now) is some(inner) {
    inner.is_within(outer)
  }

  ranges.ends_lie_within(now, before)

  // Each end of the range is moved by a function that keeps days in order.
  keeps_order(before.first, now.first, lag.least, lag.unit)
  if (now.last, before.last, lag.most) is (some(sooner), some(later), some(most)) {
    keeps_order(sooner, later, most, lag.unit)
  }
}

// A later milestone never brings forward what follows it.
pub proof fn delay_carries_over(lag: Lag, before: Range, now: Range) {
  require now.is_no_sooner_than(before)

  claim lag.after_or_open(now).is_no_sooner_than(lag.after_or_open(before))

  // Each end of the range is moved by a function that keeps days in order.
  keeps_order(before.first, now.first, lag.least, lag.unit)
  if (before.last, now.last, lag.most) is (some(sooner), some(later), some(most)) {
    keeps_order(sooner, later, most, lag.unit)
  }
}

proof fn keeps_order(sooner: Day, later: Day, count: u32, unit: Unit) {
  require sooner <= later

  claim if first_day_after(later, count, unit) is some(end) {
    first_day_after(sooner, count, unit) is some(start) and start <= end
  }

  claim if last_day_after(later, count, unit) is some(end) {
    last_day_after(sooner, count, unit) is some(start) and start <= end
  }

  time.date_round_trip_from_day(sooner)
  time.date_round_trip_from_day(later)
  a = time.Date.from_day_number(sooner)
  b = time.Date.from_day_number(later)
  time.epoch_day_is_monotonic(b, a)
  if (a.plus_months(count), b.plus_months(count)) is (some(x), some(y)) {
    time.epoch_day_is_monotonic(y, x)
    time.epoch_day_is_monotonic(y.year_month().last_day(), x.year_month().last_day())
  }
}

spec fn is_all_of(range: Range, month: time.YearMonth) -> Bool {
  range.first == month.first_day().day_number() and range.last == month.last_day().day_number()
}

// Some months after a whole month is the whole of the month that they lead to.
pub proof fn months_stay_whole(start: Range, from: time.YearMonth, count: u32, to: time.YearMonth) {
  require is_all_of(start, from), to.year * 12 + to.month == from.year * 12 + from.month + count

  claim Lag { least: count, most: count, unit: :months }.after(start) is some(range)
    and is_all_of(range, to)
}

fn first_day_after(day: Day, count: u32, unit: Unit) -> Day? {
  claim if result is some(end) { end >= day }

  match unit {
    :days => Day.of(day + count)
    :weeks => Day.of(day + Int(count) * 7)
    :months => time.Date.from_day_number(day).plus_months(count)?.day_number()
  }
}

// The end of a month leads to the end of a month, so that a month after February is all of March.
fn last_day_after(day: Day, count: u32, unit: Unit) -> Day? {
  date = time.Date.from_day_number(day)
  if unit is :months and date == date.year_month().last_day() {
    return (try date.plus_months(count)).year_month().last_day().day_number()
  }

  first_day_after(day, count, unit)
}
