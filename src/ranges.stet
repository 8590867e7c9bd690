// Ranges of days, and the rule that tells a delay from added detail.

import time

pub type Day = time.DayNumber

pub const last_day = time.Date { year: 9999, month: 12, day: 31 }.day_number()

// Both ends are included. `last` is none if there's no deadline, as in "not before June".
pub data Range { first: Day, last: Day? } where first <= (last else first)

pub fn Range.of_day(day: Day) -> Range { Range { first: day, last: day } }

pub spec fn Range.has(self, day: Int) -> Bool { @first <= day and day <= (@last else day) }

// Whether every day of this range is also a day of the other.
pub spec fn Range.is_within(self, other: Range) -> Bool {
  every day: Int {
    if @has(day) { other.has(day) }
  }
}

// Whether neither end of this range comes before that end of the other.
pub spec fn Range.is_no_sooner_than(self, other: Range) -> Bool {
  @first >= other.first and (@last is none or (other.last is some(end) and (@last else end) >= end))
}

pub fn Range.ends_before(self, day: Day) -> Bool {
  claim result == not @has(max(day, @first))

  @last is some(last) and last < day
}

pub fn Range.ends_later_than(self, other: Range) -> Bool {
  claim result == (other.last is some(deadline) and @has(max(deadline + 1, @first)))

  other.last is some(deadline) and (@last is none or (@last is some(last) and last > deadline))
}

// Whether there's a range, and it ends after the other's deadline.
pub spec fn goes_past(range: Range?, last: Range) -> Bool {
  range is some(known) and known.ends_later_than(last)
}

// Returns when the later of two things happens.
pub fn slower(a: Range, b: Range) -> Range {
  claim result.is_no_sooner_than(a) and result.is_no_sooner_than(b)
  claim result.first == a.first or result.first == b.first
  claim result.last == a.last or result.last == b.last

  Range { first: max(a.first, b.first), last: if b.ends_later_than(a) { b.last } else { a.last } }
}

// Returns the days that two ranges share, or none if there aren't any.
pub fn overlap(a: Range, b: Range) -> Range? {
  claim every day: Int {
    (a.has(day) and b.has(day)) == (result is some(both) and both.has(day))
  }

  if a.ends_before(b.first) or b.ends_before(a.first) { return none }
  Range { first: max(a.first, b.first), last: if a.ends_later_than(b) { b.last } else { a.last } }
}

pub table Change | is_delay: Bool {
  unchanged      | false
  narrowed       | false
  earlier        | false
  // The deadline is the same, but the range starts sooner.
  widened        | false
  // The deadline is later, though some of the old days are still possible.
  slipped        | true
  // All of the old range will be missed.
  delayed        | true
}

pub fn compare(before: Range, now: Range) -> Change {
  claim if now.is_within(before) { result is :unchanged | :narrowed }
  claim (result is :unchanged) == (now == before)

  // It's a delay exactly if the backer might now be waiting after her old deadline.
  claim result.is_delay
    == (before.last is some(deadline) and (now.last else deadline + 1) > deadline)
  claim (result is :delayed) == (before.last is some(deadline) and now.first > deadline)

  proof ends_lie_within(now, before)
  if now == before { return :unchanged }
  if before.ends_before(now.first) { return :delayed }
  if now.ends_later_than(before) { return :slipped }
  if now.first >= before.first { return :narrowed }
  if now.last == before.last { :widened } else { :earlier }
}

pub proof fn ends_lie_within(inner: Range, outer: Range) {
  claim if inner.is_within(outer) {
    inner.first >= outer.first and not inner.ends_later_than(outer)
  }

  prove inner.has(inner.first)

  // If the inner range ended later, this day of it would be past the outer one's deadline.
  if outer.last is some(deadline) {
    prove inner.has(inner.last else max(inner.first, deadline + 1))
  }
}

pub fn day_text(day: Day) -> Text { "{time.Date.from_day_number(day)}" }

pub fn Range.text(self) -> Text {
  last = @last else return "{day_text(@first)} or later"
  if last == @first { day_text(last) } else { "{day_text(@first)} to {day_text(last)}" }
}
