// One thing's history: an entry for each day that changed it, and which of those were delays.

import ./plans { Id }
import ./ranges { Change, Day, Range }

// A day on which a thing was spoken of, its range moved, or its working range was delayed.
pub data Entry {
  day: Day,
  said: List<Text>,
  causes: List<Id> = [],  // the milestones and items that moved it
  before: Range? = none,  // its last range, shown or working, however long ago that was
  range: Range?,
  working_range: Range?,
  is_done: Bool,
}

// Returns the range that the history goes by.
pub fn Entry.now(self) -> Range? { @range else @working_range }

// Returns none if there aren't two ranges to compare. A working range only tells of delays.
pub fn Entry.change(self) -> Change? {
  change = ranges.compare(try @before, try @now())
  if @range is none and not change.is_delay { none } else { change }
}

pub fn Entry.is_delay(self) -> Bool {
  claim if @before is some(before) and @now() is some(now) {
    (if now.is_within(before) { not result }) and (if now.ends_later_than(before) { result })
  } else {
    not result
  }

  @change() is some(change) and change.is_delay
}

// One thing's entries, oldest first. Its working range can move without an entry, so the ranges
// that it went by, shown or working, are kept beside them.
pub data Timeline {
  entries: List<Entry> = [],
  first_deadline: Day? = none,
  present_deadline: Day? = none,
  last_range: Range? = none,
}

// Whether a timeline has taken in a day on which its thing went by this range. It keeps its
// entries, and has a delay for that day exactly if the deadline is later than the last one.
pub spec fn is_extended(was: Timeline, now: Timeline, day: Day, range: Range?) -> Bool {
  is_later =
    was.last_range is some(before) and range is some(known) and known.ends_later_than(before)
  has_right_entries = if now.entries.size == was.entries.size + 1 {
    entry = now.entries[was.entries.size]
    now.entries[..was.entries.size] == was.entries
      and (entry.day, entry.before, entry.now()) == (day, was.last_range, range)
      and entry.is_delay() == is_later
  } else {
    now.entries == was.entries and not is_later
  }

  has_right_entries
    and now.last_range == (range else was.last_range)
    and now.present_deadline == range?.last
    and now.first_deadline == (was.first_deadline else range?.last)
}

// Adds the day's entry if it's a delay, or if the thing was spoken of or has shifted.
pub fn Timeline.add_day(edit self, take today: Entry, has_shifted: Bool) {
  claim @last_range == ((old today).now() else old @last_range)

  // A later deadline is always counted as a delay, once, and a narrower range never is.
  claim if old @last_range is some(before) and (old today).now() is some(now) {
    (if now.ends_later_than(before) { @delay_count() == (old self).delay_count() + 1 })
      and (if now.is_within(before) { @delay_count() == (old self).delay_count() })
  } else {
    @delay_count() == (old self).delay_count()
  }

  claim is_extended(old self, self, (old today).day, (old today).now())

  today.before = @last_range
  @last_range = today.now() else @last_range
  @present_deadline = today.now()?.last
  @first_deadline = @first_deadline else @present_deadline
  if not has_shifted and today.said.is_empty() and not today.is_delay() { return }
  @entries.push(today)
}

pub fn Timeline.delay_count(self) -> Int { @entries.count(entry => entry.is_delay()) }

// Returns how much later its deadline is than its first, or none if it's no later.
pub fn Timeline.days_lost(self) -> Int? {
  lost = (try @present_deadline) - (try @first_deadline)
  if lost > 0 { lost } else { none }
}

// Returns all of them if there's no day.
pub fn Timeline.entries_after(self, day: Day?) -> [Entry] {
  claim result.size <= @entries.size and result == @entries[@entries.size - result.size..]
  claim every entry in @entries[..@entries.size - result.size] {
    day is some(last) and entry.day <= last
  }

  since = day else return @entries
  @entries[(@entries.find_where(entry => entry.day > since) else @entries.size)..]
}
