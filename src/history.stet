// Replays the updates a day at a time, and records how each thing's range changed.

import ./forecasts { Forecast, Outlook }
import ./plans { Id, Plan, Thing }
import ./ranges { Change, Day, Range }
import ./updates { Update }

// What the backer could know on one day. A history can't be made from anything else.
pub type Known { pub readonly day: Day, pub readonly updates: List<Update> }
  claim every update in @updates { update.published <= @day }

pub fn Known.on(day: Day, all: [Update]) -> Known {
  claim result.day == day
  claim is_permutation(result.updates, all.filter(update => update.published <= day))

  published = all.filter(update => update.published <= day)
  Known { day, updates: published.sorted_by(update => update.published) }
}

// A day on which a thing was spoken of, its range moved, or its working range was delayed.
pub data Entry {
  day: Day,
  said: List<Text>,
  causes: List<Id> = [],  // the milestones and items that moved it
  before: Range? = none,  // its last range, shown or working, however long ago that was
  range: Range?,
  working_range: Range?,
  is_done: Bool,
}

// Returns the range that the history goes by.
pub fn Entry.now(self) -> Range? { @range else @working_range }

// Returns none if there aren't two ranges to compare. A working range only tells of delays.
pub fn Entry.change(self) -> Change? {
  change = ranges.compare(try @before, try @now())
  if @range is none and not change.is_delay { none } else { change }
}

pub fn Entry.is_delay(self) -> Bool {
  claim if @before is some(before) and @now() is some(now) {
    (if now.is_within(before) { not result }) and (if now.ends_later_than(before) { result })
  } else {
    not result
  }

  @change() is some(change) and change.is_delay
}

// One thing's entries, oldest first. Its working range can move without an entry, so the ranges
// that it went by, shown or working, are kept beside them.
pub data Timeline {
  entries: List<Entry> = [],
  first_deadline: Day? = none,
  present_deadline: Day? = none,
  last_range: Range? = none,
}

// Adds the day's entry if it's a delay, or if the thing was spoken of or has shifted.
fn Timeline.add_day(edit self, take today: Entry, shift: Shift, causes: fn(Entry) -> List<Id>) {
  claim @last_range == ((old today).now() else old @last_range)

  // A later deadline is always counted as a delay, once, and a narrower range never is.
  claim if old @last_range is some(before) and (old today).now() is some(now) {
    (if now.ends_later_than(before) { @delay_count() == (old self).delay_count() + 1 })
      and (if now.is_within(before) { @delay_count() == (old self).delay_count() })
  } else {
    @delay_count() == (old self).delay_count()
  }

  today.before = @last_range
  @last_range = today.now() else @last_range
  @present_deadline = today.now()?.last
  @first_deadline = @first_deadline else @present_deadline
  if shift is :still and today.said.is_empty() and not today.is_delay() { return }
  today.causes = causes(today)
  @entries.push(today)
}

pub fn Timeline.delay_count(self) -> Int { @entries.count(entry => entry.is_delay()) }

// There's a timeline for each thing. The outlook is that of the last day.
pub data History { things: List<Thing>, outlook: Outlook, timelines: List<Timeline> }

// What one day's updates did to a thing, as seen by those that wait for it.
type Shift =
  | still
  | moved          // its range changed, or it's back to having nothing promised
  | first_undated  // it had its first promise, which gives it no date

pub fn replay(known: Known) -> History {
  var plan = Plan.new(), timelines = List<Timeline>(), last_shown = List<Range?>()
  var outlook = Outlook { forecasts: [], circles: [] }
  for batch in known.updates.chunks_by(update => update.published) {
    had_nothing = plan.things.map(thing => thing.has_nothing_promised())
    var said = Map<Id, List<Text>>()
    for update in batch {
      said.get_or_insert(plan.apply(update), []).push(update.wording)
    }

    next = forecasts.outlook(plan.things)
    shifts = List.filled_by(
      plan.things.size,
      id => shift_of(
        next.forecasts[id].range != outlook.forecasts.get(id)?.range,
        had_nothing.get(id),
        plan.things[id].has_nothing_promised(),
      ),
    )
    remember_shown(edit last_shown, plan.things, next)
    timelines.grow_to(plan.things.size, Timeline {})
    for id, forecast in next.forecasts {
      thing = plan.things[id]
      today = Entry {
        day: batch[0].published,
        said: said.get(id) else [],
        range: forecast.range,
        working_range: forecast.working_range(thing, last_shown),
        is_done: forecast.is_done,
      }

      timelines[id].add_day(
        today,
        shifts[id],
        entry => causes_of(entry, id, thing, forecast, shifts),
      )
    }

    outlook = next
  }

  History { things: plan.things, outlook, timelines }
}

// A parcel that's back to having nothing promised starts afresh. What waits for it has stopped
// going by its old range, so bringing that back would make up a delay.
fn remember_shown(edit last_shown: List<Range?>, things: [Thing], outlook: Outlook) {
  last_shown.grow_to(things.size, none)
  for id, thing in things {
    range = outlook.forecasts[id].range else last_shown[id]
    last_shown[id] = if thing.has_nothing_promised() { none } else { range }
  }
}

// `had_nothing` is none for a thing that hadn't been mentioned before.
table shift_of(has_new_range: Bool, had_nothing: Bool?, has_nothing: Bool) -> Shift {
  true  | _           | _     => :moved
  false | some(false) | true  => :moved
  false | some(true)  | false => :first_undated
  _     | _           | _     => :still
}

// A delay is only blamed on what now goes past the old deadline. A thing's own update is reason
// enough for an entry that isn't a move from one range to another, unless that update gave it a
// range which something's first promise took away.
fn causes_of(entry: Entry, id: Id, thing: Thing, forecast: Forecast, shifts: [Shift]) -> List<Id> {
  var waits = forecast.waits.filter(wait => shifts[wait.on] is :moved)
  if entry.is_delay() and entry.before is some(before) {
    waits.retain(wait => wait.range is some(ready) and ready.ends_later_than(before))
  } else if not entry.said.is_empty() and entry.change() is none | some(:unchanged) {
    waits.clear()
  }

  moved = Set.of(waits.map(wait => wait.on))
  has_lost_date = shifts[id] is :moved and entry.range is none
  needs_cause = entry.said.is_empty() or (has_lost_date and forecast.has_own_range)
  if entry.is_delay() or not needs_cause { return moved.keys() }

  // This doesn't go by the waits, since a first promise may have closed a circle, which has none.
  Set.of(thing.awaited().filter(other => moved.has(other) or shifts[other] is :first_undated))
    .keys()
}
