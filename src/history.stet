// Replays the updates a day at a time, and records how each thing's range changed.

import ./forecasts { Forecast, Outlook }
import ./plans { Id, Plan, Thing }
import ./ranges { Change, Day, Range }
import ./updates { Update }

// What the backer could know on one day. A history can't be made from anything else.
pub type Known { pub readonly day: Day, pub readonly updates: List<Update> }
  claim every update in @updates { update.published <= @day }

pub fn Known.on(day: Day, all: [Update]) -> Known {
  claim result.day == day
  claim is_permutation(result.updates, all.filter(update => update.published <= day))

  published = all.filter(update => update.published <= day)
  Known { day, updates: published.sorted_by(update => update.published) }
}

// A day on which a thing was spoken of, or on which its range moved.
pub data Entry {
  day: Day,
  said: List<Text>,
  causes: List<Id>,  // the milestones and items that moved it
  before: Range?,    // the last range that it had, so that a spell with no date can't hide a delay
  range: Range?,
  is_done: Bool,
}

// Returns none if there aren't two ranges to compare.
pub fn Entry.change(self) -> Change? { ranges.compare(try @before, try @range) }

pub fn Entry.is_delay(self) -> Bool {
  claim if @before is some(before) and @range is some(now) {
    (if now.is_within(before) { not result }) and (if now.ends_later_than(before) { result })
  } else {
    not result
  }

  @change() is some(change) and change.is_delay
}

// `entries` has a list for each thing, oldest first. The outlook is that of the last day.
pub data History { things: List<Thing>, outlook: Outlook, entries: List<List<Entry>> }

// What one day's updates did to a thing, as seen by those that wait for it.
type Shift =
  | still
  | moved          // its range changed, or it's back to having nothing promised
  | first_undated  // it had its first promise, which gives it no date

pub fn replay(known: Known) -> History {
  var plan = Plan.new(), entries = List<List<Entry>>()
  var outlook = Outlook { forecasts: [], circles: [] }
  for batch in known.updates.chunks_by(update => update.published) {
    had_nothing = plan.things.map(thing => thing.has_nothing_promised())
    var said = Map<Id, List<Text>>()
    for update in batch {
      said.get_or_insert(plan.apply(update), []).push(update.wording)
    }

    next = forecasts.outlook(plan.things)
    shifts = List.filled_by(
      plan.things.size,
      id => shift_of(
        next.forecasts[id].range != outlook.forecasts.get(id)?.range,
        had_nothing.get(id),
        plan.things[id].has_nothing_promised(),
      ),
    )
    entries.grow_to(plan.things.size, [])
    for id, forecast in next.forecasts {
      if shifts[id] is :still and not said.has(id) { continue }
      var entry = Entry {
        day: batch[0].published,
        said: said.get(id) else [],
        causes: [],
        before: entries[id].last()?.range else entries[id].last()?.before,
        range: forecast.range,
        is_done: forecast.is_done,
      }

      entry.causes = causes_of(entry, id, plan.things[id], forecast, shifts)
      entries[id].push(entry)
    }

    outlook = next
  }

  History { things: plan.things, outlook, entries }
}

// `had_nothing` is none for a thing that hadn't been mentioned before.
table shift_of(has_new_range: Bool, had_nothing: Bool?, has_nothing: Bool) -> Shift {
  true  | _           | _     => :moved
  false | some(false) | true  => :moved
  false | some(true)  | false => :first_undated
  _     | _           | _     => :still
}

// A delay is only blamed on what now goes past the old deadline. A thing's own update is reason
// enough for an entry that isn't a move from one range to another, unless that update gave it a
// range which something's first promise took away.
fn causes_of(entry: Entry, id: Id, thing: Thing, forecast: Forecast, shifts: [Shift]) -> List<Id> {
  var waits = forecast.waits.filter(wait => shifts[wait.on] is :moved)
  if entry.is_delay() and entry.before is some(before) {
    waits.retain(wait => wait.range is some(ready) and ready.ends_later_than(before))
  } else if not entry.said.is_empty() and entry.change() is none | some(:unchanged) {
    waits.clear()
  }

  moved = Set.of(waits.map(wait => wait.on))
  has_lost_date = shifts[id] is :moved and entry.range is none
  needs_cause = entry.said.is_empty() or (has_lost_date and forecast.has_own_range)
  if entry.is_delay() or not needs_cause { return moved.keys() }

  // This doesn't go by the waits, since a first promise may have closed a circle, which has none.
  Set.of(thing.awaited().filter(other => moved.has(other) or shifts[other] is :first_undated))
    .keys()
}
