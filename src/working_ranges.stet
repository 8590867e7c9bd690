// Works out the range that a thing's history goes by while it shows no date, though it has one of
// its own. That's its working range, and a Memory has what it keeps from earlier days.

import ./forecasts { Forecast, Schedule, Wait }
import ./plans { Id, Link, Thing }
import ./ranges { Day, Range }

pub data Memory {
  // The last range that each item and milestone showed while the thing was waiting for it, with no
  // break since.
  last_shown: Map<Id, Range> = Map(),

  // The slowest of the items that a parcel has dropped, since it last showed a date or was given a
  // promise.
  dropped: Range? = none,
}

// The same ranges, each at its id.
pub spec fn listed(by_id: Map<Id, Range>) -> [Range?] {
  claim every id: Id { forecasts.range_in(result, id) == by_id.get(id) }

  range_list(0, (by_id.keys().max() else 0) + 1).map(id => by_id.get(id))
}

// All that a thing's working range is the slowest of.
pub spec fn Memory.parts(self, thing: Thing) -> [Range?] {
  forecasts.parts(thing, listed(@last_shown)) + [@dropped]
}

// Returns none unless the forecast says that the thing has one.
pub fn Memory.working_range(self, forecast: Forecast, thing: Thing) -> Range? {
  claim if not forecast.has_working_range { result is none }

  // `schedule` only gives a working range to a thing that states a date or a length of time.
  claim if forecast.has_working_range and thing.states_date_or_length() {
    forecasts.is_slowest_of(result, @parts(thing))
  }

  if not forecast.has_working_range { return none }
  var latest = forecasts.promised_range(thing.dates)
  spec all = @parts(thing)
  for at, link in thing.links {
    invariant if thing.states_date_or_length() { forecasts.is_slowest_of(latest, all[..1 + at]) }

    ready = @after_last_shown(link) else continue
    latest = ranges.slower(latest else ready, ready)
  }

  for at, item in thing.items {
    invariant if thing.states_date_or_length() {
      forecasts.is_slowest_of(latest, all[..1 + thing.links.size + at])
    }

    if @last_shown.get(item) is some(ready) { latest = ranges.slower(latest else ready, ready) }
  }

  if @dropped is some(ready) { latest = ranges.slower(latest else ready, ready) }
  latest
}

// A promise inside the last range gives a working range inside it. Dropped items are no obstacle,
// since `dropped_after` never lets them go past that range.
pub proof fn working_range_narrows(memory: Memory, forecast: Forecast, thing: Thing, last: Range) {
  require forecast.has_working_range, thing.states_date_or_length()
  require forecasts.narrows(thing, listed(memory.last_shown), last)
  require not ranges.goes_past(memory.dropped, last)

  claim if memory.working_range(forecast, thing) returns now {
    now is some(range) and range.is_within(last)
  }

  forecasts.stays_inside(thing, listed(memory.last_shown), last)
}

// Returns the range that one of a thing's waits counts with, in the range that its history goes by.
pub fn Memory.counted_range(self, forecast: Forecast, thing: Thing, wait: Wait) -> Range? {
  if not forecast.has_working_range { return wait.range }
  at = wait.link else return @last_shown.get(wait.on)
  @after_last_shown(thing.links[at])
}

// Only a thing that states a date or a length of time has a working range.
fn Memory.after_last_shown(self, link: Link) -> Range? {
  start = try @last_shown.get(link.milestone)
  if link.lag.adds_time(states_date_or_length: true) {
    link.lag.after_or_open(start)
  } else {
    start
  }
}

// The range that another thing counts with, for the one that has this id.
pub spec fn remembered(
  id: Id,
  other: Id,
  things: [Thing],
  schedule: Schedule,
  was: Memory,
) -> Range? {
  is_awaited = any wait in schedule.forecasts[id].waits { wait.on == other }
  if is_awaited and other < things.size and not forecasts.is_blank(things[other]) {
    schedule.forecasts.get(other)?.range else was.last_shown.get(other)
  } else {
    none
  }
}

// Whether a thing's last ranges have taken in a day that ended with these things and this schedule.
pub spec fn is_renewed(
  was: Memory,
  now: Map<Id, Range>,
  id: Id,
  things: [Thing],
  schedule: Schedule,
) -> Bool {
  id < schedule.forecasts.size and every other: Id {
    now.get(other) == remembered(id, other, things, schedule, was)
  }
}

// A parcel that's back to having nothing promised starts afresh. What waits for it has stopped
// going by its old range, so bringing that back would make up a delay.
pub fn Memory.last_shown_after(
  self,
  id: Id,
  things: [Thing],
  schedule: Schedule,
) -> Map<Id, Range> {
  claim is_renewed(self, result, id, things, schedule)

  var last_shown = Map<Id, Range>()
  for wait in schedule.forecasts[id].waits {
    if things[wait.on].has_nothing_promised() { continue }
    range = schedule.forecasts[wait.on].range else @last_shown.get(wait.on) else continue
    last_shown[wait.on] = range
  }

  last_shown
}

// Dropped items never take a parcel past its last deadline. Nor do they count on a day when it
// shows a date or is given a promise.
pub spec fn may_count(
  dropped: Range?,
  day: Day,
  thing: Thing,
  shown: Range?,
  last_range: Range?,
) -> Bool {
  dropped is none
    or (last_range is some(last)
      and not ranges.goes_past(dropped, last)
      and shown is none
      and thing.promises.first()?.published != day)
}

// Whether the range of the dropped items is no sooner than this one of them.
pub spec fn counts_item(dropped: Range?, item: Range?) -> Bool {
  if item is some(range) {
    dropped is some(slowest) and slowest.is_no_sooner_than(range)
  }
}

// `old_waits` and `last_range` are the parcel's on the day before.
pub fn Memory.dropped_after(
  self,
  day: Day,
  thing: Thing,
  shown: Range?,
  old_waits: [Wait],
  last_range: Range?,
) -> Range? {
  claim may_count(result, day, thing, shown, last_range)

  // Otherwise they all count, or else the last range does.
  claim if shown is none and thing.promises.first()?.published != day and last_range is not none {
    result == last_range
      or (counts_item(result, @dropped) and every wait in old_waits {
        if thing.packed_on == day and wait.link is none and not thing.items.has(wait.on) {
          counts_item(result, @last_shown.get(wait.on))
        }
      })
  }

  if shown is not none or thing.promises.first()?.published == day { return none }
  var slowest = @dropped
  if thing.packed_on == day {
    kept = Set.of(thing.items)
    for at, wait in old_waits {
      invariant counts_item(slowest, @dropped) and every done in old_waits[..at] {
        done.link is not none or kept.has(done.on) or counts_item(slowest, @last_shown.get(done.on))
      }

      if wait.link is not none or kept.has(wait.on) { continue }
      range = @last_shown.get(wait.on) else continue
      slowest = ranges.slower(slowest else range, range)
    }
  }

  // They can end later than the last range if the parcel was done, or had no range, the day before.
  last = try last_range
  if (try slowest).ends_later_than(last) { last } else { slowest }
}
