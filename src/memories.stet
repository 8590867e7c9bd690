// What each thing's working range keeps from earlier days.

import ./forecasts { Forecast, Schedule, Wait }
import ./plans { Id, Thing }
import ./ranges { Day, Range }

pub data Memory {
  // The last range that each item and milestone showed while the thing was waiting for it, with no
  // break since.
  last_shown: Map<Id, Range> = Map(),

  // The slowest of the items that a parcel has dropped, since it last showed a date or was given a
  // promise.
  dropped: Range? = none,
}

// The range that another thing counts with, for the one that has this id.
pub spec fn remembered(
  id: Id,
  other: Id,
  things: [Thing],
  schedule: Schedule,
  was: Memory,
) -> Range? {
  is_awaited = any wait in schedule.forecasts[id].waits { wait.on == other }
  if is_awaited and other < things.size and not forecasts.is_blank(things[other]) {
    schedule.forecasts.get(other)?.range else was.last_shown.get(other)
  } else {
    none
  }
}

// Whether a thing's last ranges have taken in a day that ended with these things and this schedule.
pub spec fn is_next(
  was: Memory,
  now: Map<Id, Range>,
  id: Id,
  things: [Thing],
  schedule: Schedule,
) -> Bool {
  id < schedule.forecasts.size and every other: Id {
    now.get(other) == remembered(id, other, things, schedule, was)
  }
}

// A parcel that's back to having nothing promised starts afresh. What waits for it has stopped
// going by its old range, so bringing that back would make up a delay.
pub fn Memory.last_shown_after(
  self,
  id: Id,
  things: [Thing],
  schedule: Schedule,
) -> Map<Id, Range> {
  claim is_next(self, result, id, things, schedule)

  var last_shown = Map<Id, Range>()
  for wait in schedule.forecasts[id].waits {
    if things[wait.on].has_nothing_promised() { continue }
    range = schedule.forecasts[wait.on].range else @last_shown.get(wait.on) else continue
    last_shown[wait.on] = range
  }

  last_shown
}

// Dropped items never take a parcel past its last deadline. Nor do they count on a day when it
// shows a date or is given a promise.
pub spec fn may_count(
  dropped: Range?,
  day: Day,
  thing: Thing,
  shown: Range?,
  last_range: Range?,
) -> Bool {
  dropped is none
    or (last_range is some(last)
      and not forecasts.goes_past(dropped, last)
      and shown is none
      and thing.promises.first()?.published != day)
}

pub spec fn allows_for(dropped: Range?, item: Range?) -> Bool {
  if item is some(range) {
    dropped is some(slowest) and slowest.is_no_sooner_than(range)
  }
}

// `old_waits` and `last_range` are the parcel's on the day before.
pub fn Memory.dropped_after(
  self,
  day: Day,
  thing: Thing,
  shown: Range?,
  old_waits: [Wait],
  last_range: Range?,
) -> Range? {
  claim may_count(result, day, thing, shown, last_range)

  // Otherwise they all count, or else the last range does.
  claim if shown is none and thing.promises.first()?.published != day and last_range is not none {
    result == last_range
      or (allows_for(result, @dropped) and every wait in old_waits {
        if thing.packed_on == day and wait.link is none and not thing.items.has(wait.on) {
          allows_for(result, @last_shown.get(wait.on))
        }
      })
  }

  if shown is not none or thing.promises.first()?.published == day { return none }
  var slowest = @dropped
  if thing.packed_on == day {
    kept = Set.of(thing.items)
    for at, wait in old_waits {
      invariant allows_for(slowest, @dropped) and every done in old_waits[..at] {
        done.link is not none or kept.has(done.on) or allows_for(slowest, @last_shown.get(done.on))
      }

      if wait.link is not none or kept.has(wait.on) { continue }
      range = @last_shown.get(wait.on) else continue
      slowest = ranges.slower(slowest else range, range)
    }
  }

  // They can end later than the last range if the parcel was done, or had no range, the day before.
  last = try last_range
  if (try slowest).ends_later_than(last) { last } else { slowest }
}

// Returns none unless the forecast says that the thing has one.
pub fn Memory.working_range(self, forecast: Forecast, thing: Thing) -> Range? {
  claim if not forecast.has_working_range { result is none }
  claim if forecast.has_working_range and thing.has_time() {
    forecasts.is_slowest_of(result, @parts(thing))
  }

  if not forecast.has_working_range { return none }
  range = forecast.working_range(thing, @last_shown) else return @dropped
  ranges.slower(range, @dropped else range)
}

// All that a thing's working range is the slowest of.
pub spec fn Memory.parts(self, thing: Thing) -> [Range?] {
  forecasts.parts(thing, forecasts.listed(@last_shown)) + [@dropped]
}
