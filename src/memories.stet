// What each thing's working range keeps from earlier days.

import ./forecasts { Schedule }
import ./plans { Id, Thing }
import ./ranges { Range }

pub data Memory {
  // The last range that each item and milestone showed while the thing was waiting for it, with no
  // break since.
  last_shown: Map<Id, Range> = Map(),
}

// The range that another thing counts with, for the one that has this id.
pub spec fn remembered(
  id: Id,
  other: Id,
  things: [Thing],
  schedule: Schedule,
  was: Memory,
) -> Range? {
  is_awaited = any wait in schedule.forecasts[id].waits { wait.on == other }
  if is_awaited and other < things.size and not forecasts.is_blank(things[other]) {
    schedule.forecasts.get(other)?.range else was.last_shown.get(other)
  } else {
    none
  }
}

// Whether a thing's memory has taken in a day that ended with these things and this schedule.
pub spec fn is_next(was: Memory, now: Memory, id: Id, things: [Thing], schedule: Schedule) -> Bool {
  id < schedule.forecasts.size and every other: Id {
    now.last_shown.get(other) == remembered(id, other, things, schedule, was)
  }
}

// A parcel that's back to having nothing promised starts afresh. What waits for it has stopped
// going by its old range, so bringing that back would make up a delay.
pub fn Memory.next(self, id: Id, things: [Thing], schedule: Schedule) -> Memory {
  claim is_next(self, result, id, things, schedule)

  var last_shown = Map<Id, Range>()
  for wait in schedule.forecasts[id].waits {
    if things[wait.on].has_nothing_promised() { continue }
    range = schedule.forecasts[wait.on].range else @last_shown.get(wait.on) else continue
    last_shown[wait.on] = range
  }

  Memory { last_shown }
}
