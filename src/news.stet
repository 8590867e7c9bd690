// Picks out the things that don't stand where they stood when the backer last looked.

import ./plans { Id }
import ./ranges { Range }

pub type Mark = done | shipped | overdue

// Where a thing stands in one day's report.
pub data Position { range: Range?, mark: Mark? }

// Each list has an item for each thing that its day's report lists. Things are numbered as they're
// first mentioned, so an id means the same one on both days.
pub fn changed(then: [Position], now: [Position]) -> List<Id> {
  var found = List<Id>()
  for id, position in now {
    if then.get(id) != position { found.push(id) }
  }

  found
}
