// Picks out the things that don't stand where they stood when the backer last looked.

import ./history { Timeline }
import ./plans { Id }
import ./ranges { Day, Range }

pub type Mark = done | shipped | overdue

// Where a thing stands in one day's report.
pub data Position { range: Range?, mark: Mark?, working_range: Range? }

// An undated item or milestone mustn't hide a delay, so after one the working ranges count too.
fn stands_where_it_stood(then: Position, now: Position, was_delayed: Bool) -> Bool {
  then.range == now.range
    and then.mark == now.mark
    and (then.working_range == now.working_range or not was_delayed)
}

// `then` has each thing that was listed on the `since` day, and the other lists each that's listed
// now. Things are numbered as they're first mentioned, so an id means the same one on both days.
pub fn changed(since: Day, then: [Position], now: [Position], timelines: [Timeline]) -> List<Id> {
  var found = List<Id>()
  for id, position in now {
    was_delayed = timelines[id].entries_after(since).any(entry => entry.is_delay())
    if then.get(id) is some(was) and stands_where_it_stood(was, position, was_delayed) { continue }
    found.push(id)
  }

  found
}
