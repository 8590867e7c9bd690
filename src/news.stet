// Picks out the things that don't stand where they stood when the backer last looked.

import ./history { Timeline }
import ./plans { Id }
import ./ranges { Day, Range }

pub type Mark = done | shipped | overdue

// Where a thing stands in one day's report.
pub data Position { range: Range?, mark: Mark?, working_range: Range? }

// An undated item or milestone mustn't hide a delay, so after one the working ranges count too.
fn stands_where_it_stood(then: Position, now: Position, was_delayed: Bool) -> Bool {
  then.range == now.range
    and then.mark == now.mark
    and (then.working_range == now.working_range or not was_delayed)
}

// Whether these are some of the things, each once and in the full report's order.
pub spec fn is_in_order(ids: [Id], count: Int) -> Bool {
  (every id in ids { id < count }) and every at in 1..ids.size { ids[at - 1] < ids[at] }
}

pub spec fn has_delay_after(timeline: Timeline, day: Day) -> Bool {
  any entry in timeline.entries { entry.day > day and entry.is_delay() }
}

// `then` has each thing that was listed on the `since` day, and the other lists each that's listed
// now. Things are numbered as they're first mentioned, so an id means the same one on both days.
pub fn changed(since: Day, then: [Position], now: [Position], timelines: [Timeline]) -> List<Id> {
  claim is_in_order(result, now.size)
  claim every id, position in now {
    result.has(id)
      == not (then.get(id) is some(was)
        and (was.range, was.mark) == (position.range, position.mark)
        and (was.working_range == position.working_range
          or not has_delay_after(timelines[id], since)))
  }

  var found = List<Id>()
  for id, position in now {
    was_delayed = timelines[id].entries.any(entry => entry.day > since and entry.is_delay())
    if then.get(id) is some(was) and stands_where_it_stood(was, position, was_delayed) { continue }
    found.push(id)
  }

  found
}
