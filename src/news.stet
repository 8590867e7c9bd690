// Picks out the things that don't stand where they stood when the backer last looked.

import ./deliveries { Mark }
import ./history { History, Known }
import ./plans { Id }
import ./ranges { Day, Range }
import ./timelines { Timeline }

// `story` is the history of what's known. With no `since`, it returns every thing.
pub fn things_to_list(known: Known, story: History, since: Day?) -> List<Id> {
  claim if succeeds { is_in_order(result, story.things.size) }
  claim if succeeds and since is none { result.size == story.things.size }

  // The backer misses nothing by a thing that's left out: it was there when she last looked, it has
  // the same range, it's no more or less done, and no delay has left it with another working range.
  claim if succeeds
      and since is some(looked)
      and history.replay(Known.on(looked, known.updates)) returns then {
    every id in 0..story.things.size {
      result.has(id)
        or (id < then.things.size
          and then.schedule.forecasts[id].range == story.schedule.forecasts[id].range
          and then.schedule.forecasts[id].is_done == story.schedule.forecasts[id].is_done
          and if has_delay_after(story.timelines[id], looked) {
            then.memories[id].working_range(then.schedule.forecasts[id], then.things[id])
              == story.memories[id].working_range(story.schedule.forecasts[id], story.things[id])
          })
    }
  }

  day = since else return List<Id>.filled_by(story.things.size, id => id)
  earlier = history.replay(Known.on(day, known.updates))
  changed(day, positions(earlier, day), positions(story, known.day), story.timelines)
}

// More days overdue, or another parcel, are no news.
type MarkKind = done | shipped | overdue

table kind_of(mark: Mark) -> MarkKind {
  :done          => :done
  :shipped_in(_) => :shipped
  :overdue(_)    => :overdue
}

// Where a thing stands in one day's report.
data Position { range: Range?, mark: MarkKind?, working_range: Range? }

fn positions(story: History, today: Day) -> List<Position> {
  statuses = deliveries.on(today, story.things, story.schedule)
  List.filled_by(story.things.size, id => Position {
    range: story.schedule.forecasts[id].range,
    mark: statuses[id].mark.map(kind_of),
    working_range: story.memories[id].working_range(story.schedule.forecasts[id], story.things[id]),
  })
}

// An undated item or milestone mustn't hide a delay, so after one the working ranges count too.
fn stands_where_it_stood(then: Position, now: Position, was_delayed: Bool) -> Bool {
  then.range == now.range
    and then.mark == now.mark
    and (then.working_range == now.working_range or not was_delayed)
}

// Whether these are some of the things, each once and in the full report's order.
pub spec fn is_in_order(ids: [Id], count: Int) -> Bool {
  (every id in ids { id < count }) and every at in 1..ids.size { ids[at - 1] < ids[at] }
}

pub spec fn has_delay_after(timeline: Timeline, day: Day) -> Bool {
  any entry in timeline.entries { entry.day > day and entry.is_delay() }
}

// `then` has each thing that was listed on the `since` day, and the other lists each that's listed
// now. Things are numbered as they're first mentioned, so an id means the same one on both days.
fn changed(since: Day, then: [Position], now: [Position], timelines: [Timeline]) -> List<Id> {
  claim is_in_order(result, now.size)
  claim every id, position in now {
    result.has(id)
      == not (then.get(id) is some(was)
        and (was.range, was.mark) == (position.range, position.mark)
        and (was.working_range == position.working_range
          or not has_delay_after(timelines[id], since)))
  }

  var found = List<Id>()
  for id, position in now {
    was_delayed = timelines[id].entries.any(entry => entry.day > since and entry.is_delay())
    if then.get(id) is some(was) and stands_where_it_stood(was, position, was_delayed) { continue }
    found.push(id)
  }

  found
}
