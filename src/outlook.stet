// Works out when each thing can really come, now that the days before the outlook's have gone by.

import graph
import ./forecasts { Forecast, Schedule, TooLate, Wait }
import ./plans { Id, Thing }
import ./ranges { Day, Range }

// How a thing stands against the report. The days run from its deadline there to its deadline here.
pub type Standing =
  | left  // it's done, or has shipped in a parcel
  | in_circle
  | undated
  | on_time
  | at_risk(days: Int)
  | late(days: Int)

pub data Prospect {
  standing: Standing,
  range: Range? = none,  // none if the report gives it no date
  soonest: Day? = none,  // the soonest day of a thing that's undated, and still to come
  held_up_by: List<Id> = [],
}

fn Prospect.is_in_trouble(self) -> Bool {
  match @standing {
    :left => false
    :on_time => not @held_up_by.is_empty()
    :in_circle | :undated | :at_risk(_) | :late(_) => true
  }
}

// Returns none for a thing that has left with no date.
fn Prospect.first_day(self) -> Day? { @range?.first else @soonest }

// `has_left` and the result have an item for each thing.
pub fn on(day: Day, things: [Thing], schedule: Schedule, has_left: [Bool]) -> List<Prospect> {
  var is_in_circle = List.filled(things.size, false)
  for circle in schedule.circles {
    for id in circle { is_in_circle[id] = true }
  }

  var found = List<Prospect?>.filled(things.size, none)
  for id in schedule.order {
    forecast = schedule.forecasts[id]
    found[id] = if has_left[id] {
      Prospect { standing: :left, range: forecast.range }
    } else if is_in_circle[id] {
      Prospect { standing: :in_circle, soonest: day }
    } else {
      prospect_of(day, things[id], forecast, found)
    }
  }

  found.map(prospect => prospect else panic("the order has every thing"))
}

// `found` has the prospects of all that the thing waits for.
fn prospect_of(day: Day, thing: Thing, forecast: Forecast, found: [Prospect?]) -> Prospect {
  reported = forecast.range else {
    soonest = soonest_day(day, thing, forecast.waits, found)
    return Prospect { standing: :undated, soonest, held_up_by: in_trouble(forecast.waits, found) }
  }

  has_time = thing.has_time()
  var range = own_range(day, thing), past_deadline = Set<Id>()
  for wait in forecast.waits {
    start = awaited(wait, found).range else continue
    ready = allowed_by(wait, start, thing, has_time)
    range = ranges.slower(range, ready)
    if ready.ends_later_than(reported) { past_deadline.add(wait.on) }
  }

  held_up_by = if reported.last is none {
    in_trouble(forecast.waits, found)
  } else {
    past_deadline.keys()
  }

  Prospect { standing: standing_of(reported, range), range, held_up_by }
}

// Returns what holds up a thing that has no deadline to be taken past.
fn in_trouble(waits: [Wait], found: [Prospect?]) -> List<Id> {
  troubled = waits.filter(wait => not wait.is_passed_over and awaited(wait, found).is_in_trouble())
  Set.of(troubled.map(wait => wait.on)).keys()
}

fn soonest_day(day: Day, thing: Thing, waits: [Wait], found: [Prospect?]) -> Day {
  has_time = thing.has_time()
  var soonest = own_range(day, thing).first
  for wait in waits {
    if wait.is_passed_over { continue }

    // The start has no deadline, since one that passed the year 9999 would be no reason to refuse.
    start = Range { first: awaited(wait, found).first_day() else continue, last: none }
    soonest = max(soonest, allowed_by(wait, start, thing, has_time).first)
  }

  soonest
}

fn awaited(wait: Wait, found: [Prospect?]) -> read Prospect {
  found[wait.on] else panic("a thing comes after what it waits for")
}

// Returns when the thing could happen if it waited for nothing.
fn own_range(day: Day, thing: Thing) -> Range {
  today = Range.of_day(day)
  ranges.slower(today, forecasts.promised_range(thing.dates) else today)
}

// Returns when an item or a milestone that happens in `start` allows the thing to happen.
fn allowed_by(wait: Wait, start: Range, thing: Thing, has_time: Bool) -> Range {
  at = wait.link else return start
  lag = thing.links[at].lag
  if has_time and lag.is_bare() { return start }
  lag.after(start) else fail TooLate { name: thing.name }
}

fn standing_of(reported: Range, range: Range) -> Standing {
  (some(promised), some(deadline)) = (reported.last, range.last) else return :on_time
  match ranges.compare(reported, range) {
    :delayed => :late(deadline - promised)
    :slipped => :at_risk(deadline - promised)
    :unchanged | :narrowed | :earlier | :widened => :on_time
  }
}

pub data Chase {
  id: Id,
  days_overdue: Int?,  // none if it has no date
  holds_up: List<Id>,  // at any depth, in the report's order
}

// Returns what's late or undated and is held up by nothing, with whatever holds up the most first.
pub fn to_chase(things: [Thing], prospects: [Prospect]) -> List<Chase> {
  var held = List.filled(prospects.size, List<Id>())
  for id, prospect in prospects {
    for other in prospect.held_up_by { held[other].push(id) }
  }

  var found = List<Chase>()
  for id, prospect in prospects {
    if not prospect.held_up_by.is_empty() { continue }
    if things[id].has_nothing_promised() and held[id].is_empty() { continue }

    // With nothing to hold it up, only the outlook's day can have made it late.
    days_overdue: Int? = match prospect.standing {
      :late(days) => days
      :undated | :in_circle => none
      :left | :on_time | :at_risk(_) => continue
    }

    // There may be a search for each thing, so it must only take time for what it reaches.
    holds_up = graph.reachable(held[id], other => held[other]).keys().sorted()
    found.push(Chase { id, days_overdue, holds_up })
  }

  found.sorted_by(chase => -chase.holds_up.size)
}
