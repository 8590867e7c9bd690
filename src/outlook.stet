// Works out when each thing can really come, now that the days before the outlook's have gone by.

import graph
import ./forecasts { Forecast, Schedule, TooLate, Wait }
import ./lags
import ./plans { Id, Thing }
import ./ranges { Day, Range }

// How a thing stands against the report. The days run from its deadline there to its deadline here.
pub type Standing =
  | left  // it's done, or has shipped in a parcel
  | in_circle
  | undated
  | on_time
  | at_risk(days: Int)
  | late(days: Int)

pub data Prospect {
  standing: Standing,
  range: Range? = none,  // none if the report gives it no date
  soonest: Day? = none,  // the soonest day of a thing that's undated, and still to come
  held_up_by: List<Id> = [],
}

fn Prospect.is_in_trouble(self) -> Bool {
  match @standing {
    :left => false
    :on_time => not @held_up_by.is_empty()
    :in_circle | :undated | :at_risk(_) | :late(_) => true
  }
}

// Returns none for a thing that has left with no date.
fn Prospect.first_day(self) -> Day? { @range?.first else @soonest }

// Whether a thing that's still to come has the report's own rule for its range, with the outlook's
// day as one more part, if `ready` has the outlook range of every thing.
pub spec fn is_expected(range: Range?, day: Day, thing: Thing, ready: [Range?]) -> Bool {
  forecasts.is_slowest_of(range, [Range.of_day(day)] + forecasts.parts(thing, ready))
}

// Whether it has a range just if the report gives it one, and neither end of that is sooner.
pub spec fn is_no_sooner(range: Range?, reported: Range?) -> Bool {
  if reported is some(was) {
    range is some(now) and now.is_no_sooner_than(was)
  } else {
    range is none
  }
}

// `has_left` and the result have an item for each thing.
pub fn on(day: Day, things: [Thing], schedule: Schedule, has_left: [Bool]) -> List<Prospect> {
  proved require schedule.is_for(things)
  require has_left.size == things.size
  claim if succeeds {
    result.size == things.size and every id, thing in things {
      if has_left[id] {
        result[id].range == schedule.forecasts[id].range
      } else if result[id].range is not none {
        is_expected(result[id].range, day, thing, result.map(prospect => prospect.range))
      }
    }
  }

  // Nothing is expected sooner than in the report, nor before the day if it's still to come.
  claim if succeeds {
    result.size == things.size and every id, prospect in result {
      is_no_sooner(prospect.range, schedule.forecasts[id].range)
        and (has_left[id] or (prospect.first_day() is some(first) and first >= day))
    }
  }

  // A parcel that's still to come is never expected before an item that has a date.
  claim if succeeds {
    result.size == things.size and every id, thing in things {
      every item in thing.items {
        if not has_left[id]
            and result[id].range is some(range)
            and result.get(item)?.range is some(ready) {
          range.is_no_sooner_than(ready)
        }
      }
    }
  }

  var is_in_circle = List.filled(things.size, false)
  for circle in schedule.circles {
    for id in circle { is_in_circle[id] = true }
  }

  var found = List<Prospect?>.filled(things.size, none)
  for id in schedule.order {
    invariant found.size == things.size and every at, known in found {
      if known is some(its) {
        is_no_sooner(its.range, schedule.forecasts[at].range)
          and if has_left[at] {
            its.range == schedule.forecasts[at].range
          } else {
            its.first_day() is some(first) and first >= day
          }
      }
    }

    invariant every at, thing in things { has_left[at] or is_settled(found[at], day, thing, found) }

    if found[id] is not none { panic("the order has each thing once") }
    spec before = found
    forecast = schedule.forecasts[id]
    found[id] = if has_left[id] {
      Prospect { standing: :left, range: forecast.range }
    } else if forecast.range is some(reported) {
      dated(day, things[id], reported, forecast.waits, found)
    } else if is_in_circle[id] {
      Prospect { standing: :in_circle, soonest: day }
    } else {
      soonest = soonest_day(day, things[id], forecast.waits, found)
      Prospect { standing: :undated, soonest, held_up_by: in_trouble(forecast.waits, found) }
    }

    if not has_left[id] and forecast.range is not none and found[id]?.range is some(range) {
      proof is_never_sooner(range, day, things[id], forecast, schedule.ranges(), before)
    }

    prove every at, thing in things {
      has_left[at] or is_settled(found[at], day, thing, found)
    } by {
      if not has_left[at] { stays_settled(found[at], day, thing, before, found) }
    }
  }

  prospects = found.map(prospect => prospect else panic("the order has every thing"))
  prove prospects.map(prospect => prospect.range) == ranges_found(found)
  prospects
}

spec fn ranges_found(found: [Prospect?]) -> [Range?] { found.map(prospect => prospect?.range) }

// A range is right for the prospects found so far, and those include all that it depends on.
spec fn is_settled(prospect: Prospect?, day: Day, thing: Thing, found: [Prospect?]) -> Bool {
  if prospect is some(its) and its.range is not none {
    is_expected(its.range, day, thing, ranges_found(found)) and has_all_found(thing, found)
  }
}

spec fn has_all_found(thing: Thing, found: [Prospect?]) -> Bool {
  (every item in thing.items { item < found.size and found[item] is not none })
    and every link in thing.links {
      link.milestone < found.size and found[link.milestone] is not none
    }
}

proof fn stays_settled(
  prospect: Prospect?,
  day: Day,
  thing: Thing,
  before: [Prospect?],
  now: [Prospect?],
) {
  require is_settled(prospect, day, thing, before), before.size == now.size
  require every id, known in before { known is none or identical(known, now[id]) }

  claim is_settled(prospect, day, thing, now)

  prove if prospect?.range is not none {
    forecasts.parts(thing, ranges_found(before)) == forecasts.parts(thing, ranges_found(now))
  }
}

// If nothing that a thing waits for is sooner than in the report, nor is the thing.
proof fn is_never_sooner(
  range: Range,
  day: Day,
  thing: Thing,
  forecast: Forecast,
  reported: [Range?],
  found: [Prospect?],
) {
  require forecast.range is not none, forecasts.is_expected(forecast, thing, reported)
  require is_expected(range, day, thing, ranges_found(found)), has_all_found(thing, found)
  require reported.size == found.size,
    every id, known in found {
      if known is some(its) { is_no_sooner(its.range, reported[id]) }
    }

  claim is_no_sooner(range, forecast.range)

  before = forecasts.parts(thing, reported)
  now = forecasts.parts(thing, ranges_found(found))
  prove every at, link in thing.links { is_no_sooner(now[1 + at], before[1 + at]) } by {
    if (reported[link.milestone], found[link.milestone]?.range) is (some(was), some(start)) {
      lags.delay_carries_over(link.lag, was, start)
    }
  }

  prove every at, part in before { is_no_sooner(now[at], part) }
}

// When a wait allows its thing to happen, if `ready` has the range of every thing.
spec fn ready_for(wait: Wait, thing: Thing, ready: [Range?]) -> Range? {
  start = forecasts.range_in(ready, wait.on)
  at = wait.link else return start
  forecasts.linked_range(thing, try thing.links.get(at), start)
}

// `found` has the prospects of all that the thing waits for.
fn dated(day: Day, thing: Thing, reported: Range, waits: [Wait], found: [Prospect?]) -> Prospect {
  proved require any ready: List<Range?> { forecasts.has_each_wait(waits, thing, ready) }
  claim if succeeds {
    result.range is not none and is_settled(result, day, thing, found)
  }

  states_date_or_length = thing.states_date_or_length()
  var range = own_range(day, thing), past_deadline = Set<Id>()
  spec own = own_range(day, thing)
  spec all = waits.map(wait => ready_for(wait, thing, ranges_found(found)))
  for at, wait in waits {
    invariant forecasts.is_slowest_of(range, [own] + all[..at])
    invariant every done in waits[..at] { done.on < found.size and found[done.on] is not none }

    start = awaited(wait, found).range else continue
    ready = allowed_by(wait, start, thing, states_date_or_length)
    range = ranges.slower(range, ready)
    if ready.ends_later_than(reported) { past_deadline.add(wait.on) }
  }

  prove every at, item in thing.items { all[at] == forecasts.range_in(ranges_found(found), item) }
  prove every at, link in thing.links {
    all[thing.items.size + at] == forecasts.linked_range(
      thing,
      link,
      forecasts.range_in(ranges_found(found), link.milestone),
    )
  }

  held_up_by = if reported.last is none { in_trouble(waits, found) } else { past_deadline.keys() }
  Prospect { standing: standing_of(reported, range), range, held_up_by }
}

// Returns what holds up a thing that has no deadline to be taken past.
fn in_trouble(waits: [Wait], found: [Prospect?]) -> List<Id> {
  troubled = waits.filter(wait => not wait.is_passed_over and awaited(wait, found).is_in_trouble())
  Set.of(troubled.map(wait => wait.on)).keys()
}

fn soonest_day(day: Day, thing: Thing, waits: [Wait], found: [Prospect?]) -> Day {
  claim if succeeds { result >= day }

  states_date_or_length = thing.states_date_or_length()
  var soonest = own_range(day, thing).first
  for wait in waits {
    if wait.is_passed_over { continue }

    // The start has no deadline, since one that passed the year 9999 would be no reason to refuse.
    start = Range { first: awaited(wait, found).first_day() else continue, last: none }
    soonest = max(soonest, allowed_by(wait, start, thing, states_date_or_length).first)
  }

  soonest
}

fn awaited(wait: Wait, found: [Prospect?]) -> read Prospect {
  found[wait.on] else panic("a thing comes after what it waits for")
}

// Returns when the thing could happen if it waited for nothing.
fn own_range(day: Day, thing: Thing) -> Range {
  today = Range.of_day(day)
  ranges.slower(today, forecasts.promised_range(thing.dates) else today)
}

// Returns when an item or a milestone that happens in `start` allows the thing to happen.
fn allowed_by(wait: Wait, start: Range, thing: Thing, states_date_or_length: Bool) -> Range {
  at = wait.link else return start
  lag = thing.links[at].lag
  if not lag.adds_time(states_date_or_length) { return start }
  lag.after(start) else fail TooLate { name: thing.name }
}

fn standing_of(reported: Range, range: Range) -> Standing {
  (some(promised), some(deadline)) = (reported.last, range.last) else return :on_time
  match ranges.compare(reported, range) {
    :delayed => :late(deadline - promised)
    :slipped => :at_risk(deadline - promised)
    :unchanged | :narrowed | :earlier | :widened => :on_time
  }
}

pub data Chase {
  id: Id,
  days_overdue: Int?,  // none if it has no date
  holds_up: List<Id>,  // at any depth, in the report's order
}

// Returns what's late or undated and is held up by nothing, with whatever holds up the most first.
pub fn to_chase(things: [Thing], prospects: [Prospect]) -> List<Chase> {
  var held = List.filled(prospects.size, List<Id>())
  for id, prospect in prospects {
    for other in prospect.held_up_by { held[other].push(id) }
  }

  var found = List<Chase>()
  for id, prospect in prospects {
    if not prospect.held_up_by.is_empty() { continue }
    if things[id].has_nothing_promised() and held[id].is_empty() { continue }

    // With nothing to hold it up, only the outlook's day can have made it late.
    days_overdue: Int? = match prospect.standing {
      :late(days) => days
      :undated | :in_circle => none
      :left | :on_time | :at_risk(_) => continue
    }

    // There may be a search for each thing, so it must only take time for what it reaches.
    holds_up = graph.reachable(held[id], other => held[other]).keys().sorted()
    found.push(Chase { id, days_overdue, holds_up })
  }

  found.sorted_by(chase => -chase.holds_up.size)
}
