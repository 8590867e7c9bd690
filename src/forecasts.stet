// Works out when each thing is expected, by following milestones and combining parcels.

part narrowing

import graph { Graph }
import ./plans { Dated, Id, Link, Thing }
import ./ranges { Day, Range }

// When a milestone or an item allows a thing to happen. That's none if it has no date itself.
pub data Wait {
  on: Id,
  link: Size?,  // which of the thing's links it comes from, or none for an item
  range: Range?,
  meaning: Range?,  // the range going by this alone, which has no deadline for a bare "after"
  is_passed_over: Bool,
}

pub data Forecast {
  range: Range?,  // none if the thing has no date
  is_done: Bool,
  promise_gives_range: Bool,        // one of its own promises does, whatever else it waits for
  has_working_range: Bool = false,  // it shows no date, but has one of its own and is in no circle
  waits: List<Wait>,
}

pub data Schedule {
  forecasts: List<Forecast>,  // one for each thing
  circles: List<List<Id>>,  // groups of things that wait for each other
  order: List<u32>,  // each thing after all that it waits for, unless they're in one circle
}

// A chain of promises leads past the year 9999.
pub data TooLate { name: Text }

pub spec fn is_blank(thing: Thing) -> Bool { thing.promises.size == 0 and thing.items.size == 0 }

// Only a parcel with a promise of its own can do without a date for an item, and only if nothing
// has been promised for that item.
pub spec fn can_spare(parcel: Thing, item: Thing) -> Bool {
  is_blank(item) and (parcel.dates.size > 0 or parcel.links.size > 0)
}

// A parcel that's still to come is never expected before an item, nor given a date while an item
// that it can't spare has none. It only counts as done if the item could have been ready by then.
pub spec fn allows_for(parcel: Forecast, item: Range?, is_spared: Bool) -> Bool {
  match (parcel.range, item) {
    (none, _) => not parcel.is_done
    (some(_), none) => parcel.is_done or is_spared
    (some(range), some(ready)) => if parcel.is_done {
      not range.ends_before(ready.first)
    } else {
      range.is_no_sooner_than(ready)
    }
  }
}

// When a link allows its thing to happen. Beside a date or a length of time, a bare "after" adds no
// time of its own.
pub spec fn linked_range(thing: Thing, link: Link, milestone: Range?) -> Range? {
  start = try milestone
  is_timed = thing.dates.size > 0 or any other in thing.links { other.lag.most is not none }
  if link.lag.most is none and is_timed { start } else { link.lag.after_or_open(start) }
}

pub spec fn range_in(ready: [Range?], id: Id) -> Range? {
  if id < ready.size { ready[id] } else { none }
}

// When a thing's dates, each of its milestones and each of its items allow it to happen, if `ready`
// has the range of every thing.
pub spec fn parts(thing: Thing, ready: [Range?]) -> [Range?] {
  [promised_range(thing.dates)]
    + thing.links.map(link => linked_range(thing, link, range_in(ready, link.milestone)))
    + thing.items.map(item => range_in(ready, item))
}

// Whether each end of the range is the latest that any of the parts has. Only one range is.
pub spec fn is_slowest_of(range: Range?, all: [Range?]) -> Bool {
  slowest = range else return every part in all { part is none }
  (every part in all { slowest.is_no_sooner_than(part else slowest) })
    and (any part in all { part is some(ready) and ready.first == slowest.first })
    and any part in all { part is some(ready) and ready.last == slowest.last }
}

// Being done lets a parcel off its items' deadlines, so somebody has to have said that it is.
pub spec fn is_reported_done(thing: Thing, shown: Range?) -> Bool {
  any dated in thing.dates {
    dated.is_done and shown is some(range) and not range.ends_later_than(dated.range)
  }
}

// A thing that shows a date has the one that it was done on, or else the slowest of its parts. Its
// items can't give it one once its own promise has been withdrawn.
pub spec fn is_expected(forecast: Forecast, thing: Thing, ready: [Range?]) -> Bool {
  forecast.range is none
    or if forecast.is_done {
      forecast.range == promised_range(thing.dates) and is_reported_done(thing, forecast.range)
    } else {
      is_slowest_of(forecast.range, parts(thing, ready))
        and (thing.promises.size == 0 or thing.dates.size > 0 or thing.links.size > 0)
    }
}

// Whether it has a date, or a length of time after a milestone that has one.
pub spec fn has_date_in(thing: Thing, ready: [Range?]) -> Bool {
  thing.dates.size > 0 or any link in thing.links {
    link.lag.most is not none and range_in(ready, link.milestone) is not none
  }
}

// Whether there's a wait for each item and then for each link, which says when that allows the
// thing to happen. Contradictions and causes go by the waits, so one that's left out would hide
// them.
pub spec fn has_each_wait(waits: [Wait], thing: Thing, ready: [Range?]) -> Bool {
  waits.size == thing.items.size + thing.links.size
    and (every at, item in thing.items {
      (waits[at].on, waits[at].link) == (item, none)
        and waits[at].range == range_in(ready, item)
        and waits[at].meaning == range_in(ready, item)
    })
    and every at, link in thing.links {
      wait = waits[thing.items.size + at]
      wait.on == link.milestone
        and wait.link == at
        and wait.range == linked_range(thing, link, range_in(ready, link.milestone))
        and wait.meaning == meaning_of(link, range_in(ready, link.milestone))
    }
}

pub spec fn meaning_of(link: Link, milestone: Range?) -> Range? { link.lag.after(try milestone) }

// What the outlook takes for granted about a thing's forecast, if `ready` has the report's ranges.
pub spec fn is_forecast_of(forecast: Forecast, thing: Thing, ready: [Range?]) -> Bool {
  is_expected(forecast, thing, ready) and has_each_wait(forecast.waits, thing, ready)
}

pub spec fn Schedule.ranges(self) -> [Range?] { @forecasts.map(forecast => forecast.range) }

pub spec fn Schedule.is_for(self, things: [Thing]) -> Bool {
  @forecasts.size == things.size
    and every id, thing in things { is_forecast_of(@forecasts[id], thing, @ranges()) }
}

pub fn schedule(things: [Thing]) -> Schedule {
  claim if succeeds {
    result.forecasts.size == things.size
      and every id, thing in things { is_expected(result.forecasts[id], thing, result.ranges()) }
  }

  claim if succeeds {
    result.forecasts.size == things.size and every id, thing in things {
      every item in thing.items {
        allows_for(
          result.forecasts[id],
          result.forecasts.get(item)?.range,
          item < things.size and can_spare(thing, things[item]),
        )
      }
    }
  }

  claim if succeeds {
    result.forecasts.size == things.size and every id, thing in things {
      if result.forecasts[id].has_working_range {
        result.forecasts[id].range is none and thing.states_date_or_length()
      }
    }
  }

  // Outside a circle, a thing that has been given a date always has a range for its history.
  claim if succeeds {
    result.forecasts.size == things.size and every id, thing in things {
      if has_date_in(thing, result.ranges()) {
        result.forecasts[id].range is not none
          or result.forecasts[id].has_working_range
          or any circle in result.circles { circle.has(id) }
      }
    }
  }

  claim if succeeds {
    result.forecasts.size == things.size and every id, thing in things {
      has_each_wait(result.forecasts[id].waits, thing, result.ranges())
    }
  }

  needs = Graph.of(things, (edit edges, thing) => {
    for link in thing.links { edges.add(link.milestone) }
    for item in thing.items { edges.add(item) }
  })

  // Each thing comes after all that it waits for, unless they're in one circle.
  groups = needs.strongly_connected_components()
  var found = List<Forecast?>.filled(things.size, none), circles = Map<u32, List<Id>>()
  for id in groups.order {
    invariant every at, thing in things {
      if found[at] is some(parcel) {
        (parcel.range is none and not parcel.is_done) or every item in thing.items {
          item < found.size
            and found[item] is some(its)
            and allows_for(parcel, its.range, can_spare(thing, things[item]))
        }
      }
    }

    invariant every at, thing in things { is_settled(found[at], thing, found) }
    invariant every at, thing in things {
      if found[at] is some(its) and its.has_working_range {
        its.range is none and thing.states_date_or_length()
      }
    }

    invariant every at, thing in things {
      if found[at] is some(its) and its.range is none and not its.has_working_range {
        (groups.labels.size == things.size
            and circles.get(groups.labels[at]) is some(members)
            and members.has(at))
          or (thing.dates.size == 0 and every link in thing.links {
            link.milestone < found.size
              and found[link.milestone] is some(other)
              and (link.lag.most is none or other.range is none)
          })
      }
    }

    invariant every at, thing in things {
      if found[at] is some(its) and not needs.is_on_cycle(groups, at) {
        has_settled_waits(its.waits, thing, found)
      }
    }

    if found[id] is not none { panic("the order has each thing once") }
    spec before = found
    if needs.is_on_cycle(groups, id) {
      circles.get_or_insert(groups.labels[id], []).push(id)
      promise_gives_range = promise_gives_range(things[id], found)
      found[id] = Forecast { range: none, is_done: false, promise_gives_range, waits: [] }
    } else {
      found[id] = forecast_of(things[id], things, found)
    }

    prove every at, thing in things { is_settled(found[at], thing, found) } by {
      stays_settled(found[at], thing, before, found)
    }
  }

  // A circle's members wait for each other, so their waits are only known once all have been found.
  var forecasts = List<Forecast>()
  for id, thing in things {
    invariant forecasts.size == id and every at, its in forecasts {
      found[at] is some(was) and its == Forecast { ..was, waits: its.waits }
    }

    invariant every at, its in forecasts {
      has_each_wait(its.waits, things[at], ranges_found(found))
    }

    var forecast = found[id] else panic("the order has every thing")
    if needs.is_on_cycle(groups, id) { forecast.waits = waits_of(thing, things, found) }
    forecasts.push(forecast)
  }

  prove forecasts.map(forecast => forecast.range) == ranges_found(found)
  Schedule {
    forecasts,
    circles: circles.values().map(members => members.sorted()).sorted(),
    order: groups.order,
  }
}

spec fn ranges_found(found: [Forecast?]) -> [Range?] { found.map(forecast => forecast?.range) }

// A date is right for the forecasts found so far, and those include all that it depends on.
spec fn is_settled(forecast: Forecast?, thing: Thing, found: [Forecast?]) -> Bool {
  if forecast is some(its) and its.range is not none {
    is_expected(its, thing, ranges_found(found)) and has_all_found(thing, found)
  }
}

proof fn stays_settled(forecast: Forecast?, thing: Thing, before: [Forecast?], now: [Forecast?]) {
  require is_settled(forecast, thing, before), before.size == now.size
  require every id, known in before { known is none or identical(known, now[id]) }

  claim is_settled(forecast, thing, now)

  prove if forecast?.range is not none {
    parts(thing, ranges_found(before)) == parts(thing, ranges_found(now))
  }
}

// The same goes for its waits, whether or not it has a date.
spec fn has_settled_waits(waits: [Wait], thing: Thing, found: [Forecast?]) -> Bool {
  has_each_wait(waits, thing, ranges_found(found)) and has_all_found(thing, found)
}

spec fn has_all_found(thing: Thing, found: [Forecast?]) -> Bool {
  (every item in thing.items { item < found.size and found[item] is not none })
    and every link in thing.links {
      link.milestone < found.size and found[link.milestone] is not none
    }
}

spec fn is_dated(id: Id, found: [Forecast?]) -> Bool {
  id < found.size and found[id] is some(its) and its.range is not none
}

// Whether something has been promised for this milestone or item, and yet it has no date.
spec fn is_in_doubt(id: Id, things: [Thing], found: [Forecast?]) -> Bool {
  not is_dated(id, found) and not (id < things.size and is_blank(things[id]))
}

spec fn is_dated_itself(thing: Thing, found: [Forecast?]) -> Bool {
  has_date_in(thing, ranges_found(found))
}

spec fn is_due_before(day: Day, id: Id, found: [Forecast?]) -> Bool {
  if id < found.size and found[id]?.range is some(range) { range.ends_before(day) }
}

// `found` has the forecasts of all that the thing waits for.
fn forecast_of(thing: Thing, things: [Thing], found: [Forecast?]) -> Forecast {
  claim if succeeds {
    every item in thing.items {
      item < found.size
        and item < things.size
        and found[item] is some(its)
        and allows_for(result, its.range, can_spare(thing, things[item]))
    }
  }

  claim if succeeds { is_settled(result, thing, found) }
  claim if succeeds { has_settled_waits(result.waits, thing, found) }

  // It allows for its milestones in the same way, and can only spare one if it's dated itself.
  claim if succeeds {
    every wait in result.waits { allows_for(result, wait.range, wait.is_passed_over) }
  }

  claim if succeeds and result.range is not none and not result.is_done {
    every link in thing.links {
      is_dated(link.milestone, found)
        or (is_dated_itself(thing, found) and not is_in_doubt(link.milestone, things, found))
    }
  }

  // What its own promises give it is never lost to something that has had no promise.
  claim if succeeds and result.range is none {
    (any item in thing.items { is_in_doubt(item, things, found) })
      or if is_dated_itself(thing, found) {
        any link in thing.links { is_in_doubt(link.milestone, things, found) }
      } else {
        thing.links.size == 0 or any link in thing.links { not is_dated(link.milestone, found) }
      }
  }

  // A bare "after" beside a date takes the thing past no day that its milestone doesn't reach.
  claim if succeeds and result.range is some(range) and thing.dates.size > 0 {
    every day: Day {
      if (every dated in thing.dates { dated.range.ends_before(day) })
          and (every item in thing.items { is_due_before(day, item, found) })
          and (every link in thing.links {
            link.lag.most is none and is_due_before(day, link.milestone, found)
          }) {
        range.ends_before(day)
      }
    }
  }

  // Whatever it waits for, a date of its own leaves its history a range to go by.
  claim if succeeds {
    result.has_working_range == (result.range is none and is_dated_itself(thing, found))
  }

  promise_gives_range = promise_gives_range(thing, found)
  waits = waits_of(thing, things, found)
  promised = promised_range(thing.dates)
  if promised is some(range) and is_done(thing.dates, range, waits) {
    return Forecast { range, is_done: true, promise_gives_range, waits }
  }

  range = if thing.is_withdrawn() { none } else { slowest(promised, waits) }
  has_working_range = range is none and has_own_date(thing, found)
  Forecast { range, is_done: false, promise_gives_range, has_working_range, waits }
}

// Whether it has a date, or follows a milestone that shows one, even by a bare "after".
// A milestone in the thing's own circle may not have been found yet, and will have no date.
fn promise_gives_range(thing: Thing, found: [Forecast?]) -> Bool {
  not thing.dates.is_empty() or thing.links.any(link => found[link.milestone]?.range is not none)
}

// Whether it has a date, or a length of time after a milestone that shows one.
fn has_own_date(thing: Thing, found: [Forecast?]) -> Bool {
  not thing.dates.is_empty()
    or thing.links.any(
      link => not link.lag.is_order_only() and found[link.milestone]?.range is not none
    )
}

// A thing that's dated without it doesn't wait for a first promise about a milestone or an item.
pub fn is_passed_over(awaited: Thing, is_dated_without: Bool) -> Bool {
  is_dated_without and awaited.has_nothing_promised()
}

fn waits_of(thing: Thing, things: [Thing], found: [Forecast?]) -> List<Wait> {
  claim if succeeds { has_settled_waits(result, thing, found) }

  is_dated_without = promise_gives_range(thing, found)
  thing.items.map(item => Wait {
    on: item,
    link: none,
    range: range_of(item, found),
    meaning: range_of(item, found),
    is_passed_over: is_passed_over(things[item], is_dated_without),
  }) + milestone_waits(thing, things, found)
}

fn milestone_waits(thing: Thing, things: [Thing], found: [Forecast?]) -> List<Wait> {
  claim if succeeds {
    result.size == thing.links.size and every at, link in thing.links {
      link.milestone < things.size
        and (result[at].range is not none) == is_dated(link.milestone, found)
        and result[at].is_passed_over
          == (is_dated_itself(thing, found) and is_blank(things[link.milestone]))
        and if thing.dates.size > 0 and link.lag.most is none {
          result[at].range == found[link.milestone]?.range
        }
    }
  }

  claim if succeeds {
    result.size == thing.links.size and every at, link in thing.links {
      link.milestone < found.size
        and found[link.milestone] is some(its)
        and result[at].on == link.milestone
        and result[at].link == at
        and result[at].range == linked_range(thing, link, its.range)
        and result[at].meaning == meaning_of(link, its.range)
    }
  }

  states_date_or_length = thing.states_date_or_length()
  has_date = has_own_date(thing, found)
  var waits = List<Wait>()
  for at, link in thing.links {
    ready = range_of(link.milestone, found)
    var meaning: Range? = none
    if ready is some(start) {
      meaning = link.lag.after(start) else fail TooLate { name: thing.name }
    }

    waits.push(Wait {
      on: link.milestone,
      link: at,
      range: if link.lag.adds_time(states_date_or_length) { meaning } else { ready },
      meaning,
      is_passed_over: is_passed_over(things[link.milestone], has_date),
    })
  }

  waits
}

fn range_of(id: Id, found: [Forecast?]) -> Range? {
  (found[id] else panic("a thing comes after what it waits for")).range
}

// Returns the days on which one day's promises agree. One that ends before another starts isn't
// believed, but the rest still narrow each other.
pub fn promised_range(dates: [Dated]) -> Range? {
  claim (result is none) == dates.is_empty()
  claim if result is some(range) {
    (any dated in dates { dated.range.first == range.first })
      and any dated in dates { dated.range.last == range.last }
  }

  claim if result is some(range) {
    every dated in dates {
      dated.range.first <= range.first
        and (dated.range.ends_before(range.first) or not range.ends_later_than(dated.range))
    }
  }

  var agreed = (try dates.max_by(dated => dated.range.first)).range
  for dated in dates { agreed = ranges.overlap(agreed, dated.range) else agreed }
  agreed
}

// A report that it's done isn't believed while something else that stands rules it out.
fn is_done(dates: [Dated], promised: Range, waits: [Wait]) -> Bool {
  dates.any(dated => dated.is_done and not promised.ends_later_than(dated.range))
    and not waits.any(wait => wait.range is some(ready) and promised.ends_before(ready.first))
}

fn Wait.leaves_no_date(self) -> Bool { @range is none and not @is_passed_over }

// Returns none if a wait leaves the thing with no date, or if there's nothing to go by.
fn slowest(promised: Range?, waits: [Wait]) -> Range? {
  claim (result is none)
    == (waits.any(wait => wait.leaves_no_date())
      or (promised is none and waits.all(wait => wait.range is none)))
  claim if result is some(range) {
    every wait in waits {
      if wait.range is some(ready) { range.is_no_sooner_than(ready) }
    }
  }

  claim if result is some(range) {
    (promised is some(own) and own.last == range.last)
      or any wait in waits { wait.range is some(ready) and ready.last == range.last }
  }

  claim if result is not none {
    is_slowest_of(result, [promised] + waits.map(wait => wait.range))
  }

  var latest = promised
  for wait in waits {
    if wait.leaves_no_date() { return none }
    if wait.range is some(ready) { latest = ranges.slower(latest else ready, ready) }
  }

  latest
}

// Returns the items that a parcel will have to wait longest for, which are several if they tie.
// An item with no date is the slowest of all, and one that's done isn't waited for.
pub fn Schedule.slowest_items(self, items: [Id]) -> List<Id> {
  claim every item in result { items.has(item) and not @forecasts[item].is_done }
  claim result.is_empty() == items.all(item => @forecasts[item].is_done)
  claim every item in result {
    every other in items {
      if not @forecasts[other].is_done and @forecasts[item].range is some(range) {
        @forecasts[other].range is some(its_range) and not its_range.ends_later_than(range)
      }
    }
  }

  pending = items.filter(item => not @forecasts[item].is_done)
  worst = pending.max_by(item => lateness(@forecasts[item].range)) else return []
  pending.filter(item => @forecasts[item].range == @forecasts[worst].range)
}

// Orders ranges by their deadlines, and then by their first days.
pub fn lateness(range: Range?) -> (Int, Int) {
  endless = Int.max_value()
  known = range else return (endless, endless)
  (if known.last is some(last) { last } else { endless }, known.first)
}
