// Works out when each thing is expected, by following milestones and combining parcels.

import graph { Graph }
import ./plans { Dated, Id, Thing }
import ./ranges { Range }

// When a milestone or an item allows a thing to happen. That's none if it has no date itself.
pub data Wait {
  on: Id,
  link: Size?,  // which of the thing's links it comes from, or none for an item
  range: Range?,
}

// The range is none if the thing has no date.
pub data Forecast { range: Range?, is_done: Bool, waits: List<Wait> }

pub data Outlook {
  forecasts: List<Forecast>,  // one for each thing
  circles: List<List<Id>>,    // groups of things that wait for each other
}

// A chain of promises leads past the year 9999.
pub data TooLate { name: Text }

// A parcel that's still to come is never expected before an item, nor given a date while an item
// has none. It only counts as done if the item could have been ready by then.
pub spec fn allows_for(parcel: Forecast, item: Range?) -> Bool {
  match (parcel.range, item) {
    (none, _) => not parcel.is_done
    (some(_), none) => parcel.is_done
    (some(range), some(ready)) => if parcel.is_done {
      not range.ends_before(ready.first)
    } else {
      range.is_no_sooner_than(ready)
    }
  }
}

pub fn outlook(things: [Thing]) -> Outlook {
  claim if succeeds {
    result.forecasts.size == things.size and every id, thing in things {
      every item in thing.items {
        allows_for(result.forecasts[id], result.forecasts.get(item)?.range)
      }
    }
  }

  needs = Graph.of(things, (edit edges, thing) => {
    for link in thing.links { edges.add(link.milestone) }
    for item in thing.items { edges.add(item) }
  })

  // Each thing comes after all that it waits for, unless they're in one circle.
  groups = needs.strongly_connected_components()
  var found = List<Forecast?>.filled(things.size, none), circles = Map<u32, List<Id>>()
  for id in groups.order {
    invariant every at, thing in things {
      if found[at] is some(parcel) {
        (parcel.range is none and not parcel.is_done) or every item in thing.items {
          item < found.size and found[item] is some(its) and allows_for(parcel, its.range)
        }
      }
    }

    if found[id] is not none { panic("the order has each thing once") }
    if needs.is_on_cycle(groups, id) {
      circles.get_or_insert(groups.labels[id], []).push(id)
      found[id] = Forecast { range: none, is_done: false, waits: [] }
    } else {
      found[id] = combine(things[id].dates, waits_of(things[id], found))
    }
  }

  Outlook {
    forecasts: found.map(forecast => forecast else panic("the order has every thing")),
    circles: circles.values().map(members => members.sorted()).sorted(),
  }
}

fn waits_of(thing: Thing, found: [Forecast?]) -> List<Wait> {
  claim if succeeds {
    every at, item in thing.items {
      at < result.size
        and item < found.size
        and found[item] is some(its)
        and result[at].range == its.range
    }
  }

  var waits = thing.items.map(item => Wait { on: item, link: none, range: range_of(item, found) })
  for at, link in thing.links {
    var range = range_of(link.milestone, found)
    if range is some(start) {
      range = link.lag.after(start) else fail TooLate { name: thing.name }
    }

    waits.push(Wait { on: link.milestone, link: at, range })
  }

  waits
}

fn range_of(id: Id, found: [Forecast?]) -> Range? {
  (found[id] else panic("a thing comes after what it waits for")).range
}

fn combine(dates: [Dated], take waits: List<Wait>) -> Forecast {
  claim every wait in old waits { allows_for(result, wait.range) }

  promised = promised_range(dates)
  if promised is some(range) and is_done(dates, range, waits) {
    return Forecast { range, is_done: true, waits }
  }

  Forecast { range: slowest(promised, waits), is_done: false, waits }
}

// Returns the days on which one day's promises agree. If there are none, it believes the slowest.
fn promised_range(dates: [Dated]) -> Range? {
  var slowest_range = (try dates.first()).range, agreed: Range? = dates[0].range
  for dated in dates {
    slowest_range = ranges.slower(slowest_range, dated.range)
    if agreed is some(range) { agreed = ranges.overlap(range, dated.range) }
  }

  agreed else slowest_range
}

// A report that it's done isn't believed while something else that stands rules it out.
fn is_done(dates: [Dated], promised: Range, waits: [Wait]) -> Bool {
  dates.any(dated => dated.is_done and not promised.ends_later_than(dated.range))
    and not waits.any(wait => wait.range is some(ready) and promised.ends_before(ready.first))
}

// Returns none if anything that's waited for has no date, or if there's nothing to go by.
fn slowest(promised: Range?, waits: [Wait]) -> Range? {
  claim (result is none)
    == (waits.any(wait => wait.range is none) or (promised is none and waits.is_empty()))
  claim if result is some(range) {
    every wait in waits { wait.range is some(ready) and range.is_no_sooner_than(ready) }
  }

  var latest = promised
  for wait in waits {
    ready = try wait.range
    latest = ranges.slower(latest else ready, ready)
  }

  latest
}

// Returns the items that a parcel will have to wait longest for, which are several if they tie.
// An item with no date is the slowest of all, and one that's done isn't waited for.
pub fn Outlook.slowest_items(self, items: [Id]) -> List<Id> {
  claim every item in result { items.has(item) and not @forecasts[item].is_done }
  claim result.is_empty() == items.all(item => @forecasts[item].is_done)
  claim every item in result {
    every other in items {
      if not @forecasts[other].is_done and @forecasts[item].range is some(range) {
        @forecasts[other].range is some(its_range) and not its_range.ends_later_than(range)
      }
    }
  }

  pending = items.filter(item => not @forecasts[item].is_done)
  worst = pending.max_by(item => lateness(@forecasts[item].range)) else return []
  pending.filter(item => @forecasts[item].range == @forecasts[worst].range)
}

// Orders ranges by their deadlines, and then by their first days.
pub fn lateness(range: Range?) -> (Int, Int) {
  endless = Int.max_value()
  known = range else return (endless, endless)
  (if known.last is some(last) { last } else { endless }, known.first)
}
