// Finds which things are done or have shipped in a parcel, and when.

import ./forecasts { Schedule }
import ./plans { Departure, Id, Thing }
import ./ranges { Range }

// Whether the item has shipped, and by the end of this range, if there is one.
pub spec fn has_shipped_by(item: Departure?, range: Range?) -> Bool {
  if range is some(parcel) {
    item?.shipped_on is some(its) and not its.ends_later_than(parcel)
  }
}

// Whether a parcel that lists the item was done or shipped on this range.
pub spec fn is_handed_down(item: Id, range: Range?, things: [Thing], all: [Departure]) -> Bool {
  any id, thing in things {
    thing.items.has(item)
      and id < all.size
      and (all[id].done_on == range or all[id].shipped_on == range)
  }
}

// Returns whether each thing is done, or is inside a parcel that is, at any depth.
pub fn have_left(things: [Thing], schedule: Schedule) -> List<Bool> {
  of(things, schedule).map(its => its.done_on is not none or its.shipped_on is not none)
}

// Returns an item for each thing. The schedule has to be theirs.
pub fn of(things: [Thing], schedule: Schedule) -> List<Departure> {
  claim result.size == schedule.forecasts.size and every id, forecast in schedule.forecasts {
    if forecast.is_done { result[id].done_on == forecast.range } else { result[id].done_on is none }
  }

  // An item ships no later than its parcel was done or shipped, and so it is at any depth.
  claim every id, thing in things {
    every item in thing.items {
      has_shipped_by(result.get(item), result.get(id)?.done_on)
        and has_shipped_by(result.get(item), result.get(id)?.shipped_on)
    }
  }

  claim every id, its in result {
    its.shipped_on is none or is_handed_down(id, its.shipped_on, things, result)
  }

  var found = schedule.forecasts.map(forecast => Departure {
    done_on: if forecast.is_done { forecast.range } else { none },
  })

  var parcels = List<Id>()
  for id, thing in things {
    invariant every at in 0..id {
      at < found.size
        and (found[at].done_on is none or things[at].items.size == 0 or parcels.has(at))
    }

    invariant every at in parcels { at < id and found[at].done_on is not none }

    if found[id].done_on is not none and not thing.items.is_empty() { parcels.push(id) }
  }

  // The soonest parcel goes first, so a later one needn't look inside what has been reached.
  spec start = found
  sorted = parcels.sorted_by(id => forecasts.lateness(found[id].done_on))
  prove every at in 0..sorted.size {
    every later in at..sorted.size {
      start[sorted[at]].done_on is some(a)
        and start[sorted[later]].done_on is some(b)
        and not a.ends_later_than(b)
    }
  }

  for at, parcel in sorted {
    invariant every its in found {
      its.shipped_on is none or at == sorted.size or has_shipped_by(its, start[sorted[at]].done_on)
    }

    invariant every done in sorted[..at] {
      every item in things[done].items { has_shipped_by(found.get(item), start[done].done_on) }
    }

    invariant every id, thing in things {
      every item in thing.items { has_shipped_by(found.get(item), found[id].shipped_on) }
    }

    range = found[parcel].done_on
    var pending = copy things[parcel].items
    while pending.pop() is some(item) {
      invariant found.size == start.size
        and every id, its in found { its.done_on == start[id].done_on }
      invariant every its in found { its.shipped_on is none or has_shipped_by(its, range) }
      invariant every done in sorted[..at] {
        every inner in things[done].items { has_shipped_by(found.get(inner), start[done].done_on) }
      }

      invariant every inner in things[parcel].items {
        has_shipped_by(found.get(inner), range) or pending.has(inner)
      }

      invariant every id, thing in things {
        every inner in thing.items {
          has_shipped_by(found.get(inner), found[id].shipped_on)
            or (found[id].shipped_on == range and pending.has(inner))
        }
      }

      invariant every inner in pending { is_handed_down(inner, range, things, found) }

      if found[item].shipped_on is not none { continue }
      found[item].shipped_on = range
      pending.extend(things[item].items)
    }
  }

  found
}
