// Finds when each thing was done, or shipped in a parcel, for a later report of it to go by.

import ./forecasts { Schedule }
import ./plans { Departure, Id, Thing }

// Returns an item for each thing. The schedule has to be theirs.
pub fn of(things: [Thing], schedule: Schedule) -> List<Departure> {
  claim result.size == schedule.forecasts.size and every id, forecast in schedule.forecasts {
    if forecast.is_done { result[id].done_on == forecast.range } else { result[id].done_on is none }
  }

  var found = schedule.forecasts.map(forecast => Departure {
    done_on: if forecast.is_done { forecast.range } else { none },
  })

  var parcels = List<Id>()
  for id, thing in things {
    if found[id].done_on is not none and not thing.items.is_empty() { parcels.push(id) }
  }

  // The soonest parcel goes first, so a later one needn't look inside what has been reached.
  for parcel in parcels.sorted_by(id => forecasts.lateness(found[id].done_on)) {
    range = found[parcel].done_on
    var pending = copy things[parcel].items
    while pending.pop() is some(item) {
      if found[item].shipped_on is not none { continue }
      found[item].shipped_on = range
      pending.extend(things[item].items)
    }
  }

  found
}
