// Works out how each thing stands on a day: what has shipped, what's overdue, and what it's still
// waiting for.

import ./departures
import ./forecasts { Schedule }
import ./plans { Id, Thing }
import ./ranges { Day }

pub type Mark =
  | done
  | shipped_in(parcels: List<Id>)  // those that list it, and are done or have shipped themselves
  | overdue(days: Int)

pub data Status {
  mark: Mark?,
  ships_in: List<Id> = [],  // the parcels that list it, while it's still to come
}

// Returns an item for each thing. The schedule has to be theirs.
pub fn on(today: Day, things: [Thing], schedule: Schedule) -> List<Status> {
  claim result.size == things.size and every id, status in result {
    (status.mark is some(:done)) == schedule.forecasts[id].is_done
  }

  has_left = departures.have_left(things, schedule)
  parcels = parcels_of(things)
  List.filled_by(things.size, id => {
    forecast = schedule.forecasts[id]
    if forecast.is_done {
      Status { mark: :done }
    } else if has_left[id] {
      Status { mark: :shipped_in(parcels[id].filter(parcel => has_left[parcel])) }
    } else if forecast.range?.last is some(deadline) and deadline < today {
      Status { mark: :overdue(today - deadline), ships_in: parcels[id] }
    } else {
      Status { mark: none, ships_in: parcels[id] }
    }
  })
}

// Returns the parcels that list each thing.
fn parcels_of(things: [Thing]) -> List<List<Id>> {
  var parcels = List.filled(things.size, List<Id>())
  for id, thing in things {
    for item in thing.items { parcels[item].push(id) }
  }

  parcels
}

// Returns each milestone that the thing follows and that isn't done, once.
pub fn awaited_milestones(thing: Thing, schedule: Schedule) -> List<Id> {
  milestones = Set.of(thing.links.map(link => link.milestone))
  milestones.keys().filter(milestone => not schedule.forecasts[milestone].is_done)
}

// A parcel's slowest items. They don't hold it up if it has a later deadline for some other reason.
pub data Slowest { items: List<Id>, is_holding_up: Bool }

// Returns none if the thing has no item to wait for.
pub fn slowest_in(parcel: Id, things: [Thing], schedule: Schedule) -> Slowest? {
  forecast = schedule.forecasts[parcel]
  counted = things[parcel].items.filter(
    item => not forecasts.is_passed_over(things[item], forecast.promise_gives_range)
  )
  items = schedule.slowest_items(counted)
  ready = schedule.forecasts[try items.first()].range
  has_slack = ready is some(range) and (forecast.range?.ends_later_than(range) else true)
  Slowest { items, is_holding_up: not has_slack }
}
