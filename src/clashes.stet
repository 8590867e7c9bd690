// Finds the pairs of statements about a thing that can't both be true.

import ./forecasts { Schedule }
import ./plans { Id, Source, Thing }
import ./ranges { Range }

pub type Basis = promise(Source) | item(Id) | former_link(Source, milestone: Id)

// The days on which a thing can happen, going by one statement.
pub data Side { basis: Basis, range: Range }

pub type Clash { pub readonly sooner: Side, pub readonly later: Side }
  // Two statements that some day would satisfy are never called a contradiction.
  claim @sooner.range.last is some(deadline) and deadline < @later.range.first

pub spec fn is_listed_if_clash(sooner: Range, later: Range, clashes: [Clash]) -> Bool {
  if sooner.ends_before(later.first) {
    any clash in clashes { clash.sooner.range == sooner and clash.later.range == later }
  }
}

pub fn find(id: Id, thing: Thing, schedule: Schedule) -> List<Clash> {
  // No date is missed that ends before another starts, or before something it waits for allows.
  claim every dated in thing.former_done + thing.dates {
    (every other in thing.dates { is_listed_if_clash(dated.range, other.range, result) })
      and every wait in schedule.forecasts[id].waits {
        if wait.meaning is some(ready) { is_listed_if_clash(dated.range, ready, result) }
      }
  }

  starts = starts_of(id, thing, schedule)
  var clashes = List<Clash>()
  deadlines = deadlines_of(id, thing, schedule)
  for at, sooner in deadlines {
    for next, later in starts {
      invariant every done in deadlines[..at] {
        every start in starts { is_listed_if_clash(done.range, start.range, clashes) }
      }

      invariant every start in starts[..next] {
        is_listed_if_clash(sooner.range, start.range, clashes)
      }

      if sooner.range.ends_before(later.range.first) { clashes.push(Clash { sooner, later }) }
    }
  }

  clashes
}

// Returns the statements that say by when the thing happens.
fn deadlines_of(id: Id, thing: Thing, schedule: Schedule) -> List<Side> {
  claim every dated in thing.former_done + thing.dates {
    any side in result { side.range == dated.range }
  }

  var sides = (thing.former_done + thing.dates).map(dated => side_of(dated))
  forecast = schedule.forecasts[id]
  if forecast.is_done { return sides }

  // It waits for all of its milestones, so only the slowest sets a deadline.
  linked = forecast.waits.filter(wait => wait.link is not none)
  slowest = linked.max_by(wait => forecasts.lateness(wait.meaning)) else return sides
  if (slowest.link, slowest.meaning) is (some(at), some(range)) {
    sides.push(Side { basis: :promise(thing.links[at].source), range })
  }

  sides
}

// Returns the statements that say how soon the thing can happen.
fn starts_of(id: Id, thing: Thing, schedule: Schedule) -> List<Side> {
  claim every dated in thing.dates {
    any side in result { side.range == dated.range }
  }

  claim every wait in schedule.forecasts[id].waits {
    wait.meaning is none or any side in result { side.range == wait.meaning }
  }

  var sides = thing.dates.map(dated => side_of(dated))
  for wait in schedule.forecasts[id].waits {
    range = wait.meaning else continue
    basis: Basis = if wait.link is some(at) {
      :promise(thing.links[at].source)
    } else {
      :item(wait.on)
    }

    sides.push(Side { basis, range })
  }

  // The newer date replaced the link's lag, but not the order of the two things.
  for link in thing.former_links {
    start = schedule.forecasts[link.milestone].range else continue
    basis = Basis.former_link(link.source, link.milestone)
    sides.push(Side { basis, range: Range { first: start.first, last: none } })
  }

  sides
}

fn side_of(dated: plans.Dated) -> Side {
  Side { basis: :promise(dated.source), range: dated.range }
}
