// Finds the pairs of statements about a thing that can't both be true.

import ./forecasts { Outlook }
import ./plans { Id, Source, Thing }
import ./ranges { Range }

pub type Basis = promise(Source) | item(Id) | former_link(Source, milestone: Id)

// The days on which a thing can happen, going by one statement.
pub data Side { basis: Basis, range: Range }

pub type Clash { pub readonly sooner: Side, pub readonly later: Side }
  // Two statements that some day would satisfy are never called a contradiction.
  claim @sooner.range.last is some(deadline) and deadline < @later.range.first

pub fn find(id: Id, thing: Thing, outlook: Outlook) -> List<Clash> {
  starts = starts_of(id, thing, outlook)
  var clashes = List<Clash>()
  for sooner in deadlines_of(id, thing, outlook) {
    for later in starts {
      if sooner.range.ends_before(later.range.first) { clashes.push(Clash { sooner, later }) }
    }
  }

  clashes
}

// Returns the statements that say by when the thing happens.
fn deadlines_of(id: Id, thing: Thing, outlook: Outlook) -> List<Side> {
  var sides = (thing.former_done + thing.dates).map(dated => side_of(dated))
  forecast = outlook.forecasts[id]
  if forecast.is_done { return sides }

  // It waits for all of its milestones, so only the slowest sets a deadline.
  linked = forecast.waits.filter(wait => wait.link is not none)
  slowest = linked.max_by(wait => forecasts.lateness(wait.meaning)) else return sides
  if (slowest.link, slowest.meaning) is (some(at), some(range)) {
    sides.push(Side { basis: :promise(thing.links[at].source), range })
  }

  sides
}

// Returns the statements that say how soon the thing can happen.
fn starts_of(id: Id, thing: Thing, outlook: Outlook) -> List<Side> {
  var sides = thing.dates.map(dated => side_of(dated))
  for wait in outlook.forecasts[id].waits {
    range = wait.meaning else continue
    basis: Basis = if wait.link is some(at) {
      :promise(thing.links[at].source)
    } else {
      :item(wait.on)
    }

    sides.push(Side { basis, range })
  }

  // The newer date replaced the link's lag, but not the order of the two things.
  for link in thing.former_links {
    start = outlook.forecasts[link.milestone].range else continue
    basis = Basis.former_link(link.source, link.milestone)
    sides.push(Side { basis, range: Range { first: start.first, last: none } })
  }

  sides
}

fn side_of(dated: plans.Dated) -> Side {
  Side { basis: :promise(dated.source), range: dated.range }
}
