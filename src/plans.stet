// The promises that stand, once newer updates have replaced older ones.

import ./lags { Lag }
import ./ranges { Day, Range }
import ./updates { Name, Update }

// A position in `Plan.things`.
pub type Id = Size

pub data Source { published: Day, wording: Text }

pub data Dated {
  source: Source,
  range: Range,
  is_done: Bool,
  is_dateless_done: Bool = false,  // it's a bare "done", so its range wasn't written
}

pub data Link { source: Source, milestone: Id, lag: Lag }

// How a thing showed on the day before an update. It has neither range if it was still to come.
pub data Departure {
  done_on: Range? = none,     // its own range, if it was done
  shipped_on: Range? = none,  // that of the soonest done parcel that it was in, at any depth
}

// Returns the days that a report of being done means, given any that it names.
fn Departure.reported(self, written: Range?, published: Day) -> Range {
  // A report that shares a day with the range that the thing was done on stays inside that range.
  claim if written is some(named) and @done_on is some(shown) {
    every shared: Int {
      if named.has(shared) and shown.has(shared) {
        every day: Int { result.has(day) == (named.has(day) and shown.has(day)) }
      }
    }
  }

  range = written else return @done_on else @shipped_on else Range.of_day(published)
  ranges.overlap(range, @done_on else range) else range
}

// A reward, a milestone or a parcel.
pub data Thing {
  key: Text,
  name: Text,

  // Its latest promises, which were all published on one day, and those of them that have dates or
  // follow milestones.
  promises: List<Source> = [],
  dates: List<Dated> = [],
  links: List<Link> = [],

  // A new date doesn't unsay that the thing comes after a milestone, or that it was done. So these
  // are kept until it has a new link or is reported done.
  former_links: List<Link> = [],
  former_done: List<Dated> = [],

  // What ships in it, and the day on which that was said.
  items: List<Id> = [],
  packed_on: Day? = none,
}

pub fn Thing.has_nothing_promised(self) -> Bool { @promises.is_empty() and @items.is_empty() }

// Whether TBD is all that stands of its promises.
pub fn Thing.is_withdrawn(self) -> Bool {
  not @promises.is_empty() and @dates.is_empty() and @links.is_empty()
}

// This goes by the words of its promises alone, whatever their milestones show.
pub fn Thing.states_date_or_length(self) -> Bool {
  not @dates.is_empty() or @links.any(link => not link.lag.is_order_only())
}

// The things are in the order in which they were first mentioned.
pub type Plan { pub readonly things: List<Thing>, ids: Map<Text, Id> }
  claim every key, id in @ids { id < @things.size and @things[id].key == key }
  claim every id, thing in @things { @ids.get(thing.key) == id }

pub fn Plan.new() -> Plan { Plan { things: [], ids: Map() } }

// Returns the wording of each update, under the thing that it's about.
pub fn Plan.apply_all(edit self, batch: [Update], departures: [Departure]) -> Map<Id, List<Text>> {
  claim @things.size >= (old @things).size

  // Each update is applied, once and in order.
  claim Plan.apply.calls.size == batch.size
  claim before Plan.apply(_, update, given) {
    batch.get(Plan.apply.calls.size) == update and given == departures
  }

  var said = Map<Id, List<Text>>()
  for update in batch {
    said.get_or_insert(@apply(update, departures), []).push(update.wording)
  }

  said
}

// This is for claims, which can't edit a plan.
pub fn Plan.after(self, batch: [Update], departures: [Departure]) -> Plan {
  var plan = copy self
  _ = plan.apply_all(batch, departures)
  plan
}

// Returns none unless the update gives its thing a date.
pub spec fn date_given(update: Update, was: Departure) -> Range? {
  match update.statement {
    :due(range) => range
    :done(some(range)) if was.done_on is some(shown) => ranges.overlap(range, shown) else range
    :done(some(range)) => range
    :done(none) => was.done_on else was.shipped_on else Range.of_day(update.published)
    else => none
  }
}

// Updates have to be applied oldest first. `departures` has an item for each thing that was listed
// on the day before. Returns the thing that this update is about.
pub fn Plan.apply(edit self, update: Update, departures: [Departure]) -> Id {
  claim result < @things.size and @things[result].key == update.subject.key

  // It changes nothing that was said about any other thing.
  claim @things.size >= (old @things).size
    and every id, thing in old @things { id == result or @things[id] == thing }

  // A date joins the promises of its own day, and replaces those of any other. Only a bare "done"
  // gives way, to a dated one from that day, whichever of them comes first.
  claim if date_given(update, departures.get(result) else Departure {}) is some(range) {
    kept = if (old @things).get(result) is some(thing)
        and thing.promises.first()?.published == update.published {
      thing.dates
    } else {
      []
    }

    added = Dated {
      source: Source { published: update.published, wording: update.wording },
      range,
      is_done: update.statement is :done(_),
      is_dateless_done: update.statement is :done(none),
    }

    @things[result].dates == match update.statement {
      :done(some(_)) => kept.filter(dated => not dated.is_dateless_done) + [added]
      :done(none) if kept.any(dated => dated.is_done and not dated.is_dateless_done) => kept
      else => kept + [added]
    }
  }

  // Each item that's listed is in the parcel. Only a list from another day takes one out.
  claim if update.statement is :contains(names) {
    every name in names {
      any item in @things[result].items { @things.get(item)?.key == name.key }
    }
  }

  claim if (old @things).get(result) is some(thing) {
    if update.statement is :contains(_) {
      thing.packed_on != update.published
        or every item in thing.items { @things[result].items.has(item) }
    } else {
      @things[result].items == thing.items and @things[result].packed_on == thing.packed_on
    }
  }

  claim if update.statement is :contains(_) { @things[result].packed_on == update.published }

  // A link joins the promises too, with its length of time.
  claim if update.statement is :follows(name, lag) {
    @things[result].links.last() is some(link)
      and link.lag == lag
      and @things.get(link.milestone)?.key == name.key
  }

  id = @id_of(update.subject)
  source = Source { published: update.published, wording: update.wording }
  if update.statement is not :contains(_) { @things[id].add_promise(source) }
  match update.statement {
    :due(range) => @things[id].dates.push(Dated { source, range, is_done: false })
    :done(written) => {
      range = (departures.get(id) else Departure {}).reported(written, update.published)
      @things[id].add_done(Dated {
        source,
        range,
        is_done: true,
        is_dateless_done: written is none,
      })

      @things[id].former_links.clear()
      @things[id].former_done.clear()
    }
    :follows(name, lag) => {
      milestone = @id_of(name)
      @things[id].links.push(Link { source, milestone, lag })
      @things[id].former_links.clear()
    }
    :contains(names) => {
      items = @ids_of(names)
      @things[id].pack(items, update.published)
    }
    :no_date => {}
  }

  id
}

fn Plan.ids_of(edit self, names: [Name]) -> List<Id> {
  var found = List<Id>()
  for at, name in names {
    invariant found.size == at
      and every done, id in found { @things.get(id)?.key == names[done].key }

    found.push(@id_of(name))
  }

  found
}

fn Plan.id_of(edit self, name: Name) -> Id {
  if @ids.get(name.key) is some(id) { return id }
  id = @things.size
  @ids[name.key] = id
  @things.push(Thing { key: name.key, name: name.text })
  id
}

// Promises from one day stand together, and replace those from any day before.
fn Thing.add_promise(edit self, source: Source) {
  if @promises.first()?.published != source.published {
    if @dates.any(dated => dated.is_done) {
      @former_done = @dates.filter(dated => dated.is_done)
    } else if not @links.is_empty() {
      @former_links = @links
    }

    @promises.clear()
    @dates.clear()
    @links.clear()
  }

  @promises.push(source)
}

// A bare "done" adds nothing beside a dated one from the same day, whichever comes first.
fn Thing.add_done(edit self, report: Dated) {
  if not report.is_dateless_done {
    @dates.retain(dated => not dated.is_dateless_done)
  } else if @dates.any(dated => dated.is_done and not dated.is_dateless_done) {
    return
  }

  @dates.push(report)
}

fn Thing.pack(edit self, items: [Id], published: Day) {
  if @packed_on != published { @items.clear() }
  @packed_on = published
  @items = Set.of(@items + items).keys()
}
