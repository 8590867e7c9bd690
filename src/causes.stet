// Names the items and milestones that an entry in a thing's history is because of, or follows.

import ./forecasts { Forecast, Schedule }
import ./plans { Id, Link, Thing }
import ./ranges { Day, Range }
import ./timelines { Entry }
import ./working_ranges { Memory }

// What one day's updates did to a thing, as seen by those that wait for it.
pub type Shift =
  | still
  | moved          // its range changed, or it's back to having nothing promised
  | first_undated  // it had its first promise, which gives it no date

// What one day's updates did to all of the things.
pub data Turn {
  day: Day,
  things: [Thing],
  was: read Schedule,  // that of the day before, which lacks any thing that's new
  now: read Schedule,
  shifts: List<Shift>,  // one for each thing
}

// `had_nothing` says whether each thing from the day before had nothing promised then.
pub fn Turn.of(
  day: Day,
  things: [Thing],
  had_nothing: [Bool],
  was: Schedule,
  now: Schedule,
) -> Turn {
  shifts = List.filled_by(
    things.size,
    id => shift_of(
      now.forecasts[id].range != was.forecasts.get(id)?.range,
      had_nothing.get(id),
      things[id].has_nothing_promised(),
    ),
  )

  Turn { day, things, was, now, shifts }
}

// `had_nothing` is none for a thing that hadn't been mentioned before.
table shift_of(has_new_range: Bool, had_nothing: Bool?, has_nothing: Bool) -> Shift {
  true  | _           | _     => :moved
  false | some(false) | true  => :moved
  false | some(true)  | false => :first_undated
  _     | _           | _     => :still
}

// Returns the causes of the entry that this day has added to a thing's timeline.
pub fn Turn.causes(self, id: Id, entry: Entry, memory: Memory) -> List<Id> {
  proved require @is_scheduled(id)
  claim @scene(id, memory).is_named_by(Entry { ..entry, causes: result })

  if entry.is_delay() { @blamed(id, entry, memory) } else { @followed(id, entry) }
}

// A delay is blamed on all that takes the thing past its old deadline, on whatever day that moved.
fn Turn.blamed(self, id: Id, delay: Entry, memory: Memory) -> List<Id> {
  proved require @is_scheduled(id)
  spec scene = @scene(id, memory)
  claim scene.is_named_by(Entry { ..delay, causes: result })

  thing = @things[id]
  forecast = @now.forecasts[id]
  was_done = @was.forecasts.get(id)?.is_done else false
  before = delay.before else panic("a delay has a range before it")
  at_fault = forecast.waits.filter(wait => {
    range = memory.counted_range(forecast, thing, wait) else return false

    // What hasn't moved isn't at fault for a new promise to follow it. Nor is it for correcting the
    // day on which the thing was done, if it could have been ready by the old one.
    is_excused = (wait.link is some(at) and thing.links[at].source.published == delay.day)
      or (was_done and forecast.is_done and not before.ends_before(range.first))
    range.ends_later_than(before) and (@shifts[wait.on] is :moved or not is_excused)
  })

  prove every at, item in thing.items {
    at_fault.has(forecast.waits[at]) == scene.blames_item(item, before)
  }

  prove every at, link in thing.links {
    at_fault.has(forecast.waits[thing.items.size + at])
      == scene.blames_link(link, before, delay.day)
  }

  causes = Set.of(at_fault.map(wait => wait.on)).keys()
  prove every other: Id {
    causes.has(other) == any wait in forecast.waits { wait.on == other and at_fault.has(wait) }
  }

  causes
}

// Any other entry follows what shifted that day, unless the thing's own update is reason enough.
fn Turn.followed(self, id: Id, entry: Entry) -> List<Id> {
  forecast = @now.forecasts[id]
  is_spoken_of = not entry.said.is_empty()
  has_new_range = entry.change() is some(change) and change != :unchanged
  has_lost_date = @shifts[id] is :moved and entry.range is none
  named = forecast.waits.filter(wait => match @shifts[wait.on] {
    :still => false
    :moved => not is_spoken_of or has_new_range

    // An item or a milestone is no longer passed over once it has a promise, even TBD. So a June
    // box loses its date on the day that its lamp is first said to be TBD. If that day also repeats
    // "June", the box's own update doesn't explain the loss, so the lamp is still named.
    :first_undated => not is_spoken_of or (has_lost_date and forecast.promise_gives_range)
  })

  Set.of(named.map(wait => wait.on)).keys()
}

// The rest says who is to blame for a delay, for the claims to go by.

// What a thing's entry and its causes take for granted about its forecast.
pub spec fn Turn.is_scheduled(self, id: Id) -> Bool {
  id < @things.size
    and id < @now.forecasts.size
    and forecasts.has_each_wait(@now.forecasts[id].waits, @things[id], @now.ranges())
    and if @now.forecasts[id].has_working_range {
      @now.forecasts[id].range is none and @things[id].states_date_or_length()
    }
}

pub spec fn Turn.scene(self, id: Id, memory: Memory) -> Scene {
  require id < @things.size, id < @now.forecasts.size

  Scene {
    thing: @things[id],
    stays_done: stays_done(id, @was, @now),
    ready: counted_with(@now.forecasts[id], @now, memory),
    moved: @shifts.map(shift => shift is :moved),
  }
}

// What the causes of a delay to one thing go by. Each list has an item for each thing.
pub spec data Scene { thing: Thing, stays_done: Bool, ready: List<Range?>, moved: List<Bool> }

pub spec fn Scene.is_named_by(self, entry: Entry) -> Bool {
  if entry.is_delay() and entry.before is some(before) {
    every other: Id {
      entry.causes.has(other)
        == ((@thing.items.has(other) and @blames_item(other, before)) or any link in @thing.links {
          link.milestone == other and @blames_link(link, before, entry.day)
        })
    }
  }
}

pub spec fn Scene.blames_item(self, item: Id, before: Range) -> Bool {
  @takes_past(item, forecasts.range_in(@ready, item), before)
}

// A promise from the delay's own day isn't its milestone's fault, unless that moved too.
pub spec fn Scene.blames_link(self, link: Link, before: Range, day: Day) -> Bool {
  range = forecasts.linked_range(@thing, link, forecasts.range_in(@ready, link.milestone))
  @takes_past(link.milestone, range, before)
    and (link.source.published != day or @moved.get(link.milestone) == true)
}

// A thing that stays done is let off the deadlines of what hasn't moved, but not their first days.
pub spec fn Scene.takes_past(self, other: Id, range: Range?, before: Range) -> Bool {
  ranges.goes_past(range, before)
    and if @stays_done and @moved.get(other) != true {
      range is some(known) and before.ends_before(known.first)
    }
}

pub spec fn stays_done(id: Id, was: Schedule, now: Schedule) -> Bool {
  was.forecasts.get(id)?.is_done == true and now.forecasts.get(id)?.is_done == true
}

// The range of each thing, as it counts for the one that has this forecast.
pub spec fn counted_with(forecast: Forecast, schedule: Schedule, memory: Memory) -> [Range?] {
  if forecast.has_working_range {
    working_ranges.listed(memory.last_shown)
  } else {
    schedule.ranges()
  }
}

// For each thing, whether its range changed, or it's back to having nothing promised.
pub spec fn have_moved(
  old_things: [Thing],
  was: Schedule,
  things: [Thing],
  now: Schedule,
) -> [Bool] {
  range_list(0, things.size).map(id => {
    now.forecasts.get(id)?.range != was.forecasts.get(id)?.range
      or (id < old_things.size
        and not forecasts.is_blank(old_things[id])
        and forecasts.is_blank(things[id]))
  })
}
