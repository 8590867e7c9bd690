// Replays the updates a day at a time, and records how each thing's range changed.

import ./departures
import ./forecasts { Forecast, Schedule }
import ./plans { Id, Link, Plan, Thing }
import ./ranges { Day, Range }
import ./timelines { Entry, Timeline, is_extended }
import ./updates { Update }
import ./working_ranges { Memory }

// What the backer could know on one day. A history can't be made from anything else.
pub type Known { pub readonly day: Day, pub readonly updates: List<Update> }
  claim every update in @updates { update.published <= @day }
  claim every at in 1..@updates.size { @updates[at - 1].published <= @updates[at].published }

pub fn Known.on(day: Day, all: [Update]) -> Known {
  claim result.day == day
  claim is_permutation(result.updates, all.filter(update => update.published <= day))

  published = all.filter(update => update.published <= day)
  Known { day, updates: published.sorted_by(update => update.published) }
}

// Each list has an item for each thing. The schedule and the memories are those of the last day.
pub data History {
  things: List<Thing>,
  schedule: Schedule,
  memories: List<Memory>,
  timelines: List<Timeline>,
}

// What one day's updates did to a thing, as seen by those that wait for it.
type Shift =
  | still
  | moved          // its range changed, or it's back to having nothing promised
  | first_undated  // it had its first promise, which gives it no date

// What's carried from one day to the next. Each list has an item for each thing.
pub data Progress {
  plan: Plan,
  schedule: Schedule = Schedule { forecasts: [], circles: [], order: [] },
  memories: List<Memory> = [],
  timelines: List<Timeline> = [],
}

pub spec fn is_start(state: Progress) -> Bool {
  state.plan.things.size == 0 and state.memories.size == 0 and state.timelines.size == 0
}

// Whether one day's updates lead from the first state to the second. They're applied to the plan,
// the schedule is that plan's, and each timeline takes in the range that its thing now goes by,
// with the causes of any delay.
pub spec fn is_next(was: Progress, batch: [Update], now: Progress) -> Bool {
  things = now.plan.things
  departed = departures.of(was.plan.things, was.schedule)
  batch.size > 0
    and was.plan.after(batch, departed) returns _
    and identical(was.plan.after(batch, departed), now.plan)
    and forecasts.schedule(things) returns schedule
    and schedule == now.schedule
    and now.schedule.forecasts.size == things.size
    and now.memories.size == things.size
    and now.timelines.size == things.size
    and every id, thing in things {
      forecast = now.schedule.forecasts[id]
      memory = now.memories[id]
      working_ranges.is_next(
        was.memories.get(id) else Memory {},
        memory.last_shown,
        id,
        things,
        now.schedule,
      )
        and working_ranges.may_count(
          memory.dropped,
          batch[0].published,
          thing,
          forecast.range,
          was.timelines.get(id)?.last_range,
        )
        and any range: Range? {
          is_gone_by(range, thing, forecast, memory)
            and is_extended(
              was.timelines.get(id) else Timeline {},
              now.timelines[id],
              batch[0].published,
              range,
            )
        }
    }
    and every id, thing in things {
      names_causes(was.timelines.get(id) else Timeline {}, now.timelines[id], Scene {
        thing,
        stays_done: stays_done(id, was.schedule, now.schedule),
        ready: counted_with(now.schedule.forecasts[id], now.schedule, now.memories[id]),
        moved: have_moved(was, things, now.schedule),
      })
    }
}

// What the causes of a delay to one thing go by. Each list has an item for each thing.
pub spec data Scene { thing: Thing, stays_done: Bool, ready: List<Range?>, moved: List<Bool> }

// If the timeline has gained a delay, whether that names just those who are to blame for it.
pub spec fn names_causes(was: Timeline, now: Timeline, scene: Scene) -> Bool {
  if now.entries.get(was.entries.size) is some(entry) { scene.is_named_by(entry) }
}

pub spec fn Scene.is_named_by(self, entry: Entry) -> Bool {
  if entry.is_delay() and entry.before is some(before) {
    every other: Id {
      entry.causes.has(other)
        == ((@thing.items.has(other) and @blames_item(other, before)) or any link in @thing.links {
          link.milestone == other and @blames_link(link, before, entry.day)
        })
    }
  }
}

pub spec fn Scene.blames_item(self, item: Id, before: Range) -> Bool {
  @takes_past(item, forecasts.range_in(@ready, item), before)
}

// A promise from the delay's own day isn't its milestone's fault, unless that moved too.
pub spec fn Scene.blames_link(self, link: Link, before: Range, day: Day) -> Bool {
  range = forecasts.linked_range(@thing, link, forecasts.range_in(@ready, link.milestone))
  @takes_past(link.milestone, range, before)
    and (link.source.published != day or @moved.get(link.milestone) == true)
}

// A thing that stays done is let off the deadlines of what hasn't moved, but not their first days.
pub spec fn Scene.takes_past(self, other: Id, range: Range?, before: Range) -> Bool {
  forecasts.goes_past(range, before)
    and if @stays_done and @moved.get(other) != true {
      range is some(known) and before.ends_before(known.first)
    }
}

pub spec fn stays_done(id: Id, was: Schedule, now: Schedule) -> Bool {
  was.forecasts.get(id)?.is_done == true and now.forecasts.get(id)?.is_done == true
}

// The range of each thing, as it counts for the one that has this forecast.
pub spec fn counted_with(forecast: Forecast, schedule: Schedule, memory: Memory) -> [Range?] {
  if forecast.has_working_range {
    working_ranges.listed(memory.last_shown)
  } else {
    schedule.forecasts.map(its => its.range)
  }
}

// For each thing, whether its range changed, or it's back to having nothing promised.
pub spec fn have_moved(was: Progress, things: [Thing], now: Schedule) -> [Bool] {
  range_list(0, things.size).map(id => {
    now.forecasts.get(id)?.range != was.schedule.forecasts.get(id)?.range
      or (id < was.plan.things.size
        and not forecasts.is_blank(was.plan.things[id])
        and forecasts.is_blank(things[id]))
  })
}

// Whether this is the thing's working range, or if it has none, the one that it shows.
pub spec fn is_gone_by(range: Range?, thing: Thing, forecast: Forecast, memory: Memory) -> Bool {
  if forecast.has_working_range {
    forecasts.is_slowest_of(range, memory.parts(thing))
  } else {
    range == forecast.range
  }
}

// The state before each day, and after the last.
pub spec data Run { states: List<Progress> }

pub spec fn Run.leads_to(self, days: [[Update]], history: History) -> Bool {
  @states.size == days.size + 1
    and is_start(@states[0])
    and (every at, batch in days { is_next(@states[at], batch, @states[at + 1]) })
    and history.things == @states[days.size].plan.things
    and history.schedule == @states[days.size].schedule
    and history.memories == @states[days.size].memories
    and history.timelines == @states[days.size].timelines
}

pub fn replay(known: Known) -> History {
  // Every day with updates is taken in, once and in order, by every thing's timeline.
  claim if succeeds {
    any run: Run {
      run.leads_to(known.updates.chunks_by(update => update.published), result)
    }
  }

  claim if succeeds { result.schedule.is_for(result.things) }

  var state = Progress { plan: Plan.new() }
  spec var states: List<Progress> = [state]
  days = known.updates.chunks_by(update => update.published)
  for at, batch in days {
    invariant states.size == at + 1 and is_start(states[0]) and identical(states[at], state)
    invariant every done in 0..at { is_next(states[done], days[done], states[done + 1]) }
    invariant state.memories.size == state.plan.things.size
      and state.timelines.size == state.plan.things.size
    invariant state.schedule.is_for(state.plan.things)

    state.add_day(batch)
    spec states += [state]
  }

  history = History {
    things: state.plan.things,
    schedule: state.schedule,
    memories: state.memories,
    timelines: state.timelines,
  }

  prove Run { states }.leads_to(days, history)
  history
}

fn Progress.add_day(edit self, batch: [Update]) {
  proved require batch.size > 0
  proved require @memories.size == @plan.things.size and @timelines.size == @plan.things.size
  claim if succeeds { is_next(old self, batch, self) }
  claim if succeeds { @schedule.is_for(@plan.things) }

  had_nothing = @plan.things.map(thing => thing.has_nothing_promised())
  said = @plan.apply_all(batch, departures.of(@plan.things, @schedule))
  next = forecasts.schedule(@plan.things)
  shifts = List.filled_by(
    @plan.things.size,
    id => shift_of(
      next.forecasts[id].range != @schedule.forecasts.get(id)?.range,
      had_nothing.get(id),
      @plan.things[id].has_nothing_promised(),
    ),
  )
  @memories.grow_to(@plan.things.size, Memory {})
  @timelines.grow_to(@plan.things.size, Timeline {})
  @memories = List.filled_by(@plan.things.size, id => Memory {
    last_shown: @memories[id].last_shown_after(id, @plan.things, next),
    dropped: @memories[id].dropped_after(
      batch[0].published,
      @plan.things[id],
      next.forecasts[id].range,
      @schedule.forecasts.get(id)?.waits else [],
      @timelines[id].last_range,
    ),
  })

  spec before = @timelines
  spec moved = shifts.map(shift => shift is :moved)
  prove moved == have_moved(old self, @plan.things, next)
  for id, forecast in next.forecasts {
    invariant @timelines.size == before.size
      and every later in id..before.size { @timelines[later] == before[later] }
    invariant every done in 0..id {
      any range: Range? {
        is_gone_by(range, @plan.things[done], next.forecasts[done], @memories[done])
          and is_extended(before[done], @timelines[done], batch[0].published, range)
      }
    }

    invariant every done in 0..id {
      names_causes(before[done], @timelines[done], Scene {
        thing: @plan.things[done],
        stays_done: stays_done(done, @schedule, next),
        ready: counted_with(next.forecasts[done], next, @memories[done]),
        moved,
      })
    }

    thing = @plan.things[id]
    today = Entry {
      day: batch[0].published,
      said: said.get(id) else [],
      range: forecast.range,
      working_range: @memories[id].working_range(forecast, thing),
      is_done: forecast.is_done,
    }

    // This is the range that the invariant asks for, which the prover is slow to find by itself.
    prove is_gone_by(today.now(), thing, forecast, @memories[id])
    count = @timelines[id].entries.size
    @timelines[id].add_day(today, shifts[id] is not :still)
    edit added = @timelines[id].entries.get(count) else continue
    added.causes = if added.is_delay() {
      was_done = @schedule.forecasts.get(id)?.is_done else false
      blamed(added, id, thing, was_done, next, @memories[id], shifts)
    } else {
      followed(added, id, forecast, shifts)
    }
  }

  @schedule = next
}

// `had_nothing` is none for a thing that hadn't been mentioned before.
table shift_of(has_new_range: Bool, had_nothing: Bool?, has_nothing: Bool) -> Shift {
  true  | _           | _     => :moved
  false | some(false) | true  => :moved
  false | some(true)  | false => :first_undated
  _     | _           | _     => :still
}

// A delay is blamed on all that takes the thing past its old deadline, on whatever day that moved.
fn blamed(
  delay: Entry,
  id: Id,
  thing: Thing,
  was_done: Bool,
  schedule: Schedule,
  memory: Memory,
  shifts: [Shift],
) -> List<Id> {
  proved require id < schedule.forecasts.size
  proved require forecasts.has_each_wait(
    schedule.forecasts[id].waits,
    thing,
    schedule.forecasts.map(its => its.range),
  )
  proved require if schedule.forecasts[id].has_working_range { thing.has_time() }
  spec scene = Scene {
    thing,
    stays_done: was_done and schedule.forecasts[id].is_done,
    ready: counted_with(schedule.forecasts[id], schedule, memory),
    moved: shifts.map(shift => shift is :moved),
  }

  claim scene.is_named_by(Entry { ..delay, causes: result })

  forecast = schedule.forecasts[id]
  before = delay.before else panic("a delay has a range before it")
  at_fault = forecast.waits.filter(wait => {
    range = memory.counted_range(forecast, thing, wait) else return false

    // What hasn't moved isn't at fault for a new promise to follow it. Nor is it for correcting the
    // day on which the thing was done, if it could have been ready by the old one.
    is_excused = (wait.link is some(at) and thing.links[at].source.published == delay.day)
      or (was_done and forecast.is_done and not before.ends_before(range.first))
    range.ends_later_than(before) and (shifts[wait.on] is :moved or not is_excused)
  })

  prove every at, item in thing.items {
    at_fault.has(forecast.waits[at]) == scene.blames_item(item, before)
  }

  prove every at, link in thing.links {
    at_fault.has(forecast.waits[thing.items.size + at])
      == scene.blames_link(link, before, delay.day)
  }

  causes = Set.of(at_fault.map(wait => wait.on)).keys()
  prove every other: Id {
    causes.has(other) == any wait in forecast.waits { wait.on == other and at_fault.has(wait) }
  }

  causes
}

// Returns the causes of an entry that's no delay. A thing's own update is reason enough for one
// that isn't a move from one range to another, unless that update gave it a range which something's
// first promise took away.
fn followed(entry: Entry, id: Id, forecast: Forecast, shifts: [Shift]) -> List<Id> {
  var waits = forecast.waits.filter(wait => shifts[wait.on] is :moved)
  if not entry.said.is_empty() and entry.change() is none | some(:unchanged) { waits.clear() }

  moved = Set.of(waits.map(wait => wait.on))
  has_lost_date = shifts[id] is :moved and entry.range is none
  needs_cause = entry.said.is_empty() or (has_lost_date and forecast.has_own_range)
  if not needs_cause { return moved.keys() }

  awaited = forecast.waits.map(wait => wait.on)
  Set.of(awaited.filter(other => moved.has(other) or shifts[other] is :first_undated)).keys()
}
