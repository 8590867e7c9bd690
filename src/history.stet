// Replays the updates a day at a time, and records how each thing's range changed.

import ./causes { Scene, Turn }
import ./departures
import ./forecasts { Forecast, Schedule }
import ./plans { Id, Plan, Thing }
import ./ranges { Day, Range }
import ./timelines { Entry, Timeline, is_extended }
import ./updates { Update }
import ./working_ranges { Memory }

// What the backer could know on one day. A history can't be made from anything else.
pub type Known { pub readonly day: Day, pub readonly updates: List<Update> }
  claim every update in @updates { update.published <= @day }
  claim every at in 1..@updates.size { @updates[at - 1].published <= @updates[at].published }

pub fn Known.on(day: Day, all: [Update]) -> Known {
  claim result.day == day
  claim is_permutation(result.updates, all.filter(update => update.published <= day))

  published = all.filter(update => update.published <= day)
  Known { day, updates: published.sorted_by(update => update.published) }
}

// Each list has an item for each thing. The schedule and the memories are those of the last day.
pub data History {
  things: List<Thing>,
  schedule: Schedule,
  memories: List<Memory>,
  timelines: List<Timeline>,
}

// What's carried from one day to the next. Each list has an item for each thing.
pub data Progress {
  plan: Plan,
  schedule: Schedule = Schedule { forecasts: [], circles: [], order: [] },
  memories: List<Memory> = [],
  timelines: List<Timeline> = [],
}

pub spec fn is_start(state: Progress) -> Bool {
  state.plan.things.size == 0 and state.memories.size == 0 and state.timelines.size == 0
}

// Whether one day's updates lead from the first state to the second. They're applied to the plan,
// the schedule is that plan's, and each timeline takes in the range that its thing now goes by,
// with the causes of any delay.
pub spec fn is_next(was: Progress, batch: [Update], now: Progress) -> Bool {
  things = now.plan.things
  departed = departures.of(was.plan.things, was.schedule)
  batch.size > 0
    and was.plan.after(batch, departed) returns _
    and identical(was.plan.after(batch, departed), now.plan)
    and forecasts.schedule(things) returns schedule
    and schedule == now.schedule
    and now.schedule.forecasts.size == things.size
    and now.memories.size == things.size
    and now.timelines.size == things.size
    and every id, thing in things {
      forecast = now.schedule.forecasts[id]
      memory = now.memories[id]
      working_ranges.is_renewed(
        was.memories.get(id) else Memory {},
        memory.last_shown,
        id,
        things,
        now.schedule,
      )
        and working_ranges.may_count(
          memory.dropped,
          batch[0].published,
          thing,
          forecast.range,
          was.timelines.get(id)?.last_range,
        )
        and any range: Range? {
          is_gone_by(range, thing, forecast, memory)
            and is_extended(
              was.timelines.get(id) else Timeline {},
              now.timelines[id],
              batch[0].published,
              range,
            )
        }
    }
    and every id, thing in things {
      names_causes(was.timelines.get(id) else Timeline {}, now.timelines[id], Scene {
        thing,
        stays_done: causes.stays_done(id, was.schedule, now.schedule),
        ready: causes.counted_with(now.schedule.forecasts[id], now.schedule, now.memories[id]),
        moved: causes.have_moved(was.plan.things, was.schedule, things, now.schedule),
      })
    }
}

// If the timeline has gained a delay, whether that names just those who are to blame for it.
pub spec fn names_causes(was: Timeline, now: Timeline, scene: Scene) -> Bool {
  if now.entries.get(was.entries.size) is some(entry) { scene.is_named_by(entry) }
}

// Whether this is the thing's working range, or if it has none, the one that it shows.
pub spec fn is_gone_by(range: Range?, thing: Thing, forecast: Forecast, memory: Memory) -> Bool {
  if forecast.has_working_range {
    forecasts.is_slowest_of(range, memory.parts(thing))
  } else {
    range == forecast.range
  }
}

// The state before each day, and after the last.
pub spec data Run { states: List<Progress> }

pub spec fn Run.leads_to(self, days: [[Update]], history: History) -> Bool {
  @states.size == days.size + 1
    and is_start(@states[0])
    and (every at, batch in days { is_next(@states[at], batch, @states[at + 1]) })
    and history.things == @states[days.size].plan.things
    and history.schedule == @states[days.size].schedule
    and history.memories == @states[days.size].memories
    and history.timelines == @states[days.size].timelines
}

pub fn replay(known: Known) -> History {
  // Every day with updates is taken in, once and in order, by every thing's timeline.
  claim if succeeds {
    any run: Run {
      run.leads_to(known.updates.chunks_by(update => update.published), result)
    }
  }

  claim if succeeds { result.schedule.is_for(result.things) }

  var state = Progress { plan: Plan.new() }
  spec var states: List<Progress> = [state]
  days = known.updates.chunks_by(update => update.published)
  for at, batch in days {
    invariant states.size == at + 1 and is_start(states[0]) and identical(states[at], state)
    invariant every done in 0..at { is_next(states[done], days[done], states[done + 1]) }
    invariant state.memories.size == state.plan.things.size
      and state.timelines.size == state.plan.things.size
    invariant state.schedule.is_for(state.plan.things)

    state.add_day(batch)
    spec states += [state]
  }

  history = History {
    things: state.plan.things,
    schedule: state.schedule,
    memories: state.memories,
    timelines: state.timelines,
  }

  prove Run { states }.leads_to(days, history)
  history
}

fn Progress.add_day(edit self, batch: [Update]) {
  proved require batch.size > 0
  proved require @memories.size == @plan.things.size and @timelines.size == @plan.things.size
  claim if succeeds { is_next(old self, batch, self) }
  claim if succeeds { @schedule.is_for(@plan.things) }

  day = batch[0].published
  had_nothing = @plan.things.map(thing => thing.has_nothing_promised())
  said = @plan.apply_all(batch, departures.of(@plan.things, @schedule))
  next = forecasts.schedule(@plan.things)
  turn = Turn.of(day, @plan.things, had_nothing, @schedule, next)
  prove turn.shifts.map(shift => shift is :moved)
    == causes.have_moved((old @plan).things, @schedule, @plan.things, next)

  @memories.grow_to(@plan.things.size, Memory {})
  @timelines.grow_to(@plan.things.size, Timeline {})
  @memories = List.filled_by(
    @plan.things.size,
    id => renewed(@memories[id], id, turn, @timelines[id].last_range),
  )
  extend_all(edit @timelines, turn, @memories, said)
  @schedule = next
}

// `last_range` is the thing's from before the day.
fn renewed(memory: Memory, id: Id, turn: Turn, last_range: Range?) -> Memory {
  Memory {
    last_shown: memory.last_shown_after(id, turn.things, turn.now),
    dropped: memory.dropped_after(
      turn.day,
      turn.things[id],
      turn.now.forecasts[id].range,
      turn.was.forecasts.get(id)?.waits else [],
      last_range,
    ),
  }
}

// Whether a thing's timeline has taken in the range that it now goes by, with any delay's causes.
spec fn has_taken_in(was: Timeline, now: Timeline, id: Id, turn: Turn, memory: Memory) -> Bool {
  turn.is_scheduled(id) and names_causes(was, now, turn.scene(id, memory)) and any range: Range? {
    is_gone_by(range, turn.things[id], turn.now.forecasts[id], memory)
      and is_extended(was, now, turn.day, range)
  }
}

// `said` has the wording of the day's updates, under the things that they're about.
fn extend_all(edit all: [Timeline], turn: Turn, memories: [Memory], said: Map<Id, List<Text>>) {
  proved require memories.size == all.size and every id in 0..all.size { turn.is_scheduled(id) }
  claim every id, now in all { has_taken_in((old all)[id], now, id, turn, memories[id]) }

  for id in 0..all.size {
    extend(edit all[id], id, turn, memories[id], said.get(id) else [])
  }
}

fn extend(edit timeline: Timeline, id: Id, turn: Turn, memory: Memory, take said: List<Text>) {
  proved require turn.is_scheduled(id)
  claim has_taken_in(old timeline, timeline, id, turn, memory)

  forecast = turn.now.forecasts[id]
  today = Entry {
    day: turn.day,
    said,
    range: forecast.range,
    working_range: memory.working_range(forecast, turn.things[id]),
    is_done: forecast.is_done,
  }

  // This is the range that the claim asks for, which the prover is slow to find by itself.
  prove is_gone_by(today.now(), turn.things[id], forecast, memory)
  count = timeline.entries.size
  timeline.add_day(today, turn.shifts[id] is not :still)
  if edit timeline.entries.get(count) is some(added) {
    added.causes = turn.causes(id, added, memory)
  }
}
