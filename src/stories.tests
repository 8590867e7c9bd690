// Draws lists of steps that reach more of the rules than a generated `List<Step>` does.

import random
import ./model { Act, Dates, Finish, Lag, Length, Published, Step, Subject, needs }

// Returns the steps with a start that random ones seldom have: a dated box that waits for a lamp,
// and a day on which the lamp is TBD. Nothing waits for the box, so it's in no circle.
pub fn with_undated_lamp(steps: [Step], dates: Dates, day: Published) -> List<Step> {
  steps.filter(step => needs(step) != :box) + [
    Step { day: 10, subject: :box, act: :due(dates) },
    Step { day: 10, subject: :box, act: :contains(:lamp) },
    Step { day, subject: :lamp, act: :tbd },
  ]
}

// Generated lists are mostly short, or full of circles. In a story, each thing has a few updates on
// a day, and seldom waits for one that comes after it in this order.
const order: List<Subject> = [:tooling, :shade, :lamp, :box]

pub fn story(seed: u64) -> List<Step> {
  var rng = random.new(seed), steps = List<Step>()
  for day in 10..=14 {
    for rank, subject in order {
      if rng.chance(0.5) { continue }
      for _ in 0..rng.between(1, 2 + rank / 2) {
        others = if rng.chance(0.04) { order[..] } else { order[..rank] }
        steps.push(Step { day, subject, act: draw_act(edit rng, others) })
      }
    }
  }

  rng.shuffle(edit steps)
  steps
}

// Returns a story of parcels inside parcels, which are reported done in any order and often again.
pub fn shipping_story(seed: u64) -> List<Step> {
  var rng = random.new(seed), steps = List<Step>()
  for rank, subject in order {
    steps.push(Step { day: 10, subject, act: if rng.chance(0.2) { :tbd } else { :due(:january) } })
    for at, item in order {
      if rng.chance(if at < rank { 0.6 } else { 0.02 }) {
        steps.push(Step { day: 10, subject, act: :contains(item) })
      }
    }

    for day in 11..=14 {
      if not rng.chance(0.15 + 0.1 * F64(rank)) { continue }
      finish = if rng.chance(0.3) { Finish.today } else { draw(edit rng, Finish.all) }
      steps.push(Step { day, subject, act: :done(finish) })
    }
  }

  steps
}

// Returns a story of a box whose list keeps changing, while its items and its milestone gain, move
// and lose their dates. It's seldom given a new promise.
pub fn swapping_story(seed: u64) -> List<Step> {
  var rng = random.new(seed), steps = List<Step>()
  for day in 10..=14 {
    for subject in order[..3] {
      if day > 10 and rng.chance(0.5) { continue }
      act: Act = if rng.chance(0.4) { :tbd } else { :due(draw(edit rng, Dates.all)) }
      steps.push(Step { day, subject, act })
    }

    for item in order[..3] {
      if rng.chance(0.35) {
        steps.push(Step { day, subject: :box, act: :contains(item) })
      }
    }

    if day > 10 and rng.chance(0.9) { continue }
    act: Act = match rng.below(8) {
      0..=2 => :some_time_after(Lag { length: :a_day, is_within: false }, :tooling)
      3 => :done(:today)
      else => :due(draw(edit rng, Dates.all))
    }

    steps.push(Step { day, subject: :box, act })
  }

  steps
}

fn draw<T: Copy>(edit rng: random.Rng, choices: [T]) -> T { choices[rng.below(choices.size)] }

fn draw_act(edit rng: random.Rng, others: [Subject]) -> Act {
  lag = Lag { length: draw(edit rng, Length.all), is_within: rng.chance(0.3) }
  match (rng.below(16), rng.choice(others)) {
    (0..=3, some(other)) => :contains(other)
    (4..=5, some(other)) => :some_time_after(lag, other)
    (6, some(other)) => :after(other)
    (7, _) => :contains_nothing
    (8, _) => :due_in(lag)
    (9..=10, _) => :done(draw(edit rng, Finish.all))
    (11, _) => :tbd
    else => :due(draw(edit rng, Dates.all))
  }
}
