// A slow, plain model of the rules, which works from the generated steps and not from their text.

import time

pub type Subject = lamp | shade | tooling | box

pub table Dates | text: Str        | first: Str   | last: Str? {
  january       | "January"        | "2026-01-01" | "2026-01-31"
  march         | "March"          | "2026-03-01" | "2026-03-31"
  q2            | "Q2"             | "2026-04-01" | "2026-06-30"
  may           | "May"            | "2026-05-01" | "2026-05-31"
  late_may      | "late May"       | "2026-05-21" | "2026-05-31"
  year          | "2026"           | "2026-01-01" | "2026-12-31"
  open          | "not before May" | "2026-05-01" | none
}

// Updates are published on these days of January 2026.
pub type Published = Int where 10 <= it <= 14

pub type Act =
  | due(Dates)
  | after(Subject)
  | six_weeks_after(Subject)
  | contains(Subject)
  | done
  | tbd

pub data Step { day: Published, subject: Subject, act: Act }

pub fn line_of(step: Step) -> Text {
  promise: Text = match step.act {
    :due(dates) => dates.text
    :after(other) => "after {other.name}"
    :six_weeks_after(other) => "six weeks after {other.name}"
    :contains(item) => "contains {item.name}"
    :done => "done"
    :tbd => "TBD"
  }

  "2026-01-{step.day} {step.subject.name}: {promise}\n"
}

pub const endless = 1_000_000_000

pub data Span { first: Int, last: Int }

fn number(date: Str) -> Int { (time.Date.parse(date) else panic("a date")).day_number() }

// Returns the subject's latest list of items, and its latest promises.
fn standing(steps: [Step], subject: Subject) -> List<Step> {
  own = steps.filter(step => step.subject == subject)
  own.filter(step => not own.any(newer => {
    newer.day > step.day and (newer.act is :contains(_)) == (step.act is :contains(_))
  }))
}

fn needs(step: Step) -> (Subject, Int)? {
  match step.act {
    :six_weeks_after(other) => (other, 42)
    :after(other) | :contains(other) => (other, 0)
    else => none
  }
}

fn waits_for_itself(steps: [Step], subject: Subject) -> Bool {
  var reached: List<Subject> = []
  for _ in Subject.all {
    for from in [subject] + reached {
      for (other, _) in standing(steps, from).filter_map(needs) { reached.push_unique(other) }
    }
  }

  reached.has(subject)
}

fn own_span(step: Step) -> Span? {
  match step.act {
    :due(dates) => Span { first: number(dates.first), last: dates.last.map(number) else endless }
    :done => Span { first: number("2026-01-{step.day}"), last: number("2026-01-{step.day}") }
    else => none
  }
}

fn latest(spans: [Span]) -> Span? {
  Span {
    first: try spans.map(span => span.first).max(),
    last: try spans.map(span => span.last).max(),
  }
}

// Dates narrow each other, and the slowest is believed if they share no day.
fn believed(dated: [Span]) -> Span? {
  slowest = try latest(dated)
  deadline = try dated.map(span => span.last).min()
  if deadline < slowest.first { slowest } else { Span { ..slowest, last: deadline } }
}

fn Span.plus(self, lag: Int) -> Span {
  Span { first: @first + lag, last: min(@last + lag, endless) }
}

// Returns when each of the steps' milestones or items lets the thing happen. If the thing is dated
// without them, those that have had no promise are passed over.
fn waits_in(own: [Step], steps: [Step], is_dated: Bool) -> List<Span?> {
  own.filter_map(needs)
    .filter(((other, _)) => not is_dated or steps.any(step => step.subject == other))
    .map(((other, lag)) => expected(steps, other)?.plus(lag))
}

fn has_own_date(steps: [Step], subject: Subject) -> Bool {
  standing(steps, subject).any(step => {
    own_span(step) is not none
      or (step.act is :six_weeks_after(other) and expected(steps, other) is not none)
  })
}

pub fn expected(steps: [Step], subject: Subject) -> Span? {
  if waits_for_itself(steps, subject) { return none }

  own = standing(steps, subject)
  dated = own.filter_map(own_span)
  promises = own.filter(step => step.act is not :contains(_))
  milestones = waits_in(promises, steps, has_own_date(steps, subject))
  is_dated = dated.size + milestones.size > 0 and not milestones.has(none)
  waits = milestones + waits_in(own.filter(step => step.act is :contains(_)), steps, is_dated)
  var spans = waits.filter_map(wait => wait)

  if believed(dated) is some(promised) {
    says_done = own.any(step => step.act is :done and own_span(step)?.last == promised.last)
    if says_done and spans.all(span => span.first <= promised.last) { return promised }
    spans.push(promised)
  }

  if waits.has(none) { return none }
  span = try latest(spans)
  has_time = dated.size > 0 or own.any(step => step.act is :six_weeks_after(_))
  if own.any(step => step.act is :after(_)) and not has_time {
    Span { ..span, last: endless }
  } else {
    span
  }
}

fn known_on(day: Int, steps: [Step]) -> List<Step> { steps.filter(step => step.day <= day) }

fn last_shown(steps: [Step], subject: Subject) -> Span? {
  var span: Span? = none
  for day in 10..=14 { span = expected(known_on(day, steps), subject) else span }
  span
}

// Returns the span that the subject's history goes by, which is the shown or the working one.
fn compared(steps: [Step], subject: Subject) -> Span? {
  if expected(steps, subject) is some(shown) { return shown }
  if waits_for_itself(steps, subject) or not has_own_date(steps, subject) { return none }

  own = standing(steps, subject)
  var spans =
    own.filter_map(needs).filter_map(((other, lag)) => last_shown(steps, other)?.plus(lag))
  if believed(own.filter_map(own_span)) is some(promised) { spans.push(promised) }
  latest(spans)
}

// Returns the days on which the subject's deadline moved later.
pub fn delays(steps: [Step], subject: Subject) -> List<Int> {
  var found = List<Int>(), deadline = endless
  for day in 10..=14 {
    span = compared(known_on(day, steps), subject) else continue
    if span.last > deadline { found.push(number("2026-01-{day}")) }
    deadline = span.last
  }

  found
}

// Returns how much later the subject's deadline is than its first, or none if it has no later one.
pub fn days_lost(steps: [Step], subject: Subject) -> Int? {
  now = (try compared(steps, subject)).last
  for day in 10..=14 {
    first = compared(known_on(day, steps), subject)?.last else endless
    if first < endless {
      return if first < now < endless { now - first } else { none }
    }
  }

  none
}

// Returns the steps with a start that random ones seldom have: a dated box that waits for a lamp,
// and a day on which the lamp is TBD. Nothing waits for the box, so it's in no circle.
pub fn with_undated_lamp(steps: [Step], dates: Dates, day: Published) -> List<Step> {
  steps.filter(step => needs(step) is not some((:box, _))) + [
    Step { day: 10, subject: :box, act: :due(dates) },
    Step { day: 10, subject: :box, act: :contains(:lamp) },
    Step { day, subject: :lamp, act: :tbd },
  ]
}
