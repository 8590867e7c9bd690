// A slow, plain model of the rules, which works from the generated steps and not from their text.

import time

pub type Subject = lamp | shade | tooling | box

pub table Dates | text: Str        | first: Str   | last: Str? {
  january       | "January"        | "2026-01-01" | "2026-01-31"
  january_7     | "7 Jan 2026"     | "2026-01-07" | "2026-01-07"
  mid_january   | "mid Jan 2026"   | "2026-01-11" | "2026-01-20"
  february      | "February"       | "2026-02-01" | "2026-02-28"
  march         | "March"          | "2026-03-01" | "2026-03-31"
  q2            | "Q2"             | "2026-04-01" | "2026-06-30"
  may           | "May"            | "2026-05-01" | "2026-05-31"
  late_may      | "late May"       | "2026-05-21" | "2026-05-31"
  may_31        | "31 May"         | "2026-05-31" | "2026-05-31"
  year          | "2026"           | "2026-01-01" | "2026-12-31"
  open          | "not before May" | "2026-05-01" | none
}

// When something was done, going by the words alone. With no first or last day, that end is the
// update's day.
pub table Finish | text: Str                      | first: Str?  | last: Str? {
  today          | "done"                         | none         | none
  january        | "done in January"              | "2026-01-01" | none
  january_5      | "done 5 January"               | "2026-01-05" | "2026-01-05"
  december       | "done in December"             | "2025-12-01" | "2025-12-31"
  early_january  | "done early January"           | "2026-01-01" | "2026-01-10"
  from_january_8 | "done 8 January to 20 January" | "2026-01-08" | none
}

pub table Length | text: Str    | least: Int | most: Int | is_in_months: Bool {
  a_day          | "a day"      | 1          | 1         | false
  six_weeks      | "six weeks"  | 42         | 42        | false
  some_weeks     | "2-4 weeks"  | 14         | 28        | false
  a_month        | "a month"    | 1          | 1         | true
  some_months    | "1-3 months" | 1          | 3         | true
}

pub data Lag { length: Length, is_within: Bool }

// Updates are published on these days of January 2026.
pub type Published = Int where 10 <= it <= 14

pub type Act =
  | due(Dates)
  | due_in(Lag)
  | after(Subject)
  | some_time_after(Lag, Subject)
  | contains(Subject)
  | contains_nothing
  | done(Finish)
  | tbd

pub data Step { day: Published, subject: Subject, act: Act }

pub fn wording(act: Act) -> Text {
  match act {
    :due(dates) => dates.text
    :due_in(lag) => "{if lag.is_within { "within" } else { "in" }} {lag.length.text}"
    :after(other) => "after {other.name}"
    :some_time_after(lag, other) if lag.is_within => "within {lag.length.text} of {other.name}"
    :some_time_after(lag, other) => "{lag.length.text} after {other.name}"
    :contains(item) => "contains {item.name}"
    :contains_nothing => "contains nothing"
    :done(finish) => finish.text
    :tbd => "TBD"
  }
}

fn line_of(step: Step) -> Text {
  "2026-01-{step.day} {step.subject.name}: {wording(step.act)}\n"
}

pub fn file_of(steps: [Step]) -> Text { steps.map(line_of).join("") }

pub const endless = 1_000_000_000

pub data Span { first: Int, last: Int }

fn number(date: Str) -> Int { (time.Date.parse(date) else panic("a date")).day_number() }

fn published(step: Step) -> Int { number("2026-01-{step.day}") }

pub fn is_list(step: Step) -> Bool { step.act is :contains(_) | :contains_nothing }

// Returns the subject's latest list of items, and its latest promises.
pub fn standing(steps: [Step], subject: Subject) -> List<Step> {
  own = steps.filter(step => step.subject == subject)
  own.filter(step => not own.any(newer => newer.day > step.day and is_list(newer) == is_list(step)))
}

pub fn has_nothing_promised(steps: [Step], subject: Subject) -> Bool {
  standing(steps, subject).all(step => step.act is :contains_nothing)
}

pub fn needs(step: Step) -> Subject? {
  match step.act {
    :some_time_after(_, other) | :after(other) | :contains(other) => other
    else => none
  }
}

// Returns all that the subject waits for, directly or not.
pub fn reach(steps: [Step], subject: Subject) -> List<Subject> {
  var reached: List<Subject> = [], at = 0
  for other in standing(steps, subject).filter_map(needs) { reached.push_unique(other) }
  while at < reached.size {
    for other in standing(steps, reached[at]).filter_map(needs) { reached.push_unique(other) }
    at += 1
  }

  reached
}

pub fn waits_for_itself(steps: [Step], subject: Subject) -> Bool {
  reach(steps, subject).has(subject)
}

fn is_beside_dated_done(steps: [Step], step: Step) -> Bool {
  steps.any(other => {
    (other.day, other.subject) == (step.day, step.subject)
      and other.act is :done(finish)
      and finish != :today
  })
}

pub fn items_of(steps: [Step], parcel: Subject) -> List<Subject> {
  Set.of(standing(steps, parcel).filter(is_list).filter_map(needs)).keys()
}

// Returns all that's inside the parcel, at any depth.
pub fn contents(steps: [Step], parcel: Subject) -> List<Subject> {
  var found = items_of(steps, parcel), at = 0
  while at < found.size {
    for item in items_of(steps, found[at]) { found.push_unique(item) }
    at += 1
  }

  found
}

// Returns the span that the subject shows, if it shows as done.
pub fn done_span(steps: [Step], subject: Subject) -> Span? {
  if not standing(steps, subject).any(step => step.act is :done(_)) { return none }
  (span, is_believed) = try outcome(steps, subject)
  if is_believed { span } else { none }
}

// Returns the span of each done parcel that the subject is inside.
pub fn shipments(steps: [Step], subject: Subject) -> List<Span> {
  Subject.all
    .filter(parcel => contents(steps, parcel).has(subject))
    .filter_map(parcel => done_span(steps, parcel))
}

// For a report of being done, returns the span that its subject showed as done on the day before.
fn done_before(steps: [Step], step: Step) -> Span? {
  if step.act is :done(_) { done_span(known_on(step.day - 1, steps), step.subject) } else { none }
}

pub fn own_span(steps: [Step], step: Step) -> Span? {
  span_given(steps, step, done_before(steps, step))
}

fn span_given(steps: [Step], step: Step, was_done: Span?) -> Span? {
  match step.act {
    :done(:today) if is_beside_dated_done(steps, step) => none
    :done(:today) => {
      before = known_on(step.day - 1, steps)
      was_done
        else shipments(before, step.subject).min_by(span => (span.last, span.first))
        else Span { first: published(step), last: published(step) }
    }
    :due(dates) => Span { first: number(dates.first), last: dates.last.map(number) else endless }
    :due_in(lag) => Span { first: published(step), last: published(step) }.plus(lag)
    :done(finish) => {
      written = Span {
        first: finish.first.map(number) else published(step),
        last: finish.last.map(number) else published(step),
      }

      shown = was_done else return written
      shared = Span { first: max(written.first, shown.first), last: min(written.last, shown.last) }
      if shared.first <= shared.last { shared } else { written }
    }
    else => none
  }
}

pub fn latest(spans: [Span]) -> Span? {
  Span {
    first: try spans.map(span => span.first).max(),
    last: try spans.map(span => span.last).max(),
  }
}

// Dates narrow each other, apart from any that ends before another starts.
pub fn believed(dated: [Span]) -> Span? {
  kept = dated.filter(span => dated.all(other => other.first <= span.last))
  Span { ..try latest(kept), last: try kept.map(span => span.last).min() }
}

// A day keeps its number if the new month has it. As a deadline, a month's last day stays the last.
fn months_after(day: Int, count: Int, is_deadline: Bool) -> Int {
  date = time.Date.from_day_number(day)
  months = date.year * 12 + date.month - 1 + count
  end = time.YearMonth { year: months / 12, month: months % 12 + 1 }.last_day()
  if is_deadline and time.Date.from_day_number(day + 1).day == 1 { return end.day_number() }
  end.day_number() - max(end.day - date.day, 0)
}

fn Span.plus(self, lag: Lag) -> Span {
  least = if lag.is_within { 0 } else { lag.length.least }
  most = lag.length.most
  if not lag.length.is_in_months {
    return Span { first: @first + least, last: min(@last + most, endless) }
  }

  Span {
    first: months_after(@first, least, false),
    last: if @last == endless { endless } else { months_after(@last, most, true) },
  }
}

// Returns when a step lets its subject happen, given when the thing that it needs does.
pub fn ready(step: Step, needed: Span?) -> Span? {
  if step.act is :some_time_after(lag, _) { needed?.plus(lag) } else { needed }
}

// Returns when each of the steps' milestones or items lets the thing happen. If the thing is dated
// without them, those that have had no promise are passed over.
fn waits_in(own: [Step], steps: [Step], is_dated: Bool) -> List<Span?> {
  var waits = List<Span?>()
  for step in own {
    other = needs(step) else continue
    if is_dated and has_nothing_promised(steps, other) { continue }
    waits.push(ready(step, expected(steps, other)))
  }

  waits
}

pub fn has_own_date(steps: [Step], subject: Subject) -> Bool {
  standing(steps, subject).any(step => {
    own_span(steps, step) is not none
      or (step.act is :some_time_after(_, other) and expected(steps, other) is not none)
  })
}

pub fn expected(steps: [Step], subject: Subject) -> Span? { outcome(steps, subject)?.0 }

pub fn is_done(steps: [Step], subject: Subject) -> Bool { done_span(steps, subject) is not none }

// Returns the span that the subject shows, and whether it's done.
fn outcome(steps: [Step], subject: Subject) -> (Span, Bool)? {
  if waits_for_itself(steps, subject) { return none }

  // Its reports are all from one day. Looking back for each of them would take exponential time.
  own = standing(steps, subject)
  reports = own.filter(step => step.act is :done(_))
  was_done = if reports.first() is some(report) { done_before(steps, report) } else { none }
  dated = own.filter_map(step => span_given(steps, step, was_done))
  promises = own.filter(step => not is_list(step))
  if not promises.is_empty() and promises.all(step => step.act is :tbd) { return none }

  milestones = waits_in(promises, steps, has_own_date(steps, subject))
  is_dated = dated.size + milestones.size > 0 and not milestones.has(none)
  waits = milestones + waits_in(own.filter(is_list), steps, is_dated)
  var spans = waits.filter_map(wait => wait)

  if believed(dated) is some(promised) {
    says_done = reports.any(
      step => span_given(steps, step, was_done) is some(span) and span.last >= promised.first
    )
    if says_done and spans.all(span => span.first <= promised.last) { return (promised, true) }
    spans.push(promised)
  }

  if waits.has(none) { return none }
  span = try latest(spans)
  (if has_only_bare_afters(steps, subject) { Span { ..span, last: endless } } else { span }, false)
}

// Whether it has a bare "after", with no date or length of time beside it.
pub fn has_only_bare_afters(steps: [Step], subject: Subject) -> Bool {
  own = standing(steps, subject)
  states_date_or_length =
    own.any(step => own_span(steps, step) is not none or step.act is :some_time_after(_, _))
  own.any(step => step.act is :after(_)) and not states_date_or_length
}

pub fn known_on(day: Int, steps: [Step]) -> List<Step> { steps.filter(step => step.day <= day) }

// Returns the last span that the subject showed while the waiter waited for it, with no break
// since.
pub fn last_shown(steps: [Step], subject: Subject, waiter: Subject) -> Span? {
  var span: Span? = none
  for day in 10..=14 {
    known = known_on(day, steps)
    is_awaited = standing(known, waiter).any(step => needs(step) == subject)
    span = if not is_awaited or has_nothing_promised(known, subject) {
      none
    } else {
      expected(known, subject) else span
    }
  }

  span
}

// Returns the span that the items which have been dropped from a parcel count with.
fn dropped(steps: [Step], parcel: Subject) -> Span? {
  for day in reverse 11..=14 {
    if not steps.any(step => step.day == day) { continue }
    (was, now) = (known_on(day - 1, steps), known_on(day, steps))
    is_promised = steps.any(step => (step.day, step.subject) == (day, parcel) and not is_list(step))
    if is_promised or expected(now, parcel) is not none { return none }

    gone = items_of(was, parcel).filter(item => not items_of(now, parcel).has(item))
    if gone.is_empty() { continue }
    spans = gone.map(item => last_shown(was, item, parcel)) + [dropped(was, parcel)]
    all = try latest(spans.filter_map(span => span))

    // They never cause a delay.
    had = try last_compared(steps, parcel, day - 1)
    return if all.last > had.last { had } else { all }
  }

  none
}

fn last_compared(steps: [Step], subject: Subject, day: Int) -> Span? {
  if day < 10 { return none }
  compared(known_on(day, steps), subject) else last_compared(steps, subject, day - 1)
}

// Returns the span that the subject's history goes by, which is the shown or the working one.
pub fn compared(steps: [Step], subject: Subject) -> Span? {
  if expected(steps, subject) is some(shown) { return shown }
  if waits_for_itself(steps, subject) or not has_own_date(steps, subject) { return none }

  own = standing(steps, subject)
  var spans = own.filter_map(step => ready(step, last_shown(steps, try needs(step), subject)))
  if believed(own.filter_map(step => own_span(steps, step))) is some(promised) {
    spans.push(promised)
  }

  if dropped(steps, subject) is some(span) { spans.push(span) }
  latest(spans)
}

// Returns the days on which the subject's deadline moved later.
pub fn delays(steps: [Step], subject: Subject) -> List<Int> {
  var found = List<Int>(), deadline = endless
  for day in 10..=14 {
    span = compared(known_on(day, steps), subject) else continue
    if span.last > deadline { found.push(number("2026-01-{day}")) }
    deadline = span.last
  }

  found
}

// Returns how much later the subject's deadline is than its first, or none if it has no later one.
pub fn days_lost(steps: [Step], subject: Subject) -> Int? {
  now = (try compared(steps, subject)).last
  for day in 10..=14 {
    first = compared(known_on(day, steps), subject)?.last else endless
    if first < endless {
      return if first < now < endless { now - first } else { none }
    }
  }

  none
}
