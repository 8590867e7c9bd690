// The lines of the report, going by the model. Its columns have one space between them.

import time
import ./model { Span, Step, Subject, endless, expected, is_done, items_of, needs, standing }

// Returns the things in the order in which they were first mentioned.
pub fn mentioned(steps: [Step]) -> List<Subject> {
  var subjects = List<Subject>()
  for step in steps.sorted_by(step => step.day) {
    subjects.push_unique(step.subject)
    if needs(step) is some(other) { subjects.push_unique(other) }
  }

  subjects
}

pub fn is_link(step: Step) -> Bool { step.act is :after(_) | :some_time_after(_, _) }

pub fn names(subjects: [Subject]) -> Text { subjects.map(subject => subject.name).join(", ") }

pub fn date_text(day: Int) -> Text { "{time.Date.from_day_number(day)}" }

pub fn span_text(span: Span?) -> Text {
  known = span else return "no date"
  if known.last == endless { return "{date_text(known.first)} or later" }
  if known.first == known.last { return date_text(known.first) }
  "{date_text(known.first)} to {date_text(known.last)}"
}

// The later of two spans has the greater rank, and no date at all has the greatest.
fn rank(span: Span?) -> (Int, Int) { (span?.last else endless + 1, span?.first else 0) }

// Returns when a link or an item lets a thing happen, going by that step alone.
fn meaning(steps: [Step], step: Step) -> Span? {
  span = try model.ready(step, expected(steps, try needs(step)))
  if step.act is :after(_) { Span { ..span, last: endless } } else { span }
}

pub fn promise_gives_range(steps: [Step], subject: Subject) -> Bool {
  standing(steps, subject).any(
    step => model.own_span(steps, step) is not none
      or (is_link(step) and meaning(steps, step) is not none)
  )
}

fn hold_up(steps: [Step], parcel: Subject) -> Text? {
  is_dated = promise_gives_range(steps, parcel)
  pending = items_of(steps, parcel).filter(
    item => not is_done(steps, item) and not (is_dated and model.has_nothing_promised(steps, item))
  )
  slowest = pending.filter(
    item => pending.all(other => rank(expected(steps, other)) <= rank(expected(steps, item)))
  )

  // An item holds its parcel up if it has no date, or if its deadline is the parcel's.
  deadline = expected(steps, try slowest.first())?.last
  is_holding = deadline is none or deadline == expected(steps, parcel)?.last
  "{if is_holding { "held up by" } else { "slowest item:" }} {names(slowest)}"
}

// Returns the things that are done, and all that's inside them at any depth.
pub fn finished(steps: [Step]) -> List<Subject> {
  done = Subject.all.filter(subject => is_done(steps, subject))
  done + done.flat_map(parcel => model.contents(steps, parcel))
}

pub fn notes(steps: [Step], subject: Subject, today: Int) -> List<Text> {
  if is_done(steps, subject) { return ["done"] }
  parcels = mentioned(steps).filter(parcel => items_of(steps, parcel).has(subject))
  over = finished(steps)
  sent = parcels.filter(parcel => over.has(parcel))
  if not sent.is_empty() { return ["shipped in {names(sent)}"] }

  var found = List<Text>()
  late = today - (expected(steps, subject)?.last else endless)
  if late > 0 { found.push("overdue by {late.with_noun("day", "days")}") }
  if model.has_nothing_promised(steps, subject) { found.push("nothing promised yet") }
  for milestone in standing(steps, subject).filter(is_link).filter_map(needs) {
    if is_done(steps, milestone) { continue }
    is_overdue = not over.has(milestone) and today > (expected(steps, milestone)?.last else endless)
    found.push_unique(
      "waits for {milestone.name}{if is_overdue { ", which is overdue" } else { "" }}"
    )
  }

  if hold_up(steps, subject) is some(note) { found.push(note) }
  if not parcels.is_empty() { found.push("ships in {names(parcels)}") }
  found
}

pub fn row(cells: [Text]) -> Text { cells.filter(cell => not cell.is_empty()).join(" ") }

pub fn deliveries(steps: [Step], today: Int) -> List<Text> {
  mentioned(steps).map(subject => row([
    subject.name,
    span_text(expected(steps, subject)),
    notes(steps, subject, today).join("; "),
  ]))
}

fn change(before: Span, now: Span) -> Text {
  if now == before { return "unchanged" }
  if now.last <= before.last and now.first >= before.first { return "narrowed" }
  if now.last < before.last { return "earlier" }
  if now.last == before.last { return "widened" }
  word = if now.first > before.last { "DELAYED" } else { "SLIPPED" }
  if now.last == endless { return "{word}, with no deadline" }
  "{word} by {(now.last - before.last).with_noun("day", "days")}"
}

// What was known on the day before, and on the day.
data Turn { was: List<Step>, now: List<Step> }

fn Turn.has_moved(self, subject: Subject) -> Bool {
  expected(@was, subject) != expected(@now, subject)
    or (model.has_nothing_promised(@now, subject) and not model.has_nothing_promised(@was, subject))
}

fn Turn.is_first_undated(self, subject: Subject) -> Bool {
  mentioned(@was).has(subject)
    and model.has_nothing_promised(@was, subject)
    and not model.has_nothing_promised(@now, subject)
    and expected(@now, subject) is none
}

// Returns the subject's items, and then its links.
fn Turn.waits(self, subject: Subject) -> List<Step> {
  own = standing(@now, subject)
  own.filter(step => step.act is :contains(_)) + own.filter(is_link)
}

// Returns what takes the subject past its old deadline.
fn Turn.blamed(self, subject: Subject, deadline: Int) -> List<Subject> {
  states_date_or_length = standing(@now, subject)
    .any(step => model.own_span(@now, step) is not none or step.act is :some_time_after(_, _))
  stays_done = is_done(@was, subject) and is_done(@now, subject)
  is_working = expected(@now, subject) is none
  @waits(subject).filter_map(step => {
    other = try needs(step)
    span = if is_working { model.last_shown(@now, other, subject) } else { expected(@now, other) }
    ready = if states_date_or_length { model.ready(step, span) } else { meaning(@now, step) }
    if (try ready).last <= deadline { return none }
    if @has_moved(other) { return other }
    if is_link(step) and not @was.has(step) { return none }
    if stays_done and (try ready).first <= deadline { none } else { other }
  })
}

// Returns what's named for a change that's no delay.
fn Turn.followed(self, subject: Subject, is_spoken_of: Bool, has_new_span: Bool) -> List<Subject> {
  names_moves = has_new_span or not is_spoken_of
  has_lost_date = expected(@was, subject) is not none and expected(@now, subject) is none
  names_firsts = not is_spoken_of or (has_lost_date and promise_gives_range(@now, subject))
  @waits(subject)
    .filter_map(needs)
    .filter(
      other => (names_moves and @has_moved(other)) or (names_firsts and @is_first_undated(other))
    )
}

// `before` is the last span that the subject went by. Returns none if the day has no line.
fn history_line(steps: [Step], subject: Subject, day: Int, before: Span?) -> Text? {
  turn = Turn { was: model.known_on(day - 1, steps), now: model.known_on(day, steps) }
  said = steps.filter(step => step.day == day and step.subject == subject)
  shown = expected(turn.now, subject)
  var verdict = "", blame = "follows", causes = List<Subject>()
  if (before, model.compared(turn.now, subject)) is (some(last), some(now))
      and now.last > last.last {
    (verdict, blame, causes) = (change(last, now), "because of", turn.blamed(subject, last.last))
  } else {
    if said.is_empty() and not turn.has_moved(subject) { return none }
    verdict = match (before, shown) {
      (_, none) => "undated"
      (none, _) => "first date"
      (some(last), some(now)) => change(last, now)
    }

    has_new_span = before is not none and shown is not none and shown != before
    causes = turn.followed(subject, not said.is_empty(), has_new_span)
  }

  var reasons = said.map(step => "\"{model.wording(step.act)}\"")
  if not causes.is_empty() { reasons.push("{blame} {names(Set.of(causes).keys())}") }
  done = if is_done(turn.now, subject) { "done, " } else { "" }
  row(["2026-01-{day}", span_text(shown), "{done}{verdict}", reasons.join("; ")])
}

pub fn heading(steps: [Step], subject: Subject) -> Text {
  count = model.delays(steps, subject).size
  if count == 0 { return "{subject.name}: no delays" }
  delays = "{subject.name}: {count.with_noun("delay", "delays")}"
  lost = model.days_lost(steps, subject) else return delays
  "{delays}, {lost.with_noun("day", "days")} later than first promised"
}

pub fn history_of(steps: [Step], subject: Subject, after: Int) -> List<Text> {
  var lines = List<Text>(), before: Span? = none
  for day in 10..=14 {
    if day > after and history_line(steps, subject, day, before) is some(line) { lines.push(line) }
    before = model.compared(model.known_on(day, steps), subject) else before
  }

  if lines.is_empty() { lines } else { [heading(steps, subject)] + lines }
}

pub fn histories(steps: [Step]) -> List<Text> {
  mentioned(steps).flat_map(subject => history_of(steps, subject, after: 0))
}

// What one statement says about when a thing happens.
data Statement { text: Text, span: Span }

fn quoted(step: Step) -> Text { "\"{model.wording(step.act)}\" (said 2026-01-{step.day})" }

fn meant_by(step: Step, span: Span?) -> Statement? {
  Statement { text: "{quoted(step)} means {span_text(span)}", span: try span }
}

// Returns those of the steps that are from the last day on which there's any.
fn last_days(steps: [Step]) -> List<Step> {
  steps.filter(step => steps.all(other => other.day <= step.day))
}

fn clashes(steps: [Step], subject: Subject) -> List<Text> {
  said = steps.filter(step => step.subject == subject and not model.is_list(step))
  promises = last_days(said)
  dates = promises.filter_map(step => meant_by(step, model.own_span(steps, step)))
  reports = last_days(said.filter(step => step.act is :done(_)))
  var deadlines = reports
      .filter(step => not promises.has(step))
      .filter_map(step => meant_by(step, model.own_span(steps, step)))
    + dates
  var starts = copy dates

  for item in items_of(steps, subject) {
    span = expected(steps, item) else continue
    starts.push(Statement { text: "its item {item.name} is expected {span_text(span)}", span })
  }

  links = promises.filter(is_link)
  starts.extend(links.filter_map(link => meant_by(link, meaning(steps, link))))
  if not is_done(steps, subject)
      and links.max_by(link => rank(meaning(steps, link))) is some(slowest)
      and meant_by(slowest, meaning(steps, slowest)) is some(deadline) {
    deadlines.push(deadline)
  }

  for link in last_days(said.filter(is_link)) {
    if promises.has(link) or reports.any(report => report.day >= link.day) { continue }
    milestone = needs(link) else panic("a link has a milestone")
    span = Span { ..expected(steps, milestone) else continue, last: endless }
    text = "{quoted(link)} puts it after {milestone.name}, so {span_text(span)}"
    starts.push(Statement { text, span })
  }

  deadlines.flat_map(sooner => {
    starts
      .filter(later => sooner.span.last < later.span.first)
      .flat_map(later => ["{subject.name}: {sooner.text},", "but {later.text}"])
  })
}

pub fn contradictions(steps: [Step]) -> List<Text> {
  things = mentioned(steps)
  var lines = things.flat_map(subject => clashes(steps, subject))
  for subject in things {
    circle = things.filter(
      other => model.reach(steps, subject).has(other) and model.reach(steps, other).has(subject)
    )
    problem = if circle.size == 1 { "it waits for itself" } else { "these wait for each other" }
    if circle.first() == subject { lines.push("{names(circle)}: {problem}") }
  }

  if lines.is_empty() { ["none"] } else { lines }
}
