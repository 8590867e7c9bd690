// The lines of the report, going by the model. Its columns have one space between them.

import time
import ./model { Span, Step, Subject, endless, expected, is_done, needs, standing }

// Returns the things in the order in which they were first mentioned.
fn mentioned(steps: [Step]) -> List<Subject> {
  var subjects = List<Subject>()
  for step in steps.sorted_by(step => step.day) {
    subjects.push_unique(step.subject)
    if needs(step) is some(other) { subjects.push_unique(other) }
  }

  subjects
}

fn items_of(steps: [Step], parcel: Subject) -> List<Subject> {
  Set.of(standing(steps, parcel).filter(model.is_list).filter_map(needs)).keys()
}

fn is_link(step: Step) -> Bool { step.act is :after(_) | :some_time_after(_, _) }

fn names(subjects: [Subject]) -> Text { subjects.map(subject => subject.name).join(", ") }

fn date_text(day: Int) -> Text { "{time.Date.from_day_number(day)}" }

fn span_text(span: Span?) -> Text {
  known = span else return "no date"
  if known.last == endless { return "{date_text(known.first)} or later" }
  if known.first == known.last { return date_text(known.first) }
  "{date_text(known.first)} to {date_text(known.last)}"
}

// The later of two spans has the greater rank, and no date at all has the greatest.
fn rank(span: Span?) -> (Int, Int) { (span?.last else endless + 1, span?.first else 0) }

fn hold_up(steps: [Step], parcel: Subject) -> Text? {
  has_own_range = standing(steps, parcel).any(
    step => model.own_span(step) is not none
      or (is_link(step) and link_meaning(steps, step) is not none)
  )
  pending = items_of(steps, parcel).filter(
    item => not is_done(steps, item)
      and not (has_own_range and model.has_nothing_promised(steps, item))
  )
  slowest = pending.filter(
    item => pending.all(other => rank(expected(steps, other)) <= rank(expected(steps, item)))
  )

  // An item holds its parcel up if it has no date, or if its deadline is the parcel's.
  deadline = expected(steps, try slowest.first())?.last
  is_holding = deadline is none or deadline == expected(steps, parcel)?.last
  "{if is_holding { "held up by" } else { "slowest item:" }} {names(slowest)}"
}

fn notes(steps: [Step], subject: Subject, today: Int) -> List<Text> {
  if is_done(steps, subject) { return ["done"] }
  parcels = mentioned(steps).filter(parcel => items_of(steps, parcel).has(subject))
  sent = parcels.filter(parcel => is_done(steps, parcel))
  if not sent.is_empty() { return ["shipped in {names(sent)}"] }

  var found = List<Text>()
  late = today - (expected(steps, subject)?.last else endless)
  if late > 0 { found.push("overdue by {late.with_noun("day", "days")}") }
  if model.has_nothing_promised(steps, subject) { found.push("nothing promised yet") }
  for milestone in standing(steps, subject).filter(is_link).filter_map(needs) {
    if is_done(steps, milestone) { continue }
    is_overdue = today > (expected(steps, milestone)?.last else endless)
    found.push_unique(
      "waits for {milestone.name}{if is_overdue { ", which is overdue" } else { "" }}"
    )
  }

  if hold_up(steps, subject) is some(note) { found.push(note) }
  if not parcels.is_empty() { found.push("ships in {names(parcels)}") }
  found
}

fn row(cells: [Text]) -> Text { cells.filter(cell => not cell.is_empty()).join(" ") }

pub fn deliveries(steps: [Step], today: Int) -> List<Text> {
  mentioned(steps).map(subject => row([
    subject.name,
    span_text(expected(steps, subject)),
    notes(steps, subject, today).join("; "),
  ]))
}

// What one statement says about when a thing happens.
data Statement { text: Text, span: Span }

fn quoted(step: Step) -> Text { "\"{model.wording(step.act)}\" (said 2026-01-{step.day})" }

fn meant_by(step: Step, span: Span?) -> Statement? {
  Statement { text: "{quoted(step)} means {span_text(span)}", span: try span }
}

fn link_meaning(steps: [Step], link: Step) -> Span? {
  span = try model.ready(link, expected(steps, try needs(link)))
  if link.act is :after(_) { Span { ..span, last: endless } } else { span }
}

// Returns those of the steps that are from the last day on which there's any.
fn last_days(steps: [Step]) -> List<Step> {
  steps.filter(step => steps.all(other => other.day <= step.day))
}

fn clashes(steps: [Step], subject: Subject) -> List<Text> {
  said = steps.filter(step => step.subject == subject and not model.is_list(step))
  promises = last_days(said)
  dates = promises.filter_map(step => meant_by(step, model.own_span(step)))
  reports = last_days(said.filter(step => step.act is :done(_)))
  var deadlines = reports
      .filter(step => not promises.has(step))
      .filter_map(step => meant_by(step, model.own_span(step)))
    + dates
  var starts = copy dates

  if not model.waits_for_itself(steps, subject) {
    for item in items_of(steps, subject) {
      span = expected(steps, item) else continue
      starts.push(Statement { text: "its item {item.name} is expected {span_text(span)}", span })
    }

    links = promises.filter(is_link)
    starts.extend(links.filter_map(link => meant_by(link, link_meaning(steps, link))))
    if not is_done(steps, subject)
        and links.max_by(link => rank(link_meaning(steps, link))) is some(slowest)
        and meant_by(slowest, link_meaning(steps, slowest)) is some(deadline) {
      deadlines.push(deadline)
    }
  }

  for link in last_days(said.filter(is_link)) {
    if promises.has(link) or reports.any(report => report.day >= link.day) { continue }
    milestone = needs(link) else panic("a link has a milestone")
    span = Span { ..expected(steps, milestone) else continue, last: endless }
    text = "{quoted(link)} puts it after {milestone.name}, so {span_text(span)}"
    starts.push(Statement { text, span })
  }

  deadlines.flat_map(sooner => {
    starts
      .filter(later => sooner.span.last < later.span.first)
      .flat_map(later => ["{subject.name}: {sooner.text},", "but {later.text}"])
  })
}

pub fn contradictions(steps: [Step]) -> List<Text> {
  things = mentioned(steps)
  var lines = things.flat_map(subject => clashes(steps, subject))
  for subject in things {
    circle = things.filter(
      other => model.reach(steps, subject).has(other) and model.reach(steps, other).has(subject)
    )
    problem = if circle.size == 1 { "it waits for itself" } else { "these wait for each other" }
    if circle.first() == subject { lines.push("{names(circle)}: {problem}") }
  }

  if lines.is_empty() { ["none"] } else { lines }
}
