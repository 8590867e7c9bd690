// The lines of the outlook, going by the model. Its columns have one space between them.

import ./model { Span, Step, Subject, endless, expected, needs, standing }
import ./model_report { finished, mentioned, names, row, span_text }

pub data View { steps: List<Step>, today: Int }

fn View.has_left(self, subject: Subject) -> Bool { finished(@steps).has(subject) }

// Returns the subject's items and then its links, less those that the report passes over.
fn View.counted(self, subject: Subject) -> List<Step> {
  own = standing(@steps, subject)
  (own.filter(model.is_list) + own.filter(model_report.is_link)).filter(step => {
    other = needs(step) else return false
    is_dated = if model.is_list(step) {
      model_report.promise_gives_range(@steps, subject)
    } else {
      model.has_own_date(@steps, subject)
    }

    not (is_dated and model.has_nothing_promised(@steps, other))
  })
}

// Returns the spans that the subject has whatever it waits for.
fn View.own_spans(self, subject: Subject) -> List<Span> {
  dated = standing(@steps, subject).filter_map(step => model.own_span(@steps, step))
  [Span { first: @today, last: @today }] + [model.believed(dated)].filter_map(span => span)
}

fn View.span(self, subject: Subject) -> Span? {
  reported = try expected(@steps, subject)
  if @has_left(subject) { return reported }
  waits = @counted(subject).filter_map(step => model.ready(step, @span(try needs(step))))
  span = try model.latest(@own_spans(subject) + waits)
  if model.has_only_bare_afters(@steps, subject) { Span { ..span, last: endless } } else { span }
}

fn View.soonest(self, subject: Subject) -> Int? {
  if @span(subject) is some(span) { return span.first }
  if @has_left(subject) { return none }
  if model.waits_for_itself(@steps, subject) { return @today }
  waits = @counted(subject).filter_map(step => model.ready(step, Span {
    first: try @soonest(try needs(step)),
    last: endless,
  }))

  model.latest(@own_spans(subject) + waits)?.first
}

// Returns "LATE" or "AT RISK", and by how many days.
fn View.slip(self, subject: Subject) -> (Text, Int)? {
  reported = try expected(@steps, subject)
  span = try @span(subject)
  if span.last <= reported.last { return none }
  (if span.first > reported.last { "LATE" } else { "AT RISK" }, span.last - reported.last)
}

fn View.held_up_by(self, subject: Subject) -> List<Subject> {
  if model.waits_for_itself(@steps, subject) { return [] }
  deadline = expected(@steps, subject)?.last else endless
  var found = List<Subject>()
  for step in @counted(subject) {
    other = needs(step) else continue
    if @has_left(other) { continue }
    is_holding = if deadline < endless {
      model.ready(step, @span(other)) is some(span) and span.last > deadline
    } else {
      @slip(other) is not none or @span(other) is none or not @held_up_by(other).is_empty()
    }

    if is_holding { found.push_unique(other) }
  }

  found
}

fn View.notes(self, subject: Subject) -> List<Text> {
  if model.waits_for_itself(@steps, subject) { return ["in a circle"] }
  var found = List<Text>()
  if @slip(subject) is some((word, days)) {
    found.push("{word} by {days.with_noun("day", "days")}")
  }

  holders = @held_up_by(subject)
  if not holders.is_empty() { found.push("held up by {names(holders)}") }
  if @span(subject) is none and @soonest(subject) is some(day) and day > @today {
    found.push("not before {model_report.date_text(day)}")
  }

  found
}

fn View.pending(self) -> List<Subject> {
  mentioned(@steps).filter(subject => not @has_left(subject))
}

pub fn View.still_to_come(self) -> List<Text> {
  lines = @pending()
    .map(subject => row([subject.name, span_text(@span(subject)), @notes(subject).join("; ")]))
  if lines.is_empty() { ["none"] } else { lines }
}

fn View.leads_to(self, subject: Subject, cause: Subject) -> Bool {
  @held_up_by(subject).any(other => other == cause or @leads_to(other, cause))
}

pub fn View.chase(self) -> List<Text> {
  var by_count = List.filled(Subject.all.size, List<Text>())
  for subject in @pending() {
    deadline = expected(@steps, subject)?.last
    if deadline is not none and @slip(subject)?.0 != "LATE" { continue }
    if not @held_up_by(subject).is_empty() { continue }
    held = @pending().filter(other => @leads_to(other, subject))
    if held.is_empty() and model.has_nothing_promised(@steps, subject) { continue }

    var line = "{subject.name}: "
    line.add(match deadline {
      some(last) => "overdue by {(@today - last).with_noun("day", "days")}"
      none => "no date"
    })

    if not held.is_empty() { line.add("; holds up {names(held)}") }
    by_count[held.size].push(line)
  }

  lines = by_count.reversed().flat_map(tied => tied)
  if lines.is_empty() { ["none"] } else { lines }
}
