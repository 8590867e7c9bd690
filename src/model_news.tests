// The lines of a report with --since, going by the model's reports for its two days.

import ./helpers
import ./model { Span, Step, Subject }
import ./model_report

// The days count from 1 for 1 January 2026, as a step's does.
pub data Looks { steps: List<Step>, since: Int, today: Int }

pub fn day_number(day: Int) -> Int { helpers.day("2025-12-31") + day }

// Returns the subject's range and its mark as that day's report words them, if it's listed there.
fn Looks.shown(self, subject: Subject, day: Int) -> (Text, Text)? {
  known = model.known_on(day, @steps)
  if not model_report.mentioned(known).has(subject) { return none }
  notes = model_report.notes(known, subject, day_number(day))
  marks =
    ["done", "shipped in", "overdue by"].filter(mark => notes.any(note => note.starts_with(mark)))
  (model_report.span_text(model.expected(known, subject)), marks.join(", "))
}

fn Looks.gone_by(self, subject: Subject, day: Int) -> Span? {
  model.compared(model.known_on(day, @steps), subject)
}

fn Looks.is_listed(self, subject: Subject) -> Bool {
  delays = model.delays(model.known_on(@today, @steps), subject)
  @shown(subject, @since) != @shown(subject, @today)
    or (delays.any(day => day > day_number(@since))
      and @gone_by(subject, @since) != @gone_by(subject, @today))
}

fn or_none(lines: [Text]) -> List<Text> {
  if lines.is_empty() { ["none"] } else { copy lines }
}

pub fn Looks.deliveries(self) -> List<Text> {
  known = model.known_on(@today, @steps)
  rows = model_report.deliveries(known, day_number(@today))
  var kept = List<Text>()
  for at, subject in model_report.mentioned(known) {
    if @is_listed(subject) { kept.push(rows[at]) }
  }

  or_none(kept)
}

pub fn Looks.histories(self) -> List<Text> {
  known = model.known_on(@today, @steps)
  listed = model_report.mentioned(known).filter(subject => @is_listed(subject))
  or_none(listed.flat_map(subject => model_report.history_of(known, subject, after: @since)))
}
