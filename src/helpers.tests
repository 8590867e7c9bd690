import time
import ./history { History, Known }
import ./model { Step }
import ./plans { Plan }
import ./ranges { Day }
import ./updates

pub fn day(text: Str) -> Day {
  (time.Date.parse(text) else panic("not a date")).day_number()
}

// The lines have to be oldest first. A "done" with no date is taken as said for the first time.
pub fn plan_of(lines: [Str]) -> Plan {
  var plan = Plan.new()
  for update in updates.read_all(lines.join("\n")) { _ = plan.apply(update, departures: []) }
  plan
}

// Returns the history of the steps, with any more lines after them.
pub fn replayed(steps: [Step], more: Str = "") -> History {
  history.replay(Known.on(day("2030-01-01"), updates.read_all(model.file_of(steps) + more)))
}

// Returns the lines under one of a report's headings, with one space between their columns.
pub fn section_of(report: Str, title: Str) -> List<Text> {
  rest = report.cut_text("\n{title}\n").1 else panic("the report has each section")
  rest.cut_text("\n\n").0.lines().map(line => line.words().list().join(" "))
}
