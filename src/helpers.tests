// What the tests share. The helpers that take lines read them as `dated` does.

import time
import ./history { History, Known }
import ./model { Step }
import ./outlook_report
import ./plans { Plan }
import ./ranges { Change, Day }
import ./report
import ./updates

pub fn day(text: Str) -> Day {
  (time.Date.parse(text) else panic("not a date")).day_number()
}

// Returns a file of the lines, which may leave out the start of their dates. "12 box: May" is from
// 12 January 2026, and "box: May" is from the 10th.
pub fn dated(lines: [Str]) -> Text {
  var file = ""
  for line in lines.join("\n").lines() {
    if line.is_blank() { continue }
    start = match line.bytes.find_where(byte => not byte.is_digit()) {
      some(0) => "2026-01-10 "
      some(2) => "2026-01-"
      else => ""
    }

    file.add("{start}{line}\n")
  }

  file
}

expect dated(["a: May", "12 b: May\n2027-02-01 c: May\n"])
  == "2026-01-10 a: May\n2026-01-12 b: May\n2027-02-01 c: May\n"

// The lines have to be oldest first. A "done" with no date is taken as said for the first time.
pub fn plan_of(lines: [Str]) -> Plan {
  var plan = Plan.new()
  for update in updates.read_all(dated(lines)) { _ = plan.apply(update, departures: []) }
  plan
}

pub fn history_of(lines: [Str], on: Str = "2030-01-01") -> History {
  history.replay(Known.on(day(on), updates.read_all(dated(lines))))
}

// Returns the history of the steps, with any more lines after them.
pub fn replayed(steps: [Step], more: Str = "") -> History {
  history_of([model.file_of(steps), more])
}

// Returns the change that each entry makes to the first thing.
pub fn changes_of(lines: [Str]) -> List<Change?> {
  history_of(lines).timelines[0].entries.map(entry => entry.change())
}

// The second history may have more things, after those of the first.
pub fn expect_same_ranges(plain: History, detailed: History) {
  for id, timeline in plain.timelines {
    expect detailed.timelines[id].entries.map(entry => (entry.range, entry.change()))
      == timeline.entries.map(entry => (entry.range, entry.change()))
  }
}

// Returns the day in January of each delay to the box.
pub fn box_delays(lines: [Str]) -> List<Int> {
  history = history_of(lines)
  box = history.things.find_where(thing => thing.name == "box") else panic("there's a box")
  delays = history.timelines[box].entries.filter(entry => entry.is_delay())
  delays.map(entry => entry.day - day("2025-12-31"))
}

pub fn report_of(lines: [Str], today: Str = "2026-02-01", since: Str? = none) -> Text {
  report.on(day(today), updates.read_all(dated(lines)), since.map(day))
}

pub fn outlook_of(lines: [Str], today: Str) -> Text {
  outlook_report.on(day(today), updates.read_all(dated(lines), needed_until: day(today)))
}

// Returns the lines under one of a report's headings, with one space between their columns.
pub fn section_of(report: Str, title: Str) -> List<Text> {
  rest = report.cut_text("\n{title}\n").1 else panic("the report has each section")
  rest.cut_text("\n\n").0.lines().map(line => line.words().list().join(" "))
}
