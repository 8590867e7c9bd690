import ./helpers { day }
import ./model { Published, Step }

fn report_of(lines: [Str], today: Str = "2026-02-01") -> Text {
  on(day(today), updates.read_all(lines.join("\n")))
}

// Returns what the report's first delivery says after its range.
fn first_notes(promises: [Str], today: Str = "2026-02-01") -> Text {
  lines = promises.map(promise => "2026-01-10 {promise}")
  row = report_of(lines.map(line => line[..]), today).lines()[3]
  (row.split_text("  ").last() else row).trim()
}

test "a parcel says which reward holds it up" {
  box = ["box: contains a, b", "a: May"]
  expect first_notes(box + ["b: March"]) == "held up by a"
  expect first_notes(box + ["b: May"]) == "held up by a, b"
  expect first_notes(box) == "held up by b"
  expect first_notes(box + ["b: March", "box: July"]) == "slowest item: a"
}

test "what's past its deadline is overdue, until it's done or shipped" {
  expect first_notes(["a: January"]) == "overdue by 1 day"
  expect not report_of(["2026-01-10 a: 1 February"]).contains("overdue")
  expect first_notes(["a: 6 weeks after b", "b: January"]) == "waits for b, which is overdue"
  expect first_notes(["a: January", "box: contains a", "box: done"]) == "shipped in box"
}

test "each kind of change has its own words" {
  promises = ["March", "Q1", "February", "Q1", "Q1", "TBD", "not before May"]
  lines = List.filled_by(promises.size, at => "2026-01-1{at} a: {promises[at]}")
  expect report_of(lines.map(line => line[..])).contains("""
    History
      a: 2 delays
        2026-01-10  2026-03-01 to 2026-03-31  first date                 "March"
        2026-01-11  2026-01-01 to 2026-03-31  widened                    "Q1"
        2026-01-12  2026-02-01 to 2026-02-28  narrowed                   "February"
        2026-01-13  2026-01-01 to 2026-03-31  SLIPPED by 31 days         "Q1"
        2026-01-14  2026-01-01 to 2026-03-31  unchanged                  "Q1"
        2026-01-15  no date                   undated                    "TBD"
        2026-01-16  2026-05-01 or later       DELAYED, with no deadline  "not before May"
    """)
}

test "contradictions quote both sides, and name circles" {
  expect report_of([
    "2026-01-10 a: after b",
    "2026-01-10 b: June",
    "2026-01-11 a: 1 May",
    "2026-01-11 c: contains d",
    "2026-01-11 d: after c",
  ])
    .ends_with("""
      Contradictions
        a: "1 May" (said 2026-01-11) means 2026-05-01,
          but "after b" (said 2026-01-10) puts it after b, so 2026-06-01 or later
        c, d: these wait for each other

      """)
}

test "a past day's report is the one that she'd have got then" (
  steps: List<Step>,
  past: Published,
) {
  then = steps.filter(step => step.day <= past)
  expect report_of([steps.map(model.line_of).join("")], "2026-01-{past}")
    == report_of([then.map(model.line_of).join("")], "2026-01-{past}")
}
