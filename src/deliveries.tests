import ./helpers { report_of }
import ./report
import ./updates

// Returns what the report's first delivery says after its range.
fn first_notes(lines: [Str], today: Str = "2026-02-01") -> Text {
  row = report_of(lines, today).lines()[3]
  (row.split_text("  ").last() else row).trim()
}

test "a parcel says which reward holds it up" {
  box = ["box: contains a, b", "a: May"]
  expect first_notes(box + ["b: March"]) == "held up by a"
  expect first_notes(box + ["b: May"]) == "held up by a, b"
  expect first_notes(box) == "held up by b"
  expect first_notes(box + ["b: March", "box: July"]) == "slowest item: a"
}

test "an item with nothing promised isn't blamed if the parcel has a range of its own" {
  box = ["box: contains a, b"]
  expect first_notes(box + ["box: July", "a: May"]) == "slowest item: a"
  expect first_notes(box + ["box: March", each("a: May", "a: TBD", "a: after box")])
    == "held up by a"
  expect first_notes(box + ["box: January", "a: done"]) == "overdue by 1 day"
  expect first_notes(box + ["box: July", "box: after c", "c: TBD"]) == "waits for c"
  expect first_notes(box + ["box: after c"]) == "waits for c; held up by a, b"
}

test "what's past its deadline is overdue, until it's done or shipped" {
  expect first_notes(["a: January"]) == "overdue by 1 day"
  expect not report_of(["2026-01-10 a: 1 February"]).contains("overdue")
  expect first_notes(["a: 6 weeks after b", "b: January"]) == "waits for b, which is overdue"
  expect first_notes(["a: January", "box: contains a", "box: done"]) == "shipped in box"
}

test "nothing that has left in a parcel is overdue" {
  lines: List<Str> = [
    "2026-01-10 box: contains extras",
    "2026-01-10 extras: contains bulb",
    "2026-01-10 bulb: March",
    "2026-01-10 manual: after extras",
    "2026-03-20 box: shipped",
    "2026-08-01 extras: March 2026",
  ]
  expect not report_of(lines, "2026-08-01").contains("overdue")

  all = updates.read_all(lines.join("\n"))
  expect report.receipt(all[5], all)
    == "extras: 2026-03-01 to 2026-03-31 (unchanged; shipped in box)\n"
}
