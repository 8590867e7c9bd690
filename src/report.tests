import ./helpers { day }
import ./model { Published, Step }

fn report_of(lines: [Str], today: Str = "2026-02-01") -> Text {
  on(day(today), updates.read_all(lines.join("\n")))
}

// Returns what the report's first delivery says after its range.
fn first_notes(promises: [Str], today: Str = "2026-02-01") -> Text {
  lines = promises.map(promise => "2026-01-10 {promise}")
  row = report_of(lines.map(line => line[..]), today).lines()[3]
  (row.split_text("  ").last() else row).trim()
}

test "a parcel says which reward holds it up" {
  box = ["box: contains a, b", "a: May"]
  expect first_notes(box + ["b: March"]) == "held up by a"
  expect first_notes(box + ["b: May"]) == "held up by a, b"
  expect first_notes(box) == "held up by b"
  expect first_notes(box + ["b: March", "box: July"]) == "slowest item: a"
}

test "an item with nothing promised isn't blamed if the parcel has a range of its own" {
  box = ["box: contains a, b"]
  expect first_notes(box + ["box: July", "a: May"]) == "slowest item: a"
  expect first_notes(box + ["box: March", each("a: May", "a: TBD", "a: after box")])
    == "held up by a"
  expect first_notes(box + ["box: January", "a: done"]) == "overdue by 1 day"
  expect first_notes(box + ["box: July", "box: after c", "c: TBD"]) == "waits for c"
  expect first_notes(box + ["box: after c"]) == "waits for c; held up by a, b"
}

test "what's past its deadline is overdue, until it's done or shipped" {
  expect first_notes(["a: January"]) == "overdue by 1 day"
  expect not report_of(["2026-01-10 a: 1 February"]).contains("overdue")
  expect first_notes(["a: 6 weeks after b", "b: January"]) == "waits for b, which is overdue"
  expect first_notes(["a: January", "box: contains a", "box: done"]) == "shipped in box"
}

test "each kind of change has its own words" {
  promises = ["March", "Q1", "February", "Q1", "Q1", "TBD", "not before May"]
  lines = List.filled_by(promises.size, at => "2026-01-1{at} a: {promises[at]}")
  expect report_of(lines.map(line => line[..])).contains("""
    History
      a: 2 delays
        2026-01-10  2026-03-01 to 2026-03-31  first date                 "March"
        2026-01-11  2026-01-01 to 2026-03-31  widened                    "Q1"
        2026-01-12  2026-02-01 to 2026-02-28  narrowed                   "February"
        2026-01-13  2026-01-01 to 2026-03-31  SLIPPED by 31 days         "Q1"
        2026-01-14  2026-01-01 to 2026-03-31  unchanged                  "Q1"
        2026-01-15  no date                   undated                    "TBD"
        2026-01-16  2026-05-01 or later       DELAYED, with no deadline  "not before May"
    """)
}

test "contradictions quote both sides, and name circles" {
  expect report_of([
    "2026-01-10 a: after b",
    "2026-01-10 b: June",
    "2026-01-11 a: 1 May",
    "2026-01-11 c: contains d",
    "2026-01-11 d: after c",
  ])
    .ends_with("""
      Contradictions
        a: "1 May" (said 2026-01-11) means 2026-05-01,
          but "after b" (said 2026-01-10) puts it after b, so 2026-06-01 or later
        c, d: these wait for each other

      """)
}

test "a past day's report is the one that she'd have got then" (
  steps: List<Step>,
  past: Published,
) {
  then = steps.filter(step => step.day <= past)
  expect report_of([steps.map(model.line_of).join("")], "2026-01-{past}")
    == report_of([then.map(model.line_of).join("")], "2026-01-{past}")
}

test "a parcel that's dated as a whole is seen to slip" {
  lines: List<Str> = [
    "2026-01-10 box: contains lamp, shade",
    "2026-01-10 box: March",
    "2026-03-02 box: June",
  ]
  expect report_of(lines, "2026-07-15") == """
    As of 2026-07-15

    Deliveries
      box    2026-06-01 to 2026-06-30  overdue by 15 days
      lamp   no date                   nothing promised yet; ships in box
      shade  no date                   nothing promised yet; ships in box

    History
      box: 1 delay, 91 days later than first promised
        2026-01-10  2026-03-01 to 2026-03-31  first date          "contains lamp, shade"; "March"
        2026-03-02  2026-06-01 to 2026-06-30  DELAYED by 91 days  "June"

    Contradictions
      none

    """
}

test "a milestone with nothing promised leaves the date that's given beside it" {
  lines: List<Str> = [
    "2026-01-10 lamp: March",
    "2026-03-02 lamp: June",
    "2026-03-02 lamp: after tooling",
    "2026-03-02 shade: after tooling",
  ]
  expect report_of(lines, "2026-03-15") == """
    As of 2026-03-15

    Deliveries
      lamp     2026-06-01 to 2026-06-30  waits for tooling
      tooling  no date                   nothing promised yet
      shade    no date                   waits for tooling

    History
      lamp: 1 delay, 91 days later than first promised
        2026-01-10  2026-03-01 to 2026-03-31  first date          "March"
        2026-03-02  2026-06-01 to 2026-06-30  DELAYED by 91 days  "June"; "after tooling"
      shade: no delays
        2026-03-02  no date  undated  "after tooling"

    Contradictions
      none

    """
}

test "a parcel that follows a milestone counts each item from its first promise" {
  lines: List<Str> = [
    "2026-01-10 box: contains lamp, shade, bulb",
    "2026-01-10 box: six weeks after tooling",
    "2026-01-10 tooling: April",
    "2026-02-10 shade: May",
    "2026-03-10 lamp: July",
  ]
  expect report_of(lines, "2026-06-15") == """
    As of 2026-06-15

    Deliveries
      box      2026-07-01 to 2026-07-31  waits for tooling, which is overdue; held up by lamp
      lamp     2026-07-01 to 2026-07-31  ships in box
      shade    2026-05-01 to 2026-05-31  overdue by 15 days; ships in box
      bulb     no date                   nothing promised yet; ships in box
      tooling  2026-04-01 to 2026-04-30  overdue by 46 days

    History
      box: 1 delay, 50 days later than first promised
        2026-01-10  2026-05-13 to 2026-06-11  first date          "contains lamp, shade, bulb"; "six weeks after tooling"
        2026-03-10  2026-07-01 to 2026-07-31  DELAYED by 50 days  because of lamp
      lamp: no delays
        2026-03-10  2026-07-01 to 2026-07-31  first date  "July"
      shade: no delays
        2026-02-10  2026-05-01 to 2026-05-31  first date  "May"
      tooling: no delays
        2026-01-10  2026-04-01 to 2026-04-30  first date  "April"

    Contradictions
      box: "six weeks after tooling" (said 2026-01-10) means 2026-05-13 to 2026-06-11,
        but its item lamp is expected 2026-07-01 to 2026-07-31

    """
}

test "an item takes a parcel's date if it's TBD, or if the parcel has no promise of its own" {
  lines: List<Str> = [
    "2026-01-10 box: contains lamp, shade, bulb",
    "2026-01-10 box: June",
    "2026-01-10 shade: May",
    "2026-01-10 bag: contains strap, clip",
    "2026-01-10 bag: June",
    "2026-01-10 tube: contains shade, poster",
    "2026-02-10 strap: TBD",
  ]
  expect report_of(lines, "2026-03-15") == """
    As of 2026-03-15

    Deliveries
      box     2026-06-01 to 2026-06-30  slowest item: shade
      lamp    no date                   nothing promised yet; ships in box
      shade   2026-05-01 to 2026-05-31  ships in box, tube
      bulb    no date                   nothing promised yet; ships in box
      bag     no date                   held up by strap
      strap   no date                   ships in bag
      clip    no date                   nothing promised yet; ships in bag
      tube    no date                   held up by poster
      poster  no date                   nothing promised yet; ships in tube

    History
      box: no delays
        2026-01-10  2026-06-01 to 2026-06-30  first date  "contains lamp, shade, bulb"; "June"
      shade: no delays
        2026-01-10  2026-05-01 to 2026-05-31  first date  "May"
      bag: no delays
        2026-01-10  2026-06-01 to 2026-06-30  first date  "contains strap, clip"; "June"
        2026-02-10  no date                   undated     follows strap
      strap: no delays
        2026-02-10  no date  undated  "TBD"
      tube: no delays
        2026-01-10  no date  undated  "contains shade, poster"

    Contradictions
      none

    """
}

test "a bare \"after\" beside a date is added detail" {
  lines: List<Str> = [
    "2026-01-10 lamp: Q2",
    "2026-01-10 tooling: March",
    "2026-02-10 lamp: May",
    "2026-02-10 lamp: after tooling is finished",
  ]
  expect report_of(lines, "2026-07-15") == """
    As of 2026-07-15

    Deliveries
      lamp     2026-05-01 to 2026-05-31  overdue by 45 days; waits for tooling, which is overdue
      tooling  2026-03-01 to 2026-03-31  overdue by 106 days

    History
      lamp: no delays
        2026-01-10  2026-04-01 to 2026-06-30  first date  "Q2"
        2026-02-10  2026-05-01 to 2026-05-31  narrowed    "May"; "after tooling is finished"
      tooling: no delays
        2026-01-10  2026-03-01 to 2026-03-31  first date  "March"

    Contradictions
      none

    """
}

test "a milestone is only blamed once its own range goes past the deadline" {
  lines: List<Str> = [
    "2026-01-10 lamp: May",
    "2026-01-10 lamp: after tooling",
    "2026-01-10 tooling: March",
    "2026-02-10 tooling: April",
    "2026-03-10 tooling: Q2",
    "2026-04-10 tooling: July",
  ]
  expect report_of(lines, "2026-04-15") == """
    As of 2026-04-15

    Deliveries
      lamp     2026-07-01 to 2026-07-31  waits for tooling
      tooling  2026-07-01 to 2026-07-31

    History
      lamp: 2 delays, 61 days later than first promised
        2026-01-10  2026-05-01 to 2026-05-31  first date          "May"; "after tooling"
        2026-03-10  2026-05-01 to 2026-06-30  SLIPPED by 30 days  because of tooling
        2026-04-10  2026-07-01 to 2026-07-31  DELAYED by 31 days  because of tooling
      tooling: 3 delays, 122 days later than first promised
        2026-01-10  2026-03-01 to 2026-03-31  first date          "March"
        2026-02-10  2026-04-01 to 2026-04-30  DELAYED by 30 days  "April"
        2026-03-10  2026-04-01 to 2026-06-30  SLIPPED by 61 days  "Q2"
        2026-04-10  2026-07-01 to 2026-07-31  DELAYED by 31 days  "July"

    Contradictions
      lamp: "May" (said 2026-01-10) means 2026-05-01 to 2026-05-31,
        but "after tooling" (said 2026-01-10) means 2026-07-01 or later

    """
}

test "a bare \"after\" beside a length of time keeps the deadline" {
  lines: List<Str> = [
    "2026-01-10 lamp: six weeks after tooling",
    "2026-01-10 lamp: after testing",
    "2026-01-10 tooling: March",
    "2026-01-10 testing: April",
    "2026-01-10 shade: after testing",
    "2026-02-10 testing: June",
  ]
  expect report_of(lines, "2026-02-15") == """
    As of 2026-02-15

    Deliveries
      lamp     2026-06-01 to 2026-06-30  waits for tooling; waits for testing
      tooling  2026-03-01 to 2026-03-31
      testing  2026-06-01 to 2026-06-30
      shade    2026-06-01 or later       waits for testing

    History
      lamp: 1 delay, 49 days later than first promised
        2026-01-10  2026-04-12 to 2026-05-12  first date          "six weeks after tooling"; "after testing"
        2026-02-10  2026-06-01 to 2026-06-30  DELAYED by 49 days  because of testing
      tooling: no delays
        2026-01-10  2026-03-01 to 2026-03-31  first date  "March"
      testing: 1 delay, 61 days later than first promised
        2026-01-10  2026-04-01 to 2026-04-30  first date          "April"
        2026-02-10  2026-06-01 to 2026-06-30  DELAYED by 61 days  "June"
      shade: no delays
        2026-01-10  2026-04-01 or later  first date  "after testing"
        2026-02-10  2026-06-01 or later  narrowed    follows testing

    Contradictions
      none

    """
}

test "a milestone with nothing promised doesn't hide another one's slip" {
  lines: List<Str> = [
    "2026-01-10 lamp: six weeks after tooling",
    "2026-01-10 lamp: after testing",
    "2026-01-10 shade: after tooling",
    "2026-01-10 shade: two weeks after testing",
    "2026-01-10 tooling: March",
    "2026-03-10 tooling: June",
  ]
  expect report_of(lines, "2026-04-15") == """
    As of 2026-04-15

    Deliveries
      lamp     2026-07-13 to 2026-08-11  waits for tooling; waits for testing
      tooling  2026-06-01 to 2026-06-30
      testing  no date                   nothing promised yet
      shade    no date                   waits for tooling; waits for testing

    History
      lamp: 1 delay, 91 days later than first promised
        2026-01-10  2026-04-12 to 2026-05-12  first date          "six weeks after tooling"; "after testing"
        2026-03-10  2026-07-13 to 2026-08-11  DELAYED by 91 days  because of tooling
      tooling: 1 delay, 91 days later than first promised
        2026-01-10  2026-03-01 to 2026-03-31  first date          "March"
        2026-03-10  2026-06-01 to 2026-06-30  DELAYED by 91 days  "June"
      shade: no delays
        2026-01-10  no date  undated  "after tooling"; "two weeks after testing"

    Contradictions
      none

    """
}
