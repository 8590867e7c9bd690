import ./helpers { box_delays, day, history_of, replayed, report_of }
import ./model { Dates, Published, Step, Subject }
import ./model_report
import ./ranges { Change }
import ./stories

test "an item that's TBD doesn't hide its parcel's delay, which is counted once" {
  lines: List<Str> = [
    "2026-01-10 box: contains lamp, shade",
    "2026-01-10 box: March",
    "2026-01-10 shade: TBD",
    "2026-03-02 box: June",
    "2026-04-01 shade: May",
  ]
  expect report_of(lines, "2026-04-15") == """
    As of 2026-04-15

    Deliveries
      box    2026-06-01 to 2026-06-30  slowest item: shade
      lamp   no date                   nothing promised yet; ships in box
      shade  2026-05-01 to 2026-05-31  ships in box

    History
      box: 1 delay, 91 days later than first promised
        2026-01-10  no date                   undated             "contains lamp, shade"; "March"
        2026-03-02  no date                   DELAYED by 91 days  "June"
        2026-04-01  2026-06-01 to 2026-06-30  unchanged           follows shade
      shade: no delays
        2026-01-10  no date                   undated     "TBD"
        2026-04-01  2026-05-01 to 2026-05-31  first date  "May"

    Contradictions
      none

    """
}

test "each working range is compared with the one before" {
  lines: List<Str> = [
    "2026-01-10 box: contains lamp, shade",
    "2026-01-10 box: March",
    "2026-02-01 lamp: after tooling",
    "2026-03-02 box: Q2",
    "2026-04-06 box: May",
    "2026-05-11 box: June to July",
  ]
  expect report_of(lines, "2026-07-15") == """
    As of 2026-07-15

    Deliveries
      box      no date  held up by lamp
      lamp     no date  waits for tooling; ships in box
      shade    no date  nothing promised yet; ships in box
      tooling  no date  nothing promised yet

    History
      box: 2 delays, 122 days later than first promised
        2026-01-10  2026-03-01 to 2026-03-31  first date          "contains lamp, shade"; "March"
        2026-02-01  no date                   undated             follows lamp
        2026-03-02  no date                   DELAYED by 91 days  "Q2"
        2026-04-06  no date                   undated             "May"
        2026-05-11  no date                   DELAYED by 61 days  "June to July"
      lamp: no delays
        2026-02-01  no date  undated  "after tooling"

    Contradictions
      none

    """
}

test "an undated item counts with the last range that it showed" {
  lines: List<Str> = [
    "2026-01-10 box: contains lamp",
    "2026-01-10 box: June",
    "2026-01-10 lamp: June to July",
    "2026-02-10 lamp: TBD",
    "2026-03-10 box: late June",
    "2026-04-10 lamp: July",
  ]
  expect report_of(lines, "2026-04-15") == """
    As of 2026-04-15

    Deliveries
      box   2026-07-01 to 2026-07-31  held up by lamp
      lamp  2026-07-01 to 2026-07-31  ships in box

    History
      box: no delays
        2026-01-10  2026-06-01 to 2026-07-31  first date  "contains lamp"; "June"
        2026-02-10  no date                   undated     follows lamp
        2026-03-10  no date                   undated     "late June"
        2026-04-10  2026-07-01 to 2026-07-31  narrowed    follows lamp
      lamp: no delays
        2026-01-10  2026-06-01 to 2026-07-31  first date  "June to July"
        2026-02-10  no date                   undated     "TBD"
        2026-04-10  2026-07-01 to 2026-07-31  narrowed    "July"

    Contradictions
      box: "late June" (said 2026-03-10) means 2026-06-21 to 2026-06-30,
        but its item lamp is expected 2026-07-01 to 2026-07-31

    """
}

test "only a thing with a date of its own has a working range" {
  lines: List<Str> = [
    "2026-01-10 bag: contains strap, clip",
    "2026-01-10 strap: March",
    "2026-01-10 clip: TBD",
    "2026-01-10 lamp: May",
    "2026-01-10 lamp: after testing",
    "2026-01-10 testing: TBD",
    "2026-03-02 strap: June",
    "2026-03-02 lamp: not before July",
    "2026-03-02 lamp: after testing",
  ]
  expect report_of(lines, "2026-03-15") == """
    As of 2026-03-15

    Deliveries
      bag      no date                   held up by clip
      strap    2026-06-01 to 2026-06-30  ships in bag
      clip     no date                   ships in bag
      lamp     no date                   waits for testing
      testing  no date

    History
      bag: no delays
        2026-01-10  no date  undated  "contains strap, clip"
      strap: 1 delay, 91 days later than first promised
        2026-01-10  2026-03-01 to 2026-03-31  first date          "March"
        2026-03-02  2026-06-01 to 2026-06-30  DELAYED by 91 days  "June"
      clip: no delays
        2026-01-10  no date  undated  "TBD"
      lamp: 1 delay
        2026-01-10  no date  undated                    "May"; "after testing"
        2026-03-02  no date  DELAYED, with no deadline  "not before July"; "after testing"
      testing: no delays
        2026-01-10  no date  undated  "TBD"

    Contradictions
      none

    """
}

test "a slip inside a TBD bundle only reaches its parcel with the bundle's next promise" {
  lines: List<Str> = [
    "2026-01-10 box: contains extras",
    "2026-01-10 box: March",
    "2026-01-10 extras: contains lamp",
    "2026-01-10 lamp: March",
    "2026-02-01 extras: TBD",
    "2026-02-10 lamp: August",
    "2026-03-10 extras: July",
  ]
  expect report_of(lines, "2026-04-01") == """
    As of 2026-04-01

    Deliveries
      box     2026-08-01 to 2026-08-31  held up by extras
      extras  2026-08-01 to 2026-08-31  held up by lamp; ships in box
      lamp    2026-08-01 to 2026-08-31  ships in extras

    History
      box: 1 delay, 153 days later than first promised
        2026-01-10  2026-03-01 to 2026-03-31  first date           "contains extras"; "March"
        2026-02-01  no date                   undated              follows extras
        2026-03-10  2026-08-01 to 2026-08-31  DELAYED by 153 days  because of extras
      extras: 1 delay, 153 days later than first promised
        2026-01-10  2026-03-01 to 2026-03-31  first date           "contains lamp"
        2026-02-01  no date                   undated              "TBD"
        2026-03-10  2026-08-01 to 2026-08-31  DELAYED by 153 days  "July"; because of lamp
      lamp: 1 delay, 153 days later than first promised
        2026-01-10  2026-03-01 to 2026-03-31  first date           "March"
        2026-02-10  2026-08-01 to 2026-08-31  DELAYED by 153 days  "August"

    Contradictions
      box: "March" (said 2026-01-10) means 2026-03-01 to 2026-03-31,
        but its item extras is expected 2026-08-01 to 2026-08-31
      extras: "July" (said 2026-03-10) means 2026-07-01 to 2026-07-31,
        but its item lamp is expected 2026-08-01 to 2026-08-31

    """
}

test "a date that an item lost before it was listed neither hides a delay nor makes one" {
  lines: List<Str> = [
    "2026-01-10 lamp: December",
    "2026-01-10 bag: June",
    "2026-01-20 lamp: TBD",
    "2026-02-01 box: contains lamp",
    "2026-02-01 box: March",
    "2026-02-01 bag: contains lamp",
    "2026-03-01 box: June",
    "2026-04-01 lamp: May",
  ]
  expect report_of(lines, "2026-04-15") == """
    As of 2026-04-15

    Deliveries
      lamp  2026-05-01 to 2026-05-31  ships in bag, box
      bag   2026-06-01 to 2026-06-30  slowest item: lamp
      box   2026-06-01 to 2026-06-30  slowest item: lamp

    History
      lamp: no delays
        2026-01-10  2026-12-01 to 2026-12-31  first date  "December"
        2026-01-20  no date                   undated     "TBD"
        2026-04-01  2026-05-01 to 2026-05-31  earlier     "May"
      bag: no delays
        2026-01-10  2026-06-01 to 2026-06-30  first date  "June"
        2026-02-01  no date                   undated     "contains lamp"
        2026-04-01  2026-06-01 to 2026-06-30  unchanged   follows lamp
      box: 1 delay, 91 days later than first promised
        2026-02-01  no date                   undated             "contains lamp"; "March"
        2026-03-01  no date                   DELAYED by 91 days  "June"
        2026-04-01  2026-06-01 to 2026-06-30  unchanged           follows lamp

    Contradictions
      none

    """
}

test "a date that a thing lost before anything waited for it changes no other history" (
  seed: u64,
  dates: Dates,
) {
  steps = stories.story(seed)
  for subject in Subject.all {
    withdrawn = "2026-01-06 {subject.name}: TBD\n"
    never_dated = replayed(steps, withdrawn)
    once_dated = replayed(steps, "2026-01-05 {subject.name}: {dates.text}\n{withdrawn}")

    // It's the first thing to be mentioned in both.
    expect once_dated.timelines[1..] == never_dated.timelines[1..]
  }
}

test "an undated item or milestone keeps its last range until the thing stops waiting for it" {
  start = ["10 a: December", "10 box: March", each("10 box: contains a", "10 box: after a")]
  undated = ["11 a: TBD", "12 box: March", "12 box: contains nothing"]
  wait = each("box: contains a", "box: after a")
  (unbroken, again, still) = ("12 {wait}", "13 {wait}", "14 {wait}")
  slip = ["13 box: March", again, "14 box: June", still]
  expect box_delays(start[..] + undated + [unbroken] + slip).is_empty()
  expect box_delays(start[..] + undated + slip) == [14]
}

test "a range that an item loses on the day that it's listed doesn't count" {
  lines = ["10 a: December", "10 box: June", "11 a: TBD", "11 box: contains a"]
  expect box_delays(lines).is_empty()
}

// Returns the heading of the box's history.
fn box_heading(lines: [Str]) -> Text? { (try report_of(lines).cut_text("\n  box: ").1).cut('\n').0 }

test "a working range that has no line still serves as the first, the last or the present one" {
  box = ["10 box: contains a, b", "10 box: 1 day after c", "10 b: TBD"]
  expect box_heading(box + ["11 c: 1 May", "12 c: 9 May", "13 c: 4 May"])
    == "1 delay, 3 days later than first promised"
  expect box_heading(box + ["11 c: 9 May", "12 c: 1 May", "13 c: 4 May"]) == "1 delay"
}

test "a thing that loses its own date has no present range, and keeps its last for comparing" {
  box = ["10 box: contains a, b", "10 box: March", "10 b: TBD", "11 box: April", "12 box: TBD"]
  expect box_heading(box + ["13 a: July"]) == "1 delay"
  expect box_heading(box + ["13 box: May"]) == "2 delays, 61 days later than first promised"
}

test "nothing goes by another thing's working range" {
  box = [each("10 box: contains a", "10 box: after a"), "10 box: March"]
  expect box_heading(box + ["10 a: contains b", "10 a: March", "11 b: TBD", "12 a: June"])
    == "no delays"
}

test "a thing in a circle has no working range, though one that waits for a circle has" {
  box = ["10 box: contains a", "10 box: March", "11 box: June"]
  expect box_heading(box + ["10 a: after box"]) == "no delays"
  expect box_heading(box + ["10 a: after a"]) == "1 delay, 91 days later than first promised"
}

test "a later start narrows a range with no deadline, even if an item took the deadline" {
  box = ["10 box: contains a", "10 box: June", "10 a: not before May"]
  expect box_heading(box + [each("11 a: TBD", "11 a: not before May"), "12 box: July"])
    == "no delays"
}

test "a bundle that was emptied doesn't bring back the range that it had" {
  box = ["10 box: contains a, b", "10 box: March", "10 a: contains c", "10 c: June"]
  undated = each("12 a: TBD", "12 b: TBD")
  expect box_heading(box + ["11 a: contains nothing", undated, "12 box: late March"]) == "no delays"
}

test "a working range that passes the year 9999 has no deadline, and stops no report" {
  milestone = [each("10 a: 9999", "10 a: 9999-12-31"), "11 a: TBD"]
  box = ["10 box: May", "10 box: after a", "12 box: May", "12 box: 1 day after a"]
  expect box_heading(milestone[..] + box) == "1 delay"
}

test "the heading of a parcel with an undated item matches the model" (
  more: List<Step>,
  dates: Dates,
  undated_on: Published,
) {
  steps = stories.with_undated_lamp(more, dates, undated_on)
  heading = model_report.heading(steps, :box)
  expect report_of([model.file_of(steps)]).contains("\n  {heading}\n")
}

test "narrowing a promise during a spell with no date delays nothing" (
  steps: List<Step>,
  subject: Subject,
  dates: Dates,
) {
  // An item's new date can show that a parcel wasn't done after all, which does delay it.
  promises = steps.filter(step => step.act is not :done(_))
  history = replayed(promises, """
    2026-01-20 {subject.name}: Q2
    2026-01-20 {subject.name}: contains bulb
    2026-01-20 bulb: {dates.text}
    2026-01-21 bulb: TBD
    2026-01-22 {subject.name}: May
    2026-01-23 bulb: {dates.text}
    """)
  for timeline in history.timelines {
    expect not timeline.entries.any(entry => entry.day > day("2026-01-20") and entry.is_delay())
  }
}

// Returns the day and the kind of each delay to the first thing, and the range that it had before.
fn delays_in(lines: [Str]) -> List<(Day, Change?, Range?)> {
  delays = history_of(lines).timelines[0].entries.filter(entry => entry.is_delay())
  delays.map(entry => (entry.day, entry.change(), entry.before))
}

test "waiting for something with no date hides no delay, and adds none" (
  promises: [Dates; 3],
  follows_design: Bool,
) {
  wait = each("contains bulb", "after bulb", "a month after bulb")
  undated = "2026-01-10 bulb: {each("TBD", "after testing", "contains wire", "after bulb")}"
  var plain = "", waits = ""
  for at, dates in promises {
    promise: Str = if follows_design { "a week after design" } else { dates.text }
    plain.add("2026-01-1{at} box: {promise}\n2026-01-1{at} design: {dates.text}\n")
    waits.add("2026-01-1{at} box: {wait}\n")
  }

  expect delays_in([plain, waits, undated]) == delays_in([plain])
}
