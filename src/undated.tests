// What a thing shows if it's TBD, or if it waits for something that has had no promise.

import ./helpers { expect_same_ranges, outlook_of, replayed, report_of }
import ./model { Dates, Step, Subject }
import ./ranges { day_text }
import ./stories

test "TBD leaves a parcel undated, and a date inside its old promise narrows it" {
  lines: List<Str> = [
    "2026-01-10 box: contains lamp",
    "2026-01-10 lamp: March",
    "2026-01-10 box: June",
    "2026-04-15 box: TBD",
    "2026-05-01 box: mid June",
  ]
  expect report_of(lines, "2026-05-15") == """
    As of 2026-05-15

    Deliveries
      box   2026-06-11 to 2026-06-20  slowest item: lamp
      lamp  2026-03-01 to 2026-03-31  overdue by 45 days; ships in box

    History
      box: no delays
        2026-01-10  2026-06-01 to 2026-06-30  first date  "contains lamp"; "June"
        2026-04-15  no date                   undated     "TBD"
        2026-05-01  2026-06-11 to 2026-06-20  narrowed    "mid June"
      lamp: no delays
        2026-01-10  2026-03-01 to 2026-03-31  first date  "March"

    Contradictions
      none

    """
}

test "a TBD parcel has no date though its items are done" {
  lines: List<Str> = [
    "2026-01-10 box: contains lamp",
    "2026-01-10 lamp: March",
    "2026-01-10 box: June",
    "2026-03-20 lamp: done",
    "2026-04-15 box: TBD",
  ]
  expect report_of(lines, "2026-04-20") == """
    As of 2026-04-20

    Deliveries
      box   no date
      lamp  2026-03-20  done

    History
      box: no delays
        2026-01-10  2026-06-01 to 2026-06-30  first date  "contains lamp"; "June"
        2026-04-15  no date                   undated     "TBD"
      lamp: no delays
        2026-01-10  2026-03-01 to 2026-03-31  first date      "March"
        2026-03-20  2026-03-20                done, narrowed  "done"

    Contradictions
      none

    """
}

test "a TBD parcel is chased, and holds up what follows it" {
  lines: List<Str> = [
    "2026-01-10 box: contains lamp, shade",
    "2026-01-10 lamp: March",
    "2026-01-10 shade: May",
    "2026-01-10 box: June",
    "2026-01-10 freight: two weeks after box",
    "2026-03-20 lamp: done",
    "2026-04-15 box: TBD",
  ]
  expect outlook_of(lines, "2026-04-20") == """
    As of 2026-04-20, if nothing slips further

    Still to come
      box      no date                   not before 2026-05-01
      shade    2026-05-01 to 2026-05-31
      freight  no date                   held up by box; not before 2026-05-15

    Chase
      box: no date; holds up freight

    """
}

test "TBD takes any thing's date until its next promise, and that can still narrow it" (
  seed: u64,
  skipped: u8,
) {
  steps = stories.story(seed)
  before = replayed(steps)
  for id, thing in before.things {
    was = before.schedule.forecasts[id]
    withdrawn = "2026-01-20 {thing.name}: TBD\n"
    meanwhile = "2026-01-21 {thing.name}: contains bulb\n2026-01-21 bulb: March\n"
    for more in [withdrawn, withdrawn + meanwhile] {
      expect replayed(steps, more).schedule.forecasts[id].range is none
    }

    // A parcel that's done may have items that end later, which a new promise would bring out.
    had = was.range else continue
    last = had.last else continue
    if was.is_done { continue }
    first = ranges.Day(had.first + Int(skipped) % (last - had.first + 1))
    detail = "2026-01-22 {thing.name}: {day_text(first)} to {day_text(last)}"
    after = replayed(steps, withdrawn + detail)
    expect after.timelines[id].entries.last()?.change() is some(:narrowed | :unchanged)
  }
}

test "a parcel that's dated as a whole is seen to slip" {
  lines: List<Str> = [
    "2026-01-10 box: contains lamp, shade",
    "2026-01-10 box: March",
    "2026-03-02 box: June",
  ]
  expect report_of(lines, "2026-07-15") == """
    As of 2026-07-15

    Deliveries
      box    2026-06-01 to 2026-06-30  overdue by 15 days
      lamp   no date                   nothing promised yet; ships in box
      shade  no date                   nothing promised yet; ships in box

    History
      box: 1 delay, 91 days later than first promised
        2026-01-10  2026-03-01 to 2026-03-31  first date          "contains lamp, shade"; "March"
        2026-03-02  2026-06-01 to 2026-06-30  DELAYED by 91 days  "June"

    Contradictions
      none

    """
}

test "a milestone with nothing promised leaves the date that's given beside it" {
  lines: List<Str> = [
    "2026-01-10 lamp: March",
    "2026-03-02 lamp: June",
    "2026-03-02 lamp: after tooling",
    "2026-03-02 shade: after tooling",
  ]
  expect report_of(lines, "2026-03-15") == """
    As of 2026-03-15

    Deliveries
      lamp     2026-06-01 to 2026-06-30  waits for tooling
      tooling  no date                   nothing promised yet
      shade    no date                   waits for tooling

    History
      lamp: 1 delay, 91 days later than first promised
        2026-01-10  2026-03-01 to 2026-03-31  first date          "March"
        2026-03-02  2026-06-01 to 2026-06-30  DELAYED by 91 days  "June"; "after tooling"
      shade: no delays
        2026-03-02  no date  undated  "after tooling"

    Contradictions
      none

    """
}

test "a milestone with nothing promised doesn't hide another one's slip" {
  lines: List<Str> = [
    "2026-01-10 lamp: six weeks after tooling",
    "2026-01-10 lamp: after testing",
    "2026-01-10 shade: after tooling",
    "2026-01-10 shade: two weeks after testing",
    "2026-01-10 tooling: March",
    "2026-03-10 tooling: June",
  ]
  expect report_of(lines, "2026-04-15") == """
    As of 2026-04-15

    Deliveries
      lamp     2026-07-13 to 2026-08-11  waits for tooling; waits for testing
      tooling  2026-06-01 to 2026-06-30
      testing  no date                   nothing promised yet
      shade    no date                   waits for tooling; waits for testing

    History
      lamp: 1 delay, 91 days later than first promised
        2026-01-10  2026-04-12 to 2026-05-12  first date          "six weeks after tooling"; "after testing"
        2026-03-10  2026-07-13 to 2026-08-11  DELAYED by 91 days  because of tooling
      tooling: 1 delay, 91 days later than first promised
        2026-01-10  2026-03-01 to 2026-03-31  first date          "March"
        2026-03-10  2026-06-01 to 2026-06-30  DELAYED by 91 days  "June"
      shade: no delays
        2026-01-10  no date  undated  "after tooling"; "two weeks after testing"

    Contradictions
      none

    """
}

test "a parcel that follows a milestone counts each item from its first promise" {
  lines: List<Str> = [
    "2026-01-10 box: contains lamp, shade, bulb",
    "2026-01-10 box: six weeks after tooling",
    "2026-01-10 tooling: April",
    "2026-02-10 shade: May",
    "2026-03-10 lamp: July",
  ]
  expect report_of(lines, "2026-06-15") == """
    As of 2026-06-15

    Deliveries
      box      2026-07-01 to 2026-07-31  waits for tooling, which is overdue; held up by lamp
      lamp     2026-07-01 to 2026-07-31  ships in box
      shade    2026-05-01 to 2026-05-31  overdue by 15 days; ships in box
      bulb     no date                   nothing promised yet; ships in box
      tooling  2026-04-01 to 2026-04-30  overdue by 46 days

    History
      box: 1 delay, 50 days later than first promised
        2026-01-10  2026-05-13 to 2026-06-11  first date          "contains lamp, shade, bulb"; "six weeks after tooling"
        2026-03-10  2026-07-01 to 2026-07-31  DELAYED by 50 days  because of lamp
      lamp: no delays
        2026-03-10  2026-07-01 to 2026-07-31  first date  "July"
      shade: no delays
        2026-02-10  2026-05-01 to 2026-05-31  first date  "May"
      tooling: no delays
        2026-01-10  2026-04-01 to 2026-04-30  first date  "April"

    Contradictions
      box: "six weeks after tooling" (said 2026-01-10) means 2026-05-13 to 2026-06-11,
        but its item lamp is expected 2026-07-01 to 2026-07-31

    """
}

test "an item takes a parcel's date if it's TBD, or if the parcel has no promise of its own" {
  lines: List<Str> = [
    "2026-01-10 box: contains lamp, shade, bulb",
    "2026-01-10 box: June",
    "2026-01-10 shade: May",
    "2026-01-10 bag: contains strap, clip",
    "2026-01-10 bag: June",
    "2026-01-10 tube: contains shade, poster",
    "2026-02-10 strap: TBD",
  ]
  expect report_of(lines, "2026-03-15") == """
    As of 2026-03-15

    Deliveries
      box     2026-06-01 to 2026-06-30  slowest item: shade
      lamp    no date                   nothing promised yet; ships in box
      shade   2026-05-01 to 2026-05-31  ships in box, tube
      bulb    no date                   nothing promised yet; ships in box
      bag     no date                   held up by strap
      strap   no date                   ships in bag
      clip    no date                   nothing promised yet; ships in bag
      tube    no date                   held up by poster
      poster  no date                   nothing promised yet; ships in tube

    History
      box: no delays
        2026-01-10  2026-06-01 to 2026-06-30  first date  "contains lamp, shade, bulb"; "June"
      shade: no delays
        2026-01-10  2026-05-01 to 2026-05-31  first date  "May"
      bag: no delays
        2026-01-10  2026-06-01 to 2026-06-30  first date  "contains strap, clip"; "June"
        2026-02-10  no date                   undated     follows strap
      strap: no delays
        2026-02-10  no date  undated  "TBD"
      tube: no delays
        2026-01-10  no date  undated  "contains shade, poster"

    Contradictions
      none

    """
}

test "waiting for something that's had no promise takes away no date, and hides no delay" (
  steps: List<Step>,
  subject: Subject,
  dates: Dates,
) {
  said = "2026-01-20 {subject.name}:"
  design = "2026-01-20 design: {dates.text}\n2026-01-21 design: 2027"
  promise = "{design}\n{said} {each(dates.text, "a week after design")}\n{said} contains nothing"
  wait = each("contains bulb", "after testing", "a month after testing")
  expect_same_ranges(replayed(steps, promise), replayed(steps, "{promise}\n{said} {wait}"))
}
