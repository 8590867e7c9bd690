// What a thing shows, and what its history goes by, across a spell with no date.

import ./helpers { day, history_of, outlook_of, replayed, report_of }
import ./model { Dates, Subject }
import ./model_report
import ./ranges { day_text }
import ./stories

test "TBD leaves a parcel undated, and a date inside its old promise narrows it" {
  lines: List<Str> = [
    "2026-01-10 box: contains lamp",
    "2026-01-10 lamp: March",
    "2026-01-10 box: June",
    "2026-04-15 box: TBD",
    "2026-05-01 box: mid June",
  ]
  expect report_of(lines, "2026-05-15") == """
    As of 2026-05-15

    Deliveries
      box   2026-06-11 to 2026-06-20  slowest item: lamp
      lamp  2026-03-01 to 2026-03-31  overdue by 45 days; ships in box

    History
      box: no delays
        2026-01-10  2026-06-01 to 2026-06-30  first date  "contains lamp"; "June"
        2026-04-15  no date                   undated     "TBD"
        2026-05-01  2026-06-11 to 2026-06-20  narrowed    "mid June"
      lamp: no delays
        2026-01-10  2026-03-01 to 2026-03-31  first date  "March"

    Contradictions
      none

    """
}

test "a TBD parcel has no date though its items are done" {
  lines: List<Str> = [
    "2026-01-10 box: contains lamp",
    "2026-01-10 lamp: March",
    "2026-01-10 box: June",
    "2026-03-20 lamp: done",
    "2026-04-15 box: TBD",
  ]
  expect report_of(lines, "2026-04-20") == """
    As of 2026-04-20

    Deliveries
      box   no date
      lamp  2026-03-20  done

    History
      box: no delays
        2026-01-10  2026-06-01 to 2026-06-30  first date  "contains lamp"; "June"
        2026-04-15  no date                   undated     "TBD"
      lamp: no delays
        2026-01-10  2026-03-01 to 2026-03-31  first date      "March"
        2026-03-20  2026-03-20                done, narrowed  "done"

    Contradictions
      none

    """
}

test "a TBD parcel is chased, and holds up what follows it" {
  lines: List<Str> = [
    "2026-01-10 box: contains lamp, shade",
    "2026-01-10 lamp: March",
    "2026-01-10 shade: May",
    "2026-01-10 box: June",
    "2026-01-10 freight: two weeks after box",
    "2026-03-20 lamp: done",
    "2026-04-15 box: TBD",
  ]
  expect outlook_of(lines, "2026-04-20") == """
    As of 2026-04-20, if nothing slips further

    Still to come
      box      no date                   not before 2026-05-01
      shade    2026-05-01 to 2026-05-31
      freight  no date                   held up by box; not before 2026-05-15

    Chase
      box: no date; holds up freight

    """
}

test "TBD takes any thing's date until its next promise, and that can still narrow it" (
  seed: u64,
  skipped: u8,
) {
  steps = stories.story(seed)
  before = replayed(steps)
  for id, thing in before.things {
    was = before.schedule.forecasts[id]
    withdrawn = "2026-01-20 {thing.name}: TBD\n"
    meanwhile = "2026-01-21 {thing.name}: contains bulb\n2026-01-21 bulb: March\n"
    for more in [withdrawn, withdrawn + meanwhile] {
      expect replayed(steps, more).schedule.forecasts[id].range is none
    }

    // A parcel that's done may have items that end later, which a new promise would bring out.
    had = was.range else continue
    last = had.last else continue
    if was.is_done { continue }
    first = ranges.Day(had.first + Int(skipped) % (last - had.first + 1))
    detail = "2026-01-22 {thing.name}: {day_text(first)} to {day_text(last)}"
    after = replayed(steps, withdrawn + detail)
    expect after.timelines[id].entries.last()?.change() is some(:narrowed | :unchanged)
  }
}

test "a date that an item lost before it was listed neither hides a delay nor makes one" {
  lines: List<Str> = [
    "2026-01-10 lamp: December",
    "2026-01-10 bag: June",
    "2026-01-20 lamp: TBD",
    "2026-02-01 box: contains lamp",
    "2026-02-01 box: March",
    "2026-02-01 bag: contains lamp",
    "2026-03-01 box: June",
    "2026-04-01 lamp: May",
  ]
  expect report_of(lines, "2026-04-15") == """
    As of 2026-04-15

    Deliveries
      lamp  2026-05-01 to 2026-05-31  ships in bag, box
      bag   2026-06-01 to 2026-06-30  slowest item: lamp
      box   2026-06-01 to 2026-06-30  slowest item: lamp

    History
      lamp: no delays
        2026-01-10  2026-12-01 to 2026-12-31  first date  "December"
        2026-01-20  no date                   undated     "TBD"
        2026-04-01  2026-05-01 to 2026-05-31  earlier     "May"
      bag: no delays
        2026-01-10  2026-06-01 to 2026-06-30  first date  "June"
        2026-02-01  no date                   undated     "contains lamp"
        2026-04-01  2026-06-01 to 2026-06-30  unchanged   follows lamp
      box: 1 delay, 91 days later than first promised
        2026-02-01  no date                   undated             "contains lamp"; "March"
        2026-03-01  no date                   DELAYED by 91 days  "June"
        2026-04-01  2026-06-01 to 2026-06-30  unchanged           follows lamp

    Contradictions
      none

    """
}

test "a date that a thing lost before anything waited for it changes no other history" (
  seed: u64,
  dates: Dates,
) {
  steps = stories.story(seed)
  for subject in Subject.all {
    withdrawn = "2026-01-06 {subject.name}: TBD\n"
    never_dated = replayed(steps, withdrawn)
    once_dated = replayed(steps, "2026-01-05 {subject.name}: {dates.text}\n{withdrawn}")

    // It's the first thing to be mentioned in both.
    expect once_dated.timelines[1..] == never_dated.timelines[1..]
  }
}

// Returns the day in January of each delay to the box.
fn box_delays(lines: [Str]) -> List<Int> {
  history = history_of(lines)
  box = history.things.find_where(thing => thing.name == "box") else panic("there's a box")
  delays = history.timelines[box].entries.filter(entry => entry.is_delay())
  delays.map(entry => entry.day - day("2025-12-31"))
}

test "an undated item or milestone keeps its last range until the thing stops waiting for it" {
  start = ["10 a: December", "10 box: March", each("10 box: contains a", "10 box: after a")]
  undated = ["11 a: TBD", "12 box: March", "12 box: contains nothing"]
  wait = each("box: contains a", "box: after a")
  (unbroken, again, still) = ("12 {wait}", "13 {wait}", "14 {wait}")
  slip = ["13 box: March", again, "14 box: June", still]
  expect box_delays(start[..] + undated + [unbroken] + slip).is_empty()
  expect box_delays(start[..] + undated + slip) == [14]
}

test "a range that an item loses on the day that it's listed doesn't count" {
  lines = ["10 a: December", "10 box: June", "11 a: TBD", "11 box: contains a"]
  expect box_delays(lines).is_empty()
}

test "swapping a reward for an undated one counts its slip once" {
  lines: List<Str> = [
    "2026-01-10 box: contains lamp",
    "2026-01-10 box: March",
    "2026-01-10 lamp: March",
    "2026-02-10 lamp: June",
    "2026-03-10 box: contains lamp v2",
    "2026-03-10 lamp v2: TBD",
    "2026-03-20 lamp: December",
    "2026-04-10 lamp v2: mid June",
  ]
  expect report_of(lines, "2026-05-15") == """
    As of 2026-05-15

    Deliveries
      box      2026-06-11 to 2026-06-20  held up by lamp v2
      lamp     2026-12-01 to 2026-12-31
      lamp v2  2026-06-11 to 2026-06-20  ships in box

    History
      box: 1 delay, 81 days later than first promised
        2026-01-10  2026-03-01 to 2026-03-31  first date          "contains lamp"; "March"
        2026-02-10  2026-06-01 to 2026-06-30  DELAYED by 91 days  because of lamp
        2026-03-10  no date                   undated             "contains lamp v2"
        2026-04-10  2026-06-11 to 2026-06-20  narrowed            follows lamp v2
      lamp: 2 delays, 275 days later than first promised
        2026-01-10  2026-03-01 to 2026-03-31  first date           "March"
        2026-02-10  2026-06-01 to 2026-06-30  DELAYED by 91 days   "June"
        2026-03-20  2026-12-01 to 2026-12-31  DELAYED by 184 days  "December"
      lamp v2: no delays
        2026-03-10  no date                   undated     "TBD"
        2026-04-10  2026-06-11 to 2026-06-20  first date  "mid June"

    Contradictions
      box: "March" (said 2026-01-10) means 2026-03-01 to 2026-03-31,
        but its item lamp v2 is expected 2026-06-11 to 2026-06-20

    """
}

test "repeating a parcel's promise stops its dropped items counting" {
  lines: List<Str> = [
    "2026-01-10 box: contains lamp",
    "2026-01-10 box: March",
    "2026-01-10 bag: contains lamp",
    "2026-01-10 bag: March",
    "2026-01-10 lamp: June",
    "2026-02-01 shade: TBD",
    "2026-02-01 box: contains shade",
    "2026-02-01 bag: contains shade",
    "2026-02-15 bag: March",
    "2026-04-10 shade: June",
  ]
  expect report_of(lines, "2026-05-15") == """
    As of 2026-05-15

    Deliveries
      box    2026-06-01 to 2026-06-30  held up by shade
      lamp   2026-06-01 to 2026-06-30
      bag    2026-06-01 to 2026-06-30  held up by shade
      shade  2026-06-01 to 2026-06-30  ships in box, bag

    History
      box: no delays
        2026-01-10  2026-06-01 to 2026-06-30  first date  "contains lamp"; "March"
        2026-02-01  no date                   undated     "contains shade"
        2026-04-10  2026-06-01 to 2026-06-30  unchanged   follows shade
      lamp: no delays
        2026-01-10  2026-06-01 to 2026-06-30  first date  "June"
      bag: 1 delay
        2026-01-10  2026-06-01 to 2026-06-30  first date          "contains lamp"; "March"
        2026-02-01  no date                   undated             "contains shade"
        2026-02-15  no date                   undated             "March"
        2026-04-10  2026-06-01 to 2026-06-30  DELAYED by 91 days  because of shade
      shade: no delays
        2026-02-01  no date                   undated     "TBD"
        2026-04-10  2026-06-01 to 2026-06-30  first date  "June"

    Contradictions
      box: "March" (said 2026-01-10) means 2026-03-01 to 2026-03-31,
        but its item shade is expected 2026-06-01 to 2026-06-30
      bag: "March" (said 2026-02-15) means 2026-03-01 to 2026-03-31,
        but its item shade is expected 2026-06-01 to 2026-06-30

    """
}

test "swapping a parcel's items for undated ones, and then giving its old range, is no delay" (
  seed: u64,
  is_swapped_twice: Bool,
) {
  steps = stories.swapping_story(seed)
  before = replayed(steps)
  box = before.things.find_where(thing => thing.name == "box") else panic("there's a box")
  was = before.schedule.forecasts[box]
  had = was.range else before.memories[box].working_range(was, before.things[box]) else return
  last = had.last else return

  var lines = "2026-01-20 box: contains bulb\n2026-01-20 bulb: TBD\n2026-01-20 wire: TBD\n"

  // A report of being done that the old items ruled out is now believed, so the box shows a date.
  if not was.is_done and replayed(steps, lines).schedule.forecasts[box].is_done { return }
  for old_item in ["lamp", "shade"] { lines.add("2026-01-21 {old_item}: {each("2025", "2027")}\n") }
  if is_swapped_twice { lines.add("2026-01-22 box: contains wire\n") }
  for item in ["bulb", "wire"] { lines.add("2026-01-23 {item}: {day_text(last)}\n") }
  expect replayed(steps, lines).timelines[box].delay_count() == before.timelines[box].delay_count()
}

test "the history matches the model as a parcel's items are swapped" (seed: u64) {
  steps = stories.swapping_story(seed)
  expect helpers.section_of(report_of([model.file_of(steps)], "2026-02-01"), "History")
    == model_report.histories(steps)
}

test "a swap that lets a report of being done be believed drops its items for good" {
  box = ["10 box: contains a", "10 box: done", "10 a: June", "10 b: TBD", "11 box: contains b"]
  expect box_delays(box[..] + ["14 b: June"]) == [14]
}

test "dropped items stop counting once the parcel shows a date or is given a promise" {
  box = ["10 box: contains a", "10 box: March", "10 a: June", "10 b: TBD", "11 box: contains b"]
  expect box_delays(box[..] + ["14 b: June"]).is_empty()
  expect box_delays(box[..] + ["14 b: July"]) == [14]
  expect box_delays(box[..] + [each("11 box: March", "12 box: March"), "14 b: June"]) == [14]
  expect box_delays(box[..] + ["12 b: March", "13 b: TBD", "14 b: June"]) == [14]
}

test "an item that slipped while its parcel had no range causes no delay once it's dropped" {
  box = ["10 box: contains a", "10 box: a day after c", "10 a: June", "10 b: TBD", "11 c: TBD"]
  swap = ["12 a: December", "13 box: contains b", "14 c: March"]
  expect box_delays(box[..] + ["10 c: March"] + swap + ["15 b: June"]).is_empty()
  expect box_delays(box[..] + ["10 c: March"] + swap + ["15 b: July"]) == [15]

  // Nor does it hide one, for a parcel that never went by it.
  expect box_delays(box[..] + swap + ["15 c: April"]) == [15]
}

test "a slip inside a TBD bundle only reaches its parcel with the bundle's next promise" {
  lines: List<Str> = [
    "2026-01-10 box: contains extras",
    "2026-01-10 box: March",
    "2026-01-10 extras: contains lamp",
    "2026-01-10 lamp: March",
    "2026-02-01 extras: TBD",
    "2026-02-10 lamp: August",
    "2026-03-10 extras: July",
  ]
  expect report_of(lines, "2026-04-01") == """
    As of 2026-04-01

    Deliveries
      box     2026-08-01 to 2026-08-31  held up by extras
      extras  2026-08-01 to 2026-08-31  held up by lamp; ships in box
      lamp    2026-08-01 to 2026-08-31  ships in extras

    History
      box: 1 delay, 153 days later than first promised
        2026-01-10  2026-03-01 to 2026-03-31  first date           "contains extras"; "March"
        2026-02-01  no date                   undated              follows extras
        2026-03-10  2026-08-01 to 2026-08-31  DELAYED by 153 days  because of extras
      extras: 1 delay, 153 days later than first promised
        2026-01-10  2026-03-01 to 2026-03-31  first date           "contains lamp"
        2026-02-01  no date                   undated              "TBD"
        2026-03-10  2026-08-01 to 2026-08-31  DELAYED by 153 days  "July"; because of lamp
      lamp: 1 delay, 153 days later than first promised
        2026-01-10  2026-03-01 to 2026-03-31  first date           "March"
        2026-02-10  2026-08-01 to 2026-08-31  DELAYED by 153 days  "August"

    Contradictions
      box: "March" (said 2026-01-10) means 2026-03-01 to 2026-03-31,
        but its item extras is expected 2026-08-01 to 2026-08-31
      extras: "July" (said 2026-03-10) means 2026-07-01 to 2026-07-31,
        but its item lamp is expected 2026-08-01 to 2026-08-31

    """
}
