// How the items that an undated parcel has dropped go on counting in its working range.

import ./helpers { box_delays, replayed, report_of }
import ./model
import ./model_report
import ./ranges { day_text }
import ./stories

test "swapping a reward for an undated one counts its slip once" {
  lines: List<Str> = [
    "2026-01-10 box: contains lamp",
    "2026-01-10 box: March",
    "2026-01-10 lamp: March",
    "2026-02-10 lamp: June",
    "2026-03-10 box: contains lamp v2",
    "2026-03-10 lamp v2: TBD",
    "2026-03-20 lamp: December",
    "2026-04-10 lamp v2: mid June",
  ]
  expect report_of(lines, "2026-05-15") == """
    As of 2026-05-15

    Deliveries
      box      2026-06-11 to 2026-06-20  held up by lamp v2
      lamp     2026-12-01 to 2026-12-31
      lamp v2  2026-06-11 to 2026-06-20  ships in box

    History
      box: 1 delay, 81 days later than first promised
        2026-01-10  2026-03-01 to 2026-03-31  first date          "contains lamp"; "March"
        2026-02-10  2026-06-01 to 2026-06-30  DELAYED by 91 days  because of lamp
        2026-03-10  no date                   undated             "contains lamp v2"
        2026-04-10  2026-06-11 to 2026-06-20  narrowed            follows lamp v2
      lamp: 2 delays, 275 days later than first promised
        2026-01-10  2026-03-01 to 2026-03-31  first date           "March"
        2026-02-10  2026-06-01 to 2026-06-30  DELAYED by 91 days   "June"
        2026-03-20  2026-12-01 to 2026-12-31  DELAYED by 184 days  "December"
      lamp v2: no delays
        2026-03-10  no date                   undated     "TBD"
        2026-04-10  2026-06-11 to 2026-06-20  first date  "mid June"

    Contradictions
      box: "March" (said 2026-01-10) means 2026-03-01 to 2026-03-31,
        but its item lamp v2 is expected 2026-06-11 to 2026-06-20

    """
}

test "repeating a parcel's promise stops its dropped items counting" {
  lines: List<Str> = [
    "2026-01-10 box: contains lamp",
    "2026-01-10 box: March",
    "2026-01-10 bag: contains lamp",
    "2026-01-10 bag: March",
    "2026-01-10 lamp: June",
    "2026-02-01 shade: TBD",
    "2026-02-01 box: contains shade",
    "2026-02-01 bag: contains shade",
    "2026-02-15 bag: March",
    "2026-04-10 shade: June",
  ]
  expect report_of(lines, "2026-05-15") == """
    As of 2026-05-15

    Deliveries
      box    2026-06-01 to 2026-06-30  held up by shade
      lamp   2026-06-01 to 2026-06-30
      bag    2026-06-01 to 2026-06-30  held up by shade
      shade  2026-06-01 to 2026-06-30  ships in box, bag

    History
      box: no delays
        2026-01-10  2026-06-01 to 2026-06-30  first date  "contains lamp"; "March"
        2026-02-01  no date                   undated     "contains shade"
        2026-04-10  2026-06-01 to 2026-06-30  unchanged   follows shade
      lamp: no delays
        2026-01-10  2026-06-01 to 2026-06-30  first date  "June"
      bag: 1 delay
        2026-01-10  2026-06-01 to 2026-06-30  first date          "contains lamp"; "March"
        2026-02-01  no date                   undated             "contains shade"
        2026-02-15  no date                   undated             "March"
        2026-04-10  2026-06-01 to 2026-06-30  DELAYED by 91 days  because of shade
      shade: no delays
        2026-02-01  no date                   undated     "TBD"
        2026-04-10  2026-06-01 to 2026-06-30  first date  "June"

    Contradictions
      box: "March" (said 2026-01-10) means 2026-03-01 to 2026-03-31,
        but its item shade is expected 2026-06-01 to 2026-06-30
      bag: "March" (said 2026-02-15) means 2026-03-01 to 2026-03-31,
        but its item shade is expected 2026-06-01 to 2026-06-30

    """
}

test "swapping a parcel's items for undated ones, and then giving its old range, is no delay" (
  seed: u64,
  is_swapped_twice: Bool,
) {
  steps = stories.swapping_story(seed)
  before = replayed(steps)
  box = before.things.find_where(thing => thing.name == "box") else panic("there's a box")
  was = before.schedule.forecasts[box]
  had = was.range else before.memories[box].working_range(was, before.things[box]) else return
  last = had.last else return

  var lines = "2026-01-20 box: contains bulb\n2026-01-20 bulb: TBD\n2026-01-20 wire: TBD\n"

  // A report of being done that the old items ruled out is now believed, so the box shows a date.
  if not was.is_done and replayed(steps, lines).schedule.forecasts[box].is_done { return }
  for old_item in ["lamp", "shade"] { lines.add("2026-01-21 {old_item}: {each("2025", "2027")}\n") }
  if is_swapped_twice { lines.add("2026-01-22 box: contains wire\n") }
  for item in ["bulb", "wire"] { lines.add("2026-01-23 {item}: {day_text(last)}\n") }
  expect replayed(steps, lines).timelines[box].delay_count() == before.timelines[box].delay_count()
}

test "the history matches the model as a parcel's items are swapped" (seed: u64) {
  steps = stories.swapping_story(seed)
  expect helpers.section_of(report_of([model.file_of(steps)], "2026-02-01"), "History")
    == model_report.histories(steps)
}

test "a swap that lets a report of being done be believed drops its items for good" {
  box = ["10 box: contains a", "10 box: done", "10 a: June", "10 b: TBD", "11 box: contains b"]
  expect box_delays(box[..] + ["14 b: June"]) == [14]
}

test "dropped items stop counting once the parcel shows a date or is given a promise" {
  box = ["10 box: contains a", "10 box: March", "10 a: June", "10 b: TBD", "11 box: contains b"]
  expect box_delays(box[..] + ["14 b: June"]).is_empty()
  expect box_delays(box[..] + ["14 b: July"]) == [14]
  expect box_delays(box[..] + [each("11 box: March", "12 box: March"), "14 b: June"]) == [14]
  expect box_delays(box[..] + ["12 b: March", "13 b: TBD", "14 b: June"]) == [14]
}

test "an item that slipped while its parcel had no range causes no delay once it's dropped" {
  box = ["10 box: contains a", "10 box: a day after c", "10 a: June", "10 b: TBD", "11 c: TBD"]
  swap = ["12 a: December", "13 box: contains b", "14 c: March"]
  expect box_delays(box[..] + ["10 c: March"] + swap + ["15 b: June"]).is_empty()
  expect box_delays(box[..] + ["10 c: March"] + swap + ["15 b: July"]) == [15]

  // Nor does it hide one, for a parcel that never went by it.
  expect box_delays(box[..] + swap + ["15 c: April"]) == [15]
}
