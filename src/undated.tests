// What a thing shows once it is TBD.

import ./helpers { outlook_of, replayed, report_of }
import ./ranges { day_text }
import ./stories

test "TBD leaves a parcel undated, and a date inside its old promise narrows it" {
  lines: List<Str> = [
    "2026-01-10 box: contains lamp",
    "2026-01-10 lamp: March",
    "2026-01-10 box: June",
    "2026-04-15 box: TBD",
    "2026-05-01 box: mid June",
  ]
  expect report_of(lines, "2026-05-15") == """
    As of 2026-05-15

    Deliveries
      box   2026-06-11 to 2026-06-20  slowest item: lamp
      lamp  2026-03-01 to 2026-03-31  overdue by 45 days; ships in box

    History
      box: no delays
        2026-01-10  2026-06-01 to 2026-06-30  first date  "contains lamp"; "June"
        2026-04-15  no date                   undated     "TBD"
        2026-05-01  2026-06-11 to 2026-06-20  narrowed    "mid June"
      lamp: no delays
        2026-01-10  2026-03-01 to 2026-03-31  first date  "March"

    Contradictions
      none

    """
}

test "a TBD parcel has no date though its items are done" {
  lines: List<Str> = [
    "2026-01-10 box: contains lamp",
    "2026-01-10 lamp: March",
    "2026-01-10 box: June",
    "2026-03-20 lamp: done",
    "2026-04-15 box: TBD",
  ]
  expect report_of(lines, "2026-04-20") == """
    As of 2026-04-20

    Deliveries
      box   no date
      lamp  2026-03-20  done

    History
      box: no delays
        2026-01-10  2026-06-01 to 2026-06-30  first date  "contains lamp"; "June"
        2026-04-15  no date                   undated     "TBD"
      lamp: no delays
        2026-01-10  2026-03-01 to 2026-03-31  first date      "March"
        2026-03-20  2026-03-20                done, narrowed  "done"

    Contradictions
      none

    """
}

test "a TBD parcel is chased, and holds up what follows it" {
  lines: List<Str> = [
    "2026-01-10 box: contains lamp, shade",
    "2026-01-10 lamp: March",
    "2026-01-10 shade: May",
    "2026-01-10 box: June",
    "2026-01-10 freight: two weeks after box",
    "2026-03-20 lamp: done",
    "2026-04-15 box: TBD",
  ]
  expect outlook_of(lines, "2026-04-20") == """
    As of 2026-04-20, if nothing slips further

    Still to come
      box      no date                   not before 2026-05-01
      shade    2026-05-01 to 2026-05-31
      freight  no date                   held up by box; not before 2026-05-15

    Chase
      box: no date; holds up freight

    """
}

test "TBD takes any thing's date until its next promise, and that can still narrow it" (
  seed: u64,
  skipped: u8,
) {
  steps = stories.story(seed)
  before = replayed(steps)
  for id, thing in before.things {
    was = before.schedule.forecasts[id]
    withdrawn = "2026-01-20 {thing.name}: TBD\n"
    meanwhile = "2026-01-21 {thing.name}: contains bulb\n2026-01-21 bulb: March\n"
    for more in [withdrawn, withdrawn + meanwhile] {
      expect replayed(steps, more).schedule.forecasts[id].range is none
    }

    // A parcel that's done may have items that end later, which a new promise would bring out.
    had = was.range else continue
    last = had.last else continue
    if was.is_done { continue }
    first = ranges.Day(had.first + Int(skipped) % (last - had.first + 1))
    detail = "2026-01-22 {thing.name}: {day_text(first)} to {day_text(last)}"
    after = replayed(steps, withdrawn + detail)
    expect after.timelines[id].entries.last()?.change() is some(:narrowed | :unchanged)
  }
}
