import ./helpers { day, history_of, replayed, report_of }
import ./model { Act, Step, Subject }
import ./stories

test "a milestone's change reaches the parcel, which blames only the late item" {
  history = history_of([
    "2026-01-10 box: contains lamp, shade",
    "2026-01-10 lamp: 1 month after tooling",
    "2026-01-10 shade: Q1",
    "2026-01-10 tooling: Q2",
    "2026-02-10 tooling: May",
    "2026-03-10 tooling: July",
    "2026-03-10 shade: April",
  ])
  expect history.timelines[0].entries.map(entry => (entry.change(), entry.causes))
    == [(none, []), (:narrowed, [1]), (:delayed, [1])]
}

// The box is due in June, and nothing has been promised for lamp, shade or tooling. Returns the
// causes of each entry that the box gets from these lines.
fn box_causes(lines: [Str]) -> List<Text> {
  start = [
    "2026-01-10 box: contains lamp, shade\n2026-01-10 box: June\n2026-01-10 box: after tooling",
  ]
  history = history_of(start + lines)
  history.timelines[0].entries[1..].map(
    entry => entry.causes.map(id => history.things[id].name).join(", ")
  )
}

test "a first promise is named if it changes the range, even if it gives no date" {
  promise = each("July", "TBD", "after testing", "contains bulb", "after box")
  name = each("lamp", "tooling")
  first = "2026-02-10 {name}: {promise}"
  expect box_causes([first]) == [name]
  expect box_causes([first, "2026-02-10 box: June", "2026-02-10 box: after tooling"]) == [name]
}

test "a first promise isn't named if it changes nothing" {
  expect box_causes(["2026-02-10 lamp: May"]).is_empty()
  expect box_causes(["2026-02-10 lamp: TBD", "2026-02-11 shade: TBD"]) == ["lamp"]
  expect box_causes(["2026-02-10 lamp: TBD", each("2026-02-10 box: TBD", "2026-02-10 box: done")])
    == [""]
}

test "a first promise is named if it lets a report of being done be believed" {
  history = history_of([
    "2026-01-10 box: contains lamp\n2026-01-10 box: done\n2026-01-10 box: after tooling",
    "2026-01-10 lamp: March\n2026-01-10 lamp: after tooling",
    "2026-01-20 tooling: TBD",
  ])
  expect history.timelines[0].entries[1].is_done
    and history.timelines[0].entries[1].causes == [1, 2]
}

test "a milestone that moves within the old deadline isn't blamed for a delay" {
  expect box_causes(["2026-02-10 tooling: June", "2026-02-10 lamp: July"]) == ["lamp"]
  expect box_causes(["2026-02-10 tooling: Q3", "2026-02-10 lamp: July"]) == ["lamp, tooling"]
}

test "a milestone is blamed beside a new promise to follow it only if it moved that day" {
  start = ["2026-02-10 tooling: May"]
  promise = "2026-03-10 box: ten weeks after tooling"
  expect box_causes(start + [promise]) == [""]
  expect box_causes(start + [promise, "2026-03-10 tooling: late May"]) == ["tooling"]
  expect box_causes(start + ["2026-03-09 tooling: TBD", promise, "2026-03-11 tooling: May"])
    == ["tooling", "", "tooling"]
}

test "correcting the day that a parcel was done is only blamed on what took it later" {
  done: List<Str> = ["2026-01-10 lamp: Q2", "2026-01-10 bulb: 15 May", "2026-05-10 box: done"]
  corrected = done + ["2026-06-10 box: done 20 May"]
  expect box_causes(corrected).last() == ""
  expect box_causes(corrected + ["2026-06-10 lamp: done in May"]).last() == "lamp"
  expect box_causes(corrected + ["2026-06-10 box: contains lamp, bulb"]).last() == "bulb"
}

test "causes are in the order of the parcel's list" {
  expect box_causes(["2026-02-10 shade: May", "2026-02-11 shade: TBD", "2026-02-11 lamp: TBD"])
    == ["lamp, shade"]
}

test "an item that's back to having nothing promised gives the date back" {
  expect box_causes(["2026-02-10 lamp: contains bulb", "2026-02-11 lamp: contains nothing"])
    == ["lamp", "lamp"]
}

test "a first promise that changes another thing's range is named as the cause" (
  steps: List<Step>,
  subject: Subject,
  acts: List<Act>,
) {
  earlier = steps.filter(step => step.subject != subject and step.day < 14)
  history = replayed(earlier + acts.map(act => Step { day: 14, subject, act }))
  promised = history.things.find_where(thing => thing.name == subject.name) else return
  for id, thing in history.things {
    entry = history.timelines[id].entries.last() else continue
    waits = thing.items.has(promised) or thing.links.any(link => link.milestone == promised)

    // A delay is only blamed on what goes past the old deadline, which may be something between.
    if waits and id != promised and entry.day == day("2026-01-14") and not entry.is_delay() {
      expect entry.causes.has(promised)
    }
  }
}

test "a delay that nobody announced names its causes" (seed: u64) {
  steps = stories.story(seed)
  history = replayed(steps)
  for id, timeline in history.timelines {
    subject = Subject.from_name(history.things[id].name) else panic("the steps name nothing else")
    for at, entry in timeline.entries {
      if not entry.is_delay() or not entry.said.is_empty() { continue }

      // Leaving a circle can bring out a delay that the thing's own promise made earlier.
      day_before = model.known_on(entry.day - day("2026-01-01"), steps)
      expect not entry.causes.is_empty() or model.waits_for_itself(day_before, subject)

      // After a spell with no date, what caused a delay may have moved on some earlier day.
      if timeline.entries[at - 1].range is none or entry.range is none { continue }
      for cause in entry.causes {
        expect cause != id
          and history.timelines[cause].entries.any(
            its => its.day == entry.day and its.range is not none
          )
      }
    }
  }
}

test "a delay with no date is blamed on the items and milestones that have dates" {
  lines: List<Str> = [
    "2026-01-10 box: contains lamp, extras",
    "2026-01-10 extras: contains bulb, shade",
    "2026-01-10 box: six weeks after tooling",
    "2026-01-10 tooling: March",
    "2026-02-10 tooling: April",
    "2026-03-10 lamp: May",
    "2026-04-10 lamp: August",
  ]
  expect report_of(lines, "2026-04-15") == """
    As of 2026-04-15

    Deliveries
      box      no date                   waits for tooling; held up by extras
      lamp     2026-08-01 to 2026-08-31  ships in box
      extras   no date                   held up by bulb, shade; ships in box
      bulb     no date                   nothing promised yet; ships in extras
      shade    no date                   nothing promised yet; ships in extras
      tooling  2026-04-01 to 2026-04-30

    History
      box: 2 delays, 111 days later than first promised
        2026-01-10  no date  undated             "contains lamp, extras"; "six weeks after tooling"
        2026-02-10  no date  DELAYED by 30 days  because of tooling
        2026-04-10  no date  DELAYED by 81 days  because of lamp
      lamp: 1 delay, 92 days later than first promised
        2026-03-10  2026-05-01 to 2026-05-31  first date          "May"
        2026-04-10  2026-08-01 to 2026-08-31  DELAYED by 92 days  "August"
      extras: no delays
        2026-01-10  no date  undated  "contains bulb, shade"
      tooling: 1 delay, 30 days later than first promised
        2026-01-10  2026-03-01 to 2026-03-31  first date          "March"
        2026-02-10  2026-04-01 to 2026-04-30  DELAYED by 30 days  "April"

    Contradictions
      box: "six weeks after tooling" (said 2026-01-10) means 2026-05-13 to 2026-06-11,
        but its item lamp is expected 2026-08-01 to 2026-08-31

    """
}

test "a delay is because of an item that slipped while its parcel had no range" {
  lines: List<Str> = [
    "2026-01-10 box: contains lamp, shade, bulb",
    "2026-01-10 lamp: March",
    "2026-01-10 shade: March",
    "2026-01-10 bulb: March",
    "2026-02-01 shade: TBD",
    "2026-02-10 lamp: June",
    "2026-03-01 shade: May",
  ]
  expect report_of(lines, "2026-04-15") == """
    As of 2026-04-15

    Deliveries
      box    2026-06-01 to 2026-06-30  held up by lamp
      lamp   2026-06-01 to 2026-06-30  ships in box
      shade  2026-05-01 to 2026-05-31  ships in box
      bulb   2026-03-01 to 2026-03-31  overdue by 15 days; ships in box

    History
      box: 1 delay, 91 days later than first promised
        2026-01-10  2026-03-01 to 2026-03-31  first date          "contains lamp, shade, bulb"
        2026-02-01  no date                   undated             follows shade
        2026-03-01  2026-06-01 to 2026-06-30  DELAYED by 91 days  because of lamp, shade
      lamp: 1 delay, 91 days later than first promised
        2026-01-10  2026-03-01 to 2026-03-31  first date          "March"
        2026-02-10  2026-06-01 to 2026-06-30  DELAYED by 91 days  "June"
      shade: 1 delay, 61 days later than first promised
        2026-01-10  2026-03-01 to 2026-03-31  first date          "March"
        2026-02-01  no date                   undated             "TBD"
        2026-03-01  2026-05-01 to 2026-05-31  DELAYED by 61 days  "May"
      bulb: no delays
        2026-01-10  2026-03-01 to 2026-03-31  first date  "March"

    Contradictions
      none

    """
}

test "a delay is because of an undated item that counts with its last range" {
  lines: List<Str> = [
    "2026-01-10 box: contains lamp, shade",
    "2026-01-10 lamp: May",
    "2026-01-10 shade: May",
    "2026-02-01 shade: TBD",
    "2026-02-10 lamp: July",
    "2026-02-20 lamp: TBD",
    "2026-03-01 box: mid May",
  ]
  expect report_of(lines, "2026-04-15") == """
    As of 2026-04-15

    Deliveries
      box    no date  held up by lamp, shade
      lamp   no date  ships in box
      shade  no date  ships in box

    History
      box: 1 delay, 61 days later than first promised
        2026-01-10  2026-05-01 to 2026-05-31  first date          "contains lamp, shade"
        2026-02-01  no date                   undated             follows shade
        2026-03-01  no date                   DELAYED by 61 days  "mid May"; because of lamp
      lamp: 1 delay
        2026-01-10  2026-05-01 to 2026-05-31  first date          "May"
        2026-02-10  2026-07-01 to 2026-07-31  DELAYED by 61 days  "July"
        2026-02-20  no date                   undated             "TBD"
      shade: no delays
        2026-01-10  2026-05-01 to 2026-05-31  first date  "May"
        2026-02-01  no date                   undated     "TBD"

    Contradictions
      none

    """
}

test "a delay is because of an item that rules out a report, and not of a longer wait" {
  lines: List<Str> = [
    "2026-01-10 box: contains lamp",
    "2026-01-10 lamp: late January to March",
    "2026-01-10 bag: four weeks after tooling",
    "2026-01-10 tooling: March",
    "2026-02-01 box: done in January",
    "2026-02-05 box: done 5 January",
    "2026-02-05 bag: ten weeks after tooling",
  ]
  expect report_of(lines, "2026-02-15") == """
    As of 2026-02-15

    Deliveries
      box      2026-01-21 to 2026-03-31  held up by lamp
      lamp     2026-01-21 to 2026-03-31  ships in box
      bag      2026-05-10 to 2026-06-09  waits for tooling
      tooling  2026-03-01 to 2026-03-31

    History
      box: 1 delay
        2026-01-10  2026-01-21 to 2026-03-31  first date          "contains lamp"
        2026-02-01  2026-01-01 to 2026-01-31  done, earlier       "done in January"
        2026-02-05  2026-01-21 to 2026-03-31  SLIPPED by 59 days  "done 5 January"; because of lamp
      lamp: no delays
        2026-01-10  2026-01-21 to 2026-03-31  first date  "late January to March"
      bag: 1 delay, 42 days later than first promised
        2026-01-10  2026-03-29 to 2026-04-28  first date          "four weeks after tooling"
        2026-02-05  2026-05-10 to 2026-06-09  DELAYED by 42 days  "ten weeks after tooling"
      tooling: no delays
        2026-01-10  2026-03-01 to 2026-03-31  first date  "March"

    Contradictions
      box: "done 5 January" (said 2026-02-05) means 2026-01-05,
        but its item lamp is expected 2026-01-21 to 2026-03-31

    """
}

test "a delay is because of the lamp, and not of the promise that brings it out" {
  expect report_of([
    "2026-01-10 box: contains lamp, shade",
    "2026-01-10 lamp: May",
    "2026-01-10 shade: May",
    "2026-01-11 shade: TBD",
    "2026-01-12 lamp: July",
    "2026-01-13 box: mid May",
  ]).contains("DELAYED by 61 days  \"mid May\"; because of lamp\n")
}
