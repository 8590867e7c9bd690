import ./helpers { changes_of, day, history_of, replayed }
import ./model { Act, Dates, Published, Span, Step, Subject }
import ./stories

test "added detail is told from a delay" {
  expect changes_of([
    "2026-01-10 lamp: March",
    "2026-02-10 lamp: Q2",
    "2026-03-10 lamp: April",
    "2026-04-10 lamp: April",
    "2026-04-20 lamp: June",
  ]) == [none, :delayed, :narrowed, :unchanged, :delayed]
}

test "a date inside a period narrows a promise that only names its start or its end" {
  vague = each("before the end of 2026", "after the start of November")
  expect changes_of(["2026-01-10 lamp: {vague}", "2026-02-10 lamp: 5 November"])
    == [none, :narrowed]
}

test "a promise that counts from a day just gone stays in this year" {
  detail = each("two weeks after 10 March", "within three weeks of 10 March")
  expect changes_of(["2026-01-10 lamp: March", "2026-03-15 lamp: {detail}"]) == [none, :narrowed]
}

test "a span that's done and still under way stays in this year" {
  expect changes_of(["2026-01-10 lamp: February", "2026-03-15 lamp: shipped March to April"])
    == [none, :delayed]
}

test "settling on one of two periods is no delay" {
  choice = each("June or May", "Q2 or May", "June or May 2026")
  expect changes_of(["2026-01-10 lamp: {choice}", "2026-02-10 lamp: June"]) == [none, :narrowed]
}

test "a spell with no date doesn't hide a delay" {
  expect changes_of([
    "2026-01-10 lamp: March",
    "2026-02-10 lamp: TBD",
    "2026-02-20 lamp: 6 weeks after tooling",
    "2026-03-10 tooling: May",
  ]) == [none, none, none, :delayed]
}

test "a milestone's change reaches the parcel, which blames only the late item" {
  history = history_of([
    "2026-01-10 box: contains lamp, shade",
    "2026-01-10 lamp: 1 month after tooling",
    "2026-01-10 shade: Q1",
    "2026-01-10 tooling: Q2",
    "2026-02-10 tooling: May",
    "2026-03-10 tooling: July",
    "2026-03-10 shade: April",
  ])
  expect history.timelines[0].entries.map(entry => (entry.change(), entry.causes))
    == [(none, []), (:narrowed, [1]), (:delayed, [1])]
}

// The box is due in June, and nothing has been promised for lamp, shade or tooling. Returns the
// causes of each entry that the box gets from these lines.
fn box_causes(lines: [Str]) -> List<Text> {
  start = [
    "2026-01-10 box: contains lamp, shade\n2026-01-10 box: June\n2026-01-10 box: after tooling",
  ]
  history = history_of(start + lines)
  history.timelines[0].entries[1..].map(
    entry => entry.causes.map(id => history.things[id].name).join(", ")
  )
}

test "a first promise is named if it changes the range, even if it gives no date" {
  promise = each("July", "TBD", "after testing", "contains bulb", "after box")
  name = each("lamp", "tooling")
  first = "2026-02-10 {name}: {promise}"
  expect box_causes([first]) == [name]
  expect box_causes([first, "2026-02-10 box: June", "2026-02-10 box: after tooling"]) == [name]
}

test "a first promise isn't named if it changes nothing" {
  expect box_causes(["2026-02-10 lamp: May"]).is_empty()
  expect box_causes(["2026-02-10 lamp: TBD", "2026-02-11 shade: TBD"]) == ["lamp"]
  expect box_causes(["2026-02-10 lamp: TBD", each("2026-02-10 box: TBD", "2026-02-10 box: done")])
    == [""]
}

test "a first promise is named if it lets a report of being done be believed" {
  history = history_of([
    "2026-01-10 box: contains lamp\n2026-01-10 box: done\n2026-01-10 box: after tooling",
    "2026-01-10 lamp: March\n2026-01-10 lamp: after tooling",
    "2026-01-20 tooling: TBD",
  ])
  expect history.timelines[0].entries[1].is_done
    and history.timelines[0].entries[1].causes == [1, 2]
}

test "a milestone that moves within the old deadline isn't blamed for a delay" {
  expect box_causes(["2026-02-10 tooling: June", "2026-02-10 lamp: July"]) == ["lamp"]
  expect box_causes(["2026-02-10 tooling: Q3", "2026-02-10 lamp: July"]) == ["lamp, tooling"]
}

test "a milestone is blamed beside a new promise to follow it only if it moved that day" {
  start = ["2026-02-10 tooling: May"]
  promise = "2026-03-10 box: ten weeks after tooling"
  expect box_causes(start + [promise]) == [""]
  expect box_causes(start + [promise, "2026-03-10 tooling: late May"]) == ["tooling"]
  expect box_causes(start + ["2026-03-09 tooling: TBD", promise, "2026-03-11 tooling: May"])
    == ["tooling", "", "tooling"]
}

test "correcting the day that a parcel was done is only blamed on what took it later" {
  done: List<Str> = ["2026-01-10 lamp: Q2", "2026-01-10 bulb: 15 May", "2026-05-10 box: done"]
  corrected = done + ["2026-06-10 box: done 20 May"]
  expect box_causes(corrected).last() == ""
  expect box_causes(corrected + ["2026-06-10 lamp: done in May"]).last() == "lamp"
  expect box_causes(corrected + ["2026-06-10 box: contains lamp, bulb"]).last() == "bulb"
}

test "causes are in the order of the parcel's list" {
  expect box_causes(["2026-02-10 shade: May", "2026-02-11 shade: TBD", "2026-02-11 lamp: TBD"])
    == ["lamp, shade"]
}

test "an item that's back to having nothing promised gives the date back" {
  expect box_causes(["2026-02-10 lamp: contains bulb", "2026-02-11 lamp: contains nothing"])
    == ["lamp", "lamp"]
}

test "updates count by when they were published, and not by when they were entered" {
  lines = ["2026-02-10 lamp: May", "2026-01-10 lamp: Q2"]
  expect changes_of(lines) == [none, :narrowed]
  expect history_of(lines, on: "2026-02-10").timelines[0].entries.size == 2
  expect history_of(lines, on: "2026-02-09").timelines[0].entries.size == 1
  expect history_of(lines, on: "2026-01-09").things.is_empty()
}

fn expect_as_in_model(steps: [Step]) {
  history = replayed(steps)
  for id, thing in history.things {
    subject = Subject.from_name(thing.name) else panic("the steps name nothing else")
    span = history.schedule.forecasts[id].range.map(range => Span {
      first: range.first,
      last: if range.last is some(last) { last } else { model.endless },
    })

    expect span == model.expected(steps, subject)

    delays = history.timelines[id].entries.filter(entry => entry.is_delay())
    expect delays.map(entry => Int(entry.day)) == model.delays(steps, subject)
  }
}

test "the ranges and the delays match a simple model" (steps: List<Step>) {
  expect_as_in_model(steps)
}

test "the ranges and the delays match the model on a busy story" (seed: u64) {
  expect_as_in_model(stories.story(seed))
}

test "the ranges and the delays match the model for a parcel with an undated item" (
  steps: List<Step>,
  dates: Dates,
  undated_on: Published,
) {
  expect_as_in_model(stories.with_undated_lamp(steps, dates, undated_on))
}

test "narrowing one promise delays nothing that depends on it" (
  steps: List<Step>,
  subject: Subject,
) {
  // Detail can show that a parcel wasn't done after all, which does delay it.
  promises = steps.filter(step => step.act is not :done(_))
  detail = each("1 April", "May", "30 June")
  history = replayed(promises, "2026-01-20 {subject.name}: Q2\n2026-01-21 {subject.name}: {detail}")
  for timeline in history.timelines {
    expect not timeline.entries.any(entry => entry.day == day("2026-01-21") and entry.is_delay())
  }
}

// Each of these promises exactly the days from FIRST to LAST, as the thing's design is due on
// FIRST.
const narrowings: List<Text> = [
  "FIRST to LAST",
  "by LAST\n@ not before FIRST",
  "0-LENGTH days after design",
  "within LENGTH days of design",
]

// None of these asks for more time. Those that are dates are only put beside a date.
table Beside   | text: Str               | is_date: Bool {
  tbd          | "TBD"                   | false
  bare_after   | "after design"          | false
  unpromised   | "a month after testing" | false
  undated      | "after approval"        | false
  vague        | "2000 to 2100"          | true
  endless      | "not before 2000"       | true
  contradicted | "2000"                  | true
}

test "any promise inside the last range narrows it, whatever stands beside it" (
  seed: u64,
  subject: Subject,
  skipped: u8,
  length: u8,
  beside: List<Beside>,
) {
  steps = stories.story(seed)
  before = replayed(steps)
  id = before.things.find_where(thing => thing.name == subject.name) else return
  was = before.schedule.forecasts[id]
  had = before.timelines[id].last_range else return

  // Its items are only known to fit the last range if that was worked out from them as they are.
  has_range = was.range is not none or was.has_working_range
  if not before.things[id].items.is_empty() and (was.is_done or not has_range) { return }

  end = had.last else had.first + 300
  first = had.first + Int(skipped) % (end - had.first + 1)
  last = min(first + length, end)
  form = each(narrowings)
  said = "2026-01-20 {subject.name}:"
  var lines = "2026-01-20 design: FIRST\n2026-01-20 approval: TBD\n@ {form}\n"
  for other in beside {
    if not other.is_date or not form.contains("design") { lines.add("@ {other.text}\n") }
  }

  after = replayed(
    steps,
    lines
      .replace("@", said)
      .replace("FIRST", ranges.day_text(first))
      .replace("LAST", ranges.day_text(last))
      .replace("LENGTH", "{last - first}"),
  )
  now = after.timelines[id].entries.last()?.now() else panic("it has a date of its own")
  expect now.first >= first and (had.last is none or (now.last is some(day) and day <= end))
  expect after.timelines[id].delay_count() == before.timelines[id].delay_count()

  // Nor is anything else delayed, unless this gives it a date or shows that it wasn't done.
  if was.range is none or before.schedule.forecasts.any(forecast => forecast.is_done) { return }
  for other, timeline in before.timelines {
    expect after.timelines[other].delay_count() == timeline.delay_count()
  }
}

test "a promise that clashes with another doesn't bring back a vaguer one's deadline" {
  expect changes_of([
    "2026-01-10 lamp: Q2",
    "2026-02-10 lamp: {each("2026", "not before April")}",
    "2026-02-10 lamp: June",
    "2026-02-10 lamp: April",
  ]) == [none, :narrowed]
}

test "a first promise that changes another thing's range is named as the cause" (
  steps: List<Step>,
  subject: Subject,
  acts: List<Act>,
) {
  earlier = steps.filter(step => step.subject != subject and step.day < 14)
  history = replayed(earlier + acts.map(act => Step { day: 14, subject, act }))
  promised = history.things.find_where(thing => thing.name == subject.name) else return
  for id, thing in history.things {
    entry = history.timelines[id].entries.last() else continue
    waits = thing.items.has(promised) or thing.links.any(link => link.milestone == promised)

    // A delay is only blamed on what goes past the old deadline, which may be something between.
    if waits and id != promised and entry.day == day("2026-01-14") and not entry.is_delay() {
      expect entry.causes.has(promised)
    }
  }
}

test "a delay that nobody announced names its causes" (seed: u64) {
  steps = stories.story(seed)
  history = replayed(steps)
  for id, timeline in history.timelines {
    subject = Subject.from_name(history.things[id].name) else panic("the steps name nothing else")
    for at, entry in timeline.entries {
      if not entry.is_delay() or not entry.said.is_empty() { continue }

      // Leaving a circle can bring out a delay that the thing's own promise made earlier.
      day_before = model.known_on(entry.day - day("2026-01-01"), steps)
      expect not entry.causes.is_empty() or model.waits_for_itself(day_before, subject)

      // After a spell with no date, what caused a delay may have moved on some earlier day.
      if timeline.entries[at - 1].range is none or entry.range is none { continue }
      for cause in entry.causes {
        expect cause != id
          and history.timelines[cause].entries.any(
            its => its.day == entry.day and its.range is not none
          )
      }
    }
  }
}
