import ./helpers { changes_of, day, history_of, replayed }
import ./model { Dates, Published, Span, Step, Subject }
import ./stories

test "added detail is told from a delay" {
  expect changes_of([
    "2026-01-10 lamp: March",
    "2026-02-10 lamp: Q2",
    "2026-03-10 lamp: April",
    "2026-04-10 lamp: April",
    "2026-04-20 lamp: June",
  ]) == [none, :delayed, :narrowed, :unchanged, :delayed]
}

test "a date inside a period narrows a promise that only names its start or its end" {
  vague = each("before the end of 2026", "after the start of November")
  expect changes_of(["2026-01-10 lamp: {vague}", "2026-02-10 lamp: 5 November"])
    == [none, :narrowed]
}

test "a promise that counts from a day just gone stays in this year" {
  detail = each("two weeks after 10 March", "within three weeks of 10 March")
  expect changes_of(["2026-01-10 lamp: March", "2026-03-15 lamp: {detail}"]) == [none, :narrowed]
}

test "a span that's done and still under way stays in this year" {
  expect changes_of(["2026-01-10 lamp: February", "2026-03-15 lamp: shipped March to April"])
    == [none, :delayed]
}

test "settling on one of two periods is no delay" {
  choice = each("June or May", "Q2 or May", "June or May 2026")
  expect changes_of(["2026-01-10 lamp: {choice}", "2026-02-10 lamp: June"]) == [none, :narrowed]
}

test "a spell with no date doesn't hide a delay" {
  expect changes_of([
    "2026-01-10 lamp: March",
    "2026-02-10 lamp: TBD",
    "2026-02-20 lamp: 6 weeks after tooling",
    "2026-03-10 tooling: May",
  ]) == [none, none, none, :delayed]
}

test "updates count by when they were published, and not by when they were entered" {
  lines = ["2026-02-10 lamp: May", "2026-01-10 lamp: Q2"]
  expect changes_of(lines) == [none, :narrowed]
  expect history_of(lines, on: "2026-02-10").timelines[0].entries.size == 2
  expect history_of(lines, on: "2026-02-09").timelines[0].entries.size == 1
  expect history_of(lines, on: "2026-01-09").things.is_empty()
}

fn expect_as_in_model(steps: [Step]) {
  history = replayed(steps)
  for id, thing in history.things {
    subject = Subject.from_name(thing.name) else panic("the steps name nothing else")
    span = history.schedule.forecasts[id].range.map(range => Span {
      first: range.first,
      last: if range.last is some(last) { last } else { model.endless },
    })

    expect span == model.expected(steps, subject)

    delays = history.timelines[id].entries.filter(entry => entry.is_delay())
    expect delays.map(entry => Int(entry.day)) == model.delays(steps, subject)
  }
}

test "the ranges and the delays match a simple model" (steps: List<Step>) {
  expect_as_in_model(steps)
}

test "the ranges and the delays match the model on a busy story" (seed: u64) {
  expect_as_in_model(stories.story(seed))
}

test "the ranges and the delays match the model for a parcel with an undated item" (
  steps: List<Step>,
  dates: Dates,
  undated_on: Published,
) {
  expect_as_in_model(stories.with_undated_lamp(steps, dates, undated_on))
}

test "narrowing one promise delays nothing that depends on it" (
  steps: List<Step>,
  subject: Subject,
) {
  // Detail can show that a parcel wasn't done after all, which does delay it.
  promises = steps.filter(step => step.act is not :done(_))
  detail = each("1 April", "May", "30 June")
  history = replayed(promises, "2026-01-20 {subject.name}: Q2\n2026-01-21 {subject.name}: {detail}")
  for timeline in history.timelines {
    expect not timeline.entries.any(entry => entry.day == day("2026-01-21") and entry.is_delay())
  }
}

// Each of these promises exactly the days from FIRST to LAST, as the thing's design is due on
// FIRST.
const narrowings: List<Text> = [
  "FIRST to LAST",
  "by LAST\n@ not before FIRST",
  "0-LENGTH days after design",
  "within LENGTH days of design",
]

// None of these asks for more time. Those that are dates are only put beside a date.
table Beside   | text: Str               | is_date: Bool {
  tbd          | "TBD"                   | false
  bare_after   | "after design"          | false
  unpromised   | "a month after testing" | false
  undated      | "after approval"        | false
  vague        | "2000 to 2100"          | true
  endless      | "not before 2000"       | true
  contradicted | "2000"                  | true
}

test "any promise inside the last range narrows it, whatever stands beside it" (
  seed: u64,
  subject: Subject,
  skipped: u8,
  length: u8,
  beside: List<Beside>,
) {
  steps = stories.story(seed)
  before = replayed(steps)
  id = before.things.find_where(thing => thing.name == subject.name) else return
  was = before.schedule.forecasts[id]
  had = before.timelines[id].last_range else return

  // Its items are only known to fit the last range if that was worked out from them as they are.
  has_range = was.range is not none or was.has_working_range
  if not before.things[id].items.is_empty() and (was.is_done or not has_range) { return }

  end = had.last else had.first + 300
  first = had.first + Int(skipped) % (end - had.first + 1)
  last = min(first + length, end)
  form = each(narrowings)
  said = "2026-01-20 {subject.name}:"
  var lines = "2026-01-20 design: FIRST\n2026-01-20 approval: TBD\n@ {form}\n"
  for other in beside {
    if not other.is_date or not form.contains("design") { lines.add("@ {other.text}\n") }
  }

  after = replayed(
    steps,
    lines
      .replace("@", said)
      .replace("FIRST", ranges.day_text(first))
      .replace("LAST", ranges.day_text(last))
      .replace("LENGTH", "{last - first}"),
  )
  now = after.timelines[id].entries.last()?.now() else panic("it has a date of its own")
  expect now.first >= first and (had.last is none or (now.last is some(day) and day <= end))
  expect after.timelines[id].delay_count() == before.timelines[id].delay_count()

  // Nor is anything else delayed, unless this gives it a date or shows that it wasn't done.
  if was.range is none or before.schedule.forecasts.any(forecast => forecast.is_done) { return }
  for other, timeline in before.timelines {
    expect after.timelines[other].delay_count() == timeline.delay_count()
  }
}

test "a promise that clashes with another doesn't bring back a vaguer one's deadline" {
  expect changes_of([
    "2026-01-10 lamp: Q2",
    "2026-02-10 lamp: {each("2026", "not before April")}",
    "2026-02-10 lamp: June",
    "2026-02-10 lamp: April",
  ]) == [none, :narrowed]
}
