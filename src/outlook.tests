import ./helpers { day }
import ./model { Published, Step }
import ./model_outlook { View }
import ./report
import ./updates

fn outlook_of(file: Str, today: Str) -> Text {
  report.outlook_on(day(today), updates.read_all(file))
}

// These take promises that were all published on 10 January 2026.
fn to_come(promises: [Str], today: Str = "2026-06-15") -> List<Text> {
  helpers.section_of(outlook_of(file_of(promises), today), "Still to come")
}

fn file_of(promises: [Str]) -> Text { promises.map(promise => "2026-01-10 {promise}\n").join("") }

test "nothing is expected before the outlook's day" {
  expect to_come(["a: 14 June", "b: 15 June", "c: June", "d: July", "e: not before March"]) == [
    "a 2026-06-15 LATE by 1 day",
    "b 2026-06-15",
    "c 2026-06-15 to 2026-06-30",
    "d 2026-07-01 to 2026-07-31",
    "e 2026-06-15 or later",
  ]
}

test "a thing is only at risk while it can still come by the report's deadline" {
  lamp = ["lamp: 5-20 days after tooling", "tooling: May"]
  expect to_come(lamp)[0] == "lamp 2026-06-20 to 2026-07-05 AT RISK by 15 days; held up by tooling"
  expect to_come(lamp, "2026-06-16")[0]
    == "lamp 2026-06-21 to 2026-07-06 LATE by 16 days; held up by tooling"
}

test "what has left isn't listed, and keeps its range for whatever waits for it" {
  shipped = ["box: contains lamp", "lamp: January", "box: done"]
  expect to_come(shipped) == ["none"]
  expect to_come(shipped + ["refund: six months after lamp"]) == ["refund 2026-07-01 to 2026-07-31"]
}

test "an outlook range past the year 9999 is refused" {
  lamp = ["tooling: March", "lamp: 1-30 days after tooling"]
  expect to_come(lamp, "9999-12-01")[1].starts_with("lamp 9999-12-02 to 9999-12-31 ")
  expect to_come(lamp, "9999-12-02") fails forecasts.TooLate { name: "lamp" }

  // What has shipped keeps its range, so that can't be what passes it.
  shipped = file_of(lamp + ["box: contains lamp"]) + "2026-05-01 box: done"
  expect not outlook_of(shipped, "9999-12-02").contains("lamp")
}

test "an undated thing isn't before its own dates, or what it waits for" {
  box = ["box: contains a, b", "b: TBD"]
  expect to_come(box + [each("box: August", "a: August")])[0].ends_with("not before 2026-08-01")
  expect to_come(box + ["box: a week after b"])[0].ends_with("not before 2026-06-22")
  expect not to_come(box + [each("box: March", "a: June")])[0].contains("not before")
}

test "a soonest day doesn't count a milestone that the report passes over" {
  box = ["box: contains a", "a: TBD", "box: six weeks after artwork"]
  expect to_come(box)[0].ends_with("not before 2026-07-27")
  expect to_come(box + ["box: July"])[0].ends_with("not before 2026-07-01")
}

test "a last range plays no part in a soonest day" {
  file = file_of(["box: contains a", "box: March", "a: December"]) + "2026-02-01 a: TBD"
  expect not outlook_of(file, "2026-06-15").contains("not before")
}

test "a soonest day past the year 9999 is refused, but no deadline is worked out for it" {
  lamp = ["lamp: 1-90 days after tooling", "lamp: contains a", "a: TBD"]
  lines = lamp[..] + [each("tooling: March", "tooling: TBD", "tooling: after tooling")]
  expect to_come(lines, "9999-12-30")[0].ends_with("not before 9999-12-31")
  expect to_come(lines, "9999-12-31") fails forecasts.TooLate { name: "lamp" }
}

test "only what takes a thing past its deadline holds it up, once, and items come first" {
  box = ["box: June", "box: after c", "box: after a", "box: contains b, a, d", "d: 30 June"]
  late = ["a: a month after e", "b: a month after e", "c: a month after e", "e: April"]
  expect to_come(box[..] + late, "2026-05-30")[0] == "box 2026-06-30"
  expect to_come(box[..] + late, "2026-06-01")[0]
    == "box 2026-07-01 LATE by 1 day; held up by b, a, c"
}

test "with no deadline, a thing is held up by whatever is late, at risk, undated or held up" {
  trouble = each(
    ["a: May", "b: May"],
    ["a: within a month of b", "b: May"],
    ["a: TBD", "b: May"],
    ["a: after b", "b: May"],
  )
  expect to_come(["lamp: after a"][..] + trouble)[0].ends_with("held up by a")
  expect to_come(["lamp: after a", each("a: June", "a: done", "a: not before May")])
    .all(line => not line.contains("held up"))
}

test "a past day's outlook is the one that she'd have got then" (seed: u64, past: Published) {
  steps = model.story(seed)
  expect outlook_of(steps.map(model.line_of).join(""), "2026-01-{past}")
    == outlook_of(model.known_on(past, steps).map(model.line_of).join(""), "2026-01-{past}")
}

fn expect_as_in_model(steps: [Step], days_later: u8) {
  if steps.is_empty() { return }
  view = View { steps, today: day("2026-01-14") + days_later }
  text = outlook_of(steps.map(model.line_of).join(""), ranges.day_text(view.today))
  expect helpers.section_of(text, "Still to come") == view.still_to_come()
}

test "the outlook matches the model" (steps: List<Step>, days_later: u8) {
  expect_as_in_model(steps, days_later)
}

test "it matches it on each day of a busy story" (seed: u64, days_later: u8) {
  for last in 10..=14 {
    expect_as_in_model(model.known_on(last, model.story(seed)), days_later)
  }
}
