import ./helpers { day, outlook_of }
import ./model { Published, Step }
import ./model_outlook { View }
import ./stories

fn to_come(lines: [Str], today: Str = "2026-06-15") -> List<Text> {
  helpers.section_of(outlook_of(lines, today), "Still to come")
}

test "nothing is expected before the outlook's day" {
  expect to_come(["a: 14 June", "b: 15 June", "c: June", "d: July", "e: not before March"]) == [
    "a 2026-06-15 LATE by 1 day",
    "b 2026-06-15",
    "c 2026-06-15 to 2026-06-30",
    "d 2026-07-01 to 2026-07-31",
    "e 2026-06-15 or later",
  ]
}

test "a thing is only at risk while it can still come by the report's deadline" {
  lamp = ["lamp: 5-20 days after tooling", "tooling: May"]
  expect to_come(lamp)[0] == "lamp 2026-06-20 to 2026-07-05 AT RISK by 15 days; held up by tooling"
  expect to_come(lamp, "2026-06-16")[0]
    == "lamp 2026-06-21 to 2026-07-06 LATE by 16 days; held up by tooling"
}

test "what has left isn't listed, and keeps its range for whatever waits for it" {
  shipped = ["box: contains lamp", "lamp: January", "box: done"]
  expect to_come(shipped) == ["none"]
  expect to_come(shipped + ["refund: six months after lamp"]) == ["refund 2026-07-01 to 2026-07-31"]
}

test "an outlook range past the year 9999 is refused" {
  lamp = ["tooling: March", "lamp: 1-30 days after tooling"]
  expect to_come(lamp, "9999-12-01")[1].starts_with("lamp 9999-12-02 to 9999-12-31 ")
  expect to_come(lamp, "9999-12-02") fails forecasts.TooLate { name: "lamp" }

  // What has shipped keeps its range, so that can't be what passes it.
  shipped = lamp[..] + ["box: contains lamp", "2026-05-01 box: done"]
  expect not outlook_of(shipped, "9999-12-02").contains("lamp")
}

test "an undated thing isn't before its own dates, or what it waits for" {
  box = ["box: contains a, b", "b: TBD"]
  expect to_come(box + [each("box: August", "a: August")])[0].ends_with("not before 2026-08-01")
  expect to_come(box + ["box: a week after b"])[0].ends_with("not before 2026-06-22")
  expect not to_come(box + [each("box: March", "a: June")])[0].contains("not before")
}

test "a soonest day doesn't count a milestone that the report passes over" {
  box = ["box: contains a", "a: TBD", "box: six weeks after artwork"]
  expect to_come(box)[0].ends_with("not before 2026-07-27")
  expect to_come(box + ["box: July"])[0].ends_with("not before 2026-07-01")
}

test "a last range plays no part in a soonest day" {
  lines = ["box: contains a", "box: March", "a: December", "2026-02-01 a: TBD"]
  expect not outlook_of(lines, "2026-06-15").contains("not before")
}

test "a soonest day past the year 9999 is refused, but no deadline is worked out for it" {
  lamp = ["lamp: 1-90 days after tooling", "lamp: contains a", "a: TBD"]
  lines = lamp[..] + [each("tooling: March", "tooling: TBD", "tooling: after tooling")]
  expect to_come(lines, "9999-12-30")[0].ends_with("not before 9999-12-31")
  expect to_come(lines, "9999-12-31") fails forecasts.TooLate { name: "lamp" }
}

test "only what takes a thing past its deadline holds it up, once, and items come first" {
  box = ["box: June", "box: after c", "box: after a", "box: contains b, a, d", "d: 30 June"]
  late = ["a: a month after e", "b: a month after e", "c: a month after e", "e: April"]
  expect to_come(box[..] + late, "2026-05-30")[0] == "box 2026-06-30"
  expect to_come(box[..] + late, "2026-06-01")[0]
    == "box 2026-07-01 LATE by 1 day; held up by b, a, c"
}

test "with no deadline, a thing is held up by whatever is late, at risk, undated or held up" {
  trouble = each(
    ["a: May", "b: May"],
    ["a: within a month of b", "b: May"],
    ["a: TBD", "b: May"],
    ["a: after b", "b: May"],
  )
  expect to_come(["lamp: after a"][..] + trouble)[0].ends_with("held up by a")
  expect to_come(["lamp: after a", each("a: June", "a: done", "a: not before May")])
    .all(line => not line.contains("held up"))
}

const campaign = """
  2026-01-10 box: contains game, minis, playmat
  2026-01-10 box: September
  2026-01-10 tooling: March
  2026-01-10 minis: 6-8 weeks after tooling
  2026-01-10 proofs: April
  2026-01-10 game: 2-3 months after proofs
  2026-01-10 playmat: Q2
  2026-02-20 freight: 5-7 weeks after box
  2026-05-02 proofs: done 28 April
  2026-06-01 playmat: done
  2026-06-01 tooling: mid June
  2026-09-01 freight: a month after box

  """

test "an overdue milestone makes its whole chain late, and is chased first" {
  expect outlook_of([campaign], "2026-09-20") == """
    As of 2026-09-20, if nothing slips further

    Still to come
      box      2026-11-01 to 2026-11-15  LATE by 46 days; held up by minis
      game     2026-09-20                LATE by 54 days
      minis    2026-11-01 to 2026-11-15  LATE by 92 days; held up by tooling
      tooling  2026-09-20                LATE by 92 days
      freight  2026-12-01 to 2026-12-15  LATE by 45 days; held up by box

    Chase
      tooling: overdue by 92 days; holds up box, minis, freight
      game: overdue by 54 days

    """
}

test "a past day's outlook ignores later lines, even one that can't be read" {
  file = "{campaign}2026-08-11 tooling: done 1 July\n2026-08-12 box: whenever\n"
  expect outlook_of([file], "2026-08-10") == """
    As of 2026-08-10, if nothing slips further

    Still to come
      box      2026-09-21 to 2026-10-05  AT RISK by 5 days; held up by minis
      game     2026-08-10                LATE by 13 days
      minis    2026-09-21 to 2026-10-05  LATE by 51 days; held up by tooling
      tooling  2026-08-10                LATE by 51 days
      freight  2026-10-26 to 2026-11-23  AT RISK by 5 days; held up by box

    Chase
      tooling: overdue by 51 days; holds up box, minis, freight
      game: overdue by 13 days

    """
}

test "on a deadline's own day, nothing is late yet" {
  expect outlook_of([campaign], "2026-06-20") == """
    As of 2026-06-20, if nothing slips further

    Still to come
      box      2026-09-01 to 2026-09-30
      game     2026-06-28 to 2026-07-28
      minis    2026-08-01 to 2026-08-15
      tooling  2026-06-20
      freight  2026-10-06 to 2026-11-18

    Chase
      none

    """
}

test "what has no date is chased, unless it's had no promise and holds nothing up" {
  file = """
    2026-01-10 box: contains lamp, shade, sticker
    2026-01-10 box: May
    2026-01-10 lamp: six weeks after tooling
    2026-01-10 tooling: March
    2026-01-10 shade: December
    2026-02-01 shade: TBD
    2026-02-01 freight: two weeks after box
    2026-02-01 stand: after tooling
    2026-02-01 poster: 10 days after artwork
    """
  expect outlook_of([file], "2026-06-15") == """
    As of 2026-06-15, if nothing slips further

    Still to come
      box      no date              held up by lamp, shade; not before 2026-07-27
      lamp     2026-07-27           LATE by 76 days; held up by tooling
      shade    no date
      sticker  no date
      tooling  2026-06-15           LATE by 76 days
      freight  no date              held up by box; not before 2026-08-10
      stand    2026-06-15 or later  held up by tooling
      poster   no date              held up by artwork; not before 2026-06-25
      artwork  no date

    Chase
      tooling: overdue by 76 days; holds up box, lamp, freight, stand
      shade: no date; holds up box, freight
      artwork: no date; holds up poster

    """
}

test "what has shipped holds nothing up, with a date or without" {
  file = """
    2026-01-10 wave 1: contains lamp, shade
    2026-01-10 lamp: April
    2026-01-10 shade: TBD
    2026-01-10 refund: 2-3 months after lamp
    2026-01-10 spare: three months after shade
    2026-01-10 manual: two weeks after wave 1
    2026-01-10 pin: July
    2026-01-10 pin: after manual
    2026-05-10 wave 1: done
    """
  expect outlook_of([file], "2026-06-15") == """
    As of 2026-06-15, if nothing slips further

    Still to come
      refund  2026-06-15 to 2026-07-31
      spare   no date
      manual  2026-06-15                LATE by 22 days
      pin     2026-07-01 to 2026-07-31

    Chase
      spare: no date
      manual: overdue by 22 days

    """
}

test "a circle's members are chased, and ties keep the report's order" {
  file = """
    2026-01-10 box: contains lamp, bulb
    2026-01-10 lamp: a week after box
    2026-01-10 bulb: August
    2026-01-10 freight: two weeks after box
    2026-01-10 bag: contains pin, patch
    2026-01-10 bag: March
    2026-01-10 pin: February
    2026-01-10 patch: 14 June
    """
  expect outlook_of([file], "2026-06-15") == """
    As of 2026-06-15, if nothing slips further

    Still to come
      box      no date                   in a circle
      lamp     no date                   in a circle
      bulb     2026-08-01 to 2026-08-31
      freight  no date                   held up by box; not before 2026-06-29
      bag      2026-06-15                LATE by 1 day; held up by pin, patch
      pin      2026-06-15                LATE by 107 days
      patch    2026-06-15                LATE by 1 day

    Chase
      box: no date; holds up freight
      pin: overdue by 107 days; holds up bag
      patch: overdue by 1 day; holds up bag
      lamp: no date

    """
}

test "a past day's outlook is the one that she'd have got then" (seed: u64, past: Published) {
  steps = stories.story(seed)
  expect outlook_of([model.file_of(steps)], "2026-01-{past}")
    == outlook_of([model.file_of(model.known_on(past, steps))], "2026-01-{past}")
}

fn expect_as_in_model(steps: [Step], days_later: u8) {
  if steps.is_empty() { return }
  view = View { steps, today: day("2026-01-14") + days_later }
  text = outlook_of([model.file_of(steps)], ranges.day_text(view.today))
  expect helpers.section_of(text, "Still to come") == view.still_to_come()
  expect helpers.section_of(text, "Chase") == view.chase()
}

test "the outlook matches the model" (steps: List<Step>, days_later: u8) {
  expect_as_in_model(steps, days_later)
}

test "the outlook matches the model on each day of a busy story" (seed: u64, days_later: u8) {
  for last in 10..=14 {
    expect_as_in_model(model.known_on(last, stories.story(seed)), days_later)
  }
}
