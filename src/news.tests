import ./helpers { report_of }
import ./model { Dates, Published, Step }
import ./model_news { Looks }
import ./model_report
import ./ranges { Day, day_text }
import ./stories

const campaign = """
  2026-01-10 box: contains game, minis, playmat
  2026-01-10 box: September
  2026-01-10 game: Q3
  2026-01-10 tooling: March
  2026-01-10 minis: 6-8 weeks after tooling
  2026-01-10 playmat: Q2
  2026-01-10 artbook: December
  2026-03-20 tooling: May
  2026-05-01 game: August
  2026-05-20 tooling: mid June
  2026-06-01 playmat: done 28 May
  2026-06-01 artbook: December
  2026-07-01 game: October
  """

test "only what has moved is listed, with its new lines under its usual heading" {
  expect report_of([campaign], "2026-06-15", since: "2026-05-01") == """
    As of 2026-06-15, since 2026-05-01

    Deliveries
      minis    2026-07-23 to 2026-08-15  waits for tooling; ships in box
      playmat  2026-05-28                done
      tooling  2026-06-11 to 2026-06-20

    History
      minis: 2 delays, 81 days later than first promised
        2026-05-20  2026-07-23 to 2026-08-15  SLIPPED by 20 days  because of tooling
      playmat: no delays
        2026-06-01  2026-05-28  done, narrowed  "done 28 May"
      tooling: 2 delays, 81 days later than first promised
        2026-05-20  2026-06-11 to 2026-06-20  DELAYED by 20 days  "mid June"

    Contradictions
      none

    """
}

test "falling overdue is news, though it adds nothing to the history" {
  expect report_of([campaign], "2026-06-25", since: "2026-06-15") == """
    As of 2026-06-25, since 2026-06-15

    Deliveries
      tooling  2026-06-11 to 2026-06-20  overdue by 5 days

    History
      none

    Contradictions
      none

    """
}

test "more days overdue are no news" {
  expect report_of([campaign], "2026-07-05", since: "2026-06-25") == """
    As of 2026-07-05, since 2026-06-25

    Deliveries
      box   2026-10-01 to 2026-10-31  held up by game
      game  2026-10-01 to 2026-10-31  ships in box

    History
      box: 1 delay, 31 days later than first promised
        2026-07-01  2026-10-01 to 2026-10-31  DELAYED by 31 days  because of game
      game: 1 delay, 31 days later than first promised
        2026-07-01  2026-10-01 to 2026-10-31  DELAYED by 61 days  "October"

    Contradictions
      box: "September" (said 2026-01-10) means 2026-09-01 to 2026-09-30,
        but its item game is expected 2026-10-01 to 2026-10-31

    """
}

test "a new mark, a lost date and a new thing are all news" {
  file = """
    2026-01-10 wave 1: contains pin, patch
    2026-01-10 pin: April
    2026-01-10 patch: May
    2026-01-10 lamp: July
    2026-01-10 manual: 12 May
    2026-05-12 manual: done
    2026-05-20 wave 1: shipped
    2026-06-01 lamp: TBD
    2026-06-01 poster: 10 days after artwork
    """
  expect report_of([file], "2026-06-15", since: "2026-04-30") == """
    As of 2026-06-15, since 2026-04-30

    Deliveries
      wave 1   2026-05-20                done
      pin      2026-04-01 to 2026-04-30  shipped in wave 1
      patch    2026-05-01 to 2026-05-31  shipped in wave 1
      lamp     no date
      manual   2026-05-12                done
      poster   no date                   waits for artwork
      artwork  no date                   nothing promised yet

    History
      wave 1: no delays
        2026-05-20  2026-05-20  done, narrowed  "shipped"
      lamp: no delays
        2026-06-01  no date  undated  "TBD"
      manual: no delays
        2026-05-12  2026-05-12  done, unchanged  "done"
      poster: no delays
        2026-06-01  no date  undated  "10 days after artwork"

    Contradictions
      none

    """
}

test "nothing is new since the report's own day, but contradictions are still listed" {
  file = """
    2026-01-10 box: contains lamp
    2026-01-10 box: March
    2026-02-01 lamp: May
    """
  expect report_of([file], "2026-02-01", since: "2026-02-01") == """
    As of 2026-02-01, since 2026-02-01

    Deliveries
      none

    History
      none

    Contradictions
      box: "March" (said 2026-01-10) means 2026-03-01 to 2026-03-31,
        but its item lamp is expected 2026-05-01 to 2026-05-31

    """
}

test "everything is new since a day before the first update" {
  file = "2026-01-10 lamp: March\n2026-03-02 lamp: Q2\n"
  expect report_of([file], "2026-04-10", since: "2025-12-31") == """
    As of 2026-04-10, since 2025-12-31

    Deliveries
      lamp  2026-04-01 to 2026-06-30

    History
      lamp: 1 delay, 91 days later than first promised
        2026-01-10  2026-03-01 to 2026-03-31  first date          "March"
        2026-03-02  2026-04-01 to 2026-06-30  DELAYED by 91 days  "Q2"

    Contradictions
      none

    """
}

// Returns the deliveries that are new on 1 April, for a backer who last looked on 1 February.
fn new_deliveries(lines: [Str]) -> List<Text> {
  helpers.section_of(report_of(lines, "2026-04-01", since: "2026-02-01"), "Deliveries")
}

test "a move that was undone is no news" {
  between = each("2026-02-10 a: July", "2026-02-10 a: April", "2026-02-10 a: TBD")
  expect new_deliveries(["2026-01-10 a: May", between, "2026-03-01 a: May"]) == ["none"]
}

test "a note that isn't a mark makes no difference, and nor does which parcel it shipped in" {
  expect new_deliveries(["2026-01-10 a: May", "2026-01-10 a: after b", "2026-01-10 b: March"])
    == ["b 2026-03-01 to 2026-03-31 overdue by 1 day"]
  expect new_deliveries([
    "2026-01-10 box: contains a",
    "2026-01-20 box: shipped",
    "2026-03-01 bag: contains a",
    "2026-03-01 bag: shipped",
  ]) == ["bag 2026-03-01 done"]
}

test "one mark in place of another is news, at any depth, and so is losing one" {
  packed = ["2026-01-10 box: contains bag", "2026-01-10 bag: contains a", "2026-01-10 a: 20 Jan"]
  expect new_deliveries(packed + ["2026-03-01 box: shipped"])
    == ["box 2026-03-01 done", "bag 2026-01-20 shipped in box", "a 2026-01-20 shipped in bag"]
  expect new_deliveries(packed + ["2026-01-25 box: shipped", "2026-03-01 a: done 20 Jan"])
    == ["a 2026-01-20 done"]
  expect new_deliveries([
    "2026-01-10 box: contains a",
    "2026-01-20 box: shipped",
    "2026-03-01 box: contains nothing",
  ]) == ["a no date nothing promised yet"]
}

test "a thing is compared with itself, in whatever order the file has its lines" {
  expect new_deliveries(["2026-03-01 a: May", "2026-01-10 b: May"])
    == ["a 2026-05-01 to 2026-05-31"]
}

const undated_box: List<Str> = [
  "2026-01-10 box: contains lamp",
  "2026-01-10 box: May",
  "2026-01-10 lamp: TBD",
]

test "an undated item doesn't hide its parcel's delay from --since" {
  expect report_of(undated_box + ["2026-03-02 box: June"], "2026-04-01", since: "2026-02-01") == """
    As of 2026-04-01, since 2026-02-01

    Deliveries
      box  no date  held up by lamp

    History
      box: 1 delay, 30 days later than first promised
        2026-03-02  no date  DELAYED by 30 days  "June"

    Contradictions
      none

    """
}

test "an undated milestone doesn't hide a delay from --since, even one from something else" {
  expect new_deliveries([
    "2026-01-10 a: a week after b",
    "2026-01-10 a: after c",
    "2026-01-10 b: May",
    "2026-01-10 c: TBD",
    "2026-03-01 b: June",
  ]) == ["a no date waits for b; waits for c", "b 2026-06-01 to 2026-06-30"]
}

test "of two undated parcels, only the one that was delayed is news" {
  lines: List<Str> = [
    "2026-01-10 box: contains lamp",
    "2026-01-10 box: May",
    "2026-01-10 bag: contains lamp",
    "2026-01-10 bag: May",
    "2026-01-10 lamp: TBD",
    "2026-01-10 pin: May",
    "2026-02-10 pin: July",
    "2026-03-02 pin: May",
    "2026-03-02 box: June",
    "2026-03-02 bag: late May",
  ]
  expect report_of(lines, "2026-04-01", since: "2026-02-01") == """
    As of 2026-04-01, since 2026-02-01

    Deliveries
      box  no date  held up by lamp

    History
      box: 1 delay, 30 days later than first promised
        2026-03-02  no date  DELAYED by 30 days  "June"

    Contradictions
      none

    """
}

test "a thing with no date on both days is no news, unless a delay left it a new working range" {
  later = each<List<Str>>(
    ["2026-03-01 box: late May"],
    ["2026-03-01 box: April"],
    ["2026-03-01 box: TBD"],
    ["2026-02-01 box: June", "2026-03-01 box: late June"],
    ["2026-02-10 box: June", "2026-03-01 box: May"],
    ["2026-01-20 box: TBD", "2026-02-10 box: June", "2026-03-01 box: TBD"],
  )
  expect new_deliveries(undated_box + later) == ["none"]
}

// Returns the report without --since, and then with it.
fn reports_of(looks: Looks) -> (Text, Text) {
  file = model.file_of(looks.steps)
  today = day_text(Day(model_news.day_number(looks.today)))
  since = day_text(Day(model_news.day_number(looks.since)))
  (report_of([file], today), report_of([file], today, since))
}

// Returns the lines after the first, with one space between their columns, apart from any "none".
fn lines_of(text: Str) -> List<Text> {
  text.lines()[1..].map(line => line.words().list().join(" ")).filter(line => line != "none")
}

fn expect_only_lines_of(full: Str, short: Str) {
  lines = lines_of(full)
  var next = 0
  for line in lines_of(short) {
    next += 1 + (lines[next..].find(line) else panic("the full report has no later line {line}"))
  }
}

fn expect_as_in_model(looks: Looks) {
  if model.known_on(looks.today, looks.steps).is_empty() { return }
  (full, short) = reports_of(looks)
  expect helpers.section_of(short, "Deliveries") == looks.deliveries()
  expect helpers.section_of(short, "History") == looks.histories()
  expect helpers.section_of(short, "Contradictions") == helpers.section_of(full, "Contradictions")
  expect_only_lines_of(full, short)
}

test "what's new matches the model, and has only lines of the full report" (
  steps: List<Step>,
  since: u8,
  days_later: u8,
) {
  expect_as_in_model(Looks { steps, since, today: Int(since) + days_later })
}

test "what's new matches the model between any two days of a busy story" (
  seed: u64,
  first: Published,
  last: Published,
) {
  steps = stories.story(seed)
  expect_as_in_model(Looks { steps, since: min(first, last), today: max(first, last) })
  expect_as_in_model(Looks { steps, since: first - 1, today: 32 })
}

test "a deadline that's later than when she last looked is always shown as a delay" (
  seed: u64,
  dates: Dates,
  undated_on: Published,
  since: Published,
) {
  steps = stories.with_undated_lamp(stories.story(seed), dates, undated_on)
  looks = Looks { steps, since, today: 14 }
  expect_as_in_model(looks)

  history = helpers.section_of(reports_of(looks).1, "History")
  for subject in model.Subject.all {
    then = model.compared(model.known_on(since, steps), subject) else continue
    now = model.compared(steps, subject) else continue
    if now.last <= then.last { continue }
    heading = history.find(model_report.heading(steps, subject)) else panic("it's left out")
    lines = history[heading + 1..].split_where(line => not line.starts_with("2026-"))[0]
    expect lines.any(line => line.contains("DELAYED") or line.contains("SLIPPED"))
  }
}
