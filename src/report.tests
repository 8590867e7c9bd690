import ./helpers { day, report_of }
import ./model { Published, Step }
import ./model_report
import ./stories
import ./forecasts

test "each kind of change has its own words" {
  promises = ["March", "Q1", "February", "Q1", "Q1", "TBD", "not before May"]
  lines = List.filled_by(promises.size, at => "2026-01-1{at} a: {promises[at]}")
  expect report_of(lines.map(line => line[..])).contains("""
    History
      a: 2 delays
        2026-01-10  2026-03-01 to 2026-03-31  first date                 "March"
        2026-01-11  2026-01-01 to 2026-03-31  widened                    "Q1"
        2026-01-12  2026-02-01 to 2026-02-28  narrowed                   "February"
        2026-01-13  2026-01-01 to 2026-03-31  SLIPPED by 31 days         "Q1"
        2026-01-14  2026-01-01 to 2026-03-31  unchanged                  "Q1"
        2026-01-15  no date                   undated                    "TBD"
        2026-01-16  2026-05-01 or later       DELAYED, with no deadline  "not before May"
    """)
}

test "a history has each change by its day, under the name that was published first" {
  lines: List<Str> = [
    "2026-03-01 lamp: not before March",
    "2026-01-10 Lamp: June",
    "2026-01-20 the lamp: Q2",
    "2026-02-01 lamp: March to April",
    "2026-02-10 lamp: late April to May",
    "2026-03-10 lamp: July",
    "2026-03-16 lamp: December",
  ]
  expect report_of(lines, "2026-03-15") == """
    As of 2026-03-15

    Deliveries
      Lamp  2026-07-01 to 2026-07-31

    History
      Lamp: 2 delays, 31 days later than first promised
        2026-01-10  2026-06-01 to 2026-06-30  first date                 "June"
        2026-01-20  2026-04-01 to 2026-06-30  widened                    "Q2"
        2026-02-01  2026-03-01 to 2026-04-30  earlier                    "March to April"
        2026-02-10  2026-04-21 to 2026-05-31  SLIPPED by 31 days         "late April to May"
        2026-03-01  2026-03-01 or later       SLIPPED, with no deadline  "not before March"
        2026-03-10  2026-07-01 to 2026-07-31  narrowed                   "July"

    Contradictions
      none

    """
}

test "contradictions quote both sides, and name circles" {
  expect report_of([
    "2026-01-10 a: after b",
    "2026-01-10 b: June",
    "2026-01-11 a: 1 May",
    "2026-01-11 c: contains d",
    "2026-01-11 d: after c",
  ])
    .ends_with("""
      Contradictions
        a: "1 May" (said 2026-01-11) means 2026-05-01,
          but "after b" (said 2026-01-10) puts it after b, so 2026-06-01 or later
        c, d: these wait for each other

      """)
}

test "a report lists clashing dates, a date before an old milestone, a reopening and circles" {
  lines: List<Str> = [
    "2026-01-10 pin: April",
    "2026-01-10 pin: June",
    "2026-01-10 pin: 2026",
    "2026-01-10 lamp: six weeks after tooling",
    "2026-01-10 tooling: June",
    "2026-02-01 lamp: May",
    "2026-02-01 manual: done",
    "2026-03-01 manual: April",
    "2026-03-01 box: contains shade",
    "2026-03-01 shade: after box",
    "2026-03-01 bulb: after bulb",
  ]
  expect report_of(lines, "2026-03-15") == """
    As of 2026-03-15

    Deliveries
      pin      2026-06-01 to 2026-06-30
      lamp     2026-05-01 to 2026-05-31
      tooling  2026-06-01 to 2026-06-30
      manual   2026-04-01 to 2026-04-30
      box      no date                   held up by shade
      shade    no date                   waits for box; ships in box
      bulb     no date                   waits for bulb

    History
      pin: no delays
        2026-01-10  2026-06-01 to 2026-06-30  first date  "April"; "June"; "2026"
      lamp: no delays
        2026-01-10  2026-07-13 to 2026-08-11  first date  "six weeks after tooling"
        2026-02-01  2026-05-01 to 2026-05-31  earlier     "May"
      tooling: no delays
        2026-01-10  2026-06-01 to 2026-06-30  first date  "June"
      manual: 1 delay, 88 days later than first promised
        2026-02-01  2026-02-01                done, first date    "done"
        2026-03-01  2026-04-01 to 2026-04-30  DELAYED by 88 days  "April"
      box: no delays
        2026-03-01  no date  undated  "contains shade"
      shade: no delays
        2026-03-01  no date  undated  "after box"
      bulb: no delays
        2026-03-01  no date  undated  "after bulb"

    Contradictions
      pin: "April" (said 2026-01-10) means 2026-04-01 to 2026-04-30,
        but "June" (said 2026-01-10) means 2026-06-01 to 2026-06-30
      lamp: "May" (said 2026-02-01) means 2026-05-01 to 2026-05-31,
        but "six weeks after tooling" (said 2026-01-10) puts it after tooling, so 2026-06-01 or later
      manual: "done" (said 2026-02-01) means 2026-02-01,
        but "April" (said 2026-03-01) means 2026-04-01 to 2026-04-30
      box, shade: these wait for each other
      bulb: it waits for itself

    """
}

test "a circle hides no other contradiction, and no cause" {
  report = report_of([
    "2026-01-10 box: contains lamp, shade",
    "2026-01-10 box: March",
    "2026-01-10 lamp: July",
    "2026-01-10 shade: March",
    "2026-01-20 shade: after box",
  ])
  expect report.contains("but its item lamp is expected 2026-07-01 to 2026-07-31\n")
  expect report.contains("undated     follows shade\n")
}

test "a past day's report is the one that she'd have got then" (
  steps: List<Step>,
  past: Published,
) {
  then = steps.filter(step => step.day <= past)
  expect report_of([model.file_of(steps)], "2026-01-{past}")
    == report_of([model.file_of(then)], "2026-01-{past}")
}

test "a later update that leads past the year 9999 doesn't stop a past day's report" {
  then = "2026-01-10 a: May\n2026-01-10 b: 1 day after a"
  lines = [then, "2026-01-11 a: 9999"]
  expect report_of(lines, "2026-01-10") == report_of([then], "2026-01-10")
  expect report_of(lines, "2026-01-11") fails forecasts.TooLate { name: "b" }
}

test "a parcel waits for each item in its list, and they for their milestones" {
  lines: List<Str> = [
    "2026-01-10 box: contains lamp and shade, and salt & pepper",
    "2026-01-10 box: March",
    "2026-01-10 lamp: six weeks after tooling finishes",
    "2026-01-10 shade: two weeks after the tooling has been completed",
    "2026-01-10 salt & pepper: a month after the lamp ships",
    "2026-01-10 tooling: March",
  ]
  expect report_of(lines, "2026-02-15") == """
    As of 2026-02-15

    Deliveries
      box            2026-05-12 to 2026-06-12  held up by salt & pepper
      lamp           2026-04-12 to 2026-05-12  waits for tooling; ships in box
      shade          2026-03-15 to 2026-04-14  waits for tooling; ships in box
      salt & pepper  2026-05-12 to 2026-06-12  waits for lamp; ships in box
      tooling        2026-03-01 to 2026-03-31

    History
      box: no delays
        2026-01-10  2026-05-12 to 2026-06-12  first date  "contains lamp and shade, and salt & pepper"; "March"
      lamp: no delays
        2026-01-10  2026-04-12 to 2026-05-12  first date  "six weeks after tooling finishes"
      shade: no delays
        2026-01-10  2026-03-15 to 2026-04-14  first date  "two weeks after the tooling has been completed"
      salt & pepper: no delays
        2026-01-10  2026-05-12 to 2026-06-12  first date  "a month after the lamp ships"
      tooling: no delays
        2026-01-10  2026-03-01 to 2026-03-31  first date  "March"

    Contradictions
      box: "March" (said 2026-01-10) means 2026-03-01 to 2026-03-31,
        but its item lamp is expected 2026-04-12 to 2026-05-12
      box: "March" (said 2026-01-10) means 2026-03-01 to 2026-03-31,
        but its item salt & pepper is expected 2026-05-12 to 2026-06-12

    """
}

fn section_of(steps: [Step], title: Str, today: Str = "2026-02-01") -> List<Text> {
  helpers.section_of(report_of([model.file_of(steps)], today), title)
}

// A failing list is shrunk to a small example, and a story reaches more of the rules.
fn samples(steps: [Step], seed: u64) -> List<List<Step>> {
  [copy steps, stories.story(seed)].filter(sample => not sample.is_empty())
}

test "the contradictions match the model" (steps: List<Step>, seed: u64) {
  for sample in samples(steps, seed) {
    expect section_of(sample, "Contradictions") == model_report.contradictions(sample)
  }
}

test "the deliveries, and what holds them up, match the model" (
  steps: List<Step>,
  seed: u64,
  is_deadline: Bool,
) {
  today = if is_deadline { "2026-01-31" } else { "2026-02-01" }
  for sample in samples(steps, seed) {
    expect section_of(sample, "Deliveries", today) == model_report.deliveries(sample, day(today))
  }
}

test "the deliveries match the model once the box has shipped" (seed: u64) {
  // Dates in January are those that let the report of it be believed.
  steps = stories.story(seed).filter(step => step.day < 14).map(step => {
    if step.act is :due(_) | :due_in(_) { Step { ..step, act: :due(:january) } } else { step }
  }) + [Step { day: 14, subject: :box, act: :done(:today) }]

  expect section_of(steps, "Deliveries") == model_report.deliveries(steps, day("2026-02-01"))
}

test "the history, and the causes that it names, match the model" (steps: List<Step>, seed: u64) {
  for sample in samples(steps, seed) {
    expect section_of(sample, "History") == model_report.histories(sample)
  }
}
