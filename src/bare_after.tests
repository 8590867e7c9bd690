// What a promise such as "after tooling" means beside a date or a length of time.

import ./helpers { expect_same_ranges, replayed, report_of }
import ./model { Dates, Step, Subject }

test "a bare \"after\" beside a date is added detail" {
  lines: List<Str> = [
    "2026-01-10 lamp: Q2",
    "2026-01-10 tooling: March",
    "2026-02-10 lamp: May",
    "2026-02-10 lamp: after tooling is finished",
  ]
  expect report_of(lines, "2026-07-15") == """
    As of 2026-07-15

    Deliveries
      lamp     2026-05-01 to 2026-05-31  overdue by 45 days; waits for tooling, which is overdue
      tooling  2026-03-01 to 2026-03-31  overdue by 106 days

    History
      lamp: no delays
        2026-01-10  2026-04-01 to 2026-06-30  first date  "Q2"
        2026-02-10  2026-05-01 to 2026-05-31  narrowed    "May"; "after tooling is finished"
      tooling: no delays
        2026-01-10  2026-03-01 to 2026-03-31  first date  "March"

    Contradictions
      none

    """
}

test "a milestone is only blamed once its own range goes past the deadline" {
  lines: List<Str> = [
    "2026-01-10 lamp: May",
    "2026-01-10 lamp: after tooling",
    "2026-01-10 tooling: March",
    "2026-02-10 tooling: April",
    "2026-03-10 tooling: Q2",
    "2026-04-10 tooling: July",
  ]
  expect report_of(lines, "2026-04-15") == """
    As of 2026-04-15

    Deliveries
      lamp     2026-07-01 to 2026-07-31  waits for tooling
      tooling  2026-07-01 to 2026-07-31

    History
      lamp: 2 delays, 61 days later than first promised
        2026-01-10  2026-05-01 to 2026-05-31  first date          "May"; "after tooling"
        2026-03-10  2026-05-01 to 2026-06-30  SLIPPED by 30 days  because of tooling
        2026-04-10  2026-07-01 to 2026-07-31  DELAYED by 31 days  because of tooling
      tooling: 3 delays, 122 days later than first promised
        2026-01-10  2026-03-01 to 2026-03-31  first date          "March"
        2026-02-10  2026-04-01 to 2026-04-30  DELAYED by 30 days  "April"
        2026-03-10  2026-04-01 to 2026-06-30  SLIPPED by 61 days  "Q2"
        2026-04-10  2026-07-01 to 2026-07-31  DELAYED by 31 days  "July"

    Contradictions
      lamp: "May" (said 2026-01-10) means 2026-05-01 to 2026-05-31,
        but "after tooling" (said 2026-01-10) means 2026-07-01 or later

    """
}

test "a bare \"after\" beside a length of time keeps the deadline" {
  lines: List<Str> = [
    "2026-01-10 lamp: six weeks after tooling",
    "2026-01-10 lamp: after testing",
    "2026-01-10 tooling: March",
    "2026-01-10 testing: April",
    "2026-01-10 shade: after testing",
    "2026-02-10 testing: June",
  ]
  expect report_of(lines, "2026-02-15") == """
    As of 2026-02-15

    Deliveries
      lamp     2026-06-01 to 2026-06-30  waits for tooling; waits for testing
      tooling  2026-03-01 to 2026-03-31
      testing  2026-06-01 to 2026-06-30
      shade    2026-06-01 or later       waits for testing

    History
      lamp: 1 delay, 49 days later than first promised
        2026-01-10  2026-04-12 to 2026-05-12  first date          "six weeks after tooling"; "after testing"
        2026-02-10  2026-06-01 to 2026-06-30  DELAYED by 49 days  because of testing
      tooling: no delays
        2026-01-10  2026-03-01 to 2026-03-31  first date  "March"
      testing: 1 delay, 61 days later than first promised
        2026-01-10  2026-04-01 to 2026-04-30  first date          "April"
        2026-02-10  2026-06-01 to 2026-06-30  DELAYED by 61 days  "June"
      shade: no delays
        2026-01-10  2026-04-01 or later  first date  "after testing"
        2026-02-10  2026-06-01 or later  narrowed    follows testing

    Contradictions
      none

    """
}

test "naming a milestone that's no later than a promise changes no history" (
  steps: List<Step>,
  subject: Subject,
  dates: Dates,
) {
  said = "2026-01-20 {subject.name}:"
  milestones = "2026-01-20 design: {dates.text}\n2026-01-20 testing: {each(dates.text, "2025")}"
  promise = "{milestones}\n{said} {each(dates.text, "a week after design")}"
  expect_same_ranges(replayed(steps, promise), replayed(steps, "{promise}\n{said} after testing"))
}
