// These tests run the real main on a simulated machine.
import server/scenarios {
  CommandResult, check_all_or_nothing, check_concurrent, read_file, run_command, write_file,
}
import ./helpers

const lamp: [u8] = embed "../examples/lamp.txt"
const lamp_report: [u8] = embed "../examples/lamp-report.txt"

fn with_tool(scene: fn()) {
  scenarios.run(main, autostart: false, files: [("lamp", lamp)], scene)
}

fn refusal(exit_code: u8, message: Str) -> CommandResult {
  CommandResult { exit_code, stderr: "slips: {message}\n" }
}

test "the spec's story" with scenarios {
  with_tool(() => {
    expect run_command("report lamp --on 2026-06-15")
      == CommandResult { stdout: lamp_report.utf8_lossy() }
    expect run_command("report lamp --on 2026-01-09")
      == CommandResult { stdout: "Nothing had been promised by 2026-01-09.\n" }
  })
}

test "a pasted file is read with its comment, its blank line and each form of promise"
    with scenarios {
  file = """
    # Pasted from the campaign page
    2027-11-20 a: February
    2027-11-20 b: by the end of Q1
    2027-11-20 c: before March
    2027-11-20 d: in 4-6 weeks

    2027-11-20 e: June or May
    2027-11-20 f: mid-2028
    2027-11-20 g: a month after the A is finished.
    2027-11-20 h: two weeks after 10 November
    2027-11-20 i: within two months of g
    """
  with_tool(() => {
    write_file("mine", file)
    expect run_command("report mine --on 2027-11-20") == printed("""
      As of 2027-11-20

      Deliveries
        a  2028-02-01 to 2028-02-29
        b  2027-11-20 to 2028-03-31
        c  2027-11-20 to 2028-02-29
        d  2027-12-18 to 2028-01-01
        e  2028-05-01 to 2028-06-30
        f  2028-05-01 to 2028-08-31
        g  2028-03-01 to 2028-03-31  waits for a
        h  2027-11-24
        i  2028-03-01 to 2028-05-31  waits for g

      History
        a: no delays
          2027-11-20  2028-02-01 to 2028-02-29  first date  "February"
        b: no delays
          2027-11-20  2027-11-20 to 2028-03-31  first date  "by the end of Q1"
        c: no delays
          2027-11-20  2027-11-20 to 2028-02-29  first date  "before March"
        d: no delays
          2027-11-20  2027-12-18 to 2028-01-01  first date  "in 4-6 weeks"
        e: no delays
          2027-11-20  2028-05-01 to 2028-06-30  first date  "June or May"
        f: no delays
          2027-11-20  2028-05-01 to 2028-08-31  first date  "mid-2028"
        g: no delays
          2027-11-20  2028-03-01 to 2028-03-31  first date  "a month after the A is finished."
        h: no delays
          2027-11-20  2027-11-24  first date  "two weeks after 10 November"
        i: no delays
          2027-11-20  2028-03-01 to 2028-05-31  first date  "within two months of g"

      Contradictions
        none
      """)
  })
}

test "a report that can't be made says why" with scenarios {
  with_tool(() => {
    expect run_command("report x") == refusal(2, "\"x\": no such file or folder")
    expect run_command("report lamp --on March").exit_code == 2

    write_file("bad", "\n2026-01-10 lamp: done 2027")
    expect run_command("report bad")
      == refusal(1, "line 2: it can't be done later than the update that says so")

    write_file("far", "2026-01-10 a: 9999\n2026-01-10 b: 1 day after a")
    expect run_command("report far --on 2026-01-10")
      == refusal(1, "b would come after the year 9999")
  })
}

test "--since may come before or after --on" with scenarios {
  with_tool(() => {
    for days in ["--on 2026-06-07 --since 2026-05-11", "--since 2026-05-11 --on 2026-06-07"] {
      expect run_command("report lamp {days}") == printed("""
        As of 2026-06-07, since 2026-05-11

        Deliveries
          shade  2026-05-28  done

        History
          shade: no delays
            2026-06-01  2026-05-28  done, narrowed  "done 28 May"

        Contradictions
          none
        """)
    }
  })
}

test "a --since that's too late or no date is a wrong command line, whatever the file"
    with scenarios {
  with_tool(() => {
    write_file("bad", "2026-01-10 lamp: soon")
    too_late = refusal(2, "--since can't be later than the report's day (see --help)")
    no_date = refusal(2, "--since must be a date, such as 2026-01-02 (see --help)")
    for file in ["lamp", "bad", "missing"] {
      expect run_command("report {file} --on 2026-06-15 --since 2026-06-16") == too_late
      expect run_command("report {file} --on 2026-01-01 --since 2026-01-02") == too_late
      expect run_command("report {file} --since 9999-12-31") == too_late
      expect run_command("report {file} --since May") == no_date
      expect run_command("report {file} --since 2026-02-30") == no_date
    }

    expect run_command("report lamp --on 2026-06-15 --since 2026-06-15").exit_code == 0
    expect run_command("outlook lamp --on 2026-06-15 --since 2026-05-01").exit_code == 2
  })
}

test "a report fails, or has nothing to say, with --since just as without it" with scenarios {
  with_tool(() => {
    write_file("bad", "2026-01-10 lamp: May\n2026-01-20 lamp: done 2027")
    write_file("far", "2026-01-10 a: 9999\n2026-01-10 b: 1 day after a\n2026-01-11 a: May")
    for file in ["missing", "bad", "far"] {
      for since in ["2026-01-01", "2026-01-10", "2026-02-01"] {
        expect run_command("report {file} --on 2026-02-01 --since {since}")
          == run_command("report {file} --on 2026-02-01")
      }
    }

    expect run_command("report lamp --on 2026-01-09 --since 2026-01-01")
      == printed("Nothing had been promised by 2026-01-09.")
  })
}

test "an outlook is printed from what was published by its day, and writes nothing" with scenarios {
  with_tool(() => {
    file = "{lamp.utf8_lossy()}2026-07-11 lamp: soon\n"
    write_file("lamp", file)
    expect run_command("outlook lamp --on 2026-07-10") == printed("""
      As of 2026-07-10, if nothing slips further

      Still to come
        lamp     2026-08-21  LATE by 10 days; held up by tooling
        box      2026-08-21  LATE by 10 days; held up by lamp
        tooling  2026-07-10  LATE by 10 days

      Chase
        tooling: overdue by 10 days; holds up lamp, box
      """)
    expect read_file("lamp") == file
  })
}

test "an outlook fails, or has nothing to say, just as a report does" with scenarios {
  with_tool(() => {
    write_file("bad", "\n2026-01-10 lamp: done 2027")

    // A later update mends this one, but the report's history still can't be made.
    write_file("far", "2026-01-10 a: 9999\n2026-01-10 b: 1 day after a\n2026-01-11 a: May")
    for rest in ["x", "bad", "bad --on 2026-01-09", "far --on 2026-02-01", "lamp --on 2026-01-09"] {
      expect run_command("outlook {rest}") == run_command("report {rest}")
    }

    expect run_command("outlook lamp --on March").exit_code == 2
    write_file("mine", "2026-01-10 tooling: March\n2026-01-10 lamp: six weeks after tooling\n")
    expect run_command("outlook mine --on 9999-12-01")
      == refusal(1, "lamp would come after the year 9999")
  })
}

test "a line whose name has the word and is reported by its number" with scenarios {
  with_tool(() => {
    write_file("mine", "2026-01-10 lamp: March\n2026-01-10 salt and pepper: July\n")
    expect run_command("report mine --on 2026-03-01")
      == refusal(1, "line 2: {updates.Problem.bad_name.message}")
  })
}

test "a later update that can't be read doesn't stop a past day's report" with scenarios {
  with_tool(() => {
    write_file("lamp", "{lamp.utf8_lossy()}2026-06-16 lamp: soon\n")
    expect run_command("report lamp --on 2026-06-15")
      == CommandResult { stdout: lamp_report.utf8_lossy() }
    for command in ["report lamp --on 2026-06-16", "add lamp 2026-06-15 lamp August"] {
      expect run_command(command) == refusal(1, "line 12: {updates.Problem.bad_promise.message}")
    }
  })
}

// What may follow a line's date. Between them, they have each kind of mistake that it can have.
table Ending | text: Str {
  promise    | " lamp: 2027"
  no_promise | " lamp"
  no_name    | ": May"
  bad_name   | "\ta, b: May"
  vague      | "\u{a0}lamp: soon"
  not_done   | " lamp: done 2030"
  too_late   | " lamp: after 9999"
  leads_late | " tooling: 9999"
  control    | " lamp: \u{1b}"
}

data Later { line: u8, days: u8, is_indented: Bool, ending: Ending }

test "no line with a later date changes a past day's report" (later: List<Later>) with scenarios {
  var lines = lamp.utf8_lossy().lines().map(line => Text(line))
  for added in later {
    date = ranges.day_text(helpers.day("2026-06-16") + added.days)
    indent = if added.is_indented { "\u{a0} " } else { "" }
    lines.insert(Int(added.line) % lines.size, "{indent}{date}{added.ending.text}")
  }

  with_tool(() => {
    write_file("lamp", lines.join("\n"))
    expect run_command("report lamp --on 2026-06-15")
      == CommandResult { stdout: lamp_report.utf8_lossy() }
  })
}

fn printed(line: Str) -> CommandResult { CommandResult { stdout: "{line}\n" } }

test "each promise that's entered is saved and read back to the backer" with scenarios {
  with_tool(() => {
    expect run_command("add new 2026-01-10 lamp March")
      == printed("lamp: 2026-03-01 to 2026-03-31 (first date)")
    expect run_command("add new 2026-03-02 Lamp 'the second quarter'")
      == printed("lamp: 2026-04-01 to 2026-06-30 (DELAYED by 91 days)")

    // One that's entered late is judged as of its own day, and entering it twice changes nothing.
    for _ in 0..2 {
      expect run_command("add new 2026-02-01 lamp 'late March'")
        == printed("lamp: 2026-03-21 to 2026-03-31 (narrowed)")
    }

    expect read_file("new")
      == "2026-01-10 lamp: March\n2026-03-02 Lamp: the second quarter\n2026-02-01 lamp: late March\n"
  })
}

test "a promise that's entered late is saved at the end, without its \"The\"" with scenarios {
  with_tool(() => {
    file = "2026-01-10 lamp: March\n2026-03-02 lamp: Q2\n"
    write_file("mine", file)
    expect run_command("add mine 2026-02-01 'The Lamp' 'late March'")
      == printed("lamp: 2026-03-21 to 2026-03-31 (narrowed)")
    expect read_file("mine") == "{file}2026-02-01 Lamp: late March\n"
  })
}

test "a parcel's delay is read back, though its items have had no promise" with scenarios {
  with_tool(() => {
    write_file("mine", "2026-01-10 box: contains lamp, shade\n2026-01-10 box: March\n")
    expect run_command("add mine 2026-03-02 box June")
      == printed("box: 2026-06-01 to 2026-06-30 (DELAYED by 91 days)")
  })
}

test "a parcel's delay is read back, though an item leaves it with no date" with scenarios {
  with_tool(() => {
    write_file(
      "mine",
      "2026-01-10 box: contains lamp, shade\n2026-01-10 box: March\n2026-01-10 shade: TBD\n",
    )
    expect run_command("add mine 2026-03-02 box June")
      == printed("box: no date (DELAYED by 91 days; held up by shade)")
  })
}

test "a delay's causes are read back after its verdict, and no other change's" with scenarios {
  with_tool(() => {
    write_file(
      "mine",
      """
        2026-01-10 box: contains lamp, shade
        2026-01-10 lamp: May
        2026-01-10 shade: May
        2026-02-01 shade: TBD
        2026-02-10 lamp: July
        2026-04-01 shade: July
        2026-04-01 lamp: mid July
        2026-08-10 lamp: done
        """,
    )
    expect run_command("add mine 2026-03-01 box 'mid May'")
      == printed("box: no date (DELAYED by 61 days; because of lamp; held up by shade)")
    expect run_command("add mine 2026-04-01 box 'late July'")
      == printed("box: 2026-07-21 to 2026-07-31 (narrowed; held up by shade)")
    expect run_command("add mine 2026-08-10 box done")
      == printed("box: 2026-08-10 (done, DELAYED by 10 days; because of lamp)")
  })
}

test "added detail is read back as a narrowing" with scenarios {
  with_tool(() => {
    write_file("mine", "2026-01-10 lamp: Q2\n2026-01-10 tooling: March\n2026-02-10 lamp: May\n")
    expect run_command("add mine 2026-02-10 lamp 'after tooling is finished'")
      == printed("lamp: 2026-05-01 to 2026-05-31 (narrowed; waits for tooling)")
  })
}

test "a file that was edited by hand keeps all that it had" with scenarios {
  with_tool(() => {
    write_file("mine", "2026-01-10 a: May\r\n# no line end")
    expect run_command("add mine 2026-01-11 b 'after c'")
      == printed("b: no date (undated; waits for c)")
    expect read_file("mine") == "2026-01-10 a: May\r\n# no line end\n2026-01-11 b: after c\n"
  })
}

test "an update that's refused leaves the file alone" with scenarios {
  with_tool(() => {
    expect run_command("add lamp 2026-07-01 lamp soon")
      == refusal(1, updates.Problem.bad_promise.message)
    expect run_command("add lamp 2026-07-01 lamp 'after two weeks'")
      == refusal(1, updates.Problem.bad_promise.message)
    expect run_command("add lamp 2026-07-01 'a: after b' May")
      == refusal(1, updates.Problem.bad_name.message)
    expect run_command("add lamp 2026-07-01 a 'May\n2026-07-01 b: May'")
      == refusal(1, updates.Problem.control_character.message)
    expect run_command("add lamp 2026-05-12 tooling 9999")
      == refusal(1, "lamp would come after the year 9999")
    expect run_command("add lamp 2026-02-30 a May").exit_code == 2
    expect read_file("lamp") == lamp.utf8()

    write_file("bad", "lamp: March")
    expect run_command("add bad 2026-01-10 a May")
      == refusal(1, "line 1: {updates.Problem.bad_shape.message}")
    expect read_file("bad") == "lamp: March"
  })
}

table Concurrent | arguments: Str {
  add_lamp       | "add lamp 2026-06-10 lamp September"
  add_bulb       | "add lamp 2026-06-10 bulb August"
  report         | "report lamp --on 2026-06-15"
}

test "two commands at once act as if one ran after the other" (
  first: Concurrent,
  second: Concurrent,
) with scenarios {
  with_tool(() => check_concurrent(first.arguments, second.arguments))
}

test "whatever fails, the file is the old one or the new one" with scenarios {
  with_tool(() => check_all_or_nothing(Concurrent.add_lamp.arguments, reads: [
    Concurrent.report.arguments,
  ]))
}
