// slips add FILE DATE NAME PROMISE
// slips report FILE [--on DAY] [--since DAY]
// slips outlook FILE [--on DAY]
//
// Turns a crowdfunding project's delivery promises into ranges of days, and reports how they slip.
import cli
import io
import system
import time
import zone
import ./forecasts
import ./history
import ./outlook_report
import ./ranges { Day }
import ./report
import ./updates { Update }

// Tracks a crowdfunding project's delivery promises.
type Command =
  // enter an update that was published on DATE (YYYY-MM-DD), such as: lamp "the second quarter"
  | add(file: cli.File, date: time.Date, name: Text, promise: Text)
  // print the deliveries, their history and any contradictions
  | report(file: cli.File, Report)
  // print when each thing can really come, and what to chase
  | outlook(file: cli.File, Outlook)

data Report {
  on: time.Date?,     // use only the updates published by this day (default: today)
  since: time.Date?,  // leave out what stands where it stood on this day
}

data Outlook {
  on: time.Date?,  // use only the updates published by this day (default: today)
}

Command is cli.Cli
Report is cli.Cli { on as "--on YYYY-MM-DD", since as "--since YYYY-MM-DD" }
Outlook is cli.Cli { on as "--on YYYY-MM-DD" }

// Only `add` writes, and what it saves is claimed there.
claim never uses files except [files.read, add]

fn add(path: Path, published: time.Date, name: Str, promise: Str) {
  claim never uses files except [io.update]
  claim io.update.calls.size <= 1
  claim if succeeds { io.update returned _ }

  // A promise isn't read back to the backer until it has been saved.
  claim before io.write_stdout(_) { io.update returned _ }

  line = updates.line_for(published, name, promise)
  update = updates.read_line(line.text)
  var receipt = ""
  io.update(path, saved => {
    claim if succeeds {
      (saved else []).utf8() is some(file) and updates.is_entered(file, line, result)
    }

    file = (saved else []).utf8() else fail io.error(path, :not_utf8)
    extended = updates.with_line(file, line)
    all = updates.read_all(extended)

    // An update that would stop any day's report isn't saved.
    _ = history.replay(history.Known.on(ranges.last_day, all))
    receipt = report.receipt(update, all)
    extended.into_bytes()
  })

  io.write_stdout(receipt)
}

fn print_report(path: Path, options: Report) {
  day = (options.on else today()).day_number()
  since = options.since?.day_number()
  if since is some(earlier) and earlier > day {
    fail cli.invalid("slips", "--since can't be later than the report's day")
  }

  io.write_stdout(report.on(day, read_updates(path, day), since))
}

fn print_outlook(path: Path, options: Outlook) {
  day = (options.on else today()).day_number()
  io.write_stdout(outlook_report.on(day, read_updates(path, day)))
}

fn read_updates(path: Path, needed_until: Day) -> List<Update> {
  updates.read_all(io.read_text(path), needed_until)
}

fn today() -> time.Date { zone.local(system.time_zone()).to_local(Clock.now()).date }

fn complain(exit_code: u8, message: Str) -> u8 {
  io.report(exit_code, "slips: {system.unquoted_line(message)}")
}

fn main() -> u8 {
  command = cli.read<Command>("slips") catch e { return cli.report(e) }
  {
    match command {
      :add(file, date, name, promise) => add(file.path(), date, name, promise)
      :report(file, options) => print_report(file.path(), options)
      :outlook(file, options) => print_outlook(file.path(), options)
    }
  } catch e {
    return match e {
      cli.Error(wrong) => cli.report(wrong)
      updates.Problem(problem) => complain(1, problem.message)
      updates.BadLine(bad) => complain(1, "line {bad.number}: {bad.problem.message}")
      forecasts.TooLate(late) => complain(1, "{late.name} would come after the year 9999")
      zone.UnknownZone(_) => complain(2, "can't tell today's date in this time zone, so give --on")
      io.Error(reason) => complain(2, "{reason}")
    }
  }

  0
}
