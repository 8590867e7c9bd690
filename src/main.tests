// These tests run the real main on a simulated machine.
import server/scenarios { CommandResult, run_command, write_file }

const lamp: [u8] = embed "../examples/lamp.txt"
const lamp_report: [u8] = embed "../examples/lamp-report.txt"

fn with_tool(scene: fn()) {
  scenarios.run(main, autostart: false, files: [("lamp", lamp)], scene)
}

fn refusal(exit_code: u8, message: Str) -> CommandResult {
  CommandResult { exit_code, stderr: "slips: {message}\n" }
}

test "the spec's story" with scenarios {
  with_tool(() => {
    expect run_command("report lamp --on 2026-06-15")
      == CommandResult { stdout: lamp_report.utf8_lossy() }
    expect run_command("report lamp --on 2026-01-09")
      == CommandResult { stdout: "Nothing had been promised by 2026-01-09.\n" }
  })
}

test "a report that can't be made says why" with scenarios {
  with_tool(() => {
    expect run_command("report x") == refusal(2, "\"x\": no such file or folder")
    expect run_command("report lamp --on March").exit_code == 2

    write_file("bad", "\n2026-01-10 lamp: done 2027")
    expect run_command("report bad")
      == refusal(1, "line 2: it can't be done later than the update that says so")

    write_file("far", "2026-01-10 a: 9999\n2026-01-10 b: 1 day after a")
    expect run_command("report far --on 2026-01-10")
      == refusal(1, "b would come after the year 9999")
  })
}
