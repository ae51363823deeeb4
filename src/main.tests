// These tests run the real main on a simulated machine.
import server/scenarios { CommandResult, read_file, run_command }

fn with_tool(scene: fn()) {
  files = [
    ("readings.csv", "time,gallons\n2026-07-01 05:00,1.5\n2026-07-01 05:01,2\n"),
    ("bad.csv", "time,gallons\n2026-07-01 05:00,-1\n"),
  ]
  scenarios.run(main, autostart: false, files: files.map(x => (x.0, x.1.bytes)), scene)
}

fn refusal(message: Str) -> CommandResult {
  CommandResult { exit_code: 2, stderr: "yardwater: {message}\n" }
}

test "prints the total" with scenarios {
  with_tool(() => {
    expect run_command("chart readings.csv") == CommandResult { stdout: "3.5 gal\n" }
  })
}

test "says what's wrong with an input" with scenarios {
  with_tool(() => {
    expect run_command("chart x") == refusal(`"x": no such file or folder`)
    expect run_command("chart bad.csv")
      == refusal("the readings, line 2: expected an amount from 0 to a billion")
  })
}

test "the sample can be read, and replaces no file" with scenarios {
  with_tool(() => {
    expect run_command("sample demo") == CommandResult {}
    expect run_command("chart demo/readings.csv").exit_code == 0

    before = read_file("readings.csv")
    expect run_command("sample .").exit_code == 3
    expect read_file("readings.csv") == before
  })
}
