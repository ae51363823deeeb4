// These tests run the real main on a simulated machine. They're of its files and exit codes, and
// those in command/ are of what it finds.
import server/scenarios { CommandResult, read_file, run_command, write_file }
import ./fixtures { limits_csv, timetable_csv }

pub fn with_tool(scene: fn()) {
  files = [
    ("readings.csv", "time,gallons\n2026-07-01 05:00,1.5\n2026-07-01 05:01,2\n"),
    ("plan.csv", timetable_csv("Lawn,daily,05:00,20\n")),
    ("bad.csv", "time,gallons\n2026-07-01 05:00,-1\n"),
  ]
  scenarios.run(main, autostart: false, files: files.map(file => (file.0, file.1.bytes)), scene)
}

pub fn refusal(message: Str) -> CommandResult {
  CommandResult { exit_code: 2, stderr: "yardwater: {message}\n" }
}

test "prints the chart, or saves the same one" with scenarios {
  with_tool(() => {
    printed = run_command("chart readings.csv plan.csv")
    expect printed.exit_code == 0 and printed.stderr.starts_with("Nothing is flagged.")
    expect printed.stdout.starts_with("<svg ") and printed.stdout.contains(">3.5 gal<")
    expect run_command("chart readings.csv plan.csv -o a.svg")
      == CommandResult { stderr: printed.stderr }
    expect read_file("a.svg") == printed.stdout
  })
}

test "says what's wrong with an input, and saves nothing" with scenarios {
  with_tool(() => {
    expect run_command("chart x plan.csv") == refusal(`"x": no such file or folder`)
    expect run_command("chart bad.csv plan.csv -o a.svg")
      == refusal("the readings, line 2: expected an amount from 0 to a billion")
    expect run_command("chart plan.csv readings.csv")
      == refusal("the timetable, line 1: expected the columns zone, days, start and minutes")
    expect read_file("a.svg") is none
  })
}

test "the chart never replaces an input" with scenarios {
  with_tool(() => {
    expect run_command("chart readings.csv plan.csv -o {each("./readings.csv", "plan.csv")}")
      == refusal("the chart would replace one of its inputs")
  })
}

test "the chart never replaces the limits" with scenarios {
  text = limits_csv("2026-07-06,Sat,,,\n")
  with_tool(() => {
    write_file("limits.csv", text)
    expect run_command("chart readings.csv plan.csv --limits limits.csv -o ./limits.csv")
      == refusal("the chart would replace one of its inputs")
    expect read_file("limits.csv") == text
  })
}

test "the sample can be read, and replaces no file" with scenarios {
  with_tool(() => {
    expect run_command("sample demo") == CommandResult {}
    result = run_command("chart demo/readings.csv demo/timetable.csv -o a.svg")
    expect result.exit_code == 0 and result.stderr.starts_with("Back lawn jumped")

    before = read_file("readings.csv")
    expect run_command("sample .").exit_code == 3
    expect read_file("readings.csv") == before
  })
}

test "the sample writes neither file if either name is taken" with scenarios {
  (own, other) = each(("timetable.csv", "readings.csv"), ("readings.csv", "timetable.csv"))
  scenarios.run(main, autostart: false, files: [(own, "mine".bytes)], () => {
    expect run_command("sample .").exit_code == 3
    expect read_file(own) == "mine" and read_file(other) is none
  })
}
