// These tests run the real main on a simulated machine.
import server/scenarios { CommandResult, read_file, run_command, write_file }
import ./clock
import ./fixtures { repeated }

fn with_tool(scene: fn()) {
  files = [
    ("readings.csv", "time,gallons\n2026-07-01 05:00,1.5\n2026-07-01 05:01,2\n"),
    ("plan.csv", "zone,days,start,minutes\nLawn,daily,05:00,20\n"),
    ("bad.csv", "time,gallons\n2026-07-01 05:00,-1\n"),
  ]
  scenarios.run(main, autostart: false, files: files.map(file => (file.0, file.1.bytes)), scene)
}

fn refusal(message: Str) -> CommandResult {
  CommandResult { exit_code: 2, stderr: "yardwater: {message}\n" }
}

test "prints the chart, or saves the same one" with scenarios {
  with_tool(() => {
    printed = run_command("chart readings.csv plan.csv")
    expect printed.exit_code == 0 and printed.stderr.starts_with("Nothing is flagged.")
    expect printed.stdout.starts_with("<svg ") and printed.stdout.contains(">3.5 gal<")
    expect run_command("chart readings.csv plan.csv -o a.svg")
      == CommandResult { stderr: printed.stderr }
    expect read_file("a.svg") == printed.stdout
  })
}

test "says what's wrong with an input, and saves nothing" with scenarios {
  with_tool(() => {
    expect run_command("chart x plan.csv") == refusal(`"x": no such file or folder`)
    expect run_command("chart bad.csv plan.csv -o a.svg")
      == refusal("the readings, line 2: expected an amount from 0 to a billion")
    expect run_command("chart plan.csv readings.csv")
      == refusal("the timetable, line 1: expected the columns zone, days, start and minutes")
    expect read_file("a.svg") is none
  })
}

test "the chart never replaces an input" with scenarios {
  with_tool(() => {
    expect run_command("chart readings.csv plan.csv -o {each("./readings.csv", "plan.csv")}")
      == refusal("the chart would replace one of its inputs")
  })
}

test "the sample can be read, and replaces no file" with scenarios {
  with_tool(() => {
    expect run_command("sample demo") == CommandResult {}
    result = run_command("chart demo/readings.csv demo/timetable.csv -o a.svg")
    expect result.exit_code == 0 and result.stderr.starts_with("Back lawn jumped")

    before = read_file("readings.csv")
    expect run_command("sample .").exit_code == 3
    expect read_file("readings.csv") == before
  })
}

// Readings that begin at this time on each day from July 6, and hold each flow for so many minutes.
fn readings_from(start: Str, days: [List<(Int, F64)>]) -> Text {
  first = clock.parse("2026-07-06 {start}") else panic("that's a time")
  var text = "time,gallons\n"
  for day, stretches in days {
    var minute = first + day * clock.minutes_per_day
    for (minutes, gallons) in stretches {
      for _ in 0..minutes {
        text.add("{clock.format(minute)},{gallons}\n")
        minute += 1
      }
    }
  }

  text
}

fn once_each(amounts: [F64]) -> List<(Int, F64)> { amounts.map(gallons => (1, gallons)) }

// The text of each element that ends with this tag.
fn texts_in(picture: Str, tag: Str) -> List<Text> {
  picture.split_text(tag).list().reversed()[1..].reversed().map(before => {
    "{before.cut_last('>').1 else panic("the element was opened")}"
  })
}

data Charted { findings: List<Text>, picture: Text }

// Runs the command, and checks that the saved chart gives the same findings as standard error.
fn charted(readings: Str, lines: Str) -> Charted {
  write_file("readings.csv", readings)
  write_file("plan.csv", "zone,days,start,minutes\n{lines}\n")
  result = run_command("chart readings.csv plan.csv -o water.svg")
  expect result.exit_code == 0 and result.stdout == ""

  picture = read_file("water.svg") else panic("the chart was saved")
  texts = texts_in(picture, "</text>").map(text => text.replace("&#39;", "'"))
  heading = texts.find("What to know") else panic("the chart has that heading")
  count = texts[heading + 1..].find_where(
    text => text.ends_with("up close") or text.ends_with("run by run")
  ) else panic("another section follows")
  in_chart = texts[heading + 1..].first_items(count).join(" ")
  findings = result.stderr.lines().map(line => "{line}")
  expect in_chart.replace(". ", " ") == findings.join(" ").replace(". ", " ")
  Charted { findings, picture }
}

fn charted_night(stretches: List<(Int, F64)>) -> Charted {
  charted(readings_from("00:00", [stretches]), "Front,Sat,20:00,20")
}

test "a cooler that refills every ten minutes is other use on a fine meter" with scenarios {
  night = repeated(12, [(4, 0.0), (1, 0.83), (9, 0.0), (1, 0.79), (9, 0.0), (1, 0.81), (5, 0.0)])
  morning = [(4, 0.0), (1, 0.83), (6, 0.0)]
    + once_each([0.03, 1.17, 0.26, 0.79])
    + [(9, 0.0), (1, 0.81), (5, 0.0), (1, 0.01), (1, 0.42), (2, 0.0), (1, 0.83), (9, 0.0)]
    + once_each([0.79, 2.09, 0.05])
    + [(7, 0.0), (1, 0.81), (5, 0.0)]
  with_tool(() => {
    found = charted_night(night + morning)
    expect found.findings[0].contains("The flow stopped on every night")
    expect texts_in(found.picture, "</text>").join("|").contains("other use|38 gal|100%")
  })
}

test "a slow leak is found on a meter that counts whole gallons" with scenarios {
  night = repeated(36, [(4, 0.0), (1, 1.0), (5, 0.0)])
  morning: List<(Int, F64)> = [
    (4, 0.0),
    (1, 1.0),
    (7, 0.0),
    (1, 1.0),
    (1, 0.0),
    (1, 1.0),
    (9, 0.0),
    (1, 1.0),
  ]
    + [(6, 0.0), (1, 1.0), (2, 0.0), (1, 1.0), (9, 0.0), (1, 1.0), (1, 2.0), (8, 0.0), (1, 1.0)]
    + [(5, 0.0)]
  with_tool(() => {
    expect charted_night(night + morning).findings[0].starts_with("Flow never stopped on 1 night")
  })
}

test "a drip is found on a fine meter" with scenarios {
  drip = [(1, 0.01), (3, 0.0)]
  morning = repeated(2, drip)
    + once_each([0.01, 0.0, 0.0, 0.03, 1.18, 0.26, 0.0, 0.0])
    + repeated(3, drip)
    + once_each([0.01, 0.0, 0.01, 0.42])
    + repeated(3, drip)
    + once_each([0.01, 2.09, 0.05, 0.0])
    + repeated(3, drip)
  with_tool(() => {
    found = charted_night(repeated(90, drip) + morning)
    expect found.findings[0].starts_with("Flow never stopped on 1 night")
  })
}
