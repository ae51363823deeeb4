// Runs `chart` and reads back what it made, for the tests in this folder, with the yards that
// several of them use.
import server/scenarios { read_file, run_command, write_file }
import ../chart/reading { texts_in }
import ../fixtures { limits_csv, timetable_csv, yard_of }

pub data Charted { findings: List<Text>, picture: Text }

// Runs the command, and checks that the saved chart gives the same findings as standard error.
pub fn charted(readings: Str, lines: Str, options: Str = "") -> Charted {
  write_file("readings.csv", readings)
  write_file("plan.csv", timetable_csv("{lines}\n"))
  result = run_command("chart readings.csv plan.csv -o water.svg{options}")
  expect result.exit_code == 0 and result.stdout == ""

  picture = read_file("water.svg") else panic("the chart was saved")
  texts = texts_in(picture).map(text => text.replace("&#39;", "'"))
  heading = texts.find("What to know") else panic("the chart has that heading")
  count = texts[heading + 1..].find_where(
    text => text.ends_with("up close") or text.ends_with("run by run")
  ) else panic("another section follows")
  in_chart = texts[heading + 1..].first_items(count).join(" ")
  findings = result.stderr.lines().map(line => "{line}")
  expect in_chart.replace(". ", " ") == findings.join(" ").replace(". ", " ")
  Charted { findings, picture }
}

pub fn charted_with_limits(readings: Str, lines: Str, rules: Str) -> Charted {
  write_file("limits.csv", limits_csv("{rules}\n"))
  charted(readings, lines, " --limits limits.csv")
}

// Apart from the minutes between one morning and the next, which have no readings.
pub fn Charted.titles(self) -> List<Text> {
  @findings.map(line => "{line.cut('.').0}").filter(title => not title.starts_with("No reading"))
}

// The draw that each dot gives, zone by zone.
pub fn Charted.dots(self) -> List<F64> {
  texts_in(@picture, " gal/min</title></circle>").map(tip => {
    tip.cut_last(' ').1?.to_float() else panic("a dot's tip ends with its draw")
  })
}

// What the chart's legend gives for this source.
pub fn Charted.total(self, name: Str) -> Text {
  texts = texts_in(@picture)
  texts[1 + (texts.find(name) else panic("the legend has each source"))]
}

pub const usual_yard = yard_of([20, 15, 10])

pub const usual_round: List<(Int, F64)> = [(20, 12.0), (15, 8.0), (10, 5.0)]

pub const watering_days = "Mon Wed Fri"

// Whether that many days after Monday, July 6 is a Monday, a Wednesday or a Friday.
pub fn is_watering_day(day: Int) -> Bool { day % 7 is 0 | 2 | 4 }

// Front waters for 20 minutes and Back for 25, with 420 gallons in all.
pub fn front_and_back(is_on: Bool) -> List<(Int, F64)> {
  if is_on { [(20, 11.0), (25, 8.0)] } else { [(45, 0.0)] }
}

// A gallon from a tap, between so many dry minutes.
pub fn tap(before: Int, after: Int) -> List<(Int, F64)> {
  [(before, 0.0), (1, 0.3), (1, 0.7), (after, 0.0)]
}
