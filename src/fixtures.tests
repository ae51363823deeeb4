// Small meters, timetables and limits that are written by hand, and what the program makes of them.
import ./audit { Audit }
import ./clock
import ./findings { Finding }
import ./limits
import ./meter { Meter, Reading, Unit }
import ./report { Report }
import ./sample
import ./timetable { Timetable }

// A meter that starts at minute 0 and holds each flow, in gallons a minute, for so many minutes.
pub fn meter_of(stretches: [(Int, F64)]) -> Meter {
  var readings = List<Reading>()
  for (minutes, gallons) in stretches {
    amount = (gallons * 1000.0).round().to_int() else panic("a test's flows are small")
    for _ in 0..minutes { readings.push(Reading { minute: readings.size, amount }) }
  }

  Meter { unit: :gallons, readings }
}

pub fn repeated(times: Int, stretches: [(Int, F64)]) -> List<(Int, F64)> {
  var all = List<(Int, F64)>()
  for _ in 0..times { all.extend(stretches) }
  all
}

// A whole day with these flows in turn from minute `start`. A `leak` runs under all of it.
pub fn day(flows: [(Int, F64)], start: Int = 300, leak: F64 = 0.0) -> List<(Int, F64)> {
  rest = 1440 - start - flows.sum(flow => flow.0)
  ([(start, 0.0)] + flows + [(rest, 0.0)]).map(((minutes, gallons)) => (minutes, gallons + leak))
}

pub const lawn_only = "Lawn,daily,05:00,20"

// Days that keep to `lawn_only`.
pub fn lawn_days(count: Int, draw: F64, leak: F64 = 0.0) -> List<(Int, F64)> {
  repeated(count, day([(20, draw)], leak: leak))
}

// Front, Back and Side, or just the first two, in turn from 05:00 for so many minutes each.
pub fn yard_of(minutes: [Int], days: Str = "daily") -> Text {
  lines = List.filled_by(minutes.size, turn => {
    start = clock.format_time_of_day(300 + minutes[..turn].sum())
    "{["Front", "Back", "Side"][turn]},{days},{start},{minutes[turn]}"
  })

  lines.join("\n")
}

pub fn timetable_csv(lines: Str) -> Text { "zone,days,start,minutes\n{lines}" }

pub fn timetable_of(lines: Str) -> Timetable { timetable.parse(timetable_csv(lines)) }

pub fn limits_csv(rules: Str, unit: Unit = :gallons) -> Text {
  "from,days,hours,{unit.name},exempt\n{rules}"
}

pub fn report_of(meter: Meter, lines: Str = lawn_only) -> Report {
  Report(meter, timetable_of(lines))
}

pub fn sample_report(meter: Meter) -> Report {
  Report(meter, timetable.parse(sample.timetable_csv))
}

pub fn audit_of(shown: Report, rules: Str) -> Audit {
  names = shown.zones.map(zone => zone.name)
  Audit(shown, limits.parse(limits_csv(rules, shown.unit), shown.unit, names))
}

pub fn in_words(all: [Finding]) -> List<Text> {
  all.map(finding => "{finding.title}. {finding.detail}")
}

// The findings, given these lines of a timetable, and any rows of limits.
pub fn said(meter: Meter, lines: Str = lawn_only, rules: Str? = none) -> List<Text> {
  shown = report_of(meter, lines)
  in_words(findings.of(shown, rules.map(rows => audit_of(shown, rows))))
}
