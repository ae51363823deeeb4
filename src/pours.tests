// Files of readings, for the tests that run the command. Days count from Monday, July 6, 2026.
import ./clock { minutes_per_day }
import ./meter { Meter, Reading, Unit }
import ./sample

// A steady flow, from this many minutes after the start of the first day.
pub data Pour { from: Int, minutes: Int, flow: F64 }

// These flows in turn, each for so many minutes, from this time on each of these days.
pub fn on_days(days: [Int], start: Str, flows: [(Int, F64)]) -> List<Pour> {
  time_of_day = clock.parse_time_of_day(start) else panic("that's a time")
  var pours = List<Pour>()
  for day in days {
    var from = day * minutes_per_day + time_of_day
    for (minutes, flow) in flows {
      pours.push(Pour { from, minutes, flow })
      from += minutes
    }
  }

  pours
}

pub fn days_in(from: Int, to: Int) -> List<Int> { List.filled_by(to - from, day => from + day) }

// The same, with its own flows for each day from the first.
pub fn day_by_day(start: Str, days: [List<(Int, F64)>]) -> List<Pour> {
  days_in(0, days.size).flat_map(day => on_days([day], start, days[day]))
}

// So many days that are read for so many minutes from this time, and around a tap at noon.
pub fn quiet_days(count: Int, start: Str, minutes: Int) -> List<Pour> {
  on_days(days_in(0, count), start, [(minutes, 0.0)])
    + on_days(days_in(0, count), "11:55", [(5, 0.0), (1, 0.3), (5, 0.0)])
}

pub fn once_each(amounts: [F64]) -> List<(Int, F64)> { amounts.map(amount => (1, amount)) }

// A row for each minute that has a pour, even a dry one, and for no other. Pours that overlap are
// added up, on a meter that counts `tick` thousandths of the unit.
pub fn readings_of(pours: [Pour], unit: Unit = :gallons, tick: Int = 1) -> Text {
  var water = Map<Int, Int>()
  for pour in pours {
    amount = (pour.flow * 1000.0).round().to_int() else panic("a test's flows are small")
    for minute in pour.from..pour.from + pour.minutes { water.get_or_insert(minute, 0) += amount }
  }

  first = clock.parse("2026-07-06 00:00") else panic("that's a time")
  var readings = List<Reading>(), dial = 0
  for minute in water.keys().sorted() {
    ticks = (dial + water[minute]) / tick - dial / tick
    readings.push(Reading { minute: first + minute, amount: ticks * tick })
    dial += water[minute]
  }

  sample.readings_csv(Meter { unit, readings })
}

// The same readings, as the running total on the dial.
pub fn as_totals(readings: Str, at_first: F64 = 0.0) -> Text {
  lines = readings.lines()
  var text = lines[0].replace("time,", "time,total_") + "\n", dial = at_first
  for line in lines[1..] {
    (time, amount) = line.cut(',')
    text.add("{time},{dial.to_fixed(1)}\n")
    dial += amount?.to_float() else panic("each row has an amount")
  }

  text
}
