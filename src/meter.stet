// The meter's readings, and how they're read from a file.
import ./clock { Minute }
import ./input { Mistake, Table }

// Water is counted in thousandths of the meter's own unit, so that sums are exact. A flow is the
// volume of one minute.
pub type Volume = Int where 0 <= it <= 1_000_000_000_000

pub table Unit | symbol: Str | per_gallon: Volume {
  gallons      | "gal"       | 1000
  liters       | "L"         | 3785
}

// The water that passed in the minute that begins at `minute`.
pub data Reading { minute: Minute, amount: Volume }

// The readings are in order of time. A minute that the file leaves out has none.
pub data Meter { unit: Unit, readings: List<Reading> } where readings.size > 0

pub fn Meter.first_minute(self) -> Minute { @readings[0].minute }

pub fn Meter.last_minute(self) -> Minute { @readings[@readings.size - 1].minute }

pub fn Meter.total(self) -> Int { @readings.sum(reading => reading.amount) }

pub fn parse(text: Str) -> Meter {
  var rows = Table.new(text)
  units = Unit.all.filter(unit => rows.has_column(unit.name))
  if units.size != 1 or not rows.has_column("time") {
    fail rows.mistake("expected the columns time and gallons, or time and liters")
  }

  unit = units[0]
  var readings = List<Reading>()
  while rows.next() {
    minute = clock.parse(rows.cell("time"))
      else fail rows.mistake("expected a time such as 2026-07-01 05:30")
    if rows.cell(unit.name).is_empty() { continue }
    amount = parse_volume(rows.cell(unit.name))
      else fail rows.mistake("expected an amount from 0 to a billion")
    if readings.last() is some(last) and minute <= last.minute {
      fail rows.mistake("{clock.format(minute)} isn't later than the reading before it")
    }

    readings.push(Reading { minute, amount })
  }

  if readings.is_empty() {
    fail Mistake { line: 1, message: "no readings follow the header" }
  }

  Meter { unit, readings }
}

fn parse_volume(text: Str) -> Volume? {
  number = try text.to_float()
  if number < 0.0 { return none }
  Volume.of(try (number * 1000.0).round().to_int())
}
