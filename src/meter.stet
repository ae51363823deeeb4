// The meter's readings, and how they're read from a file.
import ./clock { Minute }
import ./input { Mistake, Table }

// Water is counted in thousandths of the meter's own unit, so that sums are exact. A flow is the
// volume of one minute.
pub type Volume = Int where 0 <= it <= 1_000_000_000_000

// `coarsest_tick` is the most that a meter can count at a time, for its zones to be judged.
pub table Unit | symbol: Str | per_gallon: Volume | coarsest_tick: Volume {
  gallons      | "gal"       | 1000               | 1200
  liters       | "L"         | 3785               | 4500
}

// Such as "1,250 gal" or "3.5 gal".
pub fn Unit.volume(self, amount: Int) -> Text {
  number = if amount < 10_000 {
    short_number(amount)
  } else {
    ((amount + 500) / 1000).with_commas()
  }

  "{number} {@symbol}"
}

pub fn Unit.flow(self, amount: Int) -> Text { "{short_number(amount)} {@symbol}/min" }

// Thousandths, to one place, or to as many as a trickle needs.
pub fn short_number(amount: Int) -> Text {
  step = if amount >= 1000 { 100 } else if amount >= 100 { 10 } else { 1 }
  "{F64((amount + step / 2) / step * step) / 1000.0}"
}

// The water that passed in the minute that begins at `minute`.
pub data Reading { minute: Minute, amount: Volume }

pub data Meter {
  unit: Unit,
  readings: List<Reading>,  // in order of time, with none for a minute that the file leaves out
  unplaced: Int = 0,  // what a running total gained across gaps, which belongs to no known minute
  half_read: List<Minute> = [],  // the start of each hour that came twice, and lacks some minute
} where readings.size > 0 and is_in_order(readings)

pub fn is_in_order(readings: [Reading]) -> Bool {
  every at in 1..readings.size { readings[at - 1].minute < readings[at].minute }
}

pub fn Meter.first_minute(self) -> Minute { @readings[0].minute }

pub fn Meter.last_minute(self) -> Minute { @readings[@readings.size - 1].minute }

pub fn Meter.total(self) -> Int { @readings.sum(reading => reading.amount) }

// The column that holds the water: each minute's amount, or the number on the meter's dial.
data Column { name: Text, unit: Unit, is_running_total: Bool }

data Row { line: Int, minute: Minute, value: Volume }

pub fn parse(text: Str) -> Meter {
  var file = Table.new(text)
  column = water_column(file)
  (rows, repeated_hours) = read_rows(edit file, column)
  (amounts, unplaced) = if column.is_running_total { differences(rows) } else { (rows, 0) }
  if amounts.is_empty() { fail Mistake { line: 1, message: "no minute has a reading" } }
  half_read = half_read_hours(amounts, repeated_hours)
  Meter { unit: column.unit, readings: by_minute(amounts), unplaced, half_read }
}

fn water_column(file: Table) -> Column {
  var columns = List<Column>()
  for unit in Unit.all {
    columns.push(Column { name: unit.name, unit, is_running_total: false })
    columns.push(Column { name: "total_{unit.name}", unit, is_running_total: true })
  }

  columns.retain(column => file.has_column(column.name))
  if columns.size != 1 or not file.has_column("time") {
    fail file.mistake(
      "expected the columns time and one of gallons, liters, total_gallons or total_liters"
    )
  }

  columns[0]
}

// Also returns the hours in which the clocks went back, which even blank rows can show.
fn read_rows(edit file: Table, column: Column) -> (List<Row>, Set<Int>) {
  var rows = List<Row>(), step_back: Size? = none  // the latest row that went back in time
  var repeated_hours = Set<Int>(), previous: Minute? = none
  while file.next() {
    minute = clock.parse(file.cell("time"))
      else fail file.mistake("expected a time such as 2026-07-01 05:30")
    if previous is some(before) and clocks_went_back(before, minute) {
      repeated_hours.add(hour(minute))
    }

    previous = minute
    if file.cell(column.name).is_empty() { continue }
    value = parse_volume(file.cell(column.name))
      else fail file.mistake("expected an amount from 0 to a billion")
    row = Row { line: file.line(), minute, value }
    if rows.last() is some(last) and minute <= last.minute {
      if step_back is some(at) {
        if is_pasted_twice(rows, at, column) { fail out_of_order(rows[at]) }
        if hour(rows[at].minute) == hour(minute) { fail out_of_order(row) }
      }

      if not clocks_went_back(last.minute, minute) { fail out_of_order(row) }
      step_back = rows.size
    }

    rows.push(row)
  }

  if step_back is some(at) and is_pasted_twice(rows, at, column) { fail out_of_order(rows[at]) }
  (rows, repeated_hours)
}

fn out_of_order(row: Row) -> Mistake {
  message = "{clock.format(row.minute)} isn't later than the reading before it"
  Mistake { line: row.line, message }
}

// Whether the step back to the row at `at` is short of a whole hour, and only gives the same water
// again. That's two downloads that overlap, though its times may pass for the clocks going back.
fn is_pasted_twice(rows: [Row], at: Size, column: Column) -> Bool {
  if rows[at - 1].minute - rows[at].minute >= 59 { return false }
  earlier = Map.of(rows[..at].last_items(60), row => (row.minute, row.value))
  repeated = rows[at..].first_items(60).filter(row => earlier.has(row.minute))
  first = repeated.first() else return false
  dry_value = if column.is_running_total { first.value } else { 0 }
  repeated.all(row => row.value == earlier[row.minute])
    and repeated.any(row => row.value != dry_value)
}

// Hours since the start of 1970.
fn hour(minute: Minute) -> Int { minute.floor_div(60) }

// Summer time ends with an hour of the night that's lived twice. Minutes may be missing just then,
// but a step back of under half an hour is likelier to be rows that were pasted twice.
fn clocks_went_back(before: Minute, after: Minute) -> Bool {
  before - after >= 30 and hour(before) == hour(after) and hour(after).floor_mod(24) is 23 | 0..=3
}

// Turns running totals into each minute's amount. Also returns what was gained across gaps.
fn differences(totals: [Row]) -> (List<Row>, Int) {
  var amounts = List<Row>(), unplaced = 0
  for i in 1..totals.size {
    (before, after) = (totals[i - 1], totals[i])
    gain = Volume.of(after.value - before.value)
      else fail Mistake { line: after.line, message: "the running total goes down" }
    set_back = if clocks_went_back(before.minute, after.minute) { 60 } else { 0 }
    if after.minute + set_back > before.minute + 1 {
      unplaced += gain
    } else {
      amounts.push(Row { ..before, value: gain })
    }
  }

  (amounts, unplaced)
}

// A minute of a repeated hour has a reading if either of its rows does, so a gap there can hide.
fn half_read_hours(amounts: [Row], repeated_hours: Set<Int>) -> List<Minute> {
  var counts = Map.of(repeated_hours.keys(), repeated => (repeated, 0))
  for row in amounts {
    if edit counts.get(hour(row.minute)) is some(count) { count += 1 }
  }

  counts.filter_map((repeated, count) => if count < 120 { repeated * 60 } else { none })
}

// A minute of the repeated hour gets the water of both of its rows.
fn by_minute(rows: [Row]) -> List<Reading> {
  var readings = List<Reading>()
  for row in rows.sorted_by(row => row.minute) {
    if edit readings.last() is some(last) and last.minute == row.minute {
      last.amount = Volume.of(last.amount + row.value)
        else fail Mistake { line: row.line, message: "this minute adds up to over a billion" }
    } else {
      readings.push(Reading { minute: row.minute, amount: row.value })
    }
  }

  readings
}

pub fn parse_volume(text: Str) -> Volume? {
  number = try text.to_float()
  if number < 0.0 { return none }
  Volume.of(try (number * 1000.0).round().to_int())
}
