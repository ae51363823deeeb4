// The district's limits on watering days, hours and a week's water, and how they're read.
import time
import ./clock { Minute }
import ./input { Mistake, Table }
import ./meter { Unit, Volume }
import ./timetable { Days, Zone }

// In minutes since midnight. They run across midnight if `end` is the earlier.
pub data Hours { start: Int, end: Int } where 0 <= start < 1440 and 0 <= end < 1440 and start != end

// One row of the file. `days` and `hours` are the allowed ones, and none means no limit.
pub data Rule { from: Minute, days: Days?, hours: Hours?, budget: Volume?, exempt: List<Zone> }
  where clock.minute_of_day(from) == 0

// Each rule holds from its midnight until the next one's.
pub data Limits { rules: List<Rule> }
  where every at in 1..rules.size { rules[at - 1].from < rules[at].from }

// The rule that's in force at this minute. There's none before the first.
pub fn Limits.on(self, minute: Minute) -> read Rule? {
  claim (result is none) == every rule in @rules { rule.from > minute }
  claim if result is some(found) {
    @rules.has(found)
      and found.from <= minute
      and every rule in @rules { not (found.from < rule.from <= minute) }
  }

  @rules[..@rules.partition_point(rule => rule.from <= minute)].last()
}

pub proof fn holds_all_day(allowed: Limits, midnight: Minute, minute: Minute) {
  require midnight.floor_mod(1440) == 0, midnight <= minute < midnight + 1440
  claim identical(allowed.on(minute), allowed.on(midnight))

  rules = allowed.rules
  prove every later in 0..rules.size {
    every earlier in 0..later { rules[earlier].from < rules[later].from }
  }
}

// Whether the minute's own date or time isn't allowed, to zones that aren't exempt.
pub fn Rule.forbids(self, minute: Minute) -> Bool {
  (@days is some(days) and not days.include(clock.date(minute)))
    or (@hours is some(hours) and not hours.include(clock.minute_of_day(minute)))
}

fn Hours.include(self, minute_of_day: Int) -> Bool {
  // Going forward from the start, the minute comes before the end does.
  claim if 0 <= minute_of_day < 1440 {
    result == ((minute_of_day - @start).floor_mod(1440) < (@end - @start).floor_mod(1440))
  }

  if @start < @end { @start <= minute_of_day < @end } else { not (@end <= minute_of_day < @start) }
}

// `unit` is that of the readings, and `zones` are the timetable's.
pub fn parse(text: Str, unit: Unit, zones: [Text]) -> Limits {
  var file = Table.new(text)
  if not ["from", "days", "hours", "exempt"].all(column => file.has_column(column)) {
    fail file.mistake("expected the columns from, days, hours, {unit.name} and exempt")
  }

  if not Unit.all.all(named => file.has_column(named.name) == (named == unit)) {
    fail file.mistake("expected one column for the budget, {unit.name}, to match the readings")
  }

  var rules = List<Rule>()
  while file.next() {
    date = time.Date.parse(file.cell("from"))
      else fail file.mistake("expected a date such as 2026-07-06")
    from = clock.midnight(date)
    if rules.last() is some(last) and from <= last.from {
      fail file.mistake("{date} isn't later than the date before it")
    }

    rules.push(Rule {
      from,
      days: read_days(file),
      hours: read_hours(file),
      budget: read_budget(file, unit),
      exempt: read_exempt(file, zones),
    })
  }

  if rules.is_empty() {
    fail Mistake { line: 1, message: "no limits follow the header" }
  }

  Limits { rules }
}

fn read_days(file: Table) -> Days? {
  cell = file.cell("days")
  if cell.is_empty() { return none }
  if cell.equals_no_case_ascii("none") { return Days.weekdays([]) }
  days = timetable.parse_days(cell)
    else fail file.mistake("expected days such as Mon Wed Fri, or daily, odd, even or none")
  days
}

fn read_hours(file: Table) -> Hours? {
  cell = file.cell("hours")
  if cell.is_empty() { return none }
  (start, end) = parse_times(cell) else fail file.mistake("expected hours such as 18:00-09:00")
  if start == end {
    fail file.mistake("the hours start and end at the same time")
  }

  Hours { start, end }
}

fn parse_times(text: Str) -> (Int, Int)? {
  (start, end) = text.cut('-')
  (try clock.parse_time_of_day(start.trim()), try clock.parse_time_of_day((try end).trim()))
}

fn read_budget(file: Table, unit: Unit) -> Volume? {
  cell = file.cell(unit.name)
  if cell.is_empty() { return none }
  budget = meter.parse_volume(cell) else fail file.mistake("expected a budget from 0 to a billion")
  budget
}

fn read_exempt(file: Table, zones: [Text]) -> List<Zone> {
  cell = file.cell("exempt")
  if cell.is_empty() { return [] }
  cell.split(';').map(name => {
    zones.find_where(known => known.equals_no_case_ascii(name.trim()))
      else fail file.mistake("the timetable has no zone called \"{name.trim()}\"")
  })
}
