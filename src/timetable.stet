// The homeowner's rough timetable, and the rounds of watering that it plans on real dates.
import time
import ./clock { Minute }
import ./input { Mistake, Table }

// A position in `Timetable.zones`.
pub type Zone = Size

pub data Timetable { zones: List<Text>, entries: List<Entry> }

// One line of the timetable. `start` is in minutes since midnight.
pub data Entry { zone: Zone, days: Days, start: Int, minutes: Int }

pub type Days = odd_dates | even_dates | weekdays(List<Int>)

// One planned run, by the timetable's clock. `entry` is a position in `Timetable.entries`.
pub data Slot { entry: Size, zone: Zone, start: Minute, minutes: Int }

// Slots that follow each other closely. A timer runs them as a sequence, so if one takes longer
// than planned, the rest start late.
pub data Round { slots: List<Slot> } where slots.size > 0

pub const longest_pause_in_round = 30

const weekday_names: List<Text> = [
  "monday", "tuesday", "wednesday", "thursday", "friday", "saturday", "sunday",
]

pub fn Slot.end(self) -> Minute { @start + @minutes }

pub fn Round.start(self) -> Minute { @slots[0].start }

pub fn Round.end(self) -> Minute { @slots[@slots.size - 1].end() }

pub fn parse(text: Str) -> Timetable {
  var file = Table.new(text)
  if not ["zone", "days", "start", "minutes"].all(column => file.has_column(column)) {
    fail file.mistake("expected the columns zone, days, start and minutes")
  }

  var zones = List<Text>(), entries = List<Entry>()
  while file.next() {
    name = file.cell("zone")
    if name.is_empty() or name.chars.any(c => c.is_unsafe_to_print()) {
      fail file.mistake("expected a zone's name, on one line")
    }

    days = parse_days(file.cell("days"))
      else fail file.mistake("expected days such as Mon Wed Fri, or daily, odd or even")
    start = clock.parse_time_of_day(file.cell("start"))
      else fail file.mistake("expected a start such as 05:30 or 21:00")
    minutes =
      parse_minutes(file.cell("minutes")) else fail file.mistake("expected minutes from 1 to 1440")
    zone = zones.find_where(known => known.equals_no_case_ascii(name)) else zones.size
    if zone == zones.size { zones.push(name) }
    entries.push(Entry { zone, days, start, minutes })
  }

  if entries.is_empty() {
    fail Mistake { line: 1, message: "no zones follow the header" }
  }

  Timetable { zones, entries }
}

fn parse_minutes(text: Str) -> Int? {
  minutes = try text.to_int()
  if 1 <= minutes <= clock.minutes_per_day { minutes } else { none }
}

pub fn parse_days(text: Str) -> Days? {
  words = text.lower_ascii().replace(",", " ").replace("/", " ")
  if words == "odd" { return :odd_dates }
  if words == "even" { return :even_dates }
  if words == "daily" { return :weekdays([1, 2, 3, 4, 5, 6, 7]) }

  var weekdays = List<Int>()
  for word in words.words() {
    if word.size < 2 { return none }
    weekdays.push(1 + (try weekday_names.find_where(name => name.starts_with(word))))
  }

  if weekdays.is_empty() { none } else { :weekdays(weekdays) }
}

pub fn Days.include(self, date: time.Date) -> Bool {
  match self {
    :odd_dates => date.day % 2 == 1
    :even_dates => date.day % 2 == 0
    :weekdays(weekdays) => weekdays.has(date.weekday())
  }
}

// The rounds that are planned on these dates, which are in order. A timer opens one valve at a
// time, so a slot that would overlap the one before it waits for its turn.
pub fn Timetable.rounds(self, dates: [time.Date]) -> List<Round> {
  var rounds = List<Round>()
  for date in dates {
    for planned in @slots_on(date) {
      if edit rounds.last() is some(round) {
        slot = Slot { ..planned, start: max(planned.start, round.end()) }
        if round.continues_with(slot) {
          round.slots.push(slot)
        } else {
          rounds.push(Round { slots: [slot] })
        }
      } else {
        rounds.push(Round { slots: [planned] })
      }
    }
  }

  rounds
}

fn Round.continues_with(self, slot: Slot) -> Bool {
  slot.start - @end() <= longest_pause_in_round and slot.start - @start() < clock.minutes_per_day
}

fn Timetable.slots_on(self, date: time.Date) -> List<Slot> {
  var slots = List<Slot>()
  for index, entry in @entries {
    if not entry.days.include(date) { continue }
    start = clock.midnight(date) + entry.start
    slots.push(Slot { entry: index, zone: entry.zone, start, minutes: entry.minutes })
  }

  slots.sorted_by(slot => slot.start)
}
