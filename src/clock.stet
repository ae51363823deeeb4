// Times on the household's wall clock. There are no time zones here, since the meter's file and the
// timetable both use local time.
import time

pub const minutes_per_day = 1440
pub const minutes_per_week = 7 * minutes_per_day

// Minutes since the start of 1970.
pub type Minute = Int

// Seconds since the start of 1970.
pub type Second = Int

pub fn midnight(date: time.Date) -> Minute { date.day_number() * minutes_per_day }

// Days since the start of 1970.
pub fn day(minute: Minute) -> Int { minute.floor_div(minutes_per_day) }

pub fn date(minute: Minute) -> time.Date { time.Date.from_day_number(day(minute)) }

pub fn minute_of_day(minute: Minute) -> Int { minute.floor_mod(minutes_per_day) }

pub type Period = day | week

// The midnight that starts the minute's day, or its week. 1970's first Monday was its fifth day.
pub fn Period.start(self, minute: Minute) -> Minute {
  match self {
    :day => minute - minute_of_day(minute)
    :week => minute - (minute - 4 * minutes_per_day).floor_mod(minutes_per_week)
  }
}

// Reads "5:30", "05:30" or "05:30:00" as minutes since midnight. Seconds are dropped.
pub fn parse_time_of_day(text: Str) -> Int? {
  padded = if text.find(':') == 1 { "0{text}" } else { "{text}" }
  parsed = try time.TimeOfDay.parse(padded)
  parsed.hour * 60 + parsed.minute
}

// Reads "2026-07-01 05:30" or "2026-07-01T05:30".
pub fn parse(text: Str) -> Minute? {
  (date_text, time_of_day) = if text.has('T') { text.cut('T') } else { text.cut(' ') }
  midnight(try time.Date.parse(date_text)) + (try parse_time_of_day(try time_of_day))
}

pub fn format_time_of_day(minute: Minute) -> Text {
  within_day = minute_of_day(minute)
  "{(within_day / 60).zero_pad(2)}:{(within_day % 60).zero_pad(2)}"
}

pub fn format(minute: Minute) -> Text { "{date(minute)} {format_time_of_day(minute)}" }

// The calendar repeats every 400 years.
const minutes_per_cycle = 146_097 * minutes_per_day

// Such as "Jul 6". This works for the Monday before year 0 too, which has no `date`.
pub fn short_date(minute: Minute) -> Text {
  alike = date(minute.floor_mod(minutes_per_cycle))
  "{time.month_names[alike.month - 1][..3]} {alike.day}"
}

pub fn long_date(minute: Minute) -> Text { "{short_date(minute)}, {date(minute).year}" }

pub fn weekday(minute: Minute) -> Str {
  ["Mon", "Tue", "Wed", "Thu", "Fri", "Sat", "Sun"][date(minute).weekday() - 1]
}

expect parse("1970-01-02 0:05") == 1445
expect parse("1970-01-02T00:05:59") == 1445
expect parse("2026-02-30 05:00") is none
expect parse("2026-02-03 24:00") is none
expect parse("2026-02-03") is none
expect format(-1) == "1969-12-31 23:59"
expect format(Period.week.start(-1)) == "1969-12-29 00:00"

expect parse(each("2026-07-06 00:00", "2026-07-12 23:59")).map(minute => Period.week.start(minute))
  == parse("2026-07-06 00:00")
