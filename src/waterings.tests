// Which days count against a zone, in a yard that's watered from 05:00.
import ./findings
import ./fixtures { day, meter_of, repeated, report_of, yard_of }
import ./meter { Meter }

const plan = yard_of([20, 20, 10])

const front = (20, 11.0)
const back = (20, 8.0)
const side = (10, 5.0)
const dead = (20, 0.0)

// A day with these flows from this minute on. A tap at midnight shows that the meter is a fine one.
fn watering_at(start: Int, flows: List<(Int, F64)>) -> List<(Int, F64)> {
  day([(1, 0.4), (start - 1, 0.0)] + flows, start: 0)
}

fn after_five_sound_days(later: List<(Int, F64)>, start: Int = 300) -> Meter {
  meter_of(repeated(5, watering_at(start, [front, back, side])) + later)
}

// The meter with readings only in `from..to` of each day.
fn read_only(meter: Meter, from: Int, to: Int) -> Meter {
  Meter { ..meter, readings: meter.readings.filter(one => from <= one.minute % 1440 < to) }
}

fn missed(meter: Meter, lines: Str = plan) -> List<Int> {
  report_of(meter, lines).zones.map(zone => Int(zone.missed))
}

test "a watering needs its readings where the timer's clock puts it" {
  start = 300 + each(0, 47, -93, 400)
  meter = after_five_sound_days(repeated(2, watering_at(start, [front, back])), start)
  expect missed(read_only(meter, start - 5, start + 50)) == [0, 0, 2]
  expect missed(read_only(meter, start - 5, start + 49)) == [0, 0, 0]
}

test "waterings are still missed if the clock is set again just as a valve dies" {
  start = 300 + each(-120, -20, 15, 60, 500)
  meter = after_five_sound_days(repeated(3, watering_at(start, [front, dead, side])))
  expect missed(meter) == [0, 3, 0]
  expect missed(after_five_sound_days(repeated(3, watering_at(start, [front])))) == [0, 3, 3]
}

test "a first zone that's turned off is told from one that ran before the readings began" {
  turned_off = after_five_sound_days(repeated(3, watering_at(300, [back, side])))
  expect missed(read_only(turned_off, 290, 370)) == [3, 0, 0]
  set_early = after_five_sound_days(repeated(3, watering_at(280, [front, back, side])))
  expect missed(read_only(set_early, each(281..=300), 370)) == [0, 0, 0]
}

test "what a gap leaves of a watering isn't taken for one that's late" {
  twins = watering_at(300, [(18, 11.5), (7, 11.5)])
  var meter = meter_of(repeated(9, twins))
  meter.readings.retain(one => one.minute < 6 * 1440 or one.minute % 1440 >= 313)
  expect missed(meter, "A,daily,05:00,18\nB,daily,05:00,7") == [0, 0]
}

test "a watering counts though its runs come too early to be the timetable's" {
  evening = [(740, 0.0), (25, 9.1), (15, 13.7)]
  sound = watering_at(300, [(50, 4.2), (10, 12.0)] + evening)
  turned_off = watering_at(300, [(10, 12.0), (50, 0.0)] + evening)
  lines = "Drip,daily,05:00,50\nLawn,daily,05:00,10\nA,daily,18:20,25\nB,daily,18:20,15"
  meter = meter_of(repeated(5, sound) + repeated(2, turned_off))
  expect missed(meter, lines) == [2, 0, 0, 0]
}

test "a zone that's started by hand on rain days doesn't make the others miss them" {
  starts: List<Int> = each([840, 840], [840, 850, 833, 845], [600, 1100, 900])
  expect missed(after_five_sound_days(starts.flat_map(start => watering_at(start, [front]))))
    == [0, 0, 0]
}

test "a run by hand is a zone's last run too" {
  without = watering_at(300, [front, dead, side])
  by_hand = watering_at(300, [front, dead, side, (500, 0.0), back])
  expect missed(after_five_sound_days(repeated(3, without) + by_hand)) == [0, 0, 0]

  meter = after_five_sound_days(without + by_hand + repeated(2, without))
  said = findings.of(report_of(meter, plan))[0]
  expect said.title == "Back hasn't run since Jan 7" and said.detail.starts_with("It missed 2 ")
}

test "a zone misses a watering once however often it's listed, and only if it's listed" {
  twice = "{plan}\nBack,daily,05:50,20"
  sound = watering_at(300, [front, back, side, back])
  expect missed(meter_of(repeated(5, sound) + watering_at(300, [front, dead, side])), twice)
    == [0, 1, 0]

  // January 1, 1970 was a Thursday.
  week = repeated(5, watering_at(300, [front, back, side]))
    + repeated(2, watering_at(300, [front, back]))
  some_days = plan.replace("Side,daily", "Side,Thu Fri Sat Sun Mon")
  expect missed(meter_of(week), some_days) == [0, 0, 0]
}

test "a zone that was never found, or that waters alone, misses nothing" {
  expect missed(meter_of(repeated(5, watering_at(300, [front, dead, side])))) == [0, 0, 0]

  alone =
    repeated(5, watering_at(300, [front, (31, 0.0), back])) + repeated(3, watering_at(300, [front]))
  lines = "Front,daily,05:00,20\nBack,daily,05:51,20"
  expect missed(meter_of(alone), lines) == [0, 0]
  expect missed(meter_of(alone), lines.replace("05:51", "05:50")) == [0, 3]
}

test "a long first zone isn't called stopped when the readings have just its end" {
  flows = [(40, 6.5), back, side]
  meter = meter_of(repeated(5, watering_at(300, flows)) + repeated(3, watering_at(260, flows)))
  lines = "A,daily,05:00,40\nB,daily,05:00,20\nC,daily,05:00,10"
  expect missed(read_only(meter, each(285..=300), 380), lines) == [0, 0, 0]
}

test "a clock that drifts or is set again is still followed once the first zone is turned off" {
  starts: List<Int> = each([300, 300, 360, 360, 360], [302, 304, 306, 308, 310])
  meter = after_five_sound_days(starts.flat_map(start => watering_at(start, [back, side])))
  expect report_of(meter, plan).timer_lateness[5..] == starts.map(start => (start - 300) * 60)
}
