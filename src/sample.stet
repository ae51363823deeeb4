// A made-up household, for a first try of the command and for the tests. It keeps the true source
// of all its water, and shares no logic with the code that has to work that out.
import random { Rng }
import time
import ./clock { Minute, minutes_per_day }
import ./meter { Meter, Reading }

// What the homeowner remembers. The valves below are what the timer really does.
pub const timetable_csv = """
  zone,days,start,minutes
  Front lawn,Mon Wed Fri,05:30,20
  Back lawn,Mon Wed Fri,05:50,25
  Side strip,Mon Wed Fri,06:15,10
  Vegetable beds,Tue Thu Sat,20:00,30
  Rose drip,Tue Thu Sat,20:30,40
  """

data Valve { zone: Size, minutes: Int }

// `weekdays` count from 0 on Monday.
data Program { weekdays: List<Int>, start: Int, valves: List<Valve> }

const programs: List<Program> = [
  Program {
    weekdays: [0, 2, 4],
    start: 5 * 60 + 30,
    valves: [
      Valve { zone: 0, minutes: 18 },
      Valve { zone: 1, minutes: 26 },
      Valve { zone: 2, minutes: 12 },
    ],
  },
  Program {
    weekdays: [1, 3, 5],
    start: 20 * 60 + 5,
    valves: [Valve { zone: 3, minutes: 30 }, Valve { zone: 4, minutes: 45 }],
  },
]

// Days count from 0, and flows are in gallons a minute.
pub data Household {
  seed: Int = 1,
  days: Int = 21,
  people: Int = 3,
  draws: List<F64> = [11.5, 8.4, 4.6, 3.2, 1.3],
  timer_late: Int = 37,             // minutes
  timer_drift: Int = 0,             // seconds a day
  timer_reset: (Int, Int)? = none,  // from this day on, it's this many minutes late
  run_percent: Int = 100,           // the timer's seasonal adjustment
  pause: Int = 0,                   // seconds between one valve and the next
  skipped_days: List<Int> = [],
  broken_head: Fault? = none,
  leak: (Int, F64)? = none,  // from the afternoon of this day on
  tick: Int = 10,            // the least that the meter counts, in thousandths of a gallon
}

// From this day on, the zone draws this much more.
pub data Fault { zone: Size, day: Int, extra: F64 }

pub fn troubled() -> Household {
  Household {
    skipped_days: [7],
    broken_head: Fault { zone: 1, day: 13, extra: 4.5 },
    leak: (15, 0.22),
  }
}

// The gallons that each source drew in each minute.
pub data Truth { zones: List<List<F64>>, leak: List<F64>, indoors: List<F64> }

// A Monday.
fn first_minute() -> Minute {
  clock.midnight(time.Date.of(2026, 7, 6) else panic("that's a date"))
}

pub fn Household.simulate(self) -> (Meter, Truth) {
  var rng = random.new(@seed)
  dry = List.filled(@days * minutes_per_day, 0.0)
  var truth = Truth { zones: List.filled(@draws.size, dry), leak: dry, indoors: dry }
  for day in 0..@days {
    @water_the_yard(day, edit truth.zones, edit rng)
    for _ in 0..@people { live_a_day(day, edit truth.indoors, edit rng) }
  }

  if @leak is some((day, flow)) {
    pour(edit truth.leak, day * 86_400 + 15 * 3600, @days * 86_400, flow)
  }

  (@measure(truth, edit rng), truth)
}

fn Household.water_the_yard(self, day: Int, edit zones: List<List<F64>>, edit rng: Rng) {
  if @skipped_days.has(day) { return }
  late = if @timer_reset is some((from, minutes)) and day >= from { minutes } else { @timer_late }
  for program in programs {
    if not program.weekdays.has(day % 7) { continue }
    var at = day * 86_400 + (program.start + late) * 60 + 23 + day * @timer_drift
    for valve in program.valves {
      var flow = @draws[valve.zone]
      if @broken_head is some(fault) and fault.zone == valve.zone and day >= fault.day {
        flow += fault.extra
      }

      pressure = 1.0 + 0.015 * rng.normal()
      seconds = valve.minutes * 60 * @run_percent / 100
      pour(edit zones[valve.zone], at, seconds, flow * pressure)
      at += seconds + @pause
    }
  }
}

// One person's shower, flushes and taps, and now and then the laundry or a hose.
fn live_a_day(day: Int, edit indoors: List<F64>, edit rng: Rng) {
  morning = day * 86_400 + 6 * 3600
  shower = if rng.chance(0.7) { rng.below(2 * 3600) } else { 14 * 3600 + rng.below(2 * 3600) }
  pour(edit indoors, morning + shower, rng.between(300, 720), 2.0 + 0.2 * rng.float())
  for _ in 0..5 { pour(edit indoors, morning + rng.below(17 * 3600), 40, 2.4) }
  for _ in 0..10 {
    pour(edit indoors, morning + rng.below(17 * 3600), rng.between(10, 90), 0.6 + rng.float())
  }

  if rng.chance(0.3) { pour(edit indoors, morning - rng.below(6 * 3600), 40, 2.4) }
  if rng.chance(0.2) {
    wash = morning + 3 * 3600 + rng.below(11 * 3600)
    for fill in 0..2 { pour(edit indoors, wash + fill * 1500, 260, 3.4) }
  }

  if rng.chance(0.04) {
    pour(edit indoors, morning + 3 * 3600 + rng.below(9 * 3600), rng.between(300, 1500), 6.0)
  }
}

// Adds a steady flow. What falls outside the simulated days isn't metered.
fn pour(edit minutes: List<F64>, start: Int, seconds: Int, flow: F64) {
  stop = start + seconds
  for minute in max(start / 60, 0)..min(stop.ceil_div(60), minutes.size) {
    minutes[minute] += flow * F64(min(stop, minute * 60 + 60) - max(start, minute * 60)) / 60.0
  }
}

// The meter wobbles a little, and carries what's less than a tick over to the next minute.
fn Household.measure(self, truth: Truth, edit rng: Rng) -> Meter {
  first = first_minute()
  var readings = List<Reading>(), uncounted = 0
  for minute, indoors in truth.indoors {
    var gallons = indoors + truth.leak[minute]
    for zone in truth.zones { gallons += zone[minute] }
    wobble = 0.985 + 0.03 * rng.float()
    uncounted += (gallons * wobble * 1000.0).round().to_int() else panic("the flows are small")
    readings.push(Reading { minute: first + minute, amount: uncounted - uncounted % @tick })
    uncounted %= @tick
  }

  Meter { unit: :gallons, readings }
}

pub fn readings_csv(meter: Meter) -> Text {
  var text = "time,{meter.unit.name}\n"
  for reading in meter.readings {
    text.add("{clock.format(reading.minute)},{F64(reading.amount) / 1000.0}\n")
  }

  text
}

test "the sample's readings are read back as they were written" {
  (made, _) = Household { days: 2 }.simulate()
  expect meter.parse(readings_csv(made)) == made
}
