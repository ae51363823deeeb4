// Made-up homes, each with its own zones, timetable, meter and habits. They share nothing with the
// program's sample, which the estimates were tuned on.
import random { Rng }
import ./clock { Minute, Second }
import ./fixtures { report_of }
import ./meter { Meter, Reading, Unit }
import ./report { Report }
import ./stack
import ./timetable

// Flows are in thousandths of a gallon a minute. `days` are as in the timetable.
pub data Valve { minutes: Int, flow: Int, days: Text = "daily" }

pub fn Valve.runs_on(self, day: Int) -> Bool {
  listed = timetable.parse_days(@days) else panic("a test's days can be read")
  listed.include(clock.date(day * clock.minutes_per_day))
}

// From this day on, the zone draws this much of what it did.
pub data Change { zone: Size, day: Int, percent: Int }

// From this day on, the zone has no water. If its valve is dead, the timer still gives it its time.
pub data Shutoff { zone: Size, day: Int, is_dead: Bool }

// On each of these days, the zone's valve stays open for so many minutes after its run.
pub data Sticking { zone: Size, days: List<Int>, minutes: Int }

// From this day on, each run takes this much of the time that it did.
pub data Adjustment { day: Int, percent: Int }

// From this day on, a leak starts so many minutes before each day's watering is due to begin, and
// stops so many after it's due to end.
pub data Spill { day: Int, flow: Int, before: Int, after: Int }

// Valves that run in turn at another time of day, before day `until`. Their zones come last.
pub data Program { valves: List<Valve>, start: Second, days_apart: Int, until: Int }

// Times of day are in seconds. The valves run in turn from `start`.
pub data Home {
  seed: Int,
  valves: List<Valve>,
  start: Second,
  days: Int = 42,
  days_apart: Int = 1,
  rain_percent: Int = 0,     // the timer skips this many of its days
  rain_from: Int? = none,    // it skips every day from this one on
  weather_percent: Int = 0,  // each day it makes the runs up to this much longer or shorter
  pause: Int = 0,
  timer_late: Int = 0,         // minutes
  guess_percent: Int = 100,    // the timetable gives this much of each run's true minutes
  showers: List<Second> = [],  // each is taken daily, within a quarter of an hour of its time
  second_program: Program? = none,
  change: Change? = none,
  shutoff: Shutoff? = none,
  sticking: Sticking? = none,
  adjustment: Adjustment? = none,
  leak: Int = 0,  // it flows from noon on the middle day
  spill: Spill? = none,
  unit: Unit = :gallons,
  tick: Int = 10,  // the least that the meter counts, in thousandths of its unit
  last_place: Int = 1,  // its dial is rounded to this many of those before it's written down
  unread: List<(Minute, Minute)> = [],  // the minutes in each `from..to` have no readings
}

// A steady flow, and the layer of the chart that it belongs in.
pub data Use { layer: Size, start: Second, stop: Second, flow: Int }

pub fn Use.seconds_in(self, minute: Minute) -> Int {
  max(min(@stop, minute * 60 + 60) - max(@start, minute * 60), 0)
}

// What the report says of a home, beside what really happened there.
pub data Outcome { shown: Report, uses: List<Use> }

// A home with sound zones and no leak, whose people shower in the morning or the evening.
pub fn drawn(seed: Int) -> Home {
  var rng = random.stream(seed, 0)
  valves = List.filled_by(rng.between(2, 6), _ => Valve {
    minutes: rng.between(6, 30),
    flow: 100 * rng.between(40, 160),
  })

  is_metric = rng.chance(0.25)
  Home {
    seed,
    valves,
    start: 3600 * [2, 4, 5, 6, 7, 19, 21][rng.below(7)] + rng.below(3600),
    days_apart: rng.between(1, 3),
    rain_percent: [0, 15][rng.below(2)],
    pause: if rng.chance(0.5) { 0 } else { rng.between(1, 120) },
    timer_late: if rng.chance(0.5) { 0 } else { rng.between(-720, 720) },
    guess_percent: if rng.chance(0.5) { 100 } else { rng.between(75, 130) },
    showers: List.filled_by(rng.between(1, 4), _ => {
      3600 * [6, 7, 7, 21][rng.below(4)] + rng.below(3600)
    }),
    unit: if is_metric { :liters } else { :gallons },
    tick: if is_metric { [100, 1000][rng.below(2)] } else { [10, 100][rng.below(2)] },
  }
}

// The same home, with its watering moved to end just when everyone showers.
pub fn Home.ending_at_shower_time(self) -> Home {
  seven = 7 * 3600 + @start % 60
  Home { ..self, start: seven - @round_seconds(), showers: @showers.map(_ => seven) }
}

// The same home, with its watering moved to begin just when everyone showers.
pub fn Home.starting_at_shower_time(self) -> Home {
  seven = 7 * 3600 + @start % 60
  Home { ..self, start: seven, showers: @showers.map(_ => seven) }
}

// Whether two valves in a row are within 6% of each other.
pub fn Home.has_twins(self) -> Bool {
  for turn in 1..@valves.size {
    (before, after) = (@valves[turn - 1].flow, @valves[turn].flow)
    if (before - after).abs() * 100 <= 6 * max(before, after) { return true }
  }

  false
}

pub fn Home.round_seconds(self) -> Int {
  @valves.sum(valve => valve.minutes * 60 + @pause) - @pause
}

pub fn Home.outcome(self) -> Outcome {
  var rng = random.stream(@seed, 1), uses = List<Use>()
  for day in 0..@days {
    is_rainy = @rain_from is some(first) and day >= first
    if day % @days_apart == 0 and rng.below(100) >= @rain_percent and not is_rainy {
      uses.append(@watering(day, edit rng))
    }

    if @second_program is some(second) and day % second.days_apart == 0 and day < second.until {
      uses.append(second.watering(day, first_zone: @valves.size, pause: @pause))
    }

    if @spill is some(spill) and day >= spill.day {
      due = day * 86_400 + @start
      (start, stop) = (due - spill.before * 60, due + @round_seconds() + spill.after * 60)
      uses.push(Use { layer: stack.leak_layer, start, stop, flow: spill.flow })
    }

    uses.append(@indoor_uses(day, edit rng))
  }

  start = @days / 2 * 86_400 + 12 * 3600
  uses.push(Use { layer: stack.leak_layer, start, stop: @days * 86_400, flow: @leak })
  Outcome { shown: report_of(@metered(uses, edit rng), @timetable_lines()), uses }
}

// The mains' pressure varies from day to day, and every zone's draw with it.
fn Home.watering(self, day: Int, edit rng: Rng) -> List<Use> {
  pressure = rng.between(980, 1020)
  set_percent = if @adjustment is some(set) and day >= set.day { set.percent } else { 100 }
  length_percent = set_percent + rng.between(-@weather_percent, @weather_percent)
  var uses = List<Use>(), start = day * 86_400 + @start
  for zone, valve in @valves {
    if not valve.runs_on(day) { continue }
    percent = if @change is some(change) and change.zone == zone and day >= change.day {
      change.percent
    } else {
      100
    }

    stop = start + valve.minutes * 60 * length_percent / 100
    if @shutoff is some(shutoff) and shutoff.zone == zone and day >= shutoff.day {
      if shutoff.is_dead { start = stop + @pause }
      continue
    }

    flow = valve.flow * percent * pressure / 100_000
    uses.push(Use { layer: stack.zone_layer(zone), start, stop, flow })
    if @sticking is some(stuck) and stuck.zone == zone and stuck.days.has(day) {
      uses.push(Use { layer: @other_layer(), start: stop, stop: stop + stuck.minutes * 60, flow })
    }

    start = stop + @pause
  }

  uses
}

fn Program.watering(self, day: Int, first_zone: Size, pause: Int) -> List<Use> {
  var uses = List<Use>(), start = day * 86_400 + @start
  for turn, valve in @valves {
    stop = start + valve.minutes * 60
    uses.push(Use { layer: stack.zone_layer(first_zone + turn), start, stop, flow: valve.flow })
    start = stop + pause
  }

  uses
}

fn Home.indoor_uses(self, day: Int, edit rng: Rng) -> List<Use> {
  var uses = List<(Second, Int, Int)>()  // each one's start, seconds and flow
  for usual in @showers {
    uses.push((usual + rng.between(-900, 900), rng.between(240, 840), rng.between(1600, 2600)))
    for _ in 0..4 { uses.push((waking_second(edit rng), 50, 1900)) }  // flushes

    // taps
    for _ in 0..8 {
      uses.push((waking_second(edit rng), rng.between(5, 120), 1200))
    }
  }

  dishes = 20 * 3600 + rng.below(7200)
  for fill in 0..4 { uses.push((dishes + fill * 1100, 70, 1000)) }

  // a bath
  if rng.chance(0.15) {
    uses.push((waking_second(edit rng), rng.between(300, 540), 4500))
  }

  uses.map(((start, seconds, flow)) => Use {
    layer: @other_layer(),
    start: day * 86_400 + start,
    stop: day * 86_400 + start + seconds,
    flow,
  })
}

fn Home.other_layer(self) -> Size {
  stack.other_layer(@valves.size + (@second_program?.valves.size else 0))
}

fn waking_second(edit rng: Rng) -> Second { rng.between(6 * 3600, 23 * 3600) }

fn Home.timetable_lines(self) -> Text {
  var lines = @valves.map(valve => (@start, valve))
  if @second_program is some(second) {
    lines.append(second.valves.map(valve => (second.start, valve)))
  }

  var text = ""
  for zone, (true_start, valve) in lines {
    start = clock.format_time_of_day(true_start / 60 - @timer_late)
    text.add("Zone {zone},{valve.days},{start},{(valve.minutes * @guess_percent + 50) / 100}\n")
  }

  text
}

// The meter is up to 1% off in each minute, and shows the ticks that its dial has passed.
fn Home.metered(self, uses: [Use], edit rng: Rng) -> Meter {
  var readings = List<Reading>(), dial = 0
  for minute, water in poured(uses, @days * 1440, @unit) {
    before = dial
    dial += water * rng.between(990, 1010) / 1000
    if @unread.any(((from, to)) => from <= minute < to) { continue }
    readings.push(Reading { minute, amount: @written(dial) - @written(before) })
  }

  Meter { unit: @unit, readings }
}

fn Home.written(self, dial: Int) -> Int {
  (dial / @tick * @tick + @last_place / 2) / @last_place * @last_place
}

// The water of these uses in each of the first minutes, in thousandths of the unit.
fn poured(uses: [Use], minutes: Int, unit: Unit) -> List<Int> {
  var water = List.filled(minutes, 0)
  for one in uses {
    for minute in one.start / 60..min(one.stop.ceil_div(60), minutes) {
      water[minute] += one.flow * one.seconds_in(minute) * unit.per_gallon / 60_000
    }
  }

  water
}

// The share of all the water that went to another layer than its true source's. The meter's own
// error isn't counted, since that leaves a layer over or short with no other to match it.
pub fn Outcome.misplaced(self) -> F64 {
  truth = List.filled_by(@shown.layer_count(), layer => {
    poured(@uses.filter(one => one.layer == layer), @shown.minutes.size, @shown.unit)
  })

  var moved = 0
  for at, minute in @shown.minutes {
    var over = 0, short = 0
    for layer, amount in minute.split.layers {
      over += max(amount - truth[layer][at], 0)
      short += max(truth[layer][at] - amount, 0)
    }

    moved += min(over, short)
  }

  F64(moved) / F64(report.total(@shown.minutes))
}

// How many of the report's runs are mostly at a time when no valve was open.
pub fn Outcome.false_runs(self) -> Int {
  watering = @uses.filter(one => stack.leak_layer < one.layer <= @shown.zones.size)
  @shown.runs.count(run => {
    open = watering.sum(one => max(min(one.stop, run.stop) - max(one.start, run.start), 0))
    open * 2 < run.stop - run.start
  })
}

// Whether each zone has one run for each time that its valve opened and no other, with a start and
// a stop that are within two minutes of the valve's.
pub fn Outcome.has_true_runs(self) -> Bool {
  every zone, own in @shown.zones {
    opened = @uses.filter(one => one.layer == stack.zone_layer(zone))
    own.runs.size == opened.size and every turn, run in own.runs {
      (run.start - opened[turn].start).abs() <= 120 and (run.stop - opened[turn].stop).abs() <= 120
    }
  }
}

// Each flag, such as "Zone 2 low".
pub fn Outcome.flags(self) -> List<Text> {
  @shown.zones.filter_map(zone => "{zone.name} {(try zone.trend?.flag).direction.name}")
}
