// Flow that never stops overnight, and how much of each minute's water it accounts for.
import ./clock { Minute }
import ./meter { Reading }

// A night runs from midnight to 06:00, and is judged if it has four hours of readings.
const night_minutes = 6 * 60
const least_readings = 4 * 60

// A coarse meter shows a slow leak as a tick every few minutes. After this many, it has stopped.
const longest_dry_spell = 15

// The readings of the night are those in `from..to`. `leak` is a flow, and is 0 if the flow
// stopped. `least` is its smallest amount above zero.
pub data Night { midnight: Minute, from: Size, to: Size, leak: Size, least: Size }

// A meter counts no coarser than the least that it shows for any minute, by day or night.
fn least_amount(readings: [Reading]) -> Size {
  readings.map(reading => reading.amount).filter(amount => amount > 0).min() else 0
}

// `is_watering` says for each reading whether a zone was running.
pub fn nights(readings: [Reading], is_watering: [Bool]) -> List<Night> {
  require is_watering.size == readings.size

  tick = least_amount(readings)
  var found = List<Night>(), from = 0
  for day in readings.chunks_by(reading => clock.day(reading.minute)) {
    size = day.count(reading => clock.minute_of_day(reading.minute) < night_minutes)
    amounts = day[..size].map(reading => Int(reading.amount))
    if size >= least_readings
        and quietest_hour(amounts, is_watering[from..from + size]) is some(hourly) {
      leak = if has_stop(amounts, hourly, tick) { 0 } else { hourly.ceil_div(60) }
      midnight = clock.day(day[0].minute) * clock.minutes_per_day
      found.push(Night { midnight, from, to: from + size, leak, least: least_amount(day[..size]) })
    }

    from += day.size
  }

  found
}

// The water of the quietest hour without sprinklers, or none if they left no hour free.
fn quietest_hour(amounts: [Int], is_watering: [Bool]) -> Int? {
  var idle = List<Int>()
  for index, amount in amounts {
    if not is_watering[index] { idle.push(amount) }
  }

  idle.chunks(60).filter(hour => hour.size == 60).map(hour => hour.sum()).min()
}

// Whether the meter stood still for well over the time that this much an hour takes to move it.
fn has_stop(amounts: [Int], hourly: Int, tick: Int) -> Bool {
  var dry_minutes = 0
  for amount in amounts {
    dry_minutes = if amount == 0 { dry_minutes + 1 } else { 0 }
    if dry_minutes > longest_dry_spell or dry_minutes * hourly > tick * 90 { return true }
  }

  false
}

// The leak's part of each reading. A night's leak is followed into the day on both sides, for as
// long as the flow keeps up and no other night says otherwise.
pub fn amounts(readings: [Reading], all_nights: [Night]) -> List<Size> {
  tick = least_amount(readings)
  var flows: List<Size> = List.filled(readings.size, 0)
  for index, night in all_nights {
    if night.leak == 0 { continue }
    before = readings[all_nights.get(index - 1)?.to else 0..night.from]
    after = readings[night.to..all_nights.get(index + 1)?.from else readings.size]
    from = night.from - reach(before.reversed(), night, tick)
    for at in from..night.to + reach(after, night, tick) { flows[at] = max(flows[at], night.leak) }
  }

  // What leaks between a coarse meter's ticks is owed until the next one.
  var owed = 0
  for at, reading in readings {
    owed = min(owed, flows[at] * longest_dry_spell) + flows[at]
    flows[at] = min(owed, reading.amount)
    owed -= flows[at]
  }

  flows
}

// How many of these readings pass before the flow stays under half of the night's leak. It may sag
// for a while, but a dry minute is excused only as the wait for a tick.
fn reach(readings: [Reading], night: Night, tick: Int) -> Int {
  var reached = 0, shortfall = 0
  for index, reading in readings {
    shortfall = max(shortfall + night.leak - 2 * reading.amount, 0)
    if shortfall > 3 * if reading.amount == 0 { tick } else { night.least } { break }
    if shortfall == 0 { reached = index + 1 }
  }

  reached
}
