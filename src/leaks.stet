// Flow that never stops overnight, and how much of each minute's water it accounts for.
import ./clock { Minute }
import ./meter { Reading }

// A night runs from midnight to 06:00, and is judged if it has four hours of readings.
const night_minutes = 6 * 60
const least_readings = 4 * 60

// A coarse meter shows a slow leak as a tick every few minutes. After this many, it has stopped.
const longest_dry_spell = 15

// The readings of the night are those in `from..to`. `leak` is a flow, and is 0 if the flow
// stopped. `tick` is the least that the meter showed.
pub data Night { midnight: Minute, from: Size, to: Size, leak: Size, tick: Size }

// `is_watering` says for each reading whether a zone was running.
pub fn nights(readings: [Reading], is_watering: [Bool]) -> List<Night> {
  require is_watering.size == readings.size

  var found = List<Night>(), from = 0
  for day in readings.chunks_by(reading => clock.day(reading.minute)) {
    size = day.count(reading => clock.minute_of_day(reading.minute) < night_minutes)
    amounts = day[..size].map(reading => Int(reading.amount))
    if size >= least_readings
        and quietest_hour(amounts, is_watering[from..from + size]) is some(flow) {
      tick = amounts.filter(amount => amount > 0).min() else 0
      leak = if has_stop(amounts, flow, tick) { 0 } else { flow }
      midnight = clock.day(day[0].minute) * clock.minutes_per_day
      found.push(Night { midnight, from, to: from + size, leak, tick })
    }

    from += day.size
  }

  found
}

// The mean flow of the quietest hour without sprinklers, or none if they left no hour free.
fn quietest_hour(amounts: [Int], is_watering: [Bool]) -> Int? {
  var idle = List<Int>()
  for index, amount in amounts {
    if not is_watering[index] { idle.push(amount) }
  }

  idle.chunks(60).filter(hour => hour.size == 60).map(hour => hour.sum().ceil_div(60)).min()
}

// Whether the meter stood still for longer than this flow would take to move it.
fn has_stop(amounts: [Int], flow: Int, tick: Int) -> Bool {
  var dry_minutes = 0
  for amount in amounts {
    dry_minutes = if amount == 0 { dry_minutes + 1 } else { 0 }
    if dry_minutes > longest_dry_spell or dry_minutes * flow * 2 > tick * 3 { return true }
  }

  false
}

// The leak's part of each reading. A night's leak is followed into the day on both sides, for as
// long as the flow keeps up and no other night says otherwise.
pub fn amounts(readings: [Reading], all_nights: [Night]) -> List<Size> {
  var flows: List<Size> = List.filled(readings.size, 0)
  for index, night in all_nights {
    if night.leak == 0 { continue }
    before = readings[all_nights.get(index - 1)?.to else 0..night.from]
    after = readings[night.to..all_nights.get(index + 1)?.from else readings.size]
    for at in night.from - reach(before.reversed(), night)..night.to + reach(after, night) {
      flows[at] = max(flows[at], night.leak)
    }
  }

  // What leaks between a coarse meter's ticks is owed until the next one.
  var owed = 0
  for at, reading in readings {
    owed = min(owed, flows[at] * longest_dry_spell) + flows[at]
    flows[at] = min(owed, reading.amount)
    owed -= flows[at]
  }

  flows
}

// How many of these readings pass before the flow stays under half of the night's leak.
fn reach(readings: [Reading], night: Night) -> Int {
  var reached = 0, shortfall = 0
  for index, reading in readings {
    shortfall = max(shortfall + night.leak - 2 * reading.amount, 0)
    if shortfall > 3 * night.tick { break }
    if shortfall == 0 { reached = index + 1 }
  }

  reached
}
