// Flow that never stops overnight, and how much of each minute's water it accounts for.
import ./clock { Minute }
import ./meter { Reading }
import ./overnight {
  are_in_order, is_fair_to_nights, worst_leak, can_be_judged, follows_rule, has_verdict,
  idle_amounts, is_judged_rightly, is_night, is_quietest, is_still, late_marks, midnight_before,
  shows_stop, tick_of,
}
import ./ticks { least_amount }

// A night runs from midnight to 06:00, and is judged if it has four hours of readings.
const night_minutes = 6 * 60
const least_readings = 4 * 60

// A meter may show a slow leak as a tick every few minutes. After this many, it has stopped.
const longest_dry_spell = 15

// A dry minute can be a late reading only if the meter moved in this many minutes before it.
const wet_before_late = 5

// The readings of the night are those in `from..to`. `hourly` is the water of its quietest hour.
// `leak` is a flow, and is 0 if the flow stopped. `least` is its smallest amount above zero.
pub data Night { midnight: Minute, from: Size, to: Size, hourly: Size, leak: Size, least: Size }

// `is_watering` says for each reading whether a zone was running.
pub fn nights(readings: [Reading], is_watering: [Bool]) -> List<Night> {
  require is_watering.size == readings.size
  proved require meter.is_in_order(readings)
  claim follows_rule(result, readings, is_watering)

  tick = least_amount(readings)
  late = late_readings(readings)
  var found = List<Night>(), from = 0
  while from < readings.size {
    // The nights before `from` are all there, in order and rightly judged.
    invariant 0 <= from <= readings.size
    invariant from == 0
      or from == readings.size
      or readings[from - 1].minute < midnight_before(readings[from])
    invariant every night in found { is_judged_rightly(night, readings, is_watering) }
    invariant every night in found { night.to <= from }
    invariant every later in 0..found.size {
      every earlier in 0..later { found[earlier].to <= found[later].from }
    }

    invariant every first in 0..from {
      every to in first..=readings.size {
        if can_be_judged(readings, is_watering, first, to) {
          any night in found { night.from == first and night.to == to }
        }
      }
    }

    midnight = clock.day(readings[from].minute) * clock.minutes_per_day
    to = count_before(readings, midnight + night_minutes)
    next = count_before(readings, midnight + clock.minutes_per_day)
    proof in_order(readings)
    prove from <= to <= next and from < next
    prove is_night(readings, midnight, from, to)
    prove every first in from..next { midnight_before(readings[first]) == midnight }
    prove every first in from..next {
      every last in first..=readings.size {
        if can_be_judged(readings, is_watering, first, last) { first == from and last == to }
      }
    }

    if judge(readings[from..to], is_watering[from..to], late[from..to], midnight, from, tick)
        is some(night) {
      found.push(night)
    }

    from = next
  }

  found
}

fn count_before(readings: [Reading], minute: Minute) -> Size {
  proved require meter.is_in_order(readings)
  claim result <= readings.size
  claim every at, reading in readings { (at < result) == (reading.minute < minute) }

  readings.partition_point(reading => reading.minute < minute)
}

proof fn in_order(readings: [Reading]) {
  require every at in 1..readings.size { readings[at - 1].minute < readings[at].minute }
  claim every later in 0..readings.size {
    every earlier in 0..later { readings[earlier].minute < readings[later].minute }
  }
}

// Whether each reading is dry only because the dial was late, and showed its water in the next.
fn late_readings(readings: [Reading]) -> List<Bool> {
  claim result == late_marks(readings)

  List.filled_by(readings.size, at => is_late(readings, at))
}

fn is_late(readings: [Reading], at: Size) -> Bool {
  require at < readings.size
  claim result == overnight.is_late(readings, at)

  if readings[at].amount > 0 or at < wet_before_late or at + 1 == readings.size { return false }
  for before in at - wet_before_late..at {
    if readings[before].amount == 0 or readings[before].minute != readings[before + 1].minute - 1 {
      return false
    }
  }

  next = readings[at + 1]
  next.minute - 1 == readings[at].minute and next.amount * 2 >= readings[at - 1].amount * 3
}

// `own` are the night's readings, and the first of them is at `from`.
fn judge(
  own: [Reading],
  is_watering: [Bool],
  late: [Bool],
  midnight: Minute,
  from: Size,
  tick: Size,
) -> Night? {
  require is_watering.size == own.size, late.size == own.size
  claim (result is not none) == (own.size >= 240 and is_watering.count(is_on => not is_on) >= 60)
  claim if result is some(night) {
    night.midnight == midnight
      and night.from == from
      and night.to == from + own.size
      and has_verdict(night, own, is_watering, late, tick)
  }

  if own.size < least_readings { return none }
  hourly = try quietest_hour(own, is_watering)
  leak = if has_stop(own, late, hourly, tick) { 0 } else { hourly.ceil_div(60) }
  Night { midnight, from, to: from + own.size, hourly, leak, least: least_amount(own) }
}

// The water of the quietest hour without sprinklers, or none if they left no hour free.
fn quietest_hour(own: [Reading], is_watering: [Bool]) -> Size? {
  require is_watering.size == own.size
  claim (result is not none) == (is_watering.count(is_on => not is_on) >= 60)
  claim if result is some(hourly) { is_quietest(hourly, idle_amounts(own, is_watering)) }

  var idle = List<Int>()
  for at, reading in own {
    invariant idle == idle_amounts(own[..at], is_watering[..at])
    invariant idle.size == is_watering[..at].count(is_on => not is_on)

    if not is_watering[at] { idle.push(reading.amount) }
  }

  hours = List.filled_by(idle.size / 60, hour => idle[hour * 60..hour * 60 + 60].sum())
  try hours.min()
}

// Whether the meter stood still for well over the time that this much an hour takes to move it.
fn has_stop(own: [Reading], late: [Bool], hourly: Size, tick: Size) -> Bool {
  require late.size == own.size
  claim result == shows_stop(own, late, hourly, tick)

  var dry_minutes = 0
  for at, reading in own {
    invariant every from in 0..at {
      if is_still(own, late, from, at) { at - from <= dry_minutes }
    }

    if at > 0 and reading.minute - 1 != own[at - 1].minute { dry_minutes = 0 }
    dry_minutes = if reading.amount == 0 and not late[at] { dry_minutes + 1 } else { 0 }
    prove is_still(own, late, at + 1 - dry_minutes, at + 1)

    if dry_minutes > longest_dry_spell or dry_minutes * hourly > tick * 90 { return true }
  }

  false
}

// The leak's part of each reading.
pub fn amounts(readings: [Reading], all_nights: [Night]) -> List<Size> {
  proved require are_in_order(all_nights, readings.size)
  claim result.size == readings.size
  claim every at, amount in result { 0 <= amount <= readings[at].amount }
  claim is_fair_to_nights(result, readings, all_nights)

  flows = leak_flows(readings, all_nights)
  spec worst = worst_leak(all_nights)

  // What leaks between the meter's ticks is owed until the next one. Any more than a tick
  // would have moved the meter, so it didn't leak.
  tick = least_amount(readings)
  var paid = List<Size>(), owed: Size = 0
  for at, reading in readings {
    invariant paid.size == at
    invariant every i, amount in paid {
      min(flows[i], readings[i].amount) <= amount <= min(16 * flows[i], readings[i].amount)
    }

    invariant every from in 0..=at {
      paid[from..].sum() + min(owed, 15 * worst) <= (at - from + 15) * worst
    }

    invariant every to in 0..=at {
      every from in 0..=to { paid[from..to].sum() <= (to - from + 15) * worst }
    }

    owed = min(owed, min(tick, flows[at] * longest_dry_spell)) + flows[at]
    amount = min(owed, reading.amount)
    paid.push(amount)
    owed -= amount
  }

  paid
}

// The leak's flow at each reading. A night's leak is followed into the day on both sides, for as
// long as the flow keeps up and no other night says otherwise.
fn leak_flows(readings: [Reading], all_nights: [Night]) -> List<Size> {
  proved require are_in_order(all_nights, readings.size)
  claim result.size == readings.size
  claim every flow in result { flow <= worst_leak(all_nights) }
  claim every night in all_nights {
    every at in night.from..night.to { result[at] == night.leak }
  }

  tick = least_amount(readings)
  late = late_readings(readings)
  var flows: List<Size> = List.filled(readings.size, 0)
  for index, night in all_nights {
    invariant every other, known in all_nights {
      every at in known.from..known.to {
        flows[at] == if other < index { known.leak } else { 0 }
      }
    }

    if night.leak == 0 { continue }
    first = all_nights.get(index - 1)?.to else 0
    end = all_nights.get(index + 1)?.from else readings.size
    earlier =
      reach(readings[first..night.from].reversed(), late[first..night.from].reversed(), night, tick)
    later = reach(readings[night.to..end], late[night.to..end], night, tick)
    raise(edit flows, night.from - earlier, night.to + later, night.leak)
  }

  flows
}

fn raise(edit flows: List<Size>, from: Int, to: Int, least: Size) {
  claim flows.size == (old flows).size
  claim every at, flow in flows {
    flow == if from <= at < to { max((old flows)[at], least) } else { (old flows)[at] }
  }

  for at in from..to { flows[at] = max(flows[at], least) }
}

// How many of these readings pass before the flow stays under half of the night's leak. It may sag
// for a while, but a dry minute is excused only if it's late, or as the wait for a tick.
fn reach(readings: [Reading], late: [Bool], night: Night, tick: Int) -> Int {
  require late.size == readings.size
  claim 0 <= result <= readings.size

  var reached = 0, shortfall = 0
  for index, reading in readings {
    if late[index] { continue }
    shortfall = max(shortfall + night.leak - 2 * reading.amount, 0)
    if shortfall > 3 * if reading.amount == 0 { tick } else { night.least } { break }
    if shortfall == 0 { reached = index + 1 }
  }

  reached
}
