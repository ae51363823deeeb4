// The overnight rule, which leaks.stet is proved to follow. It shares no code and no constant with
// that, so that one slip can't change both.
import ./leaks { Night }
import ./meter { Reading }

// Each night that can be judged is there with its verdict, in order, and no other is.
pub spec fn follows_rule(all: [Night], readings: [Reading], is_watering: [Bool]) -> Bool {
  is_watering.size == readings.size
    and (every night in all { is_judged_rightly(night, readings, is_watering) })
    and are_in_order(all, readings.size)
    and every from in 0..readings.size {
      every to in from..=readings.size {
        if can_be_judged(readings, is_watering, from, to) {
          any night in all { night.from == from and night.to == to }
        }
      }
    }
}

pub spec fn are_in_order(all: [Night], reading_count: Int) -> Bool {
  (every night in all { night.from <= night.to <= reading_count }) and every later in 0..all.size {
    every earlier in 0..later { all[earlier].to <= all[later].from }
  }
}

// `from..to` are all the readings from a midnight to 06:00. There are four hours of them, and one
// hour without sprinklers.
pub spec fn can_be_judged(readings: [Reading], is_watering: [Bool], from: Int, to: Int) -> Bool {
  0 <= from
    and from + 240 <= to <= readings.size == is_watering.size
    and is_night(readings, midnight_before(readings[from]), from, to)
    and is_watering[from..to].count(is_on => not is_on) >= 60
}

pub spec fn midnight_before(reading: Reading) -> Int { reading.minute.floor_div(1440) * 1440 }

pub spec fn is_night(readings: [Reading], midnight: Int, from: Int, to: Int) -> Bool {
  every at, reading in readings {
    (from <= at < to) == (midnight <= reading.minute < midnight + 360)
  }
}

pub spec fn is_judged_rightly(night: Night, readings: [Reading], is_watering: [Bool]) -> Bool {
  can_be_judged(readings, is_watering, night.from, night.to)
    and night.midnight == midnight_before(readings[night.from])
    and has_verdict(
      night,
      readings[night.from..night.to],
      is_watering[night.from..night.to],
      late_marks(readings)[night.from..night.to],
      tick_of(readings),
    )
}

// The leak is the flow of the quietest hour, unless the meter shows a stop.
pub spec fn has_verdict(
  night: Night,
  own: [Reading],
  is_watering: [Bool],
  late: [Bool],
  tick: Int,
) -> Bool {
  is_quietest(night.hourly, idle_amounts(own, is_watering))
    and night.leak
      == if shows_stop(own, late, night.hourly, tick) { 0 } else { night.hourly.ceil_div(60) }
}

pub spec fn tick_of(readings: [Reading]) -> Int {
  readings.map(reading => reading.amount).filter(amount => amount > 0).min() else 0
}

pub spec fn idle_amounts(own: [Reading], is_watering: [Bool]) -> [Int] {
  decreases own.size

  if own.size == 0 or own.size != is_watering.size { return [] }
  last = own.size - 1
  idle_amounts(own[..last], is_watering[..last])
    + if is_watering[last] { [] } else { [Int(own[last].amount)] }
}

pub spec fn is_quietest(hourly: Int, idle: [Int]) -> Bool {
  (every hour in 0..idle.size / 60 { hourly <= idle[hour * 60..hour * 60 + 60].sum() })
    and any hour in 0..idle.size / 60 { hourly == idle[hour * 60..hour * 60 + 60].sum() }
}

// A minute that reads 0 is late if each of the five before it reads above zero, and the one after
// it reads at least one and a half times the one before. All six have readings.
pub spec fn is_late(readings: [Reading], at: Int) -> Bool {
  5 <= at < readings.size - 1
    and readings[at].amount == 0
    and (every near in at - 5..at + 1 { readings[near + 1].minute == readings[near].minute + 1 })
    and (every near in at - 5..at { readings[near].amount > 0 })
    and 2 * readings[at + 1].amount >= 3 * readings[at - 1].amount
}

pub spec fn late_marks(readings: [Reading]) -> [Bool] {
  range_list(0, readings.size).map(at => is_late(readings, at))
}

// A dry spell is a stop if it's over 15 minutes, or over one and a half waits for a tick. A late
// minute is no part of one.
pub spec fn shows_stop(own: [Reading], late: [Bool], hourly: Int, tick: Int) -> Bool {
  any to in 1..=own.size {
    any from in 0..to {
      is_still(own, late, from, to) and (to - from > 15 or (to - from) * hourly > tick * 90)
    }
  }
}

pub spec fn is_still(own: [Reading], late: [Bool], from: Int, to: Int) -> Bool {
  is_dry(own, from, to) and late.size == own.size and every at in from..to { not late[at] }
}

// A minute with no reading may have had a tick, so it's no part of a dry spell.
pub spec fn is_dry(own: [Reading], from: Int, to: Int) -> Bool {
  0 <= from <= to <= own.size
    and (every at in from..to { own[at].amount == 0 })
    and every at in from + 1..to { own[at].minute == own[at - 1].minute + 1 }
}

// `leaked` is the water that's drawn as a leak in each reading. A night whose flow stopped has
// none, and any other has its leak in each minute, as far as the meter shows that much. No stretch
// has more than the worst night's leak lets out in it and in one wait for a tick, and no minute
// has more than that leak and one tick.
pub spec fn is_fair_to_nights(leaked: [Int], readings: [Reading], all: [Night]) -> Bool {
  leaked.size == readings.size
    and are_in_order(all, readings.size)
    and (every night in all {
      every at in night.from..night.to {
        if night.leak == 0 {
          leaked[at] == 0
        } else {
          leaked[at] >= min(night.leak, readings[at].amount)
        }
      }
    })
    and (every amount in leaked { amount <= worst_leak(all) + tick_of(readings) })
    and every to in 0..=leaked.size {
      every from in 0..=to { leaked[from..to].sum() <= (to - from + 15) * worst_leak(all) }
    }
}

pub spec fn worst_leak(all: [Night]) -> Int { all.map(night => night.leak).max() else 0 }

// The first harm: the meter moved in every minute of a night, and nobody was told.
pub proof fn never_dry_is_a_leak(
  all: [Night],
  readings: [Reading],
  is_watering: [Bool],
  from: Int,
  to: Int,
) {
  require follows_rule(all, readings, is_watering), can_be_judged(readings, is_watering, from, to)
  require every at in from..to { readings[at].amount > 0 }
  claim any night in all { night.from == from and night.leak > 0 }

  own = readings[from..to]
  idle_is_wet(own, is_watering[from..to])
  prove every last in 1..=own.size {
    every first in 0..last { not is_dry(own, first, last) }
  }
}

proof fn idle_is_wet(own: [Reading], is_watering: [Bool]) {
  require every reading in own { reading.amount > 0 }
  claim every amount in idle_amounts(own, is_watering) { amount > 0 }
}

// Nor does it go untold because the dial was late for one of those minutes.
pub proof fn one_late_reading_hides_no_leak(
  all: [Night],
  readings: [Reading],
  is_watering: [Bool],
  from: Int,
  to: Int,
  late_at: Int,
) {
  require follows_rule(all, readings, is_watering), can_be_judged(readings, is_watering, from, to)
  require from <= late_at < to, is_late(readings, late_at)
  require every at in from..to { at == late_at or readings[at].amount > 0 }
  claim any night in all { night.from == from and night.leak > 0 }

  (own, late) = (readings[from..to], late_marks(readings)[from..to])
  idle = idle_amounts(own, is_watering[from..to])
  idle_is_nearly_wet(own, is_watering[from..to], late_at - from)
  prove every hour in 0..idle.size / 60 { idle[hour * 60..hour * 60 + 60].sum() > 0 } by {
    has_water(idle[hour * 60..hour * 60 + 60])
  }

  prove every last in 1..=own.size {
    every first in 0..last { not is_still(own, late, first, last) }
  }
}

proof fn idle_is_nearly_wet(own: [Reading], is_watering: [Bool], dry_at: Int) {
  require every at, reading in own { at == dry_at or reading.amount > 0 }
  decreases own.size

  spec idle = idle_amounts(own, is_watering)
  claim every amount in idle { amount >= 0 }
  claim every at in 1..idle.size { idle[at - 1] > 0 or idle[at] > 0 }

  if own.size == 0 or own.size != is_watering.size { return }
  last = own.size - 1
  idle_is_nearly_wet(own[..last], is_watering[..last], dry_at)
}

proof fn has_water(amounts: [Int]) {
  require every amount in amounts { amount >= 0 }
  require amounts.size >= 2, amounts[0] > 0 or amounts[1] > 0
  claim amounts.sum() > 0
}

// The second: someone is sent after a leak on a night when the meter stood still, for over a
// quarter of an hour, or while that leak would have passed half again as much as it's known to
// count. Only a single minute that's late is excused.
pub proof fn a_stop_is_no_leak(
  night: Night,
  readings: [Reading],
  is_watering: [Bool],
  from: Int,
  to: Int,
  counted: Reading,
) {
  require is_judged_rightly(night, readings, is_watering), night.leak > 0
  require from < to, is_dry(readings[night.from..night.to], from, to)
  require readings.has(counted), counted.amount > 0
  claim (to - from == 1 and is_late(readings, night.from + from))
    or (to - from <= 15 and 2 * (to - from) * (night.leak - 1) < 3 * counted.amount)

  prove (to - from) * (night.leak - 1) * 60 < (to - from) * night.hourly
}
