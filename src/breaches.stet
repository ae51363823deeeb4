// The dates on which a zone watered outside the allowed times.
import ./clock { Minute, minutes_per_day }
import ./limits { Limits }
import ./report { Report, SplitMinute }
import ./stack
import ./timetable { Zone }

// One zone's forbidden minutes on one date, and the water that its layer has in them.
pub data Breach { midnight: Minute, zone: Zone, minutes: List<Minute>, amount: Int }

// In order of their dates, and then of the timetable.
pub fn find(shown: Report, allowed: Limits) -> List<Breach> {
  claim are_breaches_of(result, shown, allowed)

  var found = List<Breach>()
  days = shown.starts(:day)
  for at, midnight in days {
    invariant if found.last() is some(last) { at > 0 and last.midnight <= days[at - 1] }
    invariant every done in days[..at] { has_all_of(found, done, shown, allowed) }

    found.append(breaches_on(shown, allowed, midnight))
  }

  found
}

// There's a breach for just the zones and dates with water in two or more forbidden minutes.
pub spec fn are_breaches_of(all: [Breach], shown: Report, allowed: Limits) -> Bool {
  (every breach in all { is_true_to(breach, shown, allowed) })
    and are_in_order(all)
    and every one in shown.minutes {
      has_all_of(all, one.minute - one.minute.floor_mod(1440), shown, allowed)
    }
}

spec fn are_in_order(all: [Breach]) -> Bool {
  every at in 1..all.size {
    (all[at - 1].midnight, all[at - 1].zone) < (all[at].midnight, all[at].zone)
  }
}

spec fn has_all_of(all: [Breach], midnight: Int, shown: Report, allowed: Limits) -> Bool {
  every zone in 0..shown.zones.size {
    if forbidden_water(shown, allowed, midnight, zone).size >= 2 {
      any breach in all { breach.midnight == midnight and breach.zone == zone }
    }
  }
}

spec fn is_true_to(breach: Breach, shown: Report, allowed: Limits) -> Bool {
  wet = forbidden_water(shown, allowed, breach.midnight, breach.zone)
  breach.midnight.floor_mod(1440) == 0
    and breach.zone < shown.zones.size
    and wet.size >= 2
    and breach.minutes == wet.map(one => one.minute)
    and breach.amount == wet.sum(one => own_water(one, breach.zone))
}

spec fn forbidden_water(
  shown: Report,
  allowed: Limits,
  midnight: Int,
  zone: Zone,
) -> [SplitMinute] {
  shown.minutes
    .filter(one => midnight <= one.minute < midnight + 1440)
    .filter(one => is_forbidden_water(one, allowed, zone))
}

spec fn is_forbidden_water(one: SplitMinute, allowed: Limits, zone: Zone) -> Bool {
  own_water(one, zone) > 0
    and allowed.on(one.minute) is some(rule)
    and not rule.exempt.has(zone)
    and rule.forbids(one.minute)
}

spec fn own_water(one: SplitMinute, zone: Int) -> Int { one.split.layers.get(zone + 1) else 0 }

// The harm that this rules out: a zone is blamed for a minute when it was shut, or was exempt.
pub proof fn blames_only_its_own_runs(
  breach: Breach,
  minute: Minute,
  shown: Report,
  allowed: Limits,
) {
  require is_true_to(breach, shown, allowed), breach.minutes.has(minute)
  claim allowed.on(minute) is some(rule) and not rule.exempt.has(breach.zone)
  claim any run in shown.zones[breach.zone].runs { run.seconds_in(minute) > 0 }

  if shown.minutes.find_where(one => one.minute == minute and own_water(one, breach.zone) > 0)
      is some(at) {
    report.no_water_without_a_run(shown, at, breach.zone)
  }
}

fn breaches_on(shown: Report, allowed: Limits, midnight: Minute) -> List<Breach> {
  proved require midnight.floor_mod(1440) == 0
  claim every breach in result {
    breach.midnight == midnight and is_true_to(breach, shown, allowed)
  }

  claim are_in_order(result) and has_all_of(result, midnight, shown, allowed)

  var found = List<Breach>()
  for zone in 0..shown.zones.size {
    wet = forbidden_minutes(shown, allowed, midnight, zone)
    if wet.size < 2 { continue }
    amount = report.layer_total(wet, stack.zone_layer(zone))
    found.push(Breach { midnight, zone, minutes: wet.map(one => one.minute), amount })
  }

  found
}

fn forbidden_minutes(
  shown: Report,
  allowed: Limits,
  midnight: Minute,
  zone: Zone,
) -> List<SplitMinute> {
  proved require midnight.floor_mod(1440) == 0, zone < shown.zones.size
  claim result == forbidden_water(shown, allowed, midnight, zone)

  prove every one in shown.minutes {
    if midnight <= one.minute < midnight + 1440 {
      identical(allowed.on(one.minute), allowed.on(midnight))
    }
  } by {
    if midnight <= one.minute < midnight + 1440 {
      limits.holds_all_day(allowed, midnight, one.minute)
    }
  }

  rule = allowed.on(midnight) else return []
  if rule.exempt.has(zone) { return [] }
  day = shown.between(midnight, midnight + minutes_per_day)
  prove day == shown.minutes.filter(one => midnight <= one.minute < midnight + 1440)
  prove forbidden_water(shown, allowed, midnight, zone)
    == day.filter(one => is_forbidden_water(one, allowed, zone))
  prove every one in day {
    is_forbidden_water(one, allowed, zone)
      == (one.split.layers[zone + 1] > 0 and rule.forbids(one.minute))
  }

  day.filter(one => one.split.layers[stack.zone_layer(zone)] > 0 and rule.forbids(one.minute))
}
