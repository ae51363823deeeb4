// What the homeowner should know of the drought limits, in words. Without limits, there's nothing.
import ./audit { Audit }
import ./clock
import ./findings { Finding }
import ./report { Report }
import ./stack
import ./weeks { Week }

pub spec fn has_breach(checked: Audit?) -> Bool { checked is some(held) and held.breaches.size > 0 }

pub spec fn has_week_over(checked: Audit?) -> Bool {
  checked is some(held)
    and any week in held.weeks { week.budget is some(budget) and week.used > budget }
}

pub spec fn warns_of_times(finding: Finding) -> Bool {
  finding.is_warning and finding.title.starts_with("Sprinklers ran outside the allowed times on ")
}

pub spec fn warns_of_budget(finding: Finding) -> Bool {
  finding.is_warning and finding.title.starts_with("Over budget in ")
}

pub fn forbidden_watering(shown: Report, checked: Audit?) -> Finding? {
  claim (result is not none) == has_breach(checked)
  claim if result is some(finding) { warns_of_times(finding) }

  found = (try checked).breaches
  last = try found.last()
  days = found.chunks_by(breach => breach.midnight).size
  zones = Set.of(found.map(breach => breach.zone)).keys().sorted()
  names = zones.map(zone => shown.zones[zone].name).join(", ")
  used = shown.unit.volume(found.sum(breach => breach.amount))
  Finding {
    is_warning: true,
    title: "Sprinklers ran outside the allowed times on {days.with_noun("day", "days")}",
    detail: "{names} used {used} then, last on {clock.short_date(last.midnight)}.",
  }
}

pub fn over_budget(shown: Report, checked: Audit?) -> Finding? {
  claim (result is not none) == has_week_over(checked)
  claim if result is some(finding) { warns_of_budget(finding) }

  over = (try checked).weeks.filter_map(week => (week, try week.excess()))
  (worst, excess) = try over.max_by(((week, by)) => (by, week.monday))
  facts = "The week of {clock.short_date(worst.monday)} used {shown.unit.volume(worst.used)}, "
    + "{shown.unit.volume(excess)} over."
  Finding {
    is_warning: true,
    title: "Over budget in {over.size.with_noun("week", "weeks")}",
    detail: if shown.coarse_tick is none { "{facts} {advice(worst, excess)}" } else { facts },
  }
}

fn advice(week: Week, excess: Int) -> Text {
  by_zones = stack.zones_water(week.layers).sum()
  if week.layers[stack.leak_layer] >= excess {
    "Mending the leak would have saved that."
  } else if by_zones >= excess {
    "Run times {(100 * excess).ceil_div(by_zones)}% shorter would have saved that."
  } else {
    "Turning off the sprinklers wouldn't have saved that."
  }
}

pub fn none_broken(shown: Report, checked: Audit?) -> Finding? {
  claim (result is none) == (checked is none or has_breach(checked) or has_week_over(checked))
  claim result?.is_warning != true

  held = try checked
  if held.has_broken_limit() { return none }
  read = "Weeks read in full: {held.weeks.count(week => week.is_all_read)} of {held.weeks.size}."
  is_in_doubt = shown.coarse_tick is not none or shown.zones.any(zone => zone.runs.is_empty())
  Finding {
    title: "No broken limit was found",
    detail: if is_in_doubt { "{read} Not every zone's times could be checked." } else { read },
  }
}

// It's "at most", since minutes with no reading may have used some.
pub fn budget_left(shown: Report, checked: Audit?) -> Finding? {
  claim result?.is_warning != true

  week = (try checked).weeks.last() else panic("there's a reading")
  budget = try week.budget
  has_ended = shown.last_minute() == week.monday + clock.minutes_per_week - 1
  if has_ended or week.verdict() == :over { return none }
  left = shown.unit.volume(budget - week.used)
  Finding {
    title: "The week of {clock.short_date(week.monday)} has at most {left} left",
    detail: "It has used {shown.unit.volume(week.used)} of {shown.unit.volume(budget)}.",
  }
}
