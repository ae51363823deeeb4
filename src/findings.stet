// What the homeowner should know, in words.
import ./audit { Audit }
import ./clock
import ./limit_findings { has_breach, has_week_over, warns_of_budget, warns_of_times }
import ./numbers { median }
import ./report { Report, ZoneReport }
import ./stack
import ./timetable { Zone }

pub data Finding { is_warning: Bool = false, title: Text, detail: Text }

// The warnings come first.
pub fn of(shown: Report, checked: Audit? = none) -> List<Finding> {
  // Every warning is about a zone that's flagged, has stopped or sticks, a leak, a broken limit or
  // a meter that's too coarse.
  claim every finding in result {
    if finding.is_warning {
      (any zone in shown.zones { warns_of(finding, zone) })
        or (any zone in shown.zones { warns_of_stop(finding, zone) and zone.has_stopped() })
        or is_about_run_ons(finding, shown)
        or (warns_of_leak(finding) and shown.has_leak())
        or (warns_of_meter(finding) and shown.coarse_tick is not none)
        or (warns_of_times(finding) and has_breach(checked))
        or (warns_of_budget(finding) and has_week_over(checked))
    }
  }

  // And each of those gets its warning, with no word that all is well.
  claim every zone in shown.zones {
    if zone.is_flagged() {
      any finding in result { warns_of(finding, zone) }
    }
  }

  claim every zone in shown.zones {
    if zone.has_stopped() {
      any finding in result { warns_of_stop(finding, zone) }
    }
  }

  // Every run-on is told, whether or not it flags its zone.
  claim every one in shown.run_ons { is_told(one.zone, result, shown) }

  claim if shown.has_leak() {
    any finding in result { warns_of_leak(finding) }
  }

  claim if has_breach(checked) {
    any finding in result { warns_of_times(finding) }
  }

  claim if has_week_over(checked) {
    any finding in result { warns_of_budget(finding) }
  }

  claim if shown.coarse_tick is not none { result.size > 0 and warns_of_meter(result[0]) }

  claim before all_clear(_) {
    shown.coarse_tick is none
      and shown.run_ons.is_empty()
      and not shown.has_leak()
      and not has_breach(checked)
      and not has_week_over(checked)
      and every zone in shown.zones { not zone.is_flagged() and not zone.has_stopped() }
  }

  flags = shown.zones.filter_map(zone => flagged_zone(shown, zone))
  stopped = shown.zones.filter_map(zone => stopped_zone(zone))
  (sticking, ran_on_once) = zones_that_ran_on(shown)
  warnings = [
    leak(shown),
    limit_findings.forbidden_watering(shown, checked),
    limit_findings.over_budget(shown, checked),
  ].filter_map(finding => finding)
  notes = [
    limit_findings.none_broken(shown, checked),
    missing_zones(shown),
    timer_clock(shown),
    gaps(shown),
    limit_findings.budget_left(shown, checked),
  ].filter_map(finding => finding)
  var all = flags + stopped + sticking + warnings + ran_on_once + notes
  if shown.coarse_tick is some(tick) { all.insert(0, coarse_meter(shown, tick)) }
  prove every zone in shown.zones {
    if zone.is_flagged() or zone.has_stopped() {
      any finding in all { finding.is_warning }
    }
  }

  if shown.run_ons.is_empty() and not all.any(finding => finding.is_warning) {
    all.insert(0, all_clear(shown))
  }

  all
}

// The title names the zone, and says which way its trend is flagged.
spec fn warns_of(finding: Finding, zone: ZoneReport) -> Bool {
  finding.is_warning and zone.trend?.flag is some(flag) and match flag.direction {
    :high => finding.title.starts_with(zone.name + " jumped ")
    :low => finding.title.starts_with(zone.name + " dropped ")
  }
}

spec fn warns_of_stop(finding: Finding, zone: ZoneReport) -> Bool {
  finding.is_warning and finding.title.starts_with(zone.name + " hasn't run since ")
}

spec fn is_about_run_ons(finding: Finding, shown: Report) -> Bool {
  any zone in 0..shown.zones.size { tells_of_run_ons(finding, shown, zone) }
}

spec fn is_told(zone: Int, all: [Finding], shown: Report) -> Bool {
  any finding in all { tells_of_run_ons(finding, shown, zone) }
}

// The title names the zone and counts its run-ons. It's a warning just if the valve sticks.
spec fn tells_of_run_ons(finding: Finding, shown: Report, zone: Int) -> Bool {
  count = shown.run_ons.count(one => one.zone == zone)
  0 <= zone < shown.zones.size
    and count > 0
    and finding.is_warning == shown.ran_on_again(zone)
    and finding.title.starts_with(
      shown.zones[zone].name + " kept running " + count.with_noun("time", "times")
    )
}

spec fn warns_of_leak(finding: Finding) -> Bool {
  finding.is_warning and finding.title.starts_with("Flow never stopped on ")
}

spec fn warns_of_meter(finding: Finding) -> Bool {
  finding.is_warning and finding.title.starts_with("The meter counts in steps of ")
}

fn coarse_meter(shown: Report, tick: Size) -> Finding {
  claim warns_of_meter(result)

  doubt = "The zones' totals and flags may be wrong, and a broken head missed."
  Finding {
    is_warning: true,
    title: "The meter counts in steps of {shown.unit.volume(tick)}: too coarse to judge the zones",
    detail: if leak(shown) is none { "{doubt} {dry_nights(shown)}" } else { doubt },
  }
}

fn flagged_zone(shown: Report, zone: ZoneReport) -> Finding? {
  claim (result is not none) == zone.is_flagged()
  claim if result is some(finding) { warns_of(finding, zone) }

  trend = try zone.trend
  flag = try trend.flag
  odd_runs = zone.runs[flag.from..flag.to]
  draw = median(odd_runs.map(run => Int(run.draw))) else panic("a flag has runs")
  percent = (100 * (draw - trend.normal).abs() + trend.normal / 2) / trend.normal
  first_day = clock.short_date(odd_runs[0].start.floor_div(60))
  last_day = clock.short_date(odd_runs[odd_runs.size - 1].start.floor_div(60))
  when = if flag.to == zone.runs.size {
    "since {first_day}"
  } else {
    "from {first_day} to {last_day}"
  }

  facts = "It drew {shown.unit.flow(draw)} on {odd_runs.size} runs {when}, "
    + "against its normal {shown.unit.flow(trend.normal)}."
  extra = odd_runs.sum(run => (run.draw - trend.normal) * (run.stop - run.start) / 60)
  match flag.direction {
    :high if trend.has_recovered() => Finding {
      is_warning: true,
      title: "{zone.name} jumped {percent}% for a while",
      detail: "{facts} It's back to normal: a head was mended, or other use hid in those runs.",
    }
    :high => Finding {
      is_warning: true,
      title: "{zone.name} jumped {percent}%: look for a broken head",
      detail: "{facts} That's {shown.unit.volume(extra)} extra.",
    }
    :low => Finding {
      is_warning: true,
      title: "{zone.name} dropped {percent}%",
      detail: "{facts} Unless it was repaired, look for a blocked head.",
    }
  }
}

fn stopped_zone(zone: ZoneReport) -> Finding? {
  claim (result is not none) == zone.has_stopped()
  claim if result is some(finding) { warns_of_stop(finding, zone) }

  if not zone.has_stopped() { return none }
  last = zone.runs[zone.runs.size - 1]
  Finding {
    is_warning: true,
    title: "{zone.name} hasn't run since {clock.short_date(last.start.floor_div(60))}",
    detail: "It missed {zone.missed} waterings. Unless it was turned off, look for a dead valve.",
  }
}

// The warnings and the notes, each in the timetable's order.
fn zones_that_ran_on(shown: Report) -> (List<Finding>, List<Finding>) {
  claim every finding in result.0 { is_about_run_ons(finding, shown) }
  claim every finding in result.1 { not finding.is_warning }
  claim every one in shown.run_ons {
    is_told(one.zone, result.0, shown) or is_told(one.zone, result.1, shown)
  }

  var warnings = List<Finding>(), notes = List<Finding>()
  for zone in 0..shown.zones.size {
    invariant every one in shown.run_ons {
      if one.zone < zone {
        is_told(one.zone, warnings, shown) or is_told(one.zone, notes, shown)
      }
    }

    finding = kept_running(shown, zone) else continue
    if finding.is_warning { warnings.push(finding) } else { notes.push(finding) }
  }

  (warnings, notes)
}

// It's only a note until the zone is flagged.
fn kept_running(shown: Report, zone: Zone) -> Finding? {
  claim (result is not none) == any one in shown.run_ons { one.zone == zone }
  claim if result is some(finding) { tells_of_run_ons(finding, shown, zone) }

  own = shown.run_ons_of(zone)
  last = try own.last()
  title = "{shown.zones[zone].name} kept running {own.size.with_noun("time", "times")}"
  facts = "That used {shown.unit.volume(own.sum(one => one.amount))} "
    + "in {own.sum(one => one.minutes).with_commas()} min, last on {clock.short_date(last.start)}."
  if shown.is_sticking(zone) {
    Finding { is_warning: true, title: "{title}: look for a sticking valve", detail: facts }
  } else {
    Finding { title, detail: "{facts} Its valve may have stuck, but one run doesn't flag a zone." }
  }
}

fn leak(shown: Report) -> Finding? {
  claim (result is not none) == shown.has_leak()
  claim if result is some(finding) { warns_of_leak(finding) }

  wet = shown.nights.filter(night => night.leak > 0)
  last = try wet.last()
  first_day = clock.short_date(wet[0].midnight)
  when = if wet.size == 1 {
    "on {first_day},"
  } else {
    "first on {first_day} and last on {clock.long_date(last.midnight)},"
  }

  lost = report.layer_total(shown.minutes, stack.leak_layer)
  outlook = if shown.nights.last()?.leak == 0 {
    "It has stopped since."
  } else {
    "At this rate it's {shown.unit.volume(last.leak * clock.minutes_per_day)} a day."
  }

  Finding {
    is_warning: true,
    title: "Flow never stopped on {wet.size.with_noun("night", "nights")}: look for a leak",
    detail: "It ran all night {when} at {shown.unit.flow(last.leak)}. "
      + "In all it lost {shown.unit.volume(lost)}. {outlook}",
  }
}

fn all_clear(shown: Report) -> Finding {
  Finding {
    title: "Nothing is flagged",
    detail: "No zone drew unusually on two runs in a row. {dry_nights(shown)}",
  }
}

// What's said of the nights if none has a leak.
fn dry_nights(shown: Report) -> Text {
  if shown.nights.is_empty() {
    "No night had enough readings to check for a leak."
  } else {
    "The flow stopped on every night that could be checked."
  }
}

fn missing_zones(shown: Report) -> Finding? {
  claim result?.is_warning != true

  names = shown.zones.filter(zone => zone.runs.is_empty()).map(zone => zone.name)
  if names.is_empty() { return none }
  Finding {
    title: "{names.size.with_noun("zone wasn't", "zones weren't")} found",
    detail: "No steady draw fits {names.join(", ")}. Any such water is shown as other use.",
  }
}

fn timer_clock(shown: Report) -> Finding? {
  claim result?.is_warning != true

  minutes_late = shown.timer_lateness.map(seconds => (seconds + 30).floor_div(60))
  at_first = try median(minutes_late.first_items(4))
  lately = try median(minutes_late.last_items(4))
  has_changed = (lately - at_first).abs() > 15
  if lately.abs() < 5 and not has_changed { return none }
  Finding {
    title: "The timer runs {timing(lately)}",
    detail: if has_changed {
      "At first it ran {timing(at_first)}. The chart allows for both."
    } else {
      "Its clock or the timetable is off. The chart allows for that."
    },
  }
}

fn timing(minutes_late: Int) -> Text {
  size = minutes_late.abs()
  if size < 5 { return "on time" }
  length = if size < 60 { "{size} min" } else { "{size / 60} h {size % 60} min" }
  "about {length} {if minutes_late > 0 { "late" } else { "early" }}"
}

fn gaps(shown: Report) -> Finding? {
  claim result?.is_warning != true

  missing = shown.last_minute() - shown.first_minute() + 1 - shown.minutes.size
  if missing == 0 and shown.unplaced == 0 { return none }
  Finding {
    title: if missing == 0 {
      "The readings have a gap"
    } else {
      "No reading for {missing.with_commas()} min"
    },
    detail: if shown.unplaced > 0 {
      "The meter gained {shown.unit.volume(shown.unplaced)} in gaps, which isn't in the chart."
    } else {
      "The water of those minutes isn't in the chart or the totals."
    },
  }
}
