// Other use that follows straight on from a zone's water, as when a valve doesn't close. It's found
// from the finished layers, so none of them changes.
import ./clock { Minute }
import ./meter { Unit }
import ./numbers { median }
import ./report { SplitMinute }
import ./stack
import ./timetable { Zone }

const least_minutes = 30

// A run-on can only be the valve of a zone that had water within this many minutes before it.
const recent_minutes = 6 * 60

table least_flow(unit: Unit) -> Int {
  :gallons => 1000
  :liters  => 4000
}

// `amount` is its other use, with no minute counted above `flow`.
pub data RunOn { zone: Zone, start: Minute, minutes: Size, flow: Int, amount: Int }

// Those that belong to a zone, in order of time. `normals` has each zone's normal draw.
pub fn find(all: [SplitMinute], normals: [Size?], unit: Unit) -> List<RunOn> {
  proved require is_layered(all, normals.size)
  claim are_run_ons_of(result, all, normals, unit)
  claim every one in result { one.zone < normals.size and follows_own_water(one, all) }

  var found = List<RunOn>()
  for from in 1..all.size {
    invariant if found.last() is some(last) { last.start <= all[from - 1].minute }
    invariant every first in 1..from { has_any_at(found, first, all, normals, unit) }

    if starting_at(all, from, normals, unit) is some(run_on) { found.push(run_on) }
  }

  found
}

// The minutes are in order, and each has a layer for the leak, each zone and other use.
pub spec fn is_layered(all: [SplitMinute], zone_count: Int) -> Bool {
  (every one in all { one.split.layers.size == zone_count + 2 }) and every later in 0..all.size {
    every earlier in 0..later { all[earlier].minute < all[later].minute }
  }
}

// Each run-on that belongs to a zone is there once, and nothing else is.
pub spec fn are_run_ons_of(
  found: [RunOn],
  all: [SplitMinute],
  normals: [Size?],
  unit: Unit,
) -> Bool {
  (every one in found { is_real(one, all, normals, unit) })
    and (every at in 1..found.size { found[at - 1].start < found[at].start })
    and every from in 1..all.size { has_any_at(found, from, all, normals, unit) }
}

pub spec fn follows_own_water(one: RunOn, all: [SplitMinute]) -> Bool {
  any own in all {
    own.minute < one.start and (own.split.layers.get(one.zone + 1) else 0) > 0
  }
}

spec fn is_real(one: RunOn, all: [SplitMinute], normals: [Size?], unit: Unit) -> Bool {
  any from in 1..all.size { is_true_to(one, from, all, normals, unit) }
}

spec fn has_any_at(
  found: [RunOn],
  from: Int,
  all: [SplitMinute],
  normals: [Size?],
  unit: Unit,
) -> Bool {
  if is_due(from, all, normals, unit) {
    any one in found { one.start == all[from].minute }
  }
}

// A run-on starts at this reading, and could be some zone's.
spec fn is_due(from: Int, all: [SplitMinute], normals: [Size?], unit: Unit) -> Bool {
  any to in from..=all.size {
    is_run_on(all, from, to, unit)
      and any zone in 0..normals.size { fits(zone, flow_of(all[from..to]), all, from, normals) }
  }
}

spec fn is_true_to(
  one: RunOn,
  from: Int,
  all: [SplitMinute],
  normals: [Size?],
  unit: Unit,
) -> Bool {
  to = from + one.minutes
  is_run_on(all, from, to, unit)
    and one.start == all[from].minute
    and one.flow == flow_of(all[from..to])
    and one.amount == all[from..to].map(own => top_layer(own)).sum(amount => min(amount, one.flow))
    and belongs_to(one.zone, one.flow, all, from, normals)
}

// The readings in `from..to` are the whole of a run-on.
spec fn is_run_on(all: [SplitMinute], from: Int, to: Int, unit: Unit) -> Bool {
  0 < from
    and from + 30 <= to <= all.size
    and has_zone_water(all[from - 1])
    and (every at in from..to { runs_on(all, at, unit) })
    and not runs_on(all, to, unit)
}

spec fn runs_on(all: [SplitMinute], at: Int, unit: Unit) -> Bool {
  0 < at < all.size
    and all[at].minute == all[at - 1].minute + 1
    and not has_zone_water(all[at])
    and top_layer(all[at]) >= if unit == :liters { 4000 } else { 1000 }
}

spec fn has_zone_water(one: SplitMinute) -> Bool {
  any layer in 1..one.split.layers.size - 1 { one.split.layers[layer] > 0 }
}

spec fn top_layer(one: SplitMinute) -> Int { one.split.layers.last() else 0 }

spec fn flow_of(own: [SplitMinute]) -> Int {
  own.map(one => top_layer(one)).sorted().get((own.size - 1) / 2) else 0
}

spec fn belongs_to(zone: Int, flow: Int, all: [SplitMinute], from: Int, normals: [Size?]) -> Bool {
  fits(zone, flow, all, from, normals) and every other in 0..normals.size {
    if fits(other, flow, all, from, normals) {
      (distance(zone, flow, normals), zone) <= (distance(other, flow, normals), other)
    }
  }
}

spec fn distance(zone: Int, flow: Int, normals: [Size?]) -> Int {
  if 0 <= zone < normals.size and normals[zone] is some(normal) { (flow - normal).abs() } else { 0 }
}

spec fn fits(zone: Int, flow: Int, all: [SplitMinute], from: Int, normals: [Size?]) -> Bool {
  0 <= zone < normals.size
    and normals[zone] is some(normal)
    and 85 * normal <= 100 * flow <= 115 * normal
    and had_water(zone, all, from)
}

spec fn had_water(zone: Int, all: [SplitMinute], from: Int) -> Bool {
  from < all.size and any at in 0..from {
    all[from].minute - all[at].minute <= 360 and (all[at].split.layers.get(zone + 1) else 0) > 0
  }
}

// The harm that this rules out: a valve is blamed for a minute that nobody read.
pub proof fn was_all_read(one: RunOn, from: Int, all: [SplitMinute], normals: [Size?], unit: Unit) {
  require is_true_to(one, from, all, normals, unit)
  claim every at in from..from + one.minutes { all[at].minute == one.start + at - from }
}

fn starting_at(all: [SplitMinute], from: Size, normals: [Size?], unit: Unit) -> RunOn? {
  proved require is_layered(all, normals.size), 0 < from < all.size
  claim if result is some(one) { is_true_to(one, from, all, normals, unit) }
  claim if result is none { not is_due(from, all, normals, unit) }

  if not is_watered(all[from - 1]) { return none }
  to = end_of_flow(all, from, unit)
  if to - from < least_minutes { return none }

  amounts = all[from..to].map(one => other_use(one))
  flow = median(amounts) else panic("a run-on has minutes")
  RunOn {
    zone: try owner(all, from, flow, normals),
    start: all[from].minute,
    minutes: to - from,
    flow,
    amount: amounts.sum(amount => min(amount, flow)),
  }
}

// The first reading from `from` on that follows a gap, has a zone's water or has too little flow.
fn end_of_flow(all: [SplitMinute], from: Size, unit: Unit) -> Size {
  proved require 0 < from <= all.size
  claim from <= result <= all.size and not runs_on(all, result, unit)
  claim every at in from..result { runs_on(all, at, unit) }

  for at in from..all.size {
    is_after_gap = all[at].minute - 1 != all[at - 1].minute
    if is_after_gap or is_watered(all[at]) or other_use(all[at]) < least_flow(unit) { return at }
  }

  all.size
}

// The zone whose valve it is, if this flow starts at the reading `from`.
fn owner(all: [SplitMinute], from: Size, flow: Int, normals: [Size?]) -> Zone? {
  proved require is_layered(all, normals.size), from < all.size
  claim if result is some(zone) { belongs_to(zone, flow, all, from, normals) }
  claim if result is none {
    every zone in 0..normals.size { not fits(zone, flow, all, from, normals) }
  }

  since = all[from].minute - recent_minutes
  recent = all[all.partition_point(one => one.minute < since)..from]
  var nearest: Zone? = none, least_off = 0
  for zone in 0..normals.size {
    invariant if nearest is some(best) {
      best < zone
        and fits(best, flow, all, from, normals)
        and least_off == distance(best, flow, normals)
    }

    invariant every other in 0..zone {
      if fits(other, flow, all, from, normals) {
        nearest is some(best) and (least_off, best) <= (distance(other, flow, normals), other)
      }
    }

    normal = normals[zone] else continue
    off = (flow - normal).abs()
    if off * 100 > normal * 15 { continue }
    if not recent.any(one => one.split.layers[stack.zone_layer(zone)] > 0) { continue }
    if nearest is none or off < least_off {
      nearest = zone
      least_off = off
    }
  }

  nearest
}

fn is_watered(one: SplitMinute) -> Bool {
  claim result == has_zone_water(one)

  stack.zones_water(one.split.layers).any(layer => layer > 0)
}

fn other_use(one: SplitMinute) -> Int { stack.other_water(one.split.layers) }
