// Other use that follows straight on from a zone's water, as when a valve doesn't close. It's found
// from the finished layers, so none of them changes.
import ./clock { Minute }
import ./meter { Unit }
import ./numbers { median }
import ./report { SplitMinute }
import ./timetable { Zone }

const least_minutes = 30

// A run-on can only be the valve of a zone that had water within this many minutes before it.
const recent_minutes = 6 * 60

table least_flow(unit: Unit) -> Int {
  :gallons => 1000
  :liters  => 4000
}

// `amount` is its other use, with no minute counted above `flow`.
pub data RunOn { zone: Zone, start: Minute, minutes: Size, flow: Int, amount: Int }

// Those that belong to a zone, in order of time. `normals` has each zone's normal draw.
pub fn find(all: [SplitMinute], normals: [Size?], unit: Unit) -> List<RunOn> {
  var found = List<RunOn>()
  for from in 1..all.size {
    if starting_at(all, from, normals, unit) is some(run_on) { found.push(run_on) }
  }

  found
}

fn starting_at(all: [SplitMinute], from: Size, normals: [Size?], unit: Unit) -> RunOn? {
  if not is_watered(all[from - 1]) { return none }
  to = end_of_flow(all, from, unit)
  if to - from < least_minutes { return none }

  amounts = all[from..to].map(one => other_use(one))
  flow = median(amounts) else panic("a run-on has minutes")
  RunOn {
    zone: try owner(all, from, flow, normals),
    start: all[from].minute,
    minutes: to - from,
    flow,
    amount: amounts.sum(amount => min(amount, flow)),
  }
}

// The first reading from `from` on that follows a gap, has a zone's water or has too little flow.
fn end_of_flow(all: [SplitMinute], from: Size, unit: Unit) -> Size {
  for at in from..all.size {
    is_after_gap = all[at].minute - 1 != all[at - 1].minute
    if is_after_gap or is_watered(all[at]) or other_use(all[at]) < least_flow(unit) { return at }
  }

  all.size
}

// The zone whose valve it is, if this flow starts at the reading `from`.
fn owner(all: [SplitMinute], from: Size, flow: Int, normals: [Size?]) -> Zone? {
  since = all[from].minute - recent_minutes
  recent = all[all.partition_point(one => one.minute < since)..from]
  var nearest: Zone? = none, least_off = 0
  for zone in 0..normals.size {
    normal = normals[zone] else continue
    off = (flow - normal).abs()
    if off * 100 > normal * 15 { continue }
    if not recent.any(one => one.split.layers[report.zone_layer(zone)] > 0) { continue }
    if nearest is none or off < least_off {
      nearest = zone
      least_off = off
    }
  }

  nearest
}

fn is_watered(one: SplitMinute) -> Bool {
  one.split.layers[report.zone_layer(0)..one.split.layers.size - 1].any(layer => layer > 0)
}

fn other_use(one: SplitMinute) -> Int { one.split.layers[one.split.layers.size - 1] }
