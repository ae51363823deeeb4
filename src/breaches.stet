// The dates on which a zone watered outside the allowed times.
import ./clock { Minute, minutes_per_day }
import ./limits { Limits }
import ./report { Report }
import ./timetable { Zone }

// One zone's forbidden minutes on one date, and the water that its layer has in them.
pub data Breach { midnight: Minute, zone: Zone, minutes: List<Minute>, amount: Int }

// In order of their dates, and then of the timetable.
pub fn find(shown: Report, allowed: Limits) -> List<Breach> {
  var found = List<Breach>()
  for midnight in shown.starts(:day) {
    for zone in 0..shown.zones.size {
      if breach_on(shown, allowed, midnight, zone) is some(breach) { found.push(breach) }
    }
  }

  found
}

fn breach_on(shown: Report, allowed: Limits, midnight: Minute, zone: Zone) -> Breach? {
  rule = try allowed.on(midnight)
  if rule.exempt.has(zone) { return none }
  layer = report.zone_layer(zone)
  wet = shown.between(midnight, midnight + minutes_per_day)
    .filter(one => one.split.layers[layer] > 0 and rule.forbids(one.minute))
  if wet.size < 2 { return none }
  Breach {
    midnight,
    zone,
    minutes: wet.map(one => one.minute),
    amount: report.layer_total(wet, layer),
  }
}
