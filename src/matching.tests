import ./fixtures { meter_of }

// Matches zones that are planned back to back from minute 30, and gives each as its zone, the
// minutes of its start and stop, and its draw.
fn best_reading(planned_minutes: [Int], stretches: [(Int, F64)]) -> List<(Int, Int, Int, Int)> {
  var slots = List<Slot>(), start = 30
  for zone, minutes in planned_minutes {
    slots.push(Slot { entry: zone, zone, start, minutes })
    start += minutes
  }

  meter = meter_of(stretches)
  metered = Flow.of(meter)
  expected = slots.map(slot => as_planned(slot))
  alignments = align(metered, Floors.of(metered), Round { slots }, expected, -roughness, roughness)
  best = alignments.max_by(alignment => alignment.score()) else return []
  best.matches.map(found => (Int(found.slot.zone), found.start / 60, found.stop / 60, found.draw))
}

test "one step is the stop of a zone and the start of the next" {
  expect best_reading([20, 10], [(35, 0.0), (17, 12.1), (13, 8.0), (30, 0.0)])
    == [(0, 35, 52, 12_100), (1, 52, 65, 8000)]
}

test "a shower that starts near the handover isn't taken for it" {
  expect best_reading([20, 10], [(30, 0.0), (17, 12.1), (3, 14.1), (4, 10.0), (6, 8.0), (30, 0.0)])
    == [(0, 30, 50, 12_100), (1, 50, 60, 8000)]
}

test "zones with the same draw are parted by the timetable" {
  expect best_reading([20, 10], [(30, 0.0), (30, 9.1), (30, 0.0)])
    == [(0, 30, 50, 9100), (1, 50, 60, 9100)]
}

test "a zone that didn't open gets no water" {
  expect best_reading([20, 10, 20], [(30, 0.0), (20, 12.1), (10, 0.0), (20, 8.0), (30, 0.0)])
    == [(0, 30, 50, 12_100), (2, 60, 80, 8000)]
  expect best_reading([20, 10], [(30, 0.0), (25, 12.1), (30, 0.0)]) == [(0, 30, 55, 12_100)]
}

test "a leak isn't part of the draw, and isn't a run" {
  expect best_reading([20], [(30, 0.5), (20, 9.6), (30, 0.5)]) == [(0, 30, 50, 9100)]
  expect best_reading([20], [(30, 0.5), (2, 2.1), (60, 0.5)]).is_empty()
}
