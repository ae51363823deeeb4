import ./fixtures { meter_of, repeated }

fn trickles_in(stretches: [(Int, F64)]) -> List<Trickle> {
  find(meter_of(stretches).readings, tick: 1000)
}

test "a trickle is followed past a flush, and not into the dry time around it" {
  ticking = repeated(15, [(1, 1.0), (1, 0.0)])
  found = trickles_in([(30, 0.0)] + ticking + [(1, 3.0), (1, 0.0)] + ticking[..6] + [(30, 0.0)])
  expect found[0].from == 30 and found[found.size - 1].to == 67
  expect found.all(trickle => (trickle.flow - 500).abs() <= trickle.doubt)
}

test "a trickle isn't followed past a gap in the readings" {
  ticking = repeated(15, [(1, 1.0), (1, 0.0)])
  var readings = meter_of(ticking + [(600, 0.0)] + ticking[..4] + [(5, 9.0)]).readings
  readings.remove_range(30, 630)
  expect find(readings, tick: 1000).map(trickle => (trickle.from, trickle.to)) == [(0, 30)]
}

test "a few taps are no trickle, and nor is a shower" {
  expect trickles_in([(9, 0.0)] + repeated(3, [(1, 1.0), (3, 0.0)]) + [(30, 0.0)]).is_empty()
  expect trickles_in([(30, 0.0)] + repeated(5, [(2, 2.0), (1, 3.0)]) + [(30, 0.0)]).is_empty()
}

test "any readings give trickles in order, each with about the water that was read" (
  flows: List<u8>,
) {
  stretches = [(1, 0.0)] + flows.flat_map(flow => {
    repeated(1 + Int(flow) % 7, [(1, F64(flow / 7 % 6)), (Int(flow) / 64, 0.0)])
  })

  readings = meter_of(stretches).readings
  found = find(readings, tick: 1000)
  for at, trickle in found {
    expect at == 0 or found[at - 1].to <= trickle.from
    water = readings[trickle.from..trickle.to].sum(reading => reading.amount)
    expect (water - trickle.flow * (trickle.to - trickle.from)).abs() <= 1500
  }
}
