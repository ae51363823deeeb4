import ./fixtures { meter_of, repeated }

fn nights_in(stretches: [(Int, F64)]) -> List<Night> {
  readings = meter_of(stretches).readings
  nights(readings, readings.map(reading => reading.amount >= 9000))
}

fn nightly(stretches: [(Int, F64)]) -> List<Int> {
  nights_in(stretches).map(night => Int(night.leak))
}

fn leaked(stretches: [(Int, F64)]) -> List<Size> {
  amounts(meter_of(stretches).readings, nights_in(stretches))
}

test "flow that never stops overnight is a leak, without the flushes and sprinklers on top" {
  expect nightly([(100, 0.2), (1, 1.8), (30, 0.2), (150, 9.2), (79, 0.2)]) == [200]
}

test "any flow in every minute of the night is a leak" (flows: List<u8>) {
  stretches = flows.map(flow => (7, 0.001 + F64(flow) / 50.0)) + [(360, 0.001)]
  expect nightly(stretches)[0] > 0
}

test "a night when the flow stopped has no leak" {
  expect nightly([(360, 0.0)]) == [0]
  expect nightly([(200, 0.5), (2, 0.0), (158, 0.5)]) == [0]
  expect nightly(repeated(18, [(1, 1.6), (19, 0.0)])) == [0]
}

test "a slow leak is found on a meter that counts whole gallons" {
  stretches = repeated(144, [(9, 0.0), (1, 1.0)])
  expect nightly(stretches) == [100]
  expect leaked(stretches).sum() == 144_000
}

test "a night with few readings, or with sprinklers all through it, isn't judged" {
  expect nightly([(200, 0.5)]).is_empty()
  expect nightly([(360, 9.0)]).is_empty()
}

test "a leak is followed from when it starts until it's mended" {
  found =
    leaked([(900, 0.0), (1000, 0.3), (10, 2.3), (90, 0.3), (200, 0.0), (10, 2.0), (1200, 0.0)])
  expect found == List.filled(900, 0) + List.filled(1100, 300) + List.filled(1410, 0)
}
