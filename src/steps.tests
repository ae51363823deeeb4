import ./fixtures { meter_of }

fn steps_in(stretches: [(Int, F64)]) -> List<Step> {
  meter = meter_of(stretches)
  find(meter.readings, Tolerance.of(meter))
}

fn pulses_in(stretches: [(Int, F64)]) -> List<Pulse> {
  pair(steps_in(stretches), Tolerance.of(meter_of(stretches)))
}

test "a step is timed within its minute" {
  expect steps_in([(5, 0.0), (1, 3.0), (10, 12.0), (1, 6.0), (5, 0.0)])
    == [Step { at: 345, before: 0, after: 12_000 }, Step { at: 990, before: 12_000, after: 0 }]
}

test "wobble, large ticks and a flush make no step" {
  expect steps_in([(3, 12.0), (3, 12.3), (3, 11.9)]).is_empty()
  expect steps_in([(1, 8.0), (1, 9.0), (2, 8.0), (1, 9.0), (2, 8.0), (1, 9.0)]).is_empty()
  expect steps_in([(5, 0.0), (1, 1.6), (5, 0.0)]).is_empty()
}

fn paused_steps_in(timer_pause: Int, stretches: [(Int, F64)]) -> List<Step> {
  meter = meter_of([(5, 0.0), (5, 8.1)] + stretches + [(5, 8.1)])
  find(meter.readings, Tolerance.of(meter), timer_pause).filter(step => step.before > 0)
}

test "a pause is a step between valves with the same draw, and is timed at both ends" {
  expect paused_steps_in(120, [(1, 2.7), (1, 0.0), (1, 5.4)])
    == [Step { at: 620, before: 8100, after: 8100, pause: 120 }]
  expect paused_steps_in(80, [(2, 2.7)]) == [Step { at: 620, before: 8100, after: 8100, pause: 80 }]
}

test "a dip that's longer than the timer's pause isn't one" {
  expect paused_steps_in(each(0, 30, 100), [(1, 2.7), (1, 0.0), (1, 5.4)]).is_empty()
}

test "starts are paired with stops by their size, even when two draws cross" {
  expect pulses_in([(5, 0.0), (5, 2.1), (5, 11.1), (5, 9.0), (5, 0.0)])
    == [Pulse { start: 300, stop: 900, draw: 2100 }, Pulse { start: 600, stop: 1200, draw: 9000 }]
}

test "a start whose stop was hidden isn't paired with a later stop" {
  expect pulses_in([(5, 0.0), (5, 2.1), (5, 11.1), (60, 0.0), (5, 11.1), (5, 9.0)]).is_empty()
}

test "steps come in order, and pulses stop after they start" (flows: List<u8>) {
  stretches = [(1, 0.0)] + flows.map(flow => (1 + Int(flow) % 3, F64(flow / 8) * 0.7))
  found = steps_in(stretches)
  for i in 1..found.size { expect found[i - 1].at < found[i].at }
  expect pulses_in(stretches).all(pulse => pulse.start < pulse.stop and pulse.draw > 0)
}

test "with pauses, steps come in order and none begins inside another" (
  flows: List<u8>,
  pause: u8,
) {
  meter = meter_of([(1, 0.0)] + flows.map(flow => (1 + Int(flow) % 3, F64(flow / 8) * 0.7)))
  found = find(meter.readings, Tolerance.of(meter), Int(pause) % (longest_pause + 1))
  expect found.all(step => step.at <= step.end())
  for i in 1..found.size { expect found[i - 1].end() < found[i].at }
}
