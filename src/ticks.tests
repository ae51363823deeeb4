// Meters that count in coarse ticks.
import ./homes { Change, Home, Valve }

// Two zones that water at night. The first draws this many thousandths of a gallon a minute.
fn home_drawing(flow: Int) -> Home {
  valves = [Valve { minutes: 20, flow }, Valve { minutes: 12, flow: 13_500 }]
  Home { seed: flow, valves, start: 2 * 3600 + flow % 60, days: 10, showers: [7 * 3600] }
}

// The first zone's head breaks on the eighth day.
fn expect_understood(home: Home) {
  found = Home { ..home, change: Change { zone: 0, day: 7, percent: 135 } }.outcome()
  expect found.has_true_runs()
  expect found.flags() == ["Zone 0 high"]
  expect found.misplaced() < 0.04
}

test "a zone is understood wherever its draw falls between two ticks" {
  home = home_drawing(6000 + 50 * each(0..40))
  expect_understood(Home { ..home, tick: each(500, 1000) })
}
