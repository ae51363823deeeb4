import ./fixtures { day, meter_of, report_of }
import ./homes { Change, Home, Valve }
import ./report { Report }

fn valves(all: [(Int, Int)]) -> List<Valve> {
  all.map(((minutes, flow)) => Valve { minutes, flow })
}

// Two people shower at about the time that these valves finish.
fn home_with(seed: Int, all: [(Int, Int)]) -> Home {
  Home { seed, valves: valves(all), start: seed * 7, showers: [0, 0] }.ending_at_shower_time()
}

test "a shower beside a round isn't the run of a zone that draws like its neighbor" {
  seed = each(0..20)
  home = each(
    home_with(seed, [(20, 13_100), (20, 14_900), (8, 14_700)]),
    home_with(seed, [(8, 14_700), (20, 14_900), (20, 13_100)]).starting_at_shower_time(),
  )
  found = home.outcome()
  expect found.false_runs() == 0 and not found.flags().any(flag => flag.ends_with("low"))
}

// Four rounds of two zones, and two days that the timer skips, which have these flows until 05:46.
fn with_skipped_days(flows: List<(Int, F64)>) -> Report {
  round = day([(20, 9.1), (26, 12.0)])
  skipped = day(flows, start: 346 - flows.sum(flow => flow.0))
  meter = meter_of(round + round + round + skipped + skipped + round)
  report_of(meter, "Lawn,daily,05:00,20\nBeds,daily,05:20,26")
}

test "showers on a day that the timer skips are no run, though they add up to a run's length" {
  shown = with_skipped_days([(26, 2.1)])
  expect shown.zones[1].runs.map(run => run.draw) == List.filled(4, 12_000)
}

test "a valve as small as a shower is still found at the end of a round, whatever the weather" {
  home = Home {
    seed: each(0..3),
    valves: valves([(20, 13_100), (10, each(2200, 5000))]),
    start: 4 * 3600,
    days: 14,
    weather_percent: 30,
    showers: [7 * 3600],
  }

  expect home.outcome().shown.zones.map(zone => zone.runs.size) == [14, 14]
}

test "a zone that really drops to a shower's flow is still flagged" {
  home = home_with(each(0..3), [(20, 13_100), (20, 9000), (8, 14_700)])
  found = Home { ..home, change: Change { zone: 2, day: 21, percent: 15 } }.outcome()
  expect found.flags() == ["Zone 2 low"]
}

test "a shower that's no run doesn't vouch for the showers after it" {
  shown = with_skipped_days([(15, 3.1), (26, 2.1)])
  expect shown.zones[1].runs.map(run => run.draw) == List.filled(4, 12_000)
}

test "whatever flows come before it, no lone run has under half of its zone's draw" {
  first = (each(9, 12, 15, 20, 24), each(1.6, 3.1, 4.7, 7.3))
  shown = with_skipped_days([first, (each(20, 26), each(2.1, 5.3))])
  for run in shown.runs {
    is_lone = not shown.runs.any(other => other.stop == run.start or other.start == run.stop)
    expect not is_lone or run.draw * 2 >= [9100, 12_000][run.zone]
  }
}
