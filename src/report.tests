import ./fixtures { day, meter_of, repeated, report_of, sample_report }
import ./homes { Change, Home }
import ./sample { Fault, Household }

// The share of all the water that went to another layer than its true source's.
fn misplaced(household: Household) -> F64 {
  (meter, truth) = household.simulate()
  sources = [truth.leak] + truth.zones + [truth.indoors]
  var surplus = 0.0
  for at, shown in sample_report(meter).minutes {
    for layer, amount in shown.split.layers {
      surplus += max(F64(amount) - sources[layer][at] * 1000.0, 0.0)
    }
  }

  surplus / F64(meter.total())
}

fn flagged_zones(household: Household) -> List<Text> {
  (meter, _) = household.simulate()
  sample_report(meter).zones.filter(zone => zone.trend?.flag is not none).map(zone => zone.name)
}

table Trouble          | household: Household {
  nothing              | Household {}
  broken_and_leaking   | sample.troubled()
  clock_half_a_day_off | Household { timer_late: 12 * 60 + 7 }
  clock_drifts         | Household { timer_drift: 60 }
  clock_reset          | Household { timer_reset: (10, -400) }
  rain                 | Household { skipped_days: [2, 3, 7, 9, 10, 15] }
  short_runs           | Household { run_percent: 60 }
  long_runs            | Household { run_percent: 150 }
  pauses               | Household { pause: 150 }
  dead_valves          | Household { draws: [11.5, 0.0, 4.6, 3.2, 0.0] }
  tenths_of_a_gallon   | Household { tick: 100 }
}

test "at least 96% of the water goes to its true source" {
  expect misplaced(Household { ..each(Trouble.all).household, seed: each(1..=2) }) < 0.04
}

test "on average, 96% of the water goes to its true source in homes unlike the sample" {
  set_time_limit(120s)
  shares = List.filled_by(24, seed => Home { ..homes.drawn(seed), days: 21 }.outcome().misplaced())
  expect shares.sum() / 24.0 < 0.04
}

// Neighbors with the same draw are parted by the timetable's minutes, so those have to be right.
fn knowable(seed: Int) -> Home {
  home = homes.drawn(seed)
  if home.has_twins() { Home { ..home, guess_percent: 100 } } else { home }
}

test "96% goes to its true source in each made-up home, with a leak, a broken head or neither" {
  home = knowable(each(0..40))
  broken = Change { zone: home.seed % home.valves.size, day: 25, percent: 150 }
  found = each(home, Home { ..home, leak: 100 + 10 * home.seed }, Home { ..home, change: broken })
  expect found.outcome().misplaced() < 0.04
}

fn is_change_flagged(home: Home, percent: Int) -> Bool {
  zone = home.seed % home.valves.size
  found = Home { ..home, change: Change { zone, day: 25, percent } }.outcome()
  found.flags().has("Zone {zone} {if percent > 100 { "high" } else { "low" }}")
}

test "a made-up home's zone that draws a third more is flagged" {
  expect is_change_flagged(knowable(each(0..40)), 133)
}

test "a made-up home's zone that draws a third less is flagged, unless showers make that up" {
  home = knowable(each(0..40))

  // In these two, showers come during the zone's runs and bring the flow back to about normal.
  expect is_change_flagged(home, 67) or home.seed is 2 | 13
  expect is_change_flagged(Home { ..home, start: 2 * 3600 + 17 }, 67)
}

test "homes that water at night get no flag, and no run is anything but a valve's" {
  found = Home { ..knowable(each(0..40)), start: 2 * 3600 + 17 }.outcome()
  expect found.flags().is_empty() and found.false_runs() == 0
}

// With everyone showering within a quarter of an hour of one end of the round, some readings can't
// be told from a fault. The limits are today's counts, so that no change adds to them unnoticed.
test "watering at shower time raises no false drop in 100 homes, and a false jump in 16" {
  set_time_limit(120s)
  var drops = 0, jumps = 0, false_runs = 0
  for seed in 0..50 {
    for home in [knowable(seed).ending_at_shower_time(), knowable(seed).starting_at_shower_time()] {
      found = home.outcome()
      if found.flags().any(flag => flag.ends_with("low")) { drops += 1 }
      if found.flags().any(flag => flag.ends_with("high")) { jumps += 1 }
      false_runs += found.false_runs()
    }
  }

  expect drops == 0 and jumps <= 16 and false_runs <= 10
}

test "the broken zone is flagged, and only that one" {
  seed = each(1..=5)
  expect flagged_zones(Household { ..sample.troubled(), seed }) == ["Back lawn"]
  expect flagged_zones(Household { seed }).is_empty()
}

test "only the broken zone is flagged, with pauses, a clock that drifts and any meter" {
  household = Household {
    ..sample.troubled(),
    pause: each(20, 60, 120),
    tick: each(10, 1000),
    timer_drift: 13,
  }

  expect flagged_zones(household) == ["Back lawn"]
}

test "a head that broke before the last run isn't flagged yet" {
  expect flagged_zones(Household { broken_head: Fault { zone: 0, day: 18, extra: 5.0 } }).is_empty()
}

test "the nights with a leak are the ones that had it" {
  (meter, _) = Household { ..sample.troubled(), tick: each(10, 1000) }.simulate()
  expect sample_report(meter).nights.map(night => night.leak > 0)
    == List.filled(16, false) + List.filled(5, true)
}

test "a steady draw that fits no zone stays other use" {
  meter = meter_of(repeated(3, day([(20, 9.1), (400, 0.0), (20, 6.0)])))
  shown = report_of(meter, "A,daily,5:00,20")
  expect [0, 1, 2].map(layer => layer_total(shown.minutes, layer)) == [0, 546_000, 360_000]
}

test "any flow and any timetable give runs that don't overlap" (
  flows: List<(u8, u8)>,
  lines: List<(u8, u8)>,
  scale: u16,
) {
  stretches = [(1, 0.0)]
    + flows.map(((minutes, flow)) => (Int(minutes) % 40, F64(flow % 8) * F64(scale) / 10.0))
  var text = "A,daily,0:00,10\n"
  for (start, minutes) in lines.first_items(6) {
    text.add("{start % 3},daily,{clock.format_time_of_day(start)},{1 + Int(minutes) % 60}\n")
  }

  found = report_of(meter_of(stretches), text).runs
  expect found.all(run => run.start < run.stop and run.draw > 0)
  for i in 1..found.size { expect found[i - 1].stop <= found[i].start }
}
