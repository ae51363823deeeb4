// Yards that don't water the same way every day. Each zone has to keep its own runs, and only a
// zone whose draw changed may be flagged.
import random
import ./clock
import ./findings
import ./homes { Adjustment, Change, Home, Outcome, Program, Shutoff, Spill, Sticking, Valve }
import ./stack

// Up to five valves, of which no two have about the same draw. In every other yard they all run for
// the same time, so that only their draws tell them apart.
fn distinct_valves(seed: Int) -> List<Valve> {
  var rng = random.stream(seed, 2), flows = [4200, 5600, 7300, 9500, 12_400, 16_000]
  rng.shuffle(edit flows)
  flows.first_items(rng.between(2, 5))
    .map(flow => Valve { minutes: if seed % 2 == 0 { 15 } else { rng.between(8, 30) }, flow })
}

// It waters every night for two weeks, when nobody is using water indoors.
fn home_of(seed: Int) -> Home {
  Home {
    ..homes.drawn(seed),
    valves: distinct_valves(seed),
    start: 3600 + seed * 37,
    days: 14,
    days_apart: 1,
    rain_percent: 0,
  }
}

fn expect_true_runs_and_no_flag(home: Home) {
  found = home.outcome()
  expect found.flags().is_empty()
  expect found.has_true_runs()
  expect found.shown.run_ons.is_empty()
}

fn with_second_program(seed: Int, days_apart: Int, until: Int) -> Home {
  start = (9 + seed % 9) * 3600 + 23
  second = Program { valves: distinct_valves(seed + 100), start, days_apart, until }
  Home { ..home_of(seed), showers: [], second_program: second }
}

test "of two programs, neither gets the other's water, even on days when one is skipped" {
  expect_true_runs_and_no_flag(with_second_program(each(0..40), days_apart: each(1, 3), until: 14))
}

test "a second program that's turned off for good doesn't get the first one's water" {
  expect_true_runs_and_no_flag(with_second_program(each(0..70), days_apart: 1, until: 6))
}

test "a zone that's turned off, or whose valve dies, gets no other zone's water" {
  home = home_of(each(0..40))
  shutoff = Shutoff {
    zone: home.seed % home.valves.size,
    day: each(4, 11),
    is_dead: each(false, true),
  }

  expect_true_runs_and_no_flag(Home { ..home, shutoff })
}

test "a zone that comes to draw like its neighbor keeps its runs, and is flagged" {
  home = home_of(each(0..40))
  zone = home.seed % home.valves.size
  neighbor = home.valves[if zone == 0 { 1 } else { zone - 1 }]
  percent = 100 * neighbor.flow / home.valves[zone].flow
  change = Change { zone, day: 8, percent }
  found = Home { ..home, change, guess_percent: each(70, 100, 160) }.outcome()
  expect found.flags() == ["Zone {zone} {if percent > 100 { "high" } else { "low" }}"]
  expect found.has_true_runs()
}

test "run times that are cut or raised partway through move no water to another zone" {
  adjustment = Adjustment { day: each(4, 12), percent: each(60, 75, 150) }
  expect_true_runs_and_no_flag(Home { ..home_of(each(0..40)), adjustment })
}

test "run times that change with the weather every day move no water to another zone" {
  expect_true_runs_and_no_flag(Home { ..home_of(each(0..40)), weather_percent: 30 })
}

// What's said of the zones that have stopped, up to the advice.
fn stops(found: Outcome) -> List<Text> {
  findings.of(found.shown)
    .filter(finding => finding.title.contains("hasn't run"))
    .map(finding => "{finding.title}. {finding.detail.cut('.').0}")
}

fn stop_of(zone: Int, last_day: Int, missed: Int) -> List<Text> {
  if missed < 2 { return [] }
  date = clock.short_date(last_day * clock.minutes_per_day)
  ["Zone {zone} hasn't run since {date}. It missed {missed} waterings"]
}

test "a zone that stops is told from rain days, whatever the timer's clock and the timetable say" {
  home = home_of(each(0..40))
  (zone, day) = (home.seed % home.valves.size, each(6, 10, 11))
  shutoff = Shutoff { zone, day, is_dead: each(false, true) }
  expect stops(Home { ..home, shutoff, rain_from: 12 }.outcome())
    == stop_of(zone, last_day: day - 1, missed: 12 - day)
}

test "a watering counts just if it has all its readings" {
  home = home_of(each(0..20))
  zone = home.seed % home.valves.size
  exact = Home { ..home, guess_percent: 100, shutoff: Shutoff { zone, day: 11, is_dead: true } }
  start = (12 * 86_400 + home.start) / 60
  end = (12 * 86_400 + home.start + home.round_seconds()) / 60
  (minute, missed) =
    each((start - 3, 3), (start + 1, 2), ((start + end) / 2, 2), (end - 1, 2), (end + 3, 3))
  expect stops(Home { ..exact, unread: [(minute, minute + 1)] }.outcome())
    == stop_of(zone, last_day: 10, missed)
}

type Percent = Int where 0 <= it <= 100
type Gap = ends_early | starts_late | lasts(u8)

test "rain days and missing readings never get a sound zone called stopped" (
  seed: u8,
  gap: Gap,
  how_far_in: Percent,
  rain_days: Bool,
) {
  home = Home { ..home_of(seed), rain_from: if rain_days { 12 } else { none } }
  unread = [9, 10, 11, 12, 13].map(day => {
    at = (day * 86_400 + home.start + home.round_seconds() * how_far_in / 100) / 60
    match gap {
      :ends_early => (at, at + 600)
      :starts_late => (at - 600, at)
      :lasts(minutes) => (at, at + minutes)
    }
  })

  expect stops(Home { ..home, unread }.outcome()).is_empty()
}

test "a valve that sticks for five hours is told each time, and flagged the second time" {
  home = home_of(each(0..40))
  zone = home.seed % home.valves.size
  days = [7, 11].first_items(each(1, 2))
  shown = Home { ..home, sticking: Sticking { zone, days, minutes: 300 } }.outcome().shown
  expect shown.run_ons.map(one => clock.day(one.start)) == days
  expect shown.run_ons.all(one => one.zone == zone)
  for other in 0..shown.zones.size {
    expect shown.is_sticking(other) == (other == zone and days.size == 2)
  }
}

// Whether the zone's normal draw is within a tenth of what its valve drew while it was sound.
fn knows_normal_draw(home: Home, found: Outcome, zone: Size) -> Bool {
  sound = home.valves[zone].flow * home.unit.per_gallon / 1000
  found.shown.zones[zone].trend is some(trend) and (trend.normal - sound).abs() * 10 <= sound
}

// The day of the valve's run that comes after so many others.
fn day_of_run(valve: Valve, earlier_runs: Size) -> Int {
  List.filled_by(28, day => day).filter(day => valve.runs_on(day))[earlier_runs]
}

test "a burst never becomes a zone's normal draw, whichever days it and its neighbors water on" {
  drawn = home_of(each(0..60))

  // The timer's clock may be off, but not onto another day.
  home = Home { ..drawn, days: 21, guess_percent: 100, timer_late: -drawn.timer_late.abs() }
  var rng = random.stream(home.seed, 3)
  valves = home.valves.map(valve => {
    Valve { ..valve, days: ["daily", "odd", "even", "Mon Wed Fri", "Tue Sat"][rng.below(5)] }
  })

  zone = home.seed % valves.size
  change = Change { zone, day: day_of_run(valves[zone], each(2, 4)), percent: each(150, 230, 400) }
  found = Home { ..home, valves, change }.outcome()
  expect found.flags() == ["Zone {zone} high"]
  expect knows_normal_draw(home, found, zone)
}

// Whether each run has its valve's true draw, to within 4%.
fn has_true_draws(found: Outcome) -> Bool {
  every zone, own in found.shown.zones {
    opened = found.uses.filter(one => one.layer == stack.zone_layer(zone))
    every turn, run in own.runs {
      flow = opened[turn].flow * found.shown.unit.per_gallon / 1000
      (run.draw - flow).abs() * 25 <= flow
    }
  }
}

test "a leak is no part of any draw, however soon it starts before a watering or ends after it" {
  home = home_of(each(0..40))
  (before, after) = each((300, 4), (300, 75), (4, 300), (60, 60), (20, 20))
  spill = Spill { day: 6, flow: 500 + 70 * home.seed, before, after }
  change = Change {
    zone: home.seed % home.valves.size,
    day: 8,
    percent: [100, 80, 130][home.seed % 3],
  }

  found = Home { ..home, spill, change, showers: [9 * 3600] }.outcome()
  expect found.has_true_runs() and has_true_draws(found)
  expect found.flags().size == Int(change.percent != 100)
}

test "a leak that ends during the watering gets no sound zone flagged" {
  home = home_of(each(0..40))
  after = -home.round_seconds() / 60 * each(1, 2) / 3
  spill = Spill { day: 6, flow: 500 + 50 * home.seed, before: 300, after }
  expect Home { ..home, spill }.outcome().flags().is_empty()
}

test "a first zone of any length that stops is all that's told, with or without a second program" {
  seed = each(0..40)
  drawn = each(home_of(seed), with_second_program(seed, days_apart: 1 + seed % 2, until: 14))
  first = Valve { ..drawn.valves[0], minutes: [drawn.valves[0].minutes, 35, 50, 90][seed / 2 % 4] }
  sound = Home { ..drawn, valves: [first] + drawn.valves[1..] }
  (day, is_dead) = each((3, false), (9, false), (9, true))
  found = Home { ..sound, shutoff: Shutoff { zone: 0, day, is_dead } }.outcome()
  expect found.flags().is_empty() and found.has_true_runs()
  expect stops(found) == stop_of(0, last_day: day - 1, missed: 14 - day)
  expect found.shown.timer_lateness.all(late => (late - sound.timer_late * 60).abs() <= 120)
  expect findings.of(found.shown).any(finding => finding.title.contains("timer"))
    == (sound.timer_late.abs() >= 5)
}
