// Meters that count in large ticks, and those that are too coarse to judge the zones.
import ./findings
import ./fixtures { meter_of }
import ./homes { Change, Home, Outcome, Shutoff, Valve }

// Two zones that water at night. The first draws this many thousandths of a gallon a minute.
fn home_drawing(flow: Int) -> Home {
  valves = [Valve { minutes: 20, flow }, Valve { minutes: 12, flow: 13_500 }]
  Home { seed: flow, valves, start: 2 * 3600 + flow % 60, days: 10, showers: [7 * 3600] }
}

// The first zone's head breaks on the eighth day.
fn expect_broken_head_found(home: Home) {
  found = Home { ..home, change: Change { zone: 0, day: 7, percent: 135 } }.outcome()
  expect found.has_true_runs()
  expect found.flags() == ["Zone 0 high"]
  expect found.misplaced() < 0.04
}

test "a broken head is found wherever its zone's draw falls between two ticks" {
  home = home_drawing(6000 + 50 * each(0..40))
  expect_broken_head_found(Home { ..home, tick: each(500, 1000) })
}

test "a broken head is found in ticks that were converted to another unit, and rounded" {
  home = Home { ..home_drawing(6000 + 100 * each(0..20)), last_place: each(10, 100) }
  tenths_of_a_cubic_foot = Home { ..home, tick: 748 }
  gallons_as_liters = Home { ..home, unit: :liters, tick: 3785 }
  expect_broken_head_found(each(tenths_of_a_cubic_foot, gallons_as_liters))
}

const wobble: List<F64> = [0.75, 1.5, 0.75]

test "evening moves no amount by more than a fifth of a gallon and a hundredth of itself" (
  amounts: List<u16>,
  largest: Volume,
) {
  flows = wobble + amounts.map(amount => F64(amount) / 100.0) + [F64(largest) / 1000.0]
  metered = meter_of(flows.map(flow => (1, flow)))
  for at, reading in evened(metered).readings {
    amount = metered.readings[at].amount
    expect (reading.amount - amount).abs() <= 200 + amount / 100
  }
}

test "exact amounts are left alone, and so are those that fit no tick" {
  flows: List<F64> = each([6.0, 11.0, 6.0], [0.5, 8.5, 9.0, 8.5], wobble + [1.91], [0.0])
  metered = meter_of(flows.map(flow => (1, flow)))
  expect evened(metered) == metered
}

type Hundredths = Int where 0 <= it <= 1500

fn titles(home: Home) -> List<Text> {
  findings.of(home.outcome().shown).map(finding => finding.title)
}

test "any home whose meter counts over 1.2 gallons or 4.5 liters is told so first" (
  seed: u8,
  over: Hundredths,
  is_metric: Bool,
  has_leak: Bool,
) {
  home = Home {
    ..homes.drawn(seed),
    days: 4,
    leak: if has_leak { 500 } else { 0 },
    unit: if is_metric { :liters } else { :gallons },
    tick: (if is_metric { 4510 } else { 1210 }) + 10 * over,
  }

  said = titles(home)
  expect said[0]
    == "The meter counts in steps of {home.unit.volume(home.tick)}: too coarse to judge the zones"
  expect not said.has("Nothing is flagged")
}

test "no meter that counts up to 1.2 gallons or 4.5 liters is called too coarse" (
  seed: u8,
  under: Hundredths,
  is_metric: Bool,
) {
  home = Home {
    ..homes.drawn(seed),
    days: 4,
    unit: if is_metric { :liters } else { :gallons },
    tick: if is_metric { 4500 - 2 * under } else { 1200 - under / 2 },
  }

  expect not titles(home).any(title => title.contains("too coarse"))
}

fn coarse_tick_in(flows: [F64]) -> Size? { coarse_tick(meter_of(flows.map(flow => (1, flow)))) }

expect coarse_tick_in([0.0]) is none
expect coarse_tick_in([0.0, 1.2, 2.4]) is none
expect coarse_tick_in([0.0, 1.201, 2.4]) == 1201
expect coarse_tick_in([2.0, 7.5, 8.5]) == 2000
expect coarse_tick_in([2.0, 7.499]) is none
expect coarse_tick_in([2.0, 8.501]) is none

// A drip line of a quarter of a gallon a minute or more, before, between or after two larger zones.
fn home_with_drip(seed: Int) -> Home {
  home = home_drawing(6000 + 37 * seed)
  drip = Valve { minutes: [40, 60, 120][seed / 3 % 3], flow: 250 + 25 * seed }
  valves = home.valves[..seed % 3] + [drip] + home.valves[seed % 3..]
  Home { ..home, valves, days: 12, pause: [0, 45][seed % 2], tick: 1000 }
}

// Whether the drip line has a run each day, and its first ones drew within a tenth of what it does.
fn follows_drip(home: Home, found: Outcome) -> Bool {
  zone = found.shown.zones[home.seed % 3]
  flow = home.valves[home.seed % 3].flow * home.unit.per_gallon / 1000
  zone.runs.size == home.days
    and zone.trend is some(trend)
    and (trend.normal - flow).abs() * 10 <= flow
}

test "a drip line is followed at any flow between two ticks, so its burst is flagged" {
  gallons = home_with_drip(each(0..40))
  home = each(
    gallons,
    Home { ..gallons, tick: 500 },
    Home { ..gallons, unit: :liters, tick: 3785, last_place: 100 },
  )
  zone = home.seed % 3
  change = Change { zone, day: each(3, 8), percent: 300_000 / home.valves[zone].flow }
  found = Home { ..home, change }.outcome()
  expect found.flags() == ["Zone {zone} high"] and follows_drip(home, found)
}

test "a leak of any part of a tick gets no zone flagged or called stopped, even a drip line" {
  home = Home { ..home_with_drip(each(0..40)), leak: each(300, 500, 600, 1400, 2250) }
  expect titles(home).map(title => "{title.cut(' ').0}") == ["Flow"]
}

test "a drip line that dies is called stopped, and one that's too small to follow never is" {
  home = home_with_drip(each(3..40))
  zone = home.seed % 3
  dead = Home { ..home, shutoff: Shutoff { zone, day: 8, is_dead: true } }
  expect titles(dead) == ["Zone {zone} hasn't run since Jan 8"]

  var tiny = copy home
  tiny.valves[zone] = Valve { minutes: 10 + home.seed % 4 * 10, flow: 140 + 4 * home.seed }
  expect not titles(tiny).any(title => title.contains("hasn't run"))
}
