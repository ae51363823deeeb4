// Made-up yards whose timers wait between valves. What the report says of each is compared with
// what its valves really did.
import random
import ./findings
import ./fixtures { report_of }
import ./homes { Use }
import ./meter { Meter, Reading }
import ./report { Report }
import ./stack

type Minutes = Int where 4 <= it <= 30
type Gallons = Int where 3 <= it <= 15
type Pause = Int where 0 <= it <= 120
type SecondOfMinute = Int where 0 <= it < 60
type ExtraPercent = Int where 25 <= it <= 100
type HeavyDays = Int where 0 <= it <= 3

// How long each valve runs for, and the gallons that it draws in a minute.
type Valves = List<(Minutes, Gallons)> where 2 <= it.size <= 5

// The valves run in turn each morning, from `second` seconds after 05:00. After three sound days,
// one of them draws `extra` percent more.
data Yard {
  valves: Valves,
  pause: Pause,
  second: SecondOfMinute,
  broken: u8 = 0,
  extra: ExtraPercent = 50,
  heavy_days: HeavyDays = 3,
}

fn Yard.broken_zone(self) -> Int { Int(@broken) % @valves.size }

// The times of each morning's uses are in seconds from 05:00.
fn Yard.mornings(self) -> List<List<Use>> {
  List.filled_by(3 + @heavy_days, day => {
    var uses = List<Use>(), start = Int(@second)
    for zone, (minutes, gallons) in @valves {
      percent = if day >= 3 and zone == @broken_zone() { 100 + @extra } else { 100 }
      stop = start + minutes * 60
      uses.push(Use { layer: stack.zone_layer(zone), start, stop, flow: gallons * 10 * percent })
      start = stop + @pause
    }

    uses
  })
}

fn Yard.shower(self, start: Int, seconds: Int, flow: Int) -> Use {
  Use { layer: stack.other_layer(@valves.size), start, stop: start + seconds, flow }
}

// The report on these mornings, as a meter that counts hundredths of a gallon shows them.
fn Yard.report(self, mornings: [List<Use>]) -> Report {
  var readings = List<Reading>()
  for day, uses in mornings {
    for minute in -20..@valves.sum(((minutes, _)) => minutes + 2) + 40 {
      water = uses.sum(one => one.flow * one.seconds_in(minute))
      readings.push(Reading { minute: day * 1440 + 300 + minute, amount: (water + 300) / 600 * 10 })
    }
  }

  var lines = ""
  for zone, (minutes, _) in @valves { lines.add("Zone {zone},daily,05:00,{minutes}\n") }
  report_of(Meter { unit: :gallons, readings }, lines)
}

fn flagged(shown: Report) -> List<Text> {
  shown.zones.filter(zone => zone.trend?.flag is not none).map(zone => zone.name)
}

// Each zone has a run on each morning, with its draw to within 6%, since neighbors that close pass
// for one flow. Only a head that was broken for two runs is flagged, and the timer isn't mentioned.
fn Yard.expect_true_draws_and_flags(self, mornings: [List<Use>]) {
  shown = @report(mornings)

  // Readings of 3 3 3 2 3 are also just how a meter that counts whole gallons shows a steady 2.8.
  rounding = if shown.minutes.all(minute => minute.split.metered % 1000 == 0) { 200 } else { 0 }
  for zone, found in shown.zones {
    expect found.runs.size == mornings.size
    for day, run in found.runs {
      held = mornings[day][zone].flow
      expect (run.draw - held).abs() <= max(6 * held / 100, rounding)
    }
  }

  expect flagged(shown) == if @heavy_days >= 2 { ["Zone {@broken_zone()}"] } else { List<Text>() }
  expect not findings.of(shown).any(finding => finding.title.contains("timer"))
}

test "with any pause, at any second, each run has its draw and only a broken head is flagged" (
  yard: Yard,
) {
  yard.expect_true_draws_and_flags(yard.mornings())
}

test "with every pause in one yard, each run has its draw and only the broken head is flagged" {
  set_time_limit(120s)
  for pause in 0..=120 {
    yard = Yard {
      valves: [(6, 8), (5, 8), (5, 6)],
      pause,
      second: pause * 37 % 60,
      broken: u8(pause % 3),
    }

    yard.expect_true_draws_and_flags(yard.mornings())
  }
}

test "a pause that makes no dip until the head breaks doesn't hide it" {
  yard = each(
    Yard { valves: [(6, 5), (6, 10)], pause: 30, second: 0 },
    Yard { valves: [(15, 5), (20, 7), (6, 11)], pause: 16, second: 0, extra: 33 },
    Yard { valves: [(12, 8), (8, 6)], pause: 15, second: 45, broken: 1, extra: 100 },
    Yard { valves: [(4, 7), (4, 14), (4, 7)], pause: 29, second: 0, extra: 25 },
    Yard { valves: [(4, 3), (4, 5)], pause: 29, second: 57, extra: 37 },
    Yard { valves: [(4, 3), (4, 11), (4, 6), (4, 4)], pause: 19, second: 1, broken: 3, extra: 25 },
  )
  yard.expect_true_draws_and_flags(yard.mornings())
}

test "a pause that was set only lately doesn't hide a broken head" {
  yard = Yard { valves: [(12, 8), (8, 8), (8, 10)], pause: 120, second: 30, broken: 2 }
  before = Yard { ..yard, pause: 0, heavy_days: 0 }.mornings()
  yard.expect_true_draws_and_flags(before + before + before + yard.mornings())
}

test "one heavy run is found, though a pause of a few seconds blurs its length" {
  drawn = each(
    Yard { valves: [(4, 6), (4, 5), (4, 5)], pause: 4, second: 5, broken: 1, extra: 26 },
    Yard { valves: [(4, 4), (4, 4)], pause: 6, second: 57, broken: 1, extra: 25 },
    Yard { valves: [(4, 3), (4, 14), (7, 15)], pause: 2, second: 0, broken: 2, extra: 51 },
  )
  yard = Yard { ..drawn, heavy_days: 1 }
  yard.expect_true_draws_and_flags(yard.mornings())
}

test "two part minutes that pass for wobble aren't a short run's draw" {
  yard = Yard { valves: [(4, 14), (4, 15)], pause: 10, second: 57, heavy_days: 0 }
  yard.expect_true_draws_and_flags(yard.mornings())
}

test "a pause is found though every reading happens to be a round number" {
  yard = each(
    Yard { valves: [(4, 3), (4, 3), (4, 3)], pause: 20, second: 0, heavy_days: 0 },
    Yard { valves: [(4, 3), (4, 6)], pause: 60, second: 40, heavy_days: 0 },
    Yard { valves: [(4, 9), (4, 3)], pause: 60, second: 10, broken: 1, extra: 100 },
    Yard {
      valves: [(4, 4), (4, 4), (4, 6), (4, 4)],
      pause: 15,
      second: 0,
      broken: 1,
      extra: 100,
      heavy_days: 1,
    },
  )
  yard.expect_true_draws_and_flags(yard.mornings())
}

test "a pause that's too short to see doesn't upset the parting of zones with the same draw" {
  yard = Yard { valves: [(20, 14), (19, 15), (4, 15), (29, 9)], pause: 1, second: 3 }
  yard.expect_true_draws_and_flags(yard.mornings())
}

test "a pause doesn't hide a broken head when a leak runs through it" {
  yard = Yard { valves: [(8, 5), (8, 4), (8, 4)], pause: each(20, 75, 120), second: 35, broken: 1 }

  leak = Use { layer: stack.leak_layer, start: -3600, stop: 3 * 3600, flow: 1000 }
  yard.expect_true_draws_and_flags(yard.mornings().map(uses => uses + [leak]))
}

test "small zones are learned in two days, though the pauses make them late" {
  yard = Yard { valves: [(5, 4), (6, 3), (5, 5), (4, 3)], pause: 110, second: 9, heavy_days: 0 }

  yard.expect_true_draws_and_flags(yard.mornings()[..2])
}

test "a shower that starts in a pause and outlasts the run isn't a broken head" {
  yard = Yard {
    valves: [(10, 9), (6, 5), (15, 12)],
    pause: each(30, 90),
    second: 20,
    heavy_days: 0,
  }

  showered =
    yard.mornings().map(uses => uses + [yard.shower(uses[1].start - 10, seconds: 660, flow: 2200)])
  yard.expect_true_draws_and_flags(yard.mornings() + showered)
}

// How many of 60 sound yards get a flag, with two showers during each morning's watering.
fn false_flags(pauses: [Pause]) -> Int {
  var rng = random.new(1), count = 0
  for trial in 0..60 {
    yard = Yard {
      valves: List.filled_by(3, _ => (6 + rng.below(12), 4 + rng.below(9))),
      pause: pauses[trial % pauses.size],
      second: rng.below(60),
    }

    var mornings = Yard { ..yard, heavy_days: 0 }.mornings()
    mornings = mornings + mornings
    for edit uses in mornings {
      for _ in 0..2 {
        start = rng.below(40 * 60) - 600
        uses.push(yard.shower(start, seconds: 300 + rng.below(420), flow: 1800 + rng.below(700)))
      }
    }

    if not flagged(yard.report(mornings)).is_empty() { count += 1 }
  }

  count
}

test "allowing for pauses doesn't make showers raise more false flags" {
  set_time_limit(120s)

  // Readings like these can't always be told from a broken head. The limits are what a search that
  // knows nothing of pauses gives.
  expect false_flags([0]) <= 11
  expect false_flags([15, 30, 60, 90, 120]) <= 6
}

test "a head that breaks to one neighbor's draw is found, though the other is its twin" {
  yard = each(
    Yard { valves: [(6, 9), (4, 6), (9, 6)], pause: 0, second: 0, broken: 1, extra: 43 },
    Yard { valves: [(9, 4), (4, 5), (18, 4), (28, 9)], pause: 0, second: 0, extra: 25 },
    Yard {
      valves: [(28, 5), (8, 3), (14, 3)],
      pause: 3,
      second: 52,
      broken: 1,
      extra: 71,
      heavy_days: 1,
    },
  )
  yard.expect_true_draws_and_flags(yard.mornings())
}

test "a change of one tick that doesn't come back is a step" {
  yard = Yard { valves: [(6, 9), (5, 9), (4, 3)], pause: 0, second: 45, heavy_days: 0 }
  yard.expect_true_draws_and_flags(yard.mornings())
}

test "a few amounts that are near to whole ticks by chance are left as they are" {
  yard = each(
    Yard { valves: [(7, 3), (10, 3), (5, 3)], pause: 0, second: 39, heavy_days: 0 },
    Yard { valves: [(6, 3), (4, 3)], pause: 0, second: 46, heavy_days: 0 },
  )
  yard.expect_true_draws_and_flags(yard.mornings())
}

test "a small zone's sound run is kept, though most of the runs near it are heavy" {
  yard = Yard { valves: [(5, 5), (5, 5), (4, 8), (4, 5)], pause: 0, second: 1, extra: 25 }
  yard.expect_true_draws_and_flags(yard.mornings())
}

test "a short run that breaks to a long neighbor's draw isn't given its twin's water" {
  yard = each(
    Yard {
      valves: [(4, 3), (29, 5), (4, 3), (15, 3)],
      pause: 0,
      second: 0,
      broken: 2,
      extra: 64,
      heavy_days: 1,
    },
    Yard { valves: [(20, 11), (4, 6), (24, 6)], pause: 1, second: 56, broken: 1, extra: 81 },
    Yard { valves: [(29, 9), (4, 6), (29, 6)], pause: 0, second: 4, broken: 1, extra: 49 },
  )
  yard.expect_true_draws_and_flags(yard.mornings())
}
