// Made-up yards whose timers wait between valves. What the report says of each is compared with
// what its valves really did.
import random
import ./findings
import ./meter { Meter, Reading }
import ./report { Report }
import ./timetable

type Minutes = Int where 4 <= it <= 30
type Gallons = Int where 3 <= it <= 15
type Pause = Int where 0 <= it <= 120
type SecondOfMinute = Int where 0 <= it < 60
type ExtraPercent = Int where 25 <= it <= 100
type HeavyDays = Int where 0 <= it <= 3

data Valve { minutes: Minutes, gallons: Gallons }

type Valves = List<Valve> where 2 <= it.size <= 5

// The valves run in turn each morning, from `second` seconds after 05:00. After three sound days,
// one of them draws `extra` percent more.
data Yard {
  valves: Valves,
  pause: Pause,
  second: SecondOfMinute,
  broken: u8 = 0,
  extra: ExtraPercent = 50,
  heavy_days: HeavyDays = 3,
}

// A steady flow, in thousandths of a gallon a minute. `start` is in seconds from 05:00.
data Use { start: Int, seconds: Int, flow: Int }

fn Yard.broken_zone(self) -> Int { Int(@broken) % @valves.size }

fn Yard.mornings(self) -> List<List<Use>> {
  List.filled_by(3 + @heavy_days, day => {
    var uses = List<Use>(), start = Int(@second)
    for zone, valve in @valves {
      percent = if day >= 3 and zone == @broken_zone() { 100 + @extra } else { 100 }
      uses.push(Use { start, seconds: valve.minutes * 60, flow: valve.gallons * 10 * percent })
      start += valve.minutes * 60 + @pause
    }

    uses
  })
}

// The report on these mornings, as a meter that counts hundredths of a gallon shows them.
fn Yard.report(self, mornings: [List<Use>]) -> Report {
  var readings = List<Reading>()
  for day, uses in mornings {
    end = uses.map(one => one.start + one.seconds).max() else 0
    for minute in -20..end / 60 + 20 {
      water = uses.sum(one => {
        seconds = min(one.start + one.seconds, minute * 60 + 60) - max(one.start, minute * 60)
        one.flow * max(seconds, 0)
      })

      readings.push(Reading { minute: day * 1440 + 300 + minute, amount: (water + 300) / 600 * 10 })
    }
  }

  var lines = "zone,days,start,minutes\n"
  for zone, valve in @valves { lines.add("Zone {zone},daily,05:00,{valve.minutes}\n") }
  Report(Meter { unit: :gallons, readings }, timetable.parse(lines))
}

fn flagged(shown: Report) -> List<Text> {
  shown.zones.filter(zone => zone.trend?.flag is not none).map(zone => zone.name)
}

// Each zone has a run on each morning, with its draw to within the 5% that a flow may wobble. Only
// a head that was broken for two runs is flagged, and the timer isn't mentioned.
fn Yard.expect_understood(self, mornings: [List<Use>]) {
  shown = @report(mornings)
  for zone, found in shown.zones {
    expect found.runs.size == mornings.size
    for day, run in found.runs {
      held = mornings[day][zone].flow
      expect (run.draw - held).abs() * 20 <= held
    }
  }

  expect flagged(shown) == if @heavy_days >= 2 { ["Zone {@broken_zone()}"] } else { List<Text>() }
  expect not findings.of(shown).any(finding => finding.title.contains("timer"))
}

fn valves(all: [(Minutes, Gallons)]) -> Valves {
  all.map(((minutes, gallons)) => Valve { minutes, gallons })
}

test "with any pause, at any second, each run has its draw and only a broken head is flagged" (
  yard: Yard,
) {
  yard.expect_understood(yard.mornings())
}

test "so it is for every pause in one yard, whichever head breaks" {
  set_time_limit(120s)
  for pause in 0..=120 {
    yard = Yard {
      valves: valves([(6, 8), (5, 8), (5, 6)]),
      pause,
      second: pause * 37 % 60,
      broken: u8(pause % 3),
    }

    yard.expect_understood(yard.mornings())
  }
}

// How many of 60 sound yards get a flag, with two showers during each morning's watering.
fn false_flags(pauses: [Pause]) -> Int {
  var rng = random.new(1), count = 0
  for trial in 0..60 {
    yard = Yard {
      valves: List.filled_by(3, _ => Valve {
        minutes: 6 + rng.below(12),
        gallons: 4 + rng.below(9),
      }),
      pause: pauses[trial % pauses.size],
      second: rng.below(60),
    }

    var mornings = Yard { ..yard, heavy_days: 0 }.mornings()
    mornings = mornings + mornings
    for edit uses in mornings {
      for _ in 0..2 {
        start = rng.below(40 * 60) - 600
        uses.push(Use { start, seconds: 300 + rng.below(420), flow: 1800 + rng.below(700) })
      }
    }

    if not flagged(yard.report(mornings)).is_empty() { count += 1 }
  }

  count
}

test "allowing for pauses doesn't make showers raise more false flags" {
  set_time_limit(120s)

  // Readings like these can't always be told from a broken head. The limits are what a search that
  // knows nothing of pauses gives.
  expect false_flags([0]) <= 11
  expect false_flags([15, 30, 60, 90, 120]) <= 6
}
