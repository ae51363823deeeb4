import random
import ./fixtures { day, meter_of, repeated, timetable_of }
import ./meter { Meter }
import ./sample { Fault, Household }

fn runs_in(meter: Meter, lines: Str) -> List<Run> { find(Flow.of(meter), timetable_of(lines)).runs }

fn runs_of(household: Household) -> List<Run> {
  (meter, _) = household.simulate()
  find(Flow.of(meter), timetable.parse(sample.timetable_csv)).runs
}

const lawn = day([(20, 9.1)])

test "learns each zone's draw to within 6%, whatever the timer's clock says" {
  household = Household { days: 14, timer_late: each(0, 37, -170, 12 * 60 + 5) }
  found = runs_of(household)
  for zone, gallons in household.draws {
    draws = found.filter(run => run.zone == zone).map(run => F64(run.draw) / 1000.0)
    expect draws.size == 6
    expect draws.all(draw => (draw / gallons - 1.0).abs() < 0.06)
  }
}

test "with the timer off, showers aren't taken for zones" {
  household = Household { seed: each(1..6), days: 14, skipped_days: List.filled_by(14, day => day) }
  expect runs_of(household).is_empty()
}

test "one day is enough" {
  expect runs_in(meter_of(lawn), "Lawn,daily,04:10,25")
    == [Run { zone: 0, start: 18_000, stop: 19_200, draw: 9100, lateness: 3000 }]
}

test "a hose at the usual time on a rainy day isn't the zone" {
  meter = meter_of(lawn + lawn + day([(4, 0.0), (24, 5.0)]) + lawn)
  expect runs_in(meter, "Lawn,daily,05:00,20").map(run => run.start / 86_400) == [0, 1, 3]
}

test "a burst pipe is still the zone" {
  meter = meter_of(lawn + lawn + lawn + day([(20, 31.0)]))
  expect runs_in(meter, "Lawn,daily,05:00,20").map(run => run.draw) == [9100, 9100, 9100, 31_000]
}

test "a shower that outlasts a run isn't part of its draw" {
  short = day([(4, 0.0), (7, 9.1)])
  meter = meter_of(short + short + day([(4, 2.2), (7, 11.3), (4, 2.2)]))
  expect runs_in(meter, "Lawn,daily,05:04,7").map(run => run.draw) == [9100, 9100, 9100]
}

test "a timer that goes by the weather needn't repeat its times" {
  meter = meter_of(day([(14, 9.1)]) + day([(9, 0.0), (27, 9.0)]) + day([(3, 0.0), (19, 9.2)]))
  expect runs_in(meter, "Lawn,daily,05:00,20").map(run => run.draw) == [9100, 9000, 9200]
}

const two_zones = "Lawn,daily,05:00,20\nBeds,daily,05:20,15"

test "showers on the days between waterings don't hide a zone that runs every third day" {
  round = day([(20, 9.1), (15, 12.0)])
  showers = [(12, 9), (25, 13), (18, 7), (30, 11)].map(((wait, minutes)) => {
    day([(wait, 0.0), (minutes, 2.1)])
  })

  meter = meter_of(round + showers[0] + showers[1] + round + showers[2] + showers[3] + round)
  expect runs_in(meter, two_zones).map(run => run.draw)
    == [9100, 12_000, 9100, 12_000, 9100, 12_000]
}

test "a round that's started by hand is known by its draws" {
  round = [(20, 9.1), (15, 12.0)]
  meter = meter_of(day(round) + day(round + [(400, 0.0)] + round) + day(round))
  extra = runs_in(meter, two_zones).filter(run => run.lateness is none)
  expect extra.map(run => (run.zone, run.start / 60 - 1440, run.stop / 60 - 1440))
    == [(0, 735, 755), (1, 755, 770)]
}

test "a round by hand is found if the timer pauses, even with a zone as small as a shower" {
  round = [(20, 9.1), (each(1, 2), 0.0), (15, 2.5)]
  meter = meter_of(day(round) + day(round + [(400, 0.0)] + round) + day(round))
  extra = runs_in(meter, two_zones).filter(run => run.lateness is none)
  expect extra.map(run => (run.zone, run.stop - run.start)) == [(0, 1200), (1, 900)]
}

test "a round by hand is found on top of a leak that lasts only a few hours" {
  round = [(20, 9.1), (15, 12.0)]
  leaking = [(400, 0.0), (60, 2.0), (20, 11.1), (15, 14.0), (60, 2.0)]
  meter = meter_of(day(round) + day(round[..] + leaking) + day(round))
  extra = runs_in(meter, two_zones).filter(run => run.lateness is none)
  expect extra.map(run => run.draw) == [9100, 12_000]
}

test "off the timetable, a draw that fits no zone, or two of them, is no run" {
  (beds, stranger) = each((12.0, 7.0), (9.1, 9.1))
  round = [(20, 9.1), (15, beds)]
  meter = meter_of(day(round) + day(round + [(400, 0.0), (20, stranger)]) + day(round))
  expect runs_in(meter, two_zones).map(run => run.lateness) == List.filled(6, some(0))
}

test "showers that leave only a minute of a run alone, day after day, aren't part of its draw" {
  clear = day([(20, 9.1), (12, 5.5)])
  covered = day([(20, 9.1), (1, 5.5), (11, 7.7)])
  meter = meter_of(clear + clear + clear + covered + covered + covered)
  beds = runs_in(meter, "Lawn,daily,05:00,20\nBeds,daily,05:20,12").filter(run => run.zone == 1)
  expect beds.map(run => run.draw) == List.filled(6, 5500)
}

test "a shower that ends just before its run does isn't part of the draw" {
  clear = day([(20, 9.1), (12, 5.5), (30, 2.0)])
  covered = day([(20, 9.1), (10, 7.7), (2, 5.5), (30, 2.0)])
  meter = meter_of(clear + clear + clear + covered + covered + covered)
  lines = "Lawn,daily,05:00,20\nBeds,daily,05:20,10\nDrip,daily,05:30,30"
  expect runs_in(meter, lines).filter(run => run.zone == 1).map(run => run.draw)
    == List.filled(6, 5500)
}

test "a zone that runs for two minutes between larger ones isn't a pause" {
  meter = meter_of(repeated(3, day([(10, 15.0), (2, 8.1), (10, 13.0)])))
  found = runs_in(meter, "A,daily,05:00,10\nB,daily,05:10,2\nC,daily,05:12,10")
  expect found.map(run => run.draw)[..3] == [15_000, 8100, 13_000]
}

test "a broken head shows even beside a zone with its old draw" {
  (healthy, broken) = (day([(20, 9.1), (15, 9.1)]), day([(20, 9.1), (15, 12.0)]))
  meter = meter_of(healthy + healthy + healthy + broken + broken)
  expect runs_in(meter, two_zones).filter(run => run.zone == 1).map(run => run.draw)
    == [9100, 9100, 9100, 12_000, 12_000]
}

test "flow that's never steady is no zone" {
  var rng = random.new(each(1..=3))
  meter = meter_of(List.filled_by(14 * 1440, _ => (1, 20.0 * rng.float())))
  expect runs_in(meter, two_zones).is_empty()
}

const two_programs = "Lawn,daily,05:00,15\nBeds,daily,05:15,15\nHedge,daily,05:30,15\n"
  + "Front,daily,20:00,15\nBack,daily,20:15,15\nSide,daily,20:30,15\nPots,daily,20:45,15"

const morning: List<(Int, F64)> = [(15, 9.1), (15, 12.0), (15, 6.2)]

const morning_and_evening =
  day(morning + [(855, 0.0), (15, 14.0), (15, 7.5), (15, 10.3), (15, 5.4)])

test "the first morning's water isn't given to the evening before the readings began" {
  found = runs_in(meter_of(repeated(3, morning_and_evening)), two_programs)
  expect found.map(run => run.zone)[..7] == [0, 1, 2, 3, 4, 5, 6]
}

test "a program that's turned off doesn't take the water of the one that's left" {
  meter = meter_of(repeated(4, morning_and_evening) + repeated(4, day(morning)))
  found = runs_in(meter, two_programs)
  expect List.filled_by(7, zone => found.count(run => run.zone == zone)) == [8, 8, 8, 4, 4, 4, 4]
}

const three_zones = "Lawn,daily,05:00,15\nBeds,daily,05:15,15\nHedge,daily,05:30,15"

test "a zone that's turned off isn't given the next zone's water" {
  meter = meter_of(repeated(5, day(morning)) + repeated(5, day([(15, 9.1), (15, 6.2)])))
  found = runs_in(meter, three_zones)
  expect List.filled_by(3, zone => found.count(run => run.zone == zone)) == [10, 5, 10]
}

test "a head that breaks to its neighbor's draw is found, though the timetable is rough" {
  (healthy, broken) = (day([(28, 11.4), (9, 7.9)]), day([(37, 11.4)]))
  meter = meter_of(repeated(6, healthy) + repeated(4, broken))
  found = runs_in(meter, "Lawn,daily,05:00,33\nBeds,daily,05:00,16")
  expect found.filter(run => run.zone == 1).map(run => run.draw)
    == List.filled(6, 7900) + List.filled(4, 11_400)
}

test "cutting the run times doesn't move any water to the next zone" {
  (full, cut) = (day([(26, 9.6), (19, 6.5), (10, 8.7)]), day([(14, 9.6), (10, 6.5), (6, 8.7)]))
  meter = meter_of(repeated(4, full) + repeated(6, cut))
  found = runs_in(meter, "Lawn,daily,12:00,26\nBeds,daily,12:00,19\nHedge,daily,12:00,10")
  expect found.map(run => Int(run.draw)) == List.filled_by(30, turn => [9600, 6500, 8700][turn % 3])
}

test "a run that goes on into a gap in the readings isn't shared among the next zones" {
  var meter = meter_of(repeated(7, day([(27, 6.1), (15, 7.9), (11, 6.1)])))
  meter.readings.remove_range(6 * 1440 + 322, 6 * 1440 + 400)
  found = runs_in(meter, "Lawn,daily,05:00,27\nBeds,daily,05:00,15\nHedge,daily,05:00,11")
  expect found[18..].map(run => run.zone) == [0]
}

test "a steady 8.5 is found on a meter that shows it as 8, 9, 8, 9" {
  meter = meter_of(repeated(3, day(repeated(10, [(1, 8.0), (1, 9.0)]))))
  expect runs_in(meter, "Lawn,daily,05:00,20").map(run => run.draw) == [8500, 8500, 8500]
}
