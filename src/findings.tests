import ./fixtures { day, lawn_days, lawn_only, meter_of, repeated, report_of, said }
import ./meter { Meter }

test "a jump says how much, since when, and what it cost" {
  expect said(meter_of(lawn_days(3, 10.1) + lawn_days(2, 13.1))) == [
    "Lawn jumped 30%: look for a broken head. It drew 13.1 gal/min on 2 runs since Jan 4, "
      + "against its normal 10.1 gal/min. That's 120 gal extra.",
  ]
}

test "a jump that's over doesn't send anyone looking for a broken head" {
  found = said(meter_of(lawn_days(3, 10.1) + lawn_days(2, 13.1) + lawn_days(2, 10.1)))[0]
  expect found.starts_with("Lawn jumped 30% for a while.") and found.contains("back to normal")
}

test "a drop that's over gives its dates" {
  expect said(meter_of(lawn_days(3, 10.1) + lawn_days(2, 7.1) + lawn_days(1, 10.1)))[0]
    .starts_with("Lawn dropped 30%. It drew 7.1 gal/min on 2 runs from Jan 4 to Jan 5,")
}

test "a leak says whether it's still running, and doesn't get a zone flagged" {
  expect said(meter_of(lawn_days(2, 4.1) + lawn_days(2, 4.1, leak: 1.0))) == [
    "Flow never stopped on 2 nights: look for a leak. It ran all night first on Jan 3 and "
      + "last on Jan 4, 1970, at 1 gal/min. In all it lost 2,880 gal. "
      + "At this rate it's 1,440 gal a day.",
  ]
  expect said(meter_of(lawn_days(1, 10.1, leak: 0.1) + lawn_days(2, 10.1)))[0]
    .ends_with("stopped since.")
}

test "a wrong clock and a zone that never ran are mentioned" {
  tap = [(1, 0.4)]  // It shows that the meter is a fine one.
  found = said(meter_of(lawn_days(3, 10.1) + tap), "Lawn,daily,06:15,20\nBeds,daily,20:00,45")
  expect found.size == 3 and found[0].starts_with("Nothing is flagged.")
  expect found[1].starts_with("1 zone wasn't found. No steady draw fits Beds.")
  expect found[2].starts_with("The timer runs about 1 h 15 min early.")
}

test "no night is called dry if it wasn't seen" {
  var meter = meter_of(lawn_days(1, 10.1))
  meter.readings.remove_range(10, 290)
  found = said(meter)
  expect found[0].ends_with("No night had enough readings to check for a leak.")
  expect found[1].starts_with("No reading for 280 min.")
}

test "the warning of a meter that's too coarse ends with the nights, unless one has a leak" {
  warning = "The meter counts in steps of 2 gal: too coarse to judge the zones. "
    + "The zones' totals and flags may be wrong, and a broken head missed."
  ticking = day([(20, 10.0), (100, 0.0), (1, 2.0)])
  expect said(meter_of(repeated(3, ticking)))
    == ["{warning} The flow stopped on every night that could be checked."]

  leaking = said(meter_of(repeated(3, ticking) + [(400, 2.0)]))
  expect leaking.size == 2 and leaking[0] == warning
  expect leaking[1].starts_with("Flow never stopped on 1 night")
}

// A day whose 20-minute run at 05:00 is followed by this much more of the same flow.
fn day_running_on(minutes: Int, draw: F64 = 10.1) -> List<(Int, F64)> {
  day([(20 + minutes, draw), (100, 0.0), (1, 0.4)])
}

fn warnings(meter: Meter, lines: Str = lawn_only) -> List<Text> {
  of(report_of(meter, lines)).filter(finding => finding.is_warning).map(finding => finding.title)
}

test "one run-on is told, with no warning and no word that nothing is flagged" {
  meter = meter_of(lawn_days(4, 10.1) + day_running_on(300))
  expect said(meter) == [
    "Lawn kept running 1 time. That used 3,030 gal in 300 min, last on Jan 5. "
      + "Its valve may have stuck, but one run doesn't flag a zone.",
  ]
  expect warnings(meter).is_empty()
}

test "run-ons after two runs flag a zone, even with sound runs between them and since" {
  stuck = day_running_on(600)
  expect said(
    meter_of(lawn_days(4, 10.1) + stuck + lawn_days(2, 10.1) + stuck + lawn_days(3, 10.1))
  )
    == [
      "Lawn kept running 2 times: look for a sticking valve. "
        + "That used 12,120 gal in 1,200 min, last on Jan 8.",
    ]
}

const lawn_and_beds = "Lawn,daily,05:00,20\nBeds,daily,07:00,20"

// Lawn draws 10.1 gal/min and Beds 4.1, each for so many minutes too long.
fn two_zones(lawn: Int, beds: Int, leak: F64 = 0.0) -> List<(Int, F64)> {
  day([(20 + lawn, 10.1), (100 - lawn, 0.0), (20 + beds, 4.1)], leak: leak)
}

test "one odd run flags no zone, even if another's run cuts it into two run-ons" {
  stuck = day([(120, 10.1), (20, 14.2), (60, 10.1)])
  meter = meter_of(repeated(5, two_zones(0, 0)) + stuck)
  expect said(meter, lawn_and_beds)[0].starts_with("Lawn kept running 2 times. That used ")
  expect warnings(meter, lawn_and_beds).is_empty()
}

test "sticking valves come between stopped zones and the leak, in the timetable's order" {
  lines = "Beds,daily,07:00,20\nLawn,daily,05:00,20\nHedge,daily,04:40,20"
  hedge = [(280, 0.0), (20, 6.6)]
  (sound, stuck) = (hedge + two_zones(0, 0)[1..], hedge + two_zones(50, 50)[1..])
  meter = meter_of(repeated(6, sound) + repeated(2, stuck) + repeated(2, two_zones(0, 0, 0.2)))
  expect warnings(meter, lines) == [
    "Hedge hasn't run since Jan 8",
    "Beds kept running 2 times: look for a sticking valve",
    "Lawn kept running 2 times: look for a sticking valve",
    "Flow never stopped on 2 nights: look for a leak",
  ]
}

test "the note of one run-on follows the warnings" {
  meter = meter_of(repeated(5, two_zones(0, 0)) + two_zones(0, 50) + two_zones(50, 50, leak: 0.2))
  expect said(meter, lawn_and_beds).map(line => "{line.cut('.').0}") == [
    "Beds kept running 2 times: look for a sticking valve",
    "Flow never stopped on 1 night: look for a leak",
    "Lawn kept running 1 time",
  ]
}

test "a run-on that passes midnight has its first minute's date" {
  late = day([(20, 10.1)], start: 1380)
  meter = meter_of(repeated(4, late) + [(1380, 0.0), (120, 10.1), (400, 0.0), (1, 0.4)])
  expect said(meter, "Lawn,daily,23:00,20")[0].contains("1,010 gal in 100 min, last on Jan 5.")
}

test "a valve that's open all night is still a leak" {
  evening = day([(20, 10.1), (100, 0.0), (1, 0.4)], start: 1200)
  meter = meter_of(repeated(4, evening) + [(1200, 0.0), (660, 10.1), (100, 0.0)])
  found = said(meter, "Lawn,daily,20:00,20")
  expect found.size == 1 and found[0].starts_with("Flow never stopped on 1 night")
}

test "nothing is said of run-ons if the meter is too coarse" {
  sound = day([(20, 10.0), (100, 0.0), (1, 2.0)])
  stuck = day([(120, 10.0)])
  found = said(meter_of(repeated(4, sound) + repeated(2, stuck)))
  expect found.size == 1 and found[0].starts_with("The meter counts in steps of 2 gal")
}
