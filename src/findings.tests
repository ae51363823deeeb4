import ./fixtures { meter_of, repeated }
import ./meter { Meter }
import ./timetable

fn said(meter: Meter, lines: Str = "Lawn,daily,05:00,20") -> List<Text> {
  shown = Report(meter, timetable.parse("zone,days,start,minutes\n{lines}"))
  of(shown).map(finding => "{finding.title}. {finding.detail}")
}

fn days(count: Int, draw: F64, leak: F64 = 0.0) -> List<(Int, F64)> {
  repeated(count, [(300, leak), (20, draw + leak), (1120, leak)])
}

test "a jump says how much, since when, and what it cost" {
  expect said(meter_of(days(3, 10.1) + days(2, 13.1))) == [
    "Lawn jumped 30%: look for a broken head. It drew 13.1 gal/min on 2 runs since Jan 4, "
      + "against its normal 10.1 gal/min. That's 120 gal extra.",
  ]
}

test "a jump that's over doesn't send anyone looking for a broken head" {
  found = said(meter_of(days(3, 10.1) + days(2, 13.1) + days(2, 10.1)))[0]
  expect found.starts_with("Lawn jumped 30% for a while.") and found.contains("back to normal")
}

test "a drop that's over gives its dates" {
  expect said(meter_of(days(3, 10.1) + days(2, 7.1) + days(1, 10.1)))[0]
    .starts_with("Lawn dropped 30%. It drew 7.1 gal/min on 2 runs from Jan 4 to Jan 5,")
}

test "a leak says whether it's still running, and doesn't get a zone flagged" {
  expect said(meter_of(days(2, 4.1) + days(2, 4.1, leak: 1.0))) == [
    "Flow never stopped on 2 nights: look for a leak. It ran all night first on Jan 3 and "
      + "last on Jan 4, 1970, at 1 gal/min. In all it lost 2,880 gal. "
      + "At this rate it's 1,440 gal a day.",
  ]
  expect said(meter_of(days(1, 10.1, leak: 0.1) + days(2, 10.1)))[0].ends_with("stopped since.")
}

test "a wrong clock and a zone that never ran are mentioned" {
  tap = [(1, 0.4)]  // It shows that the meter is a fine one.
  found = said(meter_of(days(3, 10.1) + tap), "Lawn,daily,06:15,20\nBeds,daily,20:00,45")
  expect found.size == 3 and found[0].starts_with("Nothing is flagged.")
  expect found[1].starts_with("1 zone wasn't found. No steady draw fits Beds.")
  expect found[2].starts_with("The timer runs about 1 h 15 min early.")
}

test "no night is called dry if it wasn't seen" {
  var meter = meter_of(days(1, 10.1))
  meter.readings.remove_range(10, 290)
  found = said(meter)
  expect found[0].ends_with("No night had enough readings to check for a leak.")
  expect found[1].starts_with("No reading for 280 min.")
}

test "a coarse meter's warning ends with the nights, unless one has a leak" {
  warning = "The meter counts in steps of 2 gal: too coarse to judge the zones. "
    + "The zones' totals and flags may be wrong, and a broken head missed."
  day = [(300, 0.0), (20, 10.0), (100, 0.0), (1, 2.0), (1019, 0.0)]
  expect said(meter_of(repeated(3, day)))
    == ["{warning} The flow stopped on every night that could be checked."]

  leaking = said(meter_of(repeated(3, day) + [(400, 2.0)]))
  expect leaking.size == 2 and leaking[0] == warning
  expect leaking[1].starts_with("Flow never stopped on 1 night")
}
