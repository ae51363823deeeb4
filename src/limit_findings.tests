import ./fixtures { meter_of, repeated }
import ./limits
import ./meter { Meter, Reading }
import ./timetable

// The readings are moved to start on Monday, January 5, 1970.
fn said(meter: Meter, rules: Str, lines: Str = "Lawn,daily,05:00,20") -> List<Text> {
  readings = meter.readings.map(one => Reading { ..one, minute: one.minute + 4 * 1440 })
  plan = timetable.parse("zone,days,start,minutes\n{lines}")
  shown = Report(Meter { ..meter, readings }, plan)
  allowed =
    limits.parse("from,days,hours,{meter.unit.name},exempt\n{rules}", meter.unit, plan.zones)
  findings.of(shown, Audit(shown, allowed)).map(finding => "{finding.title}. {finding.detail}")
}

// Each day the lawn takes 200 gallons, and a tap 1.
fn days(count: Int, leak: F64 = 0.0) -> List<(Int, F64)> {
  repeated(count, [(300, leak), (20, 10.0 + leak), (400, leak), (2, 0.5 + leak), (718, leak)])
}

test "the advice is the first that would have saved the excess" {
  // The week has 1,008 gallons of leak, 1,400 of lawn and 7 of tap.
  (budget, advice) = each(
    (1407.0, "Mending the leak would have saved that."),
    (1406.999, "Run times 73% shorter would have saved that."),
    (1015.0, "Run times 100% shorter would have saved that."),
    (1014.999, "Turning off the sprinklers wouldn't have saved that."),
    (0.0, "Turning off the sprinklers wouldn't have saved that."),
  )
  expect said(meter_of(days(7, leak: 0.1)), "1970-01-05,,,{budget},Lawn")[1].ends_with(advice)
}

test "the week that's furthest over is described, and the latest of a tie" {
  meter = meter_of(days(21))
  expect said(meter, "1970-01-05,,,1000,\n1970-01-19,,,1001,")[0]
    .starts_with("Over budget in 3 weeks. The week of Jan 12 used 1,407 gal, 407 gal over.")
  expect said(meter, "1970-01-06,,,1406.7,\n1970-01-19,,,,")[0]
    .starts_with("Over budget in 1 week. The week of Jan 12 used 1,407 gal, 0.3 gal over.")
}

test "the warnings follow the leak's, and what's left comes after every other note" {
  var meter = meter_of(days(8, leak: 0.1))
  meter.readings.remove_range(900, 910)
  expect said(meter, "1970-01-05,Sun,,2000,").map(line => "{line.cut('.').0}") == [
    "Flow never stopped on 8 nights: look for a leak",
    "Sprinklers ran outside the allowed times on 7 days",
    "Over budget in 1 week",
    "No reading for 10 min",
    "The week of Jan 12 has at most 1,655 gal left",
  ]
}

test "what's left isn't said of a week that has ended, is over or has no budget" {
  var meter = meter_of(days(7))
  expect said(meter, "1970-01-05,,,1407,")[1..]
    == ["No broken limit was found. Weeks read in full: 1 of 1."]

  _ = meter.readings.pop()
  expect said(meter, "1970-01-05,,,1407,")[1..] == [
    "No broken limit was found. Weeks read in full: 0 of 1.",
    "The week of Jan 5 has at most 0 gal left. It has used 1,407 gal of 1,407 gal.",
  ]
  expect not said(meter, "1970-01-05,,,{each("1406", "")},").any(line => line.contains("at most"))
}

test "what a running total gains in gaps isn't counted, nor is a week with no readings" {
  var meter = Meter { ..meter_of(days(21)), unplaced: 5_000_000 }
  meter.readings.remove_range(7 * 1440, 14 * 1440)
  expect said(meter, "1970-01-05,,,1407,")[1]
    == "No broken limit was found. Weeks read in full: 2 of 2."
}

test "a zone that wasn't found couldn't have its times checked" {
  expect said(meter_of(days(7)), "1970-01-05,,,,", "Lawn,daily,05:00,20\nBeds,daily,20:00,45")[1]
    == "No broken limit was found. Weeks read in full: 1 of 1. "
      + "Not every zone's times could be checked."
}

test "on a meter that's too coarse, times aren't judged and there's no advice" {
  day = [(300, 0.0), (20, 10.0), (100, 0.0), (1, 5.0), (1019, 0.0)]
  meter = Meter { ..meter_of(repeated(7, day)), unit: :liters }
  expect said(meter, "1970-01-05,none,,,")[1..] == [
    "No broken limit was found. Weeks read in full: 1 of 1. "
      + "Not every zone's times could be checked.",
  ]
  expect said(meter, "1970-01-05,none,,1000,")[1..]
    == ["Over budget in 1 week. The week of Jan 5 used 1,435 L, 435 L over."]
}

test "two forbidden minutes on a date break the limits, and one on each of two dates doesn't" {
  meter = meter_of(days(7))
  expect said(meter, "1970-01-05,,05:01-09:00,,")[1].starts_with("No broken limit was found.")
  expect said(meter, "1970-01-05,,05:01-09:00,,\n1970-01-11,,05:01-05:19,,")
    == ["Sprinklers ran outside the allowed times on 1 day. Lawn used 20 gal then, last on Jan 11."]
}
