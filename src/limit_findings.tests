import ./fixtures { day, meter_of, repeated, said }
import ./meter { Meter, Reading }

// A meter that starts on Monday, January 5, 1970.
fn from_monday(flows: [(Int, F64)]) -> Meter {
  readings = meter_of(flows).readings.map(one => Reading { ..one, minute: one.minute + 4 * 1440 })
  Meter { unit: :gallons, readings }
}

// On each of so many days, the lawn takes 200 gallons, and a tap 1.
fn lawn_and_tap(days: Int, leak: F64 = 0.0) -> Meter {
  from_monday(repeated(days, day([(20, 10.0), (400, 0.0), (2, 0.5)], leak: leak)))
}

test "the advice is the first that would have saved the excess" {
  // The week has 1,008 gallons of leak, 1,400 of lawn and 7 of tap.
  (budget, advice) = each(
    (1407.0, "Mending the leak would have saved that."),
    (1406.999, "Run times 73% shorter would have saved that."),
    (1015.0, "Run times 100% shorter would have saved that."),
    (1014.999, "Turning off the sprinklers wouldn't have saved that."),
    (0.0, "Turning off the sprinklers wouldn't have saved that."),
  )
  expect said(lawn_and_tap(7, leak: 0.1), rules: "1970-01-05,,,{budget},Lawn")[1].ends_with(advice)
}

test "the week that's furthest over is described, and the latest of a tie" {
  meter = lawn_and_tap(21)
  expect said(meter, rules: "1970-01-05,,,1000,\n1970-01-19,,,1001,")[0]
    .starts_with("Over budget in 3 weeks. The week of Jan 12 used 1,407 gal, 407 gal over.")
  expect said(meter, rules: "1970-01-06,,,1406.7,\n1970-01-19,,,,")[0]
    .starts_with("Over budget in 1 week. The week of Jan 12 used 1,407 gal, 0.3 gal over.")
}

test "the warnings follow the leak's, and what's left comes after every other note" {
  var meter = lawn_and_tap(8, leak: 0.1)
  meter.readings.remove_range(900, 910)
  expect said(meter, rules: "1970-01-05,Sun,,2000,").map(line => "{line.cut('.').0}") == [
    "Flow never stopped on 8 nights: look for a leak",
    "Sprinklers ran outside the allowed times on 7 days",
    "Over budget in 1 week",
    "No reading for 10 min",
    "The week of Jan 12 has at most 1,655 gal left",
  ]
}

test "what's left isn't said of a week that has ended, is over or has no budget" {
  var meter = lawn_and_tap(7)
  expect said(meter, rules: "1970-01-05,,,1407,")[1..]
    == ["No broken limit was found. Weeks read in full: 1 of 1."]

  _ = meter.readings.pop()
  expect said(meter, rules: "1970-01-05,,,1407,")[1..] == [
    "No broken limit was found. Weeks read in full: 0 of 1.",
    "The week of Jan 5 has at most 0 gal left. It has used 1,407 gal of 1,407 gal.",
  ]
  expect not said(meter, rules: "1970-01-05,,,{each("1406", "")},")
    .any(line => line.contains("at most"))
}

test "what a running total gains in gaps isn't counted, nor is a week with no readings" {
  var meter = Meter { ..lawn_and_tap(21), unplaced: 5_000_000 }
  meter.readings.remove_range(7 * 1440, 14 * 1440)
  expect said(meter, rules: "1970-01-05,,,1407,")[1]
    == "No broken limit was found. Weeks read in full: 2 of 2."
}

test "a zone that wasn't found couldn't have its times checked" {
  expect said(
    lawn_and_tap(7),
    "Lawn,daily,05:00,20\nBeds,daily,20:00,45",
    rules: "1970-01-05,,,,",
  )[1]
    == "No broken limit was found. Weeks read in full: 1 of 1. "
      + "Not every zone's times could be checked."
}

test "on a meter that's too coarse, times aren't judged and there's no advice" {
  ticking = day([(20, 10.0), (100, 0.0), (1, 5.0)])
  meter = Meter { ..from_monday(repeated(7, ticking)), unit: :liters }
  expect said(meter, rules: "1970-01-05,none,,,")[1..] == [
    "No broken limit was found. Weeks read in full: 1 of 1. "
      + "Not every zone's times could be checked.",
  ]
  expect said(meter, rules: "1970-01-05,none,,1000,")[1..]
    == ["Over budget in 1 week. The week of Jan 5 used 1,435 L, 435 L over."]
}

test "two forbidden minutes on a date break the limits, and one on each of two dates doesn't" {
  meter = lawn_and_tap(7)
  expect said(meter, rules: "1970-01-05,,05:01-09:00,,")[1]
    .starts_with("No broken limit was found.")
  expect said(meter, rules: "1970-01-05,,05:01-09:00,,\n1970-01-11,,05:01-05:19,,")
    == ["Sprinklers ran outside the allowed times on 1 day. Lawn used 20 gal then, last on Jan 11."]
}
