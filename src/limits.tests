import ./fixtures { limits_csv }

const zone_names: List<Text> = ["Front", "Rose drip", "Beds"]

fn limits_of(lines: Str) -> Limits { parse(limits_csv(lines), :gallons, zone_names) }

fn minute_at(text: Str) -> Minute { clock.parse(text) else panic("that's a time") }

fn mistake_in(text: Str, unit: Unit = :gallons) -> Text {
  _ = parse(text, unit, zone_names) catch e { return "{e}" }
  "none"
}

test "reads each row's limits, and a blank cell as no limit" {
  lines = """
    2026-07-06,Mon Wed Fri,18:00 - 9:00,2000.5,
    2026-08-01,None,,0,rose DRIP; Beds
    2026-08-02,,,,
    """
  expect limits_of(lines).rules == [
    Rule {
      from: minute_at("2026-07-06 00:00"),
      days: Days.weekdays([1, 3, 5]),
      hours: Hours { start: 1080, end: 540 },
      budget: 2_000_500,
      exempt: [],
    },
    Rule {
      from: minute_at("2026-08-01 00:00"),
      days: Days.weekdays([]),
      hours: none,
      budget: 0,
      exempt: [1, 2],
    },
    Rule { from: minute_at("2026-08-02 00:00"), days: none, hours: none, budget: none, exempt: [] },
  ]
}

test "a mistake names its line" {
  (line, message) = each(
    (",,,,", "expected a date"),
    ("2026-09-31,,,,", "expected a date"),
    ("2026-08-01 05:00,,,,", "expected a date"),
    ("2026-07-06,,,,", "2026-07-06 isn't later"),
    ("2026-07-05,,,,", "2026-07-05 isn't later"),
    ("2026-08-01,never,,,", "expected days"),
    ("2026-08-01,none Mon,,,", "expected days"),
    ("2026-08-01,,18:00,,", "expected hours"),
    ("2026-08-01,,18:00-,,", "expected hours"),
    ("2026-08-01,,18:00-24:00,,", "expected hours"),
    ("2026-08-01,,1:00-2:00-3:00,,", "expected hours"),
    ("2026-08-01,,9:00-09:00,,", "the hours start and end at the same time"),
    ("2026-08-01,,,-1,", "expected a budget"),
    ("2026-08-01,,,nan,", "expected a budget"),
    ("2026-08-01,,,1000000001,", "expected a budget"),
    ("2026-08-01,,,,Beds;Orchard", `the timetable has no zone called "Orchard"`),
    ("2026-08-01,,,,Beds;", `the timetable has no zone called ""`),
    ("2026-08-01,Sat", ""),
  )
  expect mistake_in(limits_csv("2026-07-06,,,,\n{line}")).starts_with("line 3: {message}")
}

test "the file needs its columns, a row, and the unit of the readings" {
  expect mistake_in(limits_csv("")) == "line 1: no limits follow the header"
  expect mistake_in(each("", "from,day,hours,gallons,exempt\n2026-07-06,Sat,,,"))
    .starts_with("line 1: expected the columns")

  in_liters = "From,days,hours,Liters,exempt\n2026-07-06,,,,"
  expect mistake_in(in_liters, :liters) == "none"
  expect mistake_in(in_liters)
    == "line 1: expected one column for the budget, gallons, to match the readings"
  expect mistake_in("from,days,hours,gallons,liters,exempt\n2026-07-06,,,,,", each(Unit.all))
    .starts_with("line 1: expected one column")
}

fn is_forbidden(lines: Str, time_text: Str) -> Bool {
  minute = minute_at(time_text)
  limits_of(lines).on(minute) is some(rule) and rule.forbids(minute)
}

test "hours include their start and not their end, across midnight or not" {
  times = ["00:00", "08:59", "09:00", "17:59", "18:00", "23:59"]
  (hours, forbidden) = each(
    ("18:00-09:00", [false, false, true, true, false, false]),
    ("09:00-18:00", [true, true, false, false, true, true]),
    ("18:00-00:00", [true, true, true, true, false, false]),
  )
  expect times.map(at => is_forbidden("2026-07-06,,{hours},,", "2026-07-07 {at}")) == forbidden[..]
}

test "a row holds from its midnight until the next row's, and nothing is limited before" {
  lines = "2026-07-06,none,,,\n2026-07-08,odd,,,\n2026-07-11,,,,\n9999-12-31,none,,,"
  times = ["05 23:59", "06 00:00", "07 23:59", "09 00:00", "10 23:59", "12 00:00"]
  expect times.map(at => is_forbidden(lines, "2026-07-{at}"))
    == [false, true, true, false, true, false]
}
