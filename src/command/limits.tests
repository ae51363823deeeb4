// The drought limits: forbidden times, and weekly budgets.
import server/scenarios { read_file, run_command, write_file }
import ../clock
import ../fixtures { limits_csv, timetable_csv, yard_of }
import ../main { refusal, with_tool }
import ../pours { day_by_day, days_in, on_days, quiet_days, readings_of }
import ./charting {
  charted_with_limits, front_and_back, is_watering_day, tap, usual_round, watering_days,
}

const front_then_back = yard_of([20, 25], watering_days)

test "limits that name an unknown zone are refused, and nothing is saved" with scenarios {
  morning = [(10, 0.0)] + front_and_back(true) + tap(7, 2)
  with_tool(() => {
    write_file("readings.csv", readings_of(day_by_day("04:50", List.filled(3, morning))))
    write_file("plan.csv", timetable_csv(yard_of([20, 25])))
    write_file(
      "limits.csv",
      limits_csv("2026-07-06,Mon Wed Fri,,2000,Back\n2026-08-01,none,,1500,Back;Orchard\n"),
    )
    expect run_command("chart readings.csv plan.csv --limits limits.csv -o a.svg")
      == refusal(`the limits, line 3: the timetable has no zone called "Orchard"`)
    expect run_command("chart readings.csv plan.csv --limits x -o a.svg")
      == refusal(`"x": no such file or folder`)
    expect read_file("a.svg") is none
  })
}

test "a timer that's late is judged by the meter's clock" with scenarios {
  mornings =
    List.filled_by(5, day => [(22, 0.0)] + front_and_back(is_watering_day(day)) + tap(8, 3))
  with_tool(() => {
    found = charted_with_limits(
      readings_of(day_by_day("05:10", mornings)),
      "Front,Mon Wed Fri,05:15,20\nBack,Mon Wed Fri,05:35,25",
      "2026-07-06,Mon Wed Fri,18:00-06:00,,",
    )
    expect found.findings[0]
      == "Sprinklers ran outside the allowed times on 3 days. Back used 408 gal then, last on Jul 10."
    expect not found.picture.contains("Nothing is flagged")
  })
}

test "one forbidden minute breaks no limit, and nor does an exempt zone" with scenarios {
  mornings = List.filled_by(12, day => {
    is_on = is_watering_day(day)
    [(10, 0.0)] + front_and_back(is_on) + [(16, if is_on { 6.0 } else { 0.0 })] + tap(7, 2)
  })

  with_tool(() => {
    found = charted_with_limits(
      readings_of(day_by_day("04:50", mornings)),
      "{front_then_back}\nRose drip,Mon Wed Fri,05:45,16",
      "2026-07-06,Mon Wed Fri,18:00-06:00,,\n2026-07-15,Wed,,,rose drip",
    )
    expect found.findings[0]
      == "Sprinklers ran outside the allowed times on 1 day. "
        + "Front, Back used 420 gal then, last on Jul 17."
  })
}

test "a run that passes midnight is judged by each minute's own date" with scenarios {
  nights = List.filled_by(5, day => [(10, 0.0)] + front_and_back(is_watering_day(day)) + tap(10, 3))
  readings =
    readings_of(on_days([0], "00:00", tap(25, 3)) + day_by_day("23:20", nights + [[(40, 0.0)]]))
  with_tool(() => {
    found = charted_with_limits(
      readings,
      "Front,Mon Wed Fri,23:30,20\nBack,Mon Wed Fri,23:50,25",
      "2026-07-07,Mon Wed Fri,,,",
    )
    expect found.findings[0]
      == "Sprinklers ran outside the allowed times on 3 days. Back used 360 gal then, last on Jul 11."
  })
}

// From 04:50 to 05:55 on so many days from July 6.
fn short_mornings(count: Int) -> Text {
  readings_of(
    day_by_day(
      "04:50",
      List.filled_by(count, day => [(10, 0.0)] + front_and_back(is_watering_day(day)) + tap(7, 2)),
    )
  )
}

test "a week has the budget that's in force on its Monday" with scenarios {
  with_tool(() => {
    found = charted_with_limits(
      short_mornings(12),
      front_then_back,
      "2026-07-06,,,1000,\n2026-07-08,,,1100,",
    )
    expect found.findings[0]
      == "Over budget in 2 weeks. The week of Jul 6 used 1,267 gal, 267 gal over. "
        + "Run times 22% shorter would have saved that."
  })
}

test "a week that uses exactly its budget breaks no limit" with scenarios {
  days = List.filled_by(8, day => {
    morning = [(300, 0.0)] + front_and_back(is_watering_day(day)) + tap(7, 6)
    morning + match day {
      1 => [(360, 0.0), (10, 2.0), (710, 0.0)]
      3 => [(440, 0.0), (15, 4.0), (625, 0.0)]
      7 => []
      else => [(1080, 0.0)]
    }
  })

  with_tool(() => {
    found = charted_with_limits(
      readings_of(day_by_day("00:00", days)),
      front_then_back,
      "2026-07-06,Mon Wed Fri,18:00-09:00,1347,",
    )
    expect found.findings[0].starts_with("Nothing is flagged.")
    expect found.findings[1..] == [
      "No broken limit was found. Weeks read in full: 1 of 2.",
      "The week of Jul 13 has at most 926 gal left. It has used 421 gal of 1,347 gal.",
    ]
  })
}

test "the last note says what's left of the week's budget" with scenarios {
  with_tool(() => {
    found = charted_with_limits(short_mornings(10), front_then_back, "2026-07-01,,,1500,")
    expect found.findings.last()
      == "The week of Jul 13 has at most 657 gal left. It has used 843 gal of 1,500 gal."
  })
}

test "a leak that's larger than the excess is what to mend" with scenarios {
  morning = [(420, 0.3), (20, 11.3), (25, 8.3), (15, 0.3)]
  with_tool(() => {
    found = charted_with_limits(
      readings_of(day_by_day("00:00", List.filled(3, morning))),
      "Front,daily,07:00,20\nBack,daily,07:20,25",
      "2026-07-06,,,1500,",
    )
    expect found.findings[0].starts_with("Flow never stopped on 3 nights")
    expect found.findings[1]
      == "Over budget in 1 week. The week of Jul 6 used 1,692 gal, 192 gal over. "
        + "Mending the leak would have saved that."
  })
}

test "the sprinklers aren't blamed for an excess that's more than all their water" with scenarios {
  pours = on_days([0, 2, 4], "05:00", usual_round) + on_days([5], "13:00", [(300, 6.5)])
  quiet = quiet_days(7, "04:30", 120) + on_days(days_in(0, 7), "12:50", [(320, 0.0)])
  with_tool(() => {
    found = charted_with_limits(
      readings_of(pours + quiet),
      yard_of([20, 15, 10], watering_days),
      "2026-07-06,Mon Wed Fri,18:00-09:00,1500,",
    )
    expect found.findings[0]
      == "Over budget in 1 week. The week of Jul 6 used 3,182 gal, 1,682 gal over. "
        + "Turning off the sprinklers wouldn't have saved that."
  })
}

// The week to Sunday, November 1, when 01:00 comes twice, with a gallon in each minute of that
// hour's second pass. The rows from `from` to `to` minutes into its first are blank or left out.
fn long_week(column: Str, from: Int, to: Int, is_blank: Bool) -> Text {
  monday = clock.parse("2026-10-26 00:00") else panic("that's a time")
  change = 6 * clock.minutes_per_day + 120
  is_total = column == "total_gallons"
  var text = "time,{column}\n", dial = 0
  for elapsed in 0..clock.minutes_per_week + (if is_total { 61 } else { 60 }) {
    time = clock.format(monday + (if elapsed < change { elapsed } else { elapsed - 60 }))
    amount = if change <= elapsed < change + 60 { 1 } else { 0 }
    if not (from <= elapsed - change + 60 < to) {
      text.add("{time},{if is_total { dial } else { amount }}\n")
    } else if is_blank {
      text.add("{time},\n")
    }

    dial += amount
  }

  text
}

test "a week isn't read in full unless the hour that repeats was read both times" with scenarios {
  (from, to, is_blank, count) = each(
    (0, 0, false, 1),
    (20, 21, false, 0),
    (59, 60, false, 0),
    (70, 110, false, 0),
    (60, 120, true, 0),
  )
  readings = long_week(each("gallons", "total_gallons"), from, to, is_blank)
  with_tool(() => {
    found = charted_with_limits(readings, front_then_back, "2026-10-26,,,100,")
    expect found.findings[1].contains("Weeks read in full: {count} of 1.")
  })
}
