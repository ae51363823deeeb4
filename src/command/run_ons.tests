// Valves that stay open after their runs.
import server/scenarios
import ../fixtures { yard_of }
import ../main { with_tool }
import ../pours { Pour, days_in, on_days, quiet_days, readings_of }
import ./charting {
  Charted, charted, front_and_back, is_watering_day, tap, usual_round, usual_yard, watering_days,
}

// From 04:30 to 07:29 on six watering days. The last ones go on like this once Back has run.
fn side_ending(endings: [List<(Int, F64)>]) -> List<Pour> {
  sound: List<(Int, F64)> = [(10, 5.0)]
  days = days_in(0, 12).filter(day => is_watering_day(day))
  var pours = on_days(days, "04:30", tap(5, 173))
  for turn, ending in List.filled(6 - endings.size, sound) + endings {
    pours.append(on_days([days[turn]], "05:00", front_and_back(true) + ending))
  }

  pours
}

fn charted_endings(endings: [List<(Int, F64)>]) -> Charted {
  charted(readings_of(side_ending(endings)), yard_of([20, 25, 10], watering_days))
}

test "a zone's run-ons are added up in its warning" with scenarios {
  with_tool(() => {
    found = charted_endings([[(55, 5.0)], [(70, 5.0)]])
    expect found.findings[0]
      == "Side kept running 2 times: look for a sticking valve. "
        + "That used 525 gal in 105 min, last on Jul 17."
    expect not found.picture.contains("Nothing is flagged")
  })
}

test "30 minutes are a run-on, and 29 aren't" with scenarios {
  with_tool(() => {
    expect charted_endings([[(40, 5.0)], [(40, 5.0)], [(40, 5.0)]]).findings[0]
      == "Side kept running 3 times: look for a sticking valve. "
        + "That used 450 gal in 90 min, last on Jul 17."
    expect charted_endings([[(39, 5.0)], [(39, 5.0)]]).titles() == ["Nothing is flagged"]
  })
}

test "a shower adds nothing to a run-on, and a minute with no reading ends it" with scenarios {
  readings = readings_of(side_ending([[(25, 5.0), (10, 7.2), (25, 5.0)], [(80, 5.0)]]))
    .replace("2026-07-17 06:35,5\n", each("", "2026-07-17 06:35,\n"))
  with_tool(() => {
    expect charted(readings, yard_of([20, 25, 10], watering_days)).findings[0]
      == "Side kept running 2 times: look for a sticking valve. "
        + "That used 450 gal in 90 min, last on Jul 17."
  })
}

test "a valve that stays open under the next zone's run is known by its draw" with scenarios {
  with_tool(() => {
    found = charted_endings([[(10, 13.0), (40, 8.0)], [(10, 13.0), (60, 8.0)]])
    expect found.findings[0].starts_with("Side jumped 160%")
    expect found.findings[1]
      == "Back kept running 2 times: look for a sticking valve. "
        + "That used 800 gal in 100 min, last on Jul 17."
  })
}

test "a flow that's like no zone's, or that starts after a pause, isn't told" with scenarios {
  ending: List<(Int, F64)> = each([(10, 5.0), (60, 3.0)], [(10, 5.0), (10, 0.0), (60, 5.0)])
  with_tool(() => {
    expect charted_endings([ending, ending]).titles() == ["Nothing is flagged"]
  })
}

test "run-ons are told in liters too" with scenarios {
  pours = side_ending([[(50, 5.0)], [(60, 5.0)]]).map(one => Pour { ..one, flow: one.flow * 4.0 })
  readings = readings_of(pours, :liters)
  with_tool(() => {
    expect charted(readings, yard_of([20, 25, 10], watering_days)).findings[0]
      == "Side kept running 2 times: look for a sticking valve. "
        + "That used 1,800 L in 90 min, last on Jul 17."
  })
}

test "one run-on gets a note, and no badge" with scenarios {
  pours = on_days(days_in(0, 7), "05:00", usual_round) + on_days([4], "05:45", [(60, 5.0)])
  with_tool(() => {
    found = charted(readings_of(pours + quiet_days(7, "04:30", 180)), usual_yard)
    expect found.findings[0]
      == "Side kept running 1 time. That used 300 gal in 60 min, last on Jul 10. "
        + "Its valve may have stuck, but one run doesn't flag a zone."
    expect not found.picture.contains(">Sticking<")
  })
}
