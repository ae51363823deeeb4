// Flow that never stops overnight.
import server/scenarios
import ../chart/reading { texts_in }
import ../fixtures { repeated }
import ../main { with_tool }
import ../pours {
  Pour, as_totals, day_by_day, days_in, on_days, once_each, quiet_days, readings_of,
}
import ./charting { Charted, charted, usual_round, usual_yard }

fn charted_night(stretches: List<(Int, F64)>) -> Charted {
  charted(readings_of(day_by_day("00:00", [stretches])), "Front,Sat,20:00,20")
}

test "a cooler that refills every ten minutes is other use on a fine meter" with scenarios {
  night = repeated(12, [(4, 0.0), (1, 0.83), (9, 0.0), (1, 0.79), (9, 0.0), (1, 0.81), (5, 0.0)])
  morning = [(4, 0.0), (1, 0.83), (6, 0.0)]
    + once_each([0.03, 1.17, 0.26, 0.79])
    + [(9, 0.0), (1, 0.81), (5, 0.0), (1, 0.01), (1, 0.42), (2, 0.0), (1, 0.83), (9, 0.0)]
    + once_each([0.79, 2.09, 0.05])
    + [(7, 0.0), (1, 0.81), (5, 0.0)]
  with_tool(() => {
    found = charted_night(night + morning)
    expect found.findings[0].contains("The flow stopped on every night")
    expect texts_in(found.picture).join("|").contains("other use|38 gal|100%")
  })
}

test "a slow leak is found on a meter that counts whole gallons" with scenarios {
  night = repeated(36, [(4, 0.0), (1, 1.0), (5, 0.0)])
  morning: List<(Int, F64)> = [
    (4, 0.0),
    (1, 1.0),
    (7, 0.0),
    (1, 1.0),
    (1, 0.0),
    (1, 1.0),
    (9, 0.0),
    (1, 1.0),
  ]
    + [(6, 0.0), (1, 1.0), (2, 0.0), (1, 1.0), (9, 0.0), (1, 1.0), (1, 2.0), (8, 0.0), (1, 1.0)]
    + [(5, 0.0)]
  with_tool(() => {
    expect charted_night(night + morning).findings[0].starts_with("Flow never stopped on 1 night")
  })
}

test "a drip is found on a fine meter" with scenarios {
  drip = [(1, 0.01), (3, 0.0)]
  morning = repeated(2, drip)
    + once_each([0.01, 0.0, 0.0, 0.03, 1.18, 0.26, 0.0, 0.0])
    + repeated(3, drip)
    + once_each([0.01, 0.0, 0.01, 0.42])
    + repeated(3, drip)
    + once_each([0.01, 2.09, 0.05, 0.0])
    + repeated(3, drip)
  with_tool(() => {
    found = charted_night(repeated(90, drip) + morning)
    expect found.findings[0].starts_with("Flow never stopped on 1 night")
  })
}

test "a dial that's a minute late each night doesn't hide a leak" with scenarios {
  pours = on_days(days_in(0, 14), "05:00", usual_round)
    + on_days(days_in(10, 14), "00:00", [(100, 1.0), (1, 0.0), (1, 2.0), (1338, 1.0)])
  with_tool(() => {
    found = charted(as_totals(readings_of(pours + quiet_days(14, "00:00", 1440))), usual_yard)
    expect found.titles() == ["Flow never stopped on 4 nights: look for a leak"]
    expect found.findings[0].contains("first on Jul 16 and last on Jul 19, 2026, at 1 gal/min.")
  })
}

test "a dry minute is late only after five wet ones, and before half again as much" with scenarios {
  odd_minutes: List<List<F64>> = [
    [0.0, 2.0],
    [0.0, 1.5],
    [0.0, 1.49],
    [0.0, 0.0, 3.0],
    [0.0, 2.0, 1.0, 1.0, 1.0, 0.0, 2.0],
    [0.0, 2.0, 1.0, 1.0, 1.0, 1.0, 0.0, 2.0],
  ]
  var pours = List<Pour>()
  for day, odd in odd_minutes {
    pours.append(on_days([day], "00:00", [(100, 1.0)] + once_each(odd) + [(320 - odd.size, 1.0)]))
  }

  with_tool(() => {
    expect charted(
      readings_of(pours + quiet_days(14, "00:00", 430)),
      "Front,Sun,20:00,20",
    ).findings[0]
      .starts_with(
        "Flow never stopped on 3 nights: look for a leak. "
          + "It ran all night first on Jul 6 and last on Jul 11, 2026"
      )
  })
}

test "a leak that was mended gives its dates and all that it lost" with scenarios {
  pours = on_days(days_in(0, 5), "05:00", usual_round) + on_days([1], "18:00", [(41 * 60, 0.5)])
  with_tool(() => {
    expect charted(readings_of(pours + quiet_days(5, "00:00", 1440)), usual_yard).findings == [
      "Flow never stopped on 2 nights: look for a leak. "
        + "It ran all night first on Jul 8 and last on Jul 9, 2026, at 0.5 gal/min. "
        + "In all it lost 1,230 gal. It has stopped since.",
    ]
  })
}
