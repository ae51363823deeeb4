// Zones that stop or never run, and what's said of the timer's clock.
import server/scenarios
import ../chart/reading { below }
import ../fixtures { yard_of }
import ../main { with_tool }
import ../pours { day_by_day, days_in, on_days, quiet_days, readings_of }
import ./charting { Charted, charted, usual_round, usual_yard }

// From 04:50 to 06:09, with some indoor use around three zones that draw these flows.
fn morning_of(front: F64, back: F64, side: F64) -> List<(Int, F64)> {
  [(2, 0.0), (1, 1.61), (7, 0.0), (20, front), (20, back), (10, side)]
    + [(6, 0.0), (2, 0.6), (2, 0.0), (8, 0.4), (2, 0.0)]
}

fn after_five_sound_mornings(later: List<List<(Int, F64)>>) -> Charted {
  charted(
    readings_of(day_by_day("04:50", List.filled(5, morning_of(11.0, 8.0, 5.0)) + later)),
    yard_of([20, 20, 10]),
  )
}

test "a zone that stops while its neighbors go on gets a warning and a badge" with scenarios {
  with_tool(() => {
    found = after_five_sound_mornings(List.filled(2, morning_of(11.0, 0.0, 5.0)))
    expect found.titles() == ["Back hasn't run since Jul 10"]
    expect found.findings[0]
      == "Back hasn't run since Jul 10. It missed 2 waterings. "
        + "Unless it was turned off, look for a dead valve."
    expect found.picture.count(">Stopped<") == 1
  })
}

test "one missed watering and two rain days aren't a stop" with scenarios {
  rain = morning_of(0.0, 0.0, 0.0)
  with_tool(() => {
    found = after_five_sound_mornings([morning_of(11.0, 0.0, 5.0), rain, rain])
    expect found.titles() == ["Nothing is flagged"] and not found.picture.contains(">Stopped<")
  })
}

test "one missed watering and readings that end partway through the next aren't a stop"
    with scenarios {
  cut_short = morning_of(11.0, 8.0, 5.0)[..4] + [(11, 8.0)]
  with_tool(() => {
    found = after_five_sound_mornings([morning_of(11.0, 8.0, 0.0), cut_short])
    expect found.titles() == ["Nothing is flagged"]
  })
}

test "a zone that jumped and then stopped gets both warnings and both badges" with scenarios {
  later = [11.2, 11.2, 0.0, 0.0].map(back => morning_of(15.0, back, 5.0))
  with_tool(() => {
    found = charted(
      readings_of(day_by_day("04:50", List.filled(4, morning_of(15.0, 8.0, 5.0)) + later)),
      yard_of([20, 20, 10]),
    )
    expect found.titles()
      == ["Back jumped 40%: look for a broken head", "Back hasn't run since Jul 11"]
    card = below(below(found.picture, "run by run").cut_text(">Side<").0, ">Back<")
    expect card.contains(">▲ Broken head?<") and card.contains(">Stopped<")
  })
}

test "a zone that starts in the place of one that's turned off keeps its water" with scenarios {
  pours = on_days([0, 2, 4], "05:00", [(40, 4.0), (20, 12.0)])
    + on_days([7, 9, 11], "05:00", [(20, 12.0)])
    + on_days([1, 3, 6, 8, 10, 13], "20:00", [(30, 3.0)])
  quiet = quiet_days(14, "04:00", 180) + on_days(days_in(0, 14), "19:30", [(90, 0.0)])
  with_tool(() => {
    found = charted(
      readings_of(pours + quiet),
      "Front,Mon Wed Fri,05:00,40\nBack,Mon Wed Fri,05:40,20\nBeds,Tue Thu Sun,20:00,30",
    )
    expect found.titles() == ["Front hasn't run since Jul 10"]
    expect found.findings[0].contains("It missed 3 waterings.")
    expect found.total("Back") == "1,440 gal"
  })
}

test "the time that's gained by skipping a zone is no error of the clock" with scenarios {
  pours = on_days(days_in(0, 7), "05:00", usual_round)
    + on_days(days_in(7, 14), "05:00", usual_round[1..])
  with_tool(() => {
    found = charted(readings_of(pours + quiet_days(14, "04:00", 180)), usual_yard)
    expect found.titles() == ["Front hasn't run since Jul 12"]
    expect found.findings[0].contains("It missed 7 waterings.")
  })
}

test "a clock that's put right is said to run on time, and how it ran at first" with scenarios {
  pours =
    on_days(days_in(0, 5), "06:00", usual_round) + on_days(days_in(5, 10), "05:00", usual_round)
  with_tool(() => {
    found = charted(readings_of(pours + quiet_days(10, "04:30", 180)), usual_yard)
    expect found.findings.has(
      "The timer runs on time. At first it ran about 1 h 0 min late. The chart allows for both."
    )
  })
}

test "the time that a dead first valve is given isn't added to a late clock's error"
    with scenarios {
  pours = on_days(days_in(0, 7), "05:25", usual_round)
    + on_days(days_in(7, 14), "05:45", usual_round[1..])
  with_tool(() => {
    found = charted(readings_of(pours + quiet_days(14, "04:30", 150)), usual_yard)
    expect found.findings[..2] == [
      "Front hasn't run since Jul 12. It missed 7 waterings. "
        + "Unless it was turned off, look for a dead valve.",
      "The timer runs about 25 min late. Its clock or the timetable is off. "
        + "The chart allows for that.",
    ]
  })
}

test "a zone that never ran is said not to be found, and isn't called stopped" with scenarios {
  pours = on_days(days_in(0, 7), "05:00", usual_round[..2])
  with_tool(() => {
    found = charted(readings_of(pours + quiet_days(7, "04:30", 120)), usual_yard)
    expect found.titles() == ["Nothing is flagged", "1 zone wasn't found"]
    expect found.findings[1]
      == "1 zone wasn't found. No steady draw fits Side. Any such water is shown as other use."
  })
}
