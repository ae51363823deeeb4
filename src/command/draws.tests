// Jumps and drops in a zone's draw, with pauses between the valves or a flow under them.
import server/scenarios
import ../fixtures { yard_of }
import ../main { with_tool }
import ../pours { Pour, day_by_day, days_in, on_days, once_each, quiet_days, readings_of }
import ./charting { Charted, charted, usual_round, usual_yard }

// Six mornings of three zones, of which the last `heavy_days` have a broken head.
fn charted_yard(
  minutes: [Int; 3],
  sound: List<(Int, F64)>,
  broken: List<(Int, F64)>,
  heavy_days: Int = 3,
) -> Charted {
  days = List.filled_by(6, day => {
    [(10, 0.0)] + (if day < 6 - heavy_days { sound } else { broken }) + [(10, 0.0)]
  })

  charted(readings_of(day_by_day("04:50", days)), yard_of(minutes))
}

fn thrice_each(draws: [F64]) -> List<F64> { draws.flat_map(draw => List.filled(3, draw)) }

fn with_minute_pauses(back: F64) -> List<(Int, F64)> {
  once_each([4.0])
    + [(19, 12.0), (1, 8.0), (1, back / 3.0), (19, back), (1, back * 2.0 / 3.0)]
    + [(1, 4.67), (9, 14.0), (1, 9.33)]
}

test "a pause of a minute doesn't hide a broken head" with scenarios {
  with_tool(() => {
    found = charted_yard([20, 20, 10], with_minute_pauses(6.0), with_minute_pauses(9.0))
    expect found.titles() == ["Back jumped 50%: look for a broken head"]
    expect found.dots() == thrice_each([12.0, 12.0, 6.0, 9.0, 14.0, 14.0])
  })
}

test "a pause of 30 seconds doesn't hide a broken head" with scenarios {
  front = once_each([10.0]) + [(14, 12.0)]
  side = once_each([5.83]) + [(9, 7.0), (1, 1.17)]
  with_tool(() => {
    found = charted_yard(
      [15, 15, 10],
      front + [(1, 4.0), (14, 6.0), (1, 4.0)] + side,
      front + [(1, 5.0), (14, 9.0), (1, 6.0)] + side,
    )
    expect found.titles() == ["Back jumped 50%: look for a broken head"]
    expect found.dots() == thrice_each([12.0, 12.0, 6.0, 9.0, 7.0, 7.0])
  })
}

test "a pause of two minutes doesn't move the blame to another zone" with scenarios {
  front = once_each([4.0]) + [(11, 8.0), (1, 4.0), (1, 0.0)]
  back = once_each([4.0]) + [(7, 8.0), (1, 4.0), (1, 0.0)]
  with_tool(() => {
    found = charted_yard(
      [12, 8, 8],
      front + back + [(1, 5.0), (7, 10.0), (1, 5.0)],
      front + back + [(1, 7.5), (7, 15.0), (1, 7.5)],
    )
    expect found.titles() == ["Side jumped 50%: look for a broken head"]
    expect found.dots() == thrice_each([8.0, 8.0, 8.0, 8.0, 10.0, 15.0])
  })
}

test "with a pause, one heavy run gets its dot and no flag" with scenarios {
  with_tool(() => {
    found =
      charted_yard([20, 20, 10], with_minute_pauses(6.0), with_minute_pauses(9.0), heavy_days: 1)
    expect found.titles() == ["Nothing is flagged"]
    expect found.dots()[6..12] == [6.0, 6.0, 6.0, 6.0, 6.0, 9.0]
  })
}

test "a zone that had company only after it burst keeps its sound runs" with scenarios {
  pours = on_days([1, 3, 5, 7, 9, 11, 13], "05:00", [(20, 12.0)])
    + on_days([0, 2, 4], "05:20", [(15, 8.0)])
    + on_days([7, 9, 11], "05:20", [(15, 20.0)])
  with_tool(() => {
    found = charted(
      readings_of(pours + quiet_days(14, "04:00", 180)),
      "Front,odd,05:00,20\nBack,Mon Wed Fri,05:20,15",
    )
    expect found.titles() == ["Back jumped 150%: look for a broken head"]
    expect found.findings[0].ends_with(
      "It drew 20 gal/min on 3 runs since Jul 13, against its normal 8 gal/min. "
        + "That's 540 gal extra."
    )
    expect found.picture.contains("Normally 8 gal/min, 6 runs")
    expect found.total("Back") == "1,260 gal"
  })
}

// A week of the usual yard, and then one in which Front draws this much.
fn front_changing_to(gallons: F64) -> List<Pour> {
  on_days(days_in(0, 7), "05:00", usual_round)
    + on_days(days_in(7, 14), "05:00", [(20, gallons)] + usual_round[1..])
}

test "a toilet that runs until soon after the watering is no zone's draw" with scenarios {
  toilet = on_days(days_in(6, 14), "22:00", [(120, 2.0)])
    + on_days(days_in(7, 14), "00:00", [(each(7, 8) * 60, 2.0)])
  quiet = quiet_days(14, "00:00", 540) + on_days(days_in(0, 14), "21:50", [(130, 0.0)])
  with_tool(() => {
    readings = readings_of(front_changing_to(10.0) + toilet + quiet)
    found = charted(readings, usual_yard)
    expect found.titles()
      == ["Front dropped 17%", "Flow never stopped on 7 nights: look for a leak"]
    expect found.dots()
      == List.filled(7, 12.0) + List.filled(7, 10.0) + List.filled(14, 8.0) + List.filled(14, 5.0)
  })
}

test "one leak that lasts through two waterings is no zone's draw" with scenarios {
  leak = on_days([10], "04:00", [(27 * 60, 2.0)])
  with_tool(() => {
    found = charted(
      readings_of(front_changing_to(16.0) + leak + quiet_days(14, "00:00", 1440)),
      usual_yard,
    )
    expect found.titles() == [
      "Front jumped 33%: look for a broken head",
      "Flow never stopped on 1 night: look for a leak",
    ]
    expect found.findings[0].ends_with("That's 560 gal extra.")
  })
}

test "a jump to a neighbor's draw that's over is called past, with its dates" with scenarios {
  pours = on_days(days_in(0, 4) + days_in(7, 10), "05:00", usual_round)
    + on_days(days_in(4, 7), "05:00", [(35, 12.0), (10, 5.0)])
  with_tool(() => {
    expect charted(readings_of(pours + quiet_days(10, "04:30", 120)), usual_yard).findings[0]
      == "Back jumped 50% for a while. It drew 12 gal/min on 3 runs from Jul 10 to Jul 12, "
        + "against its normal 8 gal/min. "
        + "It's back to normal: a head was mended, or other use hid in those runs."
  })
}
