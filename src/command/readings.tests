// Files of readings that overlap, repeat an hour or have gaps.
import server/scenarios { read_file, run_command, write_file }
import ../fixtures { lawn_only }
import ../main { refusal, with_tool }
import ../pours { as_totals, day_by_day, on_days, readings_of }
import ./charting { charted }

test "two downloads that overlap in the night are refused, and not counted twice" with scenarios {
  night = [(10, 0.0), (20, 8.0)]
  earlier =
    readings_of(day_by_day("03:00", List.filled(2, night + [(30, 0.0)]) + [night + [(16, 0.0)]]))
  later =
    readings_of(day_by_day("03:00", [[], [], night + [(30, 0.0)]])).trim_prefix("time,gallons\n")
  with_tool(() => {
    write_file("readings.csv", earlier + later)
    expect run_command("chart readings.csv plan.csv -o a.svg")
      == refusal("the readings, line 168: 2026-07-08 03:00 isn't later than the reading before it")
    expect read_file("a.svg") is none
  })
}

test "clocks that go back with a minute missing still get a chart" with scenarios {
  summer = readings_of(day_by_day("00:00", [[(75, 0.0), (1, 1.6), (43, 0.0)]]))
  winter = readings_of(day_by_day("01:00", [[(40, 0.0), (1, 0.3), (259, 0.0)]]))
  readings = (summer + winter.trim_prefix("time,gallons\n")).replace("07-06", "11-01")
  with_tool(() => {
    found = charted(readings, "Front,Sat,20:00,20")
    expect found.findings[0].contains("The flow stopped on every night")
    expect found.picture.contains("The meter measured 1.9 gal")
  })
}

test "what a running total gains in a gap is told, and isn't drawn" with scenarios {
  before = on_days([0], "04:00", [(10, 0.0), (1, 1.1), (49, 0.0), (20, 40.0), (49, 0.0), (1, 85.0)])
  after = on_days([0], "06:40", [(21, 0.0)])
  readings = as_totals(readings_of(before + after, :liters), at_first: 52_000.0)
  with_tool(() => {
    found = charted(readings, lawn_only)
    expect found.findings.last()
      == "No reading for 31 min. The meter gained 85 L in gaps, which isn't in the chart."
    expect found.picture.contains("The meter measured 801 L")
  })
}
