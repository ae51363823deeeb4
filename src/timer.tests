import ./clock
import ./sample { Household }

// The errors in minutes, for the sample's six rounds a week.
fn errors_of(household: Household) -> List<Int> {
  (meter, _) = household.simulate()
  dates = clock.date(meter.first_minute()).through(clock.date(meter.last_minute()))
  rounds = timetable.parse(sample.timetable_csv).rounds(dates)
  metered = Flow.of(meter)
  clock_errors(metered, Floors.of(metered), rounds, slot => matching.as_planned(slot))
    .map(seconds => seconds / 60)
}

// One of the sample's programs starts five minutes after its timetable.
fn is_near(found: Int, late: Int) -> Bool { late - 5 <= found <= late + 10 }

test "finds a clock that's right, late, early or half a day off" {
  late = each(0, 37, -95, 12 * 60 + 7)
  errors = errors_of(Household { days: 8, timer_late: late })
  expect errors.size == 7 and errors.all(found => is_near(found, late))
}

test "follows a clock that's set again, and holds through a rainy day" {
  errors = errors_of(Household { days: 14, timer_reset: (7, -200), skipped_days: [2, 9] })
  expect errors[..6].all(found => is_near(found, 37))
  expect errors[6..].all(found => is_near(found, -200))
}
