// Small meters for tests, written by hand.
import ./meter { Meter, Reading }

// A meter that starts at minute 0 and holds each flow, in gallons a minute, for so many minutes.
pub fn meter_of(stretches: [(Int, F64)]) -> Meter {
  var readings = List<Reading>()
  for (minutes, gallons) in stretches {
    amount = (gallons * 1000.0).round().to_int() else panic("a test's flows are small")
    for _ in 0..minutes { readings.push(Reading { minute: readings.size, amount }) }
  }

  Meter { unit: :gallons, readings }
}

pub fn repeated(times: Int, stretches: [(Int, F64)]) -> List<(Int, F64)> {
  var all = List<(Int, F64)>()
  for _ in 0..times { all.extend(stretches) }
  all
}
