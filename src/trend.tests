fn flag_of(draws: [Size]) -> Flag? { Trend(copy draws, 0).flag }

test "one odd run is no flag, and neither are odd runs far apart" {
  expect flag_of([900]) is none
  expect flag_of([100, 900]) is none
  expect flag_of([100, 101, 100, 900]) is none
  expect flag_of([900, 100, 101, 100]) is none
  expect flag_of([100, 101, 140, 100, 99, 140]) is none
  expect flag_of([100, 101, 140, 60, 100]) is none
}

test "two runs in a row are flagged from 15% on" {
  expect flag_of([100, 100, 114, 114]) is none
  expect flag_of([100, 100, 115, 115]) == Flag { direction: :high, from: 2, to: 4 }
  expect flag_of([100, 100, 85, 70, 100]) == Flag { direction: :low, from: 2, to: 4 }
}

test "a head that's broken for most of the runs doesn't become normal" {
  trend = Trend([100, 102, 140, 141, 139, 140, 142], 0)
  expect trend.normal == 100 and trend.flag == Flag { direction: :high, from: 2, to: 7 }
}

test "a burst doesn't become normal, though other use made the runs before it differ" (
  extra: u8,
  later: u8,
) {
  var draws: List<Size> = [1000, 1000 + Int(extra)]
  draws.grow_by(2 + Int(later) % 20, 2000)
  trend = Trend(draws, 0)
  expect trend.normal <= 1000 + Int(extra) and trend.flag?.direction == :high
}

test "two heavy runs at the start don't become normal" {
  expect Trend([140, 141, 100, 101, 99, 100], 0).normal == 100
  expect Trend([140, 141, 139, 100, 101, 99, 100], 0).normal == 140
}

expect Trend([100, 100, 130, 130], 50).flag is none

test "a steady zone isn't flagged for one run, whatever it drew and whenever" (
  wobbles: List<u8>,
  odd_draw: u32,
  position: u8,
) {
  var draws: List<Size> = wobbles.map(wobble => 8000 + Int(wobble))
  draws.insert(Int(position) % (draws.size + 1), odd_draw)
  expect flag_of(draws) is none
}
