import ./fixtures { meter_of, repeated }

fn nights_in(stretches: [(Int, F64)]) -> List<Night> {
  readings = meter_of(stretches).readings
  nights(readings, readings.map(reading => reading.amount >= 9000))
}

fn nightly(stretches: [(Int, F64)]) -> List<Int> {
  nights_in(stretches).map(night => Int(night.leak))
}

fn leaked(stretches: [(Int, F64)]) -> List<Size> {
  amounts(meter_of(stretches).readings, nights_in(stretches))
}

test "flow that never stops overnight is a leak, without the flushes and sprinklers on top" {
  expect nightly([(100, 0.2), (1, 1.8), (30, 0.2), (150, 9.2), (79, 0.2)]) == [200]
}

test "any flow in every minute of the night is a leak" (flows: List<u8>) {
  stretches = flows.map(flow => (7, 0.001 + F64(flow) / 50.0)) + [(360, 0.001)]
  expect nightly(stretches)[0] > 0
}

test "a night when the flow stopped has no leak" {
  expect nightly([(360, 0.0)]) == [0]
  expect nightly([(200, 0.5), (2, 0.0), (158, 0.5)]) == [0]
  expect nightly(repeated(18, [(1, 1.6), (19, 0.0)])) == [0]
}

test "a slow leak is found on a meter that counts whole gallons" {
  stretches = repeated(144, [(9, 0.0), (1, 1.0)])
  expect nightly(stretches) == [100]
  expect leaked(stretches).sum() == 144_000
}

test "a night with few readings, or with sprinklers all through it, isn't judged" {
  expect nightly([(200, 0.5)]).is_empty()
  expect nightly([(360, 9.0)]).is_empty()
}

test "a leak is followed from when it starts until it's mended" {
  found =
    leaked([(900, 0.0), (1000, 0.3), (10, 2.3), (90, 0.3), (200, 0.0), (10, 2.0), (1200, 0.0)])
  expect found == List.filled(900, 0) + List.filled(1100, 300) + List.filled(1410, 0)
}

// What a meter counts in, from a thousandth of a gallon to a whole one.
table Tick   | gallons: F64 {
  thousandth | 0.001
  hundredth  | 0.01
  tenth      | 0.1
  whole      | 1.0
}

type BurstTicks = Int where 4 <= it <= 500
type DryMinutes = Int where 1 <= it <= 20
type MinuteOfTwoDays = Int where 0 <= it < 2880

test "bursts are never a leak, if the meter shows at any time that it counts less" (
  tick: Tick,
  burst: BurstTicks,
  dry: DryMinutes,
  single_tick_at: MinuteOfTwoDays,
) {
  cycle = [(1, F64(burst) * tick.gallons), (dry, 0.0)]
  var readings = meter_of(repeated(1440, cycle)).readings
  readings.truncate(2880)
  readings[single_tick_at].amount = readings[0].amount / burst
  found = nights(readings, List.filled(2880, false))
  expect found.map(night => night.leak) == [0, 0]
  expect amounts(readings, found).sum() == 0
}

test "bursts aren't taken for the rest of a leak that has stopped" (
  burst: BurstTicks,
  dry: DryMinutes,
) {
  day = repeated(20, [(dry, 0.0), (1, 0.2 + F64(burst) / 100.0)]) + [(1, 0.01)]

  // One dry minute straight after the leak is late, so the first burst has its flow and a tick.
  expect leaked([(360, 0.1)] + day).sum() == if dry == 1 { 36_110 } else { 36_000 }
}

test "a leak that sags for a minute is still followed" {
  expect leaked([(400, 0.3), (1, 0.1), (99, 0.3), (30, 0.0), (1, 0.01)]).sum() == 149_800
}

// From ten ticks a minute to one in 15 minutes.
type SecondsPerTick = Int where 6 <= it <= 900

// A steady flow, as a meter shows it that has counted for `head_start` seconds already.
fn steady(tick: Tick, wait: SecondsPerTick, head_start: Int) -> List<(Int, F64)> {
  List.filled_by(420, minute => {
    seconds = head_start + minute * 60
    (1, F64((seconds + 60) / wait - seconds / wait) * tick.gallons)
  })
}

test "a steady flow is always a leak, whatever the meter counts in" (
  tick: Tick,
  wait: SecondsPerTick,
  head_start: u16,
) {
  readings = meter_of(steady(tick, wait, head_start)).readings
  expect nights(readings, readings.map(_ => false))[0].leak > 0
}

test "a drip of a hundredth of a gallon every eight or nine minutes is found" {
  expect nightly(repeated(25, [(1, 0.01), (7, 0.0), (1, 0.01), (8, 0.0)])) == [2]
}

test "a missing minute doesn't hide a steady flow, though its tick is lost with it" {
  var readings = meter_of(repeated(36, [(9, 0.0), (1, 1.0)])).readings
  _ = readings.remove(each(9, 99, 104, 349))
  expect nights(readings, readings.map(_ => false))[0].leak > 0
}

test "a missing minute doesn't hide a stop that the other minutes show" {
  var readings = meter_of([(200, 0.5), (4, 0.0), (156, 0.5)]).readings
  _ = readings.remove(each(199..=204))
  expect nights(readings, readings.map(_ => false))[0].leak == 0
}

test "a leak that's slower by day isn't made up from the household's water" {
  day = repeated(10, [(90, 0.4), (1, 2.0)])
  expect leaked([(360, 0.5)] + day + [(1, 0.01)]).all(amount => amount <= 510)
}

// In hundredths of a gallon a minute.
type LeakFlow = Int where 1 <= it <= 500

// A leak from 20:00 to 10:00, in two days on a fine meter. The dial is a minute late at `late_at`.
fn with_late_dial(flow: LeakFlow, late_at: Int) -> List<Reading> {
  stretches = [(1, 0.001), (1199, 0.0), (840, F64(flow) / 100.0), (840, 0.0)]
  var readings = meter_of(stretches).readings
  readings[late_at + 1].amount += readings[late_at].amount
  readings[late_at].amount = 0
  readings
}

test "one late reading, by night or by day, hides neither a leak nor the rest of it" (
  flow: LeakFlow,
  minute: u16,
) {
  late_at = each(1205 + Int(minute) % 833, 1439, 1440, 1442, 1799, 1800)
  readings = with_late_dial(flow, late_at)
  found = nights(readings, readings.map(_ => false))
  expect found.map(night => night.leak > 0) == [false, true]
  for at, amount in amounts(readings, found) {
    expect (amount > 0) == (1200 <= at < 2040 and at != late_at)
  }
}

test "a dry minute isn't late unless the five before it and the one after have readings" {
  var readings = with_late_dial(100, late_at: 1500)
  missing = each(1494, 1495, 1497, 1499, 1501, 1502)
  readings[1502].amount *= 2  // Whichever reading follows the dry one is large enough.
  _ = readings.remove(missing)
  expect (nights(readings, readings.map(_ => false))[1].leak > 0) == (missing is 1494 | 1502)
}
