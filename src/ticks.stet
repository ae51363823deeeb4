// A meter counts in ticks, and its file doesn't say how large they are. There are three kinds.
// - Fine ticks, of up to a sixth of a gallon, are lost in the wobble of any valve.
// - Large ticks, such as whole gallons, show in every flow, and the run finder allows for them.
// - Ticks over `Unit.coarsest_tick` are also too coarse to judge the zones by.
//
// The readings bound the tick from both sides. Each job takes the bound that's safe for it, and the
// two are the same if the amounts are exact and some minute has just one tick.
// - It's at most `least_amount`. The rules for nights and for a meter that's too coarse use this,
//   so that a dry spell isn't called a stop, nor a meter trusted, on a tick that's too small.
// - It's at least `common_step`. Steps use this, so that none is dismissed as a wobble.
// - If the amounts were converted and rounded, that step is just their last place. `evened` finds
//   the tick from both bounds and undoes the rounding, or large ticks would pass for fine ones in
//   a flow that never settles.
import ./meter { Meter, Reading, Unit, Volume }
import ./overnight { tick_of }
import ./trickles

pub fn largest_fine(unit: Unit) -> Int { unit.per_gallon / 6 }

// The run finder allows for no tick above this.
pub fn largest_allowed_for(unit: Unit) -> Int { unit.per_gallon }

// The largest amount that every reading is a multiple of, or 0 if they're all dry.
pub fn common_step(readings: [Reading]) -> Int {
  var step = 0
  for reading in readings { step = step.gcd(reading.amount) }
  step
}

// The least that the meter shows for any minute, by day or night, or 0 if they're all dry.
pub fn least_amount(readings: [Reading]) -> Size {
  claim result == tick_of(readings)

  readings.map(reading => reading.amount).filter(amount => amount > 0).min() else 0
}

// The meter's tick, if that's too coarse to judge the zones by.
pub fn coarse_tick(meter: Meter) -> Size? {
  claim (result is not none) == is_too_coarse(meter)
  claim if result is some(tick) { tick == tick_of(meter.readings) }

  tick = least_amount(meter.readings)
  if tick <= meter.unit.coarsest_tick { return none }
  if meter.readings.all(reading => is_near_whole(reading.amount, tick)) { tick } else { none }
}

fn is_near_whole(amount: Size, tick: Size) -> Bool {
  require tick > 0
  claim result == is_whole_ticks(amount, tick)

  over = amount % tick
  spec nearest = if 2 * over <= tick { amount / tick } else { amount / tick + 1 }
  prove (amount - nearest * tick).abs() == min(over, tick - over)
  4 * min(over, tick - over) <= tick
}

// Its tick is over 1.2 gallons or 4.5 liters, and it isn't a fine meter that saw only large flows.
pub spec fn is_too_coarse(meter: Meter) -> Bool {
  tick = tick_of(meter.readings)
  tick > (if meter.unit == :liters { 4500 } else { 1200 })
    and every reading in meter.readings { is_whole_ticks(reading.amount, tick) }
}

// To within a quarter of a tick.
spec fn is_whole_ticks(amount: Int, tick: Int) -> Bool {
  any count: Int { 4 * (amount - count * tick).abs() <= tick }
}

// A tick that's less than this many times the amounts' last place can't be told from rounding.
const least_places = 6

// The meter with its rounding undone, or as it is if there's none to undo. This is only for
// finding runs in, since its amounts aren't quite what was metered.
pub fn evened(meter: Meter) -> Meter {
  claim result.unit == meter.unit

  counts = tick_counts(meter.readings) else return meter

  is_allowed_for = largest_fine(meter.unit) < counts.tick <= largest_allowed_for(meter.unit)
  if not is_allowed_for or not counts.wobble_in(meter.readings) { return meter }

  readings = meter.readings.map(reading => {
    // An amount that would be rounded up past the largest that's allowed is left as it is.
    amount = Volume.of(counts.by_amount[reading.amount] * counts.tick) else reading.amount
    Reading { ..reading, amount }
  })

  Meter { ..meter, readings }
}

// How many ticks each amount stands for.
data Counts { tick: Int, by_amount: Map<Int, Int> }

// Whether a flow ever goes one tick up and comes straight back, or trickles by single ticks, as a
// steady one does with large ticks. Without that, a few amounts may be near to whole ticks by
// chance.
fn Counts.wobble_in(self, readings: [Reading]) -> Bool {
  counts = readings.map(reading => @by_amount[reading.amount])
  wobbles = any at in 2..counts.size {
    0 < counts[at - 2] == counts[at] and counts[at - 1] == counts[at] + 1
  }

  wobbles or trickles.find(readings, @tick).any(trickle => trickle.flow < @tick)
}

// None unless the smallest amount is a tick, and all are whole ticks to within their last place.
fn tick_counts(readings: [Reading]) -> Counts? {
  (smallest, last_place) = (least_amount(readings), common_step(readings))
  if smallest == 0 or smallest < least_places * last_place { return none }
  amounts = Set.of(readings.map(reading => Int(reading.amount))).keys().sorted()

  // Each amount narrows the range that the tick is in, so that the next can be counted.
  var low = smallest - last_place, high = smallest + last_place, by_amount = Map<Int, Int>()
  for amount in amounts {
    middle = (low + high) / 2
    count = (amount + middle / 2) / middle
    by_amount[amount] = count
    if count == 0 { continue }
    low = max(low, (amount - last_place) / count)
    high = min(high, (amount + last_place).ceil_div(count))
    if low > high { return none }
  }

  Counts { tick: low, by_amount }
}
