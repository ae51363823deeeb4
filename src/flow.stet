// The meter's flow with its steps, and how much a valve drew between two of them.
import ./clock { Second }
import ./likeness
import ./meter { Meter, Reading, Unit }
import ./numbers { median }
import ./steps { Step, Tolerance }
import ./trickles { Trickle }

pub data Flow {
  unit: Unit,
  readings: [Reading],
  steps: List<Step>,
  trickles: List<Trickle>,
  tolerance: Tolerance,
  timer_pause: Int = 0,  // the steps allow for a pause of this many seconds between valves
}

pub fn Flow.of(meter: Meter) -> Flow {
  claim result.unit == meter.unit and identical(result.readings, meter.readings)
  claim 0 < result.tolerance.least <= meter.unit.per_gallon

  tolerance = Tolerance.of(meter)
  slow: List<Trickle> = if tolerance.large_tick() is some(tick) {
    trickles.find(meter.readings, tick)
  } else {
    []
  }

  Flow {
    unit: meter.unit,
    readings: meter.readings,
    steps: steps.find(meter.readings, tolerance, slow: slow),
    trickles: slow,
    tolerance,
  }
}

pub fn Flow.with_pause(take self, timer_pause: Int) -> Flow {
  found = steps.find(@readings, @tolerance, timer_pause, @trickles)
  Flow { ..self, steps: found, timer_pause }
}

// How far around a run to look for the flow that was there without it.
const surroundings = 2 * 3600

// The readings whose whole minute is in `start..stop`.
pub fn Flow.during(self, start: Second, stop: Second) -> [Reading] {
  later = @readings[@readings.partition_point(reading => reading.minute * 60 < start)..]
  later[..later.partition_point(reading => reading.minute * 60 + 60 <= stop)]
}

pub fn Flow.steps_between(self, from: Second, to: Second) -> [Step] {
  steps.between(@steps, from, to)
}

pub fn Flow.step_at(self, at: Second) -> Step? { @steps_between(at, at).first() }

pub fn Flow.step_ending_at(self, end: Second) -> Step? {
  step = try @steps.get(@steps.partition_point(earlier => earlier.end() < end))
  if step.end() == end { step } else { none }
}

pub fn Flow.steps_around(self, start: Second, stop: Second) -> [Step] {
  @steps_between(start - surroundings, stop + surroundings)
}

// `share` is the part of the minutes that had just this flow, with nothing on top of it.
pub data Level { flow: Int, share: F64 }

// The lowest flow that's held in these minutes. Other use only adds to a valve's flow, so that's
// found near the bottom of the amounts and not in their middle.
pub fn Flow.held_level(self, amounts: [Int]) -> Level? {
  rising = amounts.sorted()
  var typical = try rising.get(rising.size / 4)
  loop {
    least = max(typical - @tolerance.at(typical), min(typical / 2, typical))
    sagging = rising.partition_point(amount => amount < least)

    // A timer may pause for a few minutes between valves, and a meter may stumble.
    if sagging <= 3 + rising.size / 20 { break }
    typical = rising[sagging / 2]
  }

  steady = amounts.filter(amount => (amount - typical).abs() <= @tolerance.at(typical))
  Level { flow: steady.sum() / steady.size, share: F64(steady.size) / F64(amounts.size) }
}

pub fn Flow.level_during(self, start: Second, stop: Second) -> Level? {
  @held_level(@amounts_during(start, stop))
}

// The level of a valve that's open in `start..stop`, if it can be told from the background. Less
// than a tick more can be, if it's a trickle for most of the time and never dries up.
pub fn Flow.level_above(self, background: Int, start: Second, stop: Second) -> Level? {
  level = try @level_during(start, stop)
  if level.flow - background >= @tolerance.at(level.flow) { return level }

  (flows, faintest) = (@trickle_flows(start, stop), @tolerance.faintest)
  typical = try median(flows)
  alike = flows.filter(flow => (flow - typical).abs() <= faintest)
  flow = alike.sum() / alike.size
  share = F64(alike.size) / F64(@during(start, stop).size)
  if flow - background < faintest
      or share < 0.5
      or (level.flow - background) * 5 < (flow - background) * 4 {
    return none
  }

  Level { flow, share }
}

// The flow of each whole minute in `start..stop` that's part of a trickle.
fn Flow.trickle_flows(self, start: Second, stop: Second) -> List<Int> {
  from = @readings.partition_point(reading => reading.minute * 60 < start)
  to = from + @during(start, stop).size
  var flows = List<Int>()
  for trickle in @trickles[@trickles.partition_point(earlier => earlier.to <= from)..] {
    if trickle.from >= to { break }
    flows.grow_by(min(trickle.to, to) - max(trickle.from, from), trickle.flow)
  }

  flows
}

// The amounts of a run's whole minutes. A few seconds of a pause or of the next valve pass for
// wobble, so if the timer pauses, a minute at either end that's slightly off is left out.
pub fn Flow.amounts_during(self, start: Second, stop: Second) -> List<Int> {
  var amounts = @during(start, stop).map(reading => Int(reading.amount))
  if @timer_pause == 0 or amounts.size < 3 { return amounts }
  middle = median(amounts) else panic("there are amounts")
  if @is_slightly_off(amounts[amounts.size - 1], middle) { _ = amounts.pop() }
  if @is_slightly_off(amounts[0], middle) { _ = amounts.remove(0) }
  amounts
}

fn Flow.is_slightly_off(self, amount: Int, level: Int) -> Bool {
  0 < (amount - level).abs() <= max(@tolerance.at(level), likeness.close_margin(level))
}
