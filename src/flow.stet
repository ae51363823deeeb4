// The meter's flow with its steps, and how much a valve drew between two of them.
import ./clock { Second }
import ./meter { Meter, Reading, Unit }
import ./steps { Step, Tolerance }

pub data Flow { unit: Unit, readings: [Reading], steps: List<Step>, tolerance: Tolerance }

pub fn Flow.of(meter: Meter) -> Flow {
  tolerance = Tolerance.of(meter)
  found = steps.find(meter.readings, tolerance)
  Flow { unit: meter.unit, readings: meter.readings, steps: found, tolerance }
}

// How far around a run to look for the flow that was there without it.
const surroundings = 2 * 3600

// The readings whose whole minute is in `start..stop`.
pub fn Flow.during(self, start: Second, stop: Second) -> [Reading] {
  later = @readings[@readings.partition_point(reading => reading.minute * 60 < start)..]
  later[..later.partition_point(reading => reading.minute * 60 + 60 <= stop)]
}

pub fn Flow.steps_between(self, from: Second, to: Second) -> [Step] {
  steps.between(@steps, from, to)
}

pub fn Flow.step_at(self, at: Second) -> Step? { @steps_between(at, at).first() }

pub fn Flow.steps_around(self, start: Second, stop: Second) -> [Step] {
  @steps_between(start - surroundings, stop + surroundings)
}

// The lowest steady flow around this time. That's nothing, unless there's a leak.
pub fn Flow.background(self, start: Second, stop: Second) -> Int {
  @steps_around(start, stop).map(step => min(step.before, step.after)).min() else 0
}

// `share` is the part of the minutes that had just this flow, with nothing on top of it.
pub data Level { flow: Int, share: F64 }

// The lowest flow that's held in these minutes. Other use only adds to a valve's flow, so that's
// found near the bottom of the amounts and not in their middle.
pub fn Flow.held_level(self, amounts: [Int]) -> Level? {
  rising = amounts.sorted()
  var typical = try rising.get(rising.size / 4)
  loop {
    least = max(typical - @tolerance.at(typical), min(typical / 2, typical))
    sagging = rising.partition_point(amount => amount < least)

    // A timer may pause for a few minutes between valves, and a meter may stumble.
    if sagging <= 3 + rising.size / 20 { break }
    typical = rising[sagging / 2]
  }

  steady = amounts.filter(amount => (amount - typical).abs() <= @tolerance.at(typical))
  Level { flow: steady.sum() / steady.size, share: F64(steady.size) / F64(amounts.size) }
}

pub fn Flow.level_during(self, start: Second, stop: Second) -> Level? {
  @held_level(@during(start, stop).map(reading => Int(reading.amount)))
}
