// Steps in the flow: the moments when it moves from one steady level to another.
import ./clock { Minute, Second }
import ./meter { Meter, Reading }

// How far a flow can wobble while nothing opens or closes.
pub type Tolerance { pub readonly least: Int }

// A meter that counts whole gallons shows a steady 8.5 as 8, 9, 8, 9, so its wobble is a whole
// tick.
pub fn Tolerance.of(meter: Meter) -> Tolerance {
  var tick = 0
  for reading in meter.readings { tick = tick.gcd(reading.amount) }
  gallon = meter.unit.per_gallon
  Tolerance { least: tick.clamp(gallon / 6, gallon) }
}

pub fn Tolerance.at(self, flow: Int) -> Int { max(@least, flow / 20) }

pub fn Tolerance.agree(self, a: Int, b: Int) -> Bool { (a - b).abs() <= @at(max(a, b)) }

fn Tolerance.is_step(self, a: Int, b: Int) -> Bool { (a - b).abs() >= @at(max(a, b)) }

pub data Step { at: Second, before: Int, after: Int }

// Positive when something started, and negative when something stopped.
pub fn Step.size(self) -> Int { @after - @before }

// The readings in `from..to` hold one level.
data Plateau { from: Size, to: Size, level: Int }

// A level has to last for two readings, so a flush or a part of a minute makes no step.
fn plateaus(readings: [Reading], tolerance: Tolerance) -> List<Plateau> {
  var found = List<Plateau>(), from = 0
  while from < readings.size {
    var to = from + 1, sum = Int(readings[from].amount)
    while to < readings.size and not tolerance.is_step(sum / (to - from), readings[to].amount) {
      sum += readings[to].amount
      to += 1
    }

    if to - from >= 2 { found.push(Plateau { from, to, level: sum / (to - from) }) }
    from = to
  }

  found
}

pub fn find(readings: [Reading], tolerance: Tolerance) -> List<Step> {
  levels = plateaus(readings, tolerance)
  var steps = List<Step>()
  for i in 1..levels.size {
    (before, after) = (levels[i - 1], levels[i])
    if not tolerance.is_step(before.level, after.level) { continue }

    // A valve opens partway through a minute, and that minute's amount shows when.
    seconds_early = readings[before.to..after.from].sum(reading => {
      (60 * (reading.amount - before.level) / (after.level - before.level)).clamp(0, 60)
    })

    at = readings[after.from].minute * 60 - seconds_early
    steps.push(Step { at, before: before.level, after: after.level })
  }

  steps
}

// The steps in `from..=to`.
pub fn between(steps: [Step], from: Second, to: Second) -> [Step] {
  later = steps[steps.partition_point(step => step.at < from)..]
  later[..later.partition_point(step => step.at <= to)]
}

// Something that started, drew a steady flow and stopped.
pub data Pulse { start: Second, stop: Second, draw: Int }

pub fn Pulse.seconds(self) -> Int { @stop - @start }

pub fn Pulse.amount_in(self, minute: Minute) -> Int {
  seconds = min(@stop, minute * 60 + 60) - max(@start, minute * 60)
  @draw * max(seconds, 0) / 60
}

// Pairs each stop with the latest start of about its size. The pulses are in order of their stops.
pub fn pair(steps: [Step], tolerance: Tolerance) -> List<Pulse> {
  var pulses = List<Pulse>(), open = List<Step>()
  for step in steps {
    if step.size() > 0 {
      open.push(step)
      continue
    }

    slack = tolerance.at(step.before)
    if open.find_last_where(start => (start.size() + step.size()).abs() <= slack) is some(index) {
      start = open.remove(index)
      pulses.push(Pulse { start: start.at, stop: step.at, draw: (start.size() - step.size()) / 2 })
    }

    // A draw that's more than all of the flow has stopped, even if its stop wasn't seen.
    open.retain(start => start.size() < step.after + tolerance.at(step.after))
  }

  pulses
}
