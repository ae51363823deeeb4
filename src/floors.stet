// A floor is a steady flow that the meter comes back to, without having been lower in between. It
// may be the background of a watering, or two zones of one watering that have the same draw.
import ./clock { Second }
import ./flow { Flow }
import ./steps { Step, Tolerance }

// `seconds` were read, from when it was first seen by itself to when it last was.
data Floor { flow: Int, seconds: Int }

// The floors under each step, by its time.
pub type Floors { by_step: Map<Second, List<Floor>> }

// A background lasts this much longer than a watering on top of it. Showers beside one don't.
const least_outlasting = 30 * 60

// The flow that held in `from..to`, up to the step at position `next`.
data Held { next: Size, flow: Int, from: Second, to: Second }

fn Held.seconds(self) -> Int { @to - @from }

pub fn Floors.of(metered: Flow) -> Floors {
  var by_step = Map<Second, List<Floor>>()
  for returns in by_floor(held_flows(metered), metered.tolerance) {
    seconds = metered.during(returns[0].from, returns[returns.size - 1].to).size * 60
    for turn in 1..returns.size {
      (before, after) = (returns[turn - 1], returns[turn])
      longer = if before.seconds() > after.seconds() { before } else { after }
      if longer.flow == 0 { continue }
      for step in metered.steps[before.next..after.next] {
        by_step.get_or_insert(step.at, []).push(Floor { flow: longer.flow, seconds })
      }
    }
  }

  Floors { by_step }
}

// The floor that flows before, through and after this step, in a watering of so many seconds.
pub fn Floors.under(self, step: Step, watering: Int) -> Int {
  all = @by_step.get(step.at) else return 0
  all.filter(floor => floor.seconds >= watering + least_outlasting).map(floor => floor.flow).max()
    else 0
}

fn held_flows(metered: Flow) -> List<Held> {
  (found, readings) = (metered.steps[..], metered.readings)
  last = found.last() else return []
  List.filled_by(found.size + 1, next => {
    from = found.get(next - 1)?.end() else readings[0].minute * 60
    to = found.get(next)?.at else readings[readings.size - 1].minute * 60 + 60
    at_end = found.get(next)?.before else last.after
    flow = if at_end == 0 { 0 } else { metered.level_during(from, to)?.flow else at_end }
    Held { next, flow, from, to }
  })
}

// Each time that one floor was seen by itself. The longest shows its flow best.
data Returns { all: List<Held>, longest: Held }

fn by_floor(all: [Held], tolerance: Tolerance) -> List<List<Held>> {
  var ended = List<Returns>(), open = List<Returns>()
  for held in all {
    while open.last() is some(floor) and floor.longest.is_above(held, tolerance) {
      ended.push(open.remove(open.size - 1))
    }

    if edit open.last() is some(floor) and not held.is_above(floor.longest, tolerance) {
      floor.all.push(held)
      if held.seconds() > floor.longest.seconds() { floor.longest = held }
    } else {
      open.push(Returns { all: [held], longest: held })
    }
  }

  (ended + open).map(floor => floor.all)
}

// The longer that two flows are held, the less large ticks can hide between them.
fn Held.is_above(self, other: Held, tolerance: Tolerance) -> Bool {
  doubt = 2 * 60 * tolerance.least / max(min(@seconds(), other.seconds()), 60)
  is_above(@flow, other.flow, tolerance)
    or @flow - other.flow >= max(tolerance.faintest + doubt, @flow / 10)
}

// A background may sag by a tenth, or by a large tick's wobble, but not by half.
pub fn is_above(flow: Int, other: Int, tolerance: Tolerance) -> Bool {
  flow > 2 * other or flow - other >= max(tolerance.at(flow), flow / 10)
}
