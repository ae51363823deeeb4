// Finds a planned round in the flow, by choosing a start and a stop for each of its slots.
//
// When one valve hands over to the next, a single step is the stop of one and the start of the
// other, and it looks just like a shower that begins. So the steps aren't judged one at a time.
// Each way of reading the round gets a score, and a slot may go without a run.
import ./backgrounds { Background }
import ./clock { Second }
import ./first_zones { Fate, Lateness }
import ./floors { Floors }
import ./flow { Flow }
import ./meter { Unit }
import ./numbers { log_ratio }
import ./steps { Pulse, Step }
import ./timetable { Round, Slot }

// How far a rough timetable may be from the timer, apart from the error of its clock.
pub const roughness = 20 * 60

// A start that comes this soon after a stop is the timer moving on to its next valve.
pub const longest_handover = 5 * 60

// A pause of up to this many seconds may make no step between valves with the same draw.
const longest_unseen_pause = 15

// What a slot's run should look like.
pub data Expected {
  seconds: Int,
  is_exact: Bool = false,   // the timer has been seen to keep to this length
  is_kept: Bool = false,    // it did so on this very day, all through the round
  draw: Int? = none,        // none until the zone has been learned
  light_draw: Int? = none,  // what it draws on its lighter runs, which no shower has added to
}

pub fn as_planned(slot: Slot) -> Expected { Expected { seconds: slot.minutes * 60 } }

// The same, with the length that the timer kept to on this day, if that's known.
pub fn Expected.keeping(self, length: Int?) -> Expected {
  seconds = length else return self
  Expected { ..self, seconds, is_exact: true, is_kept: true }
}

fn Expected.is_about(self, seconds: Int) -> Bool { (seconds - @seconds).abs() <= 75 }

// A run may have any length, unless the timer is known to have kept to one on this day.
fn Expected.allows(self, seconds: Int) -> Bool { not @is_kept or @is_about(seconds) }

// `steadiness` is the share of its minutes that had just this draw. `floor` flows before, through
// and after its watering, and is no part of the draw.
pub data Match {
  slot: Slot,
  start: Second,
  stop: Second,
  draw: Int,
  steadiness: F64,
  floor: Int,
  earlier_zones: Fate,
  is_last_slot: Bool,
}

pub fn Match.lateness(self) -> Int { @start - @slot.start * 60 }

pub fn Match.seconds(self) -> Int { @stop - @start }

pub fn Match.pulse(self) -> Pulse { Pulse { start: @start, stop: @stop, draw: @draw } }

// Showers, baths and washing machines draw steadily too, even one after another, but not for so
// long or so much.
pub fn could_be_indoors(sequence: [Pulse], unit: Unit) -> Bool {
  gallons = sequence.map(pulse => pulse.draw * pulse.seconds() / 60 / unit.per_gallon)
  sequence.all(pulse => pulse.seconds() < 25 * 60)
    and gallons.all(each_use => each_use < 60)
    and gallons.sum() < 100
}

// One way of reading a round. `loose_end` is what it loses unless another run takes over.
pub data Alignment { matches: List<Match>, points: F64, loose_end: F64 } where matches.size > 0

pub fn Alignment.lateness(self, round: Round) -> Lateness {
  Lateness.of(round, @matches[0].slot, @matches[0].start)
}

pub fn Alignment.stop(self) -> Second { @matches[@matches.size - 1].stop }

pub fn Alignment.score(self) -> F64 { @points - @loose_end }

// A start or a stop. Two valves with the same draw hand over without a step.
data Edge { at: Second, step: Step? }

// A place where a slot's run could start, with the points that have been earned up to there.
data Opening { edge: Edge, earlier: List<Match>, points: F64, is_handover: Bool }

// The best reading for each time at which the round could end, given how late it may begin.
pub fn align(
  flow: Flow,
  floors: Floors,
  round: Round,
  expected: [Expected],
  least_late: Int,
  most_late: Int,
) -> List<Alignment> {
  require expected.size == round.slots.size

  around = Background.around(flow, round.start() * 60 + least_late, round.end() * 60 + most_late)
  overrun = expected.sum(run => run.seconds) - round.slots.sum(slot => slot.minutes * 60)
  length = (round.end() - round.start()) * 60 + overrun
  var best_by_stop = Map<Second, Alignment>()
  for index, slot in round.slots {
    var openings = flow.steps_between(slot.start * 60 + least_late, slot.start * 60 + most_late)
      .map(step => first_opening(step, points: 0.0))

    if first_zones.may_be_replaced(expected[..index], expected[index]) {
      due = round.start() * 60
      in_place = flow.steps_between(due + least_late, due + most_late)
      openings.append(
        in_place.map(step => first_opening(step, points: -first_zones.cost_of_turning_off))
      )
    }

    for _, earlier in best_by_stop { openings.append(openings_after(flow, earlier, slot)) }

    is_after_twin = index > 0 and are_twins(flow, expected[index - 1], expected[index])
    is_before_twin =
      expected.get(index + 1) is some(next) and are_twins(flow, expected[index], next)
    for opening in best_at_each_time(openings) {
      is_between_twins = is_after_twin
        and opening.follows_unseen(round.slots[index - 1])
        and have_allowed_lengths(opening.earlier, round, expected)
      floor = opening.floor(floors, length)
      background = around.under_run(floor)
      for stop in possible_stops(flow, opening.edge.at, expected[index]) {
        fit = judge(flow, background, opening, stop, expected[index], is_before_twin) else continue

        // Between twins there's no step to find, so this gives back what the two edges lose for
        // having none. Otherwise the step of any shower nearby would win. It mustn't pay for
        // cutting one zone's run in two, as when a broken head makes its twin draw like another.
        is_refunded = is_between_twins and expected[index].allows(stop.at - opening.edge.at)
        points = opening.points + (if is_refunded { 1.6 } else { 0.0 }) + fit.points
        if best_by_stop.get(stop.at) is some(rival) and rival.points >= points { continue }
        found = Match {
          slot,
          start: opening.edge.at,
          stop: stop.at,
          draw: fit.draw,
          steadiness: fit.steadiness,
          floor,
          earlier_zones: if opening.earlier.is_empty() {
            first_zones.fate_before(slot, opening.edge.at, least_late)
          } else {
            :given_time
          },
          is_last_slot: index == round.slots.size - 1,
        }

        best_by_stop[stop.at] = Alignment {
          matches: opening.earlier + [found],
          points,
          loose_end: fit.loose_end,
        }
      }
    }
  }

  best_by_stop.values().filter(alignment => alignment.score() > 0.0)
}

// Whether one of these valves would hand over to the other without a step.
fn are_twins(flow: Flow, first: Expected, next: Expected) -> Bool {
  (some(before), some(after)) = (first.light_draw, next.light_draw) else return false
  flow.timer_pause <= longest_unseen_pause and flow.tolerance.agree(before, after)
}

fn have_allowed_lengths(matches: [Match], round: Round, expected: [Expected]) -> Bool {
  matches.all(found => {
    index = round.slots.find(found.slot) else panic("a match is of one of its round's slots")
    expected[index].allows(found.seconds())
  })
}

fn Opening.follows_unseen(self, slot: Slot) -> Bool {
  @edge.step is none and @earlier.last()?.slot == slot
}

// The floor under a watering of so many seconds has to be under each of its runs.
fn Opening.floor(self, floors: Floors, seconds: Int) -> Int {
  here = @edge.step.map(step => floors.under(step, seconds))
  [here, @earlier.last()?.floor].filter_map(floor => floor).min() else 0
}

fn start_at(step: Step) -> Edge { Edge { at: step.end(), step } }

fn stop_at(step: Step) -> Edge { Edge { at: step.at, step } }

fn first_opening(step: Step, points: F64) -> Opening {
  Opening { edge: start_at(step), earlier: [], points, is_handover: false }
}

// The next run follows as soon as the timer lets it, or after about the pause in the timetable.
fn openings_after(flow: Flow, earlier: Alignment, slot: Slot) -> List<Opening> {
  previous = earlier.matches[earlier.matches.size - 1]
  due = previous.stop + (slot.start - previous.slot.end()) * 60
  handover = flow.step_at(previous.stop)?.end() else previous.stop
  var edges = flow.steps_between(previous.stop, due + roughness).map(step => start_at(step))
  if not edges.any(edge => edge.at == handover) { edges.push(Edge { at: handover, step: none }) }

  edges.map(edge => {
    off_by = min(edge.at - handover, (edge.at - due).abs())
    is_handover = edge.at == handover
    points = if is_handover { earlier.points } else { earlier.score() }
    Opening {
      edge,
      earlier: earlier.matches,
      points: points - F64(off_by) / F64(roughness),
      is_handover,
    }
  })
}

fn best_at_each_time(openings: [Opening]) -> List<Opening> {
  var best = openings.sorted_by(opening => (opening.edge.at, -opening.points))
  best.dedup_by(opening => opening.edge.at)
  best
}

// A run may take half or twice as long as expected, as it does after a seasonal adjustment.
fn possible_stops(flow: Flow, start: Second, expected: Expected) -> List<Edge> {
  due = start + expected.seconds
  var stops = flow.steps_between(start + expected.seconds * 2 / 5, start + expected.seconds * 5 / 2)
    .map(step => stop_at(step))
  if not stops.any(stop => (stop.at - due).abs() <= 90) { stops.push(Edge { at: due, step: none }) }
  stops
}

data Fit { draw: Int, steadiness: F64, points: F64, loose_end: F64 }

// A steady run of the expected length between two sharp steps earns 2 points.
fn judge(
  flow: Flow,
  background: Int,
  opening: Opening,
  stop: Edge,
  expected: Expected,
  is_before_twin: Bool,
) -> Fit? {
  start = opening.edge
  level = try flow.level_above(background, start.at, stop.at)
  draw = level.flow - background
  seconds = stop.at - start.at

  // A start with no step is reckoned from an earlier one, which a pause may have seemed to move.
  leeway = if start.step is none { 30 } else { 0 }
  nearest = expected.seconds.clamp(seconds - leeway, seconds + leeway)
  var points = level.share - 1.5 * log_ratio(nearest, expected.seconds)
  points += edge_points(flow, start.step?.after, level.flow)
  points += edge_points(flow, stop.step?.before, level.flow)
  if not opening.is_handover { points -= shortfall(start.step?.size() else 0, draw) }

  // A stop with no step was put where it's due, so its timing is no evidence, and would pay for
  // cutting up one steady flow. That's no risk between twins, or if the length is known.
  is_on_time = expected.is_exact and expected.is_about(seconds)
  if is_on_time and (stop.step is not none or is_before_twin or expected.is_kept) { points += 1.0 }

  // This has a limit, so that a zone with a broken head is still found.
  if expected.draw is some(usual) { points += 0.5 - min(3.0 * log_ratio(draw, usual), 1.0) }

  // A zone that has come to draw like both of its neighbors earns nothing, but lets them fit.
  least_points = if expected.draw is none { 0.0 } else { -0.5 }
  if points <= least_points { return none }

  // A stop that comes on time is likelier to be hidden by other use than to be wrong.
  loose_end = shortfall(-(stop.step?.size() else 0), draw) * if is_on_time { 0.3 } else { 1.0 }
  Fit { draw, steadiness: level.share, points, loose_end }
}

// Where no other valve takes over, the flow has to change by the whole draw.
fn shortfall(change: Int, draw: Int) -> F64 {
  (1.5 * F64(draw - change) / F64(draw)).clamp(0.0, 2.0)
}

// `inside` is the flow on the run's side of the step, or none if there's no step.
fn edge_points(flow: Flow, inside: Int?, level: Int) -> F64 {
  beside_step = inside else return -0.3
  if flow.tolerance.agree(beside_step, level) { 0.5 } else { 0.1 }
}
