// Finds a planned round in the flow, by choosing a start and a stop for each of its slots.
//
// When one valve hands over to the next, a single step is the stop of one and the start of the
// other, and it looks just like a shower that begins. So the steps aren't judged one at a time.
// Each way of reading the round gets a score, and a slot may go without a run.
import ./backgrounds { Background }
import ./clock { Second }
import ./first_zones { Fate, Lateness }
import ./fits { Edge, Fit, start_at, stop_at }
import ./floors { Floors }
import ./flow { Flow }
import ./meter { Unit }
import ./steps { Pulse, Step }
import ./timetable { Round, Slot }
import ./twins { Twins }

// How far a rough timetable may be from the timer, apart from the error of its clock.
pub const roughness = 20 * 60

// A start that comes this soon after a stop is the timer moving on to its next valve.
pub const longest_handover = 5 * 60

// What a slot's run should look like.
pub data Expected {
  seconds: Int,
  is_exact: Bool = false,   // the timer has been seen to keep to this length
  is_kept: Bool = false,    // it did so on this very day, all through the round
  draw: Int? = none,        // none until the zone has been learned
  light_draw: Int? = none,  // what it draws on its lighter runs, which no shower has added to
}

pub fn as_planned(slot: Slot) -> Expected { Expected { seconds: slot.minutes * 60 } }

// The same, with the length that the timer kept to on this day, if that's known.
pub fn Expected.keeping(self, length: Int?) -> Expected {
  seconds = length else return self
  Expected { ..self, seconds, is_exact: true, is_kept: true }
}

pub fn Expected.is_about(self, seconds: Int) -> Bool { (seconds - @seconds).abs() <= 75 }

// A run may have any length, unless the timer is known to have kept to one on this day.
pub fn Expected.allows(self, seconds: Int) -> Bool { not @is_kept or @is_about(seconds) }

// `steadiness` is the share of its minutes that had just this draw. `floor` flows before, through
// and after its watering, and is no part of the draw.
pub data Match {
  slot: Slot,
  start: Second,
  stop: Second,
  draw: Int,
  steadiness: F64,
  floor: Int,
  earlier_zones: Fate,
  is_last_slot: Bool,
}

pub fn Match.lateness(self) -> Int { @start - @slot.start * 60 }

pub fn Match.seconds(self) -> Int { @stop - @start }

pub fn Match.pulse(self) -> Pulse { Pulse { start: @start, stop: @stop, draw: @draw } }

// Showers, baths and washing machines draw steadily too, even one after another, but not for so
// long or so much.
pub fn could_be_indoors(sequence: [Pulse], unit: Unit) -> Bool {
  gallons = sequence.map(pulse => pulse.draw * pulse.seconds() / 60 / unit.per_gallon)
  sequence.all(pulse => pulse.seconds() < 25 * 60)
    and gallons.all(each_use => each_use < 60)
    and gallons.sum() < 100
}

// One way of reading a round. `loose_end` is what it loses unless another run takes over.
pub data Alignment { matches: List<Match>, points: F64, loose_end: F64 } where matches.size > 0

pub fn Alignment.lateness(self, round: Round) -> Lateness {
  Lateness.of(round, @matches[0].slot, @matches[0].start)
}

pub fn Alignment.stop(self) -> Second { @matches[@matches.size - 1].stop }

pub fn Alignment.score(self) -> F64 { @points - @loose_end }

// A place where a slot's run could start, with the points that have been earned up to there.
pub data Opening { edge: Edge, earlier: List<Match>, points: F64, is_handover: Bool }

// What's the same for each way of reading a round. `seconds` is how long it's expected to take.
data RoundSearch {
  flow: read Flow,
  floors: read Floors,
  round: read Round,
  expected: [Expected],
  least_late: Int,
  most_late: Int,
  background: Background,
  seconds: Int,
}

// The best reading for each time at which the round could end, given how late it may begin.
pub fn align(
  flow: Flow,
  floors: Floors,
  round: Round,
  expected: [Expected],
  least_late: Int,
  most_late: Int,
) -> List<Alignment> {
  require expected.size == round.slots.size

  (start, end) = (round.start() * 60, round.end() * 60)
  overrun = expected.sum(run => run.seconds) - round.slots.sum(slot => slot.minutes * 60)
  search = RoundSearch {
    flow,
    floors,
    round,
    expected,
    least_late,
    most_late,
    background: Background.around(flow, start + least_late, end + most_late),
    seconds: end - start + overrun,
  }

  var best_by_stop = Map<Second, Alignment>()
  for turn in 0..round.slots.size {
    beside = Twins.of(flow, expected, turn)
    for opening in search.openings(turn, best_by_stop) {
      search.try_runs(turn, beside, opening, edit best_by_stop)
    }
  }

  best_by_stop.values().filter(alignment => alignment.score() > 0.0)
}

// A slot's run may be the round's first, in its own place or that of the zones before it. Or it may
// follow any reading of the earlier slots.
fn RoundSearch.openings(self, turn: Size, best_by_stop: Map<Second, Alignment>) -> List<Opening> {
  slot = @round.slots[turn]
  var all = @first_openings(slot.start * 60, points: 0.0)
  if first_zones.may_be_replaced(@expected[..turn], @expected[turn]) {
    all.append(@first_openings(@round.start() * 60, points: -first_zones.cost_of_turning_off))
  }

  for _, earlier in best_by_stop { all.append(openings_after(@flow, earlier, slot)) }
  best_at_each_time(all)
}

fn RoundSearch.first_openings(self, due: Second, points: F64) -> List<Opening> {
  @flow.steps_between(due + @least_late, due + @most_late)
    .map(step => Opening { edge: start_at(step), earlier: [], points, is_handover: false })
}

// Tries each stop for a run from this opening, and keeps those that are the best to end there.
fn RoundSearch.try_runs(
  self,
  turn: Size,
  beside: Twins,
  opening: Opening,
  edit best_by_stop: Map<Second, Alignment>,
) {
  expected = @expected[turn]
  follows_twin = beside.has_earlier and twins.hands_over(opening, @round, @expected, turn)
  floor = opening.floor(@floors, @seconds)
  background = @background.under_run(floor)
  for stop in possible_stops(@flow, opening.edge.at, expected) {
    fit = fits.judge(@flow, background, opening, stop, expected, beside.has_next) else continue
    refund = if follows_twin { twins.refund(expected, stop.at - opening.edge.at) } else { 0.0 }
    points = opening.points + refund + fit.points
    if best_by_stop.get(stop.at) is some(rival) and rival.points >= points { continue }
    best_by_stop[stop.at] = Alignment {
      matches: opening.earlier + [@match_of(turn, opening, stop, fit, floor)],
      points,
      loose_end: fit.loose_end,
    }
  }
}

fn RoundSearch.match_of(
  self,
  turn: Size,
  opening: Opening,
  stop: Edge,
  fit: Fit,
  floor: Int,
) -> Match {
  (slot, start) = (@round.slots[turn], opening.edge.at)
  Match {
    slot,
    start,
    stop: stop.at,
    draw: fit.draw,
    steadiness: fit.steadiness,
    floor,
    earlier_zones: if opening.earlier.is_empty() {
      first_zones.fate_before(slot, start, @least_late)
    } else {
      :given_time
    },
    is_last_slot: turn == @round.slots.size - 1,
  }
}

// The floor under a watering of so many seconds has to be under each of its runs.
fn Opening.floor(self, floors: Floors, seconds: Int) -> Int {
  here = @edge.step.map(step => floors.under(step, seconds))
  [here, @earlier.last()?.floor].filter_map(floor => floor).min() else 0
}

// The next run follows as soon as the timer lets it, or after about the pause in the timetable.
fn openings_after(flow: Flow, earlier: Alignment, slot: Slot) -> List<Opening> {
  previous = earlier.matches[earlier.matches.size - 1]
  due = previous.stop + (slot.start - previous.slot.end()) * 60
  handover = flow.step_at(previous.stop)?.end() else previous.stop
  var edges = flow.steps_between(previous.stop, due + roughness).map(step => start_at(step))
  if not edges.any(edge => edge.at == handover) { edges.push(Edge { at: handover, step: none }) }

  edges.map(edge => {
    off_by = min(edge.at - handover, (edge.at - due).abs())
    is_handover = edge.at == handover
    points = if is_handover { earlier.points } else { earlier.score() }
    Opening {
      edge,
      earlier: earlier.matches,
      points: points - F64(off_by) / F64(roughness),
      is_handover,
    }
  })
}

fn best_at_each_time(openings: [Opening]) -> List<Opening> {
  var best = openings.sorted_by(opening => (opening.edge.at, -opening.points))
  best.dedup_by(opening => opening.edge.at)
  best
}

// A run may take half or twice as long as expected, as it does after a seasonal adjustment.
fn possible_stops(flow: Flow, start: Second, expected: Expected) -> List<Edge> {
  due = start + expected.seconds
  var stops = flow.steps_between(start + expected.seconds * 2 / 5, start + expected.seconds * 5 / 2)
    .map(step => stop_at(step))
  if not stops.any(stop => (stop.at - due).abs() <= 90) { stops.push(Edge { at: due, step: none }) }
  stops
}
