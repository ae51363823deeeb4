// Measures what a zone drew on a run, apart from whatever else was on. A shower that overlaps a
// short run mustn't look like a broken head.
import ./backgrounds { Background }
import ./floors
import ./flow { Flow }
import ./habits { Habits }
import ./likeness { is_heavy, is_light }
import ./matching { Match }
import ./numbers { median }
import ./steps { Pulse, Step }

// Returns a round's accepted matches, each with its draw measured again.
pub fn measure(flow: Flow, learned: Habits, matches: [Match]) -> List<Match> {
  (some(first), some(last)) = (matches.first(), matches.last()) else return []
  other_steps = flow.steps_around(first.start, last.stop).filter(step => {
    not matches.any(found => step.end() == found.start or step.at == found.stop)
  })

  around = Background.around(flow, first.start, last.stop)
  beforehand = backgrounds.in_hour_before(flow, first.start)

  matches.map(found => {
    background = around.under_run(found.floor)

    // The floor's own start and stop would pair up too, and it would be taken off twice.
    on_top = other_steps.filter(step => {
      not floors.is_above(found.floor, min(step.before, step.after), flow.tolerance)
    })

    other_uses = steps.pair(on_top, flow.tolerance)
    light = learned.light_draw(found.slot.zone) else panic("an accepted zone has a habit")
    usual = learned.draw(found.slot.zone, found.start) else panic("an accepted zone has a habit")
    draw = over_ending_background(flow, learned, found, background, beforehand)
      else glimpsed_alone(flow, found, background, light)
      else glimpsed_beside(flow, found, matches, background, light)
      else under_lasting_use(flow, found, matches, background, light)
      else least_surprising(flow, found, background, other_uses, usual)
    Match { ..found, draw }
  })
}

// The flow from `beforehand` may end during the watering, or under a shower just after it. Then it
// isn't known which runs it was under, but those are heavier than the zone's first by just as much.
fn over_ending_background(
  flow: Flow,
  learned: Habits,
  found: Match,
  background: Int,
  beforehand: Int,
) -> Int? {
  if not floors.is_above(beforehand, background, flow.tolerance) { return none }
  at_first = try learned.expected_at_first(found.slot).draw
  level = try flow.level_during(found.start, found.stop)
  draw = level.flow - beforehand
  if is_heavy(level.flow - background, at_first) and is_light(draw, at_first) { draw } else { none }
}

// A broken head leaks for the whole run. So if a heavy run shows the zone's light draw for even a
// minute, the rest was other use. A minute beside a pause doesn't count, since it's only a part.
fn glimpsed_alone(flow: Flow, found: Match, background: Int, light: Int) -> Int? {
  if not is_heavy(found.draw, light) { return none }
  amounts = flow.amounts_during(found.start, found.stop).map(amount => amount - background)
  var glimpses = List<Int>()
  for at, amount in amounts {
    is_beside_pause = amounts[max(at - 1, 0)..].first_items(3)
      .any(near => near * 2 < found.draw and near * 10 < light * 9)
    if is_light(amount, light) and not is_beside_pause { glimpses.push(amount) }
  }

  median(glimpses)
}

// If a shower starts or stops just inside a run, that step can be taken for the run's edge. Then
// the light draw shows just outside it, and is no other zone's.
fn glimpsed_beside(flow: Flow, found: Match, round: [Match], background: Int, light: Int) -> Int? {
  if not is_heavy(found.draw, light) { return none }
  outside = [flow.step_ending_at(found.start)?.before, flow.step_at(found.stop)?.after]
  outside.filter_map(level => level.map(amount => amount - background)).first_where(draw => {
    is_light(draw, light) and not round.any(other => flow.tolerance.agree(other.draw, draw))
  })
}

// A pause can hide one end of a shower, and the minute that would have been a glimpse. If the
// shower outlasts the run, it shows at the other end, on top of the next zone or by itself.
fn under_lasting_use(
  flow: Flow,
  found: Match,
  round: [Match],
  background: Int,
  light: Int,
) -> Int? {
  if flow.timer_pause == 0 or not is_heavy(found.draw, light) { return none }
  var ends = List<(Step, Match?)>()
  if flow.step_ending_at(found.start) is some(step) {
    outward = Step { ..step, before: step.after, after: step.before }
    ends.push((outward, round.first_where(other => other.stop == step.at)))
  }

  if flow.step_at(found.stop) is some(step) {
    ends.push((step, round.first_where(other => other.start == step.end())))
  }

  for (outward, neighbor) in ends {
    // What's beyond a pause is a valve, even if it isn't a known zone's.
    if neighbor is none and outward.pause > 0 { continue }
    other_use = outward.after - background - (neighbor?.draw else 0)
    draw = outward.before - background - other_use
    if other_use > flow.tolerance.at(outward.after) and is_light(draw, light) { return draw }
  }

  none
}

// Taking the other uses off the flow can take too much or too little, when one of their steps hides
// in one of the timer's. So the flow at each end of the run is read too. A broken head shows in all
// of these measures, and the one that's nearest to the usual draw is kept.
fn least_surprising(
  flow: Flow,
  found: Match,
  background: Int,
  other_uses: [Pulse],
  usual: Int,
) -> Int {
  alone = flow.during(found.start, found.stop).map(reading => {
    reading.amount - other_uses.sum(pulse => pulse.amount_in(reading.minute))
  })

  levels = [
    flow.held_level(alone)?.flow,
    flow.step_ending_at(found.start)?.after,
    flow.step_at(found.stop)?.before,
  ]
  draws = levels.filter_map(level => level.map(amount => amount - background))

  // A measure that only differs by the meter's wobble is no reason to give up the first one.
  to_beat = (found.draw - usual).abs() - flow.tolerance.at(usual)
  better = draws.filter(draw => draw > 0 and (draw - usual).abs() < to_beat)
  better.min_by(draw => (draw - usual).abs()) else found.draw
}
