// How well a stretch of the flow fits a slot's run, in points. A run earns up to 1 for its
// steadiness, so a steady one of the expected length between two sharp steps earns 2.
import ./clock { Second }
import ./flow { Flow }
import ./matching { Expected, Opening }
import ./numbers { log_ratio }
import ./steps { Step }

// For each edge. A sharp step meets the run's own level, and a blurred one has other use beside it.
pub const for_sharp_edge = 0.5
const for_blurred_edge = 0.1
pub const for_unseen_edge = -0.3

// For a length that the timer is known to keep to, and for the zone's usual draw.
const for_keeping_time = 1.0
const for_usual_draw = 0.5

// These are lost in proportion to how far the length or the draw is off. The draw's loss has a
// limit, so that a zone with a broken head is still found.
const cost_of_odd_length = 1.5
const cost_of_odd_draw = 3.0
const most_cost_of_odd_draw = 1.0

// This is lost in proportion to how much of the draw a step lacks, up to a limit.
const cost_of_shortfall = 1.5
const most_cost_of_shortfall = 2.0

// A stop that comes on time is likelier to be hidden by other use than to be wrong, so it loses
// just this part of that.
const share_of_shortfall_on_time = 0.3

// A learned zone that has come to draw like both of its neighbors earns nothing, but lets them fit.
const least_points_if_learned = -0.5

// A start with no step is reckoned from an earlier one, which a pause may have seemed to move by
// this many seconds.
const unseen_start_leeway = 30

// A start or a stop. Two valves with the same draw hand over without a step.
pub data Edge { at: Second, step: Step? }

pub fn start_at(step: Step) -> Edge { Edge { at: step.end(), step } }

pub fn stop_at(step: Step) -> Edge { Edge { at: step.at, step } }

// `loose_end` is what it loses unless another run takes over.
pub data Fit { draw: Int, steadiness: F64, points: F64, loose_end: F64 }

pub fn judge(
  flow: Flow,
  background: Int,
  opening: Opening,
  stop: Edge,
  expected: Expected,
  is_before_twin: Bool,
) -> Fit? {
  start = opening.edge
  level = try flow.level_above(background, start.at, stop.at)
  draw = level.flow - background
  seconds = stop.at - start.at

  leeway = if start.step is none { unseen_start_leeway } else { 0 }
  nearest = expected.seconds.clamp(seconds - leeway, seconds + leeway)
  var points = level.share - cost_of_odd_length * log_ratio(nearest, expected.seconds)
  points += edge_points(flow, start.step?.after, level.flow)
  points += edge_points(flow, stop.step?.before, level.flow)
  if not opening.is_handover { points -= shortfall(start.step?.size() else 0, draw) }

  // A stop with no step was put where it's due, so its timing is no evidence, and would pay for
  // cutting up one steady flow. That's no risk between twins, or if the length is known.
  is_on_time = expected.is_exact and expected.is_about(seconds)
  if is_on_time and (stop.step is not none or is_before_twin or expected.is_kept) {
    points += for_keeping_time
  }

  if expected.draw is some(usual) {
    points += for_usual_draw - min(cost_of_odd_draw * log_ratio(draw, usual), most_cost_of_odd_draw)
  }

  least_points = if expected.draw is none { 0.0 } else { least_points_if_learned }
  if points <= least_points { return none }

  share = if is_on_time { share_of_shortfall_on_time } else { 1.0 }
  loose_end = shortfall(-(stop.step?.size() else 0), draw) * share
  Fit { draw, steadiness: level.share, points, loose_end }
}

// Where no other valve takes over, the flow has to change by the whole draw.
fn shortfall(change: Int, draw: Int) -> F64 {
  (cost_of_shortfall * F64(draw - change) / F64(draw)).clamp(0.0, most_cost_of_shortfall)
}

// `inside` is the flow on the run's side of the step, or none if there's no step.
fn edge_points(flow: Flow, inside: Int?, level: Int) -> F64 {
  beside_step = inside else return for_unseen_edge
  if flow.tolerance.agree(beside_step, level) { for_sharp_edge } else { for_blurred_edge }
}
