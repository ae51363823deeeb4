// Works out how far off the timer's clock is. It may be off by hours, drift, or be set again.
import ./floors { Floors }
import ./flow { Flow }
import ./matching { Alignment, Expected, roughness }
import ./timetable { Round, Slot }

// Enough for a clock that has a.m. and p.m. swapped, and is also a little wrong.
const most_error = 13 * 3600

// A timer starts within this many seconds of the same time each day.
pub const clockwork = 90

// The errors that are tried are this far apart. Matching takes up the rest.
const spacing = 5 * 60
const error_count = 2 * most_error / spacing + 1

// In the points of an Alignment. One chance likeness to a run can't pay for a reset.
const cost_of_drift = 0.3
const cost_of_reset = 3.0

// Runs that could be indoor use count for this much of their points.
const weight_if_indoors = 0.4

fn error_at(index: Int) -> Int { index * spacing - most_error }

// How many seconds late the timer is for each round, roughly. This is the series of errors that
// explains the most runs with the fewest changes, which the Viterbi algorithm finds.
pub fn clock_errors(
  flow: Flow,
  floors: Floors,
  rounds: [Round],
  expect_of: fn(Slot) -> Expected,
) -> List<Int> {
  // Where nothing else decides, the clock is taken to be right.
  var totals = List.filled_by(error_count, index => -F64(error_at(index).abs()) / F64(most_error))
  var came_from = List<List<Int>>()
  for turn, round in rounds {
    alignments =
      matching.align(flow, floors, round, round.slots.map(expect_of), -most_error, most_error)

    // However the clock is set, a round can't begin before the last one is over. If it could, a
    // round that the timer skipped would take the water of the one beside it.
    idle = round.start() - (rounds.get(turn - 1)?.end() else round.start())
    leaders = best_so_far(totals)
    moves = List.filled_by(error_count, index => {
      latest_before = min(index + idle * 60 / spacing, error_count - 1)
      best_move(totals, leaders[latest_before], index)
    })

    totals = List.filled_by(error_count, index => {
      moves[index].total + evidence(flow, round, alignments, error_at(index))
    })

    came_from.push(moves.map(move => move.from))
  }

  var errors = List<Int>(), index = best_so_far(totals)[error_count - 1]
  for origins in reverse came_from {
    errors.push(error_at(index))
    index = origins[index]
  }

  errors.reversed()
}

// For each position, where the highest total is up to there.
fn best_so_far(totals: [F64]) -> List<Int> {
  var leaders = List<Int>(), leader = 0
  for index, total in totals {
    if total > totals[leader] { leader = index }
    leaders.push(leader)
  }

  leaders
}

data Move { from: Int, total: F64 }

fn best_move(totals: [F64], leader: Int, to: Int) -> Move {
  var best = Move { from: to, total: totals[to] }
  for (from, cost) in [(to - 1, cost_of_drift), (to + 1, cost_of_drift), (leader, cost_of_reset)] {
    if totals.get(from) is some(total) and total - cost > best.total {
      best = Move { from, total: total - cost }
    }
  }

  best
}

fn evidence(flow: Flow, round: Round, alignments: [Alignment], error: Int) -> F64 {
  var best = 0.0
  for alignment in alignments {
    off_by = alignment.lateness(round).distance_from(error)
    nearness = 1.0 - F64(off_by) / F64(2 * roughness)
    if nearness <= 0.0 { continue }
    pulses = alignment.matches.map(found => found.pulse())
    weight = if matching.could_be_indoors(pulses, flow.unit) { weight_if_indoors } else { 1.0 }
    best = max(best, alignment.score() * nearness * weight)
  }

  best
}
