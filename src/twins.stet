// Twins are neighbors in a round that have the same draw, so one hands over to the other without a
// step. Only their lengths can part them.
import ./fits
import ./flow { Flow }
import ./matching { Expected, Opening }
import ./timetable { Round }

// A pause of up to this many seconds may make no step between valves with the same draw.
const longest_unseen_pause = 15

// Whether a slot is the twin of the one before it, and of the one after it.
pub data Twins { has_earlier: Bool, has_next: Bool }

pub fn Twins.of(flow: Flow, expected: [Expected], turn: Size) -> Twins {
  Twins {
    has_earlier: turn > 0 and are_twins(flow, expected[turn - 1], expected[turn]),
    has_next: expected.get(turn + 1) is some(next) and are_twins(flow, expected[turn], next),
  }
}

fn are_twins(flow: Flow, first: Expected, next: Expected) -> Bool {
  (some(before), some(after)) = (first.light_draw, next.light_draw) else return false
  flow.timer_pause <= longest_unseen_pause and flow.tolerance.agree(before, after)
}

// Whether the slot before this one hands over to it without a step, after runs whose lengths are
// all allowed.
pub fn hands_over(opening: Opening, round: Round, expected: [Expected], turn: Size) -> Bool {
  opening.edge.step is none
    and opening.earlier.last()?.slot == round.slots[turn - 1]
    and opening.earlier.all(found => {
      index = round.slots.find(found.slot) else panic("a match is of one of its round's slots")
      expected[index].allows(found.seconds())
    })
}

// Between twins there's no step to find, so this gives back what the two edges lose for having
// none. Otherwise the step of any shower nearby would win. It mustn't pay for cutting one zone's
// run in two, as when a broken head makes its twin draw like another.
pub fn refund(expected: Expected, seconds: Int) -> F64 {
  if expected.allows(seconds) { 2.0 * (fits.for_sharp_edge - fits.for_unseen_edge) } else { 0.0 }
}
