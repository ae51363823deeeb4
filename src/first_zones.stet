// A round's first zones may not run. If their valves are dead, the timer still gives them their
// time. If they're turned off it skips them, and the next zone starts in their place, which looks
// just like a clock that's early. Each stage of the run finder asks here which of those it was.
import ./clock { Second }
import ./flow { Flow }
import ./likeness
import ./matching { Expected, Match }
import ./numbers { is_near }
import ./runs { Run }
import ./timer
import ./timetable { Round, Slot }

// What the timer did with the zones before a run.
pub type Fate = given_time | turned_off

// How many seconds late the timer began a round, for each fate of the zones before its first run.
pub data Lateness { if_given_time: Int, if_turned_off: Int }

// `first` is that run's slot. The zones before it usually take `overrun` seconds more than planned.
pub fn Lateness.of(round: Round, first: Slot, start: Second, overrun: Int = 0) -> Lateness {
  Lateness {
    if_given_time: start - first.start * 60 - overrun,
    if_turned_off: start - round.start() * 60,
  }
}

pub fn Lateness.given(self, fate: Fate) -> Int {
  match fate {
    :given_time => @if_given_time
    :turned_off => @if_turned_off
  }
}

// In a round's points. Zones that are turned off are a little less likely than one that ran.
pub const cost_of_turning_off = 0.3

// Matching looks for a run in the place of the zones before it only if it could be told from each
// of theirs.
pub fn may_be_replaced(earlier: [Expected], next: Expected) -> Bool {
  if earlier.is_empty() { return false }
  draw = next.draw else return true
  earlier.all(other => other.draw is not some(theirs) or likeness.are_distinct(theirs, draw))
}

// It takes them to be turned off if a round's first match is too early for its own slot.
pub fn fate_before(first: Slot, start: Second, least_late: Int) -> Fate {
  if start < first.start * 60 + least_late { :turned_off } else { :given_time }
}

// Such a match is far from its own time, and may be a bath. So it's believed only with the zones
// that should follow it, if there are any.
pub fn needs_company(found: Match) -> Bool {
  found.earlier_zones == :turned_off and not found.is_last_slot
}

// The search for the clock's error allows either fate, since time that's gained by skipping zones
// is no error.
pub fn Lateness.distance_from(self, error: Int) -> Int {
  min((@if_given_time - error).abs(), (@if_turned_off - error).abs())
}

// A watering is placed as if they were turned off when a later zone has its `usual` lateness, and
// no valve handed over to that one. Otherwise they may have run for longer than usual.
pub fn were_turned_off(flow: Flow, first: Run, late: Lateness, usual: Int?) -> Bool {
  is_near(late.if_turned_off, usual, timer.clockwork)
    and flow.step_ending_at(first.start) is some(step)
    and flow.tolerance.agree(step.size(), first.draw)
}

// How late a round is taken to have begun, and the fate that this goes by.
pub data Start { lateness: Int, fate: Fate }

// The timer's start is taken not to have moved if it's within this many seconds.
const same_start = 5 * 60

// The findings go by the fate that leaves the clock as it was, or else by the one they last did.
pub fn Lateness.start_after(self, before: Start) -> Start {
  fate = Fate.all
      .filter(one => is_near(@given(one), before.lateness, same_start))
      .min_by(one => (@given(one) - before.lateness).abs())
    else before.fate
  Start { lateness: @given(fate), fate }
}
