// Works out how long the timer waits between valves. On one day, a pause looks just like a shower
// that starts a minute into a run. But the timer makes the same pause every time.
import ./flow { Flow }
import ./habits { Habits }
import ./likeness
import ./matching { Match }
import ./numbers { median }
import ./steps { Step }
import ./timetable { Slot }

// The pause before a line of the timetable took from `least` to `most` seconds.
data Handover { entry: Size, least: Int, most: Int }

// The longest pause that the timer may be making, in seconds. The rounds were matched in a flow
// that allows for any pause, and `planned` are all the slots for which there are readings.
pub fn longest(flow: Flow, planned: [Slot], rounds: [List<Match>]) -> Int {
  learned = habits.learn(flow, planned, rounds)
  brief = planned.filter(slot => slot.minutes * 60 <= steps.longest_pause)
  var all = List<Handover>()
  for round in rounds {
    // A zone that runs no longer than a pause makes the same dip, so it has to be accounted for.
    if brief.any(slot => has_lost(flow, round, slot)) { continue }
    for turn in 1..round.size {
      if handover(flow, learned, round, turn) is some(seen) { all.push(seen) }
    }
  }

  // It's no longer than the tightest handover allows, unless another plainly shows more.
  var shown = 0, limits = List<Int>()
  for _, repeats in all.group_by(seen => seen.entry) {
    least = repeats.map(seen => seen.least)
    lately = usual(least.last_items(5))  // The pause may be a new setting.
    shown = max(shown, max(usual(least), lately))
    limits.push(usual(repeats.map(seen => seen.most)))
  }

  min(max(shown, limits.min() else 0), steps.longest_pause)
}

fn usual(seconds: [Int]) -> Int { median(seconds) else panic("a group has a handover") }

// Whether the slot is in the round, and has no run with a step at each end.
fn has_lost(flow: Flow, round: [Match], slot: Slot) -> Bool {
  if not (round[0].slot.start <= slot.start <= round[round.size - 1].slot.start) { return false }
  run = round.first_where(found => found.slot == slot) else return true
  flow.step_ending_at(run.start) is none or flow.step_at(run.stop) is none
}

fn handover(flow: Flow, learned: Habits, round: [Match], turn: Size) -> Handover? {
  (first, next) = (round[turn - 1], round[turn])
  pause = next.start - first.stop
  if pause > matching.longest_handover { return none }

  // The dip beside a heavy run is the one that's in doubt, so it's no evidence. A zone's first
  // runs aren't heavy, though it may be given a lighter zone's water once it's turned off.
  for run in [first, next] {
    at_first = try learned.expected_at_first(run.slot).draw
    light = max(at_first, try learned.light_draw(run.slot.zone))
    if likeness.is_heavy(run.draw, light) { return none }
  }

  if pause == 0 and is_seamless(round) {
    return Handover { entry: next.slot.entry, least: 0, most: 0 }
  }

  (least, most) = Step { at: first.stop, before: first.draw, after: next.draw, pause }.pause_range()
  wobble = 60 * flow.tolerance.at(next.draw) / next.draw  // This much more would go unseen.

  // A background that isn't there all day makes the dip look shallower, and so the pause shorter.
  filled_in = most * next.floor / min(first.draw, next.draw)
  Handover { entry: next.slot.entry, least, most: most + wobble + filled_in }
}

// A short pause needn't make a dip. But a timer counts in minutes, so it still shows as odd seconds
// in the round or in a run. If those round off, a run seems to take a minute more than was planned.
fn is_seamless(round: [Match]) -> Bool {
  lengths = round.map(run => run.seconds()) + [round[round.size - 1].stop - round[0].start]
  overruns = round.map(run => (run.seconds() + 30) / 60 - run.slot.minutes)
  lengths.all(seconds => min(seconds % 60, 60 - seconds % 60) <= 4)
    and not (overruns.has(1) and overruns.all(minutes => minutes.abs() <= 1))
}
