// When each of the timetable's rounds really took place. That goes by the runs that were found in
// it, and leaves room for those that weren't, since a gap in the readings may have hidden them.
import ./backgrounds
import ./clock { Minute, Second }
import ./first_zones { Lateness, Start }
import ./flow { Flow }
import ./habits { Habits }
import ./matching { longest_handover, roughness }
import ./meter { Unit }
import ./numbers { is_near }
import ./runs { Run }
import ./timer { clockwork }
import ./timetable { Round, Slot, Zone }

// A round that lists these zones, and took the minutes in `from..to` by the meter's clock. A zone
// that may have run in it unseen is left out.
pub data Watering { zones: List<Zone>, from: Minute, to: Minute }

data Turn { slot: Slot, run: Run }

// `lateness` is that of the round's start, and `opener` is the timetable's line that it begins
// with. One that's `in_doubt` has just one run, far from the usual time.
data Placement { watering: Watering, opener: Size, lateness: Int, in_doubt: Bool }

// `errors` has the clock's rough error for each round. A round with no run is left out.
pub fn place(
  flow: Flow,
  learned: Habits,
  rounds: [Round],
  errors: [Int],
  all: [Run],
) -> List<Watering> {
  timed = timed_turns(rounds, all)
  extras = all.filter(run => run.lateness is none)
  var seen = List<Placement>(), usual_lateness = Map<Size, Int>()
  for index, round in rounds {
    var turns = timed[index]
    (opener, due) = (round.slots[0].entry, round.start() * 60)

    // Only a round with all its runs is sure to show the timer's clock.
    if turns.size == round.slots.size { usual_lateness[opener] = turns[0].run.start - due }
    if turns.is_empty() { turns = untimed_turns(round, errors[index], extras) }
    if turns.is_empty() { continue }
    seen.push(placement(flow, learned, round, turns, usual_lateness.get(opener)))
  }

  // A zone that's started by hand on a rain day can pass for a change of the clock, but it isn't
  // started like clockwork three times.
  var placed = List<Watering>()
  for _, repeats in seen.group_by(one => one.opener) {
    for index, one in repeats {
      around = repeats[max(index - 2, 0)..min(index + 3, repeats.size)]
      keeps_time = around.count(other => is_near(one.lateness, other.lateness, clockwork)) >= 3
      if keeps_time or not one.in_doubt { placed.push(one.watering) }
    }
  }

  placed
}

// The runs that were matched to each round's slots.
fn timed_turns(rounds: [Round], all: [Run]) -> List<List<Turn>> {
  by_due = Map.of_pairs(all.filter_map(run => (run.start - (try run.lateness), run)))
  rounds.map(round => {
    round.slots.filter_map(slot => Turn { slot, run: try by_due.get(slot.start * 60) })
  })
}

// How many seconds late the timer began each round that has a run.
pub fn lateness(flow: Flow, learned: Habits, rounds: [Round], all: [Run]) -> List<Int> {
  var found = List<Int>(), latest = Map<Size, Start>()
  for index, turns in timed_turns(rounds, all) {
    (round, first) = (rounds[index], turns.first() else continue)
    opener = round.slots[0].entry
    before = latest.get(opener) else Start { lateness: found.last() else 0, fate: :given_time }
    start = lateness_by(flow, learned, round, first).start_after(before)
    found.push(start.lateness)
    latest[opener] = start
  }

  found
}

// A round's runs may be too far from their time to pass for the timetable's, and still be found.
fn untimed_turns(round: Round, error: Int, extras: [Run]) -> List<Turn> {
  extras
    .filter(run => round.start() * 60 + error < run.stop and run.start < round.end() * 60 + error)
    .filter_map(run => Turn {
      slot: try round.slots.first_where(slot => slot.zone == run.zone),
      run,
    })
}

// `usual` is how late the round would start by the timer's clock as it was last known.
fn placement(flow: Flow, learned: Habits, round: Round, turns: [Turn], usual: Int?) -> Placement {
  first = turns[0]
  late = lateness_by(flow, learned, round, first)
  reckoned = late.if_given_time
  lateness = if first.slot == round.slots[0] {
    reckoned
  } else if first_zones.were_turned_off(flow, first.run, late, usual) {
    late.if_turned_off
  } else if usual is some(known) and is_near(reckoned, known, roughness) {
    min(reckoned, known)
  } else {
    reckoned
  }

  start = round.start() * 60 + lateness
  stop = max(stop_of(flow, learned, round, turns[turns.size - 1]), round.end() * 60 + lateness)

  // What a gap leaves of a round can pass for other zones at another time. Then it borders the gap.
  margin = if is_near(reckoned, usual, clockwork) { 0 } else { longest_handover }
  zones = round.slots.map(slot => slot.zone).filter(zone => {
    turns.any(turn => turn.slot.zone == zone) or is_plain_to_see(flow, learned, zone, first.run)
  })

  Placement {
    watering: Watering {
      zones,
      from: (start - margin).floor_div(60),
      to: (stop + margin).ceil_div(60),
    },
    opener: round.slots[0].entry,
    lateness,
    in_doubt: turns.size == 1
      and not [lateness, late.if_turned_off].any(either => is_near(either, usual, roughness)),
  }
}

// The smallest zone that large ticks can show uses this many of them in a run.
const least_ticks_in_run = 10

// It also draws a quarter of a gallon a minute, less the thousandth that rounding down can take.
fn least_followed_draw(unit: Unit) -> Int { unit.per_gallon / 4 - 1 }

// A zone that the meter can barely follow is missed now and then, so it mustn't be called stopped.
// A background beside this run can hide one that's a little larger.
fn is_plain_to_see(flow: Flow, learned: Habits, zone: Zone, beside: Run) -> Bool {
  (some(draw), some(seconds)) =
    (learned.draw(zone, beside.start), learned.seconds(zone, beside.start)) else return true
  tick = flow.tolerance.large_tick() else return true
  if draw * 2 >= tick * 3 { return true }
  draw >= least_followed_draw(flow.unit)
    and draw * seconds >= least_ticks_in_run * tick * 60
    and backgrounds.in_hour_before(flow, beside.start) == 0
}

fn lateness_by(flow: Flow, learned: Habits, round: Round, first: Turn) -> Lateness {
  earlier = round.slots.filter(slot => slot.start < first.slot.start)
  Lateness.of(round, first.slot, first.run.start, overrun(flow, learned, earlier))
}

fn stop_of(flow: Flow, learned: Habits, round: Round, last: Turn) -> Second {
  later = round.slots.filter(slot => slot.start > last.slot.start)
  last.run.stop + (round.end() - last.slot.end()) * 60 + overrun(flow, learned, later)
}

// How many more seconds these slots usually take than the timetable gives them.
fn overrun(flow: Flow, learned: Habits, slots: [Slot]) -> Int {
  slots.sum(slot => learned.expected(slot).seconds + flow.timer_pause - slot.minutes * 60)
}
