// Recognizes each zone's runs in the flow.
import time
import ./clock { Second }
import ./extra_runs
import ./flow { Flow }
import ./habits { Habits }
import ./matching { Expected, Match, roughness }
import ./steps { Pulse, Tolerance }
import ./timer
import ./timetable { Round, Slot, Timetable, Zone }

// `lateness` is in seconds, against the timetable. It's none for a run that isn't on it.
pub data Run { zone: Zone, start: Second, stop: Second, draw: Size, lateness: Int? }

// The runs are in order of time, and don't overlap.
pub fn find(flow: Flow, plan: Timetable) -> List<Run> {
  rounds = plan.rounds(dates_near(flow))
  errors = timer.clock_errors(flow, rounds)
  planned = metered_slots(flow, rounds, errors)

  // The first look goes by the timetable, and each later one by what the one before it taught.
  var found = match_rounds(flow, rounds, errors, slot => matching.as_planned(slot))
  var learned = habits.learn(flow, planned, found)
  for _ in 0..2 {
    found = match_rounds(flow, rounds, errors, slot => learned.expected(slot))
    learned = habits.learn(flow, planned, found)
  }

  timed = found.flat_map(matches => measure(flow, learned, learned.accepted(flow, matches)))
  with_extra_runs(flow, learned, timed)
}

fn with_extra_runs(flow: Flow, learned: Habits, timed: [Run]) -> List<Run> {
  var all = List<Run>()
  for index in 0..=timed.size {
    from = timed.get(index - 1)?.stop else Int.min_value()
    to = timed.get(index)?.start else Int.max_value()
    for extra in extra_runs.find(flow, learned, from, to) {
      Pulse { start, stop, draw } = extra.pulse
      all.push(Run { zone: extra.zone, start, stop, draw, lateness: none })
    }

    if timed.get(index) is some(run) { all.push(run) }
  }

  all
}

// Each date that has readings and the dates beside it, since a wrong clock can cross midnight.
fn dates_near(flow: Flow) -> List<time.Date> {
  var dates = Set<time.Date>()
  for day in flow.readings.chunks_by(reading => clock.day(reading.minute)) {
    date = clock.date(day[0].minute)
    dates.extend([-1, 0, 1].filter_map(days => date.plus_days(days)))
  }

  dates.keys().sorted()
}

fn metered_slots(flow: Flow, rounds: [Round], errors: [Int]) -> List<Slot> {
  var slots = List<Slot>()
  for index, round in rounds {
    late = errors[index]
    slots.append(round.slots.filter(slot => {
      not flow.during(slot.start * 60 + late, slot.end() * 60 + late).is_empty()
    }))
  }

  slots
}

// The matches of each round that's found near where the timer's clock puts it.
fn match_rounds(
  flow: Flow,
  rounds: [Round],
  errors: [Int],
  expect_of: fn(Slot) -> Expected,
) -> List<List<Match>> {
  reach = roughness * 3 / 2
  var found = List<List<Match>>(), busy_until = Int.min_value()
  for index, round in rounds {
    error = errors[index]
    alignments = matching.align(
      flow,
      round,
      round.slots.map(expect_of),
      error - reach,
      error + reach,
    ).filter(alignment => alignment.matches[0].start >= busy_until)
    best = alignments.max_by(alignment => {
      alignment.score() - F64((alignment.lateness() - error).abs()) / F64(2 * reach)
    }) else continue

    busy_until = best.stop()
    found.push(best.matches)
  }

  found
}

// A shower that overlaps a short run mustn't look like a broken head. So the steps that aren't the
// timer's are paired with each other and taken off the flow. That can take off too much or too
// little when one of them hides in a step of the timer's, so the flow at each end of the run is
// read too. A broken head shows in all of these measures, and the least surprising one is kept.
fn measure(flow: Flow, learned: Habits, matches: [Match]) -> List<Run> {
  (some(first), some(last)) = (matches.first(), matches.last()) else return []
  other_steps = flow.steps_around(first.start, last.stop).filter(step => {
    not matches.any(found => step.at == found.start or step.at == found.stop)
  })

  other_uses = steps.pair(other_steps, flow.tolerance)
  background = flow.background(first.start, last.stop)

  matches.map(found => {
    alone = flow.during(found.start, found.stop).map(reading => {
      reading.amount - other_uses.sum(pulse => pulse.amount_in(reading.minute))
    })

    levels = [
      flow.held_level(alone)?.flow,
      flow.steps_between(found.start, found.start).first()?.after,
      flow.steps_between(found.stop, found.stop).first()?.before,
    ]
    draws = levels.filter_map(level => level.map(amount => amount - background))
    usual = learned.draw(found.slot.zone, found.start) else panic("an accepted zone has a habit")
    Run {
      zone: found.slot.zone,
      start: found.start,
      stop: found.stop,
      draw: least_surprising(found.draw, draws, usual, flow.tolerance),
      lateness: found.lateness(),
    }
  })
}

// A measure that only differs by the meter's wobble is no reason to give up the first one.
fn least_surprising(first: Int, others: [Int], usual: Int, tolerance: Tolerance) -> Int {
  others
      .filter(
        draw => draw > 0 and (draw - usual).abs() < (first - usual).abs() - tolerance.at(usual)
      )
      .min_by(draw => (draw - usual).abs())
    else first
}

pub fn Run.pulse(self) -> Pulse { Pulse { start: @start, stop: @stop, draw: @draw } }

// The runs, in groups that followed each other closely.
pub fn in_rounds(all: [Run]) -> List<List<Run>> {
  var groups = List<List<Run>>()
  for index, run in all {
    if index == 0 or run.start - all[index - 1].stop > timetable.longest_pause_in_round * 60 {
      groups.push([])
    }

    groups[groups.size - 1].push(run)
  }

  groups
}
