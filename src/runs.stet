// Recognizes each zone's runs in the flow.
import time
import ./clock { Minute, Second }
import ./draws
import ./extra_runs
import ./flow { Flow }
import ./habits { Habits }
import ./matching { Expected, Match, roughness }
import ./pauses
import ./steps { Pulse }
import ./timer
import ./timetable { Round, Slot, Timetable, Zone }
import ./waterings { Watering }

// `lateness` is in seconds, against the timetable. It's none for a run that isn't on it.
pub data Run { zone: Zone, start: Second, stop: Second, draw: Size, lateness: Int? }

// Runs in order of time, which don't overlap. They're looked up by binary search, so one that was
// out of place would lose its water.
pub type Runs = List<Run>
  where every i, run in it {
    run.start < run.stop and (i == 0 or it[i - 1].stop <= run.start)
  }

// `timer_lateness` is in seconds, for each round that has a run, in order of time.
pub data Found { runs: Runs, waterings: List<Watering>, timer_lateness: List<Int> }

pub fn find(metered: Flow, plan: Timetable) -> Found {
  rounds = plan.rounds(dates_near(metered))

  // Until the timer's own pause is known, any short dip in the flow may be one.
  lenient = metered.with_pause(steps.longest_pause)
  var errors = timer.clock_errors(lenient, rounds, slot => matching.as_planned(slot))
  planned = metered_slots(lenient, rounds, errors)
  guessed = match_rounds(lenient, rounds, errors, slot => matching.as_planned(slot))
  flow = metered.with_pause(pauses.longest(lenient, planned, guessed))

  // The first look goes by the timetable, and the second by each zone's first runs. Each later one
  // goes by what the one before it taught of the runs around that time.
  var found = match_rounds(flow, rounds, errors, slot => matching.as_planned(slot))
  var learned = habits.learn(flow, planned, found)

  // By the timetable alone, a change in the yard can pass for a change of the clock.
  if errors.any(error => (error - errors[0]).abs() > roughness) {
    errors = timer.clock_errors(flow, rounds, slot => learned.expected_at_first(slot))
  }

  kept = kept_lengths(rounds, found, learned)
  found = match_rounds(flow, rounds, errors, slot => {
    learned.expected_at_first(slot).keeping(kept.get(slot))
  })

  learned = habits.learn(flow, planned, found)
  for _ in 0..2 {
    again =
      match_rounds(flow, rounds, errors, slot => { learned.expected(slot).keeping(kept.get(slot)) })

    if again == found { break }
    found = again
    learned = habits.learn(flow, planned, found)
  }

  timed = found.flat_map(matches => {
    draws.measure(flow, learned, learned.accepted(flow, matches)).map(each_run => Run {
      zone: each_run.slot.zone,
      start: each_run.start,
      stop: each_run.stop,
      draw: each_run.draw,
      lateness: each_run.lateness(),
    })
  })

  all = with_extra_runs(flow, learned, timed)
  Found {
    runs: all,
    waterings: waterings.place(flow, learned, rounds, errors, all),
    timer_lateness: waterings.lateness(flow, learned, rounds, all),
  }
}

// The length of each slot in the rounds whose zones all ran for as long as they did at first. The
// timer wasn't changed for those, whatever they drew.
fn kept_lengths(rounds: [Round], found: [List<Match>], learned: Habits) -> Map<Slot, Int> {
  var lengths = Map<Slot, Int>()
  for matches in found {
    for each_run in matches {
      seconds = learned.expected_at_first(each_run.slot).seconds
      if (each_run.seconds() - seconds).abs() <= 60 { lengths[each_run.slot] = seconds }
    }
  }

  whole = rounds.filter(round => round.slots.all(slot => lengths.has(slot)))
  Map.of(whole.flat_map(round => round.slots), slot => (slot, lengths[slot]))
}

fn with_extra_runs(flow: Flow, learned: Habits, timed: [Run]) -> List<Run> {
  var all = List<Run>()
  for index in 0..=timed.size {
    from = timed.get(index - 1)?.stop else Int.min_value()
    to = timed.get(index)?.start else Int.max_value()
    for extra in extra_runs.find(flow, learned, from, to) {
      Pulse { start, stop, draw } = extra.pulse
      all.push(Run { zone: extra.zone, start, stop, draw, lateness: none })
    }

    if timed.get(index) is some(run) { all.push(run) }
  }

  all
}

// Each date that has readings and the dates beside it, since a wrong clock can cross midnight.
fn dates_near(flow: Flow) -> List<time.Date> {
  var dates = Set<time.Date>()
  for day in flow.readings.chunks_by(reading => clock.day(reading.minute)) {
    date = clock.date(day[0].minute)
    dates.extend([-1, 0, 1].filter_map(days => date.plus_days(days)))
  }

  dates.keys().sorted()
}

fn metered_slots(flow: Flow, rounds: [Round], errors: [Int]) -> List<Slot> {
  var slots = List<Slot>()
  for index, round in rounds {
    late = errors[index]
    slots.append(round.slots.filter(slot => {
      not flow.during(slot.start * 60 + late, slot.end() * 60 + late).is_empty()
    }))
  }

  slots
}

// The matches of each round that's found near where the timer's clock puts it.
fn match_rounds(
  flow: Flow,
  rounds: [Round],
  errors: [Int],
  expect_of: fn(Slot) -> Expected,
) -> List<List<Match>> {
  reach = roughness * 3 / 2
  var found = List<List<Match>>(), busy_until = Int.min_value()
  for index, round in rounds {
    error = errors[index]
    alignments = matching.align(
      flow,
      round,
      round.slots.map(expect_of),
      error - reach,
      error + reach,
    ).filter(alignment => alignment.matches[0].start >= busy_until)
    best = alignments.max_by(alignment => {
      is_in_place = alignment.lateness() < error - reach
      lateness = if is_in_place { alignment.lateness_in_place(round) } else { alignment.lateness() }
      alignment.score() - F64((lateness - error).abs()) / F64(2 * reach)
    }) else continue

    busy_until = best.stop()
    found.push(best.matches)
  }

  found
}

pub fn Run.pulse(self) -> Pulse { Pulse { start: @start, stop: @stop, draw: @draw } }

// How many seconds of this minute the valve was open for.
pub spec fn Run.seconds_in(self, minute: Int) -> Int {
  max(min(@stop, minute * 60 + 60) - max(@start, minute * 60), 0)
}

// The runs that have a part of this minute.
pub fn during(all: Runs, minute: Minute) -> [Run] {
  claim result == all.filter(run => run.seconds_in(minute) > 0)

  proof in_order(all)
  (begin, end) = (minute * 60, minute * 60 + 60)
  from = all.partition_point(run => run.stop <= begin)
  later = all[from..]
  count = later.partition_point(run => run.start < end)
  proof only_these(all, from, from + count, minute)
  later[..count]
}

proof fn only_these(all: [Run], from: Int, to: Int, minute: Int) {
  require 0 <= from <= to <= all.size
  require every i, run in all { (run.seconds_in(minute) > 0) == (from <= i < to) }
  claim all.filter(run => run.seconds_in(minute) > 0) == all[from..to]

  prove all == all[..from] + all[from..to] + all[to..]
  prove all[from..to].filter(run => run.seconds_in(minute) > 0) == all[from..to]
}

proof fn in_order(all: Runs) {
  claim every later in 0..all.size {
    every earlier in 0..later { all[earlier].stop <= all[later].start }
  }
}

// The runs, in groups that followed each other closely.
pub fn in_rounds(all: [Run]) -> List<List<Run>> {
  var groups = List<List<Run>>()
  for index, run in all {
    if index == 0 or run.start - all[index - 1].stop > timetable.longest_pause_in_round * 60 {
      groups.push([])
    }

    groups[groups.size - 1].push(run)
  }

  groups
}
