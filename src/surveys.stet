// Looks for all of the timetable's rounds in the flow, several times over. The first look goes by
// the timetable, and the second by each zone's first runs. Each later one goes by what the one
// before it taught of the runs around that time.
import time
import ./clock
import ./floors { Floors }
import ./flow { Flow }
import ./habits { Habits }
import ./matching { Expected, Match, roughness }
import ./pauses
import ./steps
import ./timer
import ./timetable { Round, Slot, Timetable }

// Where to look.
pub data Survey {
  flow: Flow,  // its steps allow for the timer's pause
  floors: Floors,
  rounds: List<Round>,
  errors: List<Int>,    // how many seconds late the timer's clock is for each round, roughly
  planned: List<Slot>,  // the slots for which there are readings
}

// The matches of each round that was found, and what they teach.
pub data Look { matches: List<List<Match>>, learned: Habits }

// How far from where the timer's clock puts it a round is looked for.
const reach = roughness * 3 / 2

const most_later_looks = 2

// Returns the survey as it ended up, and its last look.
pub fn look_for_rounds(metered: Flow, plan: Timetable) -> (Survey, Look) {
  rough = Survey.of(metered, plan)
  first = rough.learn_from(rough.matches(slot => matching.as_planned(slot)))
  survey = rough.with_clock_checked(first.learned)
  kept = kept_lengths(survey.rounds, first)
  second = survey.learn_from(
    survey.matches(slot => first.learned.expected_at_first(slot).keeping(kept.get(slot)))
  )
  last = survey.look_until_settled(second, kept)
  (survey, last)
}

// Until the timer's own pause is known, any short dip in the flow may be one.
fn Survey.of(metered: Flow, plan: Timetable) -> Survey {
  rounds = plan.rounds(dates_near(metered))
  flow = metered.with_pause(steps.longest_pause)
  floors = Floors.of(flow)
  errors = timer.clock_errors(flow, floors, rounds, slot => matching.as_planned(slot))
  planned = metered_slots(flow, rounds, errors)
  lenient = Survey { flow, floors, rounds, errors, planned }
  guessed = lenient.matches(slot => matching.as_planned(slot))
  lenient.with_pause(pauses.longest(lenient.flow, lenient.planned, guessed))
}

fn Survey.with_pause(take self, timer_pause: Int) -> Survey {
  flow = @flow.with_pause(timer_pause)
  Survey { ..self, floors: Floors.of(flow), flow }
}

// By the timetable alone, a change in the yard can pass for a change of the clock.
fn Survey.with_clock_checked(take self, learned: Habits) -> Survey {
  from self

  if @errors.all(error => (error - @errors[0]).abs() <= roughness) { return self }
  errors = timer.clock_errors(@flow, @floors, @rounds, slot => learned.expected_at_first(slot))
  Survey { ..self, errors }
}

fn Survey.learn_from(self, take matches: List<List<Match>>) -> Look {
  Look { learned: habits.learn(@flow, @planned, matches), matches }
}

fn Survey.look_until_settled(self, take earlier: Look, kept: Map<Slot, Int>) -> Look {
  var look = earlier
  for _ in 0..most_later_looks {
    again = @matches(slot => look.learned.expected(slot).keeping(kept.get(slot)))
    if again == look.matches { break }
    look = @learn_from(again)
  }

  look
}

// The matches of each round that's found near where the timer's clock puts it.
fn Survey.matches(self, expect_of: fn(Slot) -> Expected) -> List<List<Match>> {
  var found = List<List<Match>>(), busy_until = Int.min_value()
  for index, round in @rounds {
    error = @errors[index]
    alignments = matching.align(
      @flow,
      @floors,
      round,
      round.slots.map(expect_of),
      error - reach,
      error + reach,
    ).filter(alignment => alignment.matches[0].start >= busy_until)
    best = alignments.max_by(alignment => {
      lateness = alignment.lateness(round).given(alignment.matches[0].earlier_zones)
      alignment.score() - F64((lateness - error).abs()) / F64(2 * reach)
    }) else continue

    busy_until = best.stop()
    found.push(best.matches)
  }

  found
}

// The length of each slot in the rounds whose zones all ran for as long as they did at first. The
// timer wasn't changed for those, whatever they drew.
fn kept_lengths(rounds: [Round], look: Look) -> Map<Slot, Int> {
  var lengths = Map<Slot, Int>()
  for matches in look.matches {
    for each_run in matches {
      seconds = look.learned.expected_at_first(each_run.slot).seconds
      if (each_run.seconds() - seconds).abs() <= 60 { lengths[each_run.slot] = seconds }
    }
  }

  whole = rounds.filter(round => round.slots.all(slot => lengths.has(slot)))
  Map.of(whole.flat_map(round => round.slots), slot => (slot, lengths[slot]))
}

// Each date that has readings and the dates beside it, since a wrong clock can cross midnight.
fn dates_near(flow: Flow) -> List<time.Date> {
  var dates = Set<time.Date>()
  for day in flow.readings.chunks_by(reading => clock.day(reading.minute)) {
    date = clock.date(day[0].minute)
    dates.extend([-1, 0, 1].filter_map(days => date.plus_days(days)))
  }

  dates.keys().sorted()
}

fn metered_slots(flow: Flow, rounds: [Round], errors: [Int]) -> List<Slot> {
  var slots = List<Slot>()
  for index, round in rounds {
    late = errors[index]
    slots.append(round.slots.filter(slot => {
      not flow.during(slot.start * 60 + late, slot.end() * 60 + late).is_empty()
    }))
  }

  slots
}
