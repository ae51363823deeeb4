// Recognizes each zone's runs in the flow.
import ./clock { Minute, Second }
import ./draws
import ./extra_runs
import ./flow { Flow }
import ./habits { Habits }
import ./steps { Pulse }
import ./surveys { Look, Survey }
import ./timetable { Timetable, Zone }
import ./waterings { Watering }

// `lateness` is in seconds, against the timetable. It's none for a run that isn't on it.
pub data Run { zone: Zone, start: Second, stop: Second, draw: Size, lateness: Int? }

// Runs in order of time, which don't overlap. They're looked up by binary search, so one that was
// out of place would lose its water.
pub type Runs = List<Run>
  where every i, run in it {
    run.start < run.stop and (i == 0 or it[i - 1].stop <= run.start)
  }

// `timer_lateness` is in seconds, for each round that has a run, in order of time.
pub data Found { runs: Runs, waterings: List<Watering>, timer_lateness: List<Int> }

pub fn find(metered: Flow, plan: Timetable) -> Found {
  (survey, look) = surveys.look_for_rounds(metered, plan)
  flow = survey.flow
  learned = look.learned
  all = with_extra_runs(survey, learned, timed_runs(flow, look))
  Found {
    runs: all,
    waterings: waterings.place(flow, learned, survey.rounds, survey.errors, all),
    timer_lateness: waterings.lateness(flow, learned, survey.rounds, all),
  }
}

// The matches that are really their zones' runs, each with its draw measured again.
fn timed_runs(flow: Flow, look: Look) -> List<Run> {
  look.matches.flat_map(round => {
    draws.measure(flow, look.learned, look.learned.accepted(flow, round)).map(found => Run {
      zone: found.slot.zone,
      start: found.start,
      stop: found.stop,
      draw: found.draw,
      lateness: found.lateness(),
    })
  })
}

fn with_extra_runs(survey: Survey, learned: Habits, timed: [Run]) -> List<Run> {
  var all = List<Run>()
  for index in 0..=timed.size {
    from = timed.get(index - 1)?.stop else Int.min_value()
    to = timed.get(index)?.start else Int.max_value()
    for extra in extra_runs.find(survey.flow, survey.floors, learned, from, to) {
      Pulse { start, stop, draw } = extra.pulse
      all.push(Run { zone: extra.zone, start, stop, draw, lateness: none })
    }

    if timed.get(index) is some(run) { all.push(run) }
  }

  all
}

pub fn Run.pulse(self) -> Pulse { Pulse { start: @start, stop: @stop, draw: @draw } }

// How many seconds of this minute the valve was open for.
pub spec fn Run.seconds_in(self, minute: Int) -> Int {
  max(min(@stop, minute * 60 + 60) - max(@start, minute * 60), 0)
}

// The runs that have a part of this minute.
pub fn during(all: Runs, minute: Minute) -> [Run] {
  claim result == all.filter(run => run.seconds_in(minute) > 0)

  proof in_order(all)
  (begin, end) = (minute * 60, minute * 60 + 60)
  from = all.partition_point(run => run.stop <= begin)
  later = all[from..]
  count = later.partition_point(run => run.start < end)
  proof only_these(all, from, from + count, minute)
  later[..count]
}

proof fn only_these(all: [Run], from: Int, to: Int, minute: Int) {
  require 0 <= from <= to <= all.size
  require every i, run in all { (run.seconds_in(minute) > 0) == (from <= i < to) }
  claim all.filter(run => run.seconds_in(minute) > 0) == all[from..to]

  prove all == all[..from] + all[from..to] + all[to..]
  prove all[from..to].filter(run => run.seconds_in(minute) > 0) == all[from..to]
}

proof fn in_order(all: Runs) {
  claim every later in 0..all.size {
    every earlier in 0..later { all[earlier].stop <= all[later].start }
  }
}

// The runs, in groups that followed each other closely.
pub fn in_rounds(all: [Run]) -> List<List<Run>> {
  var groups = List<List<Run>>()
  for index, run in all {
    if index == 0 or run.start - all[index - 1].stop > timetable.longest_pause_in_round * 60 {
      groups.push([])
    }

    groups[groups.size - 1].push(run)
  }

  groups
}
