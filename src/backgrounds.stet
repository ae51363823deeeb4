// The background is the steady flow under a run, which is no part of its draw. It may be a leak,
// but needn't last for a night, and it's never drawn: leaks.stet finds the leak that is.
//
// It can't be seen during the run, so it's read off the flow nearby. How near depends on the job.
import ./clock { Second, minutes_per_day }
import ./flow { Flow }
import ./meter { Reading }

// The lowest steady flow around some runs. That's nothing, unless one lasts for hours on each side.
pub type Background { lowest: Int }

pub fn Background.around(flow: Flow, start: Second, stop: Second) -> Background {
  levels = flow.steps_around(start, stop).map(step => min(step.before, step.after))
  Background { lowest: levels.min() else 0 }
}

// The flow under one of those runs. Its `floor` shows one that starts or ends nearer than that.
pub fn Background.under_run(self, floor: Int) -> Int { max(@lowest, floor) }

// The lowest steady flow in the hour before this. It shows a background that may end during the
// watering, and so leaves no floor.
pub fn in_hour_before(flow: Flow, start: Second) -> Int {
  flow.steps_between(start - 3600, start).map(step => step.before).min() else 0
}

// The background of a pause between valves, at this reading. A pause is timed before any step is
// known, so this is just the least amount in the day around it.
pub fn under_pause(readings: [Reading], index: Size) -> Int {
  day = readings[max(index - minutes_per_day / 2, 0)..].first_items(minutes_per_day)
  day.min_by(reading => reading.amount)?.amount else panic("the reading itself is there")
}
