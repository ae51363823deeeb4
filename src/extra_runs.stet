// Runs that the timetable doesn't have, as when a zone is started by hand. With no time to go by,
// one has to have a learned zone's draw quite exactly, and no other zone's.
import ./backgrounds { Background }
import ./clock { Second }
import ./floors { Floors }
import ./flow { Flow }
import ./habits { Habits }
import ./likeness
import ./matching
import ./steps { Pulse, Step }
import ./timetable { Zone }

pub data ExtraRun { zone: Zone, pulse: Pulse }

// The runs in `from..=to`, in order of time.
pub fn find(
  flow: Flow,
  floors: Floors,
  learned: Habits,
  from: Second,
  to: Second,
) -> List<ExtraRun> {
  var found = List<ExtraRun>(), floor = 0
  for start in flow.steps_between(from, to) {
    busy_until = found.last()?.pulse.stop
    if busy_until is some(stop) and start.at < stop { continue }

    is_handover = busy_until is some(stop) and start.at - stop <= flow.timer_pause
    if not is_handover { floor = floor_under(floors, learned, start) }
    fitting = learned.zones().filter_map(zone => {
      ExtraRun { zone, pulse: try run_from(flow, learned, zone, start, to, is_handover, floor) }
    })

    if fitting is [only] { found.push(only) }
  }

  found
}

// Any of the zones may be in the watering that begins with this step, so a floor outlasts them all.
fn floor_under(floors: Floors, learned: Habits, start: Step) -> Int {
  if start.before == 0 { return 0 }
  floors.under(start, learned.zones().filter_map(zone => learned.seconds(zone, start.at)).sum())
}

fn run_from(
  flow: Flow,
  learned: Habits,
  zone: Zone,
  start: Step,
  latest_stop: Second,
  is_handover: Bool,
  floor: Int,
) -> Pulse? {
  usual = try learned.draw(zone, start.at)
  usual_seconds = try learned.seconds(zone, start.at)
  if not is_handover and not flow.tolerance.agree(start.size(), usual) { return none }

  background = Background.around(flow, start.at, start.at).under_run(floor)

  // It stops where the flow falls, or where it rises just when the next valve is due.
  opens = start.end()
  stops = flow.steps_between(opens + usual_seconds / 2, min(opens + usual_seconds * 2, latest_stop))
  stop = try stops
    .filter(step => flow.tolerance.agree(step.before, usual + background))
    .first_where(step => step.size() < 0 or (step.at - opens - usual_seconds).abs() <= 60)
  level = try flow.level_during(opens, stop.at)
  pulse = Pulse { start: opens, stop: stop.at, draw: level.flow - background }
  if not likeness.identifies(pulse.draw, usual) { return none }
  if not is_handover and matching.could_be_indoors([pulse], flow.unit) { return none }

  pulse
}
