// Steps in the flow: the moments when it moves from one steady level to another.
import ./backgrounds
import ./clock { Minute, Second }
import ./meter { Meter, Reading }
import ./ticks
import ./trickles { Trickle }

// How far a flow can wobble while nothing opens or closes. `faintest` is that of a fine meter,
// which one with large ticks can match only over many minutes.
pub type Tolerance { pub readonly least: Int, pub readonly faintest: Int }

// A meter that counts whole gallons shows a steady 8.5 as 8, 9, 8, 9, so its wobble is a whole
// tick.
pub fn Tolerance.of(meter: Meter) -> Tolerance {
  faintest = ticks.largest_fine(meter.unit)
  least = ticks.common_step(meter.readings).clamp(faintest, ticks.largest_allowed_for(meter.unit))
  Tolerance { least, faintest }
}

// The tick that's allowed for, or none on a fine meter.
pub fn Tolerance.large_tick(self) -> Int? {
  if @least > @faintest { @least } else { none }
}

pub fn Tolerance.at(self, flow: Int) -> Int { max(@least, flow / 20) }

pub fn Tolerance.agree(self, a: Int, b: Int) -> Bool { (a - b).abs() <= @at(max(a, b)) }

fn Tolerance.is_step(self, a: Int, b: Int) -> Bool { (a - b).abs() >= @at(max(a, b)) }

// Whether the first of these readings is no part of the level. A change of just one large tick is a
// wobble, if the flow soon comes back and isn't dry at either level.
fn Tolerance.ends_level(self, level: Int, coming: [Reading]) -> Bool {
  amount = coming[0].amount
  if not @is_step(level, amount) { return false }
  comes_back = coming.first_items(3).any(reading => not @is_step(level, reading.amount))
  not (comes_back and @agree(level, amount) and min(level, amount) > 0)
}

// A timer may wait this many seconds between closing one valve and opening the next.
pub const longest_pause = 2 * 60

// The flow `before` lasts until `at`, and the flow `after` begins `pause` seconds later.
pub data Step { at: Second, before: Int, after: Int, pause: Int = 0 }

pub fn Step.end(self) -> Second { @at + @pause }

// Positive when something started, and negative when something stopped.
pub fn Step.size(self) -> Int { @after - @before }

// The shortest and the longest pause that would give the same readings, between two flows above
// zero. If the step is all in one minute, either flow may have drawn that minute's water.
pub fn Step.pause_range(self) -> (Int, Int) {
  closing = @at.floor_mod(60)
  opening = 60 - closing - @pause
  if opening < 0 { return (@pause, @pause) }
  (lower, higher) = (min(@before, @after), max(@before, @after))

  // A step that's right on the minute may be in the reading on either side of it.
  water = if opening == 60 { 60 * lower } else { closing * @before + opening * @after }
  (max(60 - water / lower, 0), 60 - water / higher)
}

// The readings in `from..to` hold one level. If it's a trickle's, it's known to within `doubt`.
data Plateau { from: Size, to: Size, level: Int, doubt: Int? = none }

fn Plateau.size(self) -> Int { @to - @from }

fn Search.plateaus(self) -> List<Plateau> {
  var found = List<Plateau>(), done = 0
  for Trickle { from, to, flow, doubt } in @slow {
    found.append(plateaus_from(done, @readings[..from], @tolerance))
    found.push(Plateau { from, to, level: flow, doubt })
    done = to
  }

  found + plateaus_from(done, @readings, @tolerance)
}

// A level has to last for two readings, so a flush or a part of a minute makes no step.
fn plateaus_from(first: Size, readings: [Reading], tolerance: Tolerance) -> List<Plateau> {
  var found = List<Plateau>(), from = first
  while from < readings.size {
    var to = from + 1, sum = Int(readings[from].amount)
    while to < readings.size and not tolerance.ends_level(sum / (to - from), readings[to..]) {
      sum += readings[to].amount
      to += 1
    }

    if to - from >= 2 { found.push(Plateau { from, to, level: sum / (to - from) }) }
    from = to
  }

  found
}

// A dip of up to `timer_pause` seconds is read as a pause between valves. That's a step even if
// they have the same draw.
pub fn find(
  readings: [Reading],
  tolerance: Tolerance,
  timer_pause: Int = 0,
  slow: [Trickle] = [],
) -> List<Step> {
  search = Search { readings, tolerance, timer_pause, slow }
  levels = if timer_pause == 0 { search.plateaus() } else { search.valve_levels() }

  var steps = List<Step>()
  for i in 1..levels.size {
    (before, after) = (levels[i - 1], levels[i])
    found = search.pause(before, after) else search.change(before, after)
    if found is some(step) { steps.push(step) }
  }

  steps
}

data Search { readings: [Reading], tolerance: Tolerance, timer_pause: Int, slow: [Trickle] }

// Less than a tick is a step between two trickles, or between a trickle and no flow.
fn Search.is_faint_step(self, before: Plateau, after: Plateau) -> Bool {
  (some(first), some(second)) = (before.known_to(), after.known_to()) else return false
  (before.level - after.level).abs() >= max(@tolerance.faintest, first + second)
}

fn Plateau.known_to(self) -> Int? {
  if @level == 0 { 0 } else { @doubt }
}

fn Search.change(self, before: Plateau, after: Plateau) -> Step? {
  if not (@tolerance.is_step(before.level, after.level) or @is_faint_step(before, after)) {
    return none
  }

  // A valve opens partway through a minute, and that minute's amount shows when.
  seconds_early = @readings[before.to..after.from].sum(reading => {
    (60 * (reading.amount - before.level) / (after.level - before.level)).clamp(0, 60)
  })

  at = @readings[after.from].minute * 60 - seconds_early
  Step { at, before: before.level, after: after.level }
}

// A pause takes in the lowest reading between two levels, and may reach into the one on each side.
// None of those is then a whole minute of either flow, so none can be taken for a zone's draw.
fn Search.pause(self, before: Plateau, after: Plateau) -> Step? {
  if @timer_pause == 0 { return none }
  dip = @readings[before.to..after.from]
  lowest = try dip.find_min_by(reading => reading.amount)
  if dip[lowest].amount >= min(before.level, after.level) { return none }

  first = dip[if falls_short(dip.get(lowest - 1), before) { lowest - 1 } else { lowest }]
  last = dip[if falls_short(dip.get(lowest + 1), after) { lowest + 1 } else { lowest }]

  // Each valve was open for as much of its minute as the water shows. If they share a minute, that
  // can't be told, so they get the same time.
  background = backgrounds.under_pause(@readings, before.to + lowest)
  (closes, opens) = (before.level - background, after.level - background)
  (closing, opening) = if first.minute == last.minute {
    each_valve = 60 * (first.amount - background) / (closes + opens)
    (each_valve, each_valve)
  } else {
    (60 * (first.amount - background) / closes, 60 * (last.amount - background) / opens)
  }

  at = first.minute * 60 + closing
  pause = last.minute * 60 + 60 - opening - at
  (shortest, _) = Step { at, before: closes, after: opens, pause }.pause_range()
  wobble =
    [before.level, after.level].sum(level => 60 * @tolerance.at(level) / (level - background))
  if shortest > @timer_pause + wobble { return none }
  Step { at, before: before.level, after: after.level, pause }
}

fn falls_short(beside: Reading?, held: Plateau) -> Bool {
  beside is some(reading) and reading.amount < held.level
}

// The levels of a flow that has pauses in it.
fn Search.valve_levels(self) -> List<Plateau> {
  steady = @plateaus()

  // The two part minutes of a pause may be alike, and are still no level.
  all = @with_peaks(steady.map(level => @without_part_minutes(level)))
  var levels = List<Plateau>()
  for i, level in all {
    is_pause = level.size() == 2
      and levels.last() is some(before)
      and all.get(i + 1) is some(after)
      and after.from - before.to == 2
      and @hands_over(before, after)
    if not is_pause { levels.push(level) }
  }

  // Beside a pause, one reading is enough for a level, since it's all that a short run has.
  var kept = List<Plateau>()
  for i, level in levels {
    if level.size() >= 2
        or @hands_over(levels.get(i - 1), level)
        or @hands_over(level, levels.get(i + 1)) {
      kept.push(level)
    }
  }

  kept
}

fn Search.without_part_minutes(self, held: Plateau) -> Plateau {
  if held.doubt is not none { return held }
  from = held.from + @part_minutes(@readings[held.from..held.to])
  to = held.to - @part_minutes(@readings[from..held.to].last_items(4).reversed())
  Plateau { from, to, level: @readings[from..to].sum(reading => reading.amount) / (to - from) }
}

// How many of a level's first readings are a whole tick from two equal ones, which is no wobble.
fn Search.part_minutes(self, held: [Reading]) -> Int {
  [1, 2].first_where(count => {
    held.size >= count + 2
      and held[count].amount == held[count + 1].amount
      and held[..count].all(part => @tolerance.is_step(part.amount, held[count].amount))
  }) else 0
}

// Whether there's a pause between these levels, and they aren't just two flushes.
fn Search.hands_over(self, earlier: Plateau?, later: Plateau?) -> Bool {
  (some(before), some(after)) = (earlier, later) else return false
  max(before.size(), after.size()) >= 2 and @pause(before, after) is not none
}

// Adds each reading between the plateaus that's above both of its neighbors, and above a tick.
fn Search.with_peaks(self, steady: [Plateau]) -> List<Plateau> {
  var all = List<Plateau>()
  for i, plateau in steady {
    all.push(plateau)
    next = steady.get(i + 1) else break
    for at in plateau.to..next.from {
      level = Int(@readings[at].amount)
      neighbors = max(@readings[at - 1].amount, @readings[at + 1].amount)
      if level > neighbors and level > @tolerance.least {
        all.push(Plateau { from: at, to: at + 1, level })
      }
    }
  }

  all
}

// The steps in `from..=to`.
pub fn between(steps: [Step], from: Second, to: Second) -> [Step] {
  later = steps[steps.partition_point(step => step.at < from)..]
  later[..later.partition_point(step => step.at <= to)]
}

// Something that started, drew a steady flow and stopped.
pub data Pulse { start: Second, stop: Second, draw: Int }

pub fn Pulse.seconds(self) -> Int { @stop - @start }

pub fn Pulse.amount_in(self, minute: Minute) -> Int {
  seconds = min(@stop, minute * 60 + 60) - max(@start, minute * 60)
  @draw * max(seconds, 0) / 60
}

// Pairs each stop with the latest start of about its size. The pulses are in order of their stops.
pub fn pair(steps: [Step], tolerance: Tolerance) -> List<Pulse> {
  var pulses = List<Pulse>(), open = List<Step>()
  for step in steps {
    if step.size() > 0 {
      open.push(step)
      continue
    }

    slack = tolerance.at(step.before)
    if open.find_last_where(start => (start.size() + step.size()).abs() <= slack) is some(index) {
      start = open.remove(index)
      pulses.push(Pulse {
        start: start.end(),
        stop: step.at,
        draw: (start.size() - step.size()) / 2,
      })
    }

    // A draw that's more than all of the flow has stopped, even if its stop wasn't seen.
    open.retain(start => start.size() < step.after + tolerance.at(step.after))
  }

  pulses
}
