// What the timer really does. The timetable says where to look, but something will often be found
// there by chance, so only matches that repeat are believed.
import ./bursts
import ./clock { Second }
import ./company { Company }
import ./flow { Flow }
import ./likeness { could_be_broken, is_alike }
import ./matching { Expected, Match, roughness }
import ./numbers { median }
import ./timetable { Slot, Zone }

// The matches that are believed, in order of time, for each zone and each line of the timetable.
pub type Habits {
  by_zone: Map<Zone, List<Match>>,
  by_entry: Map<Size, List<Match>>,
  beside: Company,
}

// A match that could be indoor use has to repeat like clockwork before it's believed. The
// timer's pauses may have delayed it by `waited` seconds. One that makes no dip may also have put
// its length out by `blur` seconds. `is_in_watering` says that its sequence as a whole is too
// large for indoor use.
pub data Candidate {
  found: Match,
  could_be_indoors: Bool,
  is_in_watering: Bool,
  waited: Int,
  blur: Int,
}

pub const least_steadiness = 1.0 / 3.0

// `planned` are all the slots for which there are readings.
pub fn learn(flow: Flow, planned: [Slot], rounds: [List<Match>]) -> Habits {
  beside = Company.of(flow, rounds)
  seen = rounds.flat_map(round => candidates(flow, beside, round))
  var examples = List<Match>()

  // On the days that the timer skips, showers get matched. They're kept apart, or they would come
  // between one true run and the next.
  kinds = seen.group_by(candidate => (candidate.found.slot.entry, candidate.is_in_watering))
  for (entry, _), repeats in kinds {
    chances = planned.count(slot => slot.entry == entry)
    sound = bursts.sound_runs_before(seen.filter(candidate => candidate.found.slot.entry == entry))
    var believed = List<Match>()
    for index, candidate in repeats {
      neighbors = repeats[max(index - 2, 0)..index] + repeats[index + 1..].first_items(2)
      if sound.has(candidate.found)
          or is_believed(candidate, neighbors.map(neighbor => neighbor.found), chances) {
        believed.push(candidate.found)
      }
    }

    // Over months, a few showers will agree by chance.
    if believed.size >= 6 or believed.size * 3 >= repeats.size { examples.append(believed) }
  }

  examples.sort_by(example => example.start)
  Habits {
    by_zone: examples.group_by(example => example.slot.zone),
    by_entry: examples.group_by(example => example.slot.entry),
    beside,
  }
}

// Matches that hand over to each other are judged together, apart from a shower at either end.
fn candidates(flow: Flow, beside: Company, round: [Match]) -> List<Candidate> {
  var seen = List<Candidate>()
  for sequence in company.sequences(round) {
    if beside.disowns(sequence) { continue }
    is_in_watering = not company.could_be_indoors(sequence, flow.unit)

    // A pause of a few seconds can't be learned, so a little is allowed for with any timer.
    blur = if sequence.size == 1 { 0 } else if flow.timer_pause > 0 { 60 } else { 10 }
    for turn, found in sequence {
      could_be_indoors = not is_in_watering or beside.may_be_shower(sequence, turn, flow.unit)
      waited = turn * flow.timer_pause
      seen.push(Candidate { found, could_be_indoors, is_in_watering, waited, blur })
    }
  }

  seen
}

// Less is asked if the readings are so short that the run had few chances to repeat.
fn is_believed(candidate: Candidate, neighbors: [Match], chances: Int) -> Bool {
  found = candidate.found
  if found.steadiness < least_steadiness { return false }
  alike = neighbors.filter(other => is_alike(found.draw, other.draw))
  if candidate.could_be_indoors {
    witnesses =
      alike.count(other => keeps_time(found, other)) + Int(keeps_timetable(found, candidate.waited))
    witnesses >= (chances - 1).clamp(1, 2)
  } else {
    chances <= 2 or alike.any(other => (found.lateness() - other.lateness()).abs() <= 2 * roughness)
  }
}

// Allows for a clock that drifts by half a minute a day.
pub fn keeps_time(a: Match, b: Match, blur: Int = 0) -> Bool {
  drift = min((a.start - b.start).abs() / 86_400 * 30, 5 * 60)
  (a.lateness() - b.lateness()).abs() <= 90 + drift
    and (a.seconds() - b.seconds()).abs() <= 60 + blur
}

fn keeps_timetable(found: Match, waited: Int) -> Bool {
  -120 <= found.lateness() <= 120 + waited
    and (found.seconds() - found.slot.minutes * 60).abs() <= 60
}

// Habits change, as when a head breaks or the timer is adjusted, so only five examples are used.
fn nearest(examples: Map<Size, List<Match>>, key: Size, at: Second) -> List<Match> {
  all = examples.get(key) else return []
  next = all.partition_point(example => example.start < at)
  copy all[..min(max(next + 3, 5), all.size)].last_items(5)
}

fn earliest(examples: Map<Size, List<Match>>, key: Size) -> List<Match> {
  nearest(examples, key, Int.min_value())
}

// What the zone drew around this time, or none if it was never learned.
pub fn Habits.draw(self, zone: Zone, at: Second) -> Int? {
  median(nearest(@by_zone, zone, at).map(example => example.draw))
}

// What the zone drew on its lighter runs, over all the readings.
pub fn Habits.light_draw(self, zone: Zone) -> Int? { lighter_draw(try @by_zone.get(zone)) }

fn lighter_draw(examples: [Match]) -> Int? {
  examples.map(example => example.draw).sorted().get(examples.size / 4)
}

// How long the zone ran for around this time.
pub fn Habits.seconds(self, zone: Zone, at: Second) -> Int? {
  median(nearest(@by_zone, zone, at).map(example => example.seconds()))
}

pub fn Habits.zones(self) -> List<Zone> { @by_zone.keys() }

// A zone's first five runs, or just the three or four that agree, if it then seems to draw like
// another. That's how it looks by the timetable alone when a zone is turned off.
fn Habits.first_runs(self, zone: Zone) -> List<Match> {
  var firsts = earliest(@by_zone, zone)
  odd = firsts.find_where(example => not is_alike(example.draw, firsts[0].draw)) else return firsts
  if odd >= 3 and @by_zone.any((_, others) => is_alike(firsts[odd].draw, others[0].draw)) {
    firsts.truncate(odd)
  }

  firsts
}

// What the slot's first runs were like. Any later one may have been misread after a change in the
// yard, and would then vouch for itself.
pub fn Habits.expected_at_first(self, slot: Slot) -> Expected {
  draw = lighter_draw(@first_runs(slot.zone))
  lengths = earliest(@by_entry, slot.entry).map(example => example.seconds())

  // A shower can pass for a handover, so the lengths are used only if they all agree.
  planned = slot.minutes * 60
  middle = median(lengths) else planned
  seconds = if lengths.all(length => (length - middle).abs() <= 60) { middle } else { planned }
  Expected { seconds, draw, light_draw: draw }
}

pub fn Habits.expected(self, slot: Slot) -> Expected {
  lengths = nearest(@by_entry, slot.entry, slot.start * 60).map(example => example.seconds())
  seconds = median(lengths) else slot.minutes * 60
  Expected {
    seconds,
    is_exact: lengths.count(length => (length - seconds).abs() <= 60) >= 2,
    draw: @draw(slot.zone, slot.start * 60),
    light_draw: @light_draw(slot.zone),
  }
}

// Those of a round's matches that are really their zones' runs.
pub fn Habits.accepted(self, flow: Flow, round: [Match]) -> List<Match> {
  fitting = candidates(flow, @beside, round)
    .filter(candidate => @fits(candidate))
    .map(candidate => candidate.found)

  // A match that doesn't fit is no company for the one beside it.
  company.sequences(fitting)
    .filter(sequence => not @beside.disowns(sequence))
    .flat_map(sequence => copy sequence)
}

fn Habits.fits(self, candidate: Candidate) -> Bool {
  found = candidate.found
  usual = @draw(found.slot.zone, found.start) else return false
  examples = nearest(@by_entry, found.slot.entry, found.start)
  is_on_time = examples.any(example => keeps_time(found, example, candidate.blur))
  if candidate.could_be_indoors {
    is_example = examples.has(found)

    // Most of the runs around it may be heavy, so the zone's lighter draw will do too.
    light = @light_draw(found.slot.zone) else panic("a zone with a draw has examples")
    has_draw = is_alike(found.draw, usual) or is_alike(found.draw, light) or found.draw > usual
    return is_example or (is_on_time and has_draw)
  }

  // With the timer's own timing it may draw anything, since that's how a burst pipe looks.
  // Otherwise it needs the zone's draw, or as much more as a broken head lets out.
  is_on_time or is_alike(found.draw, usual) or could_be_broken(found.draw, usual)
}
