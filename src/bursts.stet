// A burst mustn't become a zone's normal draw. It could at three stages, if the sound runs before
// it are few or small, so each stage asks here.
// 1. `Company.of` could take the burst for the usual draw, and disown the sound runs as showers.
// 2. `habits.learn` could disbelieve the sound runs, for not repeating often enough.
// 3. `trend.normal_draw` could pass over them, if other use made them differ.
import ./company
import ./habits { Candidate, keeps_time, least_steadiness }
import ./likeness { is_alike }
import ./matching { Match }
import ./meter { Unit }

// The lighter draw that a line repeated before it first came near to this one. Its runs beside
// another may all have come after a burst, if the two water on different days.
pub fn draw_before(draw: Int, own: [Match], unit: Unit) -> Int? {
  first = try own.find_where(found => found.draw > draw or is_alike(found.draw, draw))
  for turn in 1..first {
    (before, found) = (own[turn - 1], own[turn])
    is_valve = keeps_time(before, found) or not company.could_be_indoors([found], unit)
    if is_valve and is_alike(before.draw, found.draw) { return found.draw }
  }

  none
}

// A small zone that bursts after two runs never shows its sound draw a third time. So a line's
// first two matches are believed if they're alike, and a heavier third keeps time with them.
pub fn sound_runs_before(own: [Candidate]) -> List<Match> {
  [first, second, third] = own.first_items(3).map(candidate => candidate.found) else return []
  is_sound = is_alike(first.draw, second.draw)
    and third.draw > second.draw
    and keeps_time(first, second)
    and keeps_time(second, third, own[2].blur)
    and min(first.steadiness, second.steadiness) >= least_steadiness
  if is_sound { [first, second] } else { [] }
}

// A level is a burst if two or more runs came before it, and each drew at most two thirds of it.
pub fn is_burst(level: Size, earlier: [Size]) -> Bool {
  earlier.size >= 2 and earlier.all(draw => draw * 3 <= level * 2)
}
