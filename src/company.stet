// Which matches are vouched for by the ones beside them. Valves hand over to each other, so a match
// that touches a zone's run is usually the next zone's. But so does a shower at the same hour.
import ./bursts
import ./first_zones
import ./flow { Flow }
import ./likeness { is_far_below }
import ./matching { Match, longest_handover }
import ./meter { Unit }
import ./numbers { median }

// Two showers at once, in gallons a minute.
const largest_shower = 5

// The lines of the timetable whose valves are as small as a shower, and what each line usually
// draws when it runs beside another, or drew before it burst.
pub type Company { small_entries: Set<Size>, draws: Map<Size, Int> }

// The stretches of a round's matches that hand over to each other.
pub fn sequences(round: [Match]) -> List<[Match]> {
  var all = List<[Match]>(), from = 0
  for to in 1..=round.size {
    if to < round.size and round[to].start - round[to - 1].stop <= longest_handover { continue }
    all.push(round[from..to])
    from = to
  }

  all
}

pub fn could_be_indoors(sequence: [Match], unit: Unit) -> Bool {
  matching.could_be_indoors(sequence.map(found => found.pulse()), unit)
}

// A small valve comes with at least three in four of its neighbor's runs. Showers aren't so
// regular.
pub fn Company.of(flow: Flow, rounds: [List<Match>]) -> Company {
  var runs = Map<Size, Int>(), small_beside = Map<(Size, Size), Int>()
  var draws = Map<Size, List<Int>>()
  for round in rounds {
    for sequence in sequences(round) {
      if could_be_indoors(sequence, flow.unit) { continue }
      for turn, found in sequence {
        runs.increment(found.slot.entry)
        neighbor = sequence.get(if turn == 0 { 1 } else { turn - 1 }) else continue
        draws.get_or_insert(found.slot.entry, []).push(found.draw)

        // The extra gallon is for a valve that's just a shower's size, and is over it on some days.
        if found.draw <= (largest_shower + 1) * flow.unit.per_gallon {
          small_beside.increment((found.slot.entry, neighbor.slot.entry))
        }
      }
    }
  }

  small_entries = small_beside.filter_map(((entry, neighbor), count) => {
    if count * 4 >= runs[neighbor] * 3 { entry } else { none }
  })

  by_entry = rounds.flat_map(round => round).group_by(found => found.slot.entry)
  usual = draws.map((entry, all) => {
    draw = median(all) else panic("a line is added with a draw")
    (entry, bursts.draw_before(draw, by_entry[entry], flow.unit) else draw)
  })

  Company { small_entries: Set.of(small_entries), draws: Map.of_pairs(usual) }
}

// Whether the match may be a shower that came just before the valves or just after them.
pub fn Company.may_be_shower(self, sequence: [Match], turn: Size, unit: Unit) -> Bool {
  found = sequence[turn]
  (turn == 0 or turn == sequence.size - 1)
    and found.draw <= largest_shower * unit.per_gallon
    and could_be_indoors([found], unit)
    and not @small_entries.has(found.slot.entry)
}

// Whether this is a match with neither its neighbors nor half of its draw. On a day that the timer
// skips, a string of showers can have the time and the length of one of its runs. So can a bath,
// in the place of the zones before it.
pub fn Company.disowns(self, sequence: [Match]) -> Bool {
  [found] = sequence else return false
  first_zones.needs_company(found)
    or (@draws.get(found.slot.entry) is some(usual) and is_far_below(found.draw, usual))
}
