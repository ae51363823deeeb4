// A zone's draw from run to run, and whether it should be flagged.
import ./bursts
import ./likeness { is_close }
import ./numbers { median }

pub type Direction = high | low

// The runs in `from..to` were all unusual in the same direction.
pub data Flag { direction: Direction, from: Size, to: Size }

// A draw is unusual if it's at least `margin` away from `normal`.
pub type Trend {
  pub readonly draws: List<Size>,
  pub readonly normal: Size,
  pub readonly margin: Size,
  pub readonly flag: Flag?,
}
  // A zone is flagged only when its draw is unusual on more than one run.
  claim if @flag is some(flag) {
    flag.from + 2 <= flag.to <= @draws.size
      and every run in flag.from..flag.to { is_off(@draws[run], @normal, @margin, flag.direction) }
  }
  // And it's always flagged when two runs in a row are both too high, or both too low.
  claim every direction: Direction {
    every run in 1..@draws.size {
      if is_off(@draws[run - 1], @normal, @margin, direction)
          and is_off(@draws[run], @normal, @margin, direction) {
        @flag is not none
      }
    }
  }
  // A change of less than 15% is never unusual.
  claim @margin > 0 and @margin * 100 >= @normal * 15
  // What's normal is a draw that the zone really had.
  claim @draws.has(@normal)

spec fn is_off(draw: Int, normal: Int, margin: Int, direction: Direction) -> Bool {
  match direction {
    :high => draw - normal >= margin
    :low => normal - draw >= margin
  }
}

// `wobble` is the least change that the meter can show for certain.
pub fn Trend.new(take draws: List<Size>, wobble: Size) -> Trend {
  require draws.size > 0
  claim result.draws == old draws
  claim result.margin <= max((result.normal * 15).ceil_div(100), max(wobble, 1))

  normal = normal_draw(draws)
  margin = max((normal * 15).ceil_div(100), max(wobble, 1))
  flag = latest_flag(draws.map(draw => direction_of(draw, normal, margin)))
  Trend { draws, normal, margin, flag }
}

pub fn Trend.unusual(self, run: Size) -> Direction? { direction_of(@draws[run], @normal, @margin) }

// Whether the flag is two or more runs in the past, and the latest run was normal.
pub fn Trend.has_recovered(self) -> Bool {
  @flag is some(flag) and flag.to + 2 <= @draws.size and @unusual(@draws.size - 1) is none
}

fn direction_of(draw: Size, normal: Size, margin: Size) -> Direction? {
  if draw >= normal + margin { :high } else if draw <= normal - margin { :low } else { none }
}

// The first level that the zone holds for two runs. The median of all its runs would call a broken
// head normal, once it had been broken for half of them. Other use can only make a run look
// heavier, so a level that's above most of the runs has to hold for three. If it's a burst, the
// runs before it are normal, even if other use made them differ.
fn normal_draw(draws: [Size]) -> Size {
  for run, level in draws {
    is_heavy = draws.count(draw => draw < level and not is_close(draw, level)) * 2 > draws.size
    needed = if is_heavy { 3 } else { 2 }
    if draws[run..].first_items(needed).count(draw => is_close(draw, level)) == needed {
      is_burst = bursts.is_burst(level, draws[..run])
      return middle(
        if is_burst { draws[..run] } else { draws.filter(draw => is_close(draw, level)) }
      )
    }
  }

  middle(draws)
}

fn middle(draws: [Size]) -> Size {
  median(draws.map(draw => Int(draw))) else panic("there's a draw")
}

// The last stretch of two or more runs that are unusual in the same direction.
fn latest_flag(runs: [Direction?]) -> Flag? {
  var flag: Flag? = none
  for run in 1..runs.size {
    direction = runs[run] else continue
    if runs[run - 1] != direction { continue }
    from = if flag is some(open) and open.to == run and open.direction == direction {
      open.from
    } else {
      run - 1
    }

    flag = Flag { direction, from, to: run + 1 }
  }

  flag
}
