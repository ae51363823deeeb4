// The latest watering of each zone, large enough to see the layers.
import markup
import ../clock
import ../meter
import ../report { Report }
import ../runs { Run }
import ../stack
import ./area { Plot }
import ./svg { Rect, Section, content_width, margin }

const panel_height = 290.0
const gutter = 40.0

pub fn section(shown: Report) -> Section? {
  chosen = latest_rounds(shown.runs)
  if chosen.is_empty() { return none }

  columns = min(chosen.size, 2)
  width = (content_width - gutter * F64(columns - 1)) / F64(columns)
  var shapes: List<Html> = [svg.text(margin, 14.0, :heading, "The latest watering, up close")]
  for index, round in chosen {
    x = margin + F64(index % columns) * (width + gutter)
    y = 28.0 + F64(index / columns) * panel_height
    shapes.append(panel(shown, round, Rect { x, y, width, height: panel_height }))
  }

  Section { height: 18.0 + F64(chosen.size.ceil_div(columns)) * panel_height, shapes }
}

// Going back in time, each round that has a zone that the later ones don't.
fn latest_rounds(all: [Run]) -> List<List<Run>> {
  var chosen = List<List<Run>>(), seen = Set<Size>()
  for round in reverse runs.in_rounds(all) {
    if round.all(run => seen.has(run.zone)) { continue }
    seen.extend(round.map(run => run.zone))
    chosen.push(round)
  }

  chosen.reversed()
}

fn panel(shown: Report, round: [Run], space: Rect) -> List<Html> {
  (start, stop) = (round[0].start.floor_div(60), round[round.size - 1].stop.ceil_div(60))
  padding = max((stop - start) / 5, 10)
  (from, to) = (start - padding, stop + padding)
  peak = max(report.peak(shown.between(from, to)), 10)
  frame = Rect {
    x: space.x + 34.0,
    y: space.y + 28.0,
    width: space.width - 34.0,
    height: space.height - 62.0,
  }

  plot = Plot { frame, from, to, top: peak + peak / 6 }

  caption = "{clock.weekday(start)} {clock.short_date(start)}"
  var shapes: List<Html> = [
    svg.text(space.x, space.y + 14.0, :strong, caption),
    svg.text(space.right(), space.y + 14.0, :note, "flow in {shown.unit.symbol}/min", :end),
  ]
  shapes.append(axes(plot))
  shapes.push(area.draw(shown, plot))
  for run in round { shapes.append(label(shown, plot, run)) }
  shapes
}

fn axes(plot: Plot) -> List<Html> {
  frame = plot.frame
  var shapes = List<Html>()
  for flow in 0..=plot.top by round_step(plot.top / 6) {
    shapes.push(svg.line(frame.x, plot.y(flow), frame.right(), plot.y(flow)))
    shapes.push(svg.text(frame.x - 6.0, plot.y(flow) + 4.0, :note, meter.short_number(flow), :end))
  }

  step = [5, 15, 30, 60, 120, 360].first_where(minutes => minutes * 8 >= plot.to - plot.from)
    else (plot.to - plot.from).ceil_div(8 * 1440) * 1440
  for minute in plot.from.ceil_div(step) * step..plot.to by step {
    x = plot.x(F64(minute))
    shapes.push(svg.line(x, frame.bottom(), x, frame.bottom() + 5.0))
    shapes.push(
      svg.text(x, frame.bottom() + 18.0, :note, clock.format_time_of_day(minute), :middle)
    )
  }

  shapes
}

// The first of 1, 2, 5, 10, 20 and so on that's at least this much.
fn round_step(least: Int) -> Int {
  var power = 1
  while power * 5 < least { power *= 10 }
  if power >= least { power } else if power * 2 >= least { power * 2 } else { power * 5 }
}

// Names the run, if there's room. On a run that's flagged as high, a line marks the normal draw.
fn label(shown: Report, plot: Plot, run: Run) -> List<Html> {
  (left, right) = (plot.x(F64(run.start) / 60.0), plot.x(F64(run.stop) / 60.0))
  middle = (left + right) / 2.0
  room = ((right - left) / 6.6).to_int_clamped(0, 40)
  zone = shown.zones[run.zone]
  minutes = shown.between(run.start.floor_div(60), run.stop.ceil_div(60))
  leak = report.layer_total(minutes, stack.leak_layer) / minutes.size
  (bottom, top) = (plot.y(leak), plot.y(leak + run.draw))

  var shapes = List<Html>()
  if room >= 4 {
    name = svg.shortened(zone.name, room)
    shapes.push(
      if bottom - top >= 22.0 {
        svg.text(middle, bottom - 7.0, :inverse, name, :middle)
      } else {
        svg.text(middle, top - 6.0, :label, name, :middle)
      }
    )
  }

  trend = zone.trend else panic("a zone with a run has a trend")
  if trend.flag is some(flag)
      and flag.direction == :high
      and zone.runs[flag.from..flag.to].has(run) {
    y = plot.y(leak + trend.normal)
    path = "M{svg.number(left)} {svg.number(y)}H{svg.number(right)}"
    shapes.push("<path class=\"normal\" d=\"{path}\"/>")
    if room >= 11 and y - top >= 18.0 {
      shapes.push(svg.text(middle, y - 5.0, :inverse, "normal draw", :middle))
    }
  }

  shapes
}
