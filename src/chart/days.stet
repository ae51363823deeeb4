// A strip for each day, with every minute of it, and the day's total beside it.
import markup
import ../audit { Audit }
import ../clock { minutes_per_day }
import ../report { Report, SplitMinute }
import ./area { Plot }
import ./forbidden
import ./svg { Rect, Section, margin }

const strip_left = margin + 84.0
const strip_width = 864.0
const row_height = 46.0
const bar_left = strip_left + strip_width + 24.0
const bar_width = 84.0
const leak_tint = "#fcedea"

pub fn section(shown: Report, checked: Audit?) -> Section {
  days = shown.minutes.chunks_by(each_minute => clock.day(each_minute.minute))
  top = report.peak(shown.minutes)
  largest = days.map(day => report.total(day)).max() else panic("there's a reading")
  scale = "Each strip is one day, from 0 to {shown.unit.flow(top)}."
  var shapes: List<Html> = [
    svg.text(margin, 14.0, :heading, "Every minute, day by day"),
    svg.text(margin, 34.0, :note, "{scale} A night is pink if the flow never stopped."),
  ]

  var y = 44.0
  if checked is not none {
    shapes.append([forbidden.pattern, svg.text(margin, 50.0, :note, forbidden.key)])
    y += 16.0
  }

  for index, day in days {
    if index % 7 == 0 {
      y += 20.0
      shapes.append(hour_labels(y - 4.0))
    }

    midnight = clock.day(day[0].minute) * minutes_per_day
    frame = Rect { x: strip_left, y, width: strip_width, height: row_height - 6.0 }
    plot = Plot { frame, from: midnight, to: midnight + minutes_per_day, top: max(top, 1) }
    shapes.append(strip(shown, checked, plot))
    shapes.append(total_bar(shown, day, largest, frame.bottom()))
    y += row_height
  }

  Section { height: y, shapes }
}

fn hour_x(hour: Int) -> F64 { strip_left + strip_width * F64(hour) / 24.0 }

fn hour_labels(y: F64) -> List<Html> {
  List.filled_by(9, index => {
    svg.text(hour_x(index * 3), y, :note, "{(index * 3).zero_pad(2)}:00", :middle)
  })
}

fn strip(shown: Report, checked: Audit?, plot: Plot) -> List<Html> {
  frame = plot.frame
  label = "{clock.weekday(plot.from)} {clock.short_date(plot.from)}"
  var shapes: List<Html> = [svg.text(margin, frame.bottom() - 1.0, :body, label)]
  if shown.nights.any(night => night.midnight == plot.from and night.leak > 0) {
    shapes.push(svg.rect(Rect { ..frame, width: hour_x(6) - frame.x }, leak_tint))
  }

  for hour in 0..=24 by 3 {
    shapes.push(svg.line(hour_x(hour), frame.y, hour_x(hour), frame.bottom()))
  }

  shapes.push(svg.line(frame.x, frame.bottom() + 0.5, frame.right(), frame.bottom() + 0.5))
  if checked is some(held) {
    shapes.push(area.draw(shown, plot, forbidden.shading(held.limits, plot)))
    shapes.append(forbidden.marks(held.breaches, plot))
  } else {
    shapes.push(area.draw(shown, plot))
  }

  shapes
}

fn total_bar(shown: Report, day: [SplitMinute], largest: Int, baseline: F64) -> List<Html> {
  amounts = shown.layer_totals(day)
  frame = Rect { x: bar_left, y: baseline - 12.0, width: bar_width, height: 12.0 }
  shapes = area.bar(shown, amounts, frame, largest)
  total = shown.unit.volume(report.total(day))
  shapes + [svg.text(svg.page_width - margin, baseline - 1.0, :body, total, :end)]
}
