// A bar for each week, colored by source, against its budget.
import markup
import ../clock
import ../report { Report }
import ../weeks { Week }
import ./area
import ./svg { Rect, Section, margin }

const row_height = 30.0
const bar_left = margin + 120.0
const bar_width = 700.0
const total_right = bar_left + bar_width + 96.0
const budget_color = "#26292c"

pub fn section(shown: Report, all: [Week]) -> Section {
  largest =
    all.map(week => max(week.used, week.budget else 0)).max() else panic("there's a reading")
  key = "Each bar is what was read from Monday to Sunday, and the black line is the budget."
  var shapes: List<Html> = [
    svg.text(margin, 14.0, :heading, "Each week, against its budget"),
    svg.text(margin, 34.0, :note, key),
  ]

  var y = 38.0
  for week in all {
    y += row_height
    shapes.append(row(shown, week, max(largest, 1), y))
  }

  Section { height: y + 8.0, shapes }
}

fn row(shown: Report, week: Week, largest: Int, baseline: F64) -> List<Html> {
  frame = Rect { x: bar_left, y: baseline - 14.0, width: bar_width, height: 18.0 }
  var shapes: List<Html> = [
    svg.text(margin, baseline, :body, "Week of {clock.short_date(week.monday)}"),
  ]
  shapes.append(area.bar(shown, week.layers, frame, largest))
  shapes.push(svg.text(total_right, baseline, :body, shown.unit.volume(week.used), :end))
  if week.budget is some(budget) and week.verdict() is some(verdict) {
    x = frame.x + frame.width * F64(budget) / F64(largest)
    line = Rect { x: x - 1.0, y: frame.y - 4.0, width: 2.0, height: frame.height + 8.0 }
    style: svg.Style = if verdict == :over { :alarm } else { :strong }
    shapes.append([
      svg.rect(line, budget_color),
      svg.text(total_right + 4.0, baseline, :body, "of {shown.unit.volume(budget)}"),
      svg.text(svg.page_width - margin, baseline, style, verdict.words, :end),
    ])
  }

  shapes
}
