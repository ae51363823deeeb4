// The top of the page: the title, each source's total, and the findings.
import markup
import ../audit { Audit }
import ../clock
import ../findings
import ../report { Report }
import ../stack
import ./area
import ./svg { Rect, Section, margin }

const bar_left = margin + 190.0
const bar_width = 190.0
const findings_left = 600.0

pub fn heading(shown: Report, title: Str) -> Section {
  used = report.total(shown.minutes)
  by_zones = stack.zones_water(shown.layer_totals(shown.minutes)).sum()
  period = "{clock.long_date(shown.first_minute())} to {clock.long_date(shown.last_minute())}"
  summary = "{period}. The meter measured {shown.unit.volume(used)}, "
    + "and the sprinklers took {share(by_zones, used)} of it."
  Section {
    height: 50.0,
    shapes: [svg.text(margin, 24.0, :title, title), svg.text(margin, 48.0, :body, summary)],
  }
}

fn share(part: Int, whole: Int) -> Text {
  if part == 0 { return "0%" }
  if part * 100 < whole { "<1%" } else { "{(100.0 * F64(part) / F64(whole)).round()}%" }
}

pub fn section(shown: Report, checked: Audit?) -> Section {
  (left, right) = (totals(shown), notices(shown, checked))
  Section { height: max(left.height, right.height), shapes: left.shapes + right.shapes }
}

// This is the legend too, so it's in the order of the layers, from the top down.
fn totals(shown: Report) -> Section {
  amounts = shown.layer_totals(shown.minutes)
  largest = amounts.max() else panic("there's always other use")
  var shapes: List<Html> = [svg.text(margin, 14.0, :heading, "Where it went")], y = 18.0
  for layer, amount in reverse amounts {
    y += 26.0
    color = area.layer_color(shown, layer)
    width = if amount == 0 { 0.0 } else { bar_width * F64(amount) / F64(largest) }
    shapes.append([
      svg.rect(Rect { x: margin, y: y - 11.0, width: 12.0, height: 12.0 }, color),
      svg.text(margin + 20.0, y, :body, svg.shortened(shown.layer_name(layer), 24)),
      svg.rect(Rect { x: bar_left, y: y - 13.0, width, height: 16.0 }, color),
      svg.text(bar_left + bar_width + 84.0, y, :body, shown.unit.volume(amount), :end),
      svg.text(bar_left + bar_width + 126.0, y, :note, share(amount, amounts.sum()), :end),
    ])
  }

  Section { height: y, shapes }
}

fn notices(shown: Report, checked: Audit?) -> Section {
  var shapes: List<Html> = [svg.text(findings_left, 14.0, :heading, "What to know")], y = 30.0
  for finding in findings.of(shown, checked) {
    top = y
    for line in svg.wrapped(finding.title, 66) {
      y += 17.0
      shapes.push(
        svg.text(
          findings_left + 14.0,
          y - 3.0,
          if finding.is_warning { :alarm } else { :strong },
          line,
        )
      )
    }

    for line in svg.wrapped(finding.detail, 84) {
      y += 18.0
      shapes.push(svg.text(findings_left + 14.0, y - 3.0, :body, line))
    }

    color = if finding.is_warning { svg.alarm_color } else { svg.rule_color }
    shapes.push(
      svg.rect(Rect { x: findings_left, y: top, width: 4.0, height: y - top + 2.0 }, color)
    )
    y += 16.0
  }

  Section { height: y - 16.0, shapes }
}
