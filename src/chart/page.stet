// The whole chart, as an SVG file.
import ../audit { Audit }
import ../report { Report }
import ./budgets
import ./close_ups
import ./days
import ./overview
import ./svg
import ./trends

const title = "Where the Yard Water Went"

pub fn render(shown: Report, checked: Audit? = none) -> Text {
  var sections: List<svg.Section> = [
    overview.heading(shown, title),
    overview.section(shown, checked),
  ]
  if close_ups.section(shown) is some(section) { sections.push(section) }
  sections.push(trends.section(shown))
  if checked is some(held) { sections.push(budgets.section(shown, held.weeks)) }
  sections.push(days.section(shown, checked))
  svg.page(title, sections)
}
