// The whole chart, as an SVG file.
import ../report { Report }
import ./days
import ./overview
import ./svg

const title = "Where the Yard Water Went"

pub fn render(shown: Report) -> Text {
  svg.page(title, [overview.heading(shown, title), overview.section(shown), days.section(shown)])
}
