// The whole chart, as an SVG file.
import ../report { Report }
import ./days
import ./svg

const title = "Where the Yard Water Went"

pub fn render(shown: Report) -> Text { svg.page(title, [days.section(shown)]) }
