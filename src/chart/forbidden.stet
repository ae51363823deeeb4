// What the limits add to a day's strip: the forbidden times, and where a zone watered in them.
import markup
import ../breaches { Breach }
import ../clock { Minute }
import ../limits { Limits }
import ./area { Plot }
import ./svg { Rect }

pub const key = "Forbidden times are hatched, and a red frame marks a zone that watered in them. "
  + "Minutes with no reading are beige."

// It's hatching, so that missing minutes and a pink night still show through.
pub const pattern: Html = """
  <defs><pattern id="forbidden" width="6" height="6" patternUnits="userSpaceOnUse" patternTransform="rotate(45)"><rect width="1" height="6" fill="#bfd0ee"/></pattern></defs>
  """

// The plot is of one day.
pub fn shading(allowed: Limits, plot: Plot) -> List<Html> {
  rule = allowed.on(plot.from) else return []
  day = List.filled_by(plot.to - plot.from, at => plot.from + at)
  stretches(day.filter(minute => rule.forbids(minute)))
    .map(((from, to)) => { svg.rect(plot.span(from, to), "url(#forbidden)") })
}

// Zones that follow each other share a frame. It's a little larger than its minutes, so that it
// doesn't hide a short run.
pub fn marks(all: [Breach], plot: Plot) -> List<Html> {
  minutes = all.filter(breach => breach.midnight == plot.from).flat_map(breach => breach.minutes)
  stretches(Set.of(minutes).keys().sorted()).map(((from, to)) => {
    tip =
      "Forbidden watering from {clock.format_time_of_day(from)} to {clock.format_time_of_day(to)}"
    svg.frame(plot.span(from, to).inset(-1.5), svg.alarm_color, tip)
  })
}

// Each unbroken `from..to` of these minutes, which are in order.
fn stretches(minutes: [Minute]) -> List<(Minute, Minute)> {
  var all = List<(Minute, Minute)>()
  for minute in minutes {
    if edit all.last() is some(last) and last.1 == minute {
      last.1 += 1
    } else {
      all.push((minute, minute + 1))
    }
  }

  all
}
