// A card for each zone's draw from run to run, and one for the flow overnight.
import markup
import ../clock { Minute }
import ../meter
import ../report { Report, ZoneReport }
import ../stack
import ../timetable { Zone }
import ../trend { Direction, Trend }
import ./area
import ./svg { Rect, Section, alarm_color, content_width, margin }

const columns = 3
const gutter = 16.0
const card_width = (content_width - 2.0 * gutter) / 3.0
const card_height = 168.0
const badge_height = 18.0

pub fn section(shown: Report) -> Section {
  key = "Each dot is a run, in {shown.unit.symbol}/min, and the band is the zone's normal range. "
    + "It takes two runs in a row outside it to flag a zone."
  var shapes: List<Html> = [
    svg.text(margin, 14.0, :heading, "Each zone's draw, run by run"),
    svg.text(margin, 34.0, :note, key),
  ]
  for zone in 0..shown.zones.size { shapes.append(zone_card(shown, zone, place(zone))) }
  last = place(shown.zones.size)
  Section { height: last.bottom(), shapes: shapes + overnight_card(shown, last) }
}

fn place(index: Int) -> Rect {
  Rect {
    x: margin + F64(index % columns) * (card_width + gutter),
    y: 46.0 + F64(index / columns) * (card_height + gutter),
    width: card_width,
    height: card_height,
  }
}

// The part of a card that shows the days in `from..to`, and flows from `low` to `high`.
data Graph { frame: Rect, from: Minute, to: Minute, low: Int, high: Int }
  where from < to and low < high

fn Graph.new(shown: Report, card: Rect, low: Int, high: Int) -> Graph {
  frame = Rect {
    x: card.x + 48.0,
    y: card.y + 58.0,
    width: card.width - 64.0,
    height: card.height - 88.0,
  }

  from = clock.day(shown.first_minute()) * clock.minutes_per_day
  to = (clock.day(shown.last_minute()) + 1) * clock.minutes_per_day
  Graph { frame, from, to, low, high }
}

fn Graph.x(self, minute: Minute) -> F64 {
  @frame.x + @frame.width * F64(minute - @from) / F64(@to - @from)
}

fn Graph.y(self, flow: Int) -> F64 {
  @frame.bottom() - @frame.height * F64(flow - @low) / F64(@high - @low)
}

fn Graph.level(self, flow: Int) -> List<Html> {
  [
    svg.line(@frame.x, @y(flow), @frame.right(), @y(flow)),
    svg.text(@frame.x - 8.0, @y(flow) + 4.0, :note, meter.short_number(flow), :end),
  ]
}

fn Graph.dates(self) -> List<Html> {
  y = @frame.bottom() + 20.0
  [
    svg.text(@frame.x, y, :note, clock.short_date(@from)),
    svg.text(@frame.right(), y, :note, clock.long_date(@to - 1), :end),
  ]
}

// The badges go one under the other. There's room for two above the graph.
fn card_top(card: Rect, color: Str, name: Str, about: Str, badges: [Text]) -> List<Html> {
  border = if badges.is_empty() { svg.rule_color } else { alarm_color }
  var shapes: List<Html> = [
    svg.rect(card, border),
    svg.rect(card.inset(1.0), "#ffffff"),
    svg.rect(Rect { x: card.x + 14.0, y: card.y + 14.0, width: 12.0, height: 12.0 }, color),
    svg.text(
      card.x + 33.0,
      card.y + 25.0,
      :strong,
      svg.shortened(name, if badges.is_empty() { 38 } else { 20 }),
    ),
    svg.text(card.x + 14.0, card.y + 43.0, :note, about),
  ]
  for line, words in badges {
    shapes.push(
      svg.text(card.right() - 14.0, card.y + 25.0 + badge_height * F64(line), :alarm, words, :end)
    )
  }

  shapes
}

fn zone_card(shown: Report, zone: Zone, card: Rect) -> List<Html> {
  // The card has the zone's name, a badge if its trend is flagged, one if it has stopped, and a
  // last one if its valve sticks.
  claim card_top.calls.size == 1
  claim before card_top(_, _, name, _, badges) {
    name == shown.zones[zone].name
      and badges.any(words => words != "Stopped" and words != "Sticking")
        == shown.zones[zone].is_flagged()
      and badges.any(words => words == "Stopped") == shown.zones[zone].has_stopped()
      and badges.any(words => words == "Sticking") == shown.ran_on_again(zone)
      and if shown.ran_on_again(zone) { badges.last() == "Sticking" }
  }

  own = shown.zones[zone]
  color = area.layer_color(shown, stack.zone_layer(zone))
  trend = own.trend else return card_top(card, color, own.name, "Not found in the flow", [])

  about = "Normally {shown.unit.flow(trend.normal)}, {own.runs.size.with_noun("run", "runs")}"
  var badges = List<Text>()
  if trend.flag is some(flag) { badges.push(badge(flag.direction, trend.has_recovered())) }
  if own.has_stopped() { badges.push("Stopped") }
  if shown.is_sticking(zone) { badges.push("Sticking") }
  lowered = badge_height * F64(max(badges.size - 2, 0))
  room = Rect { ..card, y: card.y + lowered, height: card.height - lowered }
  (least, most) = (trend.draws.min() else trend.normal, trend.draws.max() else trend.normal)
  low = max(min(least, trend.normal - 2 * trend.margin), 0)
  graph = Graph(shown, room, low, max(most, trend.normal + 2 * trend.margin))
  card_top(card, color, own.name, about, badges)
    + graph.dates()
    + normal_band(graph, trend)
    + dots(shown, graph, own, trend, color)
}

table badge(direction: Direction, has_recovered: Bool) -> Text {
  :high | false => "▲ Broken head?"
  :high | true  => "▲ Past jump"
  :low  | false => "▼ Low draw"
  :low  | true  => "▼ Past drop"
}

fn normal_band(graph: Graph, trend: Trend) -> List<Html> {
  top = graph.y(trend.normal + trend.margin)
  bottom = graph.y(max(trend.normal - trend.margin, 0))
  var shapes: List<Html> = [
    svg.rect(Rect { ..graph.frame, y: top, height: bottom - top }, "#f2f0e8"),
  ]
  shapes.append(graph.level(trend.normal))
  if graph.y(trend.normal) - graph.y(graph.high) > 14.0 { shapes.append(graph.level(graph.high)) }
  shapes
}

// A run of the flag is red. Any other that's unusual is hollow.
fn dots(shown: Report, graph: Graph, own: ZoneReport, trend: Trend, color: Str) -> List<Html> {
  radius = if own.runs.size > 40 { 2.0 } else { 4.0 }
  var points = List<Text>(), circles = List<Html>()
  for index, run in own.runs {
    minute = run.start.floor_div(60)
    (x, y) = (svg.number(graph.x(minute)), svg.number(graph.y(run.draw)))
    is_flagged = trend.flag is some(flag) and flag.from <= index < flag.to
    stroke = if is_flagged { alarm_color } else { color }
    fill = if is_flagged or trend.unusual(index) is none { stroke } else { "#ffffff" }
    tip = "{clock.format(minute)}: {shown.unit.flow(run.draw)}"
    points.push("{x},{y}")
    circles.push("""
      <circle cx="{x}" cy="{y}" r="{svg.number(radius)}" fill="{fill}" stroke="{stroke}"><title>{tip}</title></circle>
      """)
  }

  line: Html = "<polyline class=\"trend\" stroke=\"{color}\" points=\"{points.join(" ")}\"/>"
  circles.insert(0, line)
  circles
}

fn overnight_card(shown: Report, card: Rect) -> List<Html> {
  claim card_top.calls.size == 1
  claim before card_top(_, _, _, _, badges) { (badges.size > 0) == shown.has_leak() }

  name = "Overnight flow"
  worst = shown.nights.map(night => Int(night.leak)).max()
    else return card_top(card, alarm_color, name, "No night had enough readings", [])

  wet = shown.nights.count(night => night.leak > 0)
  about = if wet == 0 {
    "Stopped on every night that was checked"
  } else {
    "Never stopped on {wet} of {shown.nights.size.with_noun("night", "nights")}"
  }

  badges: List<Text> = if wet > 0 { ["▲ Leak?"] } else { [] }
  graph = Graph(shown, card, 0, if worst > 0 { worst } else { shown.unit.per_gallon })
  var shapes = card_top(card, alarm_color, name, about, badges) + graph.dates()
  shapes.append(graph.level(0) + graph.level(graph.high))
  for night in shown.nights {
    x = graph.x(night.midnight)
    width = (graph.x(night.midnight + clock.minutes_per_day) - x) * 0.8
    height = max(graph.y(0) - graph.y(night.leak), 2.0)
    color = if night.leak > 0 { alarm_color } else { area.other_color }
    shapes.push(svg.rect(Rect { x, y: graph.y(0) - height, width, height }, color))
  }

  shapes
}
