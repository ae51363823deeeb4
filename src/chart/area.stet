// The area under the flow curve, colored by source.
import markup
import ../clock { Minute }
import ../report { Report, SplitMinute }
import ./svg { Rect }

// Red is kept for the leak, and gray for other use.
const zone_colors: List<Text> = [
  "#2f9e6b", "#2b7bba", "#d9930d", "#8a63b8", "#1fa5b3",
  "#7f9f1f", "#d566a2", "#8c6239", "#28477a", "#1c5f46",
  "#c96a1e", "#6f8fe0", "#7a2d6b", "#5f6b22", "#b08f63", "#136b7a",
]

pub const other_color = "#a9adb3"
const gap_color = "#ece8dd"

pub fn layer_color(shown: Report, layer: Size) -> Text {
  match shown.source_of(layer) {
    :leak => svg.alarm_color
    :zone(zone) => zone_colors[zone % zone_colors.size]
    :other_use => other_color
  }
}

// Each layer's amount, stacked from the left. `largest` would fill the frame.
pub fn bar(shown: Report, amounts: [Int], frame: Rect, largest: Int) -> List<Html> {
  var shapes = List<Html>(), x = frame.x
  for layer, amount in amounts {
    if amount == 0 { continue }
    width = frame.width * F64(amount) / F64(largest)
    shapes.push(svg.rect(Rect { ..frame, x, width }, layer_color(shown, layer)))
    x += width
  }

  shapes
}

// A frame that shows the minutes in `from..to`, and flows from 0 to `top`.
pub data Plot { frame: Rect, from: Minute, to: Minute, top: Int } where from < to and top > 0

pub fn Plot.x(self, minute: F64) -> F64 {
  @frame.x + @frame.width * (minute - F64(@from)) / F64(@to - @from)
}

pub fn Plot.y(self, flow: Int) -> F64 { @frame.bottom() - @frame.height * F64(flow) / F64(@top) }

// The part of the frame that shows the minutes in `from..to`.
pub fn Plot.span(self, from: Minute, to: Minute) -> Rect {
  (left, right) = (@x(F64(from)), @x(F64(to)))
  Rect { ..@frame, x: left, width: right - left }
}

// The outlines are in minutes and exact amounts, and one transform scales them all. So no rounding
// can open a gap between two layers, or make them overlap. `shading` goes under the layers.
pub fn draw(shown: Report, plot: Plot, shading: [Html] = []) -> Html {
  minutes = shown.between(plot.from, plot.to)
  var shapes = gaps(minutes, plot)
  var layers = List<Html>()
  for layer in 0..shown.layer_count() {
    path = outline(minutes, layer, plot.from)
    if path.is_empty() { continue }
    name = shown.layer_name(layer)
    layers.push(
      "<path fill=\"{layer_color(shown, layer)}\" d=\"{path}\"><title>{name}</title></path>"
    )
  }

  origin = "{svg.number(plot.frame.x)} {svg.number(plot.frame.bottom())}"
  x_scale = plot.frame.width / F64(plot.to - plot.from)
  y_scale = -plot.frame.height / F64(plot.top)
  transform = "translate({origin}) scale({x_scale.to_fixed(6)} {y_scale.to_fixed(14)})"
  "{shapes}{shading}<g class=\"layers\" transform=\"{transform}\">{layers}</g>\n"
}

// Shades the minutes that have no reading, so that they don't look dry.
fn gaps(minutes: [SplitMinute], plot: Plot) -> List<Html> {
  var shades = List<Html>(), from = plot.from
  for to in minutes.map(shown => shown.minute) + [plot.to] {
    if to > from { shades.push(svg.rect(plot.span(from, to), gap_color)) }
    from = to + 1
  }

  shades
}

// One closed shape for each unbroken stretch of minutes in which the layer has water.
fn outline(minutes: [SplitMinute], layer: Size, origin: Minute) -> Text {
  var path = "", from = 0
  for at, shown in minutes {
    if shown.split.layers[layer] == 0 {
      from = at + 1
    } else if not (minutes.get(at + 1) is some(next)
        and next.minute == shown.minute + 1
        and next.split.layers[layer] > 0) {
      add_shape(edit path, minutes[from..at + 1], layer, origin)
      from = at + 1
    }
  }

  path
}

// Goes right along the layer's top, and back along its bottom.
fn add_shape(edit path: Text, stretch: [SplitMinute], layer: Size, origin: Minute) {
  var x = stretch[0].minute - origin
  path.add("M{x} {stretch[0].split.height(layer)}")
  for level in stretch.chunks_by(shown => shown.split.height(layer + 1)) {
    x += level.size
    path.add("V{level[0].split.height(layer + 1)}H{x}")
  }

  for level in reverse stretch.chunks_by(shown => shown.split.height(layer)) {
    x -= level.size
    path.add("V{level[0].split.height(layer)}H{x}")
  }

  path.add("Z")
}
