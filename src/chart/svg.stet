// The pieces that the chart is drawn with.
import markup

pub const page_width = 1200.0
pub const margin = 40.0
pub const content_width = page_width - 2.0 * margin

pub const alarm_color = "#d1352b"
pub const rule_color = "#e2ded4"

pub data Rect { x: F64, y: F64, width: F64, height: F64 }

pub fn Rect.right(self) -> F64 { @x + @width }

pub fn Rect.bottom(self) -> F64 { @y + @height }

pub fn Rect.inset(self, gap: F64) -> Rect {
  Rect { x: @x + gap, y: @y + gap, width: @width - 2.0 * gap, height: @height - 2.0 * gap }
}

// A part of the page. It's drawn from a y of 0, and moved down to its place.
pub data Section { height: F64, shapes: List<Html> }

// The classes that style.html gives to text.
pub type Style = title | heading | strong | body | label | note | alarm | inverse

pub type Anchor = start | middle | end

const style: Html = embed "style.html"

pub fn number(value: F64) -> Text { "{(value * 100.0).round() / 100.0}" }

pub fn text(x: F64, y: F64, kind: Style, words: Str, anchor: Anchor = :start) -> Html {
  """
    <text x="{number(x)}" y="{number(y)}" class="{kind.name}" text-anchor="{anchor.name}">{words}</text>
    """
}

pub fn rect(area: Rect, color: Str) -> Html {
  """
    <rect x="{number(area.x)}" y="{number(area.y)}" width="{number(area.width)}" height="{number(area.height)}" fill="{color}"/>
    """
}

pub fn frame(area: Rect, color: Str, tip: Str) -> Html {
  """
    <rect x="{number(area.x)}" y="{number(area.y)}" width="{number(area.width)}" height="{number(area.height)}" fill="none" stroke="{color}" stroke-width="1.5"><title>{tip}</title></rect>
    """
}

pub fn line(x1: F64, y1: F64, x2: F64, y2: F64, color: Str = rule_color) -> Html {
  """
    <path d="M{number(x1)} {number(y1)}L{number(x2)} {number(y2)}" stroke="{color}"/>
    """
}

pub fn page(title: Str, sections: [Section]) -> Text {
  var groups = List<Html>(), top = margin
  for section in sections {
    groups.push("<g transform=\"translate(0 {number(top)})\">{section.shapes}</g>\n")
    top += section.height + 36.0
  }

  (width, height) = (number(page_width), number(top))
  picture: Html = """
    <svg xmlns="http://www.w3.org/2000/svg" width="{width}" height="{height}" viewBox="0 0 {width} {height}">
    <title>{title}</title>
    {style}<rect width="100%" height="100%" fill="#fbfaf6"/>
    {groups}</svg>
    """
  picture.xml() + "\n"
}

// SVG doesn't fit text to a width, so these two go by the number of characters.
pub fn shortened(words: Str, most: Int) -> Text {
  if words.char_count() <= most { return words }
  var kept = ""
  for letter in words.char_list().first_items(max(most - 1, 0)) { kept.push_char(letter) }
  "{kept.trim_end()}…"
}

pub fn wrapped(words: Str, most: Int) -> List<Text> {
  var lines = List<Text>()
  for word in words.words() {
    if edit lines.last() is some(last) and last.char_count() + 1 + word.char_count() <= most {
      last.add(" {word}")
    } else {
      lines.push(shortened(word, most))
    }
  }

  lines
}

expect shortened("Césped del frente", 8) == "Césped…"
expect wrapped("look for a broken head", 10) == ["look for a", "broken", "head"]
