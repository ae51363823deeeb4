// Reads a chart's SVG back, for tests.

// What follows the first of these words, such as a section's heading.
pub fn below(markup: Str, words: Str) -> Str {
  markup.cut_text(words).1 else panic("the chart has those words")
}

// The text of each element that ends with this tag.
pub fn texts_in(markup: Str, end_tag: Str = "</text>") -> List<Text> {
  pieces = markup.split_text(end_tag).list()
  pieces[..pieces.size - 1].map(piece => {
    "{piece.cut_last('>').1 else panic("the element was opened")}"
  })
}

// Each element of this kind, from its attributes up to the next of its kind.
pub fn elements(markup: Str, kind: Str) -> List<Text> {
  markup.split_text("<{kind}").list()[1..].map(element => "{element}")
}

// The last element of this kind that opens before these words.
pub fn element_before(markup: Str, kind: Str, words: Str) -> Text {
  elements(markup.cut_text(words).0, kind).last() else panic("there's such an element")
}

pub fn attribute(element: Str, name: Str) -> Text { below(element, " {name}=\"").cut('"').0 }

pub fn number_in(element: Str, name: Str) -> F64 {
  attribute(element, name).to_float() else panic("that's a number")
}
