import ../fixtures { audit_of, sample_report }
import ../meter { Meter, Reading }
import ../sample
import ./page

// The markup of each week's row, from its date on.
fn rows_in(shown: Report, rules: Str) -> List<Text> {
  picture = page.render(shown, audit_of(shown, rules))
  below = picture.cut_text("against its budget").1 else panic("the chart has that heading")
  below.cut_text("</g>").0.split_text("Week of ").list()[1..].map(one => "{one}")
}

fn words_in(markup: Str) -> List<Text> {
  pieces = markup.split_text("</text>").list()
  pieces[..pieces.size - 1].map(piece => "{piece.cut_last('>').1 else piece}")
}

fn attribute(element: Str, name: Str) -> Str {
  (element.cut_text(" {name}=\"").1 else panic("the element has it")).cut('"').0
}

fn is_near(element: Str, name: Str, expected: F64) -> Bool {
  attribute(element, name).to_float() is some(value) and (value - expected).abs() < 0.006
}

test "a week's bar stacks its sources in their colors, on the same scale as its budget" {
  (meter, _) = sample.troubled().simulate()
  shown = sample_report(meter)
  rows = rows_in(shown, "2026-07-06,,,2500,\n2026-07-20,,,10000,")
  expect rows.size == 3
  per_amount = bar_width / 10_000_000.0
  for index, markup in rows {
    (from, to) = (index * 10_080, (index + 1) * 10_080)
    var rects = markup.split_text("<rect").list()[1..].reversed(), x = bar_left
    for layer in 0..7 {
      width = F64(shown.minutes[from..to].sum(one => one.split.layers[layer])) * per_amount
      if width == 0.0 { continue }
      rect = rects.pop() else panic("each source with water is drawn")
      expect attribute(rect, "fill") == area.layer_color(shown, layer)
      expect is_near(rect, "x", x) and is_near(rect, "width", width)
      x += width
    }

    metered = meter.readings[from..to].sum(reading => reading.amount)
    expect (x - bar_left - F64(metered) * per_amount).abs() < 0.0001
    expect words_in(markup)[1] == meter.unit.volume(metered)
    budget_x = bar_left + bar_width * (if index < 2 { 0.25 } else { 1.0 })
    expect rects.size == 1 and is_near(rects[0], "x", budget_x - 1.0)
  }
}

// A gallon at the start of each of so many days from this one, and a reading in every minute.
fn daily_gallons(date: Str, count: Int) -> Meter {
  first = clock.parse("{date} 00:00") else panic("that's a date")
  readings = List.filled_by(count * 1440, at => {
    Reading { minute: first + at, amount: if at % 1440 == 0 { 1000 } else { 0 } }
  })

  Meter { unit: :gallons, readings }
}

test "a week shows its total, and its budget and verdict if it has one" {
  var meter = daily_gallons("2026-07-05", 30)
  _ = meter.readings.remove(20 * 1440 + 1)
  rules = "2026-07-01,,,6.9,\n2026-07-13,,,7,\n2026-07-27,,,,\n2026-08-03,,,0,"
  expect rows_in(sample_report(meter), rules).map(one => words_in(one).join("|")) == [
    "Jun 29|1 gal",
    "Jul 6|7 gal|of 6.9 gal|Over",
    "Jul 13|7 gal|of 7 gal|Within",
    "Jul 20|7 gal|of 7 gal|Partly read",
    "Jul 27|7 gal",
    "Aug 3|1 gal|of 0 gal|Over",
  ]
}

test "the first and last weeks of the calendar get their bars, even with no water" {
  (date, label) = each(("0000-01-01", "Dec 27"), ("9999-12-31", "Dec 27"))
  var meter = daily_gallons(date, 1)
  meter.readings[0].amount = 0
  [only] = rows_in(sample_report(meter), "0000-01-01,none,,0,") else panic("that's one week")
  expect words_in(only)[..2] == [label, "0 gal"] and not only.contains("NaN")
}
