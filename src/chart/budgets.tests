import ../fixtures { audit_of, sample_report }
import ../meter { Meter, Reading }
import ../sample
import ./page
import ./reading { attribute, below, elements, number_in, texts_in }

// The markup of each week's row, from its label on.
fn rows_in(shown: Report, rules: Str) -> List<Text> {
  picture = page.render(shown, audit_of(shown, rules))
  section = below(picture, "against its budget").cut_text("</g>").0
  section.split_text(">Week of ").list()[1..].map(rest => ">Week of {rest}")
}

fn is_near(element: Str, name: Str, expected: F64) -> Bool {
  (number_in(element, name) - expected).abs() < 0.006
}

test "a week's bar stacks its sources in their colors, on the same scale as its budget" {
  (meter, _) = sample.troubled().simulate()
  shown = sample_report(meter)
  rows = rows_in(shown, "2026-07-06,,,2500,\n2026-07-20,,,10000,")
  expect rows.size == 3
  per_amount = bar_width / 10_000_000.0
  for index, markup in rows {
    (from, to) = (index * 10_080, (index + 1) * 10_080)
    var rects = elements(markup, "rect").reversed(), x = bar_left
    for layer in 0..7 {
      width = F64(shown.minutes[from..to].sum(one => one.split.layers[layer])) * per_amount
      if width == 0.0 { continue }
      rect = rects.pop() else panic("each source with water is drawn")
      expect attribute(rect, "fill") == area.layer_color(shown, layer)
      expect is_near(rect, "x", x) and is_near(rect, "width", width)
      x += width
    }

    metered = meter.readings[from..to].sum(reading => reading.amount)
    expect (x - bar_left - F64(metered) * per_amount).abs() < 0.0001
    expect texts_in(markup)[1] == meter.unit.volume(metered)
    budget_x = bar_left + bar_width * (if index < 2 { 0.25 } else { 1.0 })
    expect rects.size == 1 and is_near(rects[0], "x", budget_x - 1.0)
  }
}

// A gallon at the start of each of so many days from this one, and a reading in every minute.
fn daily_gallons(date: Str, count: Int) -> Meter {
  first = clock.parse("{date} 00:00") else panic("that's a date")
  readings = List.filled_by(count * 1440, at => {
    Reading { minute: first + at, amount: if at % 1440 == 0 { 1000 } else { 0 } }
  })

  Meter { unit: :gallons, readings }
}

test "a week shows its total, and its budget and verdict if it has one" {
  var meter = daily_gallons("2026-07-05", 30)
  _ = meter.readings.remove(20 * 1440 + 1)
  rules = "2026-07-01,,,6.9,\n2026-07-13,,,7,\n2026-07-27,,,,\n2026-08-03,,,0,"
  expect rows_in(sample_report(meter), rules).map(one => texts_in(one).join("|")) == [
    "Week of Jun 29|1 gal",
    "Week of Jul 6|7 gal|of 6.9 gal|Over",
    "Week of Jul 13|7 gal|of 7 gal|Within",
    "Week of Jul 20|7 gal|of 7 gal|Partly read",
    "Week of Jul 27|7 gal",
    "Week of Aug 3|1 gal|of 0 gal|Over",
  ]
}

test "the first and last weeks of the calendar get their bars, even with no water" {
  (date, label) = each(("0000-01-01", "Dec 27"), ("9999-12-31", "Dec 27"))
  var meter = daily_gallons(date, 1)
  meter.readings[0].amount = 0
  [only] = rows_in(sample_report(meter), "0000-01-01,none,,0,") else panic("that's one week")
  expect texts_in(only)[..2] == ["Week of {label}", "0 gal"] and not only.contains("NaN")
}
