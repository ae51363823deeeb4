import ../fixtures { audit_of, day, meter_of, repeated, report_of }
import ../meter { Meter }
import ./page
import ./reading { below, elements, number_in }

// From Thursday, January 1, 1970. The lawn runs from 05:00 to 05:20, and the beds until 05:50.
fn four_days(tap: F64 = 0.4) -> Meter {
  meter_of(repeated(4, day([(20, 10.0), (30, 6.0), (400, 0.0), (5, tap)])))
}

fn strips_of(meter: Meter, rules: Str) -> List<Text> {
  shown = report_of(meter, "Lawn,daily,5:00,20\nBeds,daily,5:20,30")
  picture = page.render(shown, audit_of(shown, rules))
  section = below(picture, "day by day")
  expect section.count(`<pattern id="forbidden"`) == 1
  section.split_text(" Jan ").list()[1..].map(strip => "{strip}")
}

// The minutes of the day that each such rectangle covers, less its `padding` on each side.
fn spans_in(strip: Str, paint: Str, padding: F64 = 0.0) -> List<(Int, Int)> {
  elements(strip, "rect").filter(rect => rect.cut('>').0.contains(paint)).map(rect => {
    (x, width) = (number_in(rect, "x"), number_in(rect, "width"))
    (minute_at(x + padding), minute_at(x + width - padding))
  })
}

fn minute_at(x: F64) -> Int {
  ((x - 124.0) / 0.6).round().to_int() else panic("it's on the page")
}

fn hatched(strip: Str) -> List<(Int, Int)> { spans_in(strip, "url(#forbidden)") }

fn framed(strip: Str) -> List<(Int, Int)> { spans_in(strip, "stroke=\"{svg.alarm_color}\"", 1.5) }

test "a strip is hatched at just its forbidden times, and framed where a zone broke them" {
  rules = "1970-01-02,,18:00-05:10,,\n1970-01-03,Sun,,,Lawn\n1970-01-04,Sun,05:01-05:49,,"
  strips = strips_of(four_days(), rules)
  expect strips.map(strip => hatched(strip))
    == [[], [(310, 1080)], [(0, 1440)], [(0, 301), (349, 1440)]]
  expect strips.map(strip => framed(strip)) == [[], [(310, 350)], [(320, 350)], []]
  expect strips[1].contains(">Forbidden watering from 05:10 to 05:50<")
}

test "a run that starts and ends outside the allowed hours gets a frame at each end" {
  strip = strips_of(four_days(), "1970-01-01,,05:01-05:19,,Beds")[0]
  expect framed(strip) == [(300, 301), (319, 320)]
}

test "the hatching is over the missing minutes, and under the water" {
  var meter = four_days()
  meter.readings.remove_range(600, 660)
  strip = strips_of(meter, "1970-01-01,none,,,")[0]
  (under, some(over)) = strip.cut_text("url(#forbidden)") else panic("the day is forbidden")
  expect spans_in(under, "#ece8dd") == [(600, 660)] and over.contains(`class="layers"`)
}

test "a meter that's too coarse gets the hatching and no frames" {
  strips = strips_of(four_days(tap: 2.0), "1970-01-01,none,,,")
  expect strips.all(strip => hatched(strip) == [(0, 1440)] and framed(strip).is_empty())
}

test "without limits, the chart says nothing of forbidden times or a budget" {
  picture = page.render(report_of(four_days(), "A,daily,5:00,20"))
  expect not picture.lower_ascii().contains(each("forbidden", "budget", "limit"))
}
