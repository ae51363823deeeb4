import ../fixtures { day, lawn_days, meter_of, report_of, sample_report }
import ../meter { Meter }
import ../sample { Household }
import ./reading { attribute, below, element_before, elements, number_in }

// For each minute of a plot, the bottom and top of each shape that covers it. This reads the SVG's
// paths as a viewer would: a level edge is a top if it runs to the right, and otherwise a bottom.
fn columns_in(plot: Str) -> List<List<(Int, Int)>> {
  var columns = List.filled(1440, List<(Int, Int)>())
  for path in plot.split_text(` d="`).list()[1..] {
    var tops = Map<Int, Int>(), x = 0, y = 0
    spaced =
      path.cut('"').0.replace("M", " M").replace("V", " V").replace("H", " H").replace("Z", "")
    for word in spaced.words() {
      value = word.trim_chars(ascii_set("MVH")).to_int() else panic("that's a number")
      if word[0] == 'H' {
        for minute in x..value { tops[minute] = y }
        for minute in value..x { columns[minute].push((y, tops[minute])) }
      }

      if word[0] is 'M' | 'H' { x = value } else { y = value }
    }
  }

  columns
}

// The meter starts at a midnight, and has readings on each day.
fn expect_drawn_exactly(meter: Meter) {
  picture = render(sample_report(meter))
  strips = below(picture, "day by day")
  columns = strips.split_text(`class="layers"`)
    .list()[1..]
    .flat_map(plot => columns_in(plot.cut_text("</g>").0))

  var metered = List.filled(columns.size, 0)
  for reading in meter.readings {
    metered[reading.minute - meter.first_minute()] = reading.amount
  }

  for minute, column in columns {
    var height = 0
    for (bottom, top) in column {
      expect bottom == height and top > bottom
      height = top
    }

    expect height == metered[minute]
  }
}

test "the shapes in the file stack up to the reading, in every minute" {
  (meter, _) = sample.troubled().simulate()
  expect_drawn_exactly(meter)
}

test "the shapes stack up to the reading for any flow, with gaps in it" (
  flows: List<(u8, u32)>,
  missing: List<u8>,
) {
  stretches = flows.map(((minutes, flow)) => (Int(minutes) % 30, F64(flow) / 1000.0))
  var meter = meter_of([(1, 0.0)] + stretches.first_items(40))
  meter.readings.retain(
    reading => reading.minute == 0 or not missing.any(gap => gap == reading.minute)
  )
  expect_drawn_exactly(meter)
}

test "a zone's name can't add markup" {
  meter = meter_of([(300, 0.0), (20, 9.1), (100, 0.0)])
  picture = render(report_of(meter, "<b>&,daily,5:00,20"))
  expect picture.contains("&lt;b&gt;&amp;") and not picture.contains("<b>")
}

fn lawn_chart(stretches: [(Int, F64)]) -> Text { render(report_of(meter_of(stretches))) }

test "the page gives the totals and the findings" {
  picture = lawn_chart([(300, 0.1), (20, 9.1), (10, 0.1), (10, 2.1), (60, 0.1)])
  expect picture.contains("The meter measured 240 gal, and the sprinklers took 75% of it.")
  for words in ["Lawn", "180 gal", "Leak", "40 gal", "Household and other use", "20 gal"] {
    expect picture.contains(">{words}<")
  }

  expect picture.contains("Flow never stopped on 1 night")
}

test "a meter that never moved still gets a chart" {
  picture = lawn_chart([(each(1, 2000), 0.0)])
  expect picture.contains("measured 0 gal") and not picture.contains("NaN")
}

test "the close-up is of the last run, and marks the normal draw only if that run is flagged" {
  healthy = lawn_chart(lawn_days(3, 9.1) + lawn_days(1, 13.0))
  close_up = below(healthy, "up close").cut_text("day by day").0
  expect close_up.contains(">Sun Jan 4<") and not close_up.contains("normal draw")
  expect lawn_chart(lawn_days(2, 9.1) + lawn_days(2, 13.0)).contains(">normal draw<")
}

test "a zone's card has a dot for each run, and a flag only after two odd ones" {
  one_odd = lawn_chart(lawn_days(3, 9.1) + lawn_days(1, 13.0))
  expect one_odd.count("<circle") == 4 and one_odd.contains("Normally 9.1 gal/min, 4 runs")
  expect not one_odd.lower_ascii().contains("broken head")
  expect lawn_chart(lawn_days(2, 9.1) + lawn_days(2, 13.0)).contains("Broken head?")
  expect lawn_chart(lawn_days(2, 9.1) + lawn_days(2, 13.0) + lawn_days(2, 9.1))
    .contains("Past jump")
  expect lawn_chart(lawn_days(2, 9.1) + lawn_days(2, 6.0)).contains("Low draw")
}

test "the overnight card counts the nights when the flow never stopped" {
  dry = lawn_chart(lawn_days(2, 9.1))
  expect dry.contains("Stopped on every night") and not dry.contains("Leak?")
  leaking = lawn_chart(lawn_days(2, 9.1) + [(400, 0.3)])
  expect leaking.contains("Never stopped on 1 of 3 nights") and leaking.contains("Leak?")
}

table Draw | percent: F64 {
  low      | 70.0
  normal   | 100.0
  high     | 140.0
}

type Days = List<(Draw, Draw)> where it.size <= 6

// The runs of the last stretch of two or more that are odd in the same way.
fn flagged_runs(draws: [Draw]) -> List<Int> {
  var flagged = List<Int>(), from = 0
  for same in draws.chunks_by(draw => draw) {
    if same.size >= 2 and same[0] != :normal {
      flagged = List.filled_by(same.size, at => from + at)
    }

    from += same.size
  }

  flagged
}

test "each zone's card and finding show its own runs and its own flag" (later: Days) {
  days = List.filled(4, (Draw.normal, Draw.normal)) + later
  var stretches = List<(Int, F64)>()
  for (lawn, beds) in days {
    stretches.append(day([(30, lawn.percent * 0.11), (870, 0.0), (30, beds.percent * 0.06)]))
  }

  lines = "Lawn,daily,5:00,30\nBeds,daily,20:00,30"
  picture = render(report_of(meter_of(stretches), lines))
  (above, some(cards)) = picture.cut_text("run by run") else panic("the chart has that heading")
  (name, next, gallons, draws) = each(
    ("Lawn", "Beds", 11.0, days.map(both => both.0)),
    ("Beds", "Overnight flow", 6.0, days.map(both => both.1)),
  )
  card = below(cards, ">{name}<").cut_text(">{next}<").0
  flagged = flagged_runs(draws)
  direction = flagged.first().map(run => draws[run])
  expect card.contains("▲") == (direction == :high) and card.contains("▼") == (direction == :low)
  expect above.contains(">{name} jumped ") == (direction == :high)
  expect above.contains(">{name} dropped ") == (direction == :low)

  dots = elements(card, "circle").map(dot => "{dot.cut_text("</circle>").0}")
  expect dots.size == draws.size
  for run, dot in dots {
    expect dot.contains(": {gallons * draws[run].percent / 100.0} gal/min")
    expect dot.contains(svg.alarm_color) == flagged.has(run)
    expect dot.contains(`fill="#ffffff"`) == (draws[run] != :normal and not flagged.has(run))
  }
}

test "each source's water is drawn under its own name, in the color of its key" {
  (meter, _) = sample.troubled().simulate()
  shown = sample_report(meter)
  (above, some(strips)) = render(shown).cut_text("day by day") else panic("it has that heading")
  var colors = Set<Text>()
  for layer, name in [
    "Leak",
    "Front lawn",
    "Back lawn",
    "Side strip",
    "Vegetable beds",
    "Rose drip",
    "Household and other use",
  ] {
    color = attribute(element_before(above, "rect", ">{name}</text>"), "fill")
    colors.add(color)

    var drawn = List<Int>()
    for plot in strips.split_text(`class="layers"`).list()[1..] {
      paths = plot.cut_text("</g>").0.split_text("<path").filter(path => path.contains(">{name}<"))
      expect paths.all(path => path.contains("fill=\"{color}\""))
      drawn.append(
        columns_in(paths.join("")).map(column => column.sum(((bottom, top)) => top - bottom))
      )
    }

    expect drawn == shown.minutes.map(minute => minute.split.layers[layer])
  }

  expect colors.size == 7
}

test "just the nights whose flow never stopped are pink" {
  wet_nights = [each(false, true), each(false, true), each(false, true)]
  picture = lawn_chart(wet_nights.map(is_wet => (1440, if is_wet { 0.3 } else { 0.0 })))
  days = below(picture, "day by day").split_text(" Jan ").list()[1..]
  expect days.map(strip => strip.contains("#fcedea")) == wet_nights[..]
}

// The card of Beds, which runs from 05:20 at each draw for so many minutes.
fn beds_card(runs: [(Int, F64)]) -> Text {
  var stretches = List<(Int, F64)>()
  for (minutes, draw) in List.filled(5, (20, 6.1)) + runs {
    stretches.append(day([(20, 14.3), (minutes, draw)]))
  }

  lines = "Lawn,daily,5:00,20\nBeds,daily,5:20,20"
  picture = render(report_of(meter_of(stretches), lines))
  cards = below(picture, "run by run")
  (lawn, some(rest)) = cards.cut_text(">Beds<") else panic("each zone has a card")
  expect not lawn.contains("Sticking")
  rest.cut_text(">Overnight flow<").0
}

test "a card says Sticking after run-ons on two runs, and not on one" {
  expect not beds_card([(120, 6.1)]).contains(`class="alarm"`)
  expect beds_card([(120, 6.1), (120, 6.1)]).count(">Sticking<") == 1
}

test "a third badge is under the other two, and clear of the dots" {
  card = beds_card([(120, 6.1), (120, 6.1), (20, 9.1), (20, 9.1), (20, 0.0), (20, 0.0)])
  heights = [">▲ Broken head?<", ">Stopped<", ">Sticking<"].map(words => {
    expect card.contains(words)
    number_in(element_before(card, "text", words), "y")
  })

  expect heights[0] + 14.0 < heights[1] and heights[1] + 14.0 < heights[2]
  expect number_in(element_before(card, "circle", ": 9.1 gal/min"), "cy") > heights[2] + 8.0
}
