// These tests run the real main on a simulated machine.
import server/scenarios { CommandResult, read_file, run_command, write_file }
import ./chart/reading { below, texts_in }
import ./clock
import ./fixtures { limits_csv, repeated, timetable_csv, yard_of }
import ./meter { Unit }
import ./pours { Pour, as_totals, day_by_day, days_in, on_days, once_each, quiet_days, readings_of }

fn with_tool(scene: fn()) {
  files = [
    ("readings.csv", "time,gallons\n2026-07-01 05:00,1.5\n2026-07-01 05:01,2\n"),
    ("plan.csv", timetable_csv("Lawn,daily,05:00,20\n")),
    ("bad.csv", "time,gallons\n2026-07-01 05:00,-1\n"),
  ]
  scenarios.run(main, autostart: false, files: files.map(file => (file.0, file.1.bytes)), scene)
}

fn refusal(message: Str) -> CommandResult {
  CommandResult { exit_code: 2, stderr: "yardwater: {message}\n" }
}

test "prints the chart, or saves the same one" with scenarios {
  with_tool(() => {
    printed = run_command("chart readings.csv plan.csv")
    expect printed.exit_code == 0 and printed.stderr.starts_with("Nothing is flagged.")
    expect printed.stdout.starts_with("<svg ") and printed.stdout.contains(">3.5 gal<")
    expect run_command("chart readings.csv plan.csv -o a.svg")
      == CommandResult { stderr: printed.stderr }
    expect read_file("a.svg") == printed.stdout
  })
}

test "says what's wrong with an input, and saves nothing" with scenarios {
  with_tool(() => {
    expect run_command("chart x plan.csv") == refusal(`"x": no such file or folder`)
    expect run_command("chart bad.csv plan.csv -o a.svg")
      == refusal("the readings, line 2: expected an amount from 0 to a billion")
    expect run_command("chart plan.csv readings.csv")
      == refusal("the timetable, line 1: expected the columns zone, days, start and minutes")
    expect read_file("a.svg") is none
  })
}

test "the chart never replaces an input" with scenarios {
  with_tool(() => {
    expect run_command("chart readings.csv plan.csv -o {each("./readings.csv", "plan.csv")}")
      == refusal("the chart would replace one of its inputs")
  })
}

test "the sample can be read, and replaces no file" with scenarios {
  with_tool(() => {
    expect run_command("sample demo") == CommandResult {}
    result = run_command("chart demo/readings.csv demo/timetable.csv -o a.svg")
    expect result.exit_code == 0 and result.stderr.starts_with("Back lawn jumped")

    before = read_file("readings.csv")
    expect run_command("sample .").exit_code == 3
    expect read_file("readings.csv") == before
  })
}

test "the sample writes neither file if either name is taken" with scenarios {
  (own, other) = each(("timetable.csv", "readings.csv"), ("readings.csv", "timetable.csv"))
  scenarios.run(main, autostart: false, files: [(own, "mine".bytes)], () => {
    expect run_command("sample .").exit_code == 3
    expect read_file(own) == "mine" and read_file(other) is none
  })
}

data Charted { findings: List<Text>, picture: Text }

// Runs the command, and checks that the saved chart gives the same findings as standard error.
fn charted(readings: Str, lines: Str, options: Str = "") -> Charted {
  write_file("readings.csv", readings)
  write_file("plan.csv", timetable_csv("{lines}\n"))
  result = run_command("chart readings.csv plan.csv -o water.svg{options}")
  expect result.exit_code == 0 and result.stdout == ""

  picture = read_file("water.svg") else panic("the chart was saved")
  texts = texts_in(picture).map(text => text.replace("&#39;", "'"))
  heading = texts.find("What to know") else panic("the chart has that heading")
  count = texts[heading + 1..].find_where(
    text => text.ends_with("up close") or text.ends_with("run by run")
  ) else panic("another section follows")
  in_chart = texts[heading + 1..].first_items(count).join(" ")
  findings = result.stderr.lines().map(line => "{line}")
  expect in_chart.replace(". ", " ") == findings.join(" ").replace(". ", " ")
  Charted { findings, picture }
}

fn charted_night(stretches: List<(Int, F64)>) -> Charted {
  charted(readings_of(day_by_day("00:00", [stretches])), "Front,Sat,20:00,20")
}

test "a cooler that refills every ten minutes is other use on a fine meter" with scenarios {
  night = repeated(12, [(4, 0.0), (1, 0.83), (9, 0.0), (1, 0.79), (9, 0.0), (1, 0.81), (5, 0.0)])
  morning = [(4, 0.0), (1, 0.83), (6, 0.0)]
    + once_each([0.03, 1.17, 0.26, 0.79])
    + [(9, 0.0), (1, 0.81), (5, 0.0), (1, 0.01), (1, 0.42), (2, 0.0), (1, 0.83), (9, 0.0)]
    + once_each([0.79, 2.09, 0.05])
    + [(7, 0.0), (1, 0.81), (5, 0.0)]
  with_tool(() => {
    found = charted_night(night + morning)
    expect found.findings[0].contains("The flow stopped on every night")
    expect texts_in(found.picture).join("|").contains("other use|38 gal|100%")
  })
}

test "a slow leak is found on a meter that counts whole gallons" with scenarios {
  night = repeated(36, [(4, 0.0), (1, 1.0), (5, 0.0)])
  morning: List<(Int, F64)> = [
    (4, 0.0),
    (1, 1.0),
    (7, 0.0),
    (1, 1.0),
    (1, 0.0),
    (1, 1.0),
    (9, 0.0),
    (1, 1.0),
  ]
    + [(6, 0.0), (1, 1.0), (2, 0.0), (1, 1.0), (9, 0.0), (1, 1.0), (1, 2.0), (8, 0.0), (1, 1.0)]
    + [(5, 0.0)]
  with_tool(() => {
    expect charted_night(night + morning).findings[0].starts_with("Flow never stopped on 1 night")
  })
}

test "a drip is found on a fine meter" with scenarios {
  drip = [(1, 0.01), (3, 0.0)]
  morning = repeated(2, drip)
    + once_each([0.01, 0.0, 0.0, 0.03, 1.18, 0.26, 0.0, 0.0])
    + repeated(3, drip)
    + once_each([0.01, 0.0, 0.01, 0.42])
    + repeated(3, drip)
    + once_each([0.01, 2.09, 0.05, 0.0])
    + repeated(3, drip)
  with_tool(() => {
    found = charted_night(repeated(90, drip) + morning)
    expect found.findings[0].starts_with("Flow never stopped on 1 night")
  })
}

// Six mornings of three zones, of which the last `heavy_days` have a broken head.
fn charted_yard(
  minutes: [Int; 3],
  sound: List<(Int, F64)>,
  broken: List<(Int, F64)>,
  heavy_days: Int = 3,
) -> Charted {
  days = List.filled_by(6, day => {
    [(10, 0.0)] + (if day < 6 - heavy_days { sound } else { broken }) + [(10, 0.0)]
  })

  charted(readings_of(day_by_day("04:50", days)), yard_of(minutes))
}

// The draw that each dot gives, zone by zone.
fn Charted.dots(self) -> List<F64> {
  texts_in(@picture, " gal/min</title></circle>").map(tip => {
    tip.cut_last(' ').1?.to_float() else panic("a dot's tip ends with its draw")
  })
}

// Apart from the minutes between one morning and the next, which have no readings.
fn Charted.titles(self) -> List<Text> {
  @findings.map(line => "{line.cut('.').0}").filter(title => not title.starts_with("No reading"))
}

fn thrice_each(draws: [F64]) -> List<F64> { draws.flat_map(draw => List.filled(3, draw)) }

fn with_minute_pauses(back: F64) -> List<(Int, F64)> {
  once_each([4.0])
    + [(19, 12.0), (1, 8.0), (1, back / 3.0), (19, back), (1, back * 2.0 / 3.0)]
    + [(1, 4.67), (9, 14.0), (1, 9.33)]
}

test "a pause of a minute doesn't hide a broken head" with scenarios {
  with_tool(() => {
    found = charted_yard([20, 20, 10], with_minute_pauses(6.0), with_minute_pauses(9.0))
    expect found.titles() == ["Back jumped 50%: look for a broken head"]
    expect found.dots() == thrice_each([12.0, 12.0, 6.0, 9.0, 14.0, 14.0])
  })
}

test "nor does a pause of 30 seconds" with scenarios {
  front = once_each([10.0]) + [(14, 12.0)]
  side = once_each([5.83]) + [(9, 7.0), (1, 1.17)]
  with_tool(() => {
    found = charted_yard(
      [15, 15, 10],
      front + [(1, 4.0), (14, 6.0), (1, 4.0)] + side,
      front + [(1, 5.0), (14, 9.0), (1, 6.0)] + side,
    )
    expect found.titles() == ["Back jumped 50%: look for a broken head"]
    expect found.dots() == thrice_each([12.0, 12.0, 6.0, 9.0, 7.0, 7.0])
  })
}

test "a pause of two minutes doesn't move the blame to another zone" with scenarios {
  front = once_each([4.0]) + [(11, 8.0), (1, 4.0), (1, 0.0)]
  back = once_each([4.0]) + [(7, 8.0), (1, 4.0), (1, 0.0)]
  with_tool(() => {
    found = charted_yard(
      [12, 8, 8],
      front + back + [(1, 5.0), (7, 10.0), (1, 5.0)],
      front + back + [(1, 7.5), (7, 15.0), (1, 7.5)],
    )
    expect found.titles() == ["Side jumped 50%: look for a broken head"]
    expect found.dots() == thrice_each([8.0, 8.0, 8.0, 8.0, 10.0, 15.0])
  })
}

test "with a pause, one heavy run gets its dot and no flag" with scenarios {
  with_tool(() => {
    found =
      charted_yard([20, 20, 10], with_minute_pauses(6.0), with_minute_pauses(9.0), heavy_days: 1)
    expect found.titles() == ["Nothing is flagged"]
    expect found.dots()[6..12] == [6.0, 6.0, 6.0, 6.0, 6.0, 9.0]
  })
}

test "a meter that counts whole gallons is understood when it's written in liters" with scenarios {
  run = repeated(10, [(1, 30.28), (1, 34.07)])
  morning = [(5, 0.0), (1, 3.79), (4, 0.0)] + run + [(10, 0.0)]
  readings = readings_of(day_by_day("04:50", List.filled(3, morning)), :liters)
  with_tool(() => {
    found = charted(readings, "Lawn,daily,05:00,20")
    expect found.titles() == ["Nothing is flagged"]
    expect found.picture.contains("Normally 32.2 L/min, 3 runs")
  })
}

test "two downloads that overlap in the night are refused, and not counted twice" with scenarios {
  night = [(10, 0.0), (20, 8.0)]
  earlier =
    readings_of(day_by_day("03:00", List.filled(2, night + [(30, 0.0)]) + [night + [(16, 0.0)]]))
  later =
    readings_of(day_by_day("03:00", [[], [], night + [(30, 0.0)]])).trim_prefix("time,gallons\n")
  with_tool(() => {
    write_file("readings.csv", earlier + later)
    expect run_command("chart readings.csv plan.csv -o a.svg")
      == refusal("the readings, line 168: 2026-07-08 03:00 isn't later than the reading before it")
    expect read_file("a.svg") is none
  })
}

test "clocks that go back with a minute missing still get a chart" with scenarios {
  summer = readings_of(day_by_day("00:00", [[(75, 0.0), (1, 1.6), (43, 0.0)]]))
  winter = readings_of(day_by_day("01:00", [[(40, 0.0), (1, 0.3), (259, 0.0)]]))
  readings = (summer + winter.trim_prefix("time,gallons\n")).replace("07-06", "11-01")
  with_tool(() => {
    found = charted(readings, "Front,Sat,20:00,20")
    expect found.findings[0].contains("The flow stopped on every night")
    expect found.picture.contains("The meter measured 1.9 gal")
  })
}

// Mornings from 04:50, with a hex digit for each minute's ticks. Amounts are rounded to `places`.
fn charted_ticks(unit: Unit, tick: F64, places: Int, mornings: [Str]) -> Charted {
  days = mornings.map(digits => {
    once_each(digits.bytes.map(digit => {
      count = digit.to_digit(16) else panic("that's a hex digit")
      (F64(count) * tick).to_fixed(places).to_float() else panic("that's a number")
    }))
  })

  charted(readings_of(day_by_day("04:50", days), unit), yard_of([20, 20, 10]))
}

test "a meter that counts 10 liters at a time is called too coarse, before any flag"
    with scenarios {
  mornings = [
    "00000000004454444544444544444434333333333333333333222212222200000000001000000100",
    "00000000004444454444444444444433333333333333333233222221222200000000000100000100",
    "00000000004444544444444544444433333333333333333333122222221200000001000000010000",
    "00100000004444544445444454444533333333333333343333221222222200000000000100000100",
    "00000000004544454444544454444544544544454454454445222122222200000000001000001000",
    "00000000004544454445444454444544544454454454445445212222222200000000000100000000",
    "00100000004454444544445444445444544454445444544454222212222200000000001000000100",
  ]
  with_tool(() => {
    expect charted_ticks(:liters, 10.0, 0, mornings).titles() == [
      "The meter counts in steps of 10 L: too coarse to judge the zones",
      "Back jumped 33%: look for a broken head",
    ]
  })
}

test "a meter that counts cubic feet gets no all-clear while it hides a broken head"
    with scenarios {
  mornings = [
    "00000000001212121211212121212111111211111111111112011011011000000000000010000000",
    "00000000001212121121212121121211111111111111111112010110110100000000000000010000",
    "00000000001212121121212121121211111111111112111111011011011000000001000000000000",
    "00000000002121212121212112121211111112111111111111111011011000000000000010000000",
    "00000000002121211212121212121212121221212121212121110110110100000000000000100000",
    "00000000001212121212121212121212121212121212122121101101101100000000000000000000",
    "00100000001212121121212121212121212121212121212121110110110100000000000000001000",
  ]
  with_tool(() => {
    found = charted_ticks(:gallons, 7.48, 2, mornings)
    expect found.findings[0]
      == "The meter counts in steps of 7.5 gal: too coarse to judge the zones. "
        + "The zones' totals and flags may be wrong, and a broken head missed. "
        + "No night had enough readings to check for a leak."
    expect not found.picture.contains("Nothing is flagged")
  })
}

test "whole gallons that were converted to liters aren't too coarse" with scenarios {
  mornings = [
    "0010000000bbbbbbbbbbbbbbbbbbbb88888888888888888888555555555500000010001010010100",
    "0010000000bbabbabbbabbbabbabbb78888788887888878888455555554500000011000010100100",
    "0010000000bbbbabbbbbabbbbbabbb88788888878888888788555555554500000011000010100100",
    "0010000000cbbbbbbbbcbbbbbbbbbb98888888888988888888555555555500000011000010100100",
    "0020000000bbbbbcbbbbbbcbbbbbcb88888988888889888888556555555500000010001010010100",
    "0010000000bbcbbbbbcbbbbbbcbbbb88889888888898888888555655555500000010001001010000",
    "0020000000bbbbbbcbbbbbbbbbbbbb88888888888889888888555555555500000010001001010000",
  ]
  with_tool(() => {
    expect charted_ticks(:liters, 3.785411784, 1, mornings).titles() == ["Nothing is flagged"]
  })
}

// From 04:50 to 06:09, with some indoor use around three zones that draw these flows.
fn morning_of(front: F64, back: F64, side: F64) -> List<(Int, F64)> {
  [(2, 0.0), (1, 1.61), (7, 0.0), (20, front), (20, back), (10, side)]
    + [(6, 0.0), (2, 0.6), (2, 0.0), (8, 0.4), (2, 0.0)]
}

fn after_five_sound_mornings(later: List<List<(Int, F64)>>) -> Charted {
  charted(
    readings_of(day_by_day("04:50", List.filled(5, morning_of(11.0, 8.0, 5.0)) + later)),
    yard_of([20, 20, 10]),
  )
}

test "a zone that stops while its neighbors go on gets a warning and a badge" with scenarios {
  with_tool(() => {
    found = after_five_sound_mornings(List.filled(2, morning_of(11.0, 0.0, 5.0)))
    expect found.titles() == ["Back hasn't run since Jul 10"]
    expect found.findings[0]
      == "Back hasn't run since Jul 10. It missed 2 waterings. "
        + "Unless it was turned off, look for a dead valve."
    expect found.picture.count(">Stopped<") == 1
  })
}

test "one missed watering and two rain days aren't a stop" with scenarios {
  rain = morning_of(0.0, 0.0, 0.0)
  with_tool(() => {
    found = after_five_sound_mornings([morning_of(11.0, 0.0, 5.0), rain, rain])
    expect found.titles() == ["Nothing is flagged"] and not found.picture.contains(">Stopped<")
  })
}

test "nor are one missed watering and readings that end partway through the next" with scenarios {
  cut_short = morning_of(11.0, 8.0, 5.0)[..4] + [(11, 8.0)]
  with_tool(() => {
    found = after_five_sound_mornings([morning_of(11.0, 8.0, 0.0), cut_short])
    expect found.titles() == ["Nothing is flagged"]
  })
}

test "a zone that jumped and then stopped gets both warnings and both badges" with scenarios {
  later = [11.2, 11.2, 0.0, 0.0].map(back => morning_of(15.0, back, 5.0))
  with_tool(() => {
    found = charted(
      readings_of(day_by_day("04:50", List.filled(4, morning_of(15.0, 8.0, 5.0)) + later)),
      yard_of([20, 20, 10]),
    )
    expect found.titles()
      == ["Back jumped 40%: look for a broken head", "Back hasn't run since Jul 11"]
    card = below(below(found.picture, "run by run").cut_text(">Side<").0, ">Back<")
    expect card.contains(">▲ Broken head?<") and card.contains(">Stopped<")
  })
}

// Front waters for 20 minutes and Back for 25, with 420 gallons in all.
fn front_and_back(is_on: Bool) -> List<(Int, F64)> {
  if is_on { [(20, 11.0), (25, 8.0)] } else { [(45, 0.0)] }
}

// A gallon from a tap, between so many dry minutes.
fn tap(before: Int, after: Int) -> List<(Int, F64)> {
  [(before, 0.0), (1, 0.3), (1, 0.7), (after, 0.0)]
}

test "limits that name an unknown zone are refused, and nothing is saved" with scenarios {
  morning = [(10, 0.0)] + front_and_back(true) + tap(7, 2)
  with_tool(() => {
    write_file("readings.csv", readings_of(day_by_day("04:50", List.filled(3, morning))))
    write_file("plan.csv", timetable_csv(yard_of([20, 25])))
    write_file(
      "limits.csv",
      limits_csv("2026-07-06,Mon Wed Fri,,2000,Back\n2026-08-01,none,,1500,Back;Orchard\n"),
    )
    expect run_command("chart readings.csv plan.csv --limits limits.csv -o a.svg")
      == refusal(`the limits, line 3: the timetable has no zone called "Orchard"`)
    expect run_command("chart readings.csv plan.csv --limits x -o a.svg")
      == refusal(`"x": no such file or folder`)
    expect read_file("a.svg") is none
  })
}

test "the chart never replaces the limits" with scenarios {
  text = limits_csv("2026-07-06,Sat,,,\n")
  with_tool(() => {
    write_file("limits.csv", text)
    expect run_command("chart readings.csv plan.csv --limits limits.csv -o ./limits.csv")
      == refusal("the chart would replace one of its inputs")
    expect read_file("limits.csv") == text
  })
}

fn charted_with_limits(readings: Str, lines: Str, rules: Str) -> Charted {
  write_file("limits.csv", limits_csv("{rules}\n"))
  charted(readings, lines, " --limits limits.csv")
}

// Whether that many days after Monday, July 6 is a Monday, a Wednesday or a Friday.
fn is_watering_day(day: Int) -> Bool { day % 7 is 0 | 2 | 4 }

const watering_days = "Mon Wed Fri"
const front_then_back = yard_of([20, 25], watering_days)

test "a timer that's late is judged by the meter's clock" with scenarios {
  mornings =
    List.filled_by(5, day => [(22, 0.0)] + front_and_back(is_watering_day(day)) + tap(8, 3))
  with_tool(() => {
    found = charted_with_limits(
      readings_of(day_by_day("05:10", mornings)),
      "Front,Mon Wed Fri,05:15,20\nBack,Mon Wed Fri,05:35,25",
      "2026-07-06,Mon Wed Fri,18:00-06:00,,",
    )
    expect found.findings[0]
      == "Sprinklers ran outside the allowed times on 3 days. Back used 408 gal then, last on Jul 10."
    expect not found.picture.contains("Nothing is flagged")
  })
}

test "one forbidden minute breaks no limit, and nor does an exempt zone" with scenarios {
  mornings = List.filled_by(12, day => {
    is_on = is_watering_day(day)
    [(10, 0.0)] + front_and_back(is_on) + [(16, if is_on { 6.0 } else { 0.0 })] + tap(7, 2)
  })

  with_tool(() => {
    found = charted_with_limits(
      readings_of(day_by_day("04:50", mornings)),
      "{front_then_back}\nRose drip,Mon Wed Fri,05:45,16",
      "2026-07-06,Mon Wed Fri,18:00-06:00,,\n2026-07-15,Wed,,,rose drip",
    )
    expect found.findings[0]
      == "Sprinklers ran outside the allowed times on 1 day. "
        + "Front, Back used 420 gal then, last on Jul 17."
  })
}

test "a run that passes midnight is judged by each minute's own date" with scenarios {
  nights = List.filled_by(5, day => [(10, 0.0)] + front_and_back(is_watering_day(day)) + tap(10, 3))
  readings =
    readings_of(on_days([0], "00:00", tap(25, 3)) + day_by_day("23:20", nights + [[(40, 0.0)]]))
  with_tool(() => {
    found = charted_with_limits(
      readings,
      "Front,Mon Wed Fri,23:30,20\nBack,Mon Wed Fri,23:50,25",
      "2026-07-07,Mon Wed Fri,,,",
    )
    expect found.findings[0]
      == "Sprinklers ran outside the allowed times on 3 days. Back used 360 gal then, last on Jul 11."
  })
}

// From 04:50 to 05:55 on so many days from July 6.
fn short_mornings(count: Int) -> Text {
  readings_of(
    day_by_day(
      "04:50",
      List.filled_by(count, day => [(10, 0.0)] + front_and_back(is_watering_day(day)) + tap(7, 2)),
    )
  )
}

test "a week has the budget that's in force on its Monday" with scenarios {
  with_tool(() => {
    found = charted_with_limits(
      short_mornings(12),
      front_then_back,
      "2026-07-06,,,1000,\n2026-07-08,,,1100,",
    )
    expect found.findings[0]
      == "Over budget in 2 weeks. The week of Jul 6 used 1,267 gal, 267 gal over. "
        + "Run times 22% shorter would have saved that."
  })
}

test "a week that uses exactly its budget breaks no limit" with scenarios {
  days = List.filled_by(8, day => {
    morning = [(300, 0.0)] + front_and_back(is_watering_day(day)) + tap(7, 6)
    morning + match day {
      1 => [(360, 0.0), (10, 2.0), (710, 0.0)]
      3 => [(440, 0.0), (15, 4.0), (625, 0.0)]
      7 => []
      else => [(1080, 0.0)]
    }
  })

  with_tool(() => {
    found = charted_with_limits(
      readings_of(day_by_day("00:00", days)),
      front_then_back,
      "2026-07-06,Mon Wed Fri,18:00-09:00,1347,",
    )
    expect found.findings[0].starts_with("Nothing is flagged.")
    expect found.findings[1..] == [
      "No broken limit was found. Weeks read in full: 1 of 2.",
      "The week of Jul 13 has at most 926 gal left. It has used 421 gal of 1,347 gal.",
    ]
  })
}

test "the last note says what's left of the week's budget" with scenarios {
  with_tool(() => {
    found = charted_with_limits(short_mornings(10), front_then_back, "2026-07-01,,,1500,")
    expect found.findings.last()
      == "The week of Jul 13 has at most 657 gal left. It has used 843 gal of 1,500 gal."
  })
}

test "a leak that's larger than the excess is what to mend" with scenarios {
  morning = [(420, 0.3), (20, 11.3), (25, 8.3), (15, 0.3)]
  with_tool(() => {
    found = charted_with_limits(
      readings_of(day_by_day("00:00", List.filled(3, morning))),
      "Front,daily,07:00,20\nBack,daily,07:20,25",
      "2026-07-06,,,1500,",
    )
    expect found.findings[0].starts_with("Flow never stopped on 3 nights")
    expect found.findings[1]
      == "Over budget in 1 week. The week of Jul 6 used 1,692 gal, 192 gal over. "
        + "Mending the leak would have saved that."
  })
}

// The week to Sunday, November 1, when 01:00 comes twice, with a gallon in each minute of that
// hour's second pass. The rows from `from` to `to` minutes into its first are blank or left out.
fn long_week(column: Str, from: Int, to: Int, is_blank: Bool) -> Text {
  monday = clock.parse("2026-10-26 00:00") else panic("that's a time")
  change = 6 * clock.minutes_per_day + 120
  is_total = column == "total_gallons"
  var text = "time,{column}\n", dial = 0
  for elapsed in 0..clock.minutes_per_week + (if is_total { 61 } else { 60 }) {
    time = clock.format(monday + (if elapsed < change { elapsed } else { elapsed - 60 }))
    amount = if change <= elapsed < change + 60 { 1 } else { 0 }
    if not (from <= elapsed - change + 60 < to) {
      text.add("{time},{if is_total { dial } else { amount }}\n")
    } else if is_blank {
      text.add("{time},\n")
    }

    dial += amount
  }

  text
}

test "a week isn't read in full unless the hour that repeats was read both times" with scenarios {
  (from, to, is_blank, count) = each(
    (0, 0, false, 1),
    (20, 21, false, 0),
    (59, 60, false, 0),
    (70, 110, false, 0),
    (60, 120, true, 0),
  )
  readings = long_week(each("gallons", "total_gallons"), from, to, is_blank)
  with_tool(() => {
    found = charted_with_limits(readings, front_then_back, "2026-10-26,,,100,")
    expect found.findings[1].contains("Weeks read in full: {count} of 1.")
  })
}

// From 04:30 to 07:29 on six watering days. The last ones go on like this once Back has run.
fn side_ending(endings: [List<(Int, F64)>]) -> List<Pour> {
  sound: List<(Int, F64)> = [(10, 5.0)]
  days = days_in(0, 12).filter(day => is_watering_day(day))
  var pours = on_days(days, "04:30", tap(5, 173))
  for turn, ending in List.filled(6 - endings.size, sound) + endings {
    pours.append(on_days([days[turn]], "05:00", front_and_back(true) + ending))
  }

  pours
}

fn charted_endings(endings: [List<(Int, F64)>]) -> Charted {
  charted(readings_of(side_ending(endings)), yard_of([20, 25, 10], watering_days))
}

test "a zone's run-ons are added up in its warning" with scenarios {
  with_tool(() => {
    found = charted_endings([[(55, 5.0)], [(70, 5.0)]])
    expect found.findings[0]
      == "Side kept running 2 times: look for a sticking valve. "
        + "That used 525 gal in 105 min, last on Jul 17."
    expect not found.picture.contains("Nothing is flagged")
  })
}

test "30 minutes are a run-on, and 29 aren't" with scenarios {
  with_tool(() => {
    expect charted_endings([[(40, 5.0)], [(40, 5.0)], [(40, 5.0)]]).findings[0]
      == "Side kept running 3 times: look for a sticking valve. "
        + "That used 450 gal in 90 min, last on Jul 17."
    expect charted_endings([[(39, 5.0)], [(39, 5.0)]]).titles() == ["Nothing is flagged"]
  })
}

test "a shower adds nothing to a run-on, and a minute with no reading ends it" with scenarios {
  readings = readings_of(side_ending([[(25, 5.0), (10, 7.2), (25, 5.0)], [(80, 5.0)]]))
    .replace("2026-07-17 06:35,5\n", each("", "2026-07-17 06:35,\n"))
  with_tool(() => {
    expect charted(readings, yard_of([20, 25, 10], watering_days)).findings[0]
      == "Side kept running 2 times: look for a sticking valve. "
        + "That used 450 gal in 90 min, last on Jul 17."
  })
}

test "a valve that stays open under the next zone's run is known by its draw" with scenarios {
  with_tool(() => {
    found = charted_endings([[(10, 13.0), (40, 8.0)], [(10, 13.0), (60, 8.0)]])
    expect found.findings[0].starts_with("Side jumped 160%")
    expect found.findings[1]
      == "Back kept running 2 times: look for a sticking valve. "
        + "That used 800 gal in 100 min, last on Jul 17."
  })
}

test "a flow that's like no zone's, or that starts after a pause, isn't told" with scenarios {
  ending: List<(Int, F64)> = each([(10, 5.0), (60, 3.0)], [(10, 5.0), (10, 0.0), (60, 5.0)])
  with_tool(() => {
    expect charted_endings([ending, ending]).titles() == ["Nothing is flagged"]
  })
}

test "run-ons are told in liters too" with scenarios {
  pours = side_ending([[(50, 5.0)], [(60, 5.0)]]).map(one => Pour { ..one, flow: one.flow * 4.0 })
  readings = readings_of(pours, :liters)
  with_tool(() => {
    expect charted(readings, yard_of([20, 25, 10], watering_days)).findings[0]
      == "Side kept running 2 times: look for a sticking valve. "
        + "That used 1,800 L in 90 min, last on Jul 17."
  })
}

// What the chart's legend gives for this source.
fn Charted.total(self, name: Str) -> Text {
  texts = texts_in(@picture)
  texts[1 + (texts.find(name) else panic("the legend has each source"))]
}

test "a zone that had company only after it burst keeps its sound runs" with scenarios {
  pours = on_days([1, 3, 5, 7, 9, 11, 13], "05:00", [(20, 12.0)])
    + on_days([0, 2, 4], "05:20", [(15, 8.0)])
    + on_days([7, 9, 11], "05:20", [(15, 20.0)])
  with_tool(() => {
    found = charted(
      readings_of(pours + quiet_days(14, "04:00", 180)),
      "Front,odd,05:00,20\nBack,Mon Wed Fri,05:20,15",
    )
    expect found.titles() == ["Back jumped 150%: look for a broken head"]
    expect found.findings[0].ends_with(
      "It drew 20 gal/min on 3 runs since Jul 13, against its normal 8 gal/min. "
        + "That's 540 gal extra."
    )
    expect found.picture.contains("Normally 8 gal/min, 6 runs")
    expect found.total("Back") == "1,260 gal"
  })
}

const usual_yard = yard_of([20, 15, 10])
const usual_round: List<(Int, F64)> = [(20, 12.0), (15, 8.0), (10, 5.0)]

test "a dial that's a minute late each night doesn't hide a leak" with scenarios {
  pours = on_days(days_in(0, 14), "05:00", usual_round)
    + on_days(days_in(10, 14), "00:00", [(100, 1.0), (1, 0.0), (1, 2.0), (1338, 1.0)])
  with_tool(() => {
    found = charted(as_totals(readings_of(pours + quiet_days(14, "00:00", 1440))), usual_yard)
    expect found.titles() == ["Flow never stopped on 4 nights: look for a leak"]
    expect found.findings[0].contains("first on Jul 16 and last on Jul 19, 2026, at 1 gal/min.")
  })
}

test "a dry minute is late only after five wet ones, and before half again as much" with scenarios {
  odd_minutes: List<List<F64>> = [
    [0.0, 2.0],
    [0.0, 1.5],
    [0.0, 1.49],
    [0.0, 0.0, 3.0],
    [0.0, 2.0, 1.0, 1.0, 1.0, 0.0, 2.0],
    [0.0, 2.0, 1.0, 1.0, 1.0, 1.0, 0.0, 2.0],
  ]
  var pours = List<Pour>()
  for day, odd in odd_minutes {
    pours.append(on_days([day], "00:00", [(100, 1.0)] + once_each(odd) + [(320 - odd.size, 1.0)]))
  }

  with_tool(() => {
    expect charted(
      readings_of(pours + quiet_days(14, "00:00", 430)),
      "Front,Sun,20:00,20",
    ).findings[0]
      .starts_with(
        "Flow never stopped on 3 nights: look for a leak. "
          + "It ran all night first on Jul 6 and last on Jul 11, 2026"
      )
  })
}

// A week of the usual yard, and then one in which Front draws this much.
fn front_changing_to(gallons: F64) -> List<Pour> {
  on_days(days_in(0, 7), "05:00", usual_round)
    + on_days(days_in(7, 14), "05:00", [(20, gallons)] + usual_round[1..])
}

test "a toilet that runs until soon after the watering is no zone's draw" with scenarios {
  toilet = on_days(days_in(6, 14), "22:00", [(120, 2.0)])
    + on_days(days_in(7, 14), "00:00", [(each(7, 8) * 60, 2.0)])
  quiet = quiet_days(14, "00:00", 540) + on_days(days_in(0, 14), "21:50", [(130, 0.0)])
  with_tool(() => {
    readings = readings_of(front_changing_to(10.0) + toilet + quiet)
    found = charted(readings, usual_yard)
    expect found.titles()
      == ["Front dropped 17%", "Flow never stopped on 7 nights: look for a leak"]
    expect found.dots()
      == List.filled(7, 12.0) + List.filled(7, 10.0) + List.filled(14, 8.0) + List.filled(14, 5.0)
  })
}

test "nor is one leak that lasts through two waterings" with scenarios {
  leak = on_days([10], "04:00", [(27 * 60, 2.0)])
  with_tool(() => {
    found = charted(
      readings_of(front_changing_to(16.0) + leak + quiet_days(14, "00:00", 1440)),
      usual_yard,
    )
    expect found.titles() == [
      "Front jumped 33%: look for a broken head",
      "Flow never stopped on 1 night: look for a leak",
    ]
    expect found.findings[0].ends_with("That's 560 gal extra.")
  })
}

test "a zone that starts in the place of one that's turned off keeps its water" with scenarios {
  pours = on_days([0, 2, 4], "05:00", [(40, 4.0), (20, 12.0)])
    + on_days([7, 9, 11], "05:00", [(20, 12.0)])
    + on_days([1, 3, 6, 8, 10, 13], "20:00", [(30, 3.0)])
  quiet = quiet_days(14, "04:00", 180) + on_days(days_in(0, 14), "19:30", [(90, 0.0)])
  with_tool(() => {
    found = charted(
      readings_of(pours + quiet),
      "Front,Mon Wed Fri,05:00,40\nBack,Mon Wed Fri,05:40,20\nBeds,Tue Thu Sun,20:00,30",
    )
    expect found.titles() == ["Front hasn't run since Jul 10"]
    expect found.findings[0].contains("It missed 3 waterings.")
    expect found.total("Back") == "1,440 gal"
  })
}

test "the time that's gained by skipping a zone is no error of the clock" with scenarios {
  pours = on_days(days_in(0, 7), "05:00", usual_round)
    + on_days(days_in(7, 14), "05:00", usual_round[1..])
  with_tool(() => {
    found = charted(readings_of(pours + quiet_days(14, "04:00", 180)), usual_yard)
    expect found.titles() == ["Front hasn't run since Jul 12"]
    expect found.findings[0].contains("It missed 7 waterings.")
  })
}

test "a burst drip line is found on a meter that counts whole gallons" with scenarios {
  pours = on_days(days_in(0, 7), "05:00", [(20, 12.0), (60, 0.5)])
    + on_days(days_in(7, 14), "05:00", [(20, 12.0), (60, 3.0)])
  with_tool(() => {
    readings = readings_of(pours + quiet_days(14, "04:00", 210), tick: 1000)
    found = charted(readings, "Lawn,daily,05:00,20\nDrip,daily,05:20,60")
    expect found.titles() is [only] and only.starts_with("Drip jumped ")
    expect found.total("Drip") == "1,470 gal"
    expect found.dots()[14..21].all(draw => 0.48 <= draw <= 0.52)
  })
}

test "so it is if those gallons were converted to liters" with scenarios {
  sound = [(10, 0.0), (20, 45.4)] + repeated(30, [(1, 0.0), (1, 3.8)]) + [(10, 0.0)]
  burst: List<(Int, F64)> = [(10, 0.0), (20, 45.4), (60, 11.4), (10, 0.0)]
  readings =
    readings_of(day_by_day("04:50", List.filled(4, sound) + List.filled(3, burst)), :liters)
  with_tool(() => {
    found = charted(readings, "Lawn,daily,05:00,20\nDrip,daily,05:20,60")
    expect found.titles() is [only] and only.starts_with("Drip jumped ")
  })
}
