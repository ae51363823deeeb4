import ./clock { Minute }
import ./findings
import ./fixtures { audit_of, in_words, sample_report }
import ./homes { Home }
import ./limits { Hours, Rule }
import ./sample { Household }

// A row of limits that begins so many days after the one before.
data Row { wait: Wait, days: Choice, hours: (Edge, Edge), budget: Budget?, exempt: [Bool; 5] }

type Wait = Int where 1 <= it <= 6
type Budget = Int where 0 <= it <= 4000
type Rows = List<Row> where 1 <= it.size <= 4

table Choice | cell: Str {
  blank      | ""
  no_day     | "none"
  odd        | "odd"
  some_days  | "Mon Tue Sun"
}

// The sample's zones run from 06:07 to 07:03, and from 20:42 to 21:57.
table Edge | minute: Int {
  midnight | 0
  early    | 6 * 60 + 8
  morning  | 6 * 60 + 40
  late     | 7 * 60 + 2
  evening  | 21 * 60
}

// Each row, with its first minute. The first is from two days before the readings at the earliest.
fn dated(rows: Rows, shown: Report) -> List<(Minute, Row)> {
  List.filled_by(rows.size, at => {
    (shown.first_minute() + (rows[..at + 1].sum(row => row.wait) - 3) * 1440, rows[at])
  })
}

fn rules_of(rows: [(Minute, Row)], names: [Text]) -> Text {
  var text = ""
  for (from, row) in rows {
    times = [row.hours.0, row.hours.1].map(edge => clock.format_time_of_day(edge.minute))
    hours = if times[0] == times[1] { "" } else { times.join("-") }
    budget = row.budget.map(gallons => "{gallons}") else ""
    exempt = [0, 1, 2, 3, 4].filter(zone => row.exempt[zone]).map(zone => names[zone]).join(";")
    text.add("{clock.date(from)},{row.days.cell},{hours},{budget},{exempt}\n")
  }

  text
}

fn row_at(rows: [(Minute, Row)], minute: Minute) -> Row? {
  rows.filter(((from, _)) => from <= minute).last()?.1
}

fn is_allowed(row: Row, minute: Minute) -> Bool {
  is_its_day = match row.days {
    :blank => true
    :no_day => false
    :odd => clock.date(minute).day % 2 == 1
    :some_days => clock.weekday(minute) is "Mon" | "Tue" | "Sun"
  }

  (start, end) = (row.hours.0.minute, row.hours.1.minute)
  is_its_day and (start == end or (minute - start).floor_mod(1440) < (end - start).floor_mod(1440))
}

// The warning about times, from the ticket's words.
fn modeled_times(shown: Report, rows: [(Minute, Row)]) -> Text? {
  var water = Map<(Size, Int), List<Int>>()
  for zone in 0..shown.zones.size {
    for one in shown.minutes {
      if one.split.layers[zone + 1] == 0 { continue }
      row = row_at(rows, one.minute) else continue
      if row.exempt[zone] or is_allowed(row, one.minute) { continue }
      water.get_or_insert((zone, one.minute / 1440), []).push(one.split.layers[zone + 1])
    }
  }

  water.retain((_, amounts) => amounts.size >= 2)
  days = Set.of(water.keys().map(key => key.1)).keys()
  names = Set.of(water.keys().map(key => shown.zones[key.0].name)).keys().join(", ")
  used = shown.unit.volume(water.values().sum(amounts => amounts.sum()))
  "Sprinklers ran outside the allowed times on {days.size.with_noun("day", "days")}. "
    + "{names} used {used} then, last on {clock.short_date((try days.max()) * 1440)}."
}

// The warning about the budget, up to its advice.
fn modeled_budget(shown: Report, rows: [(Minute, Row)]) -> Text? {
  var count = 0, furthest = 0, facts = ""
  for week in shown.minutes.chunks_by(one => clock.date(one.minute).monday()) {
    monday = clock.midnight(clock.date(week[0].minute).monday())
    budget = row_at(rows, monday)?.budget else continue
    used = week.sum(one => one.split.metered)
    if used <= budget * 1000 { continue }
    count += 1
    if used - budget * 1000 < furthest { continue }
    furthest = used - budget * 1000
    facts = "The week of {clock.short_date(monday)} used {shown.unit.volume(used)}, "
      + "{shown.unit.volume(furthest)} over."
  }

  if count == 0 { none } else { "Over budget in {count.with_noun("week", "weeks")}. {facts}" }
}

test "the warnings agree with a plain model, whatever the limits" (rows: Rows) {
  (meter, _) = Household { days: 10, leak: (6, 0.2) }.simulate()
  shown = sample_report(meter)
  all = dated(rows, shown)
  checked = audit_of(shown, rules_of(all, shown.zones.map(zone => zone.name)))
  said = in_words(findings.of(shown, checked))
  expected = [modeled_times(shown, all), modeled_budget(shown, all)].filter_map(line => line)
  warnings = said.filter(line => line.starts_with("Sprinklers") or line.starts_with("Over"))
  expect warnings.size == expected.size
  for at, line in expected { expect warnings[at].starts_with(line) }
  expect said.any(line => line.starts_with("No broken limit")) == expected.is_empty()
}

// The home's breaches, if just the minutes of its true runs are allowed, or its last zone is exempt
// and just those of the others are.
fn false_breaches(home: Home, is_last_exempt: Bool) -> Int {
  last = home.valves.size - 1
  seconds = home.round_seconds() - (if is_last_exempt { home.valves[last].minutes * 60 } else { 0 })
  hours = Hours { start: home.start / 60, end: (home.start + seconds).ceil_div(60) % 1440 }
  exempt: List<Size> = if is_last_exempt { [last] } else { [] }
  rule = Rule { from: 0, days: none, hours, budget: none, exempt }
  Audit(home.outcome().shown, Limits { rules: [rule] }).breaches.size
}

// Showers can be taken for a run, above all next to a watering. README.md says how often.
test "in homes that water at night, showers, a leak and an exempt zone break no limit" {
  seed = each(0..40)
  drawn = homes.drawn(seed)
  guess_percent = if drawn.has_twins() { 100 } else { drawn.guess_percent }
  home = Home { ..drawn, start: 2 * 3600 + 17, guess_percent, leak: 100 + 10 * seed }
  expect false_breaches(home, is_last_exempt: each(false, true)) == 0
}
