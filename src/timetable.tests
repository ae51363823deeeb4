import ./fixtures { timetable_csv }

// The rounds from Wednesday 1 July 2026 to the Friday, as text.
fn plan(lines: Str) -> List<Text> {
  timetable = parse(timetable_csv(lines))
  dates = [1, 2, 3].map(day => time.Date.of(2026, 7, day) else panic("that's a date"))
  timetable.rounds(dates).map(round => {
    slots = round.slots.map(slot => {
      "{timetable.zones[slot.zone]} {clock.format_time_of_day(slot.start)}"
    })

    "{clock.date(round.start()).day}: {slots.join(", ")}"
  })
}

fn mistake_in(text: Str) -> Text {
  _ = parse(text) catch e { return "{e}" }
  "none"
}

test "days are named, or go by the date" {
  expect plan("A,Wed/friday,5:00,10") == ["1: A 05:00", "3: A 05:00"]
  expect plan("A,odd,5:00,10\nB,Even,5:00,10") == ["1: A 05:00", "2: B 05:00", "3: A 05:00"]
  expect plan("A,daily,5:00,10").size == 3
}

test "zones with the same start take turns in the order that they're listed" {
  expect plan("B,Thu,5:00,10\nA,Thu,5:00,15\nC,Thu,5:20,5") == ["2: B 05:00, A 05:10, C 05:25"]
}

test "a long pause starts a new round, and midnight doesn't" {
  expect plan("A,Thu,21:00,10\na,Thu,5:00,10") == ["2: A 05:00", "2: A 21:00"]
  expect plan("A,Wed,23:45,20\nB,Thu,0:00,10") == ["1: A 23:45, B 00:05"]
}

test "a mistake names its line" {
  line = each(",Mon,5:00,10", "A,T,5:00,10", "A,,5:00,10", "A,Mon,5pm,10", "A,Mon,5:00,0", "A,Mon")
  expect mistake_in(timetable_csv(line)).starts_with("line 2: ")
  expect mistake_in(timetable_csv("")) == "line 1: no zones follow the header"
  expect mistake_in("zone,start\n").starts_with("line 1: expected the columns")
}
