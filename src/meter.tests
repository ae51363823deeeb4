fn amounts(text: Str) -> List<Int> { parse(text).readings.map(reading => Int(reading.amount)) }

fn mistake_in(text: Str) -> Text {
  _ = parse(text) catch e { return "{e}" }
  "none"
}

test "reads amounts to a thousandth, in either unit" {
  expect amounts("time,gallons\n2026-07-01 05:00,1.5\n2026-07-01 05:01,0.0528344\n") == [1500, 53]
  expect parse(" Liters ,note,Time\r\n2,,2026-07-01T05:00:00\r\n").unit == :liters
}

test "a minute that's blank or left out has no reading" {
  meter = parse("time,gallons\n1970-01-01 00:00,1\n1970-01-01 00:01,\n1970-01-01 00:05,2\n")
  expect meter.readings.map(reading => reading.minute) == [0, 5]
}

test "refuses an amount that can't be water" {
  amount = each("-1", "-0.0001", "lots", "nan", "inf", "1e300", "1000000001")
  expect mistake_in("time,gallons\n2026-07-01 05:00,{amount}\n")
    == "line 2: expected an amount from 0 to a billion"
}

test "refuses readings that repeat or are out of order" {
  second = each("05:00", "04:59")
  expect mistake_in("time,gallons\n2026-07-01 05:00,1\n2026-07-01 {second},1\n")
    == "line 3: 2026-07-01 {second} isn't later than the reading before it"
}

test "refuses a file without the columns or the readings" {
  header = each("", "time,flow\n", "gallons\n", "time,gallons,liters\n")
  expect mistake_in(header).starts_with("line 1: expected the columns")
  expect mistake_in("time,gallons\n") == "line 1: no minute has a reading"
  expect mistake_in("time,gallons\nnoon,1\n") == "line 2: expected a time such as 2026-07-01 05:30"
}

test "a running total gives each minute's amount, and what a gap hides is kept apart" {
  text = """
    time,total_gallons
    1970-01-01 00:00,500
    1970-01-01 00:01,502.5
    1970-01-01 00:09,510
    1970-01-01 00:10,511
    """
  expect parse(text) == Meter {
    unit: :gallons,
    readings: [Reading { minute: 0, amount: 2500 }, Reading { minute: 9, amount: 1000 }],
    unplaced: 7500,
  }

  expect mistake_in(text + "\n1970-01-01 00:11,3") == "line 6: the running total goes down"
}

test "the hour that repeats when clocks go back loses no water, and can't come a third time" {
  hour = "2026-11-01 01:00,1\n2026-11-01 01:59,2\n"
  expect amounts("time,gallons\n{hour}{hour}2026-11-01 02:00,5") == [2000, 4000, 5000]
  expect mistake_in("time,gallons\n{hour}{hour}{hour}").starts_with("line 6: ")
}

test "a minute may be missing just as the clocks go back" {
  text = "time,gallons\n2026-11-01 01:00,1\n2026-11-01 01:58,2\n2026-11-01 01:00,4\n"
  expect amounts(text) == [5000, 2000]
}

type MissingMinutes = Int where 0 <= it <= 29

// A gallon a minute from midnight to 03:00, on a night when 01:00 comes twice. The rows from
// `from` to `to` minutes after midnight are left out. In a column of gallons, those after the
// change of the clocks have `later`.
fn long_night(column: Str, from: Int, to: Int, later: Int = 1) -> Text {
  var text = "time,{column}\n"
  for elapsed in 0..240 {
    if from <= elapsed < to { continue }
    shown = clock.format_time_of_day(if elapsed < 120 { elapsed } else { elapsed - 60 })
    amount = if elapsed < 120 { 1 } else { later }
    text.add("2026-11-01 {shown},{if column == "gallons" { amount } else { elapsed }}\n")
  }

  text
}

test "under half an hour may be missing anywhere in that night, and no water is misplaced" (
  missing: MissingMinutes,
) {
  from = each(55..185)
  rows_after_change = 120 - max(from + missing - max(from, 120), 0)
  expect parse(long_night("gallons", from, from + missing, later: 2)).total()
    == (240 - missing + rows_after_change) * 1000

  // With a gap at the change itself, a flow that never varies is just like rows pasted twice.
  steady = long_night("gallons", from, from + missing)
  if missing > 0 and from <= 120 <= from + missing {
    expect mistake_in(steady).ends_with("isn't later than the reading before it")
  } else {
    expect parse(steady).total() == (240 - missing) * 1000
  }

  // What a running total gains across the gap belongs to no minute.
  totals = parse(long_night("total_gallons", from, from + missing))
  expect totals.unplaced == if missing == 0 { 0 } else { (missing + 1) * 1000 }
  expect totals.total() + totals.unplaced == 239_000
}

test "rows that go back by less, by day or into another hour are still refused" {
  (first, second) =
    each(("01:30", "01:30"), ("01:40", "01:11"), ("14:59", "14:00"), ("02:10", "01:20"))
  expect mistake_in("time,gallons\n2026-11-01 {first},1\n2026-11-01 {second},1\n")
    == "line 3: 2026-11-01 {second} isn't later than the reading before it"
}

type MinuteOfHour = Int where 0 <= it <= 59
type StepBack = Int where 0 <= it <= 58
type Amounts = List<u8> where it.size > 0

// The rows in `from..=to` of a meter that has gone through these amounts over and over.
fn download(column: Str, gallons: Amounts, from: Minute, to: Minute) -> Text {
  var text = "", dial = 500
  for minute in 0..=to {
    amount = gallons[minute % gallons.size]
    value = if column == "gallons" { Int(amount) } else { dial }
    if minute >= from { text.add("{clock.format(minute)},{value}\n") }
    dial += amount
  }

  text
}

test "downloads that overlap are refused where they join, or else no water is counted twice" (
  gallons: Amounts,
  minute: MinuteOfHour,
  step_back: StepBack,
) {
  column = each("gallons", "total_gallons")
  end = each(1, 3, 14, 23) * 60 + minute
  (first, again, last) = (end - 60, end - step_back, end + 70)
  earlier = "time,{column}\n" + download(column, gallons, first, end)
  joined = parse(earlier + download(column, gallons, again, last)) catch e {
    expect "{e}" == "line 63: {clock.format(again)} isn't later than the reading before it"
    return
  }

  // An overlap that's let through looks just like the clocks going back, with a gap in that hour.
  whole = parse(earlier + download(column, gallons, end + 1, last))
  expect whole.half_read.is_empty() and joined == Meter { ..whole, half_read: [end - minute] }
}

// The rows of 01:00 and 01:45, with these amounts.
fn part_hour(first: F64, last: F64) -> Text {
  "2026-11-01 01:00,{first}\n2026-11-01 01:45,{last}\n"
}

test "a short step back is the clocks' if one minute differs, or no water is repeated" {
  expect amounts("time,gallons\n" + part_hour(1.0, 2.0) + part_hour(1.0, 2.001)) == [2000, 4001]
  expect amounts("time,gallons\n" + part_hour(0.0, 0.0).repeat(2)) == [0, 0]
  expect amounts("time,gallons\n2026-11-01 01:40,3\n" + part_hour(1.0, 2.0)) == [1000, 3000, 2000]

  still = "2026-11-01 01:00,7\n2026-11-01 01:01,7\n2026-11-01 01:45,7\n"
  expect amounts("time,total_gallons\n" + still.repeat(2)) == [0]
}

test "pasted rows are refused at their first, whatever is missing from them or follows them" {
  pasted = "time,gallons\n{part_hour(1.0, 2.0)}2026-11-01 01:00,1\n"
  rest = each("", "2026-11-01 01:20,5\n", part_hour(1.0, 2.0), "2026-10-01 12:00,1\n")
  expect mistake_in(pasted + rest)
    == "line 4: 2026-11-01 01:00 isn't later than the reading before it"
}

test "a dry overlap in the night can't be told from a repeated hour that's half read" {
  text = "time,gallons\n" + download("gallons", [0], 30, 90) + download("gallons", [0], 60, 160)
  expect parse(text).half_read == [60]
}
