fn amounts(text: Str) -> List<Int> { parse(text).readings.map(reading => Int(reading.amount)) }

fn mistake_in(text: Str) -> Text {
  _ = parse(text) catch e { return "{e}" }
  "none"
}

test "reads amounts to a thousandth, in either unit" {
  expect amounts("time,gallons\n2026-07-01 05:00,1.5\n2026-07-01 05:01,0.0528344\n") == [1500, 53]
  expect parse(" Liters ,note,Time\r\n2,,2026-07-01T05:00:00\r\n").unit == :liters
}

test "a minute that's blank or left out has no reading" {
  meter = parse("time,gallons\n1970-01-01 00:00,1\n1970-01-01 00:01,\n1970-01-01 00:05,2\n")
  expect meter.readings.map(reading => reading.minute) == [0, 5]
}

test "refuses an amount that can't be water" {
  amount = each("-1", "-0.0001", "lots", "nan", "inf", "1e300", "1000000001")
  expect mistake_in("time,gallons\n2026-07-01 05:00,{amount}\n")
    == "line 2: expected an amount from 0 to a billion"
}

test "refuses readings that repeat or are out of order" {
  second = each("05:00", "04:59")
  expect mistake_in("time,gallons\n2026-07-01 05:00,1\n2026-07-01 {second},1\n")
    == "line 3: 2026-07-01 {second} isn't later than the reading before it"
}

test "refuses a file without the columns or the readings" {
  header = each("", "time,flow\n", "gallons\n", "time,gallons,liters\n")
  expect mistake_in(header).starts_with("line 1: expected the columns")
  expect mistake_in("time,gallons\n") == "line 1: no readings follow the header"
  expect mistake_in("time,gallons\nnoon,1\n") == "line 2: expected a time such as 2026-07-01 05:30"
}
