// Meters with large ticks, and those that are too coarse to judge the zones.
import server/scenarios
import ../fixtures { repeated, yard_of }
import ../main { with_tool }
import ../meter { Unit }
import ../pours { day_by_day, days_in, on_days, once_each, quiet_days, readings_of }
import ./charting { Charted, charted }

test "a meter that counts whole gallons is understood when it's written in liters" with scenarios {
  run = repeated(10, [(1, 30.28), (1, 34.07)])
  morning = [(5, 0.0), (1, 3.79), (4, 0.0)] + run + [(10, 0.0)]
  readings = readings_of(day_by_day("04:50", List.filled(3, morning)), :liters)
  with_tool(() => {
    found = charted(readings, "Lawn,daily,05:00,20")
    expect found.titles() == ["Nothing is flagged"]
    expect found.picture.contains("Normally 32.2 L/min, 3 runs")
  })
}

// Mornings from 04:50, with a hex digit for each minute's ticks. Amounts are rounded to `places`.
fn charted_ticks(unit: Unit, tick: F64, places: Int, mornings: [Str]) -> Charted {
  days = mornings.map(digits => {
    once_each(digits.bytes.map(digit => {
      count = digit.to_digit(16) else panic("that's a hex digit")
      (F64(count) * tick).to_fixed(places).to_float() else panic("that's a number")
    }))
  })

  charted(readings_of(day_by_day("04:50", days), unit), yard_of([20, 20, 10]))
}

test "whole gallons that were converted to liters aren't too coarse" with scenarios {
  mornings = [
    "0010000000bbbbbbbbbbbbbbbbbbbb88888888888888888888555555555500000010001010010100",
    "0010000000bbabbabbbabbbabbabbb78888788887888878888455555554500000011000010100100",
    "0010000000bbbbabbbbbabbbbbabbb88788888878888888788555555554500000011000010100100",
    "0010000000cbbbbbbbbcbbbbbbbbbb98888888888988888888555555555500000011000010100100",
    "0020000000bbbbbcbbbbbbcbbbbbcb88888988888889888888556555555500000010001010010100",
    "0010000000bbcbbbbbcbbbbbbcbbbb88889888888898888888555655555500000010001001010000",
    "0020000000bbbbbbcbbbbbbbbbbbbb88888888888889888888555555555500000010001001010000",
  ]
  with_tool(() => {
    expect charted_ticks(:liters, 3.785411784, 1, mornings).titles() == ["Nothing is flagged"]
  })
}

test "a burst drip line is found on a meter that counts whole gallons" with scenarios {
  pours = on_days(days_in(0, 7), "05:00", [(20, 12.0), (60, 0.5)])
    + on_days(days_in(7, 14), "05:00", [(20, 12.0), (60, 3.0)])
  with_tool(() => {
    readings = readings_of(pours + quiet_days(14, "04:00", 210), tick: 1000)
    found = charted(readings, "Lawn,daily,05:00,20\nDrip,daily,05:20,60")
    expect found.titles() is [only] and only.starts_with("Drip jumped ")
    expect found.total("Drip") == "1,470 gal"
    expect found.dots()[14..21].all(draw => 0.48 <= draw <= 0.52)
  })
}

test "a burst drip line is found in whole gallons that were converted to liters" with scenarios {
  sound = [(10, 0.0), (20, 45.4)] + repeated(30, [(1, 0.0), (1, 3.8)]) + [(10, 0.0)]
  burst: List<(Int, F64)> = [(10, 0.0), (20, 45.4), (60, 11.4), (10, 0.0)]
  readings =
    readings_of(day_by_day("04:50", List.filled(4, sound) + List.filled(3, burst)), :liters)
  with_tool(() => {
    found = charted(readings, "Lawn,daily,05:00,20\nDrip,daily,05:20,60")
    expect found.titles() is [only] and only.starts_with("Drip jumped ")
  })
}

test "a meter that counts 10 liters at a time is called too coarse, before any flag"
    with scenarios {
  mornings = [
    "00000000004454444544444544444434333333333333333333222212222200000000001000000100",
    "00000000004444454444444444444433333333333333333233222221222200000000000100000100",
    "00000000004444544444444544444433333333333333333333122222221200000001000000010000",
    "00100000004444544445444454444533333333333333343333221222222200000000000100000100",
    "00000000004544454444544454444544544544454454454445222122222200000000001000001000",
    "00000000004544454445444454444544544454454454445445212222222200000000000100000000",
    "00100000004454444544445444445444544454445444544454222212222200000000001000000100",
  ]
  with_tool(() => {
    expect charted_ticks(:liters, 10.0, 0, mornings).titles() == [
      "The meter counts in steps of 10 L: too coarse to judge the zones",
      "Back jumped 33%: look for a broken head",
    ]
  })
}

test "a meter that counts cubic feet gets no all-clear while it hides a broken head"
    with scenarios {
  mornings = [
    "00000000001212121211212121212111111211111111111112011011011000000000000010000000",
    "00000000001212121121212121121211111111111111111112010110110100000000000000010000",
    "00000000001212121121212121121211111111111112111111011011011000000001000000000000",
    "00000000002121212121212112121211111112111111111111111011011000000000000010000000",
    "00000000002121211212121212121212121221212121212121110110110100000000000000100000",
    "00000000001212121212121212121212121212121212122121101101101100000000000000000000",
    "00100000001212121121212121212121212121212121212121110110110100000000000000001000",
  ]
  with_tool(() => {
    found = charted_ticks(:gallons, 7.48, 2, mornings)
    expect found.findings[0]
      == "The meter counts in steps of 7.5 gal: too coarse to judge the zones. "
        + "The zones' totals and flags may be wrong, and a broken head missed. "
        + "No night had enough readings to check for a leak."
    expect not found.picture.contains("Nothing is flagged")
  })
}
