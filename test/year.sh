#!/bin/sh
# Charts a year of readings from twelve zones, with a timer that's 50 minutes late, a head that
# breaks in October, a valve that dies in November and a leak that starts in December.
set -eu

awk 'BEGIN {
  print "zone,days,start,minutes"
  for (zone = 0; zone < 12; zone++) print "Zone " zone ",daily,02:00,15"
}' > timetable.csv

awk 'BEGIN {
  split("31 28 31 30 31 30 31 31 30 31 30 31", days_in, " ")
  print "time,gallons"
  for (month = 1; month <= 12; month++) for (day = 1; day <= days_in[month]; day++) {
    shower = 400 + (day * 7 + month * 13) % 60
    for (minute = 0; minute < 1440; minute++) {
      flow = month == 12 ? 0.15 : 0
      zone = int((minute - 170) / 14)
      if (minute >= 170 && zone < 12 && !(zone == 8 && month >= 11)) {
        draw = 4 + zone * 5 % 12 + (zone == 3 && month >= 10 ? 3 : 0)
        flow += draw * (0.98 + minute * day % 5 / 100)
      }
      if (minute >= shower && minute < shower + 9) flow += 2.1
      if (minute > 360 && (minute * 31 + day * 17) % 53 == 0) flow += 1.6
      printf "2026-%02d-%02d %02d:%02d,%.2f\n", month, day, minute / 60, minute % 60, flow
    }
  }
}' > readings.csv

"$PROGRAM" chart readings.csv timetable.csv -o chart.svg 2> findings

cat > expected <<'END'
Zone 3 jumped 43%: look for a broken head
Zone 8 hasn't run since Oct 31
Flow never stopped on 31 nights: look for a leak
The timer runs about 50 min late
END
cut -d . -f 1 findings | diff expected -
test "$(grep -o '<circle' chart.svg | wc -l)" -eq $((12 * 365 - 61))
grep -q 'It missed 61 waterings' findings

# Again with limits. From July 1, only Saturday is allowed and the first zone is exempt.
cat > limits.csv <<'END'
from,days,hours,gallons,exempt
2026-01-01,daily,18:00-09:00,12500,
2026-07-01,Sat,,12500,Zone 0
END
"$PROGRAM" chart readings.csv timetable.csv --limits limits.csv -o limited.svg 2> findings

cat > expected <<'END'
Zone 3 jumped 43%: look for a broken head
Zone 8 hasn't run since Oct 31
Flow never stopped on 31 nights: look for a leak
Sprinklers ran outside the allowed times on 158 days
Over budget in 2 weeks
The timer runs about 50 min late
The week of Dec 28 has at most 5,359 gal left
END
cut -d . -f 1 findings | diff expected -
grep -q 'days. Zone 1, Zone 2, .* Zone 11 used .* last on Dec 31' findings
grep -q 'The week of Dec 7 used 12,525 gal, 25 gal over. Mending the leak' findings
test "$(grep -o '>Week of ' limited.svg | wc -l)" -eq 53
test "$(grep -o '>Within<' limited.svg | wc -l)" -eq 49

# Again with the last zone's valve open for five more hours on the 10th of each month to November.
awk -F , -v OFS=, '
  $1 ~ /-10 / && $1 !~ /-12-/ {
    minute = substr($1, 12, 2) * 60 + substr($1, 15, 2)
    if (minute >= 338 && minute < 638) $2 += 11
  }
  { print }
' readings.csv > stuck.csv
"$PROGRAM" chart stuck.csv timetable.csv -o stuck.svg 2> findings

cat > expected <<'END'
Zone 3 jumped 43%: look for a broken head
Zone 8 hasn't run since Oct 31
Zone 11 kept running 11 times: look for a sticking valve
Flow never stopped on 31 nights: look for a leak
The timer runs about 50 min late
END
cut -d . -f 1 findings | diff expected -
grep -q 'That used 36,300 gal in 3,300 min, last on Nov 10' findings
test "$(grep -o '>Sticking<' stuck.svg | wc -l)" -eq 1
