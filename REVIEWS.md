# Reviews

Fixed since: the first review's bugs 2, 3 and 6, and the second's 1 and 2. So are the gaps about one
late reading, and about a first zone of 40 minutes that's turned off. The rest are open.

## 2027-01-09, at 5121ed2

Six bugs were found. All readings came from a simulator that shares nothing with the project's.

**Tried.** Some 10,000 made-up homes, with stuck valves, leaks, broken heads, noise, gaps, two or
three starts a day, wrong clocks, changed run times and several meters. Another 5,000 wild yards
gave no panic and no bad XML. The slowest of four year-long files took 9 s. Also a BOM, CRLF, odd
zone names, years 0 and 9999, a file that's cut short, doubled or piped, and an output that's a link
to an input. Those were read or refused as they should be. One chart with three badges was looked at.

### Bugs, worst first

Unless a case says otherwise, its readings are in gallons, for the 14 days from 2026-07-06 00:00.
The only indoor use is 0.3 gal at 12:00 each day. The zones water daily from 05:00, in turn with no
pause, just as the timetable says. "Lawn 20 × 12" is 20 minutes at 12 gal/min, and **the usual yard**
is Front 20 × 12, Back 15 × 8 and Side 10 × 5. A **whole-gallon meter** gives each minute the gain in
the running total, rounded down.

1. **Doubled run times give a false drop and a false sticking valve.** Drip 60 × 4, Lawn 60 × 16.
   From Jul 13 both run for 120 minutes.
   - Right: nothing flagged, Drip 5,040 gal and Lawn 20,160. README.md allows a run to be twice as
     long as the timetable's.
   - Got: "Lawn dropped 75%" and "Lawn kept running 7 times: look for a sticking valve. That used
     13,440 gal". Drip has 3,360 gal, and Lawn 8,400.
   - If both run for 120 minutes from the first day, Drip is "Normally 16 gal/min" with 13,440 gal
     (truly 6,720), Lawn has 13,440 (truly 26,880), and "The timer runs about 2 h 0 min late".
   - Drip 60 × 3, Front 30 × 9 and Back 30 × 12, doubled for the last 9 of 21 days, get two false
     drops and a sticking valve. At 1.75 times, both yards are read rightly.

2. **On a whole-gallon meter, a leak gets sound zones called stopped or blocked.**
   - Lawn 20 × 12, Drip 60 × 1.2, and a leak of 0.6 gal/min from Jul 13 00:00. Right: only the leak
     is flagged, and Drip has 1,008 gal, as on a meter that counts tenths. README.md accepts steps
     of a gallon. Got: "Drip hasn't run since Jul 12. It missed 7 waterings", and 502 gal. It's the
     same with showers and flushes by day. With no indoor use, leaks of 0.5 and 0.7 do it too.
   - The usual yard with no indoor use, as when everyone's away, and a leak of 0.5 gal/min from
     Jul 13 00:00. Right: only the leak. Got: "Front dropped 42%", "Back dropped 63%" and "Side hasn't
     run since Jul 13" as well. This one needs a leak very near half a tick a minute. Meters of
     0.264, 0.5 and 0.748 gal do the same.

3. **On a whole-gallon meter, a burst drip line is called normal.** Lawn 20 × 12, Drip 60 × 0.5.
   From Jul 13 Drip draws 3 gal/min.
   - Right: "Drip jumped 500%", as on a meter that counts tenths, or at least word that its first
     week's runs weren't found. It wasn't broken before the first reading, and the meter isn't too
     coarse by README.md's rule.
   - Got: "Nothing is flagged", with no note. Drip's card says "Normally 3 gal/min, 7 runs".

4. **A run that's under way at the first reading is called a leak.** Drip 480 × 2, daily at 22:00,
   so it's running when the readings begin at midnight.
   - Right: no leak. NOTES.md says that such a run is other use, and the same file cut to begin at
     10:00 has none.
   - Got: "Flow never stopped on 1 night: look for a leak… In all it lost 720 gal. At this rate it's
     2,880 gal a day", though the meter is dry from 06:00 to 22:00 every day but for the tap.

5. **A small zone's jump or drop is missed on a fine meter.** Drip 60 × 0.5, read to a thousandth of
   a gallon. From Jul 13 it draws 0.65.
   - Right: "Drip jumped 30%". README.md's "Flags" says 15% on two runs, and NOTES.md asks for more
     only on a coarse meter. The claims promise no flag under a gallon a minute.
   - Got: "Nothing is flagged". So do 0.5 to 0.35, and 0.8 to 0.95.

6. **Turning off the first zone gets the timer's clock called wrong.** The usual yard. From Jul 13
   Front is turned off, so Back starts at 05:00.
   - Right: Front has stopped, and nothing is said of the timer, which still starts at 05:00.
   - Got: the stop, and "The timer runs about 20 min early. At first it ran on time."

### For the owner to decide

Each of these follows the ticket, README.md or NOTES.md, but could hurt. All were seen. They're in
the usual yard, unless another is given.

- **Should one missing minute hide a stuck valve?** Side sticks for five hours on two days, and its
  11th minute is missing each time. Some 3,000 gal are lost, and "Nothing is flagged".
- **Should a valve that's stuck for under 30 minutes past the last zone be told?** Front sticks for 45
  minutes on Jul 12 and 15 (1,080 gal): "Nothing is flagged". The same goes for a lone Lawn 60 × 8
  that sticks for an hour on those days, which passes for a longer run.
- **Should a stuck valve get sound zones flagged?** Front sticks for five hours on two days in a row:
  "Back jumped 150%" and "Side jumped 240%". With a second start at 08:00, sticking once is enough,
  and then those two get warnings while Front gets only a note.
- **Is one sticking across the zone's own next run "more than one"?** With a second start at 08:00,
  Side sticks once, from 05:45 to 10:45: "Side kept running 2 times: look for a sticking valve".
- **Should a run-on go by the zone's present draw?** Side breaks to 7 gal/min, and then sticks twice.
  Its jump is told, but the valve that's named is Back's.
- **Should the limits know of run-ons?** Watering Mon Wed Fri with a budget of 1,500, Side sticks for
  ten hours (3,000 gal). The week is 2,732 gal over, and "Turning off the sprinklers wouldn't have
  saved that". With only the hours 18:00-09:00, "No broken limit was found", though it ran to 15:45.
- **Should what a dial gains in a gap count toward the week that holds the whole gap?** Running totals
  lack Jul 14 to 17, and the budget is 2,000. The dial shows 2,872 gal for the week, yet "No broken
  limit was found", and it "has at most 769 gal left".
- **Should a leak that starts after midnight wait a day?** A pipe bursts at 00:30 on the last day, and
  lets out 3 gal/min to the end (4,230 gal): "Nothing is flagged".
- **Should the all-clear stand when the sprinklers aren't seen?** It's given when the whole timer has
  been dead for eight days, and, with a note, when no zone was found at all.
- **Should a broken head be caught in more cases?** "Nothing is flagged" if Back goes from 8 to 12
  after its first run, or on every other run. Nor is 4 to 4.9 flagged on a whole-gallon meter.
- **Should a run by hand count as forbidden watering?** Front runs for an hour at 13:00, or two small
  zones (10 × 5 and 10 × 4) run on a forbidden day: "No broken limit was found", with no caveat.
- **Other gaps that README.md names** are as it says. A first zone of 40 minutes that's turned off,
  before another of 40, gets that one called stopped. Twins with wrong minutes swap water. A shower
  over a short run on two days raises a jump. A night hour that's pasted twice is counted twice.

## 2027-01-09, second review, at e465b0b

Four more bugs were found. The code is the same as in the first review, so its six are still open.

**Tried.** Some 10,000 made-up homes from a new simulator: cycle and soak, zones on different days,
weekly watering, up to 16 zones, starts that drift or cross midnight, clocks 13 hours off, surges,
files that begin or end in a run, and a gap at the same time each day. Most kinds were also tried
with a jump, a drop, a leak and like draws. Then converted units, ten years of readings, the night
when clocks go back, odd cells in the readings and the limits, and outputs that can't be written.
None gave a panic or lost a file. One chart with limits, a gap and long names was looked at.

### Bugs, worst first

The cases have the first review's terms and defaults: 14 days from 2026-07-06, and 0.3 gal at noon.

1. **A burst is called normal, and the zone's sound runs are lost.** Front 20 × 12 at 05:00 on `odd`
   days, and Back 15 × 8 at 05:20 on Mon Wed Fri. From Jul 13 Back draws 20 gal/min.
   - Right: "Back jumped 150%", with 6 runs and 1,260 gal. It had three sound runs first, on time
     and on a fine meter. A smaller break, to 15 gal/min, is flagged.
   - Got: "Nothing is flagged", with no note. Back is "Normally 20 gal/min, 3 runs", with 900 gal.
     Its first three runs are other use. It's the same at 17 or 24 gal/min, and with 28 days of
     readings. NOTES.md's rule on lone runs doesn't excuse it, since 8 is the usual draw.

2. **A leak that ends soon after the watering gets sound zones flagged.** The usual yard. From
   Jul 12 a toilet runs at 2 gal/min each night, from 22:00 to 07:00.
   - Right: only the leak, as when it runs until 08:00. No zone's draw changed, and the chart's own
     layers give the zones 12, 8 and 5 gal/min throughout.
   - Got: the leak, and "look for a broken head" for every zone: "Front jumped 17%", "Back jumped
     25%" and "Side jumped 40%". Their 630 gal "extra" are counted in the leak too.
   - If Back really drops to 6 gal/min from Jul 13, it's the one zone that isn't flagged.
   - One leak is enough. At 2 gal/min from Jul 16 04:00 to Jul 17 07:00, all three "jumped for a
     while".

3. **A whole-gallon meter's amounts, converted to whole liters, give false flags and hide true ones.**
   Front 20 × 12.4, Back 15 × 8.5 and Side 10 × 5.5. Each minute's gallons are multiplied by 3.78541
   and rounded, in the column `liters`. From Jul 13 Back draws 12.5.
   - Right: "Back jumped 47%", as in gallons or in tenths of a liter. README.md allows converted
     amounts and steps of a gallon.
   - Got: "Back hasn't run since Jul 12… look for a dead valve", and Side isn't found. Front has
     18,130 L (truly 13,140). Nothing says that the meter is too coarse.
   - With no break, and the running total rounded in `total_liters`: "Back jumped 50% for a while",
     and Front has 5,743 L.
   - Of 200 varied homes, 22 got wrong findings in `liters` and 19 in `total_liters`. None did in
     gallons or in tenths of a liter.

4. **A year with long drip runs and a cooler takes nine minutes.** 365 days of Trees 240 × 2.5 and
   Beds 240 × 3.5, daily at 20:00. A cooler draws 0.5 gal/min for two minutes in every six, from
   00:02 on, day and night.
   - Right: seconds. Without the cooler it takes 0.2 s, and the usual yard with such a cooler 3 s.
   - Got: 544 s with the release build, though the findings are right. A month takes over 30 s.

The first review's bug 1 is wider than it says. Where each zone ran for half, once or twice the
timetable's minutes, over a tenth of the water went astray in 22 of 150 homes.

### For the owner to decide

Each of these follows the ticket, README.md or NOTES.md, but could hurt. All were seen. They're in
the usual yard, unless another is given.

- **Should a valve that's stuck open for good be called dead?** Side never closes after its run on
  Jul 13. The leak is told, but the first warning is "Side hasn't run since Jul 13… look for a dead
  valve", and nothing says that it's sticking.
- **Should one late reading hide a night's leak?** With a leak of 1 gal/min from Jul 13, the dial's
  total is a minute late once each night, so one minute has 0 and the next 2. Some 10,000 gal are
  lost, and "Nothing is flagged… The flow stopped on every night that could be checked".
- **Should a leak be looked for when the sprinklers take over five hours of the night?** Three zones
  run from 00:30 to 05:50, and that leak starts on Jul 13. No minute is dry for a week, yet "Nothing
  is flagged… No night had enough readings", though none is missing.
- **Should "every third day" be written as `daily`?** README.md says so. Back runs every third day,
  after a daily Front. If the readings end two days after its last run, it "missed 2 waterings.
  Unless it was turned off, look for a dead valve".
- **Should a blocked head be called normal?** Back runs twice at 8 gal/min, and at 5 from then on:
  "Back jumped 60% for a while… It's back to normal: a head was mended".
- **Should two programs that run at once be noticed?** Drip 120 × 1.5 starts at 04:00 on Mon Tue Thu
  Fri, and runs through the others: "Back dropped 16%" and "Side dropped 23%". Only NOTES.md says
  that one zone runs at a time.
- **Should "No broken limit was found" be said when no limit applied?** It is, with "Weeks read in
  full: 2 of 2", when the limits' only row has 2027 by mistake for 2026.
