# Reviews

## 2027-01-09, at 5121ed2

Six bugs were found. All readings came from a simulator that shares nothing with the project's.

**Tried.** Some 10,000 made-up homes, with stuck valves, leaks, broken heads, noise, gaps, two or
three starts a day, wrong clocks, changed run times and several meters. Another 5,000 wild yards
gave no panic and no bad XML. The slowest of four year-long files took 9 s. Also a BOM, CRLF, odd
zone names, years 0 and 9999, a file that's cut short, doubled or piped, and an output that's a link
to an input. Those were read or refused as they should be. One chart with three badges was looked at.

### Bugs, worst first

Unless a case says otherwise, its readings are in gallons, for the 14 days from 2026-07-06 00:00.
The only indoor use is 0.3 gal at 12:00 each day. The zones water daily from 05:00, in turn with no
pause, just as the timetable says. "Lawn 20 × 12" is 20 minutes at 12 gal/min, and **the usual yard**
is Front 20 × 12, Back 15 × 8 and Side 10 × 5. A **whole-gallon meter** gives each minute the gain in
the running total, rounded down.

1. **Doubled run times give a false drop and a false sticking valve.** Drip 60 × 4, Lawn 60 × 16.
   From Jul 13 both run for 120 minutes.
   - Right: nothing flagged, Drip 5,040 gal and Lawn 20,160. README.md allows a run to be twice as
     long as the timetable's.
   - Got: "Lawn dropped 75%" and "Lawn kept running 7 times: look for a sticking valve. That used
     13,440 gal". Drip has 3,360 gal, and Lawn 8,400.
   - If both run for 120 minutes from the first day, Drip is "Normally 16 gal/min" with 13,440 gal
     (truly 6,720), Lawn has 13,440 (truly 26,880), and "The timer runs about 2 h 0 min late".
   - Drip 60 × 3, Front 30 × 9 and Back 30 × 12, doubled for the last 9 of 21 days, get two false
     drops and a sticking valve. At 1.75 times, both yards are read rightly.

2. **On a whole-gallon meter, a leak gets sound zones called stopped or blocked.**
   - Lawn 20 × 12, Drip 60 × 1.2, and a leak of 0.6 gal/min from Jul 13 00:00. Right: only the leak
     is flagged, and Drip has 1,008 gal, as on a meter that counts tenths. README.md accepts steps
     of a gallon. Got: "Drip hasn't run since Jul 12. It missed 7 waterings", and 502 gal. It's the
     same with showers and flushes by day. With no indoor use, leaks of 0.5 and 0.7 do it too.
   - The usual yard with no indoor use, as when everyone's away, and a leak of 0.5 gal/min from
     Jul 13 00:00. Right: only the leak. Got: "Front dropped 42%", "Back dropped 63%" and "Side hasn't
     run since Jul 13" as well. This one needs a leak very near half a tick a minute. Meters of
     0.264, 0.5 and 0.748 gal do the same.

3. **On a whole-gallon meter, a burst drip line is called normal.** Lawn 20 × 12, Drip 60 × 0.5.
   From Jul 13 Drip draws 3 gal/min.
   - Right: "Drip jumped 500%", as on a meter that counts tenths, or at least word that its first
     week's runs weren't found. It wasn't broken before the first reading, and the meter isn't too
     coarse by README.md's rule.
   - Got: "Nothing is flagged", with no note. Drip's card says "Normally 3 gal/min, 7 runs".

4. **A run that's under way at the first reading is called a leak.** Drip 480 × 2, daily at 22:00,
   so it's running when the readings begin at midnight.
   - Right: no leak. NOTES.md says that such a run is other use, and the same file cut to begin at
     10:00 has none.
   - Got: "Flow never stopped on 1 night: look for a leak… In all it lost 720 gal. At this rate it's
     2,880 gal a day", though the meter is dry from 06:00 to 22:00 every day but for the tap.

5. **A small zone's jump or drop is missed on a fine meter.** Drip 60 × 0.5, read to a thousandth of
   a gallon. From Jul 13 it draws 0.65.
   - Right: "Drip jumped 30%". README.md's "Flags" says 15% on two runs, and NOTES.md asks for more
     only on a coarse meter. The claims promise no flag under a gallon a minute.
   - Got: "Nothing is flagged". So do 0.5 to 0.35, and 0.8 to 0.95.

6. **Turning off the first zone gets the timer's clock called wrong.** The usual yard. From Jul 13
   Front is turned off, so Back starts at 05:00.
   - Right: Front has stopped, and nothing is said of the timer, which still starts at 05:00.
   - Got: the stop, and "The timer runs about 20 min early. At first it ran on time."

### For the owner to decide

Each of these follows the ticket, README.md or NOTES.md, but could hurt. All were seen. They're in
the usual yard, unless another is given.

- **Should one missing minute hide a stuck valve?** Side sticks for five hours on two days, and its
  11th minute is missing each time. Some 3,000 gal are lost, and "Nothing is flagged".
- **Should a valve that's stuck for under 30 minutes past the last zone be told?** Front sticks for 45
  minutes on Jul 12 and 15 (1,080 gal): "Nothing is flagged". The same goes for a lone Lawn 60 × 8
  that sticks for an hour on those days, which passes for a longer run.
- **Should a stuck valve get sound zones flagged?** Front sticks for five hours on two days in a row:
  "Back jumped 150%" and "Side jumped 240%". With a second start at 08:00, sticking once is enough,
  and then those two get warnings while Front gets only a note.
- **Is one sticking across the zone's own next run "more than one"?** With a second start at 08:00,
  Side sticks once, from 05:45 to 10:45: "Side kept running 2 times: look for a sticking valve".
- **Should a run-on go by the zone's present draw?** Side breaks to 7 gal/min, and then sticks twice.
  Its jump is told, but the valve that's named is Back's.
- **Should the limits know of run-ons?** Watering Mon Wed Fri with a budget of 1,500, Side sticks for
  ten hours (3,000 gal). The week is 2,732 gal over, and "Turning off the sprinklers wouldn't have
  saved that". With only the hours 18:00-09:00, "No broken limit was found", though it ran to 15:45.
- **Should what a dial gains in a gap count toward the week that holds the whole gap?** Running totals
  lack Jul 14 to 17, and the budget is 2,000. The dial shows 2,872 gal for the week, yet "No broken
  limit was found", and it "has at most 769 gal left".
- **Should a leak that starts after midnight wait a day?** A pipe bursts at 00:30 on the last day, and
  lets out 3 gal/min to the end (4,230 gal): "Nothing is flagged".
- **Should the all-clear stand when the sprinklers aren't seen?** It's given when the whole timer has
  been dead for eight days, and, with a note, when no zone was found at all.
- **Should a broken head be caught in more cases?** "Nothing is flagged" if Back goes from 8 to 12
  after its first run, or on every other run. Nor is 4 to 4.9 flagged on a whole-gallon meter.
- **Should a run by hand count as forbidden watering?** Front runs for an hour at 13:00, or two small
  zones (10 × 5 and 10 × 4) run on a forbidden day: "No broken limit was found", with no caveat.
- **Other gaps that README.md names** are as it says. A first zone of 40 minutes that's turned off,
  before another of 40, gets that one called stopped. Twins with wrong minutes swap water. A shower
  over a short run on two days raises a jump. A night hour that's pasted twice is counted twice.
