# Where the Yard Water Went

`yardwater` splits one water meter's flow among sprinkler zones, household use and leaks, and draws
it as an SVG. It knows each zone by its steady draw, even if the timer's clock is up to 13 hours
off, drifts or is set again. The chart has each source's total, the latest watering up close, a
trend for each zone and for the nights, and a stacked strip for every day.

## Run it

Build it with `stet release -o out/yardwater`. Then try it on a made-up household:

    out/yardwater sample demo
    out/yardwater chart demo/readings.csv demo/timetable.csv -o demo/water.svg

Open demo/water.svg in a browser. Without `-o`, the SVG is printed. The findings also go to standard
error, such as `Back lawn jumped 53%: look for a broken head`. The exit code is 2 for a bad input,
and 3 if the output can't be written.

**The readings** have a row for each minute, in local time, with the water used in that minute.
The column may be `gallons` or `liters`, or `total_gallons` or `total_liters` for the running total
on the dial. Minutes may be missing. The amounts may be converted from another unit, but zones need
a meter that counts in steps of a gallon or less. The hour that repeats when clocks go back is added
up, but rows that were pasted twice are refused.

    time,gallons
    2026-07-06 06:07,7.1
    2026-07-06 06:08,11.5

**The timetable** has a row for each time that a zone starts. A start may be some 20 minutes out
from the others, and a run half or twice as long. Days are weekdays, `daily`, `odd` or `even`. For
"every third day", write `daily`. Zones with the same start take turns, in the order listed.
If the timer pauses between valves, for up to two minutes, leave that out: it's learned.

    zone,days,start,minutes
    Front lawn,Mon Wed Fri,05:30,20
    Rose drip,odd,20:30,40

**Flags.** A zone is flagged when two runs in a row are at least 15% above its normal draw, or two
are that far below it. A night is flagged when the flow never stops from midnight to 06:00.
Minutes that read 0 are a stop, unless they're just the wait between the meter's ticks. A tick is
taken to be the smallest amount above zero in any minute of the readings.

For leaks only, by night or day, a minute that reads 0 is late, and no stop, if each of the five
minutes before it reads above zero, and the one after it reads at least one and a half times the one
before. All six need readings, and none is altered. A reading that's two minutes late can still hide
a leak.

A run's draw leaves out a steady leak that flows before, through and after its watering, and lasts
at least half an hour longer than it. It has to show by itself for two minutes on each side.

**Stopped zones.** A watering is a sequence of the timetable's runs with no more than 30 minutes
between them. A zone misses one that lists it if another zone's run is found in it, and none of its
own. It doesn't count if no zone ran, or if any minute of it, by the timer's clock, has no reading.
A zone that has missed two or more since its last run, listed or not, gets a warning and a "Stopped"
badge. A zone that waters alone, or a whole timer that stops, can't be told from rain days.
If a first zone is turned off, the next may start in its place, and that's no error of the clock.

**Sticking valves.** A run-on is 30 or more minutes in a row, straight after a minute with a zone's
water. Each has a reading, no zone's water, and at least 1 gal (or 4 L) of other use. Its flow is
the lower median of those amounts, and its water is their sum, with no minute counted above that
flow. It belongs to the zone whose normal draw is nearest that flow, of those that it's within 15%
of and that had water in the six hours before. A tie goes to the timetable's first. If there's no
such zone, or the meter is too coarse, nothing is said.

A zone that runs on after two or more of its runs gets a "Sticking" badge, and a warning that adds
up its run-ons. One odd run flags no zone, so that gets a note, such as `Side kept running 1 time`.
The water stays other use, and a valve that's open all night is still a leak.

**Coarse meters.** A meter is too coarse to judge the zones if its tick is over 1.2 gallons, or over
4.5 in a file of liters, and every amount is within a quarter of a tick of a whole number of ticks.
The first finding then says so: the zones' totals and flags may be wrong, and a broken head missed.

The smallest zone that a whole-gallon meter can follow draws a quarter of a gallon a minute, and
uses ten gallons a run: 40 minutes at 0.25 gal/min, or 20 at 0.5. A smaller one is found only on
some days, or never. It isn't called stopped, and its burst can pass for its normal draw. On such a
meter, a jump or a drop also has to be a whole gallon a minute to be flagged.

**Drought limits.** Add `--limits FILE` to `chart`, to check your district's days, hours and weekly
budget. The exit code stays 0 if they're broken.

    from,days,hours,gallons,exempt
    2026-07-06,Mon Wed Fri,18:00-09:00,2000,
    2026-08-01,Sat,,1500,Rose drip;Beds

Each row holds from its date until the next row's. Nothing is limited before the first, or by a
blank cell. `days` is as in the timetable, or `none`. `hours` are the allowed ones, with the start
and without the end. The budget's column is `gallons` or `liters`, to match the readings. Exempt
zones may water at any time.

- A minute is forbidden if its own date or time, by the meter's clock, isn't allowed. A zone breaks
  the limits on a date when its layer has water in two or more such minutes, and one such date gets
  a warning. The daily strips hatch the forbidden times, and frame that watering in red.
- A week is Monday to Sunday, with the budget in force on its Monday. All its readings count, but
  not what a running total gains in gaps. Its bar says "Over" if it used more than its budget, else
  "Within" if every minute was read, else "Partly read". One warning counts the weeks over, and
  says what would have saved the largest excess. A note says what's left of an unfinished week.
- On a meter that's too coarse, times aren't judged and no saving is suggested.

## What's proved

The proofs start from the readings and from the runs that were found in them. They end at the
numbers and words that the chart is drawn from. Finding the runs, their draws and each zone's normal
draw is only tested. So if a run is missed or misread, every rule below still holds, but a warning
can be false or missing. REVIEWS.md has such cases.

- **Layers.** Each reading is divided into layers that add up to exactly that reading, and none is
  negative.
- **Zones.** A zone gets water only in the minutes of its own runs, and no more than their draw for
  the seconds that they ran. In a whole minute it may also get a valve's wobble, of up to a gallon
  or a nineteenth of the draw, whichever is more. No water is other use until each run has its draw.
- **Trends.** A zone's trend holds the draws of all its own runs and no others, and its normal draw
  is one of them. It's flagged only if two or more in a row are unusual, and it always is if two in
  a row are too high, or too low. A change of under 15% from normal is never unusual. One of 15% or
  more is proved to be unusual only if it's also at least a gallon a minute.
- **Nights.** A night is judged just when it has four hours of readings, with an hour of them
  outside the runs. A judged night has no leak if the meter stood still for over 15 minutes, or for
  over one and a half times the wait for a tick at the flow of its quietest hour. A late minute
  doesn't count. Otherwise its leak is that flow, so it always has one if the meter moved in every
  reading, or in all but one that's late. src/overnight.stet states the rule.
- **Leaks.** No water is drawn as a leak unless some night has one, and none is in a night that was
  judged to have stopped. A leaking night has its leak in each minute that shows that much. No
  minute's leak is more than the worst night's flow plus one tick of the meter. Over any stretch,
  it's at most 15 minutes ahead of that flow. How far a leak is followed into the day is only tested.
- **Stops.** A zone has stopped just when two or more waterings since its last run list it, have a
  run of another of their zones, and have a reading in every minute. So it never has if no other
  zone has run since. Finding the waterings, which minutes they took, and which of their zones are
  too small for the meter to count as listed, is only tested.
- **Run-ons.** Unless the meter is too coarse, the run-ons are just those that the rule in "Sticking
  valves" finds in the layers, and every minute of one has a reading. A zone that has any is named
  in the findings, with their count, and "Nothing is flagged" is left out. The zone gets a warning
  and the "Sticking" badge just when one of its runs starts between two of its run-ons. So one
  run-on is never enough, but a valve that sticks once, right through its own next run, can be.
- **Weeks.** Each reading is in just one week, whose layers add up to exactly its readings. A week
  is "Over" just when they exceed the budget in force on its Monday. It's "Within" only if each of
  its minutes has a reading, and no gap was found in an hour that repeats. Finding such a gap is
  only tested.
- **Forbidden watering.** Unless the meter is too coarse, a zone breaks the limits on just the dates
  when its layer has water in two or more forbidden minutes, and only that water is counted. An
  exempt zone, the leak and other use never count, so nor does a stuck valve's run-on. Which minutes
  a row forbids is only tested.
- **Warnings.** The findings warn of each of these just when the rules above find it: a zone's jump
  or drop, by name and in the right direction, a stopped zone, a leak, forbidden watering and a week
  over budget. They begin with a warning of the meter just when it's too coarse. With any warning,
  they never say that nothing is flagged. A card gets a badge just when it has a jump or drop, a
  stop, a sticking valve or a leak. The findings' amounts, dates and advice are only tested. So are
  the order of the rest, the zones named for forbidden watering, and which way a badge's arrow points.

The proofs rely on two things that the program checks each time it's used, and it stops if either is
false: the readings are in order, and the runs are in order and don't overlap.

## What's only tested

- Reading the files, and drawing. Tests read the SVG back. The shapes of the daily strips stack up
  to the reading in every minute, each under its own name and color, and each card has its own
  zone's dots and badge. Each week's bar stacks up to its readings, and the hatching and the red
  frames cover the right minutes.
- The limits' two warnings agree with a plain model, on generated limits. In 40 made-up homes that
  water at night, showers, a leak and an exempt zone break no limit, though the allowed hours fit
  the true runs to the minute.
- All the estimates: the timer's clock, which water is a zone's, each run's draw and the normal
  draw. No real meter's data has been tried. At least 96% of the water goes to its true source:
  - in the sample's household, with clock errors, rain days, adjusted run times and dead valves
  - in each of 40 made-up homes that share nothing with the sample, with a leak, a broken head or
    neither. They have 2 to 6 zones of 6 to 30 minutes and 4 to 16 gal/min, and meters that count a
    liter or less. Their timetables are rough, except where neighbors have the same draw.
  - in a home with two zones, on meters that count half or whole gallons, or whose ticks were
    converted from gallons or tenths of a cubic foot and rounded

  Expect less where zones are as small and short as showers, or where everyone showers during the
  watering. Larger trials fell short in about 1 home in 25 whose run times change.
- Changes in the yard. In 40 made-up homes that water at night, every run is found and given to its
  own zone when a zone is turned off, a valve dies, a zone comes to draw like its neighbor, or the
  run times change, once or every day. So it is with a second program that's skipped or turned off.
  Each is tried alone, and those that happen once come after at least four ordinary runs.
- Stops. In those 40 homes, a zone that's turned off or dies is named with its true date and count,
  and no sound zone is called stopped, with rain days or with gaps anywhere in the watering. A first
  zone of up to 90 minutes that stops after three runs or more is all that's flagged, with or
  without a second program, and the timer's clock is still read rightly.
- Bursts. In 60 such homes whose zones water on different days, a zone that bursts to as much as
  four times its draw, after two sound runs or four, is flagged and keeps its normal draw. So does a
  drip line of 0.25 to 1.2 gal/min for 40 minutes or more, on a meter that counts half or whole
  gallons.
- Leaks under the watering. In the 40 homes, each run has its draw to within 4%, with a leak that
  starts or stops as little as four minutes from the watering. Nor does one that ends partway
  through flag a zone, or one that isn't a whole number of a coarse meter's ticks.
- Sticking valves. In those 40 homes, a valve that stays open for five hours is told each time,
  under its own zone, and is flagged the second time. Their sound valves get no run-on.
- Showers. Where three zones end or start at shower time and two have the same draw, no shower is
  taken for a run in 40 made-up homes. Of 100 varied homes that water at that hour, none gets a
  false drop and 16 get a false jump. Larger trials gave a false drop in 1 or 2 homes in 100.
- Pauses between valves. In made-up yards with any pause up to two minutes, from any second of the
  minute, and no other use, every run of four minutes or more is found, with its draw to within 6%
  (or 0.2 gal/min, if all the readings are whole gallons), and only a broken head is flagged.
- The nights. A steady flow is a leak whatever the meter counts in, if it ticks at least every 15
  minutes. Bursts of four ticks or more with dry minutes between them never are. A leak is followed
  into the day past a late reading.

## What one meter can't tell

- Two zones with the same draw and no pause between them are parted by the timetable's minutes.
  If those are wrong, one can get the other's water, or a flag.
- If a zone stops while its neighbor's draw or run time also changes, one can be taken for the
  other. That can hide a broken head or the stop, or flag the wrong zone. So can a neighbor with
  about the same draw, or showers during the watering. In larger trials about 1 stop in 20 was
  missed, and 1 in 5 if the run times changed daily.
- If a first zone is turned off and the next has a like draw, the next can be called stopped
  instead. If the timer's clock is set again at the same time, the time gained is told as part of
  its error.
- A leak that starts or ends during a watering, or outlasts it by under half an hour, can still get
  a zone flagged or hide a change. In larger trials that was about 1 such home in 8, and 1 in 20.
- A drip line that draws under a gallon and a half a minute can go unseen on top of a leak, on a
  meter that counts whole gallons. So it isn't called stopped while a leak runs.
- On rain days, showers that are taken for a small zone's runs can get the others called stopped.
  So can a zone that's started by hand at the watering's time, or at one time on three days. And so,
  rarely, can a gap in the readings that begins just when the timer's clock is set again.
- A timer that's a whole day off can swap two zones that run at the same time on different days.
- Readings that have nothing but sprinklers in them, at one draw or its multiples, look like those
  of a coarse meter, and get its warning.
- A shower that covers a whole short run looks like a jump. Twice in a row, that raises a flag.
  Showers on most of a zone's runs can also hide a drop, or make its true draw look like one.
- Showers with just a zone's draw and timing can be taken for its run.
- Something that refills in bursts, such as a cooler or a leaking toilet, is other use on a fine
  meter, and can look like a leak on a coarse one.
- A zone that runs for two minutes or less can be mistaken for a pause, or lost between two. On a
  meter that counts whole gallons, a short pause can still hide a jump of a gallon or two a minute.
- Forbidden watering goes by the layers. A shower that's taken for a zone's run, or for a part of
  one, counts as that zone's, and a run that isn't recognized doesn't count. With allowed hours that
  fit the true runs to the minute, 6 of 200 made-up homes got a false warning. So did 2 when all
  watered at night, and 18 to 34 when everyone showered just as the watering began or ended.
- A hose, or a zone with a like draw, can be taken for a sticking valve. Of 200 made-up homes whose
  valve stuck twice for five hours, about 185 had it flagged, and about 16 had another zone named
  for a run-on. None of them had a run-on with sound valves.
- Run-ons go by the layers. While later zones run, a stuck valve's water looks like theirs, and can
  get them flagged for a jump. Only what follows them is a run-on, so a valve that closes within 30
  minutes of their end is missed. So is water that's taken for a longer run, or that follows a run
  that wasn't recognized. A missing minute ends a run-on, and what comes after it isn't counted.
- The week in which clocks go forward lacks an hour, so it's never "Within". When they go back, a
  gap of exactly an hour, in the hour that repeats, can't be seen.
- A head that was broken before its zone's second run in the readings looks normal.
- Amounts that were pasted twice for exactly one night hour, from :00 to :59, pass for the clocks
  going back. And if a minute is missing just as they do go back, a flow that's the same in both
  hours is refused as pasted. Running totals have neither trouble.
