# Where the Yard Water Went

`yardwater` is a command for a homeowner who wants to know where the water goes. You give it your
water meter's minute-by-minute readings and a rough timetable for your sprinklers. It draws an SVG
chart that splits the flow among the sprinkler zones, household use and leaks. It also warns you of
a broken head, a zone that has stopped, a valve that sticks, and flow that never stops overnight.

A zone is the set of sprinklers on one valve, and its draw is the water that it takes in a minute.
The program knows each zone by its steady draw, even if the timer's clock is up to 13 hours off,
drifts or is set again.

## Run it

These commands build the program, write the files of a made-up household, and chart them:

    stet release -o out/yardwater
    out/yardwater sample demo
    out/yardwater chart demo/readings.csv demo/timetable.csv -o demo/water.svg

The last one prints its findings to standard error:

    Back lawn jumped 53%: look for a broken head. It drew 12.8 gal/min on 3 runs since Jul 20, against its normal 8.4 gal/min. That's 348 gal extra.
    Flow never stopped on 5 nights: look for a leak. It ran all night first on Jul 22 and last on Jul 26, 2026, at 0.22 gal/min. In all it lost 1,702 gal. At this rate it's 317 gal a day.
    The timer runs about 37 min late. Its clock or the timetable is off. The chart allows for that.

Open demo/water.svg in a browser. It shows those findings, each source's total, the latest watering
up close, a trend for each zone and for the nights, and a stacked strip for every day. Each source
is one colored layer of the chart.

To chart your own yard, write two CSV files like the sample's. The readings have a row for each
minute, with the water that was used in it:

    time,gallons
    2026-07-06 06:07,7.1
    2026-07-06 06:08,11.5

The timetable has a row for each time that a zone starts:

    zone,days,start,minutes
    Front lawn,Mon Wed Fri,05:30,20
    Rose drip,odd,20:30,40

Add `--limits FILE` to check your district's watering days, hours and weekly budget too. Without
`-o`, the SVG is printed. The exit code is 2 for a bad input, and 3 if the output can't be written.

## What's proved, and what's only tested

The compiler proves these things for every input:

- In every minute, the layers add up to exactly what the meter read, and none is negative.
- A zone gets water only during the runs that were found for it.
- A zone is flagged for a jump or a drop only if two or more of those runs in a row are unusual.
- Given those runs, the findings warn of a leak, a stopped zone, a sticking valve or a broken limit
  just when the rules below find one.

Finding the runs is only tested. So are their draws, each zone's normal draw, the timer's clock, and
when each watering took place and which zones could be seen in it. If a run is missed or misread,
the proved rules still hold, but a warning can be false or missing. Reading the files, which minutes
a limit forbids, the findings' amounts, dates and advice, and drawing the chart are only tested too.

The tests use made-up homes, and no real meter's data has been tried. [Known limits](#known-limits)
lists what can go wrong, and [The checks in detail](#the-checks-in-detail) says just what each proof
and test covers.

## The exact rules

### The readings

Times are local, and minutes may be missing. The column may be `gallons` or `liters`, or
`total_gallons` or `total_liters` for the running total on the dial. The hour that repeats when
clocks go back is added up, but rows that were pasted twice are refused.

### The timetable

Days are weekdays, `daily`, `odd` or `even`. A start may be some 20 minutes out from the others, and
a run's minutes may be rough. Zones with the same start take turns, in the order listed. A zone that
starts after midnight is listed under that next day, unless it shares its program's start. If the
timer pauses between valves for up to two minutes, leave that out, since the program learns it.

### The meter's ticks

A meter counts in steps, which are called ticks. Zones need ticks of a gallon or less. A meter is
fine if they're a sixth of a gallon or less, and otherwise it has large ticks, as a whole-gallon
meter does. For the nights and for the next rule, a tick is taken to be the smallest amount above
zero in any minute of the readings.

A meter is too coarse to judge the zones if its tick is over 1.2 gallons, or over 4.5 in a file of
liters, and every amount is within a quarter of a tick of a whole number of ticks. The first finding
then says so: the zones' totals and flags may be wrong, and a broken head missed.

### Jumps and drops

A zone is flagged when two runs in a row are at least 15% above its normal draw, or two are that far
below it. The change also has to be a sixth of a gallon a minute, or on a meter with large ticks, a
whole tick a minute.

A run's draw leaves out a steady flow, such as a leak, that's there before, through and after its
watering, and lasts at least half an hour longer than it. That flow has to show by itself for two
minutes on each side.

### Leaks

A night is from midnight to 06:00. It's judged if it has four hours of readings, with an hour of
them outside the sprinklers' runs, and it's flagged if its flow never stops. Its leak is the flow of
its quietest hour. Minutes that read 0 are a stop if they last over 15 minutes, or over one and a
half times the wait for a tick at that flow.

For leaks only, by night or day, a minute that reads 0 is late, and no stop, if each of the five
minutes before it reads above zero, and the one after it reads at least one and a half times the one
before. All six need readings, and none is altered.

### Stopped zones

A watering is a sequence of the timetable's runs with no more than 30 minutes between them. A zone
misses one that lists it if another zone's run is found in it, and none of its own. It doesn't count
if no zone ran, or if any minute of it, by the timer's clock, has no reading. A zone that has missed
two or more since its last run, listed or not, gets a warning and a "Stopped" badge. If a first zone
is turned off, the next may start in its place, and that's no error of the clock.

### Sticking valves

A run-on is 30 or more minutes in a row, straight after a minute with a zone's water. Each has a
reading, no zone's water, and at least 1 gal (or 4 L) of other use. Its flow is the lower median of
those amounts, and its water is their sum, with no minute counted above that flow. It belongs to the
zone whose normal draw is nearest that flow, of those that it's within 15% of and that had water in
the six hours before. A tie goes to the timetable's first. If there's no such zone, or the meter is
too coarse, nothing is said.

A zone that runs on after two or more of its runs gets a "Sticking" badge, and a warning that adds
up its run-ons. Those runs needn't be in a row, but one of its runs has to start between two of its
run-ons. One odd run flags no zone, so that gets only a note, such as `Side kept running 1 time`.
The water stays other use, and a valve that's open all night is still a leak.

### Drought limits

The file that `--limits` names looks like this. The exit code stays 0 if a limit is broken.

    from,days,hours,gallons,exempt
    2026-07-06,Mon Wed Fri,18:00-09:00,2000,
    2026-08-01,Sat,,1500,Rose drip;Beds

Each row holds from its date until the next row's. Nothing is limited before the first, or by a
blank cell. `days` is as in the timetable, or `none`. `hours` are the allowed ones, with the start
and without the end. The budget's column is `gallons` or `liters`, to match the readings. Exempt
zones may water at any time.

- A minute is forbidden if its own date or time, by the meter's clock, isn't allowed. A zone breaks
  the limits on a date when its layer has water in two or more such minutes, and one such date gets
  a warning. The daily strips hatch the forbidden times, and frame that watering in red.
- A week is Monday to Sunday, with the budget in force on its Monday. All its readings count, but
  not what a running total gains in gaps. Its bar says "Over" if it used more than its budget, else
  "Within" if every minute was read, else "Partly read". One warning counts the weeks over, and says
  what would have saved the largest excess. A note says what's left of an unfinished week.
- On a meter that's too coarse, times aren't judged and no saving is suggested.

## Known limits

### What an all-clear means

- "Nothing is flagged" doesn't show that the sprinklers ran. A zone that waters alone, or a whole
  timer that stops, can't be told from rain days.
- "No broken limit was found" doesn't show that any limit applied. It's also said if the limits
  begin after the readings end.

### The timetable and the timer

- Run times that are doubled can give a false drop or a false sticking valve.
- There's no way to write "every third day". Writing `daily` for it can give a false stop.
- Only one zone is taken to run at a time. Two programs that overlap can give false flags.
- Two zones with the same draw and no pause between them are parted by the timetable's minutes. If
  those are wrong, one can get the other's water, or a flag.
- A timer that's a whole day off can swap two zones that run at the same time on different days.
- A zone that runs for two minutes or less can be mistaken for a pause, or lost between two.

### Meters and their files

- Whole gallons that are rounded to whole liters can give false flags, and hide true ones.
- The smallest zone that large ticks can show draws a quarter of a gallon a minute, and uses ten
  ticks a run. With whole gallons, that's 40 minutes at 0.25 gal/min, or 20 at 0.5. A smaller one is
  found only on some days, or never, and its burst can pass for its normal draw.
- Such a small zone isn't called stopped if it draws under one and a half ticks a minute. Nor is any
  zone with that little draw while a leak runs, since it can go unseen on top of the leak.
- On a meter that counts whole gallons, a short pause can hide a jump of a gallon or two a minute.
- Readings that have nothing but sprinklers in them, at one draw or its multiples, look like those
  of a meter that's too coarse, and get its warning.
- Amounts that were pasted twice for exactly one night hour, from :00 to :59, pass for the clocks
  going back. And if a minute is missing just as they do go back, a flow that's the same in both
  hours is refused as pasted. Running totals have neither trouble.

### Broken and blocked heads

- Even on a fine meter, a change of under a sixth of a gallon a minute isn't flagged.
- A head that was broken before its zone's second run in the readings looks normal.
- A head that's blocked after just two runs can look normal too, and those two like a past jump.
- A shower that covers a whole short run looks like a jump. Twice in a row, that raises a flag.
  Showers on most of a zone's runs can also hide a drop, or make its true draw look like one.
- Showers with just a zone's draw and timing can be taken for its run.
- A leak that starts or ends during a watering, or outlasts it by under half an hour, can still get
  a zone flagged or hide a change. In larger trials that was about 1 such home in 8, and 1 in 20.

### Leaks

- A run that's under way at the first reading isn't known as a zone's. It's other use, or can be
  called a leak.
- Sprinklers that take over five hours of a night leave it unjudged.
- A leak that starts after midnight may not be told until the next night has been read.
- A reading that's two minutes late can hide a leak.
- Something that refills in bursts, such as a cooler or a leaking toilet, is other use on a fine
  meter, and can look like a leak on one with large ticks.

### Stopped zones

- If a zone stops while its neighbor's draw or run time also changes, one can be taken for the
  other. That can hide a broken head or the stop, or flag the wrong zone. So can a neighbor with
  about the same draw, or showers during the watering. In larger trials about 1 stop in 20 was
  missed, and 1 in 5 if the run times changed daily.
- If a first zone is turned off and the next has a like draw, the next can be called stopped
  instead. If the timer's clock is set again at the same time, the time gained is told as part of
  its error.
- On rain days, showers that are taken for a small zone's runs can get the others called stopped. So
  can a zone that's started by hand at the watering's time, or at one time on three days. And so,
  rarely, can a gap in the readings that begins just when the timer's clock is set again.

### Sticking valves

- A hose, or a zone with a like draw, can be taken for a sticking valve. Of 200 made-up homes whose
  valve stuck twice for five hours, about 185 had it flagged, and about 16 had another zone named
  for a run-on. None of them had a run-on with sound valves.
- Run-ons go by the layers. While later zones run, a stuck valve's water looks like theirs, and can
  get them flagged for a jump. Only what follows them is a run-on, so a valve that closes within 30
  minutes of their end is missed. So is water that's taken for a longer run, or that follows a run
  that wasn't recognized. A missing minute ends a run-on, and what comes after it isn't counted.
- A valve that sticks after its zone's head broke can be taken for another zone's. One that never
  closes again is told as a leak, and its zone is called stopped.

### Drought limits

- Forbidden watering goes by the layers. A shower that's taken for a zone's run, or for a part of
  one, counts as that zone's, and a run that isn't recognized doesn't count. With allowed hours that
  fit the true runs to the minute, 6 of 200 made-up homes got a false warning. So did 2 when all
  watered at night, and 18 to 34 when everyone showered just as the watering began or ended.
- A stuck valve's run-on is other use, so it breaks no allowed times, and the advice on a week's
  budget doesn't count it as the sprinklers'.
- The week in which clocks go forward lacks an hour, so it's never "Within". When they go back, a
  gap of exactly an hour, in the hour that repeats, can't be seen.

### Speed

- Four-hour drip runs beside a cooler that cycles on and off take minutes to chart for a year.

## The checks in detail

### The proofs

The proofs start from the readings and from the runs that were found in them. They end at the
numbers and words that the chart is drawn from.

- **Layers.** Each reading is divided into layers that add up to exactly that reading, and none is
  negative.
- **Zones.** A zone gets water only in the minutes of its own runs, and no more than their draw for
  the seconds that they ran. In a whole minute it may also get a valve's wobble, of up to a gallon
  or a nineteenth of the draw, whichever is more. No water is other use until each run has its draw.
- **Trends.** A zone's trend holds the draws of all its own runs and no others, and its normal draw
  is one of them. It's flagged only if two or more in a row are unusual, and it always is if two in
  a row are too high, or too low. A change of under 15% from normal is never unusual. One of 15% or
  more is proved to be unusual only if it's also at least a gallon a minute.
- **Nights.** A night is judged just when it has four hours of readings, with an hour of them
  outside the runs. A judged night has no leak if the meter stood still for over 15 minutes, or for
  over one and a half times the wait for a tick at the flow of its quietest hour. A late minute
  doesn't count. Otherwise its leak is that flow, so it always has one if the meter moved in every
  reading, or in all but one that's late. src/overnight.stet states the rule.
- **Leaks.** No water is drawn as a leak unless some night has one, and none is in a night that was
  judged to have stopped. A leaking night has its leak in each minute that shows that much. No
  minute's leak is more than the worst night's flow plus one tick of the meter. Over any stretch,
  it's at most 15 minutes ahead of that flow. How far a leak is followed into the day is only
  tested.
- **Stops.** A zone has stopped just when two or more waterings since its last run list it, have a
  run of another of their zones, and have a reading in every minute. So it never has if no other
  zone has run since. Finding the waterings, which minutes they took, and which of their zones are
  too small for the meter to count as listed, is only tested.
- **Run-ons.** Unless the meter is too coarse, the run-ons are just those that the rule in "Sticking
  valves" finds in the layers, and every minute of one has a reading. A zone that has any is named
  in the findings, with their count, and "Nothing is flagged" is left out. The zone gets a warning
  and the "Sticking" badge just when one of its runs starts between two of its run-ons. So one
  run-on is never enough, but a valve that sticks once, right through its own next run, can be.
- **Weeks.** Each reading is in just one week, whose layers add up to exactly its readings. A week
  is "Over" just when they exceed the budget in force on its Monday. It's "Within" only if each of
  its minutes has a reading, and no gap was found in an hour that repeats. Finding such a gap is
  only tested.
- **Forbidden watering.** Unless the meter is too coarse, a zone breaks the limits on just the dates
  when its layer has water in two or more forbidden minutes, and only that water is counted. An
  exempt zone, the leak and other use never count, so nor does a stuck valve's run-on. Which minutes
  a row forbids is only tested.
- **Warnings.** The findings warn of each of these just when the rules above find it: a zone's jump
  or drop, by name and in the right direction, a stopped zone, a leak, forbidden watering and a week
  over budget. They begin with a warning of the meter just when it's too coarse. With any warning,
  they never say that nothing is flagged. A card gets a badge just when it has a jump or drop, a
  stop, a sticking valve or a leak. The findings' amounts, dates and advice are only tested. So are
  the order of the rest, the zones named for forbidden watering, and which way a badge's arrow
  points.

The proofs rely on two things that the program checks each time it's used, and it stops if either is
false: the readings are in order, and the runs are in order and don't overlap.

### The tests

- **Files and drawing.** Tests feed the command files, and read the SVG back. The shapes of the
  daily strips stack up to the reading in every minute, each under its own name and color, and each
  card has its own zone's dots and badge. Each week's bar stacks up to its readings, and the
  hatching and the red frames cover the right minutes.
- **Drought limits.** The two warnings agree with a plain model, on generated limits. In 40 made-up
  homes that water at night, showers, a leak and an exempt zone break no limit, though the allowed
  hours fit the true runs to the minute.
- **Estimates.** The timer's clock, which water is a zone's, each run's draw and the normal draw are
  all estimates. At least 96% of the water goes to its true source:
  - in the sample's household, with clock errors, rain days, adjusted run times and dead valves
  - in each of 40 made-up homes that share nothing with the sample, with a leak, a broken head or
    neither. They have 2 to 6 zones of 6 to 30 minutes and 4 to 16 gal/min, and meters that count a
    liter or less. Their timetables are rough, except where neighbors have the same draw.
  - in a home with two zones, on meters that count half or whole gallons, or whose ticks were
    converted from gallons or tenths of a cubic foot and rounded

  Expect less where zones are as small and short as showers, or where everyone showers during the
  watering. Larger trials fell short in about 1 home in 25 whose run times change.
- **Changes in the yard.** In 40 made-up homes that water at night, every run is found and given to
  its own zone when a zone is turned off, a valve dies, a zone comes to draw like its neighbor, or
  the run times change, once or every day. So it is with a second program that's skipped or turned
  off. Each is tried alone, and those that happen once come after at least four ordinary runs.
- **Stops.** In those 40 homes, a zone that's turned off or dies is named with its true date and
  count, and no sound zone is called stopped, with rain days or with gaps anywhere in the watering.
  A first zone of up to 90 minutes that stops after three runs or more is all that's flagged, with
  or without a second program, and the timer's clock is still read rightly.
- **Bursts.** In 60 such homes whose zones water on different days, a zone that bursts to as much as
  four times its draw, after two sound runs or four, is flagged and keeps its normal draw. So does a
  drip line of 0.25 to 1.2 gal/min for 40 minutes or more, on a meter that counts half or whole
  gallons.
- **Leaks under the watering.** In the 40 homes, each run has its draw to within 4%, with a leak
  that starts or stops as little as four minutes from the watering. Nor does one that ends partway
  through flag a zone, or one that isn't a whole number of a whole-gallon meter's ticks.
- **Sticking valves.** In those 40 homes, a valve that stays open for five hours is told each time,
  under its own zone, and is flagged the second time. Their sound valves get no run-on.
- **Showers.** Where three zones end or start at shower time and two have the same draw, no shower
  is taken for a run in 40 made-up homes. Of 100 varied homes that water at that hour, none gets a
  false drop and 16 get a false jump. Larger trials gave a false drop in 1 or 2 homes in 100.
- **Pauses between valves.** In made-up yards with any pause up to two minutes, from any second of
  the minute, and no other use, every run of four minutes or more is found, with its draw to within
  6% (or 0.2 gal/min, if all the readings are whole gallons), and only a broken head is flagged.
- **The nights.** A steady flow is a leak whatever the meter counts in, if it ticks at least every
  15 minutes. Bursts of four ticks or more with dry minutes between them never are. A leak is
  followed into the day past a late reading.
