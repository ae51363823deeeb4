# Where the Yard Water Went

`yardwater` splits one water meter's flow among sprinkler zones, household use and leaks, and draws
it as an SVG. It knows each zone by its steady draw, even if the timer's clock is up to 13 hours
off, drifts or is set again. The chart has each source's total, the latest watering up close, a
trend for each zone and for the nights, and a stacked strip for every day.

## Run it

Build it with `stet release -o out/yardwater`. Then try it on a made-up household:

    out/yardwater sample demo
    out/yardwater chart demo/readings.csv demo/timetable.csv -o demo/water.svg

Open demo/water.svg in a browser. Without `-o`, the SVG is printed. The findings also go to standard
error, such as `Back lawn jumped 53%: look for a broken head`. The exit code is 2 for a bad input,
and 3 if the output can't be written.

**The readings** have a row for each minute, in local time, with the water used in that minute.
The column may be `gallons` or `liters`, or `total_gallons` or `total_liters` for the running total
on the dial. Minutes may be missing.

    time,gallons
    2026-07-06 06:07,7.1
    2026-07-06 06:08,11.5

**The timetable** has a row for each time that a zone starts. A start may be some 20 minutes out
from the others, and a run half or twice as long. Days are weekdays, `daily`, `odd` or `even`. For
"every third day", write `daily`. Zones with the same start take turns, in the order listed.
If the timer pauses between valves, for up to two minutes, leave that out: it's learned.

    zone,days,start,minutes
    Front lawn,Mon Wed Fri,05:30,20
    Rose drip,odd,20:30,40

**Flags.** A zone is flagged when two runs in a row are at least 15% above its normal draw, or two
are that far below it. A night is flagged when the flow never stops from midnight to 06:00.
Minutes that read 0 are a stop, unless they're just the wait between the meter's ticks. A tick is
taken to be the smallest amount above zero in any minute of the readings.

## What's proved

- Each reading is divided into layers that add up to exactly that reading, and none is negative.
- No zone or leak gets more of a minute than was estimated for it. The rest is other use.
- A zone is flagged only if two or more of its measured draws in a row are unusual, and it always
  is if two in a row are too high, or too low. A change of under 15% from normal is never unusual.

## What's only tested

- Reading the files, and drawing. A test reads the shapes of the daily strips back from the SVG,
  and checks that they stack up to the reading in every minute.
- All the estimates: the timer's clock, which water is a zone's, each run's draw, the normal draw
  and the leaks. On made-up households with clock errors, rain days, adjusted run times and dead
  valves, at least 96% of the water goes to its true source. No real meter's data has been tried.
- Pauses between valves. In made-up yards with any pause up to two minutes, from any second of the
  minute, and no other use, every run of four minutes or more is found, with its draw to within 6%
  (or 0.2 gal/min, if all the readings are whole gallons), and only a broken head is flagged.
- The nights. A steady flow is a leak whatever the meter counts in, if it ticks at least every 15
  minutes. Bursts of four ticks or more with dry minutes between them never are.

## What one meter can't tell

- Two zones with the same draw and no pause between them are parted by the timetable's minutes.
- A shower that covers a whole short run looks like a jump. Twice in a row, that raises a flag.
- Something that refills in bursts, such as a cooler or a leaking toilet, is other use on a fine
  meter, and can look like a leak on a coarse one.
- A zone that runs for two minutes or less can be mistaken for a pause, or lost between two. On a
  meter that counts whole gallons, a short pause can still hide a jump of a gallon or two a minute.
- A head that was broken before the first reading looks normal.
