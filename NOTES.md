# Notes

## Open questions about the spec
None.

## Rules that must always hold
1. In every minute, the colored layers add up to what my meter measured, and none is negative. Each
   week's bar adds up to its readings too.
2. Water that fits no zone is shown as other use, and isn't blamed on my sprinklers.
3. One odd run never gets a zone flagged. It takes more than one.
4. My zones are recognized even when the timer's clock is off.
5. I'm told about flow that never stops overnight, and not about a leak on a night when my meter
   shows that it stopped. One late reading is no stop, and doesn't hide a leak.
6. A broken head isn't hidden by a pause between my valves, and a burst doesn't become a zone's
   normal draw.
7. A pause, a steady leak or a turned-off zone doesn't get a sound zone flagged.
8. I'm never told that nothing is flagged when my meter is too coarse to tell, or a zone has stopped.
   A stop is judged from the runs that were found, so it can still be missed, as README.md says. The
   owner allows a later fix for that to change the layers.
9. One missed watering, a rain day or missing readings never get a zone called stopped.
10. No week is called within budget unless every minute was read.
11. Other use, a leak or an exempt zone is never counted as forbidden watering. That goes by the
    layers, as the owner chose.
12. Every run-on that belongs to a zone is told in the findings. Run-ons change no layer, and a
    minute with no reading is never part of one.

## Other rules

### Files
- Amounts, of a reading or a budget, are rounded to a thousandth of their unit, and may be from 0 to
  a billion.
- Times have no zone or offset, and their seconds are dropped. Rows must be in order, with no minute
  twice. The hour that's skipped in spring is a gap.
- The hour that repeats when clocks go back is any step back of 30 minutes or more within one hour
  from 23:00 to 04:00, on any date. But one of under 59 minutes is refused, at its first row, if
  every minute that's there both times has the same amount, and some are above zero. Running totals
  are refused like that if the dial reads the same both times and moves in those minutes, and never
  if it goes on rising.
- A missing or blank minute is shaded and left out of the totals. A day with no readings has no
  strip. What a running total gains across a gap is reported, and isn't drawn.
- Zone names that differ only in ASCII case are one zone, in the timetable and in the limits. A zone
  with `;` in its name can't be exempt.
- The limits file needs all five columns, and just one for the budget, even if it's blank. Midnight
  is 00:00 at either end of `hours`. A row replaces the whole of the one before, with its exempt
  zones.
- The chart never replaces one of its inputs. `sample` writes neither of its files if either name is
  taken.

### Finding runs
- The timer has one pause, which is learned from handovers between runs that aren't heavy. A dip
  that's longer than that is put down to other use. A pause is no part of either run.
- A zone is learned only from steady runs that repeat. One that's never learned is reported, and its
  water is other use.
- A zone that's as small as a shower has to repeat like clockwork. So does a flow of up to 5 gal/min
  that could be indoor use, at either end of a watering, unless it comes with three in four of the
  neighboring zone's runs. So a zone that drops that low may need a third such run before it's
  flagged. A zone's first two runs are enough, if they're alike and a heavier third keeps time with
  them.
- A zone is known by its first five runs, so that it keeps its own water when a neighbor stops.
  Three that agree are enough, if the next has another zone's draw.
- A zone is looked for in the place of those before it only if its draw is a tenth or more from each
  of theirs. More than 30 minutes early, it needs a zone after it to follow, unless it's the last.
- A zone that usually runs beside another isn't given a lone run with under half of its usual draw.
  If it repeated a lighter draw before it first drew that much, the lighter one is its usual draw.
- A run that's off the timetable counts if it's within 6% of just one zone's draw, is from half to
  twice as long as usual, and is too large for indoor use or follows straight on from such a run.
- A steady flow that's there for the hour before a watering, and isn't seen after it, is left out of
  the runs that are heavy by just that much.
- Amounts that are large ticks of up to a gallon, but for their rounding, are evened out to find the
  runs. The layers and the totals use them as they were read.
- With large ticks, a flow of under a tick is found from the running total. It takes five evenly
  spaced ticks over eight minutes or more, and a sixth of a gallon a minute.

### Judging zones
- A zone's normal draw is the first level that it holds for two runs, or for three if most runs are
  lighter. But if two or more runs came before that level, and each drew at most two thirds of it,
  it's their middle draw.
- A zone shows only its latest jump or drop, and any other odd run gets a hollow dot. After two more
  runs, if the last is normal, it's called past. A sticking valve never is.
- A watering is placed by the runs that were found in it. It needs readings for the timetable's
  minutes from its start, and for as long as its missing zones usually take. If it doesn't start
  within 90 seconds of when it last ran whole, or its first zone is turned off, it needs five
  minutes more at each end.
- Only the runs of a watering's own zones make it count. A lone one that's over 20 minutes from the
  usual time is taken to be started by hand, unless three keep the same time to within 90 seconds.
- A run-on lasts for as long as its minutes qualify. A flow that's exactly 15% off is within 15%,
  and water exactly six hours before its first minute counts. All of that is by the meter's clock.
- The timer's error is mentioned from five minutes up, as it was on the last few waterings.
  Missing first zones are taken to be dead or turned off, whichever leaves the start within five
  minutes of where it was. If neither does, they're taken to be as they last were, or else dead.

### Leaks
- A night's leak is followed into the day for as long as the flow keeps up, and ends there after
  three waits for a tick. A missing minute ends a dry spell, since it may have had a tick.
- A late minute's water stays in the next reading. Up to a tick of it is drawn as the leak, and the
  rest as other use. The six minutes that make it late may be outside the night.

### Drought limits
- An exempt zone's water counts toward the budget, and toward the zones' water in its advice.
- A week is judged against its budget before the amounts are rounded.
- The hour that repeats when clocks go back has to be read both times, for its week to be read in
  full. Each of its minutes counts once as a forbidden one. Dry rows that were pasted twice, and
  pass for that hour, leave their week partly read.

### The findings and the chart
- After any warning of the meter come those of jumps and drops, stopped zones, sticking valves, the
  leak, forbidden times and the budget, in that order. With neither of the last two, "No broken
  limit was found" takes their place. The notes of run-ons come before the other notes, and what's
  left of the last week's budget is the last.
- A card's badges are in the same order, from the top down.
- A meter that's too coarse still gets its layers, its shaded forbidden times and its weeks'
  verdicts. If no night has a leak, its warning ends with what "Nothing is flagged" says of the
  nights.
- Household use and other use are one layer, "Household and other use". Colors repeat after 16 zones.
