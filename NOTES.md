# Notes

## Open questions about the spec
None.

## Rules that must always hold
1. In every minute, the colored layers add up to what my meter measured.
2. No layer is ever negative.
3. Water that fits no zone is shown as other use, and isn't blamed on my sprinklers.
4. One odd run never gets a zone flagged. It takes more than one.
5. My zones are recognized even when the timer's clock is off.
6. I'm told about flow that never stops overnight, and not about a leak on a night when my meter
   shows that it stopped. One late reading is no stop, and doesn't hide a leak.
7. A pause between my valves doesn't hide a broken head, or move the blame to another zone.
8. I'm never told that nothing is flagged when my meter is too coarse to tell, or a zone has stopped.
9. One missed watering, a rain day or missing readings never get a zone called stopped.
10. Each week's bar adds up to its readings, and no week is called within budget unless every minute
    was read.
11. Other use, a leak or an exempt zone is never counted as forbidden watering.
12. Every run-on that belongs to a zone is told in the findings.
13. Run-ons change no layer, and a minute with no reading is never part of one.
14. A burst doesn't become a zone's normal draw.
15. A steady leak or a turned-off zone doesn't get a sound zone flagged.

## Other rules
- Household use and other use are one layer, "Household and other use".
- For a jump or a drop, "more than one run" means two in a row, in the same direction. Any other
  odd run gets a hollow dot.
- Amounts are rounded to a thousandth of their unit, and may be from 0 to a billion.
- Times have no zone or offset, and their seconds are dropped. Rows must be in order, with no
  minute twice, apart from the night hour that repeats when clocks go back, whose rows are added up.
  That's any step back of 30 minutes or more within one hour from 23:00 to 04:00, on any date.
  But one of under 59 minutes is refused, at its first row, if every minute that's there both times
  has the same amount, and some are above zero. Running totals are refused like that if the dial
  reads the same both times and moves in those minutes, and never if it goes on rising.
  So a steady flow with a minute missing just as the clocks go back is refused, as the owner chose.
- A missing or blank minute is shaded and left out of the totals. A day with no readings has no
  strip. What a running total gains across a gap is reported, and isn't drawn.
- Zone names that differ only in ASCII case are one zone. Colors repeat after 16 zones.
- Only one zone runs at a time. A run that's under way at the first reading is other use.
- The timer has one pause, which is learned from handovers between runs that aren't heavy. A dip
  that's longer than that is put down to other use. A pause is no part of either run.
- A zone is learned only from steady runs that repeat. One that's as small as a shower has to repeat
  like clockwork. A zone that's never learned is reported, and its water is other use.
- A flow of up to 5 gal/min that could be indoor use, at either end of a watering, has to repeat
  like clockwork too, unless it comes with three in four of the neighboring zone's runs. So a zone
  that drops that low may need a third such run before it's flagged. A zone's first two runs are
  enough, if they're alike and a heavier third keeps time with them.
- A zone is known by its first five runs, so that it keeps its own water when a neighbor stops.
  Three that agree are enough, if the next has another zone's draw.
- A zone may start in the place of those before it, if its draw is a tenth or more from each of
  theirs. More than 30 minutes early, it needs a zone after it to follow, unless it's the last.
- A zone that usually runs beside another isn't given a lone run with under half of its usual draw.
  If it repeated a lighter draw before it first drew that much, the lighter one is its usual draw.
- A run that's off the timetable counts if it's within 6% of just one zone's draw, is from half to
  twice as long as usual, and is too large for indoor use or follows straight on from such a run.
- A zone's normal draw is the first level that it holds for two runs, or for three if most runs are
  lighter. But if two or more runs came before that level, and each drew at most two thirds of it,
  it's their middle draw. On a coarse meter, an unusual draw is also a whole tick away from normal.
- A steady flow that's left out of a watering's draws needn't be a night's leak. One that flows for
  the hour before, and isn't seen after, is left out of the runs that are heavy by just that much.
- A zone shows only its latest jump or drop. After two more runs, if the last is normal, it's
  called past.
- A stopped zone's warning comes after those of jumps and drops. Its badge is under theirs.
- A sticking valve's warning comes after those of stopped zones, and its badge is under any other.
  It's never called past. The notes of run-ons that flag no zone come before the other notes.
- A single run-on is a note, with no badge, as the owner chose. Run-ons after any two of a zone's
  runs flag it, even if those aren't in a row.
- A run-on lasts for as long as its minutes qualify. A flow that's exactly 15% off is within 15%,
  and water exactly six hours before its first minute counts. All of that is by the meter's clock.
- Another zone's run can cut one valve's running on into two run-ons. Both are told, but they don't
  flag the zone unless it started a run of its own between them.
- A stop is judged from the runs that were found, so it can be missed, against rule 8. README.md
  says when. The owner allows a later fix for that to change the layers.
- A watering is placed by the runs that were found in it. It needs readings for the timetable's
  minutes from its start, and for as long as its missing zones usually take. If it doesn't start
  within 90 seconds of when it last ran whole, or its first zone is turned off, it needs five
  minutes more at each end.
- Only the runs of a watering's own zones make it count. A lone one that's over 20 minutes from the
  usual time is taken to be started by hand, unless three keep the same time to within 90 seconds.
- A night is judged only if it has four hours of readings, one of them without sprinklers. Its leak
  is the flow of its quietest hour, and is followed into the day for as long as the flow keeps up.
- A meter's tick is the smallest amount above zero in any minute of the readings, by day or night.
  A night's dry spell is a stop if it's over 15 minutes, or over one and a half times the wait
  between ticks at the flow of its quietest hour. By day, a leak ends after three such waits.
  A missing minute ends a dry spell, since it may have had a tick.
- A late minute's water stays in the next reading. Up to a tick of it is drawn as the leak, and the
  rest as other use. The six minutes that make it late may be outside the night.
- A meter that's too coarse is read like any other. Its warning comes first, and if no night has a
  leak, ends with what "Nothing is flagged" says of the nights.
- Amounts that are whole ticks but for their rounding are evened out to find the runs, if the tick
  is from a sixth of a gallon to a gallon. The layers and the totals use them as they were read.
- If the tick is over a sixth of a gallon, a flow of under a tick is found from the running total.
  It takes five evenly spaced ticks over eight minutes or more, and a sixth of a gallon a minute.
- On such a meter, a zone of under one and a half ticks a minute misses no watering while a leak
  runs, or if it draws under a quarter of a gallon a minute or ten ticks a run. It could run unseen.
- A timer that's on the wrong day isn't looked for. The hour that's skipped in spring is a gap.
- The timer's error is mentioned from five minutes up, as it was on the last few waterings.
  Missing first zones are taken to be dead or turned off, whichever leaves the start within five
  minutes of where it was. If neither does, they're taken to be as they last were, or else dead.
- The chart never replaces one of its inputs, and `sample` never replaces any file. It writes
  neither of its files if either name is taken.
- The limits file needs all five columns, and just one for the budget, even if it's blank. A budget
  is an amount like a reading's, and may be 0. Midnight is 00:00 at either end of `hours`.
- A row of limits replaces the whole of the one before, with its exempt zones. Those are named as in
  the timetable, in any ASCII case, so a zone with `;` in its name can't be exempt.
- An exempt zone's water counts toward the budget, and toward "all zones' water" in its advice.
- A week that uses exactly its budget isn't over. That's judged before the amounts are rounded.
- The hour that repeats when clocks go back has to be read both times, for its week to be read in
  full. Each of its minutes counts once as a forbidden one. Dry rows that were pasted twice, and
  pass for that hour, leave their week partly read.
- The warnings about times and the budget follow the leak's, in that order. With neither, "No broken
  limit was found" takes their place. What's left of the last week's budget is the last note.
- On a meter that's too coarse, the forbidden times are still shaded, and the weeks still judged.
- Rule 11 is about the layers. They don't change for a shower that's taken for a zone's run, so that
  can count as forbidden watering, as the owner chose.
- The week when clocks go forward is "Partly read" at best, as the owner chose.
