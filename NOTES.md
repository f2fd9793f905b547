# Notes

## Open questions about the spec
- **Is wind exactly at a limit safe?** The spec says both "under a limit" and "within those limits".
  We take the safer reading: wind at the limit is too strong.
- **Does each limit hold for the whole visit, or for its own stage?** We hold each stage to its own
  limit. So if the work's limit is above the descent's, a crew may work through wind in which it
  couldn't come down early. To rule that out, give the work a limit no higher than the descent's.
- **May a crew land at the very minute that its window closes?** We allow it, since the forecast for
  that minute is still under the limit. No margin is added, so put any in the descent's minutes.
- **May two crews be on one tower at once?** The spec doesn't say. We never book that, since one
  crew's work can endanger the other.
- **May an urgent job be put off, so that a less urgent one fits?** The spec leaves it to us, and we
  never do it, even by a minute. Allowing it would book about 1% more jobs on random farms, but
  could delay an urgent one by days.
- **Does a crew need the direct route's time between visits in different shifts?** We require it,
  though the crew goes back to its base in between. So a route that's given a huge time, to mean
  "no way across", keeps a crew from visiting both turbines, even on different days.
- **Should a leap second, or a fraction under a nanosecond, be refused?** Other seconds are. We read
  23:59:60 UTC on June 30 or December 31 as the midnight after it, and drop such a fraction.

## Rules that must always hold
1. Nobody climbs, works or descends in wind that is at or over that stage's limit, so a crew that
   goes up always has time to get back down.
2. Nobody is up a tower during a gap in the forecast, before it starts or after it ends.
3. No crew is in two places at once, or short of time to travel between turbines.
4. A crew gets only jobs that it has the skills for, and that fit in one of its shifts.
5. No job is left out or made to wait, unless the weather, the crews or a job that is at least as
   urgent stands in its way. Less urgent jobs never change whether or when a job is booked.
6. Every job is either booked once, or left out with a reason that is true.

## Other rules
- Planning starts at the forecast's first reading, and not at the present, so leave past readings out.
- Readings and shifts may come in any order. Two readings for one time are refused.
- Shifts that touch or overlap aren't joined, so a job has to fit in one of them.
- The three stages follow each other with no pause, and each takes at least a minute. A job is never
  split, and a crew comes down between two jobs on one turbine.
- Any two of a crew's visits have the direct route's time between them, even if going by way of
  another place is quicker. The wind doesn't limit travel.
- Names have to match exactly, including case and spaces. So "Alpha" and "Alpha " are two crews.
- A request is refused if it has an unknown or repeated field, or a negative wind.
- A reading with no `wind` field counts as one whose wind isn't known.
- Unless another choice fits more, equal jobs go in the order listed, and of the crews that could
  start equally soon, the one with the fewest skills gets the job. A repeated skill counts once, and
  if that still leaves a tie, the crew that's listed first gets it.
