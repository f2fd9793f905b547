# Notes

## Rules that must always hold
1. Nobody is booked to climb, work or descend unless the forecast shows wind under that stage's
   limit, so a crew that goes up always has time to get back down. The forecast shows nothing during
   a gap, before it starts or after it ends.
2. No crew is booked in two places at once, or short of time to travel, whether between turbines or
   to a remaining job from where README.md's rules put it. A begun visit holds its crew and tower
   until its `landed_at`, or else its planned down time, or for good if it's in danger.
3. A crew is booked only for jobs that it has the skills for, and that fit in one of its shifts.
4. No job is left out or made to wait, unless the weather, the crews, a begun visit or a job that is
   at least as urgent stands in its way, or it's keeping its promised time. A less urgent job that
   hasn't begun never changes whether or when a job is booked, and never breaks its promise, except
   that a promise may decide where its crew sets out from.
5. Every job is either begun, booked once, or left out with a reason that is true.
6. A promise is kept exactly, or listed with a true reason.
7. A crew is shown as under way, or given a time to start down, only if the forecast bears that out.
   That goes for every minute that it has to spare, too.
8. A crew pasted back as in danger is never shown as past without `landed_at`.
9. The recall margin changes nothing but a recalled crew's time to start down. That time is never
   before `now`, or later than it would be without the margin.
10. A plan made without `now`, fed back with nothing else changed, keeps every visit, whatever `now`
    is.

## Other rules
### Reading a request
- Readings and shifts may come in any order.
- A reading with no `wind` field counts as one whose wind isn't known.
- Names have to match exactly, including case and spaces. So "Alpha" and "Alpha " are two crews.
- A request is refused if it has an unknown or repeated field, a negative wind, a stage that takes
  less than a minute, or a shift that doesn't end after it starts.
- It's also refused for two readings for one time, two crews or two jobs with one name, an unknown
  place, job or crew, a route from a place to itself, or two times for one route.
- A time with seconds is refused. But 23:59:60 UTC on June 30 or December 31 is read as the midnight
  after it, and a fraction under a nanosecond is dropped.
- `now`, `promised` and `recall_margin_minutes` can't be null, and even an empty `promised` needs
  `now`.

### Planning
- Without `now`, planning starts at the forecast's first reading, and not at the present.
- A crew may land at the very minute that its window closes.
- The three stages follow each other with no pause. A job is never split, and a crew comes down
  between two jobs on one turbine.
- Any two of a crew's visits have the direct route's time between them, even if going by way of
  another place is quicker, or they're in different shifts. The wind doesn't limit travel.
- In finding the crew with the fewest skills, a repeated skill counts once. If that leaves a tie,
  the crew that's listed first gets the job.
- If jobs of one priority are crowded out, up to 11 other orders are tried for that priority, and
  the one that fits most is kept. For the first ten priorities where some still are, the planner
  also tries steering work away from the crews that they need.

### Promises
- A promise needs no time to set out after `now`, since its crew may be on the way already.
- A promise isn't broken just because its crew is on its way elsewhere, though the crew may be late.
- An urgent job picks its crew without regard to less urgent promises, even if another crew that
  could start as soon would spare one.

### Begun visits
- A recalled crew needs the descent's full time, even if it's only part of the way up. One that has
  started down, and can't finish safely, is in danger.
- If the descent's limit is under the climb's or the work's, the safe times to start down, from `now`
  on, may come in several unbroken runs. A recalled crew gets the run that gives the most of the
  margin, and the latest on a tie. `descend_by` is that run's last minute less the margin, or its
  first minute if that's later.
- A row that was `in_danger`, and isn't due down yet, goes by the forecast. So a better forecast can
  end the alarm.

### Where a crew sets out from
- The earliest promise is one for each crew, and not one for each shift. So in a later shift that
  doesn't overlap that promise's, the crew sets out from its base.
- A crew that could set out at `now` and arrive at the very minute isn't on its way yet.
- A visit or a promise climbs in a shift if it does so from the shift's first minute, and before its
  end.
- If two begun visits of one crew climbed at the same minute, the last is the one that's down later,
  and then the one whose job is listed later.
- A crew that's on its way to a promise has to go there first, so the trip out in a
  `no_crew_on_shift` explanation is by way of that turbine.
