# Notes

## Open questions about the spec
- **Should a promise be broken if its crew is on its way somewhere else?** Say that Alpha is a minute
  from Oil at T1, and a more urgent row has it climb T2, an hour away, 15 min later. No one plan has
  both rows, but an edit could. The ticket moves the crew only for the remaining jobs, and gives no
  new reason to break a promise. So we keep the urgent row and break Oil, though Alpha may be late.
- **Is the earliest promise one for each crew, or one for each shift?** We take one for each crew,
  since it can only be on its way to one place. In a later shift that doesn't overlap that
  promise's, it sets out from its base.

## Rules that must always hold
1. Nobody is booked to climb, work or descend in wind that is at or over that stage's limit, so a
   crew that goes up always has time to get back down.
2. Nobody is booked up a tower during a gap in the forecast, before it starts or after it ends.
3. No crew is booked in two places at once, or short of time to travel between turbines. A begun
   visit holds its crew and tower until its `landed_at`, or else its planned down time, or for good
   if it's in danger.
4. A crew is booked only for jobs that it has the skills for, and that fit in one of its shifts.
5. No job is left out or made to wait, unless the weather, the crews, a begun visit or a job that is
   at least as urgent stands in its way, or it's keeping its promised time. Less urgent jobs that
   haven't begun never change whether or when a job is booked, except that a promise may decide where
   its crew sets out from.
6. Every job is either begun, booked once, or left out with a reason that is true.
7. A crew is shown as under way, or given a time to start down, only if the forecast bears that out.
8. A promise is kept exactly, or listed with a true reason. A less urgent job that hasn't begun
   never breaks it, with that same exception.
9. A plan made without `now`, fed back with nothing else changed, keeps every visit, whatever `now`
   is.
10. The recall margin changes nothing but a recalled crew's time to start down. That time is never
    before `now`, or later than it would be without the margin. A margin of 0 is the same as none.
11. A crew pasted back as in danger is never shown as past without `landed_at`.
12. Every minute that a crew has to spare is a safe time to start down.
13. Each remaining job leaves its crew time to travel from where README.md's rules put it.

## Other rules
- Wind exactly at a limit is too strong.
- Each stage is held only to its own limit. So if the work's limit is above the descent's, a crew
  may work through wind in which it couldn't come down early.
- A crew may land at the very minute that its window closes. The recall margin doesn't change that.
- An urgent job is never put off, even by a minute, so that a less urgent one fits.
- Without `now`, planning starts at the forecast's first reading, and not at the present.
- Readings and shifts may come in any order. Two readings for one time are refused.
- A job and both of its trips have to fit in a single shift, even if others touch or overlap it.
- The three stages follow each other with no pause, and each takes at least a minute. A job is never
  split, and a crew comes down between two jobs on one turbine.
- Any two of a crew's visits have the direct route's time between them, even if going by way of
  another place is quicker, or they're in different shifts. The wind doesn't limit travel.
- Names have to match exactly, including case and spaces. So "Alpha" and "Alpha " are two crews.
- A request is refused if it has an unknown or repeated field, or a negative wind.
- A time with seconds is refused. But 23:59:60 UTC on June 30 or December 31 is read as the midnight
  after it, and a fraction under a nanosecond is dropped.
- A reading with no `wind` field counts as one whose wind isn't known.
- Unless another choice fits more, equal jobs go in the order listed, and of the crews that could
  start equally soon, the one with the fewest skills gets the job. A repeated skill counts once, and
  if that still leaves a tie, the crew that's listed first gets it.
- `now`, `promised` and `recall_margin_minutes` can't be null, and even an empty `promised` needs
  `now`.
- A promise is never broken so that one more job of its own priority fits.
- An urgent job picks its crew without regard to less urgent promises, even if another crew that
  could start as soon would spare one.
- A promise needs no time to set out after `now`, since its crew may be on the way already. A crew
  that could set out at `now` and arrive at the very minute isn't on its way yet.
- A visit or a promise climbs in a shift if it does so from the shift's first minute, and before its
  end. If two begun visits of one crew climbed at the same minute, the last is the one that's down
  later, and then the one whose job is listed later.
- A recalled crew needs the descent's full time, even if it's only part of the way up. One that has
  started down, and can't finish safely, is in danger.
- A crew that's on its way to a promise has to go there first, so the trip out in a
  `no_crew_on_shift` explanation is by way of that turbine.
- A row that was `in_danger`, and isn't due down yet, goes by the forecast. So a better forecast can
  end the alarm.
- A job that only begun visits keep out is `crowded_out`, and its explanation names them.
