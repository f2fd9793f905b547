# Reviews

## 2027-01-06, at 5c85202
**No bug found.**

### What was tried
- 6,000 small random farms, each planned and then replanned three times, against a separate model
  that tries every minute. They had gaps, ties, mixed offsets, overlapping shifts, new jobs, new
  forecasts, arbitrary promises and margins. Every booking, status, `descend_by`, reason and broken
  promise met the rules. No margin changed a booking, and no less urgent job moved a more urgent one.
- About 70 odd requests and command lines: empty lists, the ends of the ranges, odd numbers and
  timestamps, control characters in names, other encodings, a file cut short or doubled, the
  program's own output, and a full disk. None panicked, and each refusal had the right exit code.
- The library, added to another project, with a margin and several replans of one request.
- Size: 2,000 jobs and 50 crews took 2 to 5 s, even on one tower, with a priority for each job, with
  a reading every minute, or with a year's forecast. 10,000 jobs took 28 s.

### For the owner to decide
README.md or NOTES.md allows each of these, but each could hurt a crew. The worst come first.
Cases 1 to 4 have since been fixed.

Unless it says otherwise, the wind is 5, with a reading every 10 min, and trips take 15 min. Alpha
climbed T1 at 08:00, for a 20 min climb, 240 min of work and a 20 min descent, with limits of 12, 15
and 12.

1. **A crew that's in danger stops being shown so at its planned down time.** With wind of 20 from
   09:00 to 13:00, a replan at 12:39 opens with "IN DANGER". At 12:40 it says "Past, and taken to be
   down", though the forecast has shown no way down since 08:50. It also books Alpha up that tower
   again at 13:10. Should the alarm stay until someone says that the crew is down?
2. **The margin can leave no time in hand, even where the line says that it does.** These are the two
   open questions in NOTES.md. Take wind of 13 at 10:00, 20 from 10:40 on, and `now` at 09:00. It's
   safe to start down until 09:30, and then only at 10:10 exactly.
   - With a margin of 15, the crew is told 10:10. It has to hit that one minute, though 09:15 would
     have given it a real 15.
   - With a margin of 40, it's told "09:30 UTC, 40 min before the last safe time". But 09:31 is
     already unsafe.
3. **Removing a row, as README.md advises for a crew that came down early, forgets where the crew
   is.** Say that T1 to T2 takes 60 min, and Alpha is at the foot of T1 at 09:00. With its row
   removed, it's taken to be at its base, and is booked to climb T2 at 09:15.
4. **A recalled crew that obeys is then shown in danger.** In README.md's example with a margin,
   Alpha starts down at 13:25 and lands at 13:45. Paste its row back at 13:41, and the plan says "IN
   DANGER", and holds Alpha and T3 for good. Paste it back at 14:30, and the unfinished job is "Past",
   and isn't rebooked. The row's `status` and `descend_by` are ignored, with no warning.
5. **A crew may be booked to work through hours in which it couldn't come down.** With wind of 14
   from 08:30 to 11:40, the job is booked at 07:30. No descent is allowed from 08:20 to 11:50, and the
   plan shows only "Window closes 16:50".
6. **Rows that can't be true get no warning.** Run README.md's replanning example with `now` at
   11:00, and Alpha is both recalled from T3 and "Under way" on T2. A promise to climb at `now` is
   kept even if the crew's base is an hour away, and it hasn't left.

## 2027-01-06, a second review, at 5895e0f
**No bug found.**

### What was tried
- 8,000 small random farms, replanned with new jobs, and sometimes new winds, minutes or skills. The
  text plan always agreed with the JSON. Shuffling the readings, shifts, places, routes and promises
  changed nothing. Nor did moving the day across midnight, into 1970, a new year or a leap day.
  Taking out less urgent jobs moved no other job, and saved no promise.
- Each of those replans, fed back six times as the day went on. At the same `now`, every visit was
  kept. Later, bookings changed only if a crew was in danger, and once because of case 2 below.
- About 60 more odd inputs: deep or broken JSON in a promise's ignored fields, a key repeated by an
  escape, wrong types, dates that don't exist, wide and right-to-left names, links, a folder, and a
  pipe that stalls for 35 s. None panicked or was misread.
- The library, on days that are packed exactly with tied jobs and crews, and on ones a minute short.
- Size, each planned and then replanned twice: 500 crews, 200 crews for one tower, 499,500 routes, a
  gusty reading every minute, and a year with priorities from 1 to 2,000. With 2,000 jobs, none took
  over 11 s or 500 MB.

### For the owner to decide
README.md or NOTES.md allows each of these, but each could hurt a crew or a job. The worst come
first. Cases 1 to 3 have since been fixed.

Unless it says otherwise, the wind is 5, with a reading every 10 min. Alpha works from Depot, 07:00
to 17:00. Trips take 15 min, but in cases 1 to 3, T1 is 60 min from both Depot and T2. Each job has a
20 min climb, 60 min of work and a 20 min descent, with limits of 12. Oil, at T1 with priority 2, is
promised to Alpha at 08:00. Fault is a new job, with priority 1.

1. **A crew on its way to a promise is taken to be at its base, and can be booked short of travel
   time.** Replan at 07:59, with Fault at T2. Alpha has all but reached T1, an hour from T2, but it's
   booked to climb T2 at 08:14. SPEC.md says that no crew is booked without time to travel. Should a
   crew that must have set out be taken to be on its way?
2. **For the same reason, an urgent job can be left out while a less urgent one has its very slot.**
   Replan at 07:59, with Fault at T1, and wind of 20 from 10:00 on. Alpha climbs T1 at 08:00 for Oil.
   Fault, which is just as long and has the same limits, is left out as `no_crew_on_shift`.
3. **An overlapping shift puts a crew back at its base.** Replan at 11:00, with Fault at T2. Alpha
   sets out from T1, and climbs at 12:00. Add a second shift, from 09:00 to 19:00, and it climbs at
   11:15, though nothing says that it has moved.
4. **Editing a begun job's turbine frees the tower that the crew is on.** Change Oil's turbine to T2,
   add a crew Bravo, and replan at 08:30, with Fault at T1. Oil's pasted row still says T1. The plan
   shows Alpha at T2, and sends Bravo up T1 at 08:45. Should a row whose `turbine` isn't its job's be
   refused?
5. **A crew that could safely wait is told that there's no safe way down.** Give Oil's work a limit of
   15, and replan at 09:00, with wind of 13 at 09:20 alone. Alpha is "IN DANGER", with no time to
   start down, and it and T1 are held for good. Yet it could stay 10 min longer, and start down at
   09:30: with 70 min of work, it's "Under way, and the rest of it is safe".
6. **A crew with no time in hand gets no warning, whatever the margin.** Replan at 09:00, with wind of
   30 from 09:50 on, and a margin of 30. Alpha's line says only that the rest is safe, though it lands
   at the very minute that its window closes. With one more minute of work, it's called down at once.
   The ticket asks for that status, but should the line say when the window closes?
7. **A job can be left out on a nearly empty day.** Plan without `now` or the promise, with Fault at
   T2, a limit of 6 for Oil's work, and wind of 8 from 09:10 on. Fault could go at any time, but takes
   07:15, so Oil is `crowded_out`, and Alpha is idle from 08:55. Nothing says that both would fit.
