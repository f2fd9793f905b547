# Reviews

## 2027-01-06, at 5c85202
**No bug found.**

### What was tried
- 6,000 small random farms, each planned and then replanned three times, against a separate model
  that tries every minute. They had gaps, ties, mixed offsets, overlapping shifts, new jobs, new
  forecasts, arbitrary promises and margins. Every booking, status, `descend_by`, reason and broken
  promise met the rules. No margin changed a booking, and no less urgent job moved a more urgent one.
- About 70 odd requests and command lines: empty lists, the ends of the ranges, odd numbers and
  timestamps, control characters in names, other encodings, a file cut short or doubled, the
  program's own output, and a full disk. None panicked, and each refusal had the right exit code.
- The library, added to another project, with a margin and several replans of one request.
- Size: 2,000 jobs and 50 crews took 2 to 5 s, even on one tower, with a priority for each job, with
  a reading every minute, or with a year's forecast. 10,000 jobs took 28 s.

### For the owner to decide
README.md or NOTES.md allows each of these, but each could hurt a crew. The worst come first.

Unless it says otherwise, the wind is 5, with a reading every 10 min, and trips take 15 min. Alpha
climbed T1 at 08:00, for a 20 min climb, 240 min of work and a 20 min descent, with limits of 12, 15
and 12.

1. **A crew that's in danger stops being shown so at its planned down time.** With wind of 20 from
   09:00 to 13:00, a replan at 12:39 opens with "IN DANGER". At 12:40 it says "Past, and taken to be
   down", though the forecast has shown no way down since 08:50. It also books Alpha up that tower
   again at 13:10. Should the alarm stay until someone says that the crew is down?
2. **The margin can leave no time in hand, even where the line says that it does.** These are the two
   open questions in NOTES.md. Take wind of 13 at 10:00, 20 from 10:40 on, and `now` at 09:00. It's
   safe to start down until 09:30, and then only at 10:10 exactly.
   - With a margin of 15, the crew is told 10:10. It has to hit that one minute, though 09:15 would
     have given it a real 15.
   - With a margin of 40, it's told "09:30 UTC, 40 min before the last safe time". But 09:31 is
     already unsafe.
3. **Removing a row, as README.md advises for a crew that came down early, forgets where the crew
   is.** Say that T1 to T2 takes 60 min, and Alpha is at the foot of T1 at 09:00. With its row
   removed, it's taken to be at its base, and is booked to climb T2 at 09:15.
4. **A recalled crew that obeys is then shown in danger.** In README.md's example with a margin,
   Alpha starts down at 13:25 and lands at 13:45. Paste its row back at 13:41, and the plan says "IN
   DANGER", and holds Alpha and T3 for good. Paste it back at 14:30, and the unfinished job is "Past",
   and isn't rebooked. The row's `status` and `descend_by` are ignored, with no warning.
5. **A crew may be booked to work through hours in which it couldn't come down.** With wind of 14
   from 08:30 to 11:40, the job is booked at 07:30. No descent is allowed from 08:20 to 11:50, and the
   plan shows only "Window closes 16:50".
6. **Rows that can't be true get no warning.** Run README.md's replanning example with `now` at
   11:00, and Alpha is both recalled from T3 and "Under way" on T2. A promise to climb at `now` is
   kept even if the crew's base is an hour away, and it hasn't left.
