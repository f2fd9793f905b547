# windplan

A Stet library that fits wind turbine jobs and crews into a forecast's calm spells, always leaving
time to climb back down, and a small command that drives it. Each job is either booked or left out
with a reason. During the day it can replan, keeping promises and calling crews down.

## The command
Build it with `stet build`, and try the demo:

```
$ tmp/main demo/farm.json
Booked 5 of 7 jobs. Times are in UTC.

Crew   Job              Turbine  Climb             Work   Descend  Down   Window closes
Alpha  Converter fault  T1       2027-03-01 07:15  07:40  10:10    10:30  14:00
Alpha  Gearbox oil      T2       2027-03-01 10:45  11:10  13:10    13:30  14:00
Alpha  Lightning test   T2       2027-03-02 07:15  07:40  09:20    09:40  10:00
Bravo  Blade repair     T4       2027-03-01 08:35  09:00  11:00    11:20  14:00
Bravo  Bolt check       T3       2027-03-01 11:35  12:00  13:30    13:50  14:00

Left out:
- Yaw motor swap (priority 2): A crew that climbed at 2027-03-01 07:00 would finish at 13:55, with 5 of the 20 min that it needs to get down, because of wind of 13.4 at 15:00. No other start is safe either.
- Blade survey (priority 4): Every opening clashes with work that is at least as urgent. The first, with Bravo at 2027-03-01 08:35, clashes with: Converter fault, Blade repair.
```

"Window closes" is the time until which the wind stays under the descent's limit, once the descent
has begun. It doesn't say that the crew could come down earlier, or work for longer.

Add `--json` for the same plan as JSON. With no file, it reads standard input. It exits with 0 for
any plan, even one that leaves jobs out or has a crew in danger, 1 for a bad request, 2 for a bad
option or a file that can't be read, and 3 if output was lost.

A request is JSON, like [demo/farm.json](demo/farm.json). Times are RFC 3339 on a whole minute, with
any offset. Use one unit and one measure for all winds and limits, such as hub-height gusts in m/s.

| Field | What it holds |
|-|-|
| `forecast.readings` | `at` and `wind`, which is null if it isn't known |
| `forecast.max_step_minutes` | Readings further apart than this have a gap between them |
| `site.places` | The name of every turbine and base |
| `site.travel_minutes` | The time between any two places that have no route |
| `site.routes` | Optional: `from`, `to` and `minutes`, the same in both directions |
| `crews` | `name`, `base`, optional `skills`, and `shifts`, each with a `start` and an `end` |
| `jobs` | `name`, `turbine`, `priority` (1 is the most urgent), optional `skills`, and `climb`, `work` and `descent`, each with `minutes` and a `wind_limit` |
| `now` | Optional: the time to replan from |
| `promised` | Optional, and only with `now`: `job`, `crew`, `climb_at`, and optional `landed_at` and `status`, in at most one row for each job |
| `recall_margin_minutes` | Optional: how much earlier to call a recalled crew down. It's a whole number in the range of `site.travel_minutes`, and 0 if left out. Without `now` it has no effect |

## Replanning
To replan, add `now`, and paste the last plan's `booked` and `begun` rows into `promised`. Their
fields that the table above doesn't name are ignored. With these lines at the top of the demo's
request:

```json
"now": "2027-03-01T09:00:00Z",
"promised": [
  {"job": "Yaw motor swap", "crew": "Alpha", "climb_at": "2027-03-01T07:15:00Z"},
  {"job": "Blade repair", "crew": "Bravo", "climb_at": "2027-03-01T08:35:00Z"},
  {"job": "Gearbox oil", "crew": "Alpha", "climb_at": "2027-03-01T10:45:00Z"}
],
```

the plan begins:

```
Recalled:
- Alpha at T3 (Yaw motor swap, climbed 2027-03-01 07:15): Start down at 2027-03-01 13:40 UTC, the last safe time.

Booked 2 of 5 jobs not begun before 2027-03-01 09:00. Times are in UTC.

Crew   Job          Turbine  Climb             Work   Descend  Down   Window closes
Alpha  Gearbox oil  T2       2027-03-02 07:15  07:40  09:40    10:00  10:00
Bravo  Bolt check   T3       2027-03-02 07:15  07:40  09:10    09:30  10:00

Begun:
- Bravo at T4 (Blade repair, climbed 2027-03-01 08:35): Under way, and the rest of it is safe.

Broken promises:
- Gearbox oil (Alpha at 2027-03-01 10:45): It clashes with: Yaw motor swap. Moved to Alpha at 2027-03-02 07:15.
```

**Begun visits.** A row that climbs before `now` is taken to be running as promised, with its job's
present minutes, whatever the skills, shifts or other rows say. It's never moved or rebooked. If the
crew never went up, remove its row. Its status is the first of these that applies:

| `status` | What it means |
|-|-|
| `past` | It has `landed_at`. Or it was due down at or before `now`, and its row's `status` isn't `in_danger`, though then the planner can't know that it really is down. |
| `under_way` | All that remains, from `now`, is safe. |
| `recalled` | The crew can stop early. It can safely stay until `descend_by`, and then make a whole descent. With no margin, that's the last such minute. An earlier descent isn't always safe. |
| `in_danger` | There's no such minute, or it was in danger, is due down, and isn't known to be down. The text plan opens with these crews, and then those recalled. |

Keep a reading from `now` or just before it in the forecast, or every crew that's aloft is in danger.
A begun visit holds its crew and tower until its planned down time, with travel as usual, even if
it's recalled. One that's in danger holds both for the whole plan. A row's `status` has no effect
but to keep a crew in danger where it would be past.

**When a crew is down, add `landed_at` to its row.** It's a time after `climb_at` and no later than
`now`, and null is the same as none. It replaces the planned down time in every rule, so the crew and
the tower are free from then. The job isn't booked again, so **list any unfinished work as a new
job.** Don't remove the row, since it says where the crew is.

**Time to spare.** To allow for a missed radio call or for stowing tools, add this to the request
above:

```json
"recall_margin_minutes": 15,
```

`descend_by` is then that much earlier, and the crew's line says how long it really has to spare:

```
- Alpha at T3 (Yaw motor swap, climbed 2027-03-01 07:15): Start down at 2027-03-01 13:25 UTC, with 15 min to spare.
```

Every one of those minutes is a safe time to start down. If the descent's limit is under the climb's
or the work's, the safe times from `now` on may come in several unbroken runs. The crew gets the run
that gives the most of the margin, and the latest on a tie. `descend_by` is that run's last minute
less the margin, or its first minute if that's later. The margin changes nothing else: a crew that's
under way stays so, and one that can't have its whole margin isn't in danger.

**Other promises** keep their crew and time, even if they could go sooner. One is broken only for
the first of these that's true in the new plan:

| `why` | What it means |
|-|-|
| `weather` | It's no longer safe. |
| `crew` | The crew lacks a skill, or a shift that holds it and both trips. |
| `clash` | It clashes with a begun visit, a more urgent job's visit, or an equally urgent kept promise that climbs earlier, or as early and is listed first in `jobs`. `clashes_with` names them all. |

**The remaining jobs,** including those with broken promises, are booked around the kept promises
that are at least as urgent. Reasons for leaving one out only consider climbs from `now` on.

For these jobs, a crew needs time to travel from where it is, and also the trip from its base after
its shift starts. **A crew's place is a guess from the rows,** so check it with the crew.
- It sets out no sooner than `now`, from the turbine of its last begun visit that climbed in that
  shift, or else from its base.
- But take its earliest promise that hasn't begun and climbs in a shift, or on a tie the job that's
  listed first. The crew is on its way there if setting out at `now` would be too late, and none of
  its own begun visits clashes with that promise. In that shift it then sets out from that turbine,
  no sooner than the promised climb, whether or not the promise is kept. In this way alone, a less
  urgent promise may affect more urgent jobs and their promises.
- In both of those, shifts that overlap count as one, however many. Shifts that only touch don't. A
  job still has to fit in a single shift.

With `now`, the JSON ends with two more lists, in the order that the jobs are listed. `begun` has
`crew`, `job`, `turbine`, `climb_at`, `status`, `descend_by`, which is null unless it's recalled,
and `landed_at`, which is null unless its row has one. Those jobs are in neither `booked` nor
`left_out`. `changes` has each broken promise's `crew`, `job` and `climb_at`, with `why` and
`clashes_with`.

## The library
Add it to a Stet project with `stet add DIR farm/windplan`, where DIR is this folder. windplan.stet
lists what you can import. `plan` returns an outcome for each job. It reads no files and no clock,
and its times are minutes since 1970. To replan, give it a request from `as_of`. An outcome may then
be `:begun`, and `changes` lists the broken promises. For a margin, pass `recall_margin: 15` to
`Request.new`. `as_of` keeps it, and a recalled visit's `spare_minutes` says how much of it there is.
A `Promise` takes `landed_at`, and `was_in_danger: true` if the last plan had its visit in danger.

```
import farm/windplan {
  Crew, Forecast, Job, Promise, Reading, Request, Shift, Site, Stage, changes, plan,
}

forecast = Forecast.new([Reading { at: 0, wind: 6.5 }, Reading { at: 180, wind: 8.0 }], 180)
site = Site.new(["Depot", "T1"], 15)
crew = Crew { name: "Alpha", base: "Depot", shifts: [Shift { start: 0, end: 480 }] }
ladder = Stage { minutes: 20, wind_limit: 12.0 }
work = Stage { minutes: 90, wind_limit: 10.0 }
job = Job { name: "Oil", turbine: "T1", priority: 1, climb: ladder, work, descent: ladder }

request = Request.new(forecast, site, [crew], [job])
outcomes = plan(request)
expect outcomes[0] is :booked(visit) and visit.climb_at == 15 and visit.down_at == 145

later = request.as_of(20, [Promise { job: "Oil", crew: "Alpha", climb_at: 90 }])
replanned = plan(later)
expect replanned[0] is :booked(moved) and moved.climb_at == 35
expect changes(later, replanned)[0].why == :weather

row = Promise { job: "Oil", crew: "Alpha", climb_at: 15, was_in_danger: true }
expect plan(request.as_of(200, [row]))[0] is :begun(stuck) and stuck.status == :in_danger
landed = Promise { ..row, landed_at: 190 }
expect plan(request.as_of(200, [landed]))[0] is :begun(down) and down.status == :past
```

## How it decides
- **Wind.** Between two readings, the wind counts as the stronger of them, and it has to be under
  the limit of the stage that the crew is in. Gaps, and times outside the forecast, are unsafe.
- **Crews.** One crew needs all of a job's skills. The trip from its base, the job and the trip back
  have to fit in one shift. A tower has one crew on it at a time.
- **Competing jobs.** The most urgent are booked first, each as early as it can go. Unless their
  promises decide where a crew sets out from, less urgent jobs that haven't begun make no difference
  to whether or when a job is booked, though they may change its crew if it isn't keeping a promise.
  If jobs of one priority are crowded out, it tries up to 11 other orders for that priority. For the
  first ten priorities where some still are, it also tries steering work away from the crews that
  they need. A try is kept if it fits more of that priority, every more urgent job starts when it
  did, and it breaks no promise that's at least as urgent. That search can miss a plan that fits
  more.
- **Reasons.** A job that's left out gets the first of these that applies: `no_qualified_crew`,
  `no_window_for_work`, `no_window_for_climb`, `no_time_to_descend`, `no_crew_on_shift` and
  `crowded_out`.

On a two-week forecast, 300 jobs and 10 crews take about 0.1 s, and 2,000 jobs and 50 crews about
3 s, to plan or to replan. The time grows with the square of the number of jobs, and is longer if
many share one tower.

## What's proved, and what's tested
These are proved of every plan that `plan` returns. Here "visit" means a booked one, which may be a
kept promise. Begun visits are taken as given, so they may overlap each other or break these rules.
- Each stage of a visit gets its full time, in wind under its limit. No stage meets a gap, a missing
  reading, or a time outside the forecast.
- A visit's window closes just when the forecast stops showing wind under the descent's limit,
  counting from the start of the descent, and the crew is down by then.
- A crew's visits never overlap, and have at least the site's travel time between them. Visits to
  one tower never overlap.
- A crew has the skills for each of its jobs, and a shift that holds the job and both trips.
- A job is left out, or starts later than the weather and the crews allow, only if every booking
  that would serve it better clashes with a job that has begun or is at least as urgent, or if it's
  keeping a promise.
- Within a priority, kept promises come first, and then jobs go in the order listed. A tie between
  crews goes to the one with the fewest skills.
- The planner only departs from that order, or that choice of crew, to fit more jobs of some
  priority. Doing so moves no more urgent job's start, and breaks no promise that's at least as
  urgent. It tries at most 11 other orders for a priority, and none fits more than the one it keeps.
- Each job has exactly one outcome, and the reason for leaving one out is the first that's true.
- A reason's details are true too. The start that it names is the earliest of its kind, and the wind
  or gap that it blames is in the forecast. The jobs that it blames are just those that clash with
  that start, and have begun or are at least as urgent.

These are proved of every replan too:
- A begun visit's status is the first that applies. A crew that's under way, or starts down at
  `descend_by`, meets no wind at or over its stage's limit and no gap, from `now` until it's on the
  ground.
- A visit with `landed_at` is past. One that was in danger is never past without it.
- Every minute that a crew has to spare is just as safe a time to start down. No other unbroken run
  of safe times gives more of the margin, and no later one gives as much.
- The margin changes no begun visit's status, and never makes `descend_by` later.
- No visit climbs before `now`, or uses a begun visit's crew or tower before that has landed, or else
  is due down, and there's been time to travel. None uses the crew or the tower of one in danger.
- Unless it's keeping a promise, a crew has time to get to its job from where "The remaining jobs"
  puts it. Two shifts that overlap always put it in the same place.
- Each promise that hasn't begun is either kept exactly, or listed by `changes` with the first reason
  that's true. A clash lists just the jobs that break it, and none of those is less urgent, unless it
  has begun.
- If a plan made without `now` is fed back with nothing else changed, then whatever `now` is, each
  visit is kept, past or under way, and no other job is booked.

These are proved of what goes into a plan, and what's made from it:
- A trip takes the time of the route that the site was given, in either direction. With no route it
  takes the usual time, and staying in one place takes none.
- A forecast keeps all of its readings, and a request keeps its forecast, site, crews, jobs and
  margin.
- Building them fails for just these faults: two readings for one time, two crews or two jobs with
  one name, an unknown place, a route from a place to itself, or two times for one route.
- `as_of` gives each job the promise that names it, which has begun just if it climbs before `now`.
  It fails just for an unknown job or crew, two rows for one job, or a `landed_at` that's out of
  its range.
- The command's report has one row for each job, and one for each broken promise. Each row has the
  plan's crew and times, including `landed_at`, `descend_by` and the minutes to spare.

The proofs start at the library's values and stop at the report's rows. They cover calls that
return, and don't show that every call does. Overflow and indexes that aren't proved safe are
checked at run time. So are the ranges of winds, times and priorities, and that a shift ends after
it starts.

These are only tested:
- Reading JSON and timestamps, including a row's `status` and `landed_at`, which fault a refusal
  names, and the exit codes.
- That the command gives each status and reason its right name. For example, it's proved that `plan`
  finds each crew that's in danger, but only tested that the command shows it as `in_danger`.
- The order of the report's rows and of `clashes_with`, the explanations, and printing the text or
  the JSON. That includes putting the crews in danger first.
- Which wind or gap is blamed, if a window closes for more than one.
- Which other orders and crews are tried, and so what they gain. The tests have small farms that fit
  only in the tenth order, only in the eleventh, or only by freeing a specialist.
- That taking the less urgent jobs that haven't begun out of a request changes no other job's start,
  and saves no other job's promise, so long as that doesn't change where a crew is heading.
- That the margin changes no booking, reason or broken promise.

Plans and replans for small random farms are also compared with a model that tries every minute, and
a script checks the built command's plan and replans for 2,000 jobs.
