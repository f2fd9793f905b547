# windplan

Technicians can work up a wind turbine only while the wind stays under a limit. windplan takes a
forecast, your crews and your jobs, and says who should climb which turbine and when. It books a job
only if the crew has time to get back down before the calm spell ends, and it gives a reason for
each job that it leaves out. When the forecast changes during the day, it can replan, and tell you
which crews to call down.

It's a Stet library, with a small command that drives it.

## Make a plan
You describe the work in a JSON file, called a request. [demo/farm.json](demo/farm.json) has a
two-day forecast, two crews and seven jobs, and you can copy it to start your own. Build the command
with `stet build`, and run it:

```
$ tmp/main demo/farm.json
Booked 5 of 7 jobs. Times are in UTC.

Crew   Job              Turbine  Climb             Work   Descend  Down   Window closes
Alpha  Converter fault  T1       2027-03-01 07:15  07:40  10:10    10:30  14:00
Alpha  Gearbox oil      T2       2027-03-01 10:45  11:10  13:10    13:30  14:00
Alpha  Lightning test   T2       2027-03-02 07:15  07:40  09:20    09:40  10:00
Bravo  Blade repair     T4       2027-03-01 08:35  09:00  11:00    11:20  14:00
Bravo  Bolt check       T3       2027-03-01 11:35  12:00  13:30    13:50  14:00

Left out:
- Yaw motor swap (priority 2): A crew that climbed at 2027-03-01 07:00 would finish at 13:55, with 5 of the 20 min that it needs to get down, because of wind of 13.4 at 15:00. No other start is safe either.
- Blade survey (priority 4): Every opening clashes with work that is at least as urgent. The first, with Bravo at 2027-03-01 08:35, clashes with: Converter fault, Blade repair.
```

Each row is a visit, which is one trip up a tower. "Window closes" is the time until which the wind
stays under the descent's limit, once the descent has begun. It doesn't say that the crew could come
down earlier, or work for longer. Add `--json` to get the same plan as JSON.

## Replan during the day
Say that it's now 09:00, and a new forecast has wind of 8.5 at 11:00, which is too much for the blade
repair. Put that in the request, and add the time and the visits that you promised your crews. You
can paste those rows straight from the `booked` and `begun` lists of the last plan's JSON.
[demo/replan.json](demo/replan.json) is the same request, with that reading and these lines:

```json
  "now": "2027-03-01T09:00:00Z",
  "promised": [
    {"job": "Converter fault", "crew": "Alpha", "climb_at": "2027-03-01T07:15:00Z"},
    {"job": "Gearbox oil", "crew": "Alpha", "climb_at": "2027-03-01T10:45:00Z"},
    {"job": "Lightning test", "crew": "Alpha", "climb_at": "2027-03-02T07:15:00Z"},
    {"job": "Blade repair", "crew": "Bravo", "climb_at": "2027-03-01T08:35:00Z"},
    {"job": "Bolt check", "crew": "Bravo", "climb_at": "2027-03-01T11:35:00Z"}
  ],
```

```
$ tmp/main demo/replan.json
Recalled:
- Bravo at T4 (Blade repair, climbed 2027-03-01 08:35): Start down at 2027-03-01 10:00 UTC, the last safe time.

Booked 3 of 5 jobs not begun before 2027-03-01 09:00. Times are in UTC.

Crew   Job             Turbine  Climb             Work   Descend  Down   Window closes
Alpha  Gearbox oil     T2       2027-03-01 10:45  11:10  13:10    13:30  14:00
Alpha  Lightning test  T2       2027-03-02 07:15  07:40  09:20    09:40  10:00
Bravo  Bolt check      T3       2027-03-01 11:35  12:00  13:30    13:50  14:00

Begun:
- Alpha at T1 (Converter fault, climbed 2027-03-01 07:15): Under way, and the rest of it is safe.

Left out:
- Yaw motor swap (priority 2): The work needs 390 min of wind under 12, and the forecast has no window that long for a climb from 2027-03-01 09:00 on.
- Blade survey (priority 4): The work needs 90 min of wind under 8, and the forecast has no window that long for a climb from 2027-03-01 09:00 on.
```

The plan opens with the crews that you have to call, and any with no safe way down come first, under
"IN DANGER". Give a recalled crew the time shown, since an earlier descent isn't always safe. Here
every promise is kept. Any that can't be are listed under "Broken promises", with the reason.

To allow for a missed radio call or for stowing tools, add a margin at the top of that request:

```json
  "recall_margin_minutes": 15,
```

The plan then begins:

```
Recalled:
- Bravo at T4 (Blade repair, climbed 2027-03-01 08:35): Start down at 2027-03-01 09:45 UTC, with 15 min to spare.
```

Remember these things whenever you replan:
- **Keep a reading from `now` or just before it,** or every crew that's aloft is shown as in danger.
- **When a crew is down, add the time to its row as `landed_at`.** Don't remove the row, since it
  says where the crew is. Remove a row only if the crew never went up.
- **List any unfinished work as a new job,** since a job that has begun is never booked again.
- **Check with each crew where it is,** since the planner only guesses that from the rows.

## Limits
- A crew may work through wind in which it couldn't come down.
- Rows that can't be true get no warning.
- A row's `turbine` is ignored, so editing a begun job's turbine frees the real tower.
- A crew that could safely wait aloft past its planned descent may be shown as in danger.
- A crew that's under way with no time in hand gets no warning.
- An urgent job takes the first slot, even if that's a less urgent job's only one.

## What's proved, and what's only tested
`stet prove --thorough` proves these things of every plan that the library returns:
- **A booked visit is safe by the forecast.** Each stage gets its full time, in wind that's known to
  be under its limit, and the crew is down by the time that its window really closes.
- **Its crew can do it.** The crew has the skills, a shift that holds the job and both trips, and
  time to travel from its other visits. No other visit has the tower. In a replan it climbs no sooner
  than `now`, and unless it's keeping a promise, it has time to come from where it's taken to be.
- **Urgent jobs come first.** A job is left out, or starts later than the weather and the crews
  allow, only to keep its promise, or because of work that has begun or is at least as urgent. Ties
  are settled in the usual way, given below, unless another way fits more jobs.
- **The reasons are true.** Each job has one outcome, and each promise that hasn't begun is kept
  exactly or listed as broken. Each reason is the first that applies, and its details are true too.
- **A crew that's aloft gets the right status.** If it's under way, or starts down at its time or
  during its minutes to spare, the forecast shows no harmful wind and no gap until it's down. One
  whose row says that it was in danger is never past without `landed_at`. The margin changes no
  status, and never calls a crew down later.
- **A plan is stable.** If you make one without `now`, and feed it back with nothing else changed,
  then at any `now` each visit is kept, under way or past, and no other job is booked.

It's also proved that the library builds a request from just what you give it, and that the command
makes one row for each job and each broken promise, with the plan's crew and times.

Visits that have begun are taken as given, so they may break the rules for booked ones. The proofs
cover calls that return, and don't show that every call does. The ranges of winds, times and
priorities are checked at run time, as is any overflow or index that isn't proved safe.

These things are only tested, by `stet test --thorough --scripts`:
- The command reads JSON and timestamps correctly, including a row's `status` and `landed_at`. It
  names the right fault when it refuses a request, and exits with the right code.
- It prints its rows correctly and in order, with the right names and words for each status and
  reason. So it's proved that a crew in danger is found, but only tested that it's shown that way.
- The right wind or gap is blamed when a window closes for more than one.
- Trying other orders and crews does fit more jobs on some farms.
- Taking out less urgent jobs that haven't begun moves no other job and saves no other promise, so
  long as that doesn't change where a crew is heading.
- The margin changes no booking, reason or broken promise.

The tests also compare plans for small random farms with a slow model that tries every minute, and
check the built command's plan and replans for 2,000 jobs.

## Use the library
Add it to a Stet project with `stet add DIR farm/windplan`, where DIR is this folder.
[windplan.stet](windplan.stet) lists what you can import. The library reads no files and no clock,
and its times are minutes since 1970. To try it, save this as src/example.tests, and run `stet test`:

```
import farm/windplan {
  Crew, Forecast, Job, Promise, Reading, Request, Shift, Site, Stage, changes, plan,
}

test "the README's library example works" {
  forecast = Forecast.new([Reading { at: 0, wind: 6.5 }, Reading { at: 180, wind: 8.0 }], 180)
  site = Site.new(["Depot", "T1"], 15)
  crew = Crew { name: "Alpha", base: "Depot", shifts: [Shift { start: 0, end: 480 }] }
  ladder = Stage { minutes: 20, wind_limit: 12.0 }
  work = Stage { minutes: 90, wind_limit: 10.0 }
  job = Job { name: "Oil", turbine: "T1", priority: 1, climb: ladder, work, descent: ladder }

  request = Request.new(forecast, site, [crew], [job])
  outcomes = plan(request)
  expect outcomes[0] is :booked(visit) and visit.climb_at == 15 and visit.down_at == 145

  later = request.as_of(20, [Promise { job: "Oil", crew: "Alpha", climb_at: 90 }])
  replanned = plan(later)
  expect replanned[0] is :booked(moved) and moved.climb_at == 35
  expect changes(later, replanned)[0].why == :weather
}
```

`plan` returns an outcome for each job. `as_of` turns a request into a replan, in which an outcome may
be `:begun`, and `changes` lists the broken promises. A `Promise` also takes `landed_at`, and
`was_in_danger: true` if the last plan had its visit in danger. For a margin, pass
`recall_margin: 15` to `Request.new`. A recalled visit's `spare_minutes` says how much of it there is.

## The finer rules
### The request and the command
Times are RFC 3339 on a whole minute, with any offset. Use one unit and one measure for all winds
and limits, such as hub-height gusts in m/s.

| Field | What it holds |
|-|-|
| `forecast.readings` | `at` and `wind`, which is null if it isn't known |
| `forecast.max_step_minutes` | Readings further apart than this have a gap between them |
| `site.places` | The name of every turbine and base |
| `site.travel_minutes` | The time between any two places that have no route |
| `site.routes` | Optional: `from`, `to` and `minutes`, the same in both directions |
| `crews` | `name`, `base`, optional `skills`, and `shifts`, each with a `start` and an `end` |
| `jobs` | `name`, `turbine`, `priority` (1 is the most urgent), optional `skills`, and `climb`, `work` and `descent`, each with `minutes` and a `wind_limit` |
| `now` | Optional: the time to replan from |
| `promised` | Optional, and only with `now`: `job`, `crew`, `climb_at`, and optional `landed_at` and `status`, in at most one row for each job. The other fields of a plan's rows are ignored |
| `recall_margin_minutes` | Optional: how much earlier to call a recalled crew down. It's a whole number in the range of `site.travel_minutes`, and 0 if left out. Without `now` it has no effect |

With no file, the command reads standard input. It exits with 0 for any plan, even one that leaves
jobs out or has a crew in danger, 1 for a bad request, 2 for a bad option or a file that can't be
read, and 3 if output was lost.

With `now`, the JSON ends with two more lists, in the order that the jobs are listed. `begun` has
`crew`, `job`, `turbine`, `climb_at`, `status`, `descend_by`, which is null unless it's recalled,
and `landed_at`, which is null unless its row has one. Those jobs are in neither `booked` nor
`left_out`. `changes` has each broken promise's `crew`, `job` and `climb_at`, with `why` and
`clashes_with`.

On a two-week forecast, 300 jobs and 10 crews take about 0.1 s, and 2,000 jobs and 50 crews about
3 s, to plan or to replan. The time grows with the square of the number of jobs, and is longer if
many share one tower.

### How jobs are booked
Between two readings, the wind counts as the stronger of them. It has to be under the limit of the
stage that the crew is in, so wind exactly at the limit is too strong. Gaps, and times outside the
forecast, are unsafe.

One crew needs all of a job's skills. The trip from its base, the job and the trip back have to fit
in a single shift, even if others touch or overlap it. A tower has one crew on it at a time.

The most urgent jobs are booked first, each as early as it can go, and none is put off so that a
less urgent one fits. A less urgent job may change its crew, though, if it isn't keeping a promise.
Within a priority, kept promises come first. Then jobs usually go in the order listed, and of the
crews that could start equally soon, the one with the fewest skills gets the job.

If jobs are crowded out, the planner tries some other orders and crews. It keeps a try that fits more
jobs of their priority, so long as that moves no more urgent job's start, and breaks no promise
that's at least as urgent. That search can miss a plan that fits more.

A job that's left out gets the first of these reasons that applies: `no_qualified_crew`,
`no_window_for_work`, `no_window_for_climb`, `no_time_to_descend`, `no_crew_on_shift` and
`crowded_out`. The last names the jobs in the way of its first opening, which have begun or are at
least as urgent. In a replan, reasons only consider climbs from `now` on.

### Visits that have begun
A row that climbs before `now` is taken to be running as promised, with its job's present minutes,
whatever the skills, shifts or other rows say. Its status is the first of these that applies:

| `status` | What it means |
|-|-|
| `past` | It has `landed_at`. Or it was due down at or before `now`, and its row's `status` isn't `in_danger`, though then the planner can't know that it really is down. |
| `under_way` | All that remains, from `now`, is safe. |
| `recalled` | The crew can stop early. It can safely stay until `descend_by`, and then make a whole descent. With no margin, that's the last such minute. An earlier descent isn't always safe. |
| `in_danger` | There's no such minute, or it was in danger, is due down, and isn't known to be down. |

A begun visit holds its crew and tower until its planned down time, with travel as usual, even if
it's recalled. One that's in danger holds both for the whole plan. A row's `status` has no effect
but to keep a crew in danger where it would be past. `landed_at` replaces the planned down time in
every rule. It has to be after `climb_at` and no later than `now`, and null is the same as none.

Every minute that a recalled crew has to spare is a safe time to start down, so it may get less than
the whole margin. That doesn't put it in danger, and the margin never recalls a crew that's under way.

### Promises that haven't begun
A promise keeps its crew and time, even if it could go sooner. It's broken only for the first of
these that's true in the new plan:

| `why` | What it means |
|-|-|
| `weather` | It's no longer safe. |
| `crew` | The crew lacks a skill, or a shift that holds it and both trips. |
| `clash` | It clashes with a begun visit, a more urgent job's visit, or an equally urgent kept promise that climbs earlier, or as early and is listed first in `jobs`. `clashes_with` names them all. |

The remaining jobs, including those with broken promises, are booked around the kept promises that
are at least as urgent.

### Where a crew sets out from
For the remaining jobs, a crew needs time to travel from where it is, and also for the trip from its
base after its shift starts. It sets out no sooner than `now`, from the turbine of its last begun
visit that climbed in that shift, or else from its base.

But a crew may be on the road. Take its earliest promise that hasn't begun and climbs in a shift, or
on a tie the job that's listed first. The crew is on its way there if setting out at `now` would be
too late, and none of its own begun visits clashes with that promise. In that shift it then sets out
from that turbine, no sooner than the promised climb, whether or not the promise is kept. In this
way alone, a less urgent job that hasn't begun may move a more urgent one or break its promise.

In finding where a crew is, shifts that overlap count as one, however many there are. Shifts that
only touch don't.

[NOTES.md](NOTES.md) has the rules for refusing a request, and for rarer ties and edge cases.
