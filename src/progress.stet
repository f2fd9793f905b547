// How a visit that has begun stands, by the latest forecast.
import ./forecast { Forecast, Speed, calm_is_harmless }
import ./jobs { Job }
import ./timeline { Minute, Minutes, Span, Times }

// What a request says of a job's promised visit. `crew` is a position in the request's crews.
pub data Row { crew: Size, climb_at: Int, landed_at: Minute? = none, was_in_danger: Bool = false }

// A promised visit that climbed before now. Until it has landed, it's taken to be running as
// promised.
pub data Begun {
  crew: Size,
  climb_at: Minute,
  status: Status,
  spare_minutes: Int = 0,  // If it's recalled, how long after `descend_by` it stays safe to go.
  landed_at: Minute? = none,
  was_in_danger: Bool = false,
}

// A visit gets the first of these that applies.
pub type Status =
  | past
  | under_way
  | recalled(descend_by: Int)  // The crew has to stop early, and start down at this minute.
  | in_danger  // There's no safe way down, or it was in danger and isn't known to be down.

// What the row says of a crew comes before what the forecast does.
pub spec fn is_true_status(
  visit: Begun,
  job: Job,
  forecast: Forecast,
  now: Int,
  margin: Int,
) -> Bool {
  if visit.landed_at is not none { return visit.status is :past and visit.spare_minutes == 0 }
  if visit.was_in_danger and visit.climb_at + job.minutes() <= now {
    return visit.status is :in_danger and visit.spare_minutes == 0
  }

  fits_forecast(visit.status, visit.spare_minutes, job, forecast, visit.climb_at, now, margin)
}

// What each status says about a visit, going by the forecast alone. That includes that no status
// above it applies. A recalled crew gets the longest unbroken run of safe times to start down, up
// to the margin, and the latest on a tie.
spec fn fits_forecast(
  status: Status,
  spare: Int,
  job: Job,
  forecast: Forecast,
  climb_at: Int,
  now: Int,
  margin: Int,
) -> Bool {
  if status is not :recalled(_) and spare != 0 { return false }
  if climb_at + job.minutes() <= now { return status is :past }
  if can_finish(job, forecast, climb_at, now) { return status is :under_way }
  match status {
    :recalled(by) => 0 <= spare <= margin
      and can_stop_throughout(job, forecast, climb_at, now, by, by + spare)
      and every first: Int {
        every last in first..=first + margin {
          if can_stop_throughout(job, forecast, climb_at, now, first, last) {
            (last - first, first) <= (spare, by)
          }
        }
      }
    :in_danger => every stop: Int { not can_stop_at(job, forecast, climb_at, now, stop) }
    else => false
  }
}

spec fn can_finish(job: Job, forecast: Forecast, climb_at: Int, now: Int) -> Bool {
  descend_at = climb_at + job.climb.minutes + job.work.minutes
  can_stay_until(job, forecast, climb_at, now, descend_at)
    and forecast.stays_calm(max(now, descend_at), climb_at + job.minutes(), job.descent.wind_limit)
}

spec fn can_stop_at(job: Job, forecast: Forecast, climb_at: Int, now: Int, stop: Int) -> Bool {
  now <= stop <= climb_at + job.climb.minutes + job.work.minutes
    and can_stay_until(job, forecast, climb_at, now, stop)
    and forecast.stays_calm(stop, stop + job.descent.minutes, job.descent.wind_limit)
}

spec fn can_stop_throughout(
  job: Job,
  forecast: Forecast,
  climb_at: Int,
  now: Int,
  first: Int,
  last: Int,
) -> Bool {
  every stop in first..=last { can_stop_at(job, forecast, climb_at, now, stop) }
}

// What's left of the climb and the work is calm, up to `stop`.
spec fn can_stay_until(job: Job, forecast: Forecast, climb_at: Int, now: Int, stop: Int) -> Bool {
  work_at = climb_at + job.climb.minutes
  forecast.stays_calm(now, min(work_at, stop), job.climb.wind_limit)
    and forecast.stays_calm(max(now, work_at), stop, job.work.wind_limit)
}

// A crew that does as its status says meets no harmful weather from now until it's on the ground.
// That holds however much of its time to spare it uses.
pub spec fn is_borne_out(visit: Begun, job: Job, forecast: Forecast, now: Int) -> Bool {
  planned = visit.climb_at + job.climb.minutes + job.work.minutes
  match visit.status {
    :past => (visit.landed_at else (planned + job.descent.minutes)) <= now
    :under_way => gets_down(job, forecast, visit.climb_at, now, planned)
    :recalled(by) => now <= by <= by + visit.spare_minutes < planned
      and every stop in by..=by + visit.spare_minutes {
        gets_down(job, forecast, visit.climb_at, now, stop)
      }
    :in_danger => true
  }
}

spec fn gets_down(job: Job, forecast: Forecast, climb_at: Int, now: Int, descend_at: Int) -> Bool {
  work_at = climb_at + job.climb.minutes
  is_harmless_from(forecast, now, climb_at, min(work_at, descend_at), job.climb.wind_limit)
    and is_harmless_from(forecast, now, work_at, descend_at, job.work.wind_limit)
    and is_harmless_from(
      forecast,
      now,
      descend_at,
      descend_at + job.descent.minutes,
      job.descent.wind_limit,
    )
}

spec fn is_harmless_from(forecast: Forecast, now: Int, start: Int, end: Int, limit: Speed) -> Bool {
  end <= max(now, start) or forecast.is_harmless(max(now, start), end, limit)
}

pub proof fn status_is_borne_out(
  visit: Begun,
  job: Job,
  forecast: Forecast,
  now: Int,
  margin: Minutes,
) {
  require visit.climb_at < now, (visit.landed_at else now) <= now
  require is_true_status(visit, job, forecast, now, margin)
  claim is_borne_out(visit, job, forecast, now)

  if visit.status is :under_way {
    calm_gets_down(
      job,
      forecast,
      visit.climb_at,
      now,
      visit.climb_at + job.climb.minutes + job.work.minutes,
    )
  } else if visit.status is :recalled(by) {
    // Each minute that the crew has to spare is a time at which it could start down.
    prove every stop in by..=by + visit.spare_minutes {
      gets_down(job, forecast, visit.climb_at, now, stop)
    } by {
      calm_gets_down(job, forecast, visit.climb_at, now, stop)
    }
  }
}

// What's left of each stage is calm throughout, and so meets no harmful weather.
proof fn calm_gets_down(job: Job, forecast: Forecast, climb_at: Int, now: Int, descend_at: Int) {
  require climb_at < now, can_stay_until(job, forecast, climb_at, now, descend_at)
  require forecast.stays_calm(
    max(now, descend_at),
    descend_at + job.descent.minutes,
    job.descent.wind_limit,
  )
  claim gets_down(job, forecast, climb_at, now, descend_at)

  work_at = climb_at + job.climb.minutes
  down_at = descend_at + job.descent.minutes

  // The climb, which a recall may cut short.
  rest_is_harmless(forecast, now, climb_at, min(work_at, descend_at), job.climb.wind_limit)

  // The work, if the crew gets that far.
  rest_is_harmless(forecast, now, work_at, descend_at, job.work.wind_limit)

  // The descent, which takes its full time.
  rest_is_harmless(forecast, now, descend_at, down_at, job.descent.wind_limit)
}

proof fn rest_is_harmless(forecast: Forecast, now: Int, start: Int, end: Int, limit: Speed) {
  require forecast.stays_calm(max(now, start), end, limit)
  claim is_harmless_from(forecast, now, start, end, limit)

  if max(now, start) < end { calm_is_harmless(forecast, max(now, start), end, limit) }
}

// With no margin, a recalled crew is given the last safe time, so any time to spare ends by then.
pub proof fn spare_time_ends_in_time(
  plain: Begun,
  cautious: Begun,
  job: Job,
  forecast: Forecast,
  now: Int,
  margin: Minutes,
) {
  require cautious.row() == plain.row(), is_true_status(plain, job, forecast, now, 0)
  require is_true_status(cautious, job, forecast, now, margin)
  claim if plain.status is :recalled(latest) and cautious.status is :recalled(by) {
    by + cautious.spare_minutes <= latest
  }

  if cautious.status is :recalled(by) {
    last = by + cautious.spare_minutes
    prove can_stop_throughout(job, forecast, plain.climb_at, now, last, last)
  }
}

pub fn begun_visit(row: Row, job: Job, forecast: Forecast, now: Int, margin: Minutes) -> Begun {
  claim result.row() == row and is_true_status(result, job, forecast, now, margin)

  visit = Begun {
    crew: row.crew,
    climb_at: row.climb_at,
    status: :past,
    landed_at: row.landed_at,
    was_in_danger: row.was_in_danger,
  }

  if row.landed_at is not none { return visit }
  (status, spare_minutes) = status_of(job, forecast, row.climb_at, now, margin)
  if status is :past and row.was_in_danger { return Begun { ..visit, status: :in_danger } }
  Begun { ..visit, status, spare_minutes }
}

internal spec fn Begun.row(self) -> Row {
  Row { crew: @crew, climb_at: @climb_at, landed_at: @landed_at, was_in_danger: @was_in_danger }
}

// Returns when the crew landed, or else when it's due down.
pub fn Begun.down_at(self, job: Job) -> Int { @landed_at else (@climb_at + job.minutes()) }

// Returns the status by the forecast, and the minutes that a recalled crew has to spare. The
// weather before `now` makes no difference, since the crew has already been through it.
pub fn status_of(
  job: Job,
  forecast: Forecast,
  climb_at: Int,
  now: Int,
  margin: Minutes,
) -> (Status, Int) {
  claim fits_forecast(result.0, result.1, job, forecast, climb_at, now, margin)

  down_at = climb_at + job.minutes()
  descend_at = down_at - job.descent.minutes
  if down_at <= now { return (:past, 0) }
  if descend_at < now {
    closes = forecast.calm_until(now, job.descent.wind_limit)
    return (if down_at <= closes { :under_way } else { :in_danger }, 0)
  }

  stops = Times.of([Span { start: now, end: latest_stay(job, forecast, climb_at, now) + 1 }])
  safe_stops = stops.intersection(job.descent.calm_starts(forecast, 0))
  if safe_stops.last() == descend_at { return (:under_way, 0) }

  // An earlier descent isn't always safe, so the margin can't simply be taken off the last one.
  run = safe_stops.longest_run(margin + 1) else return (:in_danger, 0)
  (:recalled(run.start), run.end - 1 - run.start)
}

// Returns when the work ends, or the wind stops the climb or the work, whichever is first.
fn latest_stay(job: Job, forecast: Forecast, climb_at: Int, now: Int) -> Int {
  claim every stop: Int {
    (stop <= result)
      == (stop <= climb_at + job.climb.minutes + job.work.minutes
        and can_stay_until(job, forecast, climb_at, now, stop))
  }

  work_at = climb_at + job.climb.minutes
  climb_closes = forecast.calm_until(now, job.climb.wind_limit)
  if climb_closes < work_at { return climb_closes }
  min(forecast.calm_until(max(now, work_at), job.work.wind_limit), work_at + job.work.minutes)
}
