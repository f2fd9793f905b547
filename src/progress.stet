// How a visit that has begun stands, by the latest forecast.
import ./forecast { Forecast, Speed, calm_is_harmless }
import ./jobs { Job }
import ./timeline { Minute, Minutes, Span, Times }

// A promised visit that climbed before now. Until it has landed, it's taken to be running as
// promised.
pub data Begun {
  crew: Size,
  climb_at: Minute,
  status: Status,
  spare_minutes: Int = 0,  // If it's recalled, how long after `descend_by` it stays safe to go.
  landed_at: Minute? = none,
  was_in_danger: Bool = false,
}

// A visit gets the first of these that applies.
pub type Status =
  | past
  | under_way
  | recalled(descend_by: Int)  // The crew has to stop early, and start down at this minute.
  | in_danger  // There's no safe way down, or it was in danger and isn't known to be down.

// Returns when the crew landed, or else when it's due down.
pub fn Begun.down_at(self, job: Job) -> Int { @landed_at else (@climb_at + job.minutes()) }

// What lies ahead of a crew that has climbed for a job. The weather before `now` makes no
// difference, since the crew has already been through it.
pub data Outlook { job: read Job, forecast: read Forecast, climb_at: Int, now: Int }

// Returns the visit's status, and the minutes that a recalled crew has to spare.
pub fn Outlook.status(
  self,
  landed_at: Minute?,
  was_in_danger: Bool,
  margin: Minutes,
) -> (Status, Int) {
  claim @has_status(result.0, result.1, landed_at, was_in_danger, margin)

  if landed_at is not none { return (:past, 0) }
  down_at = @climb_at + @job.minutes()
  if down_at <= @now {
    return (if was_in_danger { :in_danger } else { :past }, 0)
  }

  descend_at = down_at - @job.descent.minutes
  if descend_at < @now {
    closes = @forecast.calm_until(@now, @job.descent.wind_limit)
    return (if down_at <= closes { :under_way } else { :in_danger }, 0)
  }

  stops = Times.of([Span { start: @now, end: @latest_stay() + 1 }])
  safe_stops = stops.intersection(@job.descent.calm_starts(@forecast, 0))
  prove every stop: Int { safe_stops.has(stop) == @can_stop_at(stop) }
  if safe_stops.last() == descend_at { return (:under_way, 0) }

  // An earlier descent isn't always safe, so the margin can't simply be taken off the last one.
  run = safe_stops.longest_run(margin + 1) else return (:in_danger, 0)
  (:recalled(run.start), run.end - 1 - run.start)
}

// Returns when the work ends, or the wind stops the climb or the work, whichever is first.
fn Outlook.latest_stay(self) -> Int {
  claim every stop: Int {
    (stop <= result) == (stop <= @planned_stop() and @can_stay_until(stop))
  }

  work_at = @climb_at + @job.climb.minutes
  climb_closes = @forecast.calm_until(@now, @job.climb.wind_limit)
  if climb_closes < work_at { return climb_closes }
  min(@forecast.calm_until(max(@now, work_at), @job.work.wind_limit), work_at + @job.work.minutes)
}

// The rest of this file is for claims. None of it runs.

pub spec fn is_true_status(
  visit: Begun,
  job: Job,
  forecast: Forecast,
  now: Int,
  margin: Int,
) -> Bool {
  Outlook { job, forecast, climb_at: visit.climb_at, now }.has_status(
    visit.status, visit.spare_minutes, visit.landed_at, visit.was_in_danger, margin,
  )
}

// What each status says about a visit. That includes that no status above it applies. A recalled
// crew gets the longest unbroken run of safe times to start down, up to the margin, and the latest
// on a tie.
spec fn Outlook.has_status(
  self,
  status: Status,
  spare: Int,
  landed_at: Minute?,
  was_in_danger: Bool,
  margin: Int,
) -> Bool {
  if status is not :recalled(_) and spare != 0 { return false }
  is_due_down = @climb_at + @job.minutes() <= @now
  if landed_at is not none or (is_due_down and not was_in_danger) { return status is :past }
  if is_due_down { return status is :in_danger }
  if @can_finish() { return status is :under_way }
  match status {
    :recalled(by) => 0 <= spare <= margin
      and @can_stop_throughout(by, by + spare)
      and every first: Int {
        every last in first..=first + margin {
          if @can_stop_throughout(first, last) { (last - first, first) <= (spare, by) }
        }
      }
    :in_danger => every stop: Int { not @can_stop_at(stop) }
    else => false
  }
}

// When the crew starts down, if it does all of the work.
spec fn Outlook.planned_stop(self) -> Int { @climb_at + @job.climb.minutes + @job.work.minutes }

spec fn Outlook.can_finish(self) -> Bool {
  @can_stay_until(@planned_stop()) and @can_descend_at(@planned_stop())
}

spec fn Outlook.can_stop_at(self, stop: Int) -> Bool {
  @now <= stop <= @planned_stop() and @can_stay_until(stop) and @can_descend_at(stop)
}

spec fn Outlook.can_stop_throughout(self, first: Int, last: Int) -> Bool {
  every stop in first..=last { @can_stop_at(stop) }
}

// What's left of the climb and the work is calm, up to `stop`.
spec fn Outlook.can_stay_until(self, stop: Int) -> Bool {
  work_at = @climb_at + @job.climb.minutes
  @forecast.stays_calm(@now, min(work_at, stop), @job.climb.wind_limit)
    and @forecast.stays_calm(max(@now, work_at), stop, @job.work.wind_limit)
}

// What's left of a descent that starts at `stop` is calm.
spec fn Outlook.can_descend_at(self, stop: Int) -> Bool {
  @forecast.stays_calm(max(@now, stop), stop + @job.descent.minutes, @job.descent.wind_limit)
}

// A crew that does as its status says meets no harmful weather from now until it's on the ground.
// That holds however much of its time to spare it uses.
pub spec fn is_borne_out(visit: Begun, job: Job, forecast: Forecast, now: Int) -> Bool {
  outlook = Outlook { job, forecast, climb_at: visit.climb_at, now }
  planned = visit.climb_at + job.climb.minutes + job.work.minutes
  match visit.status {
    :past => (visit.landed_at else (planned + job.descent.minutes)) <= now
    :under_way => outlook.gets_down(planned)
    :recalled(by) => now <= by <= by + visit.spare_minutes < planned
      and every stop in by..=by + visit.spare_minutes { outlook.gets_down(stop) }
    :in_danger => true
  }
}

spec fn Outlook.gets_down(self, stop: Int) -> Bool {
  work_at = @climb_at + @job.climb.minutes
  @is_rest_harmless(@climb_at, min(work_at, stop), @job.climb.wind_limit)
    and @is_rest_harmless(work_at, stop, @job.work.wind_limit)
    and @is_rest_harmless(stop, stop + @job.descent.minutes, @job.descent.wind_limit)
}

spec fn Outlook.is_rest_harmless(self, start: Int, end: Int, limit: Speed) -> Bool {
  end <= max(@now, start) or @forecast.is_harmless(max(@now, start), end, limit)
}

pub proof fn status_is_borne_out(
  visit: Begun,
  job: Job,
  forecast: Forecast,
  now: Int,
  margin: Minutes,
) {
  require visit.climb_at < now, (visit.landed_at else now) <= now
  require is_true_status(visit, job, forecast, now, margin)
  claim is_borne_out(visit, job, forecast, now)

  outlook = Outlook { job, forecast, climb_at: visit.climb_at, now }
  if visit.status is :under_way {
    calm_gets_down(outlook, outlook.planned_stop())
  } else if visit.status is :recalled(by) {
    // Each minute that the crew has to spare is a time at which it could start down.
    prove every stop in by..=by + visit.spare_minutes { outlook.gets_down(stop) } by {
      // Its way down from that minute is calm, and so harmless.
      calm_gets_down(outlook, stop)
    }
  }
}

// What's left of each stage is calm throughout, and so meets no harmful weather.
proof fn calm_gets_down(outlook: Outlook, stop: Int) {
  require outlook.climb_at < outlook.now, outlook.can_stay_until(stop), outlook.can_descend_at(stop)
  claim outlook.gets_down(stop)

  job = outlook.job
  work_at = outlook.climb_at + job.climb.minutes

  // The climb, which a recall may cut short.
  rest_is_harmless(outlook, outlook.climb_at, min(work_at, stop), job.climb.wind_limit)

  // The work, if the crew gets that far.
  rest_is_harmless(outlook, work_at, stop, job.work.wind_limit)

  // The descent, which takes its full time.
  rest_is_harmless(outlook, stop, stop + job.descent.minutes, job.descent.wind_limit)
}

proof fn rest_is_harmless(outlook: Outlook, start: Int, end: Int, limit: Speed) {
  require outlook.forecast.stays_calm(max(outlook.now, start), end, limit)
  claim outlook.is_rest_harmless(start, end, limit)

  first = max(outlook.now, start)
  if first < end { calm_is_harmless(outlook.forecast, first, end, limit) }
}

// The two visits' promises said the same about how the crew has fared.
internal spec fn Begun.has_same_news(self, other: Begun) -> Bool {
  @landed_at == other.landed_at and @was_in_danger == other.was_in_danger
}

// With no margin, a recalled crew is given the last safe time, so any time to spare ends by then.
pub proof fn spare_time_ends_in_time(
  plain: Begun,
  cautious: Begun,
  job: Job,
  forecast: Forecast,
  now: Int,
  margin: Minutes,
) {
  require cautious.climb_at == plain.climb_at, cautious.has_same_news(plain)
  require is_true_status(plain, job, forecast, now, 0)
  require is_true_status(cautious, job, forecast, now, margin)
  claim if plain.status is :recalled(latest) and cautious.status is :recalled(by) {
    by + cautious.spare_minutes <= latest
  }

  if cautious.status is :recalled(by) {
    last = by + cautious.spare_minutes
    prove Outlook { job, forecast, climb_at: plain.climb_at, now }.can_stop_throughout(last, last)
  }
}
