// Explains why a job was left out.
import ./booking { Openings }
import ./clashes { obstacles }
import ./forecast { Forecast, Hazard }
import ./jobs { Job }
import ./request { Booking, Request }
import ./rules { is_obstacle, is_opening, is_served_fairly }
import ./timeline { is_since }

// A job gets the first of these that applies. If the request has a `now`, they only consider climbs
// from then on.
pub type Reason =
  | no_qualified_crew
  | no_window_for_work
  | no_window_for_climb  // The work fits somewhere, but never after a calm climb.
  | no_time_to_descend(NearMiss)
  | no_crew_on_shift(first_safe_start: Int)
  | crowded_out(first_opening: Booking, rivals: List<Size>)

// The first start at which the climb and the work would fit. From `closes`, the descent wouldn't.
pub data NearMiss { start: Int, closes: Int, hazard: Hazard }

// What each reason says about a job. That includes that no reason above it applies.
pub spec fn is_true(reason: Reason, request: Request, bookings: [Booking?], index: Int) -> Bool {
  if not (0 <= index < request.jobs.size and bookings.size == request.jobs.size) { return false }
  (job, forecast, now) = (request.jobs[index], request.forecast, request.now)
  if not (any crew in request.crews { crew.is_qualified(job) }) {
    return reason is :no_qualified_crew
  }

  match reason {
    :no_crew_on_shift(start) => all_fits(job, forecast, now, start)
      and (every other: Int {
        if all_fits(job, forecast, now, other) { start <= other }
      })
      and every booking: Booking { not is_opening(request, index, booking) }
    :crowded_out(opening, rivals) => is_first_opening(request, index, opening)
      and rivals.size > 0
      and every rival: Size {
        rivals.has(rival) == is_in_the_way(request, bookings, index, opening, rival)
      }
    else => is_true_of_weather(reason, job, forecast, now)
  }
}

spec fn is_true_of_weather(reason: Reason, job: Job, forecast: Forecast, now: Int?) -> Bool {
  match reason {
    :no_window_for_work => every start: Int { not work_fits(job, forecast, now, start) }
    :no_window_for_climb => (any start: Int { work_fits(job, forecast, now, start) })
      and every start: Int { not climb_and_work_fit(job, forecast, now, start) }
    :no_time_to_descend(miss) => is_near_miss(job, forecast, now, miss)
      and every start: Int { not all_fits(job, forecast, now, start) }
    else => false
  }
}

spec fn is_first_opening(request: Request, job: Int, opening: Booking) -> Bool {
  is_opening(request, job, opening) and every other: Booking {
    if is_opening(request, job, other) { opening.start <= other.start }
  }
}

spec fn work_fits(job: Job, forecast: Forecast, now: Int?, start: Int) -> Bool {
  at_top = start + job.climb.minutes
  is_since(now, start)
    and forecast.stays_calm(at_top, at_top + job.work.minutes, job.work.wind_limit)
}

spec fn climb_and_work_fit(job: Job, forecast: Forecast, now: Int?, start: Int) -> Bool {
  forecast.stays_calm(start, start + job.climb.minutes, job.climb.wind_limit)
    and work_fits(job, forecast, now, start)
}

spec fn all_fits(job: Job, forecast: Forecast, now: Int?, start: Int) -> Bool {
  is_since(now, start) and job.is_safe_at(forecast, start)
}

spec fn is_near_miss(job: Job, forecast: Forecast, now: Int?, miss: NearMiss) -> Bool {
  finished = miss.start + job.climb.minutes + job.work.minutes
  climb_and_work_fit(job, forecast, now, miss.start)
    and (every start: Int {
      if climb_and_work_fit(job, forecast, now, start) { miss.start <= start }
    })
    and finished <= miss.closes < finished + job.descent.minutes
    and forecast.stays_calm(finished, miss.closes, job.descent.wind_limit)
    and not forecast.is_calm(miss.closes, job.descent.wind_limit)
    and forecast.has_hazard(miss.hazard, miss.closes, job.descent.wind_limit)
}

spec fn is_in_the_way(
  request: Request,
  bookings: [Booking?],
  job: Int,
  opening: Booking,
  rival: Int,
) -> Bool {
  0 <= job < request.jobs.size
    and 0 <= rival < min(request.jobs.size, bookings.size)
    and (request.begun[rival] is not none
      or request.jobs[rival].priority <= request.jobs[job].priority)
    and is_obstacle(request, bookings, job, opening, rival)
}

pub fn explain(openings: Openings, bookings: [Booking?], index: Size) -> Reason {
  proved require is_served_fairly(openings.request, bookings, index) and bookings[index] is none,
    openings.request.begun[index] is none
  claim is_true(result, openings.request, bookings, index)

  request = openings.request
  job = request.jobs[index]
  if not request.crews.any(crew => crew.is_qualified(job)) { return :no_qualified_crew }
  safe_start = job.safe_starts(request.forecast).since(request.now).first()
    else return blame_weather(job, request.forecast, request.now)
  opening = first_opening(openings, index) else return :no_crew_on_shift(safe_start)
  :crowded_out(opening, rivals_for(request, bookings, index, opening))
}

// Finds the stage that the weather rules out, for a job that has no safe start.
fn blame_weather(job: Job, forecast: Forecast, now: Int?) -> Reason {
  proved require every start: Int { not all_fits(job, forecast, now, start) }
  claim is_true_of_weather(result, job, forecast, now)

  for_work = job.work.calm_starts(forecast, job.climb.minutes).since(now)
  if for_work.first() is none { return :no_window_for_work }
  start = for_work.intersection(job.climb.calm_starts(forecast, 0)).first()
    else return :no_window_for_climb
  closes = forecast.calm_until(start + job.climb.minutes + job.work.minutes, job.descent.wind_limit)
  hazard = forecast.hazard_at(closes, job.descent.wind_limit)
    else panic("a window only closes for a hazard")
  :no_time_to_descend(NearMiss { start, closes, hazard })
}

fn first_opening(openings: Openings, job: Size) -> Booking? {
  require job < openings.starts.size
  claim if result is some(opening) { is_first_opening(openings.request, job, opening) }
  claim if result is none {
    every booking: Booking { not is_opening(openings.request, job, booking) }
  }

  var first: Booking? = none
  for crew, open in openings.starts[job] {
    invariant every other: Booking {
      if other.crew < crew and is_opening(openings.request, job, other) {
        first is some(held) and held.start <= other.start
      }
    }

    start = open.first() else continue
    if first is some(held) and held.start <= start { continue }
    first = Booking { crew, start }
  }

  first
}

// Returns the jobs that have begun or are at least as urgent as this one, and clash with its
// opening.
fn rivals_for(request: Request, bookings: [Booking?], job: Size, opening: Booking) -> List<Size> {
  require job < bookings.size, bookings.size == request.jobs.size
  claim every rival: Size {
    result.has(rival) == is_in_the_way(request, bookings, job, opening, rival)
  }

  obstacles(request, bookings, job, opening).filter(
    rival => request.begun[rival] is not none
      or request.jobs[rival].priority <= request.jobs[job].priority
  )
}
