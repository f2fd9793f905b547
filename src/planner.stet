// The library's entry point: `plan` fits a request's jobs and crews into its weather windows.
import ./booking { Openings }
import ./forecast { Forecast, calm_is_harmless }
import ./jobs { Job }
import ./progress { Begun, is_borne_out, is_true_status, status_is_borne_out }
import ./promises {
  Change, accounts_for_promises, broken_promises, honored_or_listed, lists_breaches,
}
import ./reasons { Reason, explain, is_true }
import ./request { Booking, Request }
import ./rules { honors_promise, is_served_fairly, is_sound, settles_ties_well }
import ./search { best_bookings }
import ./timeline { is_since }

pub type Outcome = booked(Visit) | left_out(Reason) | begun(Begun)

// One trip up a tower. Its times are minutes, as in the request.
pub data Visit {
  crew: Size,  // A position in the request's crews.
  climb_at: Int,
  work_at: Int,
  descend_at: Int,
  down_at: Int,
  window_closes: Int,  // The wind is known to stay under the descent's limit until just then.
}

// Returns an outcome for each of the request's jobs, in the same order.
pub fn plan(request: Request) -> List<Outcome> {
  claim result.size == request.jobs.size
  claim is_sound(request, bookings_of(result))
  claim every job in 0..result.size { is_served_fairly(request, bookings_of(result), job) }
  claim every job in 0..result.size { honors_promise(request, bookings_of(result), job) }
  claim settles_ties_well(request, bookings_of(result))
  claim every job in 0..result.size {
    if result[job] is :left_out(reason) { is_true(reason, request, bookings_of(result), job) }
  }

  claim every job in 0..result.size {
    if result[job] is :booked(visit) { has_true_close(request.jobs[job], request.forecast, visit) }
  }

  // A job has begun just if the request says so, and the forecast bears out its status.
  claim every job in 0..result.size { has_true_progress(request, job, result[job]) }

  // The harms that must never happen, in terms of the times that a crew is given.
  claim every job in 0..result.size {
    if result[job] is :booked(visit) {
      gets_down_safely(request.jobs[job], request.forecast, visit)
    }
  }

  claim every a in 0..result.size {
    every b in 0..result.size {
      if a != b and result[a] is :booked(first) and result[b] is :booked(second) {
        if first.crew == second.crew and first.climb_at <= second.climb_at {
          second.climb_at - first.down_at
            >= request.site.travel(request.jobs[a].turbine, request.jobs[b].turbine)
        }
      }
    }
  }

  claim every a in 0..result.size {
    every b in 0..result.size {
      if a != b and result[a] is :booked(first) and result[b] is :booked(second) {
        if request.jobs[a].turbine == request.jobs[b].turbine {
          first.down_at <= second.climb_at or second.down_at <= first.climb_at
        }
      }
    }
  }

  claim every job in 0..result.size {
    if result[job] is :booked(visit) { suits_its_crew(request, request.jobs[job], visit) }
  }

  claim every a in 0..result.size {
    every b in 0..result.size {
      if result[a] is :begun(first) and result[b] is :booked(second) {
        (from, to) = (request.jobs[a].turbine, request.jobs[b].turbine)
        down_at = first.landed_at else (first.climb_at + request.jobs[a].minutes())
        if first.crew == second.crew or from == to {
          first.status is not :in_danger
            and second.climb_at - down_at >= request.site.travel(from, to)
        }
      }
    }
  }

  claim every job in 0..result.size {
    if result[job] is :booked(visit) { is_since(request.now, visit.climb_at) }
  }

  openings = Openings.new(request)
  bookings = best_bookings(openings)
  outcomes = List.filled_by(bookings.size, job => outcome_of(openings, bookings, job))
  prove bookings_of(outcomes) == bookings
  outcomes
}

// Returns the broken promises, in the order of the jobs. `outcomes` has to be this request's plan.
pub fn changes(request: Request, outcomes: [Outcome]) -> List<Change> {
  require outcomes.size == request.jobs.size
  claim lists_breaches(result, request, bookings_of(outcomes))

  broken_promises(request, outcomes.map(booking_of))
}

// Each promise is either kept exactly, or listed as it was made, with a true reason.
pub proof fn promises_are_accounted_for(request: Request) {
  claim if plan(request) returns outcomes and changes(request, outcomes) returns listed {
    accounts_for_promises(request, bookings_of(outcomes), listed)
  }

  if plan(request) returns outcomes and changes(request, outcomes) returns listed {
    honored_or_listed(request, bookings_of(outcomes), listed)
  }
}

pub spec fn bookings_of(outcomes: [Outcome]) -> [Booking?] { outcomes.map(booking_of) }

fn booking_of(outcome: Outcome) -> Booking? {
  if outcome is :booked(visit) { Booking { crew: visit.crew, start: visit.climb_at } } else { none }
}

pub spec fn has_true_progress(request: Request, job: Int, outcome: Outcome) -> Bool {
  if not (0 <= job < request.jobs.size) { return false }
  :begun(visit) = outcome else return request.begun[job] is none
  request.begun[job] == visit
    and request.now is some(now)
    and is_true_status(visit, request.jobs[job], request.forecast, now, request.recall_margin)
    and is_borne_out(visit, request.jobs[job], request.forecast, now)
}

// The window closes at the first minute of the descent, or after it, that isn't calm.
pub spec fn has_true_close(job: Job, forecast: Forecast, visit: Visit) -> Bool {
  forecast.stays_calm(visit.descend_at, visit.window_closes, job.descent.wind_limit)
    and not forecast.is_calm(visit.window_closes, job.descent.wind_limit)
}

// Each stage has its full time and harmless weather, and the descent ends inside its window.
pub spec fn gets_down_safely(job: Job, forecast: Forecast, visit: Visit) -> Bool {
  visit.work_at - visit.climb_at == job.climb.minutes
    and visit.descend_at - visit.work_at == job.work.minutes
    and visit.down_at - visit.descend_at == job.descent.minutes
    and visit.down_at - visit.climb_at == job.minutes()
    and visit.down_at <= visit.window_closes
    and forecast.is_harmless(visit.climb_at, visit.work_at, job.climb.wind_limit)
    and forecast.is_harmless(visit.work_at, visit.descend_at, job.work.wind_limit)
    and forecast.is_harmless(visit.descend_at, visit.window_closes, job.descent.wind_limit)
}

// The crew lacks no skill, and can leave its base and be back there within one shift.
pub spec fn suits_its_crew(request: Request, job: Job, visit: Visit) -> Bool {
  crew = request.crews.get(visit.crew) else return false
  leaves_at = visit.climb_at - request.site.travel(crew.base, job.turbine)
  back_at = visit.down_at + request.site.travel(job.turbine, crew.base)
  (every skill in job.skills { crew.skills.has(skill) })
    and any shift in crew.shifts { shift.start <= leaves_at and back_at <= shift.end }
}

fn outcome_of(openings: Openings, bookings: [Booking?], job: Size) -> Outcome {
  proved require is_sound(openings.request, bookings),
    is_served_fairly(openings.request, bookings, job)
  claim booking_of(result) == bookings[job]
  claim match result {
    :booked(visit) => gets_down_safely(openings.request.jobs[job], openings.request.forecast, visit)
      and has_true_close(openings.request.jobs[job], openings.request.forecast, visit)
    :left_out(reason) => is_true(reason, openings.request, bookings, job)
    :begun(_) => true
  }

  claim has_true_progress(openings.request, job, result)

  request = openings.request
  if request.begun[job] is some(visit) {
    proof if request.now is some(now) {
      status_is_borne_out(visit, request.jobs[job], request.forecast, now, request.recall_margin)
    }

    return :begun(visit)
  }

  booking = bookings[job] else return :left_out(explain(openings, bookings, job))
  :booked(visit_of(request.jobs[job], request.forecast, booking))
}

fn visit_of(job: Job, forecast: Forecast, booking: Booking) -> Visit {
  proved require job.is_safe_at(forecast, booking.start)
  claim result.crew == booking.crew and result.climb_at == booking.start
  claim gets_down_safely(job, forecast, result) and has_true_close(job, forecast, result)

  work_at = booking.start + job.climb.minutes
  descend_at = work_at + job.work.minutes
  window_closes = forecast.calm_until(descend_at, job.descent.wind_limit)

  // Each stage is calm throughout, and so meets no harmful weather.
  proof {
    calm_is_harmless(forecast, booking.start, work_at, job.climb.wind_limit)
    calm_is_harmless(forecast, work_at, descend_at, job.work.wind_limit)
    calm_is_harmless(forecast, descend_at, window_closes, job.descent.wind_limit)
  }

  Visit {
    crew: booking.crew,
    climb_at: booking.start,
    work_at,
    descend_at,
    down_at: descend_at + job.descent.minutes,
    window_closes,
  }
}
