// What a schedule has to satisfy. These are definitions for claims, and none of them runs.
import ./request { Request }

// `crew` is a position in the request's crews, and `start` is the minute when the climb begins.
pub data Booking { crew: Size, start: Int }

// The job could have this booking, if there were no other jobs.
pub spec fn is_workable(request: Request, job: Int, booking: Booking) -> Bool {
  0 <= job < request.jobs.size
    and booking.crew < request.crews.size
    and request.jobs[job].is_safe_at(request.forecast, booking.start)
    and request.crews[booking.crew].can_start(request.site, request.jobs[job], booking.start)
}

// Two bookings need the same crew or tower, and neither ends in time to travel to the other.
pub spec fn clash(
  request: Request,
  job: Int,
  booking: Booking,
  rival: Int,
  theirs: Booking,
) -> Bool {
  if not (0 <= job < request.jobs.size and 0 <= rival < request.jobs.size) { return false }
  (a, b) = (request.jobs[job], request.jobs[rival])
  (booking.crew == theirs.crew or a.turbine == b.turbine)
    and booking.start + a.minutes() + request.site.travel(a.turbine, b.turbine) > theirs.start
    and theirs.start + b.minutes() + request.site.travel(b.turbine, a.turbine) > booking.start
}

// In this and the next rule, `bookings` has an item for each job, which is none if it's left out.
pub spec fn is_sound(request: Request, bookings: [Booking?]) -> Bool {
  bookings.size == request.jobs.size
    and (every job in 0..bookings.size {
      if bookings[job] is some(booking) { is_workable(request, job, booking) }
    })
    and every job in 0..bookings.size {
      every rival in 0..bookings.size {
        if job != rival and bookings[job] is some(booking) and bookings[rival] is some(theirs) {
          not clash(request, job, booking, rival, theirs)
        }
      }
    }
}

// Any booking that would suit this job better, by being sooner or by being one at all, clashes with
// another job that's at least as urgent.
pub spec fn is_served_fairly(request: Request, bookings: [Booking?], job: Int) -> Bool {
  0 <= job < bookings.size and bookings.size == request.jobs.size and every better: Booking {
    if is_workable(request, job, better) and is_improved_by(bookings[job], better) {
      any rival in 0..bookings.size {
        rival != job
          and request.jobs[rival].priority <= request.jobs[job].priority
          and bookings[rival] is some(theirs)
          and clash(request, job, better, rival, theirs)
      }
    }
  }
}

pub spec fn is_improved_by(current: Booking?, other: Booking) -> Bool {
  if current is some(booking) { other.start < booking.start } else { true }
}
