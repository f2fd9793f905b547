// What a schedule has to satisfy. These are definitions for claims, and none of them runs.
import ./crews { Departure, Shift }
import ./request { Booking, Request }
import ./timeline { Span }

// The job could have this booking, if there were no other jobs.
pub spec fn is_workable(request: Request, job: Int, booking: Booking) -> Bool {
  0 <= job < request.jobs.size
    and booking.crew < request.crews.size
    and request.jobs[job].is_safe_at(request.forecast, booking.start)
    and request.crews[booking.crew].can_start(request.site, request.jobs[job], booking.start)
}

// The job could be given this booking afresh, if there were no other jobs. It hasn't begun, and its
// crew has time to get there from where it is.
pub spec fn is_opening(request: Request, job: Int, booking: Booking) -> Bool {
  if not is_workable(request, job, booking) { return false }
  now = request.now else return true
  (crew, turbine) = (request.crews[booking.crew], request.jobs[job].turbine)
  request.begun[job] is none and any shift in crew.shifts {
    crew.has_time(shift, request.site, request.jobs[job], booking.start) and any from: Departure {
      sets_out(request, now, booking.crew, shift, from)
        and from.at + request.site.travel(from.place, turbine) <= booking.start
    }
  }
}

// For the remaining jobs of this shift, the crew sets out from the promise that it's on its way to,
// at the promised climb. If there's none, it sets out now, from where it last was.
pub spec fn sets_out(request: Request, now: Int, crew: Int, shift: Shift, from: Departure) -> Bool {
  0 <= crew < request.crews.size and any duty: Span {
    request.crews[crew].is_duty(shift, duty) and sets_out_in(request, now, crew, duty, from)
  }
}

pub spec fn sets_out_in(
  request: Request,
  now: Int,
  crew: Int,
  duty: Span,
  from: Departure,
) -> Bool {
  if (every job in 0..request.jobs.size { not is_on_its_way(request, now, crew, duty, job) }) {
    return from.at == now and was_last_at(request, crew, duty, from.place)
  }

  any job in 0..request.jobs.size {
    is_on_its_way(request, now, crew, duty, job)
      and from.place == request.jobs[job].turbine
      and from.at == request.promised[job]?.start
  }
}

// The job is the crew's next promise, and climbs in this duty. Setting out now would be too late
// for it, and none of the crew's own begun visits clashes with it.
spec fn is_on_its_way(request: Request, now: Int, crew: Int, duty: Span, job: Int) -> Bool {
  is_next_promise(request, crew, job)
    and request.promised[job] is some(promise)
    and duty.start <= promise.start < duty.end
    and (any place: Text {
      was_last_at(request, crew, duty, place)
        and now + request.site.travel(place, request.jobs[job].turbine) > promise.start
    })
    and not is_held_by_own_visit(request, job, promise)
}

// Of the crew's promises that haven't begun and climb in a shift, it's the earliest, and then the
// first listed.
pub spec fn is_next_promise(request: Request, crew: Int, job: Int) -> Bool {
  climb_on_shift(request, crew, job) is some(first) and every other in 0..request.jobs.size {
    if climb_on_shift(request, crew, other) is some(start) { (first, job) <= (start, other) }
  }
}

// When the crew is promised to climb for the job, if that's still to come and is in one of its
// shifts.
pub spec fn climb_on_shift(request: Request, crew: Int, job: Int) -> Int? {
  if not (0 <= job < request.jobs.size) { return none }
  promise = try request.promised[job]
  is_on_shift = any shift in request.crews[promise.crew].shifts {
    shift.start <= promise.start < shift.end
  }

  if promise.crew == crew and is_on_shift { promise.start } else { none }
}

// The place is the turbine of the crew's last begun visit in this duty, or else its base.
pub spec fn was_last_at(request: Request, crew: Int, duty: Span, place: Text) -> Bool {
  if (every job in 0..request.jobs.size { climb_and_down_in(request, crew, duty, job) is none }) {
    return request.crews.get(crew)?.base == place
  }

  any last in 0..request.jobs.size {
    place == request.jobs[last].turbine
      and climb_and_down_in(request, crew, duty, last) is some(latest)
      and every job in 0..request.jobs.size {
        if climb_and_down_in(request, crew, duty, job) is some(times) {
          (times, job) <= (latest, last)
        }
      }
  }
}

// When the crew climbed for the job and when it's down, if it began the job during this duty.
pub spec fn climb_and_down_in(request: Request, crew: Int, duty: Span, job: Int) -> (Int, Int)? {
  if not (0 <= job < request.jobs.size) { return none }
  visit = try request.begun[job]
  if visit.crew != crew or not (duty.start <= visit.climb_at < duty.end) { return none }
  (visit.climb_at, visit.landed_at else (visit.climb_at + request.jobs[job].minutes()))
}

// Two bookings need the same crew or tower, and neither ends in time to travel to the other.
pub spec fn clash(
  request: Request,
  job: Int,
  booking: Booking,
  rival: Int,
  theirs: Booking,
) -> Bool {
  if not (0 <= job < request.jobs.size and 0 <= rival < request.jobs.size) { return false }
  (a, b) = (request.jobs[job], request.jobs[rival])
  (booking.crew == theirs.crew or a.turbine == b.turbine)
    and booking.start + a.minutes() + request.site.travel(a.turbine, b.turbine) > theirs.start
    and theirs.start + b.minutes() + request.site.travel(b.turbine, a.turbine) > booking.start
}

// A begun rival keeps its crew and its tower until it has landed, or else is due down, and the crew
// has had time to travel. If it's in danger, it keeps them for good.
pub spec fn is_held_by(request: Request, job: Int, booking: Booking, rival: Int) -> Bool {
  if not (0 <= job < request.jobs.size and 0 <= rival < request.jobs.size) { return false }
  visit = request.begun[rival] else return false
  (a, b) = (request.jobs[job], request.jobs[rival])
  down_at = visit.landed_at else (visit.climb_at + b.minutes())
  (booking.crew == visit.crew or a.turbine == b.turbine)
    and (visit.status is :in_danger
      or booking.start < down_at + request.site.travel(b.turbine, a.turbine))
}

pub spec fn is_held(request: Request, job: Int, booking: Booking) -> Bool {
  any rival in 0..request.jobs.size { is_held_by(request, job, booking, rival) }
}

pub spec fn is_held_by_own_visit(request: Request, job: Int, booking: Booking) -> Bool {
  any rival in 0..request.jobs.size {
    request.begun[rival]?.crew == booking.crew and is_held_by(request, job, booking, rival)
  }
}

// An opening that no begun visit is in the way of.
pub spec fn is_free(request: Request, job: Int, booking: Booking) -> Bool {
  is_opening(request, job, booking) and not is_held(request, job, booking)
}

// In this and later rules, `bookings` has an item for each job, which is none if it's left out or
// has begun.
pub spec fn is_obstacle(
  request: Request,
  bookings: [Booking?],
  job: Int,
  booking: Booking,
  rival: Int,
) -> Bool {
  is_held_by(request, job, booking, rival)
    or (bookings.get(rival) is some(some(theirs)) and clash(request, job, booking, rival, theirs))
}

pub spec fn is_blocked(request: Request, bookings: [Booking?], job: Int, booking: Booking) -> Bool {
  any rival in 0..bookings.size { is_obstacle(request, bookings, job, booking, rival) }
}

pub spec fn is_kept(request: Request, bookings: [Booking?], job: Int) -> Bool {
  0 <= job < min(request.jobs.size, bookings.size)
    and request.promised[job] is not none
    and bookings[job] == request.promised[job]
}

// The rival has begun, is more urgent, or is as urgent and keeps a promise that comes first.
pub spec fn outranks_promise(request: Request, bookings: [Booking?], job: Int, rival: Int) -> Bool {
  if not (0 <= job < request.jobs.size and 0 <= rival < request.jobs.size) { return false }
  request.begun[rival] is not none
    or request.jobs[rival].priority < request.jobs[job].priority
    or (request.jobs[rival].priority == request.jobs[job].priority
      and is_kept(request, bookings, rival)
      and request.promised[job] is some(promise)
      and request.promised[rival] is some(theirs)
      and (theirs.start, rival) < (promise.start, job))
}

pub spec fn breaks_promise(request: Request, bookings: [Booking?], job: Int, rival: Int) -> Bool {
  outranks_promise(request, bookings, job, rival)
    and request.promised[job] is some(promise)
    and is_obstacle(request, bookings, job, promise, rival)
}

// If the job has a promise, neither the weather, the crew nor a rival breaks it.
pub spec fn can_be_kept(request: Request, bookings: [Booking?], job: Int) -> Bool {
  if not (0 <= job < request.jobs.size) { return false }
  promise = request.promised[job] else return true
  is_workable(request, job, promise)
    and every rival in 0..bookings.size { not breaks_promise(request, bookings, job, rival) }
}

// If the job has a promise that can be kept, it is.
pub spec fn honors_promise(request: Request, bookings: [Booking?], job: Int) -> Bool {
  0 <= job < request.jobs.size
    and (request.promised[job] is none
      or is_kept(request, bookings, job)
      or not can_be_kept(request, bookings, job))
}

pub spec fn is_sound(request: Request, bookings: [Booking?]) -> Bool {
  bookings.size == request.jobs.size
    and (every job in 0..bookings.size {
      if bookings[job] is some(booking) {
        is_workable(request, job, booking)
          and not is_held(request, job, booking)
          and (is_opening(request, job, booking) or is_kept(request, bookings, job))
      }
    })
    and every job in 0..bookings.size {
      every rival in 0..bookings.size {
        if job != rival and bookings[job] is some(booking) and bookings[rival] is some(theirs) {
          not clash(request, job, booking, rival, theirs)
        }
      }
    }
}

// Any free booking that would suit this job better, by being sooner or by being one at all, clashes
// with another job that's at least as urgent. A job that keeps its promise isn't looking for a
// better one.
pub spec fn is_served_fairly(request: Request, bookings: [Booking?], job: Int) -> Bool {
  if not (0 <= job < bookings.size and bookings.size == request.jobs.size) { return false }
  is_kept(request, bookings, job) or every better: Booking {
    if is_free(request, job, better) and is_improved_by(bookings[job], better) {
      any rival in 0..bookings.size {
        rival != job
          and request.jobs[rival].priority <= request.jobs[job].priority
          and bookings[rival] is some(theirs)
          and clash(request, job, better, rival, theirs)
      }
    }
  }
}

// The schedule is sound, and fair to each job of this priority or a more urgent one.
pub spec fn is_fair_through(request: Request, bookings: [Booking?], priority: Int) -> Bool {
  is_sound(request, bookings) and every job in 0..bookings.size {
    if request.jobs[job].priority <= priority {
      is_served_fairly(request, bookings, job) and honors_promise(request, bookings, job)
    }
  }
}

pub spec fn is_improved_by(current: Booking?, other: Booking) -> Bool {
  if current is some(booking) { other.start < booking.start } else { true }
}

// Ties are settled in the usual way, unless the schedule improves on that one.
pub spec fn settles_ties_well(request: Request, bookings: [Booking?]) -> Bool {
  any usual: List<Booking?> {
    is_usual(request, usual)
      and (bookings == usual or any priority: Int { improves(request, bookings, usual, priority) })
  }
}

// The schedule in which equal jobs go in the order listed, after their promises, and each gets the
// soonest start that's left, and then the crew with the fewest skills.
pub spec fn is_usual(request: Request, bookings: [Booking?]) -> Bool {
  is_sound(request, bookings) and every job in 0..bookings.size {
    honors_promise(request, bookings, job)
      and (is_kept(request, bookings, job) or every better: Booking {
        if is_free(request, job, better) and is_usually_preferred(request, better, bookings[job]) {
          any rival in 0..bookings.size {
            ((request.jobs[rival].priority, rival) < (request.jobs[job].priority, job)
                or is_kept_before(request, bookings, rival, job))
              and bookings[rival] is some(theirs)
              and clash(request, job, better, rival, theirs)
          }
        }
      })
  }
}

// The rival keeps a promise, and is at least as urgent, so the job is booked around it.
pub spec fn is_kept_before(request: Request, bookings: [Booking?], rival: Int, job: Int) -> Bool {
  0 <= job < request.jobs.size
    and is_kept(request, bookings, rival)
    and request.jobs[rival].priority <= request.jobs[job].priority
}

spec fn is_usually_preferred(request: Request, other: Booking, current: Booking?) -> Bool {
  held = current else return true
  max(other.crew, held.crew) < request.crews.size
    and (other.start, Set.of(request.crews[other.crew].skills).size, other.crew)
      < (held.start, Set.of(request.crews[held.crew].skills).size, held.crew)
}

// `a` leaves out fewer jobs of this priority than `b`, and no more urgent job pays for that. Nor
// does a promise that's as urgent.
pub spec fn improves(request: Request, a: [Booking?], b: [Booking?], priority: Int) -> Bool {
  left_out(request, a, priority) < left_out(request, b, priority)
    and agree_through(request, a, b, priority - 1)
    and spares_promises(request, a, b, priority)
}

// Each promise of this priority, or a more urgent one, that `b` keeps, `a` keeps too.
pub spec fn spares_promises(request: Request, a: [Booking?], b: [Booking?], priority: Int) -> Bool {
  every job in 0..request.jobs.size {
    if request.jobs[job].priority <= priority and is_kept(request, b, job) {
      is_kept(request, a, job)
    }
  }
}

// Each job of this priority, or a more urgent one, has the same start in both, or none in either.
pub spec fn agree_through(request: Request, a: [Booking?], b: [Booking?], priority: Int) -> Bool {
  a.size == request.jobs.size and b.size == request.jobs.size and every job in 0..a.size {
    if request.jobs[job].priority <= priority { a[job]?.start == b[job]?.start }
  }
}

pub spec fn left_out(request: Request, bookings: [Booking?], priority: Int) -> Int {
  range_list(0, min(bookings.size, request.jobs.size))
    .count(job => bookings[job] is none and request.jobs[job].priority == priority)
}
