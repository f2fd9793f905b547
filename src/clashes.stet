// Finds the visits that stand in the way of a booking.
import ./progress { Begun }
import ./request { Booking, Request }
import ./rules { is_held_by_own_visit, is_obstacle }
import ./timeline { Span }

// Returns the starts of a job that a rival's visit rules out, if the two share a crew or a tower.
pub fn clashing_starts(request: Request, job: Size, rival: Size, rival_start: Int) -> Span {
  a = request.jobs[job]
  b = request.jobs[rival]
  Span {
    start: rival_start - request.site.travel(a.turbine, b.turbine) - a.minutes() + 1,
    end: rival_start + b.minutes() + request.site.travel(b.turbine, a.turbine),
  }
}

// The same, for a rival that has begun. Even one that's recalled holds on until it has landed, or
// is due down.
pub fn held_starts(request: Request, job: Size, rival: Size, visit: Begun) -> Span {
  a = request.jobs[job]
  b = request.jobs[rival]
  released = visit.down_at(b) + request.site.travel(b.turbine, a.turbine)
  Span {
    start: Int.min_value(),
    end: if visit.status is :in_danger { Int.max_value() } else { released },
  }
}

// Returns whether one of the crew's own begun visits clashes with this booking.
pub fn is_crew_held(request: Request, job: Size, booking: Booking) -> Bool {
  require job < request.jobs.size
  claim result == is_held_by_own_visit(request, job, booking)

  for rival, row in request.begun {
    visit = row else continue
    if visit.crew == booking.crew and holds_up(request, job, rival, visit, booking.start) {
      return true
    }
  }

  false
}

fn holds_up(request: Request, job: Size, rival: Size, visit: Begun, start: Int) -> Bool {
  visit.status is :in_danger or start < held_starts(request, job, rival, visit).end
}

// Returns the jobs, begun or booked, that clash with this booking, in the order listed.
pub fn obstacles(
  request: Request,
  bookings: [Booking?],
  job: Size,
  booking: Booking,
) -> List<Size> {
  require job < bookings.size, bookings.size == request.jobs.size
  claim every rival: Size {
    result.has(rival) == is_obstacle(request, bookings, job, booking, rival)
  }

  var found = List<Size>()
  for rival in 0..bookings.size {
    invariant every other: Size {
      found.has(other) == (other < rival and is_obstacle(request, bookings, job, booking, other))
    }

    if stands_in_the_way(request, bookings, job, booking, rival) { found.push(rival) }
  }

  found
}

fn stands_in_the_way(
  request: Request,
  bookings: [Booking?],
  job: Size,
  booking: Booking,
  rival: Size,
) -> Bool {
  require job < bookings.size, rival < bookings.size, bookings.size == request.jobs.size
  claim result == is_obstacle(request, bookings, job, booking, rival)

  is_same_tower = request.jobs[rival].turbine == request.jobs[job].turbine
  if request.begun[rival] is some(visit) and (is_same_tower or visit.crew == booking.crew) {
    if holds_up(request, job, rival, visit, booking.start) { return true }
  }

  theirs = bookings[rival] else return false
  if not is_same_tower and theirs.crew != booking.crew { return false }
  span = clashing_starts(request, job, rival, theirs.start)
  span.start <= booking.start < span.end
}
