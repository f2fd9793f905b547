// Finds the visits that stand in the way of a booking.
import ./progress { Begun }
import ./request { Booking, Request }
import ./rules { is_blocked, is_held_by_own_visit, is_obstacle }
import ./timeline { Minute, Span, covers }

// The crews that a rival's visit can keep from doing a job.
type Reach = every_crew | one_crew(Size)

// A visit takes up its own crew, and shuts every crew out of its tower.
fn reach_of(request: Request, job: Size, rival: Size, rival_crew: Size) -> Reach {
  is_same_tower = request.jobs[rival].turbine == request.jobs[job].turbine
  if is_same_tower { :every_crew } else { :one_crew(rival_crew) }
}

fn Reach.has(self, crew: Size) -> Bool { self == :every_crew or self == :one_crew(crew) }

// Returns the starts of a job that a rival's booking rules out, for the crews in its reach.
fn clashing_starts(request: Request, job: Size, rival: Size, rival_start: Int) -> Span {
  a = request.jobs[job]
  b = request.jobs[rival]
  Span {
    start: rival_start - request.site.travel(a.turbine, b.turbine) - a.minutes() + 1,
    end: rival_start + b.minutes() + request.site.travel(b.turbine, a.turbine),
  }
}

// Returns the first start of a job that a begun rival allows the crews in its reach, or none if it
// holds them for good. Even one that's recalled holds on until it has landed, or is due down.
fn released_at(request: Request, job: Size, rival: Size, visit: Begun) -> Int? {
  if visit.status is :in_danger { return none }
  theirs = request.jobs[rival]
  visit.down_at(theirs) + request.site.travel(theirs.turbine, request.jobs[job].turbine)
}

fn holds_up(request: Request, job: Size, rival: Size, visit: Begun, start: Int) -> Bool {
  released = released_at(request, job, rival, visit) else return true
  start < released
}

// Returns, for each crew, the starts at which it can't do the job because of the begun visits and
// the bookings so far.
pub fn blocked_starts(request: Request, bookings: [Booking?], job: Size) -> List<List<Span>> {
  require job < bookings.size, bookings.size == request.jobs.size
  claim result.size == request.crews.size
  claim every crew in 0..result.size {
    every start: Minute {
      covers(result[crew], start) == is_blocked(request, bookings, job, Booking { crew, start })
    }
  }

  var blocked = List.filled(request.crews.size, List<Span>())
  for rival, booking in bookings {
    invariant blocked.size == request.crews.size and every crew in 0..blocked.size {
      every start: Minute {
        covers(blocked[crew], start) == any done in 0..rival {
          is_obstacle(request, bookings, job, Booking { crew, start }, done)
        }
      }
    }

    if booking is some(theirs) {
      starts = clashing_starts(request, job, rival, theirs.start)
      block(edit blocked, reach_of(request, job, rival, theirs.crew), starts)
    }

    // Nothing has begun without a now, and this is the planner's busiest loop.
    if request.now is not none and request.begun[rival] is some(visit) {
      end = released_at(request, job, rival, visit) else Int.max_value()
      starts = Span { start: Int.min_value(), end }
      block(edit blocked, reach_of(request, job, rival, visit.crew), starts)
    }
  }

  blocked
}

fn block(edit by_crew: [List<Span>], reach: Reach, starts: Span) {
  claim every crew in 0..by_crew.size {
    every start: Int {
      covers(by_crew[crew], start)
        == (covers((old by_crew)[crew], start)
          or (reach.has(crew) and starts.start <= start < starts.end))
    }
  }

  match reach {
    :every_crew => for edit spans in by_crew { spans.push(starts) }
    :one_crew(crew) => by_crew[crew].push(starts)
  }
}

// Returns whether one of the crew's own begun visits clashes with this booking.
pub fn is_crew_held(request: Request, job: Size, booking: Booking) -> Bool {
  require job < request.jobs.size
  claim result == is_held_by_own_visit(request, job, booking)

  for rival, row in request.begun {
    visit = row else continue
    if visit.crew == booking.crew and holds_up(request, job, rival, visit, booking.start) {
      return true
    }
  }

  false
}

// Returns the jobs, begun or booked, that clash with this booking, in the order listed.
pub fn obstacles(
  request: Request,
  bookings: [Booking?],
  job: Size,
  booking: Booking,
) -> List<Size> {
  require job < bookings.size, bookings.size == request.jobs.size
  claim every rival: Size {
    result.has(rival) == is_obstacle(request, bookings, job, booking, rival)
  }

  var found = List<Size>()
  for rival in 0..bookings.size {
    invariant every other: Size {
      found.has(other) == (other < rival and is_obstacle(request, bookings, job, booking, other))
    }

    if stands_in_the_way(request, bookings, job, booking, rival) { found.push(rival) }
  }

  found
}

fn stands_in_the_way(
  request: Request,
  bookings: [Booking?],
  job: Size,
  booking: Booking,
  rival: Size,
) -> Bool {
  require job < bookings.size, rival < bookings.size, bookings.size == request.jobs.size
  claim result == is_obstacle(request, bookings, job, booking, rival)

  if request.begun[rival] is some(visit)
      and reach_of(request, job, rival, visit.crew).has(booking.crew)
      and holds_up(request, job, rival, visit, booking.start) {
    return true
  }

  theirs = bookings[rival] else return false
  if not reach_of(request, job, rival, theirs.crew).has(booking.crew) { return false }
  span = clashing_starts(request, job, rival, theirs.start)
  span.start <= booking.start < span.end
}
