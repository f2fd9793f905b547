// Books jobs one at a time, the most urgent first, each as early as it can go. Within a priority,
// the promises that can be kept come first.
import ./clashes { blocked_starts }
import ./crews { Departure }
import ./jobs { Priority }
import ./promises { keep_promises }
import ./request { Booking, Request }
import ./rules {
  agree_through, clash, honors_promise, is_blocked, is_fair_through, is_free, is_kept,
  is_kept_before, is_opening, is_sound, spares_promises,
}
import ./timeline { Times }
import ./whereabouts { are_departures, departures }

// When each crew could start each job, if there were no other jobs.
pub type Openings { pub readonly request: read Request, pub readonly starts: List<List<Times>> }
  claim @starts.size == @request.jobs.size
  claim every job in 0..@starts.size { are_openings(@request, job, @starts[job]) }

spec fn are_openings(request: Request, job: Int, by_crew: [Times]) -> Bool {
  by_crew.size == request.crews.size and every booking: Booking {
    is_opening(request, job, booking)
      == (booking.crew < by_crew.size and by_crew[booking.crew].has(booking.start))
  }
}

pub fn Openings.new(request: Request) -> Openings {
  claim identical(result.request, request)

  crew_departures = request.now.map(
    now => List.filled_by(request.crews.size, crew => departures(request, now, crew))
  )
  starts = List.filled_by(request.jobs.size, job => openings_of(request, crew_departures, job))
  Openings { request, starts }
}

// Only a replan has departures.
fn openings_of(
  request: Request,
  crew_departures: List<List<Departure>>?,
  index: Size,
) -> List<Times> {
  require index < request.jobs.size
  proved require if request.now is some(now) {
    crew_departures is some(by_crew)
      and by_crew.size == request.crews.size
      and every crew in 0..by_crew.size { are_departures(request, now, crew, by_crew[crew]) }
  } else {
    crew_departures is none
  }

  claim are_openings(request, index, result)

  if request.begun[index] is not none { return request.crews.map(_ => Times.of([])) }
  job = request.jobs[index]
  safe = job.safe_starts(request.forecast)
  List.filled_by(request.crews.size, crew => {
    from: [Departure]? = if crew_departures is some(by_crew) { by_crew[crew][..] } else { none }
    safe.intersection(request.crews[crew].starts_from(from, request.site, job))
  })
}

// Settles the choices that priority and start times leave open. Whatever it holds, a schedule keeps
// every rule.
pub data Preferences {
  job_boosts: List<Int>,  // Among jobs of one priority, a higher boost is booked first.
  crew_costs: List<Int>,  // Among crews that could start a job equally soon, the cheapest gets it.
}

// Unless the job keeps a promise, any free booking that's sooner, or as soon with a cheaper crew,
// clashes with a job whose turn was earlier.
pub spec fn Preferences.are_followed(
  self,
  request: Request,
  bookings: [Booking?],
  job: Int,
) -> Bool {
  if not (0 <= job < bookings.size) { return false }
  is_kept(request, bookings, job) or every better: Booking {
    if is_free(request, job, better) and is_preferred(@crew_costs, better, bookings[job]) {
      any rival in 0..bookings.size {
        (goes_before(request, @job_boosts, rival, job)
            or is_kept_before(request, bookings, rival, job))
          and bookings[rival] is some(theirs)
          and clash(request, job, better, rival, theirs)
      }
    }
  }
}

spec fn goes_before(request: Request, boosts: [Int], a: Int, b: Int) -> Bool {
  0 <= min(a, b)
    and max(a, b) < min(request.jobs.size, boosts.size)
    and (request.jobs[a].priority, -boosts[a], a) < (request.jobs[b].priority, -boosts[b], b)
}

spec fn is_preferred(costs: [Int], other: Booking, current: Booking?) -> Bool {
  held = current else return true
  (other.start, costs.get(other.crew) else 0, other.crew)
    < (held.start, costs.get(held.crew) else 0, held.crew)
}

// Returns a booking for each job, or none where it doesn't fit.
pub fn Openings.book_all(self, preferences: Preferences) -> List<Booking?> {
  @rebook(List<Booking?>.filled(@request.jobs.size, none), 0, Int.max_value(), preferences)
}

// Keeps the bookings up to the priority `kept`, and books the jobs after that afresh, up to the
// priority `through`. Less urgent jobs are left unbooked.
pub fn Openings.rebook(
  self,
  earlier: [Booking?],
  kept: Int,
  through: Int,
  preferences: Preferences,
) -> List<Booking?> {
  require kept <= through, preferences.job_boosts.size >= @request.jobs.size
  proved require is_fair_through(@request, earlier, kept)
  claim is_fair_through(@request, result, through)
  claim agree_through(@request, result, earlier, kept)
    and spares_promises(@request, result, earlier, kept)
  claim every job in 0..result.size {
    if kept < @request.jobs[job].priority <= through {
      preferences.are_followed(@request, result, job)
    }
  }

  var bookings = List<Booking?>.filled_by(
    earlier.size,
    job => if @request.jobs[job].priority <= kept { earlier[job] } else { none },
  )
  var done = kept
  while next_priority(@request, done) is some(priority) and priority <= through {
    invariant kept <= done <= through and is_fair_through(@request, bookings, done)
    invariant every job in 0..bookings.size {
      if @request.jobs[job].priority <= kept {
        bookings[job] == earlier[job]
      } else if @request.jobs[job].priority <= done {
        preferences.are_followed(@request, bookings, job)
      } else {
        bookings[job] is none
      }
    }

    if @request.now is not none { bookings = keep_promises(@request, bookings, priority) }
    bookings = @book_remaining(bookings, priority, preferences)
    done = priority
  }

  bookings
}

pub fn next_priority(request: Request, after: Int) -> Priority? {
  claim if result is some(next) { after < next }
  claim every job in request.jobs {
    if job.priority > after { result is some(next) and next <= job.priority }
  }

  var next: Priority? = none
  for job in request.jobs {
    if job.priority > after { next = min(job.priority, next else job.priority) }
  }

  next
}

// Keeps the more urgent bookings and this priority's kept promises, and books its other jobs
// afresh. Less urgent jobs are left unbooked.
pub fn Openings.book_remaining(
  self,
  earlier: [Booking?],
  priority: Priority,
  preferences: Preferences,
) -> List<Booking?> {
  require preferences.job_boosts.size >= @request.jobs.size
  proved require is_fair_through(@request, earlier, priority - 1),
    every job in 0..earlier.size {
      if @request.jobs[job].priority == priority { honors_promise(@request, earlier, job) }
    }

  claim is_fair_through(@request, result, priority)
  claim every job in 0..result.size {
    if is_settled(@request, earlier, job, priority) {
      result[job] == earlier[job]
    } else if @request.jobs[job].priority == priority {
      preferences.are_followed(@request, result, job)
    } else {
      result[job] is none
    }
  }

  var bookings = List<Booking?>.filled_by(
    earlier.size,
    job => if earlier[job] is none or is_settled(@request, earlier, job, priority) {
      earlier[job]
    } else {
      none
    },
  )
  order = turn_order(@request, bookings, priority, preferences.job_boosts)
  for turn, job in order {
    // A booking is never moved, so what holds for a job after its turn holds to the end.
    invariant is_sound(@request, bookings)
    invariant every other in 0..bookings.size {
      if is_settled(@request, earlier, other, priority) { bookings[other] == earlier[other] }
    }

    invariant every later in turn..order.size { bookings[order[later]] is none }
    invariant every done in 0..turn { preferences.are_followed(@request, bookings, order[done]) }
    invariant every other in 0..bookings.size {
      if @request.jobs[other].priority > priority { bookings[other] is none }
    }

    bookings[job] = @earliest_booking(bookings, job, preferences.crew_costs)
  }

  bookings
}

// The job is more urgent than this priority, or has it and keeps a promise.
fn is_settled(request: Request, bookings: [Booking?], job: Size, priority: Int) -> Bool {
  require job < bookings.size, bookings.size == request.jobs.size

  request.jobs[job].priority < priority
    or (request.jobs[job].priority == priority
      and request.promised[job] is some(promise)
      and bookings[job] == promise)
}

// Returns the position of each job of this priority that has no booking, in the order of their
// turns.
fn turn_order(request: Request, bookings: [Booking?], priority: Int, boosts: [Int]) -> List<Size> {
  require boosts.size >= request.jobs.size, bookings.size == request.jobs.size
  claim every job in result { job < request.jobs.size }
  claim every job in 0..request.jobs.size {
    result.has(job) == (request.jobs[job].priority == priority and bookings[job] is none)
  }

  claim every later in 0..result.size {
    every earlier in 0..later { goes_before(request, boosts, result[earlier], result[later]) }
  }

  List<Size>
    .filled_by(request.jobs.size, job => job)
    .filter(job => bookings[job] is none and request.jobs[job].priority == priority)
    .sorted_by(job => -boosts[job])
}

fn Openings.earliest_booking(self, bookings: [Booking?], job: Size, crew_costs: [Int]) -> Booking? {
  require job < bookings.size, bookings.size == @request.jobs.size
  claim if result is some(found) {
    is_opening(@request, job, found) and not is_blocked(@request, bookings, job, found)
  }

  claim every other: Booking {
    if is_opening(@request, job, other) and is_preferred(crew_costs, other, result) {
      is_blocked(@request, bookings, job, other)
    }
  }

  blocked = blocked_starts(@request, bookings, job)
  var best: Booking? = none
  for crew, open in @starts[job] {
    invariant if best is some(held) { held.crew < crew }
    invariant every other: Booking {
      if other.crew < crew
          and is_opening(@request, job, other)
          and is_preferred(crew_costs, other, best) {
        is_blocked(@request, bookings, job, other)
      }
    }

    if open.is_empty() { continue }
    start = open.first_outside(Times.of(blocked[crew])) else continue
    if best is some(held) and (held.start, crew_costs[held.crew]) <= (start, crew_costs[crew]) {
      continue
    }

    best = Booking { crew, start }
  }

  best
}
