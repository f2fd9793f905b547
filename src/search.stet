// Tries other ways to settle ties, to fit the jobs that were crowded out. It takes one priority at
// a time, and never looks at a less urgent job, so those can't affect the more urgent ones. Every
// schedule comes from booking.stet, so nothing here can break a rule.
import ./booking { Openings, Preferences, next_priority }
import ./jobs { Priority }
import ./request { Booking, Request }
import ./rules {
  agree_through, honors_promise, improves, is_fair_through, is_served_fairly, is_sound, is_usual,
  left_out, settles_ties_well, spares_promises,
}

// The other orders that are tried for each priority. Later ones seldom gain a job.
const orders = 11

// Freeing crews books all the more urgent jobs again, which is too slow to do for every priority if
// each job has its own.
const most_tries_to_free_crews = 10

// The best schedule so far, and the preferences that led to it.
type Draft { bookings: List<Booking?>, preferences: Preferences }

pub fn best_bookings(openings: Openings) -> List<Booking?> {
  claim is_sound(openings.request, result)
  claim every job in 0..result.size { is_served_fairly(openings.request, result, job) }
  claim every job in 0..result.size { honors_promise(openings.request, result, job) }
  claim settles_ties_well(openings.request, result)
  claim Draft.free_crews.calls.size <= 10

  request = openings.request

  // Jobs go in the order that they were listed, and crews with more skills are kept free.
  preferences = Preferences {
    job_boosts: List.filled(request.jobs.size, 0),
    crew_costs: request.crews.map(crew => Set.of(crew.skills).size),
  }

  usual = openings.book_all(preferences)
  prove is_usual(request, usual)

  var draft = Draft { bookings: usual, preferences }
  var settled = 0, tries_to_free_crews = 0
  while next_priority(request, settled) is some(priority) {
    invariant 0 <= settled and is_fair_through(request, draft.bookings, settled)
    invariant Draft.free_crews.calls.size == tries_to_free_crews <= 10
    invariant draft.bookings == usual
      or any gained in 1..=settled { improves(request, draft.bookings, usual, gained) }

    // The usual bookings for this priority only hold if the more urgent ones haven't changed.
    spec before = draft.bookings
    if draft.bookings != usual {
      draft.bookings = openings.rebook(draft.bookings, settled, priority, draft.preferences)
    }

    spec booked = draft.bookings
    draft.reorder(openings, priority)
    if tries_to_free_crews < most_tries_to_free_crews
        and not crowded_out(openings, draft.bookings, priority).is_empty() {
      draft.free_crews(openings, priority)
      tries_to_free_crews += 1
    }

    prove draft.bookings == booked or improves(request, draft.bookings, booked, priority)
    prove agree_through(request, draft.bookings, before, settled)
    prove spares_promises(request, draft.bookings, before, settled)
    proof gains_are_kept(request, draft.bookings, before, usual, settled)
    settled = priority
  }

  draft.bookings
}

// What a schedule gained at one priority isn't lost by changing less urgent jobs.
proof fn gains_are_kept(
  request: Request,
  after: [Booking?],
  before: [Booking?],
  usual: [Booking?],
  settled: Int,
) {
  require agree_through(request, after, before, settled),
    spares_promises(request, after, before, settled)
  claim every gained in 1..=settled {
    if improves(request, before, usual, gained) { improves(request, after, usual, gained) }
  }
}

// Tries other orders for the jobs of one priority.
fn Draft.reorder(edit self, openings: Openings, priority: Priority) {
  proved require is_fair_through(openings.request, @bookings, priority)
  claim is_fair_through(openings.request, @bookings, priority)
  claim @bookings == old @bookings or improves(openings.request, @bookings, old @bookings, priority)

  // It tries at most 11 other orders, and none of them fits more than the one that it keeps.
  claim Openings.book_remaining.calls.size <= 11
  claim every call in Openings.book_remaining.calls {
    if call.result is some(tried) {
      left_out(openings.request, tried, priority) >= left_out(openings.request, @bookings, priority)
    }
  }

  var waiting = crowded_out(openings, @bookings, priority)
  var trial = @preferences
  for round in 0..orders {
    if waiting.is_empty() { break }
    if round < orders - 1 {
      for job in waiting { trial.job_boosts[job] += 1 }
    } else {
      // There seems to be more work than time, and then it's short jobs that get the most done.
      for index, job in openings.request.jobs {
        if job.priority == priority { trial.job_boosts[index] = -job.minutes() }
      }
    }

    attempt = openings.book_remaining(@bookings, priority, trial)
    waiting = crowded_out(openings, attempt, priority)
    if beats(openings.request, attempt, @bookings, priority) {
      self = Draft { bookings: attempt, preferences: trial }
    }
  }
}

// Tries steering work, including more urgent work, away from the crews that could do the jobs of
// this priority that are crowded out.
fn Draft.free_crews(edit self, openings: Openings, priority: Priority) {
  proved require is_fair_through(openings.request, @bookings, priority)
  claim is_fair_through(openings.request, @bookings, priority)
  claim @bookings == old @bookings or improves(openings.request, @bookings, old @bookings, priority)

  var trial = @preferences
  steer(edit trial, openings, crowded_out(openings, @bookings, priority))
  attempt = openings.rebook(@bookings, 0, priority, trial)
  if beats(openings.request, attempt, @bookings, priority) {
    self = Draft { bookings: attempt, preferences: trial }
  }
}

fn steer(edit preferences: Preferences, openings: Openings, waiting: [Size]) {
  // Being needed for a job outweighs any difference in skills.
  weight = 1 + (openings.request.crews.map(crew => crew.skills.size).max() else 0)
  for job in waiting {
    for crew, open in openings.starts[job] {
      if not open.is_empty() { preferences.crew_costs[crew] += weight }
    }
  }
}

// Returns the jobs of this priority that were left out, but would have fitted on their own.
fn crowded_out(openings: Openings, bookings: [Booking?], priority: Priority) -> List<Size> {
  missing(openings.request, bookings, priority)
    .filter(job => openings.starts[job].any(open => not open.is_empty()))
}

fn missing(request: Request, bookings: [Booking?], priority: Priority) -> List<Size> {
  require bookings.size == request.jobs.size
  claim result.size == left_out(request, bookings, priority)

  var missed = List<Size>()
  for job, booking in bookings {
    invariant missed.size == left_out(request, bookings[..job], priority)

    if booking is none and request.jobs[job].priority == priority { missed.push(job) }
  }

  missed
}

fn beats(request: Request, a: [Booking?], b: [Booking?], priority: Priority) -> Bool {
  require a.size == request.jobs.size, b.size == request.jobs.size
  claim result == improves(request, a, b, priority)

  for index, job in request.jobs {
    if job.priority < priority and a[index]?.start != b[index]?.start { return false }
    promise = request.promised[index] else continue
    if job.priority <= priority and b[index] == promise and a[index] != promise { return false }
  }

  missing(request, a, priority).size < missing(request, b, priority).size
}
