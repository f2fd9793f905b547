// Decides which promises are kept, and why the others are broken.
import ./clashes { obstacles }
import ./request { Booking, Request }
import ./rules {
  breaks_promise, can_be_kept, honors_promise, is_fair_through, is_kept, is_sound, is_workable,
  outranks_promise,
}

// A broken promise gets the first of these that applies. `clash` has every job that breaks it.
pub type Breach = weather | crew | clash(List<Size>)

// A promise that a plan breaks. `job` is a position in the request's jobs.
pub data Change { job: Size, promised: Booking, why: Breach }

// What each breach says about a promise. That includes that no breach above it applies.
pub spec fn is_true_breach(
  breach: Breach,
  request: Request,
  bookings: [Booking?],
  job: Int,
) -> Bool {
  if not (0 <= job < request.jobs.size) { return false }
  promise = request.promised[job] else return false
  if not request.jobs[job].is_safe_at(request.forecast, promise.start) { return breach is :weather }
  if not is_workable(request, job, promise) { return breach is :crew }
  breach is :clash(rivals) and rivals.size > 0 and every rival: Size {
    rivals.has(rival) == breaks_promise(request, bookings, job, rival)
  }
}

// Returns none if the job has no promise, or nothing in these bookings is a reason to break it.
fn breach_of(request: Request, bookings: [Booking?], index: Size) -> Breach? {
  require index < bookings.size, bookings.size == request.jobs.size
  claim if result is some(breach) { is_true_breach(breach, request, bookings, index) }
  claim (result is none) == can_be_kept(request, bookings, index)

  promise = try request.promised[index]
  (job, crew) = (request.jobs[index], request.crews[promise.crew])
  if job.safe_starts(request.forecast).span_at(promise.start) is none { return :weather }
  if crew.possible_starts(request.site, job).span_at(promise.start) is none { return :crew }
  rivals = obstacles(request, bookings, index, promise)
    .filter(rival => outranks(request, bookings, index, rival))
  if rivals.is_empty() { none } else { :clash(rivals) }
}

fn outranks(request: Request, bookings: [Booking?], job: Size, rival: Size) -> Bool {
  require job < bookings.size, rival < bookings.size, bookings.size == request.jobs.size
  claim result == outranks_promise(request, bookings, job, rival)

  (mine, theirs) = (request.jobs[job].priority, request.jobs[rival].priority)
  if request.begun[rival] is not none or theirs < mine { return true }
  theirs == mine
    and request.promised[job] is some(promise)
    and request.promised[rival] is some(other)
    and bookings[rival] == other
    and (other.start, rival) < (promise.start, job)
}

// Adds the promises of one priority that can be kept, to the bookings of the more urgent jobs.
pub fn keep_promises(request: Request, earlier: [Booking?], priority: Int) -> List<Booking?> {
  proved require is_fair_through(request, earlier, priority - 1),
    every job in 0..earlier.size {
      if request.jobs[job].priority >= priority { earlier[job] is none }
    }

  claim is_fair_through(request, result, priority - 1)
  claim every job in 0..result.size {
    if request.jobs[job].priority < priority { result[job] == earlier[job] }
  }

  claim every job in 0..result.size {
    if request.jobs[job].priority == priority { honors_promise(request, result, job) }
  }

  var bookings = copy earlier
  order = promise_order(request, priority)
  for turn, job in order {
    invariant is_fair_through(request, bookings, priority - 1)
    invariant every other in 0..bookings.size {
      if order[..turn].has(other) {
        honors_promise(request, bookings, other)
          and (bookings[other] is none or is_kept(request, bookings, other))
      } else {
        bookings[other] == earlier[other]
      }
    }

    if breach_of(request, bookings, job) is none { bookings[job] = request.promised[job] }
  }

  bookings
}

// Returns the jobs of one priority that have a promise, the earliest first.
fn promise_order(request: Request, priority: Int) -> List<Size> {
  claim every job in result { job < request.jobs.size }
  claim every job in 0..request.jobs.size {
    result.has(job)
      == (request.jobs[job].priority == priority and request.promised[job] is not none)
  }

  claim every later in 0..result.size {
    every earlier in 0..later {
      (a, b) = (result[earlier], result[later])
      request.promised[a] is some(first)
        and request.promised[b] is some(second)
        and (first.start, a) < (second.start, b)
    }
  }

  List<Size>
    .filled_by(request.jobs.size, job => job)
    .filter(job => request.promised[job] is not none and request.jobs[job].priority == priority)
    .sorted_by(job => request.promised[job]?.start else panic("only promised jobs are left"))
}

// Every change is true, and no promise that there's a reason to break is missing.
pub spec fn lists_breaches(changes: [Change], request: Request, bookings: [Booking?]) -> Bool {
  (every change in changes {
    is_true_breach(change.why, request, bookings, change.job)
      and request.promised[change.job] == change.promised
  })
    and every job in 0..request.jobs.size {
      can_be_kept(request, bookings, job) or any change in changes { change.job == job }
    }
}

pub fn broken_promises(request: Request, bookings: [Booking?]) -> List<Change> {
  require bookings.size == request.jobs.size
  claim lists_breaches(result, request, bookings)

  var changes = List<Change>()
  for job, row in request.promised {
    if row is some(promised) and breach_of(request, bookings, job) is some(why) {
      changes.push(Change { job, promised, why })
    }
  }

  changes
}

// The changes are true, and they're just the promises that aren't kept exactly.
pub spec fn accounts_for_promises(
  request: Request,
  bookings: [Booking?],
  changes: [Change],
) -> Bool {
  lists_breaches(changes, request, bookings) and every job in 0..request.jobs.size {
    if request.promised[job] is not none {
      is_kept(request, bookings, job) != any change in changes { change.job == job }
    }
  }
}

pub proof fn honored_or_listed(request: Request, bookings: [Booking?], changes: [Change]) {
  require is_sound(request, bookings), lists_breaches(changes, request, bookings)
  require every job in 0..bookings.size { honors_promise(request, bookings, job) }
  claim accounts_for_promises(request, bookings, changes)

  prove every job in 0..bookings.size {
    if is_kept(request, bookings, job) { can_be_kept(request, bookings, job) }
  }

  prove every change in changes { not can_be_kept(request, bookings, change.job) }
}
