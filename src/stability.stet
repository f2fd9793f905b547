// Proves that a plan which is fed back, with nothing else changed, keeps every visit. None of this
// runs.
import ./planner { bookings_of, plan }
import ./request { Booking, Request }
import ./rules { can_be_kept, honors_promise, is_served_fairly, is_sound }

pub proof fn fed_back_plan_is_kept(first: Request, later: Request) {
  claim if plan(first) returns planned and plan(later) returns replanned {
    if is_fed_back(first, bookings_of(planned), later) {
      every job in 0..later.jobs.size {
        bookings_of(replanned)[job] == later.promised[job] and is_left_to_finish(later, job)
      }
    }
  }

  if plan(first) returns planned and plan(later) returns replanned {
    (before, after) = (bookings_of(planned), bookings_of(replanned))
    if is_fed_back(first, before, later) {
      begun_visits_finish(first, before, later)
      prove every job in 0..later.jobs.size { after[job] == later.promised[job] } by {
        is_kept_through(first, before, later, after, later.jobs[job].priority)
      }
    }
  }
}

// `first` has no now. `later` is the same but for having one, and the plan's visits as promises.
pub spec fn is_fed_back(first: Request, planned: [Booking?], later: Request) -> Bool {
  first.now is none
    and later.now is not none
    and identical(later.forecast, first.forecast)
    and identical(later.site, first.site)
    and identical(later.crews, first.crews)
    and identical(later.jobs, first.jobs)
    and planned.size == later.jobs.size
    and every job in 0..planned.size { is_pasted(planned[job], later, job) }
}

// The job's promise has the booking's crew and time, and says nothing else.
spec fn is_pasted(planned: Booking?, later: Request, job: Int) -> Bool {
  later.promise_for(job) == planned
    and if later.begun.get(job) is some(some(visit)) {
      visit.landed_at is none and not visit.was_in_danger
    } else {
      true
    }
}

pub spec fn is_left_to_finish(request: Request, job: Int) -> Bool {
  if request.begun.get(job) is some(some(visit)) {
    visit.status is :past | :under_way
  } else {
    true
  }
}

proof fn begun_visits_finish(first: Request, before: [Booking?], later: Request) {
  require is_fed_back(first, before, later), is_sound(first, before)
  claim every job in 0..later.jobs.size { is_left_to_finish(later, job) }
}

// By induction on the priority. No promise has a reason to be broken, and so every opening of a job
// that was left out still clashes with the visit that it did before.
proof fn is_kept_through(
  first: Request,
  before: [Booking?],
  later: Request,
  after: [Booking?],
  priority: Int,
) {
  require priority >= 0, is_fed_back(first, before, later)
  require is_sound(first, before), is_sound(later, after)
  require every job in 0..before.size {
    is_served_fairly(first, before, job)
      and honors_promise(later, after, job)
      and is_left_to_finish(later, job)
  }

  claim every job in 0..after.size {
    if later.jobs[job].priority <= priority { after[job] == later.promised[job] }
  }

  decreases priority

  if priority == 0 { return }
  is_kept_through(first, before, later, after, priority - 1)

  prove every job in 0..after.size {
    if later.jobs[job].priority == priority { can_be_kept(later, after, job) }
  }
}
