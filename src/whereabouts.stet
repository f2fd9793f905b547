// Where and when a crew sets out for its remaining jobs. That's a guess from the request's rows.
import ./clashes { is_crew_held }
import ./crews { Departure }
import ./request { Request }
import ./rules {
  climb_and_down_in, climb_on_shift, is_next_promise, sets_out, sets_out_in, was_last_at,
}
import ./timeline { Span }

// Returns a departure for each of the crew's shifts.
pub fn departures(request: Request, now: Int, crew: Size) -> List<Departure> {
  require crew < request.crews.size
  claim are_departures(request, now, crew, result)

  // A crew is never in two places because it has two shifts at once.
  claim every a, first in request.crews[crew].shifts {
    every b, second in request.crews[crew].shifts {
      if first.start < second.end and second.start < first.end { result[a] == result[b] }
    }
  }

  next = next_promise(request, crew)
  request.crews[crew].duties().map(duty => departure(request, now, crew, duty, next))
}

pub spec fn are_departures(request: Request, now: Int, crew: Int, by_shift: [Departure]) -> Bool {
  shifts = request.crews.get(crew)?.shifts else return false
  by_shift.size == shifts.size and every i in 0..shifts.size {
    every from: Departure {
      sets_out(request, now, crew, shifts[i], from) == (from == by_shift[i])
    }
  }
}

fn departure(request: Request, now: Int, crew: Size, duty: Span, next: Size?) -> Departure {
  require crew < request.crews.size
  proved require every job: Int { is_next_promise(request, crew, job) == (next == job) }
  claim every from: Departure {
    sets_out_in(request, now, crew, duty, from) == (from == result)
  }

  place = last_place(request, crew, duty)
  if next is some(job)
      and request.promised[job] is some(promise)
      and duty.start <= promise.start < duty.end
      and promise.start < now + request.site.travel(place, request.jobs[job].turbine)
      and not is_crew_held(request, job, promise) {
    return Departure { place: request.jobs[job].turbine, at: promise.start }
  }

  Departure { place, at: now }
}

// Returns the only job that the crew could be on its way to.
fn next_promise(request: Request, crew: Size) -> Size? {
  require crew < request.crews.size
  claim every job: Int { is_next_promise(request, crew, job) == (result == job) }

  var next: Size? = none, earliest = 0
  for job, row in request.promised {
    invariant if next is some(held) {
      held < job and climb_on_shift(request, crew, held) == earliest
    }

    invariant every done in 0..job {
      if climb_on_shift(request, crew, done) is some(start) {
        next is some(held) and (earliest, held) <= (start, done)
      }
    }

    promise = row else continue
    if promise.crew != crew or (next is not none and earliest <= promise.start) { continue }
    if request.crews[crew].shifts.any(shift => shift.start <= promise.start < shift.end) {
      next = job
      earliest = promise.start
    }
  }

  next
}

fn last_place(request: Request, crew: Size, duty: Span) -> Text {
  require crew < request.crews.size
  claim every place: Text { was_last_at(request, crew, duty, place) == (place == result) }

  var last: Size? = none, latest = (0, 0)
  for job, row in request.begun {
    invariant if last is some(held) {
      held < job and climb_and_down_in(request, crew, duty, held) == latest
    }

    invariant every done in 0..job {
      if climb_and_down_in(request, crew, duty, done) is some(times) {
        last is some(held) and (times, done) <= (latest, held)
      }
    }

    visit = row else continue
    if visit.crew != crew or not (duty.start <= visit.climb_at < duty.end) { continue }
    times = (Int(visit.climb_at), visit.down_at(request.jobs[job]))
    if last is none or latest <= times {
      last = job
      latest = times
    }
  }

  if last is some(job) { request.jobs[job].turbine } else { request.crews[crew].base }
}
