// Where and when a crew sets out for its remaining jobs. That's a guess from the request's rows.
import ./crews { Departure, Shift }
import ./request { Request }
import ./timeline { Span }

// The crew sets out like this for the remaining jobs of this shift.
pub spec fn sets_out(request: Request, now: Int, crew: Int, shift: Shift, from: Departure) -> Bool {
  0 <= crew < request.crews.size and any duty: Span {
    request.crews[crew].is_duty(shift, duty)
      and from.at == now
      and was_last_at(request, crew, duty, from.place)
  }
}

// The place is the turbine of the crew's last begun visit in this duty, or else its base.
spec fn was_last_at(request: Request, crew: Int, duty: Span, place: Text) -> Bool {
  if (every job in 0..request.jobs.size { rank_in(request, crew, duty, job) is none }) {
    return request.crews.get(crew)?.base == place
  }

  any last in 0..request.jobs.size {
    place == request.jobs[last].turbine
      and rank_in(request, crew, duty, last) is some(latest)
      and every job in 0..request.jobs.size {
        if rank_in(request, crew, duty, job) is some(rank) { (rank, job) <= (latest, last) }
      }
  }
}

// When the crew climbed for the job and when it's down, if it has begun the job in this shift's
// duty.
spec fn rank_in(request: Request, crew: Int, duty: Span, job: Int) -> (Int, Int)? {
  if not (0 <= job < request.jobs.size) { return none }
  visit = try request.begun[job]
  if visit.crew != crew or not (duty.start <= visit.climb_at < duty.end) { return none }
  (visit.climb_at, visit.landed_at else (visit.climb_at + request.jobs[job].minutes()))
}

// Returns a departure for each of the crew's shifts.
pub fn departures(request: Request, now: Int, crew: Size) -> List<Departure> {
  require crew < request.crews.size
  claim are_departures(request, now, crew, result)

  // A crew is never in two places because it has two shifts at once.
  claim every a, first in request.crews[crew].shifts {
    every b, second in request.crews[crew].shifts {
      if first.start < second.end and second.start < first.end { result[a] == result[b] }
    }
  }

  request.crews[crew].duties()
    .map(duty => Departure { place: last_place(request, crew, duty), at: now })
}

pub spec fn are_departures(request: Request, now: Int, crew: Int, by_shift: [Departure]) -> Bool {
  shifts = request.crews.get(crew)?.shifts else return false
  by_shift.size == shifts.size and every i in 0..shifts.size {
    every from: Departure {
      sets_out(request, now, crew, shifts[i], from) == (from == by_shift[i])
    }
  }
}

fn last_place(request: Request, crew: Size, duty: Span) -> Text {
  require crew < request.crews.size
  claim every place: Text { was_last_at(request, crew, duty, place) == (place == result) }

  var last: Size? = none, latest = (0, 0)
  for job, row in request.begun {
    invariant if last is some(held) { held < job and rank_in(request, crew, duty, held) == latest }
    invariant every done in 0..job {
      if rank_in(request, crew, duty, done) is some(rank) {
        last is some(held) and (rank, done) <= (latest, held)
      }
    }

    visit = row else continue
    if visit.crew != crew or not (duty.start <= visit.climb_at < duty.end) { continue }
    rank = (Int(visit.climb_at), visit.down_at(request.jobs[job]))
    if last is none or latest <= rank {
      last = job
      latest = rank
    }
  }

  if last is some(job) { request.jobs[job].turbine } else { request.crews[crew].base }
}
