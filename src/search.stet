// Tries several ways to settle ties, and keeps the schedule that leaves out the least. Every
// schedule comes from `book_all`, so nothing here can break a rule.
import ./booking { Openings, Preferences }
import ./request { Request }
import ./rules { Booking, is_served_fairly, is_sound }

// Each round costs as much as the first, and later ones seldom gain a job.
const rounds = 12

pub fn best_bookings(openings: Openings) -> List<Booking?> {
  claim is_sound(openings.request, result)
  claim every job in 0..result.size { is_served_fairly(openings.request, result, job) }

  request = openings.request

  // Jobs go in the order that they were listed, and crews with more skills are kept free.
  var preferences = Preferences {
    job_boosts: List.filled(request.jobs.size, 0),
    crew_costs: request.crews.map(crew => crew.skills.size),
  }

  var best = openings.book_all(preferences)
  var waiting = crowded_out(openings, best)
  for round in 1..rounds {
    if waiting.is_empty() { break }
    if round < rounds - 1 {
      favor(edit preferences, openings, waiting)
    } else {
      // There seems to be more work than time, and then it's short jobs that get the most done.
      preferences.job_boosts = request.jobs.map(job => -job.minutes())
    }

    attempt = openings.book_all(preferences)
    waiting = crowded_out(openings, attempt)
    if shortfall(request, attempt) < shortfall(request, best) { best = attempt }
  }

  best
}

// Returns the jobs that were left out, but would have fitted on their own.
fn crowded_out(openings: Openings, bookings: [Booking?]) -> List<Size> {
  List<Size>
    .filled_by(bookings.size, job => job)
    .filter(job => bookings[job] is none and openings.starts[job].any(open => not open.is_empty()))
}

// Gives these jobs an earlier turn, and steers other work away from the crews that could do them.
fn favor(edit preferences: Preferences, openings: Openings, waiting: [Size]) {
  for job in waiting {
    preferences.job_boosts[job] += 1
    for crew, open in openings.starts[job] {
      if not open.is_empty() { preferences.crew_costs[crew] += 1 }
    }
  }
}

// Returns a key that's lower for a better schedule: the negated priorities of the jobs left out,
// the most urgent first. So one job outweighs any number of less urgent ones.
fn shortfall(request: Request, bookings: [Booking?]) -> List<Int> {
  var left_out = List<Int>()
  for job, booking in bookings {
    if booking is none { left_out.push(-request.jobs[job].priority) }
  }

  left_out.sorted().reversed()
}
