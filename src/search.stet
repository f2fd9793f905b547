// Tries several ways to settle ties, and keeps the schedule that leaves out the least. Every
// schedule comes from `book_all`, so nothing here can break a rule.
import ./booking { Openings, Preferences }
import ./request { Request }
import ./rules {
  Booking, fits_more, is_served_fairly, is_sound, is_usual, left_out, settles_ties_well,
}

// Each round costs as much as the first, and later ones seldom gain a job.
const rounds = 12

pub fn best_bookings(openings: Openings) -> List<Booking?> {
  claim is_sound(openings.request, result)
  claim every job in 0..result.size { is_served_fairly(openings.request, result, job) }
  claim settles_ties_well(openings.request, result)

  // It tries at most 11 other ways, and none of them fits more than the one that it keeps.
  claim Openings.book_all.calls.size <= 12
  claim every call in Openings.book_all.calls {
    if call.result is some(tried) { not fits_more(openings.request, tried, result) }
  }

  request = openings.request

  // Jobs go in the order that they were listed, and crews with more skills are kept free.
  var preferences = Preferences {
    job_boosts: List.filled(request.jobs.size, 0),
    crew_costs: request.crews.map(crew => Set.of(crew.skills).size),
  }

  var best = openings.book_all(preferences)

  // The first schedule is the usual one.
  spec usual = best
  prove is_usual(request, usual)

  var waiting = crowded_out(openings, best)
  for round in 1..rounds {
    // A schedule only gives way to one that fits more.
    invariant best == usual or fits_more(request, best, usual)

    if waiting.is_empty() { break }
    if round < rounds - 1 {
      favor(edit preferences, openings, waiting)
    } else {
      // There seems to be more work than time, and then it's short jobs that get the most done.
      preferences.job_boosts = request.jobs.map(job => -job.minutes())
    }

    attempt = openings.book_all(preferences)
    waiting = crowded_out(openings, attempt)
    if beats(request, attempt, best) {
      // So the attempt also beats all that the best one did.
      proof beats_the_beaten(request, attempt, best)
      best = attempt
    }
  }

  best
}

// Returns the jobs that were left out, but would have fitted on their own.
fn crowded_out(openings: Openings, bookings: [Booking?]) -> List<Size> {
  List<Size>
    .filled_by(bookings.size, job => job)
    .filter(job => bookings[job] is none and openings.starts[job].any(open => not open.is_empty()))
}

// Gives these jobs an earlier turn, and steers other work away from the crews that could do them.
fn favor(edit preferences: Preferences, openings: Openings, waiting: [Size]) {
  // Being needed for a job outweighs any difference in skills.
  weight = 1 + (openings.request.crews.map(crew => crew.skills.size).max() else 0)
  for job in waiting {
    preferences.job_boosts[job] += 1
    for crew, open in openings.starts[job] {
      if not open.is_empty() { preferences.crew_costs[crew] += weight }
    }
  }
}

fn beats(request: Request, a: [Booking?], b: [Booking?]) -> Bool {
  require a.size == request.jobs.size, b.size == request.jobs.size
  claim result == fits_more(request, a, b)

  (mine, theirs) = (shortfall(request, a), shortfall(request, b))
  proof {
    lower_key(mine, theirs)
    lower_key(theirs, mine)
  }

  prove mine < theirs or theirs < mine or mine == theirs
  mine < theirs
}

proof fn beats_the_beaten(request: Request, a: [Booking?], b: [Booking?]) {
  require fits_more(request, a, b)
  claim every c: List<Booking?> {
    (if fits_more(request, b, c) { fits_more(request, a, c) })
      and if fits_more(request, c, a) { fits_more(request, c, b) }
  }
}

// Returns a key that's lower for a better schedule: the negated priorities of the jobs left out,
// the most urgent first. So one job outweighs any number of less urgent ones.
fn shortfall(request: Request, bookings: [Booking?]) -> List<Int> {
  require bookings.size == request.jobs.size
  claim is_descending(result)
  claim every item in result { -Int.max_value() <= item < 0 }
  claim every priority: Int {
    result.count_of(-priority) == left_out(request, bookings, priority)
  }

  var missed = List<Int>()
  for job, booking in bookings {
    invariant every item in missed { -Int.max_value() <= item < 0 }
    invariant every priority: Int {
      missed.count_of(-priority) == left_out(request, bookings[..job], priority)
    }

    if booking is none { missed.push(-request.jobs[job].priority) }
  }

  missed.sorted().reversed()
}

spec fn is_descending(key: [Int]) -> Bool {
  every later in 0..key.size {
    every earlier in 0..later { key[earlier] >= key[later] }
  }
}

// The lower of two keys has fewer of some item, and as many of each greater one.
proof fn lower_key(a: [Int], b: [Int]) {
  require is_descending(a), is_descending(b)
  claim if a < b {
    any item in b {
      a.count_of(item) < b.count_of(item) and every greater: Int {
        if greater > item { a.count_of(greater) == b.count_of(greater) }
      }
    }
  }

  if a.size > 0 and b.size > 0 and a[0] == b[0] { lower_key(a[1..], b[1..]) }
}
