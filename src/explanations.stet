// Puts the reason that a job was left out into words.
import ./forecast { Hazard }
import ./jobs { Job }
import ./reasons { NearMiss, Reason }
import ./request { Booking, Request }
import ./stamps { Stamp, date_and_time, stamp, time_after }

pub fn explanation(request: Request, job: Job, reason: Reason) -> Text {
  // What's said here needn't be true of earlier climbs.
  from_now = if request.now is some(now) { " from {date_and_time(stamp(now))} on" } else { "" }
  for_climbs = if request.now is none { "" } else { " for a climb{from_now}" }
  match reason {
    :no_qualified_crew if request.crews.is_empty() => "There are no crews."
    :no_qualified_crew => "No one crew has every skill that it needs: {job.skills.join(", ")}."
    :no_window_for_work =>
      "The work needs {job.work.minutes} min of wind under {job.work.wind_limit}, "
        + "and the forecast has no window that long{for_climbs}."
    :no_window_for_climb =>
      "The work would fit{for_climbs}, but never right after the {job.climb.minutes} min of wind "
        + "under {job.climb.wind_limit} that the climb needs."
    :no_time_to_descend(miss) =>
      "{describe_near_miss(job, miss)} No other start{from_now} is safe either."
    :no_crew_on_shift(start) if request.now is some(now) =>
      "For a climb{from_now}, the weather first allows it at {date_and_time(stamp(start))}, but "
        + "no qualified crew that sets out no sooner than {date_and_time(stamp(now))} "
        + "has a shift that covers a window and the trips out and back."
    :no_crew_on_shift(start) =>
      "The weather first allows it at {date_and_time(stamp(start))}, but no qualified crew "
        + "has a shift that covers a window and the trips out and back."
    :crowded_out(opening, rivals) => describe_crowding(request, from_now, opening, rivals)
  }
}

fn describe_near_miss(job: Job, miss: NearMiss) -> Text {
  start = stamp(miss.start)
  finished = miss.start + job.climb.minutes + job.work.minutes
  "A crew that climbed at {date_and_time(start)} would finish at {time_after(start, stamp(finished))}, "
    + "with {miss.closes - finished} of the {job.descent.minutes} min that it needs to get down, "
    + "because {describe_hazard(miss.hazard, start)}."
}

fn describe_hazard(hazard: Hazard, start: Stamp) -> Text {
  match hazard {
    :wind(speed, at) => "of wind of {speed} at {time_after(start, stamp(at))}"
    :gap => "of a gap in the forecast"
    :outside_forecast => "the forecast ends"
  }
}

fn describe_crowding(request: Request, from_now: Str, opening: Booking, rivals: [Size]) -> Text {
  names = rivals.map(rival => request.jobs[rival].name).join(", ")
  or_begun = if request.now is none { "" } else { "has begun or " }
  "Every opening{from_now} clashes with work that {or_begun}is at least as urgent. The first, with "
    + "{request.crews[opening.crew].name} at {date_and_time(stamp(opening.start))}, clashes with: {names}."
}
