import ./crews { Crew }
import ./forecast { Speed }
import ./jobs { Stage }
import ./planner { plan }
import ./report { Report }
import ./samples { calm_request, hourly, promise, sample_crew, sample_job, sample_site }

fn report_of(request: Request) -> Report { Report(request, plan(request)) }

// Returns the code and the explanation for a job that's left out.
fn refusal(winds: [Speed?], crews: [Crew], job: Job) -> Text {
  row = report_of(Request.new(hourly(winds), sample_site(), crews, [job])).left_out[0]
  "{row.reason}: {row.explanation}"
}

test "a lack of crews, skills or shifts is put in words" {
  (calm, job) = (List<Speed?>.filled(4, 5.0), sample_job("oil"))
  expect refusal(calm, [], job) == "no_qualified_crew: There are no crews."
  expect refusal(calm, [sample_crew("Ada")], Job { ..job, skills: ["rope", "resin"] })
    == "no_qualified_crew: No one crew has every skill that it needs: rope, resin."
  expect refusal(calm, [sample_crew("Ada", shift_end: 60)], job)
    == "no_crew_on_shift: The weather first allows it at 1970-01-01 00:00, "
      + "but no qualified crew has a shift that covers a window and the trips out and back."
}

test "a lack of calm weather is put in words" {
  (crews, job) = ([sample_crew("Ada")], sample_job("oil", work: 70))
  expect refusal([5.0, 5.0], crews, job)
    == "no_window_for_work: The work needs 70 min of wind under 10, and the forecast has no window that long."
  expect refusal([5.0, 5.0], crews, sample_job("oil"))
    == "no_window_for_climb: The work would fit, "
      + "but never right after the 30 min of wind under 10 that the climb needs."
  expect refusal([5.0, 5.0, 5.0, 12.5], crews, job)
    == "no_time_to_descend: A crew that climbed at 1970-01-01 00:00 would finish at 01:40, "
      + "with 20 of the 30 min that it needs to get down, because of wind of 12.5 at 03:00. "
      + "No other start is safe either."
  expect refusal([5.0, 5.0, 5.0, none], crews, job).contains("because of a gap in the forecast.")
  expect refusal([5.0, 5.0, 5.0], crews, job).contains("because the forecast ends.")
}

// No two of its numbers are the same, so an explanation can't quote the wrong one unnoticed.
fn uneven_job() -> Job {
  Job {
    ..sample_job("blade"),
    climb: Stage { minutes: 25, wind_limit: 11.0 },
    work: Stage { minutes: 80, wind_limit: 9.0 },
    descent: Stage { minutes: 20, wind_limit: 12.0 },
  }
}

test "an explanation quotes the stage that it blames" {
  crews = [sample_crew("Ada")]
  expect refusal([10.0, 10.0, 10.0], crews, uneven_job()).contains("80 min of wind under 9,")
  slow_climb = Job { ..uneven_job(), climb: Stage { minutes: 45, wind_limit: 11.0 } }
  expect refusal([5.0, 5.0, 5.0], crews, slow_climb).contains("the 45 min of wind under 11 that")
}

test "an explanation dates the times that fall on another day" {
  (crews, storm) = ([sample_crew("Ada")], List<Speed?>.filled(23, 20.0))
  expect refusal(storm + [5.0, 5.0, 5.0, 20.0], crews, uneven_job())
    == "no_time_to_descend: A crew that climbed at 1970-01-01 23:00 would finish at 1970-01-02 00:45, "
      + "with 15 of the 20 min that it needs to get down, "
      + "because of wind of 20 at 1970-01-02 02:00. No other start is safe either."
  expect refusal(storm + [20.0, 20.0, 5.0, 5.0, 5.0, 5.0], crews, uneven_job())
    .contains("first allows it at 1970-01-02 01:00,")
}

// Without a `now`, each of these jobs would be booked.
test "with a now, an explanation says that it's about climbs from then on" {
  storm: List<Speed?> = [5.0, 5.0, 5.0, 5.0, 20.0, 5.0, 5.0]
  for (winds, now, expected) in [
    (
      storm[..4],
      91,
      "The work needs 60 min of wind under 10, "
        + "and the forecast has no window that long for a climb from 1970-01-01 01:31 on.",
    ),
    (
      storm[..],
      91,
      "The work would fit for a climb from 1970-01-01 01:31 on, "
        + "but never right after the 30 min of wind under 10 that the climb needs.",
    ),
    (
      storm[..4],
      80,
      "A crew that climbed at 1970-01-01 01:20 would finish at 02:50, "
        + "with 10 of the 30 min that it needs to get down, because the forecast ends. "
        + "No other start from 1970-01-01 01:20 on is safe either.",
    ),
    (
      storm[..4],
      55,
      "For a climb from 1970-01-01 00:55 on, the weather first allows it at 1970-01-01 00:55, "
        + "but no qualified crew that sets out no sooner than 1970-01-01 00:55 "
        + "has a shift that covers a window and the trips out and back.",
    ),
  ] {
    request = Request.new(hourly(winds), sample_site(), [sample_crew("Ada")], [sample_job("oil")])
    expect report_of(request.as_of(now, [])).left_out[0].explanation == expected
  }
}

test "a less urgent job that has begun isn't called as urgent" {
  jobs = [sample_job("paint", priority: 4), sample_job("brake")]
  request = calm_request(3, [sample_crew("Ada")], jobs).as_of(20, [promise("paint", "Ada", 10)])
  expect report_of(request).left_out[0].explanation
    == "Every opening from 1970-01-01 00:20 on clashes with work that has begun or is at least as urgent. "
      + "The first, with Ada at 1970-01-01 00:20, clashes with: paint."
}
