import ./crews { Crew }
import ./forecast { Speed }
import ./jobs { Stage }
import ./planner { plan }
import ./samples { calm_request, hourly, promise, sample_crew, sample_job, sample_site }

fn report_of(request: Request) -> Report { Report(request, plan(request)) }

// Returns the code and the explanation for a job that's left out.
fn refusal(winds: [Speed?], crews: [Crew], job: Job) -> Text {
  row = report_of(Request.new(hourly(winds), sample_site(), crews, [job])).left_out[0]
  "{row.reason}: {row.explanation}"
}

test "visits are listed by crew and time, and show a date only when it changes" {
  jobs = [sample_job("c", "T3", priority: 3), sample_job("b", "T2", priority: 2), sample_job("a")]
  expect report_of(calm_request(25, [sample_crew("Bo"), sample_crew("Ada")], jobs)).as_text() == """
    Booked 3 of 3 jobs. Times are in UTC.

    Crew  Job  Turbine  Climb             Work   Descend  Down   Window closes
    Ada   b    T2       1970-01-01 00:10  00:40  01:40    02:10  1970-01-02 01:00
    Bo    a    T1       1970-01-01 00:10  00:40  01:40    02:10  1970-01-02 01:00
    Bo    c    T3       1970-01-01 02:20  02:50  03:50    04:20  1970-01-02 01:00

    """
}

test "jobs that were left out are listed by priority, with the jobs in their way" {
  jobs = [sample_job("c", priority: 3), sample_job("b", priority: 2), sample_job("a")]
  rows = report_of(calm_request(3, [sample_crew("Ada")], jobs)).left_out
  expect rows.map(row => (row.job, row.reason)) == [("b", "crowded_out"), ("c", "crowded_out")]
  expect rows[0].explanation
    == "Every opening clashes with work that is at least as urgent. "
      + "The first, with Ada at 1970-01-01 00:10, clashes with: a."
}

test "a lack of crews, skills or shifts is put in words" {
  (calm, job) = (List<Speed?>.filled(4, 5.0), sample_job("oil"))
  expect refusal(calm, [], job) == "no_qualified_crew: There are no crews."
  expect refusal(calm, [sample_crew("Ada")], Job { ..job, skills: ["rope", "resin"] })
    == "no_qualified_crew: No one crew has every skill that it needs: rope, resin."
  expect refusal(calm, [sample_crew("Ada", shift_end: 60)], job)
    == "no_crew_on_shift: The weather first allows it at 1970-01-01 00:00, "
      + "but no qualified crew has a shift that covers a window and the trips out and back."
}

test "a lack of calm weather is put in words" {
  (crews, job) = ([sample_crew("Ada")], sample_job("oil", work: 70))
  expect refusal([5.0, 5.0], crews, job)
    == "no_window_for_work: The work needs 70 min of wind under 10, and the forecast has no window that long."
  expect refusal([5.0, 5.0], crews, sample_job("oil"))
    == "no_window_for_climb: The work would fit, "
      + "but never right after the 30 min of wind under 10 that the climb needs."
  expect refusal([5.0, 5.0, 5.0, 12.5], crews, job)
    == "no_time_to_descend: A crew that climbed at 1970-01-01 00:00 would finish at 01:40, "
      + "with 20 of the 30 min that it needs to get down, because of wind of 12.5 at 03:00. "
      + "No other start is safe either."
  expect refusal([5.0, 5.0, 5.0, none], crews, job).contains("because of a gap in the forecast.")
  expect refusal([5.0, 5.0, 5.0], crews, job).contains("because the forecast ends.")
}

// No two of its numbers are the same, so an explanation can't quote the wrong one unnoticed.
fn uneven_job() -> Job {
  Job {
    ..sample_job("blade"),
    climb: Stage { minutes: 25, wind_limit: 11.0 },
    work: Stage { minutes: 80, wind_limit: 9.0 },
    descent: Stage { minutes: 20, wind_limit: 12.0 },
  }
}

test "an explanation quotes the stage that it blames" {
  crews = [sample_crew("Ada")]
  expect refusal([10.0, 10.0, 10.0], crews, uneven_job()).contains("80 min of wind under 9,")
  slow_climb = Job { ..uneven_job(), climb: Stage { minutes: 45, wind_limit: 11.0 } }
  expect refusal([5.0, 5.0, 5.0], crews, slow_climb).contains("the 45 min of wind under 11 that")
}

test "an explanation dates the times that fall on another day" {
  (crews, storm) = ([sample_crew("Ada")], List<Speed?>.filled(23, 20.0))
  expect refusal(storm + [5.0, 5.0, 5.0, 20.0], crews, uneven_job())
    == "no_time_to_descend: A crew that climbed at 1970-01-01 23:00 would finish at 1970-01-02 00:45, "
      + "with 15 of the 20 min that it needs to get down, "
      + "because of wind of 20 at 1970-01-02 02:00. No other start is safe either."
  expect refusal(storm + [20.0, 20.0, 5.0, 5.0, 5.0, 5.0], crews, uneven_job())
    .contains("first allows it at 1970-01-02 01:00,")
}

test "a name can't add a line to the report" {
  jobs = [sample_job("booked\nname"), sample_job("refused\nname")]
  expect report_of(calm_request(3, [sample_crew("Ada")], jobs)).as_text().lines().size == 7
}

// Without a `now`, each of these jobs would be booked.
test "with a now, an explanation says that it's about climbs from then on" {
  storm: List<Speed?> = [5.0, 5.0, 5.0, 5.0, 20.0, 5.0, 5.0]
  for (winds, now, expected) in [
    (
      storm[..4],
      91,
      "The work needs 60 min of wind under 10, "
        + "and the forecast has no window that long for a climb from 1970-01-01 01:31 on.",
    ),
    (
      storm[..],
      91,
      "The work would fit for a climb from 1970-01-01 01:31 on, "
        + "but never right after the 30 min of wind under 10 that the climb needs.",
    ),
    (
      storm[..4],
      80,
      "A crew that climbed at 1970-01-01 01:20 would finish at 02:50, "
        + "with 10 of the 30 min that it needs to get down, because the forecast ends. "
        + "No other start from 1970-01-01 01:20 on is safe either.",
    ),
    (
      storm[..4],
      55,
      "For a climb from 1970-01-01 00:55 on, the weather first allows it at 1970-01-01 00:55, "
        + "but no qualified crew that sets out no sooner than 1970-01-01 00:55 "
        + "has a shift that covers a window and the trips out and back.",
    ),
  ] {
    request = Request.new(hourly(winds), sample_site(), [sample_crew("Ada")], [sample_job("oil")])
    expect report_of(request.as_of(now, [])).left_out[0].explanation == expected
  }
}

test "a less urgent job that has begun isn't called as urgent" {
  jobs = [sample_job("paint", priority: 4), sample_job("brake")]
  request = calm_request(3, [sample_crew("Ada")], jobs).as_of(20, [promise("paint", "Ada", 10)])
  expect report_of(request).left_out[0].explanation
    == "Every opening from 1970-01-01 00:20 on clashes with work that has begun or is at least as urgent. "
      + "The first, with Ada at 1970-01-01 00:20, clashes with: paint."
}

test "a replan opens with the crews in danger and those recalled, and ends with what changed" {
  gentle = Stage { minutes: 30, wind_limit: 4.0 }
  jobs = [
    sample_job("done", "T3"),
    sample_job("long", "T2", work: 300),
    Job { ..sample_job("stuck"), descent: gentle },
    sample_job("short", "T3", work: 10),
    sample_job("stormy", "T3"),
    Job { ..sample_job("blade", "T3"), skills: ["rope"] },
    sample_job("held", "T2"),
  ]
  promises = [
    promise("done", "Cy", -60),
    promise("long", "Bo", 10),
    promise("stuck", "Ada", 20),
    promise("short", "Cy", 60),
    promise("stormy", "Cy", 150),
    promise("blade", "Bo", 600),
    promise("held", "Ada", 400),
  ]
  forecast = hourly(List<Speed?>.filled_by(13, hour => if hour == 4 { 20.0 } else { 5.0 }))
  crews = ["Ada", "Bo", "Cy"].map(name => sample_crew(name))
  expect report_of(Request.new(forecast, sample_site(), crews, jobs).as_of(70, promises)).as_text()
    == """
      IN DANGER:
      - Ada at T1 (stuck, climbed 1970-01-01 00:20): The forecast shows no safe way down.

      Recalled:
      - Bo at T2 (long, climbed 1970-01-01 00:10): Start down at 1970-01-01 02:30 UTC, the last safe time.

      Booked 2 of 3 jobs not begun before 1970-01-01 01:10. Times are in UTC.

      Crew  Job     Turbine  Climb             Work   Descend  Down   Window closes
      Bo    held    T2       1970-01-01 06:10  06:40  07:40    08:10  12:00
      Cy    stormy  T3       1970-01-01 05:00  05:30  06:30    07:00  12:00

      Begun:
      - Cy at T3 (done, climbed 1969-12-31 23:00): Past, and taken to be down.
      - Cy at T3 (short, climbed 1970-01-01 01:00): Under way, and the rest of it is safe.

      Broken promises:
      - stormy (Cy at 1970-01-01 02:30): The weather no longer allows it. Moved to Cy at 1970-01-01 05:00.
      - blade (Bo at 1970-01-01 10:00): The crew lacks a skill, or a shift that holds it and both trips. Now left out.
      - held (Ada at 1970-01-01 06:40): It clashes with: stuck. Moved to Bo at 1970-01-01 06:10.

      Left out:
      - blade (priority 1): No one crew has every skill that it needs: rope.

      """
}

test "a name can't add a line to a replan" {
  jobs = [sample_job("begun\nname"), sample_job("broken\nname")]
  promises =
    jobs.map(job => promise(job.name, "A\nda", if job.name == jobs[0].name { 0 } else { 20 }))
  request = calm_request(6, [sample_crew("A\nda")], jobs).as_of(10, promises)
  expect report_of(request).as_text().lines().size == 10
}

test "a visit may be due down after the calendar ends" {
  last = 4_223_371_679
  request = calm_request(3, [sample_crew("Ada")], [sample_job("oil"), sample_job("paint")])
  report =
    report_of(request.as_of(last, [promise("oil", "Ada", last - 1), promise("paint", "Ada", last)]))
  expect report.as_text().starts_with("IN DANGER:")
    and report.as_json().contains(`"why": "weather"`)
}
