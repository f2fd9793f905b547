import ./forecast { Speed }
import ./jobs { Job, Stage }
import ./planner { plan }
import ./request { Request }
import ./samples { calm_request, hourly, promise, sample_crew, sample_job, sample_site }

fn text_plan(request: Request) -> Text { as_text(Report(request, plan(request))) }

test "visits are listed by crew and time, and show a date only when it changes" {
  jobs = [sample_job("c", "T3", priority: 3), sample_job("b", "T2", priority: 2), sample_job("a")]
  expect text_plan(calm_request(25, [sample_crew("Bo"), sample_crew("Ada")], jobs)) == """
    Booked 3 of 3 jobs. Times are in UTC.

    Crew  Job  Turbine  Climb             Work   Descend  Down   Window closes
    Ada   b    T2       1970-01-01 00:10  00:40  01:40    02:10  1970-01-02 01:00
    Bo    a    T1       1970-01-01 00:10  00:40  01:40    02:10  1970-01-02 01:00
    Bo    c    T3       1970-01-01 02:20  02:50  03:50    04:20  1970-01-02 01:00

    """
}

test "a name can't add a line to the report" {
  jobs = [sample_job("booked\nname"), sample_job("refused\nname")]
  expect text_plan(calm_request(3, [sample_crew("Ada")], jobs)).lines().size == 7
}

test "a replan opens with the crews in danger and those recalled, and ends with what changed" {
  gentle = Stage { minutes: 30, wind_limit: 4.0 }
  jobs = [
    sample_job("done", "T3"),
    sample_job("long", "T2", work: 300),
    Job { ..sample_job("stuck"), descent: gentle },
    sample_job("short", "T3", work: 10),
    sample_job("stormy", "T3"),
    Job { ..sample_job("blade", "T3"), skills: ["rope"] },
    sample_job("held", "T2"),
  ]
  promises = [
    promise("done", "Cy", -60),
    promise("long", "Bo", 10),
    promise("stuck", "Ada", 20),
    promise("short", "Cy", 60),
    promise("stormy", "Cy", 150),
    promise("blade", "Bo", 600),
    promise("held", "Ada", 400),
  ]
  forecast = hourly(List<Speed?>.filled_by(13, hour => if hour == 4 { 20.0 } else { 5.0 }))
  crews = ["Ada", "Bo", "Cy"].map(name => sample_crew(name))
  expect text_plan(Request.new(forecast, sample_site(), crews, jobs).as_of(70, promises)) == """
    IN DANGER:
    - Ada at T1 (stuck, climbed 1970-01-01 00:20): The forecast shows no safe way down.

    Recalled:
    - Bo at T2 (long, climbed 1970-01-01 00:10): Start down at 1970-01-01 02:30 UTC, the last safe time.

    Booked 2 of 3 jobs not begun before 1970-01-01 01:10. Times are in UTC.

    Crew  Job     Turbine  Climb             Work   Descend  Down   Window closes
    Bo    held    T2       1970-01-01 06:10  06:40  07:40    08:10  12:00
    Cy    stormy  T3       1970-01-01 05:00  05:30  06:30    07:00  12:00

    Begun:
    - Cy at T3 (done, climbed 1969-12-31 23:00): Past, and taken to be down.
    - Cy at T3 (short, climbed 1970-01-01 01:00): Under way, and the rest of it is safe.

    Broken promises:
    - stormy (Cy at 1970-01-01 02:30): The weather no longer allows it. Moved to Cy at 1970-01-01 05:00.
    - blade (Bo at 1970-01-01 10:00): The crew lacks a skill, or a shift that holds it and both trips. Now left out.
    - held (Ada at 1970-01-01 06:40): It clashes with: stuck. Moved to Bo at 1970-01-01 06:10.

    Left out:
    - blade (priority 1): No one crew has every skill that it needs: rope.

    """
}

test "a name can't add a line to a replan" {
  jobs = [sample_job("begun\nname"), sample_job("broken\nname")]
  promises =
    jobs.map(job => promise(job.name, "A\nda", if job.name == jobs[0].name { 0 } else { 20 }))
  request = calm_request(6, [sample_crew("A\nda")], jobs).as_of(10, promises)
  expect text_plan(request).lines().size == 10
}
