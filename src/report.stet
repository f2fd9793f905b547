// Writes a plan for people, or as JSON for programs.
import json { Json }
import printf
import time
import unicode
import ./forecast { Hazard }
import ./jobs { Job }
import ./planner { Outcome, changes }
import ./progress { Begun, Status }
import ./promises { Breach, Change }
import ./reasons { NearMiss, Reason }
import ./request { Booking, Request }
import ./stamps { Stamp }
import ./timeline { Minute }

// Visits are in order of crew and then time, and jobs that were left out in order of priority. The
// last two lists are in the order of the jobs, and are only there if the request has a `now`.
pub data Report {
  booked: List<Booked>,
  left_out: List<LeftOut>,
  begun: List<BegunRow>?,
  changes: List<ChangeRow>?,
  now: Stamp? = none,
}

pub Report is Json { skip now }

pub data Booked {
  crew: Text,
  job: Text,
  turbine: Text,
  climb_at: Stamp,
  work_at: Stamp,
  descend_at: Stamp,
  down_at: Stamp,
  window_closes: Stamp,
}

pub data LeftOut { job: Text, priority: Int, reason: Text, explanation: Text }

pub data BegunRow {
  crew: Text,
  job: Text,
  turbine: Text,
  climb_at: Stamp,
  status: StatusCode,
  descend_by: Stamp?,
  landed_at: Stamp?,
  spare_minutes: Int = 0,
  is_due_down: Bool = false,
}

pub BegunRow is Json {
  writes_null = true
  skip spare_minutes
  skip is_due_down
}

pub type StatusCode = past | under_way | recalled | in_danger

pub data ChangeRow {
  crew: Text,
  job: Text,
  climb_at: Stamp,
  why: BreachCode,
  clashes_with: List<Text>,
}

pub type BreachCode = weather | crew | clash

// `outcomes` has to be the plan for this request.
pub fn Report.new(request: Request, outcomes: [Outcome]) -> Report {
  require outcomes.size == request.jobs.size
  claim result.booked.size + result.left_out.size + (result.begun?.size else 0) == outcomes.size
  claim every index in 0..outcomes.size {
    result.shows(request, request.jobs[index], outcomes[index])
  }

  claim if request.now is not none and changes(request, outcomes) returns listed {
    result.changes is some(rows)
      and rows.size == listed.size
      and every i in 0..rows.size { rows[i].shows(request, listed[i]) }
  }

  var report = Report { booked: [], left_out: [], begun: none, changes: none }
  var begun = List<BegunRow>()
  for index, job in request.jobs {
    invariant every done in 0..index {
      if outcomes[done] is :begun(visit) {
        any row in begun { row.shows(request, request.jobs[done], visit) }
      } else {
        report.shows(request, request.jobs[done], outcomes[done])
      }
    }

    match outcomes[index] {
      :booked(visit) => report.booked.push(Booked {
        crew: request.crews[visit.crew].name,
        job: job.name,
        turbine: job.turbine,
        climb_at: stamp(visit.climb_at),
        work_at: stamp(visit.work_at),
        descend_at: stamp(visit.descend_at),
        down_at: stamp(visit.down_at),
        window_closes: stamp(visit.window_closes),
      })
      :left_out(reason) => report.left_out.push(LeftOut {
        job: job.name,
        priority: job.priority,
        reason: code_of(reason),
        explanation: explanation(request, job, reason),
      })
      :begun(visit) => begun.push(BegunRow {
        crew: request.crews[visit.crew].name,
        job: job.name,
        turbine: job.turbine,
        climb_at: Stamp { minute: visit.climb_at },
        status: status_code(visit.status),
        descend_by: if visit.status is :recalled(by) { stamp(by) } else { none },
        landed_at: visit.landed_at.map(minute => Stamp { minute }),
        spare_minutes: visit.spare_minutes,
        is_due_down: request.now is some(now) and visit.down_at(job) <= now,
      })
    }
  }

  if request.now is not none or not begun.is_empty() {
    report.now = request.now.map(now => stamp(now))
    report.begun = begun
    report.changes = changes(request, outcomes).map(change => row_of(request, change))
  }

  report.booked.sort_by(row => (row.crew[..], row.climb_at.minute))
  report.left_out.sort_by(row => row.priority)
  report
}

// The job has a row, with the crew and the times that it was given, or with its reason.
pub spec fn Report.shows(self, request: Request, job: Job, outcome: Outcome) -> Bool {
  match outcome {
    :booked(visit) => any row in @booked {
      (row.job, row.turbine) == (job.name, job.turbine)
        and request.crews.get(visit.crew)?.name == row.crew
        and row.climb_at.minute == visit.climb_at
        and row.work_at.minute == visit.work_at
        and row.descend_at.minute == visit.descend_at
        and row.down_at.minute == visit.down_at
        and row.window_closes.minute == visit.window_closes
    }
    :left_out(reason) => any row in @left_out {
      row.job == job.name and row.priority == job.priority and row.reason == code_of(reason)
    }
    :begun(visit) => @begun is some(rows) and any row in rows { row.shows(request, job, visit) }
  }
}

spec fn BegunRow.shows(self, request: Request, job: Job, visit: Begun) -> Bool {
  (@job, @turbine) == (job.name, job.turbine)
    and request.crews.get(visit.crew)?.name == @crew
    and @climb_at.minute == visit.climb_at
    and @status == status_code(visit.status)
    and @landed_at?.minute == visit.landed_at
    and @spare_minutes == visit.spare_minutes
    and if visit.status is :recalled(by) { @descend_by?.minute == by } else { @descend_by is none }
}

spec fn ChangeRow.shows(self, request: Request, change: Change) -> Bool {
  request.jobs.get(change.job)?.name == @job
    and request.crews.get(change.promised.crew)?.name == @crew
    and @climb_at.minute == change.promised.start
    and @why == breach_code(change.why)
    and if change.why is :clash(rivals) {
      @clashes_with.size == rivals.size
        and every i in 0..rivals.size { request.jobs.get(rivals[i])?.name == @clashes_with[i] }
    } else {
      @clashes_with.is_empty()
    }
}

fn row_of(request: Request, change: Change) -> ChangeRow {
  claim result.shows(request, change)

  ChangeRow {
    crew: request.crews[change.promised.crew].name,
    job: request.jobs[change.job].name,
    climb_at: stamp(change.promised.start),
    why: breach_code(change.why),
    clashes_with: if change.why is :clash(rivals) {
      rivals.map(rival => request.jobs[rival].name)
    } else {
      []
    },
  }
}

fn stamp(minute: Int) -> Stamp {
  Stamp {
    minute: Minute.of(minute) else panic("a plan's times are promised, or inside its forecast"),
  }
}

table code_of(reason: Reason) -> Str {
  :no_qualified_crew     => "no_qualified_crew"
  :no_window_for_work    => "no_window_for_work"
  :no_window_for_climb   => "no_window_for_climb"
  :no_time_to_descend(_) => "no_time_to_descend"
  :no_crew_on_shift(_)   => "no_crew_on_shift"
  :crowded_out(_, _)     => "crowded_out"
}

table status_code(status: Status) -> StatusCode {
  :past        => :past
  :under_way   => :under_way
  :recalled(_) => :recalled
  :in_danger   => :in_danger
}

table breach_code(breach: Breach) -> BreachCode {
  :weather  => :weather
  :crew     => :crew
  :clash(_) => :clash
}

fn explanation(request: Request, job: Job, reason: Reason) -> Text {
  // What's said here needn't be true of earlier climbs.
  from_now = if request.now is some(now) { " from {date_and_time(stamp(now))} on" } else { "" }
  for_climbs = if request.now is none { "" } else { " for a climb{from_now}" }
  match reason {
    :no_qualified_crew if request.crews.is_empty() => "There are no crews."
    :no_qualified_crew => "No one crew has every skill that it needs: {job.skills.join(", ")}."
    :no_window_for_work =>
      "The work needs {job.work.minutes} min of wind under {job.work.wind_limit}, "
        + "and the forecast has no window that long{for_climbs}."
    :no_window_for_climb =>
      "The work would fit{for_climbs}, but never right after the {job.climb.minutes} min of wind "
        + "under {job.climb.wind_limit} that the climb needs."
    :no_time_to_descend(miss) =>
      "{describe_near_miss(job, miss)} No other start{from_now} is safe either."
    :no_crew_on_shift(start) if request.now is some(now) =>
      "For a climb{from_now}, the weather first allows it at {date_and_time(stamp(start))}, but "
        + "no qualified crew that sets out no sooner than {date_and_time(stamp(now))} "
        + "has a shift that covers a window and the trips out and back."
    :no_crew_on_shift(start) =>
      "The weather first allows it at {date_and_time(stamp(start))}, but no qualified crew "
        + "has a shift that covers a window and the trips out and back."
    :crowded_out(opening, rivals) => describe_crowding(request, from_now, opening, rivals)
  }
}

fn describe_near_miss(job: Job, miss: NearMiss) -> Text {
  start = stamp(miss.start)
  finished = miss.start + job.climb.minutes + job.work.minutes
  "A crew that climbed at {date_and_time(start)} would finish at {time_after(start, stamp(finished))}, "
    + "with {miss.closes - finished} of the {job.descent.minutes} min that it needs to get down, "
    + "because {describe_hazard(miss.hazard, start)}."
}

fn describe_hazard(hazard: Hazard, start: Stamp) -> Text {
  match hazard {
    :wind(speed, at) => "of wind of {speed} at {time_after(start, stamp(at))}"
    :gap => "of a gap in the forecast"
    :outside_forecast => "the forecast ends"
  }
}

fn describe_crowding(request: Request, from_now: Str, opening: Booking, rivals: [Size]) -> Text {
  names = rivals.map(rival => request.jobs[rival].name).join(", ")
  or_begun = if request.now is none { "" } else { "has begun or " }
  "Every opening{from_now} clashes with work that {or_begun}is at least as urgent. The first, with "
    + "{request.crews[opening.crew].name} at {date_and_time(stamp(opening.start))}, clashes with: {names}."
}

pub fn Report.as_json(self) -> Text { json.pretty(json.encode(self)) + "\n" }

// The crews that have to be called come first, where nobody can miss them.
pub fn Report.as_text(self) -> Text {
  parts = [
    list_of("IN DANGER", @begun_lines([:in_danger])),
    list_of("Recalled", @begun_lines([:recalled])),
    @summary(),
    @booked_table(),
    list_of("Begun", @begun_lines([:under_way, :past])),
    list_of("Broken promises", (@changes else []).map(row => @describe_change(row))),
    list_of(
      "Left out",
      @left_out.map(row => "{row.job} (priority {row.priority}): {row.explanation}"),
    ),
  ]
  parts.filter(part => not part.is_empty()).join("\n")
}

// Returns nothing if there are no lines.
fn list_of(title: Str, lines: [Text]) -> Text {
  if lines.is_empty() { return "" }
  "{title}:\n" + lines.map(line => "- {printf.replace_control_chars(line)}\n").join("")
}

fn Report.summary(self) -> Text {
  total = @booked.size + @left_out.size
  not_begun = if @now is some(now) { " not begun before {date_and_time(now)}" } else { "" }
  "Booked {@booked.size} of {total.with_noun("job", "jobs")}{not_begun}. Times are in UTC.\n"
}

fn Report.booked_table(self) -> Text {
  if @booked.is_empty() { return "" }
  header: List<Text> = [
    "Crew", "Job", "Turbine", "Climb", "Work", "Descend", "Down", "Window closes",
  ]
  unicode.format_table([header] + @booked.map(cells_of), [])
}

fn Report.begun_lines(self, statuses: [StatusCode]) -> List<Text> {
  (@begun else []).filter(row => statuses.has(row.status)).map(describe_begun)
}

fn describe_begun(row: BegunRow) -> Text {
  news: Text = match row.status {
    :in_danger if row.is_due_down => "It was in danger, and isn't known to be down."
    :in_danger => "The forecast shows no safe way down."
    :recalled => {
      // An earlier descent may not be safe, so this doesn't say "by".
      start = row.descend_by else panic("a recalled crew has a time to start down")
      spare = if row.spare_minutes == 0 {
        "the last safe time"
      } else {
        "with {row.spare_minutes} min to spare"
      }

      "Start down at {date_and_time(start)} UTC, {spare}."
    }
    :under_way => "Under way, and the rest of it is safe."
    :past => "Past, and taken to be down."
  }

  "{row.crew} at {row.turbine} ({row.job}, climbed {date_and_time(row.climb_at)}): {news}"
}

fn Report.describe_change(self, row: ChangeRow) -> Text {
  why: Text = match row.why {
    :weather => "The weather no longer allows it."
    :crew => "The crew lacks a skill, or a shift that holds it and both trips."
    :clash => "It clashes with: {row.clashes_with.join(", ")}."
  }

  fate: Text = if @booked.first_where(visit => visit.job == row.job) is some(visit) {
    "Moved to {visit.crew} at {date_and_time(visit.climb_at)}."
  } else {
    "Now left out."
  }

  "{row.job} ({row.crew} at {date_and_time(row.climb_at)}): {why} {fate}"
}

fn cells_of(row: Booked) -> List<Text> {
  first: List<Text> = [row.crew, row.job, row.turbine, date_and_time(row.climb_at)]
  first + [row.work_at, row.descend_at, row.down_at, row.window_closes].map(
    at => time_after(row.climb_at, at)
  )
}

fn date_and_time(at: Stamp) -> Text { "{time.date(at.moment())} {clock_time(at)}" }

// Leaves out the date if it's the same as the start's.
fn time_after(start: Stamp, at: Stamp) -> Text {
  if time.date(at.moment()) == time.date(start.moment()) {
    clock_time(at)
  } else {
    date_and_time(at)
  }
}

fn clock_time(at: Stamp) -> Text {
  clock = time.time_of_day(at.moment())
  "{clock.hour.zero_pad(2)}:{clock.minute.zero_pad(2)}"
}
