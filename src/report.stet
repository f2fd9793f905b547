// Turns a plan into the rows that the command prints, as JSON or as text.
import json { Json }
import ./explanations { explanation }
import ./jobs { Job }
import ./planner { Outcome, changes }
import ./progress { Begun, Status }
import ./promises { Breach, Change }
import ./reasons { Reason }
import ./request { Request }
import ./stamps { Stamp, stamp }

// Visits are in order of crew and then time, and jobs that were left out in order of priority. The
// last two lists are in the order of the jobs, and are only there if the request has a `now`.
pub data Report {
  booked: List<Booked>,
  left_out: List<LeftOut>,
  begun: List<BegunRow>?,
  changes: List<ChangeRow>?,
  now: Stamp? = none,
}

pub Report is Json { skip now }

pub data Booked {
  crew: Text,
  job: Text,
  turbine: Text,
  climb_at: Stamp,
  work_at: Stamp,
  descend_at: Stamp,
  down_at: Stamp,
  window_closes: Stamp,
}

pub data LeftOut { job: Text, priority: Int, reason: Text, explanation: Text }

pub data BegunRow {
  crew: Text,
  job: Text,
  turbine: Text,
  climb_at: Stamp,
  status: StatusCode,
  descend_by: Stamp?,
  landed_at: Stamp?,
  spare_minutes: Int = 0,
  is_due_down: Bool = false,
}

pub BegunRow is Json {
  writes_null = true
  skip spare_minutes
  skip is_due_down
}

pub type StatusCode = past | under_way | recalled | in_danger

pub data ChangeRow {
  crew: Text,
  job: Text,
  climb_at: Stamp,
  why: BreachCode,
  clashes_with: List<Text>,
}

pub type BreachCode = weather | crew | clash

// `outcomes` has to be the plan for this request.
pub fn Report.new(request: Request, outcomes: [Outcome]) -> Report {
  require outcomes.size == request.jobs.size
  claim result.booked.size + result.left_out.size + (result.begun?.size else 0) == outcomes.size
  claim every index in 0..outcomes.size {
    result.shows(request, request.jobs[index], outcomes[index])
  }

  claim if request.now is not none and changes(request, outcomes) returns listed {
    result.changes is some(rows)
      and rows.size == listed.size
      and every i in 0..rows.size { rows[i].shows(request, listed[i]) }
  }

  var report = Report { booked: [], left_out: [], begun: none, changes: none }
  var begun = List<BegunRow>()
  for index, job in request.jobs {
    invariant every done in 0..index {
      if outcomes[done] is :begun(visit) {
        any row in begun { row.shows(request, request.jobs[done], visit) }
      } else {
        report.shows(request, request.jobs[done], outcomes[done])
      }
    }

    match outcomes[index] {
      :booked(visit) => report.booked.push(Booked {
        crew: request.crews[visit.crew].name,
        job: job.name,
        turbine: job.turbine,
        climb_at: stamp(visit.climb_at),
        work_at: stamp(visit.work_at),
        descend_at: stamp(visit.descend_at),
        down_at: stamp(visit.down_at),
        window_closes: stamp(visit.window_closes),
      })
      :left_out(reason) => report.left_out.push(LeftOut {
        job: job.name,
        priority: job.priority,
        reason: code_of(reason),
        explanation: explanation(request, job, reason),
      })
      :begun(visit) => begun.push(BegunRow {
        crew: request.crews[visit.crew].name,
        job: job.name,
        turbine: job.turbine,
        climb_at: Stamp { minute: visit.climb_at },
        status: status_code(visit.status),
        descend_by: if visit.status is :recalled(by) { stamp(by) } else { none },
        landed_at: visit.landed_at.map(minute => Stamp { minute }),
        spare_minutes: visit.spare_minutes,
        is_due_down: request.now is some(now) and visit.down_at(job) <= now,
      })
    }
  }

  if request.now is not none or not begun.is_empty() {
    report.now = request.now.map(now => stamp(now))
    report.begun = begun
    report.changes = changes(request, outcomes).map(change => row_of(request, change))
  }

  report.booked.sort_by(row => (row.crew[..], row.climb_at.minute))
  report.left_out.sort_by(row => row.priority)
  report
}

// The job has a row, with the crew and the times that it was given, or with its reason.
pub spec fn Report.shows(self, request: Request, job: Job, outcome: Outcome) -> Bool {
  match outcome {
    :booked(visit) => any row in @booked {
      (row.job, row.turbine) == (job.name, job.turbine)
        and request.crews.get(visit.crew)?.name == row.crew
        and row.climb_at.minute == visit.climb_at
        and row.work_at.minute == visit.work_at
        and row.descend_at.minute == visit.descend_at
        and row.down_at.minute == visit.down_at
        and row.window_closes.minute == visit.window_closes
    }
    :left_out(reason) => any row in @left_out {
      row.job == job.name and row.priority == job.priority and row.reason == code_of(reason)
    }
    :begun(visit) => @begun is some(rows) and any row in rows { row.shows(request, job, visit) }
  }
}

spec fn BegunRow.shows(self, request: Request, job: Job, visit: Begun) -> Bool {
  (@job, @turbine) == (job.name, job.turbine)
    and request.crews.get(visit.crew)?.name == @crew
    and @climb_at.minute == visit.climb_at
    and @status == status_code(visit.status)
    and @landed_at?.minute == visit.landed_at
    and @spare_minutes == visit.spare_minutes
    and if visit.status is :recalled(by) { @descend_by?.minute == by } else { @descend_by is none }
}

spec fn ChangeRow.shows(self, request: Request, change: Change) -> Bool {
  request.jobs.get(change.job)?.name == @job
    and request.crews.get(change.promised.crew)?.name == @crew
    and @climb_at.minute == change.promised.start
    and @why == breach_code(change.why)
    and if change.why is :clash(rivals) {
      @clashes_with.size == rivals.size
        and every i in 0..rivals.size { request.jobs.get(rivals[i])?.name == @clashes_with[i] }
    } else {
      @clashes_with.is_empty()
    }
}

fn row_of(request: Request, change: Change) -> ChangeRow {
  claim result.shows(request, change)

  ChangeRow {
    crew: request.crews[change.promised.crew].name,
    job: request.jobs[change.job].name,
    climb_at: stamp(change.promised.start),
    why: breach_code(change.why),
    clashes_with: if change.why is :clash(rivals) {
      rivals.map(rival => request.jobs[rival].name)
    } else {
      []
    },
  }
}

table code_of(reason: Reason) -> Str {
  :no_qualified_crew     => "no_qualified_crew"
  :no_window_for_work    => "no_window_for_work"
  :no_window_for_climb   => "no_window_for_climb"
  :no_time_to_descend(_) => "no_time_to_descend"
  :no_crew_on_shift(_)   => "no_crew_on_shift"
  :crowded_out(_, _)     => "crowded_out"
}

table status_code(status: Status) -> StatusCode {
  :past        => :past
  :under_way   => :under_way
  :recalled(_) => :recalled
  :in_danger   => :in_danger
}

table breach_code(breach: Breach) -> BreachCode {
  :weather  => :weather
  :crew     => :crew
  :clash(_) => :clash
}

pub fn Report.as_json(self) -> Text { json.pretty(json.encode(self)) + "\n" }
