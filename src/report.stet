// Turns a plan into the rows that the command prints, as JSON or as text.
import json { Json }
import ./explanations { explanation }
import ./jobs { Job }
import ./planner { Outcome, Visit, changes }
import ./progress { Begun }
import ./promises { Change }
import ./reasons { Reason }
import ./request { Request }
import ./row_rules { shows_begun, shows_booked, shows_change, shows_left_out }
import ./rows {
  BegunRow, Booked, ChangeRow, Danger, LeftOut, breach_code, reason_code, status_code,
}
import ./stamps { Stamp, stamp }

// Visits are in order of crew and then time, and jobs that were left out in order of priority.
pub data Report { booked: List<Booked>, left_out: List<LeftOut>, replan: Replan? }

// What a report adds if its request has a `now`. Both lists are in the order of the jobs.
pub data Replan { now: Stamp, begun: List<BegunRow>, changes: List<ChangeRow> }

// `outcomes` has to be the plan for this request.
pub fn Report.new(request: Request, outcomes: [Outcome]) -> Report {
  require outcomes.size == request.jobs.size
  proved require every outcome in outcomes {
    if outcome is :begun(_) { request.now is not none }
  }

  claim result.booked.size + result.left_out.size + (result.replan?.begun.size else 0)
    == outcomes.size
  claim every index in 0..outcomes.size {
    result.shows(request, request.jobs[index], outcomes[index])
  }

  claim if request.now is not none and changes(request, outcomes) returns listed {
    result.replan is some(replan)
      and replan.changes.size == listed.size
      and every i in 0..listed.size { shows_change(replan.changes[i], request, listed[i]) }
  }

  var report = Report { booked: [], left_out: [], replan: none }
  var begun = List<BegunRow>()
  for index, job in request.jobs {
    invariant every done in 0..index {
      if outcomes[done] is :begun(visit) {
        any row in begun { shows_begun(row, request, request.jobs[done], visit) }
      } else {
        report.shows(request, request.jobs[done], outcomes[done])
      }
    }

    match outcomes[index] {
      :booked(visit) => report.booked.push(booked_row(request, job, visit))
      :left_out(reason) => report.left_out.push(left_out_row(request, job, reason))
      :begun(visit) => begun.push(begun_row(request, job, visit))
    }
  }

  if request.now is some(now) {
    broken = changes(request, outcomes).map(change => change_row(request, change))
    report.replan = Replan { now: stamp(now), begun, changes: broken }
  }

  report.booked.sort_by(row => (row.crew[..], row.climb_at.minute))
  report.left_out.sort_by(row => row.priority)
  report
}

// The job has a row, with the crew and the times that it was given, or with its reason.
pub spec fn Report.shows(self, request: Request, job: Job, outcome: Outcome) -> Bool {
  match outcome {
    :booked(visit) => any row in @booked { shows_booked(row, request, job, visit) }
    :left_out(reason) => any row in @left_out { shows_left_out(row, job, reason) }
    :begun(visit) => @replan is some(replan)
      and any row in replan.begun { shows_begun(row, request, job, visit) }
  }
}

fn booked_row(request: Request, job: Job, visit: Visit) -> Booked {
  Booked {
    crew: request.crews[visit.crew].name,
    job: job.name,
    turbine: job.turbine,
    climb_at: stamp(visit.climb_at),
    work_at: stamp(visit.work_at),
    descend_at: stamp(visit.descend_at),
    down_at: stamp(visit.down_at),
    window_closes: stamp(visit.window_closes),
  }
}

fn left_out_row(request: Request, job: Job, reason: Reason) -> LeftOut {
  LeftOut {
    job: job.name,
    priority: job.priority,
    reason: reason_code(reason),
    explanation: explanation(request, job, reason),
  }
}

fn begun_row(request: Request, job: Job, visit: Begun) -> BegunRow {
  BegunRow {
    crew: request.crews[visit.crew].name,
    job: job.name,
    turbine: job.turbine,
    climb_at: Stamp { minute: visit.climb_at },
    status: status_code(visit.status),
    descend_by: if visit.status is :recalled(by) { stamp(by) } else { none },
    landed_at: visit.landed_at.map(minute => Stamp { minute }),
    spare_minutes: visit.spare_minutes,
    danger: danger_of(request, job, visit),
  }
}

fn danger_of(request: Request, job: Job, visit: Begun) -> Danger? {
  if visit.status is not :in_danger { return none }
  if visit.down_at(job) <= (try request.now) { :not_known_down } else { :no_way_down }
}

fn change_row(request: Request, change: Change) -> ChangeRow {
  claim shows_change(result, request, change)

  ChangeRow {
    crew: request.crews[change.promised.crew].name,
    job: request.jobs[change.job].name,
    climb_at: stamp(change.promised.start),
    why: breach_code(change.why),
    clashes_with: if change.why is :clash(rivals) {
      rivals.map(rival => request.jobs[rival].name)
    } else {
      []
    },
  }
}

// In the JSON, a replan's two lists follow the others. A list that's none is left out.
data ReportJson is Json {
  booked: [Booked],
  left_out: [LeftOut],
  begun: [BegunRow]? = none,
  changes: [ChangeRow]? = none,
}

pub fn Report.as_json(self) -> Text {
  var lists = ReportJson { booked: @booked, left_out: @left_out }
  if @replan is some(replan) {
    lists.begun = replan.begun[..]
    lists.changes = replan.changes[..]
  }

  json.pretty(json.encode(lists)) + "\n"
}
