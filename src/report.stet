// Turns a plan into the rows that the command prints, as JSON or as text.
import json { Json }
import ./explanations { explanation }
import ./jobs { Job }
import ./planner { Outcome, changes }
import ./progress { Begun, Status }
import ./promises { Breach, Change }
import ./reasons { Reason }
import ./request { Request }
import ./stamps { Stamp, stamp }

// Visits are in order of crew and then time, and jobs that were left out in order of priority.
pub data Report { booked: List<Booked>, left_out: List<LeftOut>, replan: Replan? }

// What a report adds if its request has a `now`. Both lists are in the order of the jobs.
pub data Replan { now: Stamp, begun: List<BegunRow>, changes: List<ChangeRow> }

pub data Booked {
  crew: Text,
  job: Text,
  turbine: Text,
  climb_at: Stamp,
  work_at: Stamp,
  descend_at: Stamp,
  down_at: Stamp,
  window_closes: Stamp,
}

pub data LeftOut { job: Text, priority: Int, reason: Text, explanation: Text }

pub data BegunRow {
  crew: Text,
  job: Text,
  turbine: Text,
  climb_at: Stamp,
  status: StatusCode,
  descend_by: Stamp?,
  landed_at: Stamp?,
  spare_minutes: Int = 0,
  danger: Danger? = none,
}

// The last two fields are only for the text.
pub BegunRow is Json {
  writes_null = true
  skip spare_minutes
  skip danger
}

pub type StatusCode = past | under_way | recalled | in_danger

// Why a crew is in danger.
pub type Danger =
  | no_way_down     // It isn't due down yet, and the forecast has no safe descent.
  | not_known_down  // It's due down, but it was in danger and has no landing.

pub data ChangeRow {
  crew: Text,
  job: Text,
  climb_at: Stamp,
  why: BreachCode,
  clashes_with: List<Text>,
}

pub type BreachCode = weather | crew | clash

// `outcomes` has to be the plan for this request.
pub fn Report.new(request: Request, outcomes: [Outcome]) -> Report {
  require outcomes.size == request.jobs.size
  proved require every outcome in outcomes {
    if outcome is :begun(_) { request.now is not none }
  }

  claim result.booked.size + result.left_out.size + (result.replan?.begun.size else 0)
    == outcomes.size
  claim every index in 0..outcomes.size {
    result.shows(request, request.jobs[index], outcomes[index])
  }

  claim if request.now is not none and changes(request, outcomes) returns listed {
    result.replan is some(replan)
      and replan.changes.size == listed.size
      and every i in 0..listed.size { replan.changes[i].shows(request, listed[i]) }
  }

  var report = Report { booked: [], left_out: [], replan: none }
  var begun = List<BegunRow>()
  for index, job in request.jobs {
    invariant every done in 0..index {
      if outcomes[done] is :begun(visit) {
        any row in begun { row.shows(request, request.jobs[done], visit) }
      } else {
        report.shows(request, request.jobs[done], outcomes[done])
      }
    }

    match outcomes[index] {
      :booked(visit) => report.booked.push(Booked {
        crew: request.crews[visit.crew].name,
        job: job.name,
        turbine: job.turbine,
        climb_at: stamp(visit.climb_at),
        work_at: stamp(visit.work_at),
        descend_at: stamp(visit.descend_at),
        down_at: stamp(visit.down_at),
        window_closes: stamp(visit.window_closes),
      })
      :left_out(reason) => report.left_out.push(LeftOut {
        job: job.name,
        priority: job.priority,
        reason: code_of(reason),
        explanation: explanation(request, job, reason),
      })
      :begun(visit) => begun.push(BegunRow {
        crew: request.crews[visit.crew].name,
        job: job.name,
        turbine: job.turbine,
        climb_at: Stamp { minute: visit.climb_at },
        status: status_code(visit.status),
        descend_by: if visit.status is :recalled(by) { stamp(by) } else { none },
        landed_at: visit.landed_at.map(minute => Stamp { minute }),
        spare_minutes: visit.spare_minutes,
        danger: danger_of(request, job, visit),
      })
    }
  }

  if request.now is some(now) {
    broken = changes(request, outcomes).map(change => row_of(request, change))
    report.replan = Replan { now: stamp(now), begun, changes: broken }
  }

  report.booked.sort_by(row => (row.crew[..], row.climb_at.minute))
  report.left_out.sort_by(row => row.priority)
  report
}

// The job has a row, with the crew and the times that it was given, or with its reason.
pub spec fn Report.shows(self, request: Request, job: Job, outcome: Outcome) -> Bool {
  match outcome {
    :booked(visit) => any row in @booked {
      (row.job, row.turbine) == (job.name, job.turbine)
        and request.crews.get(visit.crew)?.name == row.crew
        and row.climb_at.minute == visit.climb_at
        and row.work_at.minute == visit.work_at
        and row.descend_at.minute == visit.descend_at
        and row.down_at.minute == visit.down_at
        and row.window_closes.minute == visit.window_closes
    }
    :left_out(reason) => any row in @left_out {
      row.job == job.name and row.priority == job.priority and row.reason == code_of(reason)
    }
    :begun(visit) => @replan is some(replan)
      and any row in replan.begun { row.shows(request, job, visit) }
  }
}

spec fn BegunRow.shows(self, request: Request, job: Job, visit: Begun) -> Bool {
  (@job, @turbine) == (job.name, job.turbine)
    and request.crews.get(visit.crew)?.name == @crew
    and @climb_at.minute == visit.climb_at
    and @status == status_code(visit.status)
    and @landed_at?.minute == visit.landed_at
    and @spare_minutes == visit.spare_minutes
    and if visit.status is :recalled(by) { @descend_by?.minute == by } else { @descend_by is none }
}

spec fn ChangeRow.shows(self, request: Request, change: Change) -> Bool {
  request.jobs.get(change.job)?.name == @job
    and request.crews.get(change.promised.crew)?.name == @crew
    and @climb_at.minute == change.promised.start
    and @why == breach_code(change.why)
    and if change.why is :clash(rivals) {
      @clashes_with.size == rivals.size
        and every i in 0..rivals.size { request.jobs.get(rivals[i])?.name == @clashes_with[i] }
    } else {
      @clashes_with.is_empty()
    }
}

fn danger_of(request: Request, job: Job, visit: Begun) -> Danger? {
  if visit.status is not :in_danger { return none }
  if visit.down_at(job) <= (try request.now) { :not_known_down } else { :no_way_down }
}

fn row_of(request: Request, change: Change) -> ChangeRow {
  claim result.shows(request, change)

  ChangeRow {
    crew: request.crews[change.promised.crew].name,
    job: request.jobs[change.job].name,
    climb_at: stamp(change.promised.start),
    why: breach_code(change.why),
    clashes_with: if change.why is :clash(rivals) {
      rivals.map(rival => request.jobs[rival].name)
    } else {
      []
    },
  }
}

table code_of(reason: Reason) -> Str {
  :no_qualified_crew     => "no_qualified_crew"
  :no_window_for_work    => "no_window_for_work"
  :no_window_for_climb   => "no_window_for_climb"
  :no_time_to_descend(_) => "no_time_to_descend"
  :no_crew_on_shift(_)   => "no_crew_on_shift"
  :crowded_out(_, _)     => "crowded_out"
}

table status_code(status: Status) -> StatusCode {
  :past        => :past
  :under_way   => :under_way
  :recalled(_) => :recalled
  :in_danger   => :in_danger
}

table breach_code(breach: Breach) -> BreachCode {
  :weather  => :weather
  :crew     => :crew
  :clash(_) => :clash
}

// In the JSON, a replan's two lists follow the others. A list that's none is left out.
data ReportJson is Json {
  booked: [Booked],
  left_out: [LeftOut],
  begun: [BegunRow]? = none,
  changes: [ChangeRow]? = none,
}

pub fn Report.as_json(self) -> Text {
  var lists = ReportJson { booked: @booked, left_out: @left_out }
  if @replan is some(replan) {
    lists.begun = replan.begun[..]
    lists.changes = replan.changes[..]
  }

  json.pretty(json.encode(lists)) + "\n"
}
