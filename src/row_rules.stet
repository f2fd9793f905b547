// What a report's rows have to show. These are definitions for claims, and none of them runs.
import ./jobs { Job }
import ./planner { Visit }
import ./progress { Begun }
import ./promises { Change }
import ./reasons { Reason }
import ./request { Request }
import ./rows { BegunRow, Booked, ChangeRow, LeftOut, breach_code, reason_code, status_code }

pub spec fn shows_booked(row: Booked, request: Request, job: Job, visit: Visit) -> Bool {
  (row.job, row.turbine) == (job.name, job.turbine)
    and request.crews.get(visit.crew)?.name == row.crew
    and row.climb_at.minute == visit.climb_at
    and row.work_at.minute == visit.work_at
    and row.descend_at.minute == visit.descend_at
    and row.down_at.minute == visit.down_at
    and row.window_closes.minute == visit.window_closes
}

pub spec fn shows_left_out(row: LeftOut, job: Job, reason: Reason) -> Bool {
  row.job == job.name and row.priority == job.priority and row.reason == reason_code(reason)
}

pub spec fn shows_begun(row: BegunRow, request: Request, job: Job, visit: Begun) -> Bool {
  (row.job, row.turbine) == (job.name, job.turbine)
    and request.crews.get(visit.crew)?.name == row.crew
    and row.climb_at.minute == visit.climb_at
    and row.status == status_code(visit.status)
    and row.landed_at?.minute == visit.landed_at
    and row.spare_minutes == visit.spare_minutes
    and if visit.status is :recalled(by) {
      row.descend_by?.minute == by
    } else {
      row.descend_by is none
    }
}

pub spec fn shows_change(row: ChangeRow, request: Request, change: Change) -> Bool {
  request.jobs.get(change.job)?.name == row.job
    and request.crews.get(change.promised.crew)?.name == row.crew
    and row.climb_at.minute == change.promised.start
    and row.why == breach_code(change.why)
    and if change.why is :clash(rivals) {
      row.clashes_with.size == rivals.size
        and every i in 0..rivals.size { request.jobs.get(rivals[i])?.name == row.clashes_with[i] }
    } else {
      row.clashes_with.is_empty()
    }
}
