// A crew, and when its skills and shifts allow a job.
import ./jobs { Job }
import ./site { Site }
import ./timeline { Minute, Span, Times }

pub data Shift { start: Minute, end: Minute } where start < end

// A crew begins and ends each shift at its base.
pub data Crew { name: Text, base: Text, skills: List<Text> = [], shifts: List<Shift> }

pub fn Crew.is_qualified(self, job: Job) -> Bool {
  claim result == every skill in job.skills { @skills.has(skill) }

  job.skills.all(skill => @skills.has(skill))
}

// The crew has the skills, and one shift has time for the trip out, the job and the trip back.
pub spec fn Crew.can_start(self, site: Site, job: Job, start: Int) -> Bool {
  @is_qualified(job) and any shift in @shifts { @has_time(shift, site, job, start) }
}

pub spec fn Crew.has_time(self, shift: Shift, site: Site, job: Job, start: Int) -> Bool {
  shift.start + site.travel(@base, job.turbine) <= start
    and start + job.minutes() + site.travel(job.turbine, @base) <= shift.end
}

// Returns the times at which the crew could start the job, if it had no others.
pub fn Crew.possible_starts(self, site: Site, job: Job) -> Times {
  claim every start: Int { result.has(start) == @can_start(site, job, start) }

  @starts_from(none, site, job)
}

// Where a crew sets out from, and the soonest that it can.
pub data Departure { place: Text, at: Int }

// Returns the possible starts. In a replan each shift has a departure, and the crew also needs time
// to come from there.
internal fn Crew.starts_from(self, departures: [Departure]?, site: Site, job: Job) -> Times {
  require (departures?.size else @shifts.size) == @shifts.size
  claim every start: Int {
    result.has(start)
      == (@is_qualified(job) and any i in 0..@shifts.size {
        @has_time(@shifts[i], site, job, start)
          and if departures is some(from) {
            from[i].at + site.travel(from[i].place, job.turbine) <= start
          } else {
            true
          }
      })
  }

  if not @is_qualified(job) { return Times.of([]) }
  before = site.travel(@base, job.turbine)
  after = job.minutes() + site.travel(job.turbine, @base)
  Times.of(List.filled_by(@shifts.size, i => {
    var start = @shifts[i].start + before
    if departures is some(from) {
      start = max(start, from[i].at + site.travel(from[i].place, job.turbine))
    }

    Span { start, end: @shifts[i].end - after + 1 }
  }))
}

// A duty is a shift along with all that overlap it, directly or by way of others. So the crew is in
// the middle of some shift all through it, and isn't at either end.
internal spec fn Crew.is_duty(self, shift: Shift, duty: Span) -> Bool {
  duty.start <= shift.start
    and shift.end <= duty.end
    and not @is_mid_shift(duty.start)
    and not @is_mid_shift(duty.end)
    and every minute in duty.start + 1..duty.end { @is_mid_shift(minute) }
}

spec fn Crew.is_mid_shift(self, minute: Int) -> Bool {
  any shift in @shifts { shift.start < minute < shift.end }
}

// Returns each shift's duty.
internal fn Crew.duties(self) -> List<Span> {
  claim result.size == @shifts.size
  claim every i in 0..result.size { @is_duty(@shifts[i], result[i]) }

  // Leaving out each shift's first minute keeps apart the ones that only touch.
  mid_shift = Times.of(@shifts.map(shift => Span { start: shift.start + 1, end: shift.end }))
  @shifts.map(shift => @duty_of(shift, mid_shift))
}

fn Crew.duty_of(self, shift: Shift, mid_shift: Times) -> Span {
  proved require @shifts.has(shift),
    every minute: Int { mid_shift.has(minute) == @is_mid_shift(minute) }
  claim @is_duty(shift, result)

  Span {
    start: if mid_shift.span_at(shift.start) is some(run) { run.start - 1 } else { shift.start },
    end: mid_shift.span_at(shift.end)?.end else shift.end,
  }
}
