// A slow model of the rules, which tries every minute. It's written from SPEC.md, README.md and
// NOTES.md, and calls none of the planner's code.
import /src/crews { Crew, Shift }
import /src/forecast { Reading }
import /src/jobs { Job }
import /src/planner { Outcome, Visit }
import /src/progress { Begun, Status }
import /src/promises { Breach }
import /src/request { Booking, Promise }
import /src/site { Route }
import /src/timeline { Minute }

pub const horizon = 70
pub const max_step = 6
pub const usual_travel = 2

pub data Farm {
  readings: List<Reading>,
  routes: List<Route>,
  crews: List<Crew>,
  jobs: List<Job>,
  now: Int? = none,
  promises: List<Promise> = [],
  margin: Int = 0,
}

// A landing is only known once it has happened.
pub fn Farm.known_landing(self, row: Promise) -> Minute? {
  if (try row.landed_at) <= (try @now) { row.landed_at } else { none }
}

fn Farm.is_calm(self, minute: Int, limit: F64) -> Bool {
  before = @readings.filter(r => r.at <= minute).max_by(r => r.at) else return false
  after = @readings.filter(r => r.at > minute).min_by(r => r.at) else return false
  after.at - before.at <= max_step and max(before.wind else limit, after.wind else limit) < limit
}

// Returns whether the climb, the work and the descent each have calm weather.
pub fn Farm.calm_stages(self, job: Job, start: Int) -> List<Bool> {
  var minute = start, calm = List<Bool>()
  for stage in [job.climb, job.work, job.descent] {
    calm.push(
      List.filled_by(stage.minutes, i => @is_calm(minute + i, stage.wind_limit)).all(ok => ok)
    )
    minute += stage.minutes
  }

  calm
}

fn Farm.trip(self, a: Str, b: Str) -> Int {
  route = @routes.first_where(r => (r.from == a and r.to == b) or (r.from == b and r.to == a))
  if a == b { 0 } else { route?.minutes else usual_travel }
}

pub fn length(job: Job) -> Int {
  [job.climb, job.work, job.descent].sum(stage => Int(stage.minutes))
}

fn has_skills(crew: Crew, job: Job) -> Bool { Set.of(crew.skills).has_all(Set.of(job.skills)) }

pub fn Farm.suits(self, crew: Crew, job: Job, start: Int) -> Bool {
  trip = @trip(crew.base, job.turbine)
  has_skills(crew, job)
    and crew.shifts.any(
      shift => start - trip >= shift.start and shift.end - trip >= start + length(job)
    )
    and @calm_stages(job, start) == [true, true, true]
}

// Returns the job's row, whether or not it has begun.
pub fn Farm.row(self, index: Int) -> Booking? {
  row = try @promises.first_where(each => each.job == @jobs[index].name)
  Booking { crew: try @crews.find_where(crew => crew.name == row.crew), start: row.climb_at }
}

pub fn Farm.begun(self, index: Int) -> Begun? {
  (row, now) = (try @row(index), try @now)
  if row.start >= now { return none }
  pasted = try @promises.first_where(each => each.job == @jobs[index].name)
  visit = Begun {
    crew: row.crew,
    climb_at: row.start,
    status: @status(@jobs[index], row.start, now),
    landed_at: @known_landing(pasted),
    was_in_danger: pasted.was_in_danger,
  }

  if visit.landed_at is not none { return Begun { ..visit, status: :past } }
  if pasted.was_in_danger and visit.status == :past { return Begun { ..visit, status: :in_danger } }
  :recalled(latest) = visit.status else return visit
  var best = visit, run_start = now
  for stop in now..latest + 1 {
    if not @gets_down(@jobs[index], row.start, now, stop) {
      run_start = stop + 1
      continue
    }

    spare_minutes = min(@margin, stop - run_start)
    if spare_minutes >= best.spare_minutes {
      best = Begun { ..visit, status: :recalled(stop - spare_minutes), spare_minutes }
    }
  }

  best
}

fn Farm.status(self, job: Job, climb_at: Int, now: Int) -> Status {
  planned = climb_at + length(job) - job.descent.minutes
  if climb_at + length(job) <= now { return :past }
  if @gets_down(job, climb_at, now, planned) { return :under_way }
  for stop in reverse now..planned + 1 {
    if @gets_down(job, climb_at, now, stop) { return :recalled(stop) }
  }

  :in_danger
}

// Follows a crew that starts down at `stop`, a minute at a time.
pub fn Farm.gets_down(self, job: Job, climb_at: Int, now: Int, stop: Int) -> Bool {
  for minute in now..stop + job.descent.minutes {
    stage = if minute >= stop {
      job.descent
    } else if minute - climb_at < job.climb.minutes {
      job.climb
    } else {
      job.work
    }

    if not @is_calm(minute, stage.wind_limit) { return false }
  }

  true
}

// The crew suits the job, and can get there from where it is.
pub fn Farm.is_open(self, crew: Int, job: Job, start: Int) -> Bool {
  now = @now else return @suits(@crews[crew], job, start)
  start >= now and @crews[crew].shifts.any(shift => {
    if not @suits(Crew { ..@crews[crew], shifts: [shift] }, job, start) { return false }
    whole = joined(@crews[crew], shift)
    if @heading_for(crew, now) is some((climb_at, index)) and whole.start <= climb_at < whole.end {
      climb_at + @trip(@jobs[index].turbine, job.turbine) <= start
    } else {
      now + @trip(@whereabouts(crew, whole, now), job.turbine) <= start
    }
  })
}

// Returns the climb and the job of the crew's earliest promise that's in a shift and hasn't begun.
pub fn Farm.next_promise(self, crew: Int, now: Int) -> (Int, Int)? {
  var ahead = List<(Int, Int)>()
  for index in 0..@jobs.size {
    row = @row(index) else continue
    if row.crew == crew and row.start >= now and shift_at(@crews[crew], row.start) is not none {
      ahead.push((row.start, index))
    }
  }

  ahead.min()
}

// The same, if the crew is on its way there.
pub fn Farm.heading_for(self, crew: Int, now: Int) -> (Int, Int)? {
  (climb_at, index) = try @next_promise(crew, now)
  turbine = @jobs[index].turbine
  whole = joined(@crews[crew], try shift_at(@crews[crew], climb_at))
  if climb_at - now >= @trip(@whereabouts(crew, whole, now), turbine) { return none }
  for other, job in @jobs {
    if @row(other)?.crew != crew { continue }
    visit = @begun(other) else continue
    if visit.status == :in_danger or climb_at - @down_at(other) < @trip(job.turbine, turbine) {
      return none
    }
  }

  (climb_at, index)
}

fn shift_at(crew: Crew, minute: Int) -> Shift? {
  crew.shifts.first_where(shift => shift.start <= minute < shift.end)
}

// Returns when a begun job's crew landed, or else when it's due down.
fn Farm.down_at(self, index: Int) -> Int {
  row = @promises.first_where(each => each.job == @jobs[index].name) else panic("it has begun")
  @known_landing(row) else (row.climb_at + length(@jobs[index]))
}

// Grows a shift until it holds every other that overlaps it.
fn joined(crew: Crew, shift: Shift) -> Shift {
  for other in crew.shifts {
    both = Shift { start: min(shift.start, other.start), end: max(shift.end, other.end) }
    if other.start < shift.end and shift.start < other.end and both != shift {
      return joined(crew, both)
    }
  }

  shift
}

fn Farm.whereabouts(self, crew: Int, shift: Shift, now: Int) -> Text {
  var visited = List<(Int, Int, Int)>()
  for index, job in @jobs {
    row = @row(index) else continue
    if row.crew == crew and shift.start <= row.start < min(now, shift.end) {
      visited.push((row.start, @down_at(index), index))
    }
  }

  if visited.max() is some(last) { @jobs[last.2].turbine } else { @crews[crew].base }
}

// Returns why the job's promise has to be broken, given the other outcomes.
pub fn Farm.breach(self, outcomes: [Outcome], index: Int, row: Booking) -> Breach? {
  job = @jobs[index]
  if @calm_stages(job, row.start).has(false) { return :weather }
  if not @suits(@crews[row.crew], job, row.start) { return :crew }
  rivals = @obstacles(outcomes, index, row.crew, row.start).filter(other => {
    :booked(visit) = outcomes[other] else return true
    if @jobs[other].priority != job.priority { return @jobs[other].priority < job.priority }
    is_kept = @row(other) == Booking { crew: visit.crew, start: visit.climb_at }
    is_kept and (visit.climb_at, other) < (row.start, index)
  })

  if rivals.is_empty() { none } else { :clash(rivals.map(rival => Size(rival))) }
}

// Returns the other jobs whose visits leave no room for this one.
pub fn Farm.obstacles(self, outcomes: [Outcome], index: Int, crew: Int, start: Int) -> List<Int> {
  job = @jobs[index]
  var found = List<Int>()
  for other, outcome in outcomes {
    turbine = @jobs[other].turbine
    if outcome is :begun(held) and (held.crew == crew or turbine == job.turbine) {
      time_after = start - @down_at(other)
      if held.status == :in_danger or time_after < @trip(turbine, job.turbine) { found.push(other) }
    }

    :booked(visit) = outcome else continue
    if other == index or (visit.crew != crew and turbine != job.turbine) { continue }
    time_between = max(start - visit.down_at, visit.climb_at - start - length(job))
    if time_between < @trip(turbine, job.turbine) { found.push(other) }
  }

  found
}

// Returns those of them that this job has to give way to.
pub fn Farm.rivals(self, outcomes: [Outcome], index: Int, crew: Int, start: Int) -> List<Int> {
  @obstacles(outcomes, index, crew, start)
    .filter(other => outcomes[other] is :begun(_) or @jobs[other].priority <= @jobs[index].priority)
}

// Returns the climbs that a reason considers.
pub fn Farm.starts(self) -> List<Int> {
  List.filled_by(horizon + 5, i => i - 5).filter(start => start >= (@now else start))
}

// Returns the name of the outcome that the job should have, and its start if it should be booked.
pub fn Farm.expected(self, outcomes: [Outcome], index: Int) -> (Text, Int?) {
  job = @jobs[index]
  if @begun(index) is not none { return ("begun", none) }
  if @row(index) is some(row) and @breach(outcomes, index, row) is none {
    return ("booked", row.start)
  }

  var has_opening = false
  for start in 0..horizon {
    for crew in 0..@crews.size {
      if not @is_open(crew, job, start) { continue }
      has_opening = true
      if @rivals(outcomes, index, crew, start) == [] { return ("booked", start) }
    }
  }

  weather = @starts().map(start => @calm_stages(job, start))
  if has_opening { return ("crowded out", none) }
  if not @crews.any(crew => has_skills(crew, job)) { return ("skills", none) }
  if weather.has([true, true, true]) { return ("shifts", none) }
  if weather.has([true, true, false]) { return ("descent", none) }
  if weather.any(calm => calm[1]) { ("climb", none) } else { ("work", none) }
}

// Books the jobs by priority, with promises first and then as listed, with no search.
pub fn Farm.usual_plan(self) -> List<Outcome> {
  // Any reason will do here, since only the visits are compared.
  var outcomes = List<Outcome>.filled(@jobs.size, :left_out(:no_qualified_crew))
  for index, edit outcome in outcomes {
    if @begun(index) is some(visit) { outcome = :begun(visit) }
  }

  for priority in 1..=3 {
    for climb_at in 0..horizon {
      for index, job in @jobs {
        if job.priority != priority or outcomes[index] is :begun(_) { continue }
        if @row(index) is some(row)
            and row.start == climb_at
            and @breach(outcomes, index, row) is none {
          outcomes[index] = :booked(@visit(job, row.crew, climb_at))
        }
      }
    }

    for index, job in @jobs {
      if outcomes[index] is not :left_out(_) { continue }
      if job.priority == priority and @usual_visit(outcomes, index) is some(visit) {
        outcomes[index] = :booked(visit)
      }
    }
  }

  outcomes
}

fn Farm.usual_visit(self, outcomes: [Outcome], index: Int) -> Visit? {
  job = @jobs[index]
  crews =
    List<Size>.filled_by(@crews.size, crew => crew).sorted_by(crew => @crews[crew].skills.size)
  for climb_at in 0..horizon {
    for crew in crews {
      if not @is_open(crew, job, climb_at) { continue }
      if @obstacles(outcomes, index, crew, climb_at) == [] { return @visit(job, crew, climb_at) }
    }
  }

  none
}

pub fn Farm.visit(self, job: Job, crew: Size, climb_at: Int) -> Visit {
  down_at = climb_at + length(job)
  descend_at = down_at - job.descent.minutes
  work_at = descend_at - job.work.minutes
  window_closes = @calm_until(descend_at, job.descent.wind_limit)
  Visit { crew, climb_at, work_at, descend_at, down_at, window_closes }
}

pub fn Farm.calm_until(self, start: Int, limit: F64) -> Int {
  var minute = start
  while @is_calm(minute, limit) { minute += 1 }
  minute
}
