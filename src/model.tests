// Checks plans for small random farms against a slow model, which tries every minute. The model is
// written from the spec, the ticket and the README, and calls none of the planner's code.
import random
import ./crews { Crew, Shift }
import ./forecast { Forecast, Reading, Speed }
import ./jobs { Job, Stage }
import ./planner { Outcome, Visit, changes, plan }
import ./progress { Begun, Status }
import ./promises { Breach, Change }
import ./reasons { Reason }
import ./request { Booking, Promise, Request }
import ./site { Route, Site }

const horizon = 70
const max_step = 6
const usual_travel = 2
const places: List<Text> = ["quay", "T1", "T2", "T3"]

data Farm {
  readings: List<Reading>,
  routes: List<Route>,
  crews: List<Crew>,
  jobs: List<Job>,
  now: Int? = none,
  promises: List<Promise> = [],
  margin: Int = 0,
}

// Readings are uneven and shuffled, shifts may overlap, and a detour may beat a direct route.
fn random_farm(seed: u64) -> Farm {
  var rng = random.new(seed)
  var farm = Farm { readings: [], routes: [], crews: [], jobs: [] }
  var at = rng.below(5)
  while at < horizon {
    wind: Speed? = if rng.below(15) == 0 { none } else { F64(rng.below(10)) }
    farm.readings.push(Reading { at, wind })
    at += 1 + rng.below(max_step + 1)
  }

  rng.shuffle(edit farm.readings)
  for to in 1..places.size {
    for from in 0..to {
      route = Route { from: places[from], to: places[to], minutes: rng.below(8) }
      if rng.below(2) == 0 { farm.routes.push(route) }
    }
  }

  for i in 0..1 + rng.below(3) { farm.crews.push(random_crew(edit rng, "crew {i}")) }
  for i in 0..1 + rng.below(8) { farm.jobs.push(random_job(edit rng, "job {i}")) }
  farm
}

fn random_crew(edit rng: random.Rng, name: Str) -> Crew {
  var shifts = List<Shift>()
  for _ in 0..1 + rng.below(2) {
    start = rng.below(30)
    shifts.push(Shift { start, end: start + 1 + rng.below(50) })
  }

  Crew { name, base: places[rng.below(2)], skills: random_skills(edit rng, 3), shifts }
}

fn random_job(edit rng: random.Rng, name: Str) -> Job {
  Job {
    name,
    turbine: places[1 + rng.below(3)],
    priority: 1 + rng.below(3),
    skills: random_skills(edit rng, 1),
    climb: random_stage(edit rng, 4),
    work: random_stage(edit rng, 10),
    descent: random_stage(edit rng, 4),
  }
}

fn random_skills(edit rng: random.Rng, chances_in_four: Int) -> List<Text> {
  var skills = List<Text>()
  for skill in ["rope", "wiring"] {
    if rng.below(4) < chances_in_four { skills.push(skill) }
  }

  skills
}

fn random_stage(edit rng: random.Rng, longest: Int) -> Stage {
  Stage { minutes: 1 + rng.below(longest), wind_limit: F64(5 + rng.below(7)) }
}

// The promises mostly come from a real plan. Then the wind changes, and new jobs come in.
fn random_replan(seed: u64) -> Farm {
  var farm = random_farm(seed), rng = random.new(seed +% 1)
  farm.promises = farm.promises_of(plan(farm.request())).filter(_ => rng.below(6) > 0)
  for edit reading in farm.readings {
    if rng.below(10) == 0 { reading.wind = F64(rng.below(13)) }
  }

  for i in 0..rng.below(6) { farm.jobs.push(random_job(edit rng, "new job {i}")) }
  for job in farm.jobs {
    if farm.promises.any(row => row.job == job.name) or rng.below(2) == 0 { continue }
    crew = farm.crews[rng.below(farm.crews.size)].name
    farm.promises.push(Promise { job: job.name, crew, climb_at: 2 * rng.below(25) })
  }

  rng.shuffle(edit farm.promises)
  farm.now = rng.below(45) - 5
  farm.margin = rng.below(3) * rng.below(8)
  farm.add_news(edit rng)
  farm
}

// Some crews land early or late, and some were in danger.
fn Farm.add_news(edit self, edit rng: random.Rng) {
  for edit row in @promises {
    if rng.below(4) == 0 { row.landed_at = row.climb_at + 1 + rng.below(20) }
    row.was_in_danger = rng.below(8) == 0
  }
}

// A landing is only known once it has happened.
fn Farm.rows_at(self, now: Int) -> List<Promise> {
  @promises.map(row => Promise {
    ..row,
    landed_at: if (row.landed_at else now) <= now { row.landed_at } else { none },
  })
}

fn Farm.request(self) -> Request {
  site = Site.new(places, usual_travel, @routes)
  request = Request.new(Forecast.new(@readings, max_step), site, @crews, @jobs, @margin)
  if @now is some(now) { request.as_of(now, @rows_at(now)) } else { request }
}

fn Farm.promises_of(self, outcomes: [Outcome]) -> List<Promise> {
  var rows = List<Promise>()
  for index, outcome in outcomes {
    :booked(visit) = outcome else continue
    rows.push(Promise {
      job: @jobs[index].name,
      crew: @crews[visit.crew].name,
      climb_at: visit.climb_at,
    })
  }

  rows
}

fn Farm.is_calm(self, minute: Int, limit: F64) -> Bool {
  before = @readings.filter(r => r.at <= minute).max_by(r => r.at) else return false
  after = @readings.filter(r => r.at > minute).min_by(r => r.at) else return false
  after.at - before.at <= max_step and max(before.wind else limit, after.wind else limit) < limit
}

// Returns whether the climb, the work and the descent each have calm weather.
fn Farm.calm_stages(self, job: Job, start: Int) -> List<Bool> {
  var minute = start, calm = List<Bool>()
  for stage in [job.climb, job.work, job.descent] {
    calm.push(
      List.filled_by(stage.minutes, i => @is_calm(minute + i, stage.wind_limit)).all(ok => ok)
    )
    minute += stage.minutes
  }

  calm
}

fn Farm.trip(self, a: Str, b: Str) -> Int {
  route = @routes.first_where(r => (r.from == a and r.to == b) or (r.from == b and r.to == a))
  if a == b { 0 } else { route?.minutes else usual_travel }
}

fn length(job: Job) -> Int {
  [job.climb, job.work, job.descent].sum(stage => Int(stage.minutes))
}

fn has_skills(crew: Crew, job: Job) -> Bool { Set.of(crew.skills).has_all(Set.of(job.skills)) }

fn Farm.suits(self, crew: Crew, job: Job, start: Int) -> Bool {
  trip = @trip(crew.base, job.turbine)
  has_skills(crew, job)
    and crew.shifts.any(
      shift => start - trip >= shift.start and shift.end - trip >= start + length(job)
    )
    and @calm_stages(job, start) == [true, true, true]
}

// Returns the job's row, whether or not it has begun.
fn Farm.row(self, index: Int) -> Booking? {
  row = try @promises.first_where(each => each.job == @jobs[index].name)
  Booking { crew: try @crews.find_where(crew => crew.name == row.crew), start: row.climb_at }
}

fn Farm.begun(self, index: Int) -> Begun? {
  (row, now) = (try @row(index), try @now)
  if row.start >= now { return none }
  pasted = copy try @rows_at(now).first_where(each => each.job == @jobs[index].name)
  visit = Begun {
    crew: row.crew,
    climb_at: row.start,
    status: @status(@jobs[index], row.start, now),
    landed_at: pasted.landed_at,
    was_in_danger: pasted.was_in_danger,
  }

  if pasted.landed_at is not none { return Begun { ..visit, status: :past } }
  if pasted.was_in_danger and visit.status == :past { return Begun { ..visit, status: :in_danger } }
  :recalled(latest) = visit.status else return visit
  var best = visit, run_start = now
  for stop in now..latest + 1 {
    if not @gets_down(@jobs[index], row.start, now, stop) {
      run_start = stop + 1
      continue
    }

    spare_minutes = min(@margin, stop - run_start)
    if spare_minutes >= best.spare_minutes {
      best = Begun { ..visit, status: :recalled(stop - spare_minutes), spare_minutes }
    }
  }

  best
}

fn Farm.status(self, job: Job, climb_at: Int, now: Int) -> Status {
  planned = climb_at + length(job) - job.descent.minutes
  if climb_at + length(job) <= now { return :past }
  if @gets_down(job, climb_at, now, planned) { return :under_way }
  for stop in reverse now..planned + 1 {
    if @gets_down(job, climb_at, now, stop) { return :recalled(stop) }
  }

  :in_danger
}

// Follows a crew that starts down at `stop`, a minute at a time.
fn Farm.gets_down(self, job: Job, climb_at: Int, now: Int, stop: Int) -> Bool {
  for minute in now..stop + job.descent.minutes {
    stage = if minute >= stop {
      job.descent
    } else if minute - climb_at < job.climb.minutes {
      job.climb
    } else {
      job.work
    }

    if not @is_calm(minute, stage.wind_limit) { return false }
  }

  true
}

// The crew suits the job, and can get there from where it is.
fn Farm.is_open(self, crew: Int, job: Job, start: Int) -> Bool {
  now = @now else return @suits(@crews[crew], job, start)
  start >= now and @crews[crew].shifts.any(shift => {
    if not @suits(Crew { ..@crews[crew], shifts: [shift] }, job, start) { return false }
    whole = joined(@crews[crew], shift)
    if @heading_for(crew, now) is some((climb_at, index)) and whole.start <= climb_at < whole.end {
      climb_at + @trip(@jobs[index].turbine, job.turbine) <= start
    } else {
      now + @trip(@whereabouts(crew, whole, now), job.turbine) <= start
    }
  })
}

// Returns the climb and the job of the crew's earliest promise that's in a shift and hasn't begun.
fn Farm.next_promise(self, crew: Int, now: Int) -> (Int, Int)? {
  var ahead = List<(Int, Int)>()
  for index in 0..@jobs.size {
    row = @row(index) else continue
    if row.crew == crew and row.start >= now and shift_at(@crews[crew], row.start) is not none {
      ahead.push((row.start, index))
    }
  }

  ahead.min()
}

// The same, if the crew is on its way there.
fn Farm.heading_for(self, crew: Int, now: Int) -> (Int, Int)? {
  (climb_at, index) = try @next_promise(crew, now)
  turbine = @jobs[index].turbine
  whole = joined(@crews[crew], try shift_at(@crews[crew], climb_at))
  if climb_at - now >= @trip(@whereabouts(crew, whole, now), turbine) { return none }
  for other, job in @jobs {
    if @row(other)?.crew != crew { continue }
    visit = @begun(other) else continue
    if visit.status == :in_danger or climb_at - @down_at(other) < @trip(job.turbine, turbine) {
      return none
    }
  }

  (climb_at, index)
}

fn shift_at(crew: Crew, minute: Int) -> Shift? {
  crew.shifts.first_where(shift => shift.start <= minute < shift.end)
}

// Returns when a begun job's crew landed, or else when it's due down.
fn Farm.down_at(self, index: Int) -> Int {
  row = @promises.first_where(each => each.job == @jobs[index].name) else panic("it has begun")
  if row.landed_at is some(landed_at) and @now is some(now) and landed_at <= now {
    return landed_at
  }

  row.climb_at + length(@jobs[index])
}

// Grows a shift until it holds every other that overlaps it.
fn joined(crew: Crew, shift: Shift) -> Shift {
  for other in crew.shifts {
    both = Shift { start: min(shift.start, other.start), end: max(shift.end, other.end) }
    if other.start < shift.end and shift.start < other.end and both != shift {
      return joined(crew, both)
    }
  }

  shift
}

fn Farm.whereabouts(self, crew: Int, shift: Shift, now: Int) -> Text {
  var visited = List<(Int, Int, Int)>()
  for index, job in @jobs {
    row = @row(index) else continue
    if row.crew == crew and shift.start <= row.start < min(now, shift.end) {
      visited.push((row.start, @down_at(index), index))
    }
  }

  if visited.max() is some(last) { @jobs[last.2].turbine } else { @crews[crew].base }
}

// Returns why the job's promise has to be broken, given the other outcomes.
fn Farm.breach(self, outcomes: [Outcome], index: Int, row: Booking) -> Breach? {
  job = @jobs[index]
  if @calm_stages(job, row.start).has(false) { return :weather }
  if not @suits(@crews[row.crew], job, row.start) { return :crew }
  rivals = @obstacles(outcomes, index, row.crew, row.start).filter(other => {
    :booked(visit) = outcomes[other] else return true
    if @jobs[other].priority != job.priority { return @jobs[other].priority < job.priority }
    is_kept = @row(other) == Booking { crew: visit.crew, start: visit.climb_at }
    is_kept and (visit.climb_at, other) < (row.start, index)
  })

  if rivals.is_empty() { none } else { :clash(rivals.map(rival => Size(rival))) }
}

// Returns the other jobs whose visits leave no room for this one.
fn Farm.obstacles(self, outcomes: [Outcome], index: Int, crew: Int, start: Int) -> List<Int> {
  job = @jobs[index]
  var found = List<Int>()
  for other, outcome in outcomes {
    turbine = @jobs[other].turbine
    if outcome is :begun(held) and (held.crew == crew or turbine == job.turbine) {
      time_after = start - @down_at(other)
      if held.status == :in_danger or time_after < @trip(turbine, job.turbine) { found.push(other) }
    }

    :booked(visit) = outcome else continue
    if other == index or (visit.crew != crew and turbine != job.turbine) { continue }
    time_between = max(start - visit.down_at, visit.climb_at - start - length(job))
    if time_between < @trip(turbine, job.turbine) { found.push(other) }
  }

  found
}

// Returns those of them that this job has to give way to.
fn Farm.rivals(self, outcomes: [Outcome], index: Int, crew: Int, start: Int) -> List<Int> {
  @obstacles(outcomes, index, crew, start)
    .filter(other => outcomes[other] is :begun(_) or @jobs[other].priority <= @jobs[index].priority)
}

// Returns the climbs that a reason considers.
fn Farm.starts(self) -> List<Int> {
  List.filled_by(horizon + 5, i => i - 5).filter(start => start >= (@now else start))
}

// Returns the name of the outcome that the job should have, and its start if it should be booked.
fn Farm.expected(self, outcomes: [Outcome], index: Int) -> (Text, Int?) {
  job = @jobs[index]
  if @begun(index) is not none { return ("begun", none) }
  if @row(index) is some(row) and @breach(outcomes, index, row) is none {
    return ("booked", row.start)
  }

  var has_opening = false
  for start in 0..horizon {
    for crew in 0..@crews.size {
      if not @is_open(crew, job, start) { continue }
      has_opening = true
      if @rivals(outcomes, index, crew, start) == [] { return ("booked", start) }
    }
  }

  weather = @starts().map(start => @calm_stages(job, start))
  if has_opening { return ("crowded out", none) }
  if not @crews.any(crew => has_skills(crew, job)) { return ("skills", none) }
  if weather.has([true, true, true]) { return ("shifts", none) }
  if weather.has([true, true, false]) { return ("descent", none) }
  if weather.any(calm => calm[1]) { ("climb", none) } else { ("work", none) }
}

// Books the jobs by priority, with promises first and then as listed, with no search.
fn Farm.usual_plan(self) -> List<Outcome> {
  // Any reason will do here, since only the visits are compared.
  var outcomes = List<Outcome>.filled(@jobs.size, :left_out(:no_qualified_crew))
  for index, edit outcome in outcomes {
    if @begun(index) is some(visit) { outcome = :begun(visit) }
  }

  for priority in 1..=3 {
    for climb_at in 0..horizon {
      for index, job in @jobs {
        if job.priority != priority or outcomes[index] is :begun(_) { continue }
        if @row(index) is some(row)
            and row.start == climb_at
            and @breach(outcomes, index, row) is none {
          outcomes[index] = :booked(@visit(job, row.crew, climb_at))
        }
      }
    }

    for index, job in @jobs {
      if outcomes[index] is not :left_out(_) { continue }
      if job.priority == priority and @usual_visit(outcomes, index) is some(visit) {
        outcomes[index] = :booked(visit)
      }
    }
  }

  outcomes
}

fn Farm.usual_visit(self, outcomes: [Outcome], index: Int) -> Visit? {
  job = @jobs[index]
  crews =
    List<Size>.filled_by(@crews.size, crew => crew).sorted_by(crew => @crews[crew].skills.size)
  for climb_at in 0..horizon {
    for crew in crews {
      if not @is_open(crew, job, climb_at) { continue }
      if @obstacles(outcomes, index, crew, climb_at) == [] { return @visit(job, crew, climb_at) }
    }
  }

  none
}

fn Farm.visit(self, job: Job, crew: Size, climb_at: Int) -> Visit {
  down_at = climb_at + length(job)
  descend_at = down_at - job.descent.minutes
  work_at = descend_at - job.work.minutes
  window_closes = @calm_until(descend_at, job.descent.wind_limit)
  Visit { crew, climb_at, work_at, descend_at, down_at, window_closes }
}

fn Farm.calm_until(self, start: Int, limit: F64) -> Int {
  var minute = start
  while @is_calm(minute, limit) { minute += 1 }
  minute
}

// Returns how many jobs of each priority are left out, the most urgent first.
fn Farm.losses(self, outcomes: [Outcome]) -> List<Int> {
  var counts = List.filled(3, 0)
  for index, outcome in outcomes {
    if outcome is :left_out(_) { counts[@jobs[index].priority - 1] += 1 }
  }

  counts
}

fn visits(outcomes: [Outcome]) -> List<Visit?> {
  outcomes.map(outcome => if outcome is :booked(visit) { some(visit) } else { none })
}

// Checks the times and the jobs that a reason names.
fn Farm.check_details(self, outcomes: [Outcome], index: Int, reason: Reason) {
  job = @jobs[index]
  starts = @starts()
  crews = List.filled_by(@crews.size, crew => crew)
  match reason {
    :no_time_to_descend(miss) => {
      expect miss.start
        == starts.first_where(start => @calm_stages(job, start) == [true, true, false])
      finished = miss.start + length(job) - job.descent.minutes
      expect miss.closes == @calm_until(finished, job.descent.wind_limit)
    }
    :no_crew_on_shift(first) => {
      expect first == starts.first_where(start => @calm_stages(job, start) == [true, true, true])
    }
    :crowded_out(opening, rivals) => {
      expect opening.start
        == starts.first_where(start => crews.any(crew => @is_open(crew, job, start)))
      expect @is_open(opening.crew, job, opening.start)
      expect rivals.map(rival => Int(rival))
        == @rivals(outcomes, index, opening.crew, opening.start)
    }
    else => {}
  }
}

fn summary(outcome: Outcome) -> (Text, Int?) {
  match outcome {
    :booked(visit) => ("booked", visit.climb_at)
    :left_out(:crowded_out(_, _)) => ("crowded out", none)
    :left_out(:no_qualified_crew) => ("skills", none)
    :left_out(:no_crew_on_shift(_)) => ("shifts", none)
    :left_out(:no_time_to_descend(_)) => ("descent", none)
    :left_out(:no_window_for_climb) => ("climb", none)
    :left_out(:no_window_for_work) => ("work", none)
    :begun(_) => ("begun", none)
  }
}

// Returns the names of the plan's outcomes, and one more if the search changed the plan.
fn check_farm(farm: Farm) -> List<Text> {
  outcomes = plan(farm.request())
  expect outcomes.size == farm.jobs.size
  for index, outcome in outcomes {
    expect summary(outcome) == farm.expected(outcomes, index)
    if outcome is :left_out(reason) { farm.check_details(outcomes, index, reason) }
    if outcome is :begun(visit) { expect visit == farm.begun(index) }
    :booked(visit) = outcome else continue
    job = farm.jobs[index]
    if farm.row(index) is some(row) and farm.breach(outcomes, index, row) is none {
      expect visit.crew == row.crew
    } else {
      expect farm.is_open(visit.crew, job, visit.climb_at)
    }

    expect visit == farm.visit(job, visit.crew, visit.climb_at)
    expect farm.suits(farm.crews[visit.crew], job, visit.climb_at)
    expect farm.obstacles(outcomes, index, visit.crew, visit.climb_at) == []
  }

  var names = outcomes.map(outcome => summary(outcome).0)
  usual = farm.usual_plan()
  if visits(outcomes) != visits(usual) {
    expect farm.losses(outcomes) < farm.losses(usual)
    names.push("gained by the search")
  }

  names
}

test "a plan agrees with the model" (seed: u64) { _ = check_farm(random_farm(seed)) }

test "the random farms reach every kind of outcome, and a plan that the search improves" {
  var seen = Set<Text>()
  for seed in 0..200 { seen.extend(check_farm(random_farm(u64(seed)))) }
  expect seen.size == 8
}

// Also returns the names of the statuses and the breaches.
fn check_replan(farm: Farm) -> List<Text> {
  outcomes = plan(farm.request())
  var names = check_farm(farm), broken = List<Change>()
  for job, outcome in outcomes {
    if outcome is :begun(visit) {
      names.push("{visit.status}".cut('(').0)
    } else if farm.row(job) is some(promised)
        and farm.breach(outcomes, job, promised) is some(why) {
      broken.push(Change { job, promised, why })
      names.push("{why}".cut('(').0)
    }
  }

  expect changes(farm.request(), outcomes) == broken
  names
}

test "a replan agrees with the model" (seed: u64) { _ = check_replan(random_replan(seed)) }

test "the random replans reach every kind of outcome, status and breach" {
  var seen = Set<Text>()
  for seed in 0..300 { seen.extend(check_replan(random_replan(u64(seed)))) }
  expect seen.size == 9 + 4 + 3
}

// The wind is light, the jobs are short, and each crew has every skill and several shifts that may
// overlap or touch. So it's mostly where a crew is that decides when it can start.
fn random_busy_day(seed: u64) -> Farm {
  var farm = random_farm(seed), rng = random.new(seed +% 2)
  farm.readings = List.filled_by(12, i => Reading { at: i * max_step, wind: 0.0 })
  for edit crew in farm.crews {
    crew.skills = ["rope", "wiring"]
    crew.shifts = List.filled_by(1 + rng.below(5), _ => {
      start = 5 * rng.below(6)
      Shift { start, end: start + 5 + 5 * rng.below(6) }
    })
  }

  now = 10 + rng.below(20)
  for edit job in farm.jobs {
    job.work.minutes = 1
    crew = farm.crews[rng.below(farm.crews.size)].name
    climb_at = if rng.below(2) == 0 { rng.below(now) } else { now + rng.below(5) }
    if rng.below(3) > 0 {
      farm.promises.push(Promise { job: job.name, crew, climb_at })
    }
  }

  farm.add_news(edit rng)
  Farm { ..farm, now }
}

test "a crew sets out from where the model puts it" (seed: u64) {
  for day in 0..5 { _ = check_replan(random_busy_day(seed *% 5 +% u64(day))) }
}

// Checks the plan with a margin against the one without, and returns how each recalled crew fared.
fn check_margin(farm: Farm, margin: Int) -> List<Text> {
  (plain, cautious) = (Farm { ..farm, margin: 0 }, Farm { ..farm, margin })
  (before, after) = (plan(plain.request()), plan(cautious.request()))
  expect changes(cautious.request(), after) == changes(plain.request(), before)
  var names = List<Text>()
  for index, outcome in before {
    if outcome is :begun(visit) and visit.status is :recalled(latest) and farm.now is some(now) {
      :begun(called) = after[index] else panic("the visit has still begun")
      :recalled(by) = called.status else panic("the crew is still recalled")
      last = by + called.spare_minutes
      expect now <= by <= last <= min(latest, by + margin)
      for stop in by..=last {
        expect farm.gets_down(farm.jobs[index], visit.climb_at, now, stop)
      }

      expect called == Begun { ..visit, status: :recalled(by), spare_minutes: last - by }
      expect called == cautious.begun(index)
      names.push(if last - by == margin { "whole" } else if by == now { "now" } else { "wind" })
      if last < latest { names.push("an earlier run") }
    } else {
      expect after[index] == outcome
    }
  }

  names
}

// Few crews are aloft at any one time, so this replans all through the day.
fn check_margin_all_day(seed: u64) -> List<Text> {
  (farm, margin) = (random_replan(seed), 1 + Int(seed % 12))
  var names = check_margin(random_farm(seed), margin)
  for now in 0..horizon by 3 { names.extend(check_margin(Farm { ..farm, now }, margin)) }
  names + check_margin(random_recall(seed), margin)
}

// One crew is aloft, and can work on through wind that it couldn't descend in. So it often has
// several runs of safe times to start down.
fn random_recall(seed: u64) -> Farm {
  farm = random_farm(seed)
  job = Job {
    ..farm.jobs[0],
    work: Stage { minutes: horizon, wind_limit: 10.0 },
    descent: Stage { ..farm.jobs[0].descent, wind_limit: 8.0 },
  }

  row = Promise { job: job.name, crew: farm.crews[0].name, climb_at: 0 }
  Farm { ..farm, jobs: [job], promises: [row], now: 5 }
}

test "the margin changes nothing but a recalled crew's time to start down" (seed: u64) {
  _ = check_margin_all_day(seed)
}

test "the random replans reach a whole margin, one cut short by now or the wind, and an earlier run" {
  var seen = Set<Text>()
  for seed in 0..100 { seen.extend(check_margin_all_day(u64(seed))) }
  expect seen.size == 4
}

// Returns when each job starts, if only those of this priority or a more urgent one are asked for.
fn Farm.starts_through(self, priority: Int) -> Map<Text, Int> {
  jobs = @jobs.filter(job => job.priority <= priority)
  site = Site.new(places, usual_travel, @routes)
  var starts = Map<Text, Int>()
  for index, outcome in plan(Request.new(Forecast.new(@readings, max_step), site, @crews, jobs)) {
    if outcome is :booked(visit) { starts[jobs[index].name] = visit.climb_at }
  }

  starts
}

// The farm gets more jobs than usual, so that they compete.
test "less urgent jobs make no difference to whether or when a job is booked" (seed: u64) {
  var farm = random_farm(seed), rng = random.new(seed)
  for i in 0..12 { farm.jobs.push(random_job(edit rng, "extra job {i}")) }
  among_all = farm.starts_through(3)
  for priority in 1..=2 {
    alone = farm.starts_through(priority)
    for job in farm.jobs {
      if job.priority <= priority { expect among_all.get(job.name) == alone.get(job.name) }
    }
  }
}

fn Farm.with_only(self, keeps: fn(Int) -> Bool) -> Farm {
  var fewer = Farm { ..self, jobs: [], promises: [] }
  for index, job in @jobs {
    if not keeps(index) { continue }
    fewer.jobs.push(job)
    fewer.promises.extend(@promises.filter(row => row.job == job.name))
  }

  fewer
}

// Takes out the less urgent jobs that haven't begun. But a crew's next promise stays, if taking it
// out would change which job the crew is on its way to.
fn Farm.without_less_urgent(self, priority: Int) -> Farm {
  now = @now else panic("it's a replan")
  var kept = List.filled_by(@jobs.size, i => @jobs[i].priority <= priority or @begun(i) is not none)
  fewest = @with_only(index => kept[index])
  for crew in 0..@crews.size {
    before = @heading_for(crew, now).map(next => @jobs[next.1].name)
    after = fewest.heading_for(crew, now).map(next => fewest.jobs[next.1].name)
    if before != after and @next_promise(crew, now) is some(next) { kept[next.1] = true }
  }

  @with_only(index => kept[index])
}

test "less urgent jobs that haven't begun only matter by putting a crew on its way" (seed: u64) {
  var farm = if each(true, false) { random_replan(seed) } else { random_busy_day(seed) }
  var rng = random.new(seed)
  for i in 0..6 { farm.jobs.push(random_job(edit rng, "extra job {i}")) }
  among_all = farm.promises_of(plan(farm.request()))
  for priority in 1..=2 {
    fewer = farm.without_less_urgent(priority)
    alone = fewer.promises_of(plan(fewer.request()))
    for job in fewer.jobs {
      if job.priority > priority { continue }
      before = alone.first_where(row => row.job == job.name)
      after = among_all.first_where(row => row.job == job.name)
      expect after?.climb_at == before?.climb_at
      if before is some(visit) and farm.promises.has(visit) { expect after == before }
    }
  }
}

test "a plan that's fed back keeps every visit and adds none, whatever now is" (seed: u64) {
  var farm = random_farm(seed), rng = random.new(seed)
  for i in 0..rng.below(12) { farm.jobs.push(random_job(edit rng, "extra job {i}")) }
  first = plan(farm.request())
  farm.promises = farm.promises_of(first)
  for now in -1..horizon + 1 {
    request = Farm { ..farm, now }.request()
    second = plan(request)
    expect changes(request, second) == []
    for index, outcome in first {
      if outcome is :booked(visit) and visit.climb_at < now {
        status: Status = if visit.down_at <= now { :past } else { :under_way }
        expect second[index] == :begun(Begun { crew: visit.crew, climb_at: visit.climb_at, status })
      } else {
        expect second[index] == outcome or (second[index], outcome) is (:left_out(_), :left_out(_))
      }
    }
  }
}
