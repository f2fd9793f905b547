// Compares two plans for one random farm: with and without a margin, with and without its less
// urgent jobs, and before and after its plan is fed back.
import random
import /src/planner { changes, plan }
import /src/progress { Begun, Status }
import ./farms {
  promises_of, random_busy_day, random_farm, random_job, random_recall, random_replan, request_of,
}
import ./slow_model { Farm, horizon }

// Checks the plan with a margin against the one without, and returns how each recalled crew fared.
fn check_margin(farm: Farm, margin: Int) -> List<Text> {
  (plain, cautious) = (Farm { ..farm, margin: 0 }, Farm { ..farm, margin })
  (before, after) = (plan(request_of(plain)), plan(request_of(cautious)))
  expect changes(request_of(cautious), after) == changes(request_of(plain), before)
  var names = List<Text>()
  for index, outcome in before {
    if outcome is :begun(visit) and visit.status is :recalled(latest) and farm.now is some(now) {
      :begun(called) = after[index] else panic("the visit has still begun")
      :recalled(by) = called.status else panic("the crew is still recalled")
      last = by + called.spare_minutes
      expect now <= by <= last <= min(latest, by + margin)
      for stop in by..=last {
        expect farm.gets_down(farm.jobs[index], visit.climb_at, now, stop)
      }

      expect called == Begun { ..visit, status: :recalled(by), spare_minutes: last - by }
      expect called == cautious.begun(index)
      names.push(if last - by == margin { "whole" } else if by == now { "now" } else { "wind" })
      if last < latest { names.push("an earlier run") }
    } else {
      expect after[index] == outcome
    }
  }

  names
}

// Few crews are aloft at any one time, so this replans all through the day.
fn check_margin_all_day(seed: u64) -> List<Text> {
  (farm, margin) = (random_replan(seed), 1 + Int(seed % 12))
  var names = check_margin(random_farm(seed), margin)
  for now in 0..horizon by 3 { names.extend(check_margin(Farm { ..farm, now }, margin)) }
  names + check_margin(random_recall(seed), margin)
}

test "the margin changes nothing but a recalled crew's time to start down" (seed: u64) {
  _ = check_margin_all_day(seed)
}

test "the random replans reach a whole margin, one cut short by now or the wind, and an earlier run" {
  var seen = Set<Text>()
  for seed in 0..100 { seen.extend(check_margin_all_day(u64(seed))) }
  expect seen == Set<Text>.of(["whole", "now", "wind", "an earlier run"])
}

fn Farm.with_only(self, keeps: fn(Int) -> Bool) -> Farm {
  var fewer = Farm { ..self, jobs: [], promises: [] }
  for index, job in @jobs {
    if not keeps(index) { continue }
    fewer.jobs.push(job)
    fewer.promises.extend(@promises.filter(row => row.job == job.name))
  }

  fewer
}

// Returns when each job starts, if only those of this priority or a more urgent one are asked for.
fn Farm.starts_through(self, priority: Int) -> Map<Text, Int> {
  fewer = @with_only(index => @jobs[index].priority <= priority)
  Map.of(promises_of(fewer, plan(request_of(fewer))), row => (row.job, Int(row.climb_at)))
}

// The farm gets more jobs than usual, so that they compete.
test "less urgent jobs make no difference to whether or when a job is booked" (seed: u64) {
  var farm = random_farm(seed), rng = random.new(seed)
  for i in 0..12 { farm.jobs.push(random_job(edit rng, "extra job {i}")) }
  among_all = farm.starts_through(3)
  for priority in 1..=2 {
    alone = farm.starts_through(priority)
    for job in farm.jobs {
      if job.priority <= priority { expect among_all.get(job.name) == alone.get(job.name) }
    }
  }
}

// Takes out the less urgent jobs that haven't begun. But a crew's next promise stays, if taking it
// out would change which job the crew is on its way to.
fn Farm.without_less_urgent(self, priority: Int) -> Farm {
  now = @now else panic("it's a replan")
  var kept = List.filled_by(@jobs.size, i => @jobs[i].priority <= priority or @begun(i) is not none)
  fewest = @with_only(index => kept[index])
  for crew in 0..@crews.size {
    before = @heading_for(crew, now).map(next => @jobs[next.1].name)
    after = fewest.heading_for(crew, now).map(next => fewest.jobs[next.1].name)
    if before != after and @next_promise(crew, now) is some(next) { kept[next.1] = true }
  }

  @with_only(index => kept[index])
}

test "less urgent jobs that haven't begun only matter by putting a crew on its way" (seed: u64) {
  var farm = if each(true, false) { random_replan(seed) } else { random_busy_day(seed) }
  var rng = random.new(seed)
  for i in 0..6 { farm.jobs.push(random_job(edit rng, "extra job {i}")) }
  among_all = promises_of(farm, plan(request_of(farm)))
  for priority in 1..=2 {
    fewer = farm.without_less_urgent(priority)
    alone = promises_of(fewer, plan(request_of(fewer)))
    for job in fewer.jobs {
      if job.priority > priority { continue }
      before = alone.first_where(row => row.job == job.name)
      after = among_all.first_where(row => row.job == job.name)
      expect after?.climb_at == before?.climb_at
      if before is some(visit) and farm.promises.has(visit) { expect after == before }
    }
  }
}

test "a plan that's fed back keeps every visit and adds none, whatever now is" (seed: u64) {
  var farm = random_farm(seed), rng = random.new(seed)
  for i in 0..rng.below(12) { farm.jobs.push(random_job(edit rng, "extra job {i}")) }
  first = plan(request_of(farm))
  farm.promises = promises_of(farm, first)
  for now in -1..horizon + 1 {
    request = request_of(Farm { ..farm, now })
    second = plan(request)
    expect changes(request, second) == []
    for index, outcome in first {
      if outcome is :booked(visit) and visit.climb_at < now {
        status: Status = if visit.down_at <= now { :past } else { :under_way }
        expect second[index] == :begun(Begun { crew: visit.crew, climb_at: visit.climb_at, status })
      } else {
        expect second[index] == outcome or (second[index], outcome) is (:left_out(_), :left_out(_))
      }
    }
  }
}
