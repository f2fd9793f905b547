// Small random farms, and the requests that they make.
import random
import /src/crews { Crew, Shift }
import /src/forecast { Forecast, Reading, Speed }
import /src/jobs { Job, Stage }
import /src/planner { Outcome, plan }
import /src/request { Promise, Request }
import /src/site { Route, Site }
import ./slow_model { Farm, horizon, max_step, usual_travel }

const places: List<Text> = ["quay", "T1", "T2", "T3"]

pub fn request_of(farm: Farm) -> Request {
  site = Site.new(places, usual_travel, farm.routes)
  request =
    Request.new(Forecast.new(farm.readings, max_step), site, farm.crews, farm.jobs, farm.margin)
  now = farm.now else return request
  request.as_of(now, farm.promises.map(row => Promise {
    ..row,
    landed_at: farm.known_landing(row),
  }))
}

pub fn promises_of(farm: Farm, outcomes: [Outcome]) -> List<Promise> {
  var rows = List<Promise>()
  for index, outcome in outcomes {
    :booked(visit) = outcome else continue
    rows.push(Promise {
      job: farm.jobs[index].name,
      crew: farm.crews[visit.crew].name,
      climb_at: visit.climb_at,
    })
  }

  rows
}

// Readings are uneven and shuffled, shifts may overlap, and a detour may beat a direct route.
pub fn random_farm(seed: u64) -> Farm {
  var rng = random.new(seed)
  var farm = Farm { readings: [], routes: [], crews: [], jobs: [] }
  var at = rng.below(5)
  while at < horizon {
    wind: Speed? = if rng.below(15) == 0 { none } else { F64(rng.below(10)) }
    farm.readings.push(Reading { at, wind })
    at += 1 + rng.below(max_step + 1)
  }

  rng.shuffle(edit farm.readings)
  for to in 1..places.size {
    for from in 0..to {
      route = Route { from: places[from], to: places[to], minutes: rng.below(8) }
      if rng.below(2) == 0 { farm.routes.push(route) }
    }
  }

  for i in 0..1 + rng.below(3) { farm.crews.push(random_crew(edit rng, "crew {i}")) }
  for i in 0..1 + rng.below(8) { farm.jobs.push(random_job(edit rng, "job {i}")) }
  farm
}

fn random_crew(edit rng: random.Rng, name: Str) -> Crew {
  var shifts = List<Shift>()
  for _ in 0..1 + rng.below(2) {
    start = rng.below(30)
    shifts.push(Shift { start, end: start + 1 + rng.below(50) })
  }

  Crew { name, base: places[rng.below(2)], skills: random_skills(edit rng, 3), shifts }
}

pub fn random_job(edit rng: random.Rng, name: Str) -> Job {
  Job {
    name,
    turbine: places[1 + rng.below(3)],
    priority: 1 + rng.below(3),
    skills: random_skills(edit rng, 1),
    climb: random_stage(edit rng, 4),
    work: random_stage(edit rng, 10),
    descent: random_stage(edit rng, 4),
  }
}

fn random_skills(edit rng: random.Rng, chances_in_four: Int) -> List<Text> {
  var skills = List<Text>()
  for skill in ["rope", "wiring"] {
    if rng.below(4) < chances_in_four { skills.push(skill) }
  }

  skills
}

fn random_stage(edit rng: random.Rng, longest: Int) -> Stage {
  Stage { minutes: 1 + rng.below(longest), wind_limit: F64(5 + rng.below(7)) }
}

// The promises mostly come from a real plan. Then the wind changes, and new jobs come in.
pub fn random_replan(seed: u64) -> Farm {
  var farm = random_farm(seed), rng = random.new(seed +% 1)
  farm.promises = promises_of(farm, plan(request_of(farm))).filter(_ => rng.below(6) > 0)
  for edit reading in farm.readings {
    if rng.below(10) == 0 { reading.wind = F64(rng.below(13)) }
  }

  for i in 0..rng.below(6) { farm.jobs.push(random_job(edit rng, "new job {i}")) }
  for job in farm.jobs {
    if farm.promises.any(row => row.job == job.name) or rng.below(2) == 0 { continue }
    crew = farm.crews[rng.below(farm.crews.size)].name
    farm.promises.push(Promise { job: job.name, crew, climb_at: 2 * rng.below(25) })
  }

  rng.shuffle(edit farm.promises)
  farm.now = rng.below(45) - 5
  farm.margin = rng.below(3) * rng.below(8)
  farm.add_news(edit rng)
  farm
}

// Some crews land early or late, and some were in danger.
fn Farm.add_news(edit self, edit rng: random.Rng) {
  for edit row in @promises {
    if rng.below(4) == 0 { row.landed_at = row.climb_at + 1 + rng.below(20) }
    row.was_in_danger = rng.below(8) == 0
  }
}

// The wind is light, the jobs are short, and each crew has every skill and several shifts that may
// overlap or touch. So it's mostly where a crew is that decides when it can start.
pub fn random_busy_day(seed: u64) -> Farm {
  var farm = random_farm(seed), rng = random.new(seed +% 2)
  farm.readings = List.filled_by(12, i => Reading { at: i * max_step, wind: 0.0 })
  for edit crew in farm.crews {
    crew.skills = ["rope", "wiring"]
    crew.shifts = List.filled_by(1 + rng.below(5), _ => {
      start = 5 * rng.below(6)
      Shift { start, end: start + 5 + 5 * rng.below(6) }
    })
  }

  now = 10 + rng.below(20)
  for edit job in farm.jobs {
    job.work.minutes = 1
    crew = farm.crews[rng.below(farm.crews.size)].name
    climb_at = if rng.below(2) == 0 { rng.below(now) } else { now + rng.below(5) }
    if rng.below(3) > 0 {
      farm.promises.push(Promise { job: job.name, crew, climb_at })
    }
  }

  farm.add_news(edit rng)
  Farm { ..farm, now }
}

// One crew is aloft, and can work on through wind that it couldn't descend in. So it often has
// several runs of safe times to start down.
pub fn random_recall(seed: u64) -> Farm {
  farm = random_farm(seed)
  job = Job {
    ..farm.jobs[0],
    work: Stage { minutes: horizon, wind_limit: 10.0 },
    descent: Stage { ..farm.jobs[0].descent, wind_limit: 8.0 },
  }

  row = Promise { job: job.name, crew: farm.crews[0].name, climb_at: 0 }
  Farm { ..farm, jobs: [job], promises: [row], now: 5 }
}
