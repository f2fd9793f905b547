// Short ways to build the values that tests in several modules need.
import ./crews { Crew, Shift }
import ./forecast { Forecast, Reading, Speed }
import ./jobs { Job, Priority, Stage, StageMinutes }
import ./request { Promise, Request }
import ./site { Site }
import ./timeline { Minute }

// Returns a forecast with a reading for each hour, from minute 0.
pub fn hourly(winds: [Speed?]) -> Forecast {
  Forecast.new(List.filled_by(winds.size, hour => Reading { at: hour * 60, wind: winds[hour] }), 60)
}

// Returns a job with half an hour each for the climb and the descent, and a limit of 10 throughout.
pub fn sample_job(
  name: Str,
  turbine: Str = "T1",
  priority: Priority = 1,
  work: StageMinutes = 60,
) -> Job {
  ladder = Stage { minutes: 30, wind_limit: 10.0 }
  Job {
    name,
    turbine,
    priority,
    climb: ladder,
    work: Stage { minutes: work, wind_limit: 10.0 },
    descent: ladder,
  }
}

// Returns a site where every trip takes ten minutes.
pub fn sample_site() -> Site { Site.new(["quay", "T1", "T2", "T3"], 10) }

pub fn sample_crew(name: Str, skills: [Text] = [], shift_end: Minute = 720) -> Crew {
  Crew { name, base: "quay", skills, shifts: [Shift { start: 0, end: shift_end }] }
}

// Returns a request at the sample site, with the same light wind for this many hours.
pub fn calm_request(hours: Size, crews: [Crew], jobs: [Job]) -> Request {
  Request.new(hourly(List<Speed?>.filled(hours + 1, 5.0)), sample_site(), crews, jobs)
}

pub fn promise(job: Str, crew: Str, climb_at: Minute) -> Promise { Promise { job, crew, climb_at } }

// A request that uses every field. Its times are in the first hours of 1970, to keep minutes small.
pub const sample_json = """
  \{
    "forecast": \{"max_step_minutes": 180, "readings": [
      \{"at": "1970-01-01T00:00:00Z", "wind": 5.5},
      \{"at": "1970-01-01T03:00:00Z", "wind": 7},
      \{"at": "1970-01-01T04:00:00Z", "wind": null}
    ]},
    "site": \{"places": ["quay", "T1", "T2"], "travel_minutes": 10, "routes": [
      \{"from": "quay", "to": "T1", "minutes": 25}
    ]},
    "crews": [\{"name": "Ada", "base": "quay", "skills": ["oil"], "shifts": [
      \{"start": "1970-01-01T01:00:00+01:00", "end": "1970-01-01T09:00:00+01:00"}
    ]}],
    "jobs": [\{
      "name": "gearbox", "turbine": "T1", "priority": 2, "skills": ["oil"],
      "climb": \{"minutes": 20, "wind_limit": 12},
      "work": \{"minutes": 60, "wind_limit": 10},
      "descent": \{"minutes": 15, "wind_limit": 13}
    }]
  }
  """
