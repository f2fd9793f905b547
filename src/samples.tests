// Short ways to build the values that tests in several modules need.
import ./forecast { Forecast, Reading, Speed }
import ./jobs { Job, Priority, Stage, StageMinutes }

// Returns a forecast with a reading for each hour, from minute 0.
pub fn hourly(winds: [Speed?]) -> Forecast {
  Forecast.new(List.filled_by(winds.size, hour => Reading { at: hour * 60, wind: winds[hour] }), 60)
}

// Returns a job with half an hour each for the climb and the descent, and a limit of 10 throughout.
pub fn sample_job(
  name: Str,
  turbine: Str = "T1",
  priority: Priority = 1,
  work: StageMinutes = 60,
) -> Job {
  ladder = Stage { minutes: 30, wind_limit: 10.0 }
  Job {
    name,
    turbine,
    priority,
    climb: ladder,
    work: Stage { minutes: work, wind_limit: 10.0 },
    descent: ladder,
  }
}
