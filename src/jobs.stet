// A maintenance job, and when the weather allows it.
import ./forecast { Forecast, Speed }
import ./timeline { Minutes, Times }

// 1 is the most urgent.
pub type Priority = Int where 1 <= it

pub type StageMinutes = Minutes where 1 <= it

pub data Stage { minutes: StageMinutes, wind_limit: Speed }

// The stages follow each other with no pause, so a crew never waits up a tower for the wind to
// drop.
pub data Job {
  name: Text,
  turbine: Text,
  priority: Priority,
  skills: List<Text> = [],
  climb: Stage,
  work: Stage,
  descent: Stage,
}

// The time from leaving the ground to being back on it.
pub fn Job.minutes(self) -> Int { @climb.minutes + @work.minutes + @descent.minutes }

pub spec fn Job.is_safe_at(self, forecast: Forecast, start: Int) -> Bool {
  at_top = start + @climb.minutes
  finished = at_top + @work.minutes
  forecast.stays_calm(start, at_top, @climb.wind_limit)
    and forecast.stays_calm(at_top, finished, @work.wind_limit)
    and forecast.stays_calm(finished, finished + @descent.minutes, @descent.wind_limit)
}

// Returns the times at which a crew could start to climb, and be back down before the window
// closes.
pub fn Job.safe_starts(self, forecast: Forecast) -> Times {
  claim every start: Int { result.has(start) == @is_safe_at(forecast, start) }

  @climb.calm_starts(forecast, 0)
    .intersection(@work.calm_starts(forecast, @climb.minutes))
    .intersection(@descent.calm_starts(forecast, @climb.minutes + @work.minutes))
}

// Returns the starts of a job for which this stage, which begins `delay` into it, has calm weather.
pub fn Stage.calm_starts(self, forecast: Forecast, delay: Int) -> Times {
  claim every start: Int {
    result.has(start) == forecast.stays_calm(start + delay, start + delay + @minutes, @wind_limit)
  }

  forecast.windows(@wind_limit).starts_that_fit(delay, @minutes)
}
