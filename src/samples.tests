// Short ways to build the values that tests in several modules need.
import ./forecast { Forecast, Reading, Speed }

// Returns a forecast with a reading for each hour, from minute 0.
pub fn hourly(winds: [Speed?]) -> Forecast {
  Forecast.new(List.filled_by(winds.size, hour => Reading { at: hour * 60, wind: winds[hour] }), 60)
}
