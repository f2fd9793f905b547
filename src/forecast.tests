import ./samples { hourly }

fn windows_of(forecast: Forecast, limit: Speed) -> List<(Int, Int)> {
  forecast.windows(limit).spans.map(span => (span.start, span.end))
}

test "a window runs from the first calm reading to the last" {
  expect windows_of(hourly([14.0, 5.0, 6.0, 7.0, 14.0, 5.0, 5.0]), 10.0) == [(60, 180), (300, 360)]
}

test "wind at the limit is too strong" {
  expect windows_of(hourly([9.99, 9.99, 10.0]), 10.0) == [(0, 60)]
}

test "a reading with no wind leaves a gap on both sides" {
  expect windows_of(hourly([5.0, 5.0, none, 5.0, 5.0]), 10.0) == [(0, 60), (180, 240)]
}

test "readings that are too far apart leave a gap, in whatever order they come" {
  readings = [121, 0, 181, 60].map(at => Reading { at, wind: 5.0 })
  expect windows_of(Forecast.new(readings, 60), 10.0) == [(0, 60), (121, 181)]
  expect windows_of(Forecast.new(readings, 61), 10.0) == [(0, 181)]
}

test "one reading or none makes no window" {
  expect windows_of(hourly([]), 10.0) == []
  expect windows_of(hourly([5.0]), 10.0) == []
}

test "two readings for one time are refused" {
  readings = [60, 0, 60].map(at => Reading { at, wind: 5.0 })
  expect Forecast.new(readings, 60) fails RepeatedReading { at: 60 }
}

test "a placeholder for missing data isn't a speed" {
  expect Speed.of(each(-999.0, 0.0 / 0.0, F64.infinity())) is none
}

test "a minute that isn't calm has its hazard named" {
  forecast = hourly([5.0, 5.0, 12.0, 5.0, none])
  expect forecast.hazard_at(59, 10.0) is none
  expect forecast.hazard_at(each(60, 179), 10.0) == :wind(12.0, 120)
  expect forecast.hazard_at(180, 10.0) == :gap
  expect forecast.hazard_at(each(-1, 240), 10.0) == :outside_forecast
  expect Forecast.new(forecast.readings, 59).hazard_at(0, 10.0) == :gap
}
