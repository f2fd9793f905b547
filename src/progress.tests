import ./jobs { Stage }
import ./samples { hourly, sample_job }

// The crew hasn't landed, and wasn't in danger.
fn by_forecast(
  job: Job,
  forecast: Forecast,
  climb_at: Int,
  now: Int,
  margin: Minutes,
) -> (Status, Int) {
  Outlook { job, forecast, climb_at, now }.status(none, false, margin)
}

// The job climbs from 30 to 90, works until 210 and is down at 240.
fn progress_at(now: Int, winds: [Speed?], margin: Minutes) -> (Status, Int) {
  job = Job {
    ..sample_job("oil"),
    climb: Stage { minutes: 60, wind_limit: 11.0 },
    work: Stage { minutes: 120, wind_limit: 9.0 },
    descent: Stage { minutes: 30, wind_limit: 13.0 },
  }

  by_forecast(job, hourly(winds), 30, now, margin)
}

fn status_at(now: Int, winds: [Speed?]) -> Status { progress_at(now, winds, 0).0 }

test "a visit is past from the minute that it's down, whatever the weather" {
  expect status_at(240, []) == :past
  expect status_at(239, []) == :in_danger
}

test "a visit is under way if the rest of it is safe, whatever the wind was before" {
  expect status_at(each(120, 210, 239), [20.0, none, 5.0, 5.0, 5.0]) == :under_way
  expect status_at(119, [20.0, none, 5.0, 5.0, 5.0]) == :in_danger
}

test "a crew is recalled when the wind stops the climb or the work" {
  expect status_at(40, [5.0, 5.0, 11.0, 5.0, 5.0]) == :recalled(60)
  expect status_at(40, [5.0, 5.0, 10.0, 5.0, 5.0]) == :recalled(90)
  expect status_at(40, [5.0, 5.0, 5.0, 9.0, 5.0]) == :recalled(120)
  expect status_at(130, [5.0, 5.0, 5.0, 9.0, 5.0]) == :recalled(130)
}

test "a crew is recalled in time for a whole descent, and is in danger a minute later" {
  // The window is closed by wind, by a gap, or by the end of the forecast.
  after = each<List<Speed?>>([13.0, 5.0], [none, 5.0], [])
  winds: List<Speed?> = [5.0, 5.0, 5.0, 5.0]
  expect status_at(each(40, 150), winds + after) == :recalled(150)
  expect status_at(each(151, 210, 211), winds + after) == :in_danger
}

test "a crew may work on through wind that it couldn't descend in, to a later window" {
  job = Job { ..sample_job("oil", work: 300), descent: Stage { minutes: 30, wind_limit: 6.0 } }
  forecast = hourly([5.0, 5.0, 8.0, 5.0, 5.0, 20.0, 20.0])
  expect by_forecast(job, forecast, 0, each(10, 100), 0) == (:recalled(210), 0)
}

test "the margin calls a crew down earlier, but not before now" {
  winds: List<Speed?> = [5.0, 5.0, 5.0, 5.0, 13.0]
  expect progress_at(100, winds, 15) == (:recalled(135), 15)
  expect progress_at(40, winds, 100) == (:recalled(50), 100)
  expect progress_at(100, winds, each(50, 51, 5_259_491_999)) == (:recalled(100), 50)
  expect progress_at(150, winds, 15) == (:recalled(150), 0)
}

test "the margin is only for a crew that's recalled anyway" {
  // The forecast ends at the very minute that the crew is down.
  calm: List<Speed?> = [5.0, 5.0, 5.0, 5.0, 5.0]
  expect progress_at(each(100, 210, 239), calm, 60) == (:under_way, 0)
  expect progress_at(240, calm, 60) == (:past, 0)
  expect progress_at(151, calm[..4], 60) == (:in_danger, 0)
}

test "the margin never sends a crew down in wind that's too strong for the descent" {
  // It's safe to start down until 30, and then from 180 to 210.
  job = Job { ..sample_job("oil", work: 300), descent: Stage { minutes: 30, wind_limit: 6.0 } }
  forecast = hourly([5.0, 5.0, 8.0, 5.0, 5.0, 20.0, 20.0])
  expect by_forecast(job, forecast, 0, 10, each(30, 31, 179, 180, 500)) == (:recalled(180), 30)

  // Nor is the crew sent down at once, if that wind is blowing now.
  expect by_forecast(job, forecast, 0, 100, 500) == (:recalled(180), 30)
}

test "the run that gives the most of the margin is taken, and the latest on a tie" {
  // It's safe to start down from 10 to 90, and then from 240 to 270.
  job = Job { ..sample_job("oil", work: 400), descent: Stage { minutes: 30, wind_limit: 6.0 } }
  forecast = hourly([5.0, 5.0, 5.0, 8.0, 5.0, 5.0, 20.0])
  expect by_forecast(job, forecast, 0, 10, 0) == (:recalled(270), 0)
  expect by_forecast(job, forecast, 0, 10, 30) == (:recalled(240), 30)
  expect by_forecast(job, forecast, 0, 10, 31) == (:recalled(59), 31)
  expect by_forecast(job, forecast, 0, 10, 500) == (:recalled(10), 80)

  // Only the part of a run that's still to come counts.
  expect by_forecast(job, forecast, 0, 59, 500) == (:recalled(59), 31)
  expect by_forecast(job, forecast, 0, 60, 500) == (:recalled(240), 30)
}
