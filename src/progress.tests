import ./jobs { Stage }
import ./samples { hourly, sample_job }

// The job climbs from 30 to 90, works until 210 and is down at 240.
fn status_at(now: Int, winds: [Speed?]) -> Status {
  job = Job {
    ..sample_job("oil"),
    climb: Stage { minutes: 60, wind_limit: 11.0 },
    work: Stage { minutes: 120, wind_limit: 9.0 },
    descent: Stage { minutes: 30, wind_limit: 13.0 },
  }

  status_of(job, hourly(winds), 30, now)
}

test "a visit is past from the minute that it's down, whatever the weather" {
  expect status_at(240, []) == :past
  expect status_at(239, []) == :in_danger
}

test "a visit is under way if the rest of it is safe, whatever the wind was before" {
  expect status_at(each(120, 210, 239), [20.0, none, 5.0, 5.0, 5.0]) == :under_way
  expect status_at(119, [20.0, none, 5.0, 5.0, 5.0]) == :in_danger
}

test "a crew is recalled when the wind stops the climb or the work" {
  expect status_at(40, [5.0, 5.0, 11.0, 5.0, 5.0]) == :recalled(60)
  expect status_at(40, [5.0, 5.0, 10.0, 5.0, 5.0]) == :recalled(90)
  expect status_at(40, [5.0, 5.0, 5.0, 9.0, 5.0]) == :recalled(120)
  expect status_at(130, [5.0, 5.0, 5.0, 9.0, 5.0]) == :recalled(130)
}

test "a crew is recalled in time for a whole descent, and is in danger a minute later" {
  // The window is closed by wind, by a gap, or by the end of the forecast.
  after = each<List<Speed?>>([13.0, 5.0], [none, 5.0], [])
  winds: List<Speed?> = [5.0, 5.0, 5.0, 5.0]
  expect status_at(each(40, 150), winds + after) == :recalled(150)
  expect status_at(each(151, 210, 211), winds + after) == :in_danger
}

test "a crew may work on through wind that it couldn't descend in, to a later window" {
  job = Job { ..sample_job("oil", work: 300), descent: Stage { minutes: 30, wind_limit: 6.0 } }
  forecast = hourly([5.0, 5.0, 8.0, 5.0, 5.0, 20.0, 20.0])
  expect status_of(job, forecast, 0, each(10, 100)) == :recalled(210)
}
