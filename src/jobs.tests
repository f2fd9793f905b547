import ./samples { hourly, sample_job }

// Returns the first and the last start of each run of safe ones.
fn starts(job: Job, winds: [Speed?]) -> List<(Int, Int)> {
  job.safe_starts(hourly(winds)).spans.map(span => (span.start, span.end - 1))
}

test "a job may start at any time that gets the crew down before the window closes" {
  expect starts(sample_job("oil"), [15.0, 5.0, 5.0, 5.0, 5.0, 15.0]) == [(60, 120)]
}

test "a job is refused if the work fits, but the descent is a minute too long" {
  // The window is closed by wind, by a gap, or by the end of the forecast.
  after = each<List<Speed?>>([15.0, 5.0], [none, 5.0], [])
  winds: List<Speed?> = [5.0, 5.0, 5.0]
  expect starts(sample_job("oil", work: 60), winds + after) == [(0, 0)]
  expect starts(sample_job("oil", work: 61), winds + after) == []
}

test "each stage is held to its own limit" {
  gentle = Stage { minutes: 60, wind_limit: 6.0 }
  job = sample_job("blade")
  winds: List<Speed?> = [8.0, 8.0, 8.0, 5.0, 5.0, 8.0, 8.0, 8.0]
  expect starts(Job { ..job, climb: gentle }, winds) == [(180, 180)]
  expect starts(Job { ..job, work: gentle }, winds) == [(150, 150)]
  expect starts(Job { ..job, descent: gentle }, winds) == [(90, 90)]
}
