import ./samples { sample_crew, sample_job, sample_site }

// Returns the first and the last start of each run of possible ones.
fn starts(crew: Crew, job: Job) -> List<(Int, Int)> {
  crew.possible_starts(sample_site(), job).spans.map(span => (span.start, span.end - 1))
}

test "a shift has to hold the trip out, the job and the trip back" {
  expect starts(sample_crew("Ada", shift_end: 300), sample_job("oil")) == [(10, 170)]
  expect starts(sample_crew("Ada", shift_end: 140), sample_job("oil")) == [(10, 10)]
  expect starts(sample_crew("Ada", shift_end: 139), sample_job("oil")) == []
}

test "a job can't run from one shift into the next" {
  shifts = [Shift { start: 200, end: 400 }, Shift { start: 0, end: 200 }]
  expect starts(Crew { ..sample_crew("Ada"), shifts }, sample_job("oil")) == [(10, 70), (210, 270)]
}

test "a crew that sets out late has to come from where it is, and still fit its shift" {
  crew = Crew {
    ..sample_crew("Ada"),
    shifts: [Shift { start: 0, end: 200 }, Shift { start: 200, end: 400 }],
  }

  departures = [each<Text>("quay", "T2"), "T1"].map(place => Departure { place, at: 50 })
  spans = crew.starts_from(departures, sample_site(), sample_job("oil")).spans
  expect spans == [Span { start: 60, end: 71 }, Span { start: 210, end: 271 }]
}

test "a crew needs every skill that the job names" {
  job = Job { ..sample_job("blade"), skills: ["rope", "resin"] }
  expect sample_crew("Ada", ["resin", "wiring", "rope"]).is_qualified(job)
  expect starts(sample_crew("Ada", ["rope"]), job) == []
}
