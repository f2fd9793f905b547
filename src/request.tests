import ./samples { hourly, promise, sample_crew, sample_job, sample_site }

fn request_of(crews: [Crew], jobs: [Job]) -> Request {
  Request.new(hourly([]), sample_site(), crews, jobs)
}

test "a name can't be used for two crews or two jobs" {
  (ada, oil) = (sample_crew("Ada"), sample_job("oil"))
  expect request_of([ada, sample_crew("Bo")], [oil, sample_job("Ada")]).jobs.size == 2
  expect request_of([ada, sample_crew("Bo"), ada], []) fails :repeated_crew("Ada")
  expect request_of([], [oil, sample_job("oil", "T2")]) fails :repeated_job("oil")
}

test "bases and turbines have to be places of the site" {
  expect request_of([Crew { ..sample_crew("Ada"), base: "key" }], []) fails :unknown_base(
    "Ada",
    "key",
  )
  expect request_of([], [sample_job("oil", "T9")]) fails :unknown_turbine("oil", "T9")
}

test "a promise has begun if it climbs before now" {
  jobs = [sample_job("a"), sample_job("b"), sample_job("c")]
  request = request_of([sample_crew("Ada"), sample_crew("Bo")], jobs)
    .as_of(60, [promise("c", "Bo", 59), promise("a", "Ada", 60)])
  expect request.begun == [none, none, Begun { crew: 1, climb_at: 59, status: :in_danger }]
  expect request.promised == [Booking { crew: 0, start: 60 }, none, none]

  later = request.as_of(70, [])
  expect later.now == 70
    and later.begun == [none, none, none]
    and later.promised == [none, none, none]
}

test "a promise needs a known crew, and a known job that has no other" {
  request = request_of([sample_crew("Ada")], [sample_job("oil")])
  expect request.as_of(5, [promise("Oil", "Ada", 0)]) fails :unknown_job("Oil")
  expect request.as_of(5, [promise("oil", "Bo", 0)]) fails :unknown_crew("oil", "Bo")
  twice = [promise("oil", "Ada", 0), promise("oil", "Ada", each(0, 9))]
  expect request.as_of(5, twice) fails :repeated_promise("oil")
}
