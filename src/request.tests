import ./samples { hourly, sample_crew, sample_job, sample_site }

fn request_of(crews: [Crew], jobs: [Job]) -> Request {
  Request.new(hourly([]), sample_site(), crews, jobs)
}

test "a name can't be used for two crews or two jobs" {
  (ada, oil) = (sample_crew("Ada"), sample_job("oil"))
  expect request_of([ada, sample_crew("Bo")], [oil, sample_job("Ada")]).jobs.size == 2
  expect request_of([ada, sample_crew("Bo"), ada], []) fails :repeated_crew("Ada")
  expect request_of([], [oil, sample_job("oil", "T2")]) fails :repeated_job("oil")
}

test "bases and turbines have to be places of the site" {
  expect request_of([Crew { ..sample_crew("Ada"), base: "key" }], []) fails :unknown_base(
    "Ada",
    "key",
  )
  expect request_of([], [sample_job("oil", "T9")]) fails :unknown_turbine("oil", "T9")
}
