import ./crews { Crew, Shift }
import ./forecast { Reading }
import ./jobs { Stage }
import ./promises { Breach }
import ./samples { calm_request, promise, sample_crew, sample_job }
import ./site { Site }

test "a plan gives each job its times or its reason" {
  jobs = [sample_job("gearbox", work: 600), sample_job("oil")]
  expect plan(calm_request(4, [sample_crew("Ada")], jobs)) == [
    :left_out(:no_window_for_work),
    :booked(Visit {
      crew: 0,
      climb_at: 10,
      work_at: 40,
      descend_at: 100,
      down_at: 130,
      window_closes: 240,
    }),
  ]
}

test "a request may have no jobs, crews or weather" {
  expect plan(calm_request(4, [sample_crew("Ada")], [])) == []
  expect plan(calm_request(4, [], [sample_job("oil")])) == [:left_out(:no_qualified_crew)]
  expect plan(calm_request(0, [sample_crew("Ada")], [sample_job("oil")]))
    == [:left_out(:no_window_for_work)]
}

test "the largest times, lengths and priorities don't overflow" {
  (first, last) = (-1_036_120_320, 4_223_371_679)  // The ends of the calendar.
  forecast = Forecast.new([first, last].map(at => Reading { at, wind: 0.0 }), last - first)
  site = Site.new(["T1", "T2"], last - first)
  crew = Crew { name: "Ada", base: "T1", shifts: [Shift { start: first, end: last }] }
  whole = sample_job("whole", priority: Int.max_value(), work: last - first - 60)
  longest = Stage { minutes: last - first, wind_limit: F64.max_value() }
  jobs = [
    whole,
    Job { ..whole, name: "endless", climb: longest, work: longest, descent: longest },
    sample_job("far", "T2"),
  ]
  outcomes = plan(Request.new(forecast, site, [crew], jobs))
  expect outcomes[0] is :booked(visit) and visit.climb_at == first and visit.down_at == last
  expect outcomes[1] == :left_out(:no_window_for_climb)
  expect outcomes[2] == :left_out(:no_crew_on_shift(first))
}

test "a begun job isn't booked again, and the others set out no sooner than now" {
  crews = [sample_crew("Ada"), sample_crew("Bo", ["rope"])]
  jobs = [sample_job("oil"), Job { ..sample_job("blade", "T2"), skills: ["rope"] }]
  outcomes = plan(calm_request(6, crews, jobs).as_of(50, [promise("oil", "Ada", 0)]))
  expect outcomes[0] == :begun(Begun { crew: 0, climb_at: 0, status: :under_way })
  expect outcomes[1] is :booked(visit) and visit.climb_at == 60
}

test "a reason only considers climbs from now on" {
  request = calm_request(4, [sample_crew("Ada")], [sample_job("oil")])
  expect plan(request.as_of(110, []))[0] is :booked(_)
  expect plan(request.as_of(111, [])) == [:left_out(:no_crew_on_shift(111))]
  expect plan(request.as_of(150, []))[0] is :left_out(:no_time_to_descend(miss))
    and miss.start == 150
  expect plan(request.as_of(151, [])) == [:left_out(:no_window_for_work)]
}

test "a job that a less urgent begun visit keeps out is told so" {
  jobs = [sample_job("paint", priority: 4), sample_job("brake")]
  request = calm_request(3, [sample_crew("Ada")], jobs).as_of(20, [promise("paint", "Ada", 10)])
  expect plan(request)[1] == :left_out(:crowded_out(Booking { crew: 0, start: 20 }, [0]))
}

fn breaches(request: Request) -> List<(Int, Breach)> {
  changes(request, plan(request)).map(change => (Int(change.job), change.why))
}

test "a promise is broken for the weather before the crew, and for the crew before a clash" {
  jobs = [sample_job("begun"), sample_job("oil"), Job { ..sample_job("blade"), skills: ["rope"] }]
  request = calm_request(6, [sample_crew("Ada", shift_end: 350)], jobs)
  for (job, climb_at, expected) in [
    ("oil", 241, [(1, Breach.weather)]),
    ("oil", 221, [(1, Breach.crew)]),
    ("blade", 100, [(2, Breach.crew)]),
    ("oil", 119, [(1, Breach.clash([0]))]),
  ] {
    promises = [promise("begun", "Ada", 0), promise(job, "Ada", climb_at)]
    expect breaches(request.as_of(50, promises)) == expected
  }

  expect breaches(request.as_of(50, [promise("begun", "Ada", 0), promise("oil", "Ada", 120)])) == []
}

// The long promise clashes with all of the other visits. Bo has fewer skills, and gets the fault.
test "a clash lists just the jobs that break the promise" {
  jobs = [
    sample_job("long", priority: 2, work: 900),
    sample_job("earlier", "T2", priority: 2),
    sample_job("later", priority: 2),
    sample_job("new", priority: 2),
    sample_job("fault"),
    sample_job("begun", priority: 4),
  ]
  request = calm_request(20, [sample_crew("Ada", ["rope"], 1100), sample_crew("Bo")], jobs)
    .as_of(20, [
      promise("long", "Ada", 110),
      promise("earlier", "Ada", 20),
      promise("later", "Bo", 400),
      promise("begun", "Bo", 10),
    ])
  expect changes(request, plan(request))
    == [Change { job: 0, promised: Booking { crew: 0, start: 110 }, why: :clash([1, 4, 5]) }]
}
