import ./samples { calm_request, sample_crew, sample_job }

test "a plan gives each job its times or its reason" {
  jobs = [sample_job("gearbox", work: 600), sample_job("oil")]
  expect plan(calm_request(4, [sample_crew("Ada")], jobs)) == [
    :left_out(:no_window_for_work),
    :booked(Visit {
      crew: 0,
      climb_at: 10,
      work_at: 40,
      descend_at: 100,
      down_at: 130,
      window_closes: 240,
    }),
  ]
}

test "a request may have no jobs, crews or weather" {
  expect plan(calm_request(4, [sample_crew("Ada")], [])) == []
  expect plan(calm_request(4, [], [sample_job("oil")])) == [:left_out(:no_qualified_crew)]
  expect plan(calm_request(0, [sample_crew("Ada")], [sample_job("oil")]))
    == [:left_out(:no_window_for_work)]
}
