import ./samples { calm_request, sample_crew, sample_job }

// Returns each job's crew and start, as in "Ada 10", or "-" if it's left out.
fn book(request: Request, job_boosts: [Int] = [0, 0, 0], crew_costs: [Int] = [0, 0]) -> List<Text> {
  Openings.new(request).book_all(Preferences { job_boosts, crew_costs }).map(slot => {
    booking = slot else return "-"
    "{request.crews[booking.crew].name} {booking.start}"
  })
}

test "a crew has time to travel between turbines, and needs none to stay at one" {
  jobs = [sample_job("a", "T1"), sample_job("b", "T2"), sample_job("c", "T2")]
  expect book(calm_request(12, [sample_crew("Ada")], jobs)) == ["Ada 10", "Ada 140", "Ada 260"]
}

test "two crews work side by side, but not on one tower" {
  crews = [sample_crew("Ada"), sample_crew("Bo")]
  jobs = [sample_job("a", "T1"), sample_job("b", "T2"), sample_job("c", "T1")]
  expect book(calm_request(12, crews, jobs)) == ["Ada 10", "Bo 10", "Ada 130"]
  expect book(calm_request(3, crews, [jobs[0], jobs[2]])) == ["Ada 10", "-"]
}

test "the more urgent job gets the only window, whatever the other's boost" {
  jobs = [sample_job("paint", priority: 2), sample_job("brake", priority: 1)]
  expect book(calm_request(3, [sample_crew("Ada")], jobs), [99, 0]) == ["-", "Ada 10"]
}

test "preferences settle ties between jobs and between crews" {
  request =
    calm_request(3, [sample_crew("Ada"), sample_crew("Bo")], [sample_job("a"), sample_job("b")])
  expect book(request, [0, 1], [1, 0]) == ["-", "Bo 10"]
}
