import ./forecast { Speed }
import ./samples { calm_request, hourly, promise, sample_crew, sample_job, sample_site }
import ./site { Route, Site }

// Returns each job's crew and start, as in "Ada 10", or "-" if it's left out.
fn book(request: Request, job_boosts: [Int] = [0, 0, 0], crew_costs: [Int] = [0, 0]) -> List<Text> {
  Openings.new(request).book_all(Preferences { job_boosts, crew_costs }).map(slot => {
    booking = slot else return "-"
    "{request.crews[booking.crew].name} {booking.start}"
  })
}

test "a crew has time to travel between turbines, and needs none to stay at one" {
  jobs = [sample_job("a", "T1"), sample_job("b", "T2"), sample_job("c", "T2")]
  expect book(calm_request(12, [sample_crew("Ada")], jobs)) == ["Ada 10", "Ada 140", "Ada 260"]
}

test "two crews work side by side, but not on one tower" {
  crews = [sample_crew("Ada"), sample_crew("Bo")]
  jobs = [sample_job("a", "T1"), sample_job("b", "T2"), sample_job("c", "T1")]
  expect book(calm_request(12, crews, jobs)) == ["Ada 10", "Bo 10", "Ada 130"]
  expect book(calm_request(3, crews, [jobs[0], jobs[2]])) == ["Ada 10", "-"]
}

test "the more urgent job gets the only window, whatever the other's boost" {
  jobs = [sample_job("paint", priority: 2), sample_job("brake", priority: 1)]
  expect book(calm_request(3, [sample_crew("Ada")], jobs), [99, 0]) == ["-", "Ada 10"]
}

test "preferences settle ties between jobs and between crews" {
  request =
    calm_request(3, [sample_crew("Ada"), sample_crew("Bo")], [sample_job("a"), sample_job("b")])
  expect book(request, [0, 1], [1, 0]) == ["-", "Bo 10"]
}

test "a begun visit holds its crew and its tower against more urgent jobs" {
  crews = [sample_crew("Ada"), sample_crew("Bo")]
  jobs = [sample_job("begun", priority: 4), sample_job("a", "T2"), sample_job("b", "T3")]
  begun = [promise("begun", "Ada", 0)]
  expect book(calm_request(12, crews, jobs).as_of(50, begun)) == ["-", "Bo 60", "Ada 130"]
  expect book(calm_request(12, crews, [jobs[0], sample_job("a")]).as_of(50, begun), [0, 0], [1, 0])
    == ["-", "Bo 120"]
}

test "a crew that's just down still needs time to travel, even from outside its shift" {
  jobs = [sample_job("begun"), sample_job("a", "T2")]
  site = Site.new(["quay", "T1", "T2"], 10, [Route { from: "T1", to: "T2", minutes: 45 }])
  request = Request.new(hourly(List<Speed?>.filled(9, 5.0)), site, [sample_crew("Ada")], jobs)
  expect book(request.as_of(120, [promise("begun", "Ada", -5)])) == ["-", "Ada 160"]
}

// The storm from 120 to 240 comes in the middle of the long job, which is due down at 360.
test "a recalled crew is held until it's due down, and one in danger for good, as is its tower" {
  forecast = hourly(List<Speed?>.filled_by(13, hour => if hour == 3 { 20.0 } else { 5.0 }))
  jobs = [sample_job("long", work: 300), sample_job("a", "T2"), sample_job("b")]
  begun = [promise("long", "Ada", 0)]
  alone = Request.new(forecast, sample_site(), [sample_crew("Ada")], jobs)
  expect book(alone.as_of(90, begun)) == ["-", "Ada 370", "Ada 500"]
  expect book(alone.as_of(91, begun)) == ["-", "-", "-"]
  both = Request.new(forecast, sample_site(), [sample_crew("Ada"), sample_crew("Bo")], jobs)
  expect book(both.as_of(91, begun)) == ["-", "Bo 240", "-"]
}

test "a promise keeps its crew and time, and an equal job is booked around it" {
  crews = [sample_crew("Ada"), sample_crew("Bo")]
  request = calm_request(12, crews, [sample_job("new"), sample_job("promised")])
  expect book(request.as_of(0, [promise("promised", "Bo", 100)]), [9, 0]) == ["Ada 220", "Bo 100"]
}

test "a promise needs no time to set out" {
  request = calm_request(12, [sample_crew("Ada")], [sample_job("oil")])
  expect book(request.as_of(60, [promise("oil", "Ada", 60)])) == ["Ada 60"]
}

test "a more urgent job breaks a promise, which is then booked around the ones that are kept" {
  jobs = [sample_job("a", priority: 2), sample_job("b", priority: 2), sample_job("fault")]
  request = calm_request(12, [sample_crew("Ada")], jobs)
  expect book(request.as_of(0, [promise("a", "Ada", 10), promise("b", "Ada", 140)]))
    == ["Ada 260", "Ada 140", "Ada 10"]
}

test "of equal promises that clash, the earlier is kept, and then the one that's listed first" {
  request = calm_request(12, [sample_crew("Ada")], ["a", "b", "c"].map(name => sample_job(name)))
  chain = [promise("c", "Ada", 20), promise("b", "Ada", 120), promise("a", "Ada", 220)]
  expect book(request.as_of(0, chain)) == ["Ada 220", "Ada 340", "Ada 20"]
  tie = [promise("c", "Ada", 20), promise("b", "Ada", 20)]
  expect book(request.as_of(0, tie)) == ["Ada 140", "Ada 20", "Ada 260"]
}
