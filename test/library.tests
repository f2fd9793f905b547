// The README's library example. From this folder it sees only what another program would.
import windplan {
  Crew, Forecast, Job, Promise, Reading, Request, Shift, Site, Stage, changes, plan,
}

test "the README's library example works" {
  forecast = Forecast.new([Reading { at: 0, wind: 6.5 }, Reading { at: 180, wind: 8.0 }], 180)
  site = Site.new(["Depot", "T1"], 15)
  crew = Crew { name: "Alpha", base: "Depot", shifts: [Shift { start: 0, end: 480 }] }
  ladder = Stage { minutes: 20, wind_limit: 12.0 }
  work = Stage { minutes: 90, wind_limit: 10.0 }
  job = Job { name: "Oil", turbine: "T1", priority: 1, climb: ladder, work, descent: ladder }

  request = Request.new(forecast, site, [crew], [job])
  outcomes = plan(request)
  expect outcomes[0] is :booked(visit) and visit.climb_at == 15 and visit.down_at == 145

  later = request.as_of(20, [Promise { job: "Oil", crew: "Alpha", climb_at: 90 }])
  replanned = plan(later)
  expect replanned[0] is :booked(moved) and moved.climb_at == 35
  expect changes(later, replanned)[0].why == :weather

  // The README's example ends here.
  row = Promise { job: "Oil", crew: "Alpha", climb_at: 15, was_in_danger: true }
  expect plan(request.as_of(200, [row]))[0] is :begun(stuck) and stuck.status == :in_danger
  landed = Promise { ..row, landed_at: 190 }
  expect plan(request.as_of(200, [landed]))[0] is :begun(down) and down.status == :past
}
