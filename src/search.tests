import ./jobs { Job, Stage, StageMinutes }
import ./samples { calm_request, hourly, promise, sample_crew, sample_job, sample_site }

fn booked_names(request: Request) -> List<Text> {
  var names = List<Text>()
  for job, booking in best_bookings(Openings.new(request)) {
    if booking is not none { names.push(request.jobs[job].name) }
  }

  names
}

test "a job that needs the calmest spell gets it, when its equal could go later" {
  blade = Job { ..sample_job("blade"), work: Stage { minutes: 60, wind_limit: 6.0 } }
  forecast = hourly([5.0, 5.0, 5.0, 8.0, 8.0, 8.0])
  request = Request.new(forecast, sample_site(), [sample_crew("Ada")], [sample_job("oil"), blade])
  expect booked_names(request) == ["oil", "blade"]
}

test "an urgent job that anyone could do leaves the specialist free" {
  crews = [sample_crew("Ada", ["wiring"]), sample_crew("Bo", ["rope"])]
  cable = Job { ..sample_job("cable", "T2", priority: 2), skills: ["wiring"] }
  expect booked_names(calm_request(3, crews, [sample_job("oil"), cable])) == ["oil", "cable"]
}

// The cable would fit if Bo took the oil, but then the blade would have to wait for Bo.
test "an urgent job isn't put off to make room for a less urgent one" {
  crews = [sample_crew("Ada", ["wiring"], shift_end: 180), sample_crew("Bo", ["rope"])]
  blade = Job { ..sample_job("blade", "T2"), skills: ["rope"] }
  cable = Job { ..sample_job("cable", "T3", priority: 4), skills: ["wiring"] }
  request = calm_request(12, crews, [sample_job("oil"), blade, cable])
  expect best_bookings(Openings.new(request))
    == [Booking { crew: 0, start: 10 }, Booking { crew: 1, start: 10 }, none]
}

test "a backlog of less urgent jobs doesn't keep a specialist from being freed" {
  crews = [sample_crew("Ada", ["wiring"]), sample_crew("Bo", ["rope"])]
  cable = Job { ..sample_job("cable", "T2", priority: 2), skills: ["wiring"] }
  backlog = List.filled_by(2, i => Job { ..sample_job("paint {i}", "T3", 4), skills: ["rope"] })
  expect booked_names(calm_request(3, crews, [sample_job("oil"), cable] + backlog))
    == ["oil", "cable"]
}

test "two short jobs beat a long one of their priority, but not a more urgent one" {
  shorts = [sample_job("a", priority: 2), sample_job("b", priority: 2)]
  for (priority, expected) in [(2, "a b"), (1, "long")] {
    jobs = [sample_job("long", priority: priority, work: 180), shorts[0], shorts[1]]
    expect booked_names(calm_request(5, [sample_crew("Ada")], jobs)).join(" ") == expected
  }
}

test "between equals, the job that's listed first wins" {
  jobs = [sample_job("a", work: 70), sample_job("b")]
  expect booked_names(calm_request(3, [sample_crew("Ada")], jobs)) == ["a"]
}

test "of the crews that could start equally soon, the one with the fewest skills gets the job" {
  (versatile, plain) = (sample_crew("Ada", ["rope", "wiring"]), sample_crew("Bo", ["rope"]))
  for (crews, crew) in [([versatile, plain], 1), ([plain, versatile], 0)] {
    request = calm_request(3, crews, [sample_job("oil")])
    expect best_bookings(Openings.new(request)) == [Booking { crew, start: 10 }]
  }
}

test "a skill that's listed twice counts once" {
  crews = [sample_crew("Ada", ["rope", "wiring"]), sample_crew("Bo", ["rope", "rope", "rope"])]
  request = calm_request(3, crews, [sample_job("oil")])
  expect best_bookings(Openings.new(request)) == [Booking { crew: 1, start: 10 }]
}

test "a crew with far more skills takes an urgent job, to free a specialist" {
  skills = List.filled_by(each(10, 12), i => "skill {i}")
  crews = [sample_crew("Ada", ["wiring"]), sample_crew("Bo", skills)]
  cable = Job { ..sample_job("cable", "T2", priority: 2), skills: ["wiring"] }
  expect booked_names(calm_request(3, crews, [sample_job("oil"), cable])) == ["oil", "cable"]
}

test "a specialist is freed, whatever else the crews can do" (ada_extras: u8, bo_extras: u8) {
  ada = sample_crew("Ada", List.filled_by(ada_extras, i => "skill {i}") + ["wiring"])
  bo = sample_crew("Bo", List.filled_by(bo_extras, i => "skill {i}"))
  cable = Job { ..sample_job("cable", "T2", priority: 2), skills: ["wiring"] }
  for crews in [[ada, bo], [bo, ada]] {
    expect booked_names(calm_request(3, crews, [sample_job("oil"), cable])) == ["oil", "cable"]
  }
}

test "a specialist who was freed for one priority stays free when another is" {
  crews = [
    sample_crew("Ada", ["wiring"]),
    sample_crew("Bo", ["rope"]),
    sample_crew("Cy", ["oil", "paint"]),
  ]
  cable = Job { ..sample_job("cable", "T2", priority: 2), skills: ["wiring"] }
  blade = Job { ..sample_job("blade", "T3", priority: 3), skills: ["rope"] }
  expect booked_names(calm_request(3, crews, [sample_job("oil"), cable, blade]))
    == ["oil", "cable", "blade"]
}

// The oil holds T1, so nothing can help the other jobs there.
test "freeing a specialist is tried for ten priorities" {
  crews = [sample_crew("Ada", ["wiring"]), sample_crew("Bo", ["rope"])]
  hopeless = List.filled_by(9, i => sample_job("paint {i}", priority: 2 + i))
  cable = Job { ..sample_job("cable", "T2", priority: 20), skills: ["wiring"] }
  expect booked_names(calm_request(3, crews, [sample_job("oil"), cable] + hopeless))
    == ["oil", "cable"]
}

test "each priority gets its own tries, around the more urgent jobs" {
  lengths: List<StageMinutes> = [200, 60, 60]
  urgent = List.filled_by(3, i => sample_job("urgent {i}", work: lengths[i]))
  later = List.filled_by(3, i => sample_job("later {i}", "T2", priority: 2, work: lengths[i]))
  crews = [sample_crew("Ada"), sample_crew("Bo")]
  expect booked_names(calm_request(5, crews, urgent + later))
    == ["urgent 1", "urgent 2", "later 1", "later 2"]
}

// Each blade job needs the middle of the window, and gets its turn before the two longer jobs do.
test "ten tries give the jobs that keep being left out their turn" {
  gentle = Stage { minutes: 60, wind_limit: 6.0 }
  blades = List.filled_by(10, i => Job { ..sample_job("blade {i}"), work: gentle })
  jobs = blades + [sample_job("a", work: 70), sample_job("b", work: 70)]
  forecast = hourly([8.0, 8.0, 5.0, 5.0, 8.0, 8.0])
  expect booked_names(Request.new(forecast, sample_site(), [sample_crew("Ada")], jobs))
    == ["a", "b"]
}

// Any one slow climb fills the window, and there are too many of them for taking turns to help.
test "the last try puts the shortest jobs first" {
  slow = Stage { minutes: 160, wind_limit: 10.0 }
  longs = List.filled_by(20, i => Job { ..sample_job("long {i}", work: 50), climb: slow })
  jobs = longs + [sample_job("a"), sample_job("b")]
  expect booked_names(calm_request(5, [sample_crew("Ada")], jobs)) == ["a", "b"]
}

test "one job left out is worse than any number of less urgent ones" {
  request = calm_request(
    3,
    [],
    [sample_job("a"), sample_job("b", priority: 2), sample_job("c", priority: 3)],
  )
  booked = Booking { crew: 0, start: 0 }
  expect beats(request, [booked, none, none], [none, booked, booked], 1)
  expect not beats(request, [none, booked, booked], [booked, none, none], each(1, 2, 3))
  expect beats(request, [booked, none, booked], [booked, none, none], 3)
}

// The cable would fit if Bo took the oil. The bolts would start at the same time, but with Cy.
test "a specialist isn't freed by breaking a promise that's at least as urgent" {
  crews = [
    sample_crew("Ada", ["wiring", "oil"]),
    sample_crew("Bo", ["rope", "oil"]),
    sample_crew("Cy"),
  ]
  oil = Job { ..sample_job("oil"), skills: ["oil"] }
  cable = Job { ..sample_job("cable", "T3", priority: 3), skills: ["wiring"] }
  for (priority, expected) in [(2, [0, 1, -1]), (3, [0, 1, -1]), (4, [1, 2, 0])] {
    request = calm_request(3, crews, [oil, sample_job("bolts", "T2", priority), cable])
    bookings = best_bookings(Openings.new(request.as_of(0, [promise("bolts", "Bo", 10)])))
    expect bookings.map(booking => booking?.crew else -1) == expected
  }
}
