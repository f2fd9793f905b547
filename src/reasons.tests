import ./crews { Crew, Shift }
import ./forecast { Speed }
import ./jobs { Stage }
import ./samples { hourly, sample_crew, sample_job, sample_site }
import ./search { best_bookings }

// Returns the reason why the last of the jobs is left out.
fn reason_for(winds: [Speed?], crews: [Crew], jobs: [Job]) -> Reason {
  request = Request.new(hourly(winds), sample_site(), crews, jobs)
  openings = Openings.new(request)
  bookings = best_bookings(openings)
  expect bookings[jobs.size - 1] is none
  explain(openings, bookings, jobs.size - 1)
}

test "skills that are split between crews don't count" {
  crews = [sample_crew("Ada", ["rope"]), sample_crew("Bo", ["resin"])]
  job = Job { ..sample_job("blade"), skills: ["rope", "resin"] }
  expect reason_for([5.0, 5.0, 5.0, 5.0], crews, [job]) == :no_qualified_crew
}

test "the weather is blamed for the work before the climb" {
  crews = [sample_crew("Ada")]
  expect reason_for([5.0, 5.0], crews, [sample_job("oil", work: 61)]) == :no_window_for_work
  expect reason_for([5.0, 5.0], crews, [sample_job("oil", work: 60)]) == :no_window_for_climb
}

test "a job whose work fits is told when its window closes, and why" {
  (crews, jobs) = ([sample_crew("Ada")], [sample_job("oil", work: 70)])
  miss = NearMiss { start: 0, closes: 120, hazard: :outside_forecast }
  expect reason_for([5.0, 5.0, 5.0], crews, jobs) == :no_time_to_descend(miss)
  expect reason_for([5.0, 5.0, 5.0, none], crews, jobs)
    == :no_time_to_descend(NearMiss { ..miss, hazard: :gap })
  expect reason_for([5.0, 5.0, 5.0, 11.0], crews, jobs)
    == :no_time_to_descend(NearMiss { ..miss, hazard: :wind(11.0, 180) })
}

test "a descent's window may be closed already when the work ends" {
  job = Job { ..sample_job("oil"), descent: Stage { minutes: 30, wind_limit: 4.0 } }
  expect reason_for([5.0, 5.0, 5.0, 5.0], [sample_crew("Ada")], [job])
    == :no_time_to_descend(NearMiss { start: 0, closes: 90, hazard: :wind(5.0, 60) })
}

test "a window after the shift is pointed out" {
  crews = [sample_crew("Ada", shift_end: 180)]
  expect reason_for([15.0, 5.0, 5.0, 5.0], crews, [sample_job("oil")]) == :no_crew_on_shift(60)
}

test "a job that's crowded out is told which jobs hold its crew and its tower" {
  crews = [sample_crew("Ada", ["rope"]), sample_crew("Bo", ["oil"]), sample_crew("Cy", ["oil"])]
  jobs = [
    Job { ..sample_job("holds the crew", "T2"), skills: ["rope"] },
    Job { ..sample_job("elsewhere", "T3"), skills: ["oil"] },
    Job { ..sample_job("holds the tower", "T1"), skills: ["oil"] },
    Job { ..sample_job("blade", "T1", priority: 2), skills: ["rope"] },
  ]
  expect reason_for([5.0, 5.0, 5.0, 5.0], crews, jobs)
    == :crowded_out(Booking { crew: 0, start: 10 }, [0, 2])
}

test "a job that's crowded out is told of its first opening, whichever crew has it" {
  early = sample_crew("Ada")
  late = Crew { ..sample_crew("Bo"), shifts: [Shift { start: 30, end: 720 }] }
  jobs = [sample_job("brake"), sample_job("paint", priority: 2)]
  for (crews, crew) in [([early, late], 0), ([late, early], 1)] {
    expect reason_for([5.0, 5.0, 5.0, 5.0], crews, jobs)
      == :crowded_out(Booking { crew, start: 10 }, [0])
  }
}
