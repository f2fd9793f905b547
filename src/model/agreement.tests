// Checks plans and replans for random farms against the slow model.
import /src/planner { Outcome, Visit, changes, plan }
import /src/promises { Change }
import /src/reasons { Reason }
import ./farms { random_busy_day, random_farm, random_replan, request_of }
import ./slow_model { Farm, length }

// Returns how many jobs of each priority are left out, the most urgent first.
fn Farm.losses(self, outcomes: [Outcome]) -> List<Int> {
  var counts = List.filled(3, 0)
  for index, outcome in outcomes {
    if outcome is :left_out(_) { counts[@jobs[index].priority - 1] += 1 }
  }

  counts
}

fn visits(outcomes: [Outcome]) -> List<Visit?> {
  outcomes.map(outcome => if outcome is :booked(visit) { some(visit) } else { none })
}

// Checks the times and the jobs that a reason names.
fn Farm.check_details(self, outcomes: [Outcome], index: Int, reason: Reason) {
  job = @jobs[index]
  starts = @starts()
  crews = List.filled_by(@crews.size, crew => crew)
  match reason {
    :no_time_to_descend(miss) => {
      expect miss.start
        == starts.first_where(start => @calm_stages(job, start) == [true, true, false])
      finished = miss.start + length(job) - job.descent.minutes
      expect miss.closes == @calm_until(finished, job.descent.wind_limit)
    }
    :no_crew_on_shift(first) => {
      expect first == starts.first_where(start => @calm_stages(job, start) == [true, true, true])
    }
    :crowded_out(opening, rivals) => {
      expect opening.start
        == starts.first_where(start => crews.any(crew => @is_open(crew, job, start)))
      expect @is_open(opening.crew, job, opening.start)
      expect rivals.map(rival => Int(rival))
        == @rivals(outcomes, index, opening.crew, opening.start)
    }
    else => {}
  }
}

fn summary(outcome: Outcome) -> (Text, Int?) {
  match outcome {
    :booked(visit) => ("booked", visit.climb_at)
    :left_out(:crowded_out(_, _)) => ("crowded out", none)
    :left_out(:no_qualified_crew) => ("skills", none)
    :left_out(:no_crew_on_shift(_)) => ("shifts", none)
    :left_out(:no_time_to_descend(_)) => ("descent", none)
    :left_out(:no_window_for_climb) => ("climb", none)
    :left_out(:no_window_for_work) => ("work", none)
    :begun(_) => ("begun", none)
  }
}

// Returns the names of the plan's outcomes, and one more if the search changed the plan.
fn check_farm(farm: Farm) -> List<Text> {
  outcomes = plan(request_of(farm))
  expect outcomes.size == farm.jobs.size
  for index, outcome in outcomes {
    expect summary(outcome) == farm.expected(outcomes, index)
    if outcome is :left_out(reason) { farm.check_details(outcomes, index, reason) }
    if outcome is :begun(visit) { expect visit == farm.begun(index) }
    :booked(visit) = outcome else continue
    job = farm.jobs[index]
    if farm.row(index) is some(row) and farm.breach(outcomes, index, row) is none {
      expect visit.crew == row.crew
    } else {
      expect farm.is_open(visit.crew, job, visit.climb_at)
    }

    expect visit == farm.visit(job, visit.crew, visit.climb_at)
    expect farm.suits(farm.crews[visit.crew], job, visit.climb_at)
    expect farm.obstacles(outcomes, index, visit.crew, visit.climb_at) == []
  }

  var names = outcomes.map(outcome => summary(outcome).0)
  usual = farm.usual_plan()
  if visits(outcomes) != visits(usual) {
    expect farm.losses(outcomes) < farm.losses(usual)
    names.push("gained by the search")
  }

  names
}

test "a plan agrees with the model" (seed: u64) { _ = check_farm(random_farm(seed)) }

const kinds_in_a_plan: List<Text> = [
  "booked",
  "skills",
  "work",
  "climb",
  "descent",
  "shifts",
  "crowded out",
  "gained by the search",
]

test "the random farms reach every kind of outcome, and a plan that the search improves" {
  var seen = Set<Text>()
  for seed in 0..200 { seen.extend(check_farm(random_farm(u64(seed)))) }
  expect seen == Set.of(kinds_in_a_plan)
}

// Also returns the names of the statuses and the breaches.
fn check_replan(farm: Farm) -> List<Text> {
  outcomes = plan(request_of(farm))
  var names = check_farm(farm), broken = List<Change>()
  for job, outcome in outcomes {
    if outcome is :begun(visit) {
      names.push("{visit.status}".cut('(').0)
    } else if farm.row(job) is some(promised)
        and farm.breach(outcomes, job, promised) is some(why) {
      broken.push(Change { job, promised, why })
      names.push("{why}".cut('(').0)
    }
  }

  expect changes(request_of(farm), outcomes) == broken
  names
}

test "a replan agrees with the model" (seed: u64) { _ = check_replan(random_replan(seed)) }

test "the random replans reach every kind of outcome, status and breach" {
  var seen = Set<Text>()
  for seed in 0..300 { seen.extend(check_replan(random_replan(u64(seed)))) }
  statuses: List<Text> = ["past", "under_way", "recalled", "in_danger"]
  breaches: List<Text> = ["weather", "crew", "clash"]
  expect seen == Set.of(kinds_in_a_plan + ["begun"] + statuses + breaches)
}

test "a crew sets out from where the model puts it" (seed: u64) {
  for day in 0..5 { _ = check_replan(random_busy_day(seed *% 5 +% u64(day))) }
}
