// All that a plan is made from, checked to be consistent.
import ./crews { Crew }
import ./forecast { Forecast }
import ./jobs { Job }
import ./progress { Begun, Outlook, is_true_status, spare_time_ends_in_time }
import ./site { Site }
import ./timeline { Minute, Minutes }

// `crew` is a position in the request's crews, and `start` is the minute when the climb begins.
pub data Booking { crew: Size, start: Int }

// A plan names each job and crew by its position in these lists.
pub type Request {
  pub readonly forecast: Forecast,
  pub readonly site: Site,
  pub readonly crews: List<Crew>,
  pub readonly jobs: List<Job>,
  pub readonly recall_margin: Minutes,
  pub readonly now: Minute?,
  pub readonly begun: List<Begun?>,       // This and `promised` have an item for each job.
  pub readonly promised: List<Booking?>,  // The promises that haven't begun.
}
  claim is_consistent(@site, @crews, @jobs)
  claim @begun.size == @jobs.size and @promised.size == @jobs.size
  claim every job in 0..@jobs.size {
    if @begun[job] is some(visit) {
      visit.crew < @crews.size
        and @now is some(now)
        and visit.climb_at < (visit.landed_at else now) <= now
        and is_true_status(visit, @jobs[job], @forecast, now, @recall_margin)
    }
  }

  claim every job in 0..@jobs.size {
    if @promised[job] is some(promise) {
      promise.crew < @crews.size
        and @begun[job] is none
        and @now is some(now)
        and now <= promise.start
    }
  }

// No crew or job is listed twice, so a rule about positions is also one about names. And every trip
// is between places that the site knows.
spec fn is_consistent(site: Site, crews: [Crew], jobs: [Job]) -> Bool {
  crews.all_distinct(crew => crew.name)
    and jobs.all_distinct(job => job.name)
    and (every crew in crews { site.has(crew.base) })
    and every job in jobs { site.has(job.turbine) }
}

pub type RequestError =
  | repeated_crew(Text)
  | repeated_job(Text)
  | unknown_base(crew: Text, base: Text)
  | unknown_turbine(job: Text, turbine: Text)

// A crew that's listed twice is refused, since it could then be sent to two places at once. In a
// replan, a recalled crew gets up to `recall_margin` to spare, from one unbroken run of safe times
// to start down. If that's an earlier run, it may go more than the margin before the last safe
// time.
pub fn Request.new(
  take forecast: Forecast,
  take site: Site,
  crews: [Crew],
  jobs: [Job],
  recall_margin: Minutes = 0,
) -> Request fails RequestError {
  claim succeeds == is_consistent(old site, crews, jobs)
  claim if succeeds {
    identical(result.forecast, old forecast)
      and identical(result.site, old site)
      and identical(result.crews[..], crews)
      and identical(result.jobs[..], jobs)
      and result.recall_margin == recall_margin
      and result.now is none
  }

  var crew_names = Set<Text>(), job_names = Set<Text>()
  for done, crew in crews {
    invariant every name: Text {
      crew_names.has(name) == any seen in crews[..done] { seen.name == name }
    }

    invariant is_consistent(site, crews[..done], [])

    if crew_names.has(crew.name) { fail RequestError.repeated_crew(crew.name) }
    if not site.has(crew.base) { fail RequestError.unknown_base(crew.name, crew.base) }
    crew_names.add(crew.name)
  }

  for done, job in jobs {
    invariant every name: Text {
      job_names.has(name) == any seen in jobs[..done] { seen.name == name }
    }

    if job_names.has(job.name) { fail RequestError.repeated_job(job.name) }
    if not site.has(job.turbine) { fail RequestError.unknown_turbine(job.name, job.turbine) }
    job_names.add(job.name)
  }

  begun = List<Begun?>.filled(jobs.size, none)
  promised = List<Booking?>.filled(jobs.size, none)
  Request { forecast, site, crews, jobs, recall_margin, now: none, begun, promised }
}

// A visit that an earlier plan gave to a crew. It goes by names, since the lists may have changed.
pub data Promise {
  job: Text,
  crew: Text,
  climb_at: Minute,
  landed_at: Minute? = none,    // When the crew was back on the ground, if that's known.
  was_in_danger: Bool = false,  // The earlier plan showed it as in danger.
}

pub type PromiseError =
  | unknown_job(Text)
  | unknown_crew(job: Text, crew: Text)
  | repeated_promise(job: Text)
  | impossible_landing(job: Text)  // Its `landed_at` isn't after its climb, or is after now.

// Returns the request to be replanned at `now`. The promises replace any that it had.
pub fn Request.as_of(take self, now: Minute, promises: [Promise]) -> Request fails PromiseError {
  claim succeeds == (old self).can_promise(now, promises)
  claim if succeeds {
    identical(result.forecast, old @forecast)
      and identical(result.site, old @site)
      and identical(result.crews, old @crews)
      and identical(result.jobs, old @jobs)
      and result.recall_margin == old @recall_margin
      and result.now == now
  }

  // Each job has the promise that names it, or none.
  claim if succeeds {
    every job in 0..result.jobs.size { result.is_promised(promises, job) }
  }

  // A crew that's known to be down is never shown as aloft.
  claim if succeeds {
    every promise in promises {
      every job in 0..result.jobs.size {
        if result.jobs[job].name == promise.job and promise.landed_at is not none {
          result.begun[job] is some(visit)
            and visit.status is :past
            and visit.landed_at == promise.landed_at
        }
      }
    }
  }

  // A crew that was in danger is never shown as past, unless it's known to be down.
  claim if succeeds {
    every promise in promises {
      every job in 0..result.jobs.size {
        if result.jobs[job].name == promise.job and result.begun[job] is some(visit) {
          if promise.was_in_danger and visit.status is :past { promise.landed_at is not none }
        }
      }
    }
  }

  begun = List<Begun?>.filled(@jobs.size, none)
  promised = List<Booking?>.filled(@jobs.size, none)
  var request = Request { ..self, now, begun, promised }
  for done, promise in promises {
    invariant every job in 0..request.jobs.size { request.is_promised(promises[..done], job) }

    job = request.jobs.find_where(each => each.name == promise.job)
      else fail PromiseError.unknown_job(promise.job)
    crew = request.crews.find_where(each => each.name == promise.crew)
      else fail PromiseError.unknown_crew(promise.job, promise.crew)
    if request.begun[job] is not none or request.promised[job] is not none {
      fail PromiseError.repeated_promise(promise.job)
    }

    if promise.landed_at is some(landed_at) and not (promise.climb_at < landed_at <= now) {
      fail PromiseError.impossible_landing(promise.job)
    }

    if promise.climb_at < now {
      request.begun[job] = request.begun_visit(promise, job, crew, now)
    } else {
      request.promised[job] = Booking { crew, start: promise.climb_at }
    }
  }

  request
}

fn Request.begun_visit(self, promise: Promise, job: Size, crew: Size, now: Int) -> Begun {
  require job < @jobs.size
  claim result.crew == crew and is_begun_from(result, promise)
  claim is_true_status(result, @jobs[job], @forecast, now, @recall_margin)

  Promise { climb_at, landed_at, was_in_danger, .. } = promise
  outlook = Outlook { job: @jobs[job], forecast: @forecast, climb_at, now }
  (status, spare_minutes) = outlook.status(landed_at, was_in_danger, @recall_margin)
  Begun { crew, climb_at, status, spare_minutes, landed_at, was_in_danger }
}

// Against the same replan with no margin, a begun visit differs only in when a recalled crew starts
// down. That's never before now, and never later, even if it uses all of its time to spare.
pub proof fn margin_moves_only_recalls(plain: Request, cautious: Request, job: Size) {
  require plain.recall_margin == 0, job < plain.jobs.size
  require identical(cautious.forecast, plain.forecast), identical(cautious.jobs, plain.jobs)
  require cautious.now == plain.now, cautious.promise_for(job) == plain.promise_for(job)
  require if plain.begun[job] is some(before) and cautious.begun[job] is some(after) {
    after.has_same_news(before)
  }

  claim if plain.begun[job] is some(before) and before.status is :recalled(latest) {
    cautious.begun[job] is some(after)
      and (after.crew, after.climb_at) == (before.crew, before.climb_at)
      and after.status is :recalled(by)
      and cautious.now is some(now)
      and now <= by <= by + after.spare_minutes <= latest
      and after.spare_minutes <= cautious.recall_margin
  } else {
    cautious.begun[job] == plain.begun[job]
  }

  if plain.begun[job] is some(before)
      and cautious.begun[job] is some(after)
      and plain.now is some(now) {
    spare_time_ends_in_time(
      before,
      after,
      plain.jobs[job],
      plain.forecast,
      now,
      cautious.recall_margin,
    )
  }
}

// The job's promise, whether or not it has begun.
internal spec fn Request.promise_for(self, job: Int) -> Booking? {
  if not (0 <= job < @jobs.size) { return none }
  visit = @begun[job] else return @promised[job]
  Booking { crew: visit.crew, start: visit.climb_at }
}

spec fn Request.can_promise(self, now: Int, promises: [Promise]) -> Bool {
  promises.all_distinct(promise => promise.job) and every promise in promises {
    (any job in @jobs { job.name == promise.job })
      and (any crew in @crews { crew.name == promise.crew })
      and if promise.landed_at is some(landed_at) {
        promise.climb_at < landed_at <= now
      } else {
        true
      }
  }
}

spec fn Request.is_promised(self, promises: [Promise], job: Int) -> Bool {
  if not (0 <= job < @jobs.size) { return false }
  found = @promise_for(job) else return every promise in promises { promise.job != @jobs[job].name }
  found.crew < @crews.size and any promise in promises {
    promise.job == @jobs[job].name
      and promise.crew == @crews[found.crew].name
      and promise.climb_at == found.start
      and if @begun[job] is some(visit) {
        is_begun_from(visit, promise)
      } else {
        promise.landed_at is none
      }
  }
}

spec fn is_begun_from(visit: Begun, promise: Promise) -> Bool {
  visit.climb_at == promise.climb_at
    and visit.landed_at == promise.landed_at
    and visit.was_in_danger == promise.was_in_danger
}
