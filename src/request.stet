// All that a plan is made from, checked to be consistent.
import ./crews { Crew }
import ./forecast { Forecast }
import ./jobs { Job }
import ./site { Site }

// A plan names each job and crew by its position in these lists.
pub type Request {
  pub readonly forecast: Forecast,
  pub readonly site: Site,
  pub readonly crews: List<Crew>,
  pub readonly jobs: List<Job>,
}
  claim is_consistent(@site, @crews, @jobs)

// No crew or job is listed twice, so a rule about positions is also one about names. And every trip
// is between places that the site knows.
spec fn is_consistent(site: Site, crews: [Crew], jobs: [Job]) -> Bool {
  crews.all_distinct(crew => crew.name)
    and jobs.all_distinct(job => job.name)
    and (every crew in crews { site.has(crew.base) })
    and every job in jobs { site.has(job.turbine) }
}

pub type RequestError =
  | repeated_crew(Text)
  | repeated_job(Text)
  | unknown_base(crew: Text, base: Text)
  | unknown_turbine(job: Text, turbine: Text)

// A crew that's listed twice is refused, since it could then be sent to two places at once.
pub fn Request.new(take forecast: Forecast, take site: Site, crews: [Crew], jobs: [Job]) -> Request
    fails RequestError {
  claim succeeds == is_consistent(old site, crews, jobs)
  claim if succeeds {
    identical(result.forecast, old forecast)
      and identical(result.site, old site)
      and identical(result.crews[..], crews)
      and identical(result.jobs[..], jobs)
  }

  var crew_names = Set<Text>(), job_names = Set<Text>()
  for done, crew in crews {
    invariant every name: Text {
      crew_names.has(name) == any seen in crews[..done] { seen.name == name }
    }

    invariant is_consistent(site, crews[..done], [])

    if crew_names.has(crew.name) { fail RequestError.repeated_crew(crew.name) }
    if not site.has(crew.base) { fail RequestError.unknown_base(crew.name, crew.base) }
    crew_names.add(crew.name)
  }

  for done, job in jobs {
    invariant every name: Text {
      job_names.has(name) == any seen in jobs[..done] { seen.name == name }
    }

    if job_names.has(job.name) { fail RequestError.repeated_job(job.name) }
    if not site.has(job.turbine) { fail RequestError.unknown_turbine(job.name, job.turbine) }
    job_names.add(job.name)
  }

  Request { forecast, site, crews, jobs }
}
