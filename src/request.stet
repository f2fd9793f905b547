// All that a plan is made from, checked to be consistent.
import ./crews { Crew }
import ./forecast { Forecast }
import ./jobs { Job }
import ./site { Site }

// A plan names each job and crew by its position in these lists.
pub type Request {
  pub readonly forecast: Forecast,
  pub readonly site: Site,
  pub readonly crews: List<Crew>,
  pub readonly jobs: List<Job>,
}

pub type RequestError =
  | repeated_crew(Text)
  | repeated_job(Text)
  | unknown_base(crew: Text, base: Text)
  | unknown_turbine(job: Text, turbine: Text)

// A crew that's listed twice is refused, since it could then be sent to two places at once.
pub fn Request.new(
  take forecast: Forecast,
  take site: Site,
  crews: [Crew],
  jobs: [Job],
) -> Request {
  var crew_names = Set<Text>(), job_names = Set<Text>()
  for crew in crews {
    if crew_names.has(crew.name) { fail RequestError.repeated_crew(crew.name) }
    if not site.has(crew.base) { fail RequestError.unknown_base(crew.name, crew.base) }
    crew_names.add(crew.name)
  }

  for job in jobs {
    if job_names.has(job.name) { fail RequestError.repeated_job(job.name) }
    if not site.has(job.turbine) { fail RequestError.unknown_turbine(job.name, job.turbine) }
    job_names.add(job.name)
  }

  Request { forecast, site, crews, jobs }
}
