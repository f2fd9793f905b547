// Reads a request from JSON, in the form that README.md describes.
import json { Json, RawJson }
import ./crews { Crew, Shift }
import ./forecast { Forecast, Reading, RepeatedReading, Speed }
import ./jobs { Job }
import ./request { Promise, PromiseError, Request, RequestError }
import ./site { Route, Site, SiteError }
import ./stamps { Stamp }
import ./timeline { Minutes }

data Input {
  forecast: ForecastInput,
  site: SiteInput,
  crews: List<CrewInput>,
  jobs: List<Job>,
  now: Stamp?,
  promised: List<PromiseInput>?,
  recall_margin_minutes: Minutes = 0,
}

// A null `now` would plan as if no crew were out.
Input is Json { null_is_none = false }

data ForecastInput { max_step_minutes: Minutes, readings: List<ReadingInput> }
data ReadingInput { at: Stamp, wind: Speed? }
data SiteInput { places: List<Text>, travel_minutes: Minutes, routes: List<Route> = [] }
data CrewInput { name: Text, base: Text, skills: List<Text> = [], shifts: List<ShiftInput> }

data ShiftInput { start: Stamp, end: Stamp }
  where start.minute < end.minute, "must end after it starts"

// The fields after `status` are ignored. They let a plan's rows be pasted as they are.
data PromiseInput {
  job: Text,
  crew: Text,
  climb_at: Stamp,
  landed_at: Stamp?,
  status: RawJson?,  // Any value but "in_danger" is ignored too.
  turbine: RawJson?,
  work_at: RawJson?,
  descend_at: RawJson?,
  down_at: RawJson?,
  window_closes: RawJson?,
  descend_by: RawJson?,
}

data PromisedWithoutNow {}

pub data InvalidRequest { message: Text }

// An unknown field is refused, since a misspelled "skills" would let any crew take the job.
pub fn read_request(source: [u8]) -> Request fails InvalidRequest {
  request_of(json.decode_strict<Input>(source)) catch e {
    fail InvalidRequest {
      message: match e {
        json.Error(problem) => "{problem}"
        RepeatedReading(reading) =>
          "the forecast has two readings for {Stamp { minute: reading.at }}"
        SiteError(problem) => describe_site_error(problem)
        RequestError(problem) => describe_request_error(problem)
        PromiseError(problem) => describe_promise_error(problem)
        PromisedWithoutNow(_) => "the request has \"promised\", but no \"now\""
      },
    }
  }
}

fn request_of(input: Input) -> Request {
  readings = input.forecast.readings.map(each => Reading { at: each.at.minute, wind: each.wind })
  request = Request.new(
    Forecast.new(readings, input.forecast.max_step_minutes),
    Site.new(input.site.places, input.site.travel_minutes, input.site.routes),
    input.crews.map(crew_of),
    input.jobs,
    input.recall_margin_minutes,
  )
  if input.now is some(now) {
    return request.as_of(now.minute, (input.promised else []).map(promise_of))
  }

  if input.promised is not none { fail PromisedWithoutNow {} }
  request
}

fn promise_of(input: PromiseInput) -> Promise {
  Promise {
    job: input.job,
    crew: input.crew,
    climb_at: input.climb_at.minute,
    landed_at: input.landed_at?.minute,
    was_in_danger: input.status is some(status)
      and json.try_decode<Text>(status.text()) == "in_danger",
  }
}

fn crew_of(input: CrewInput) -> Crew {
  shifts = input.shifts.map(shift => Shift { start: shift.start.minute, end: shift.end.minute })
  Crew { name: input.name, base: input.base, skills: input.skills, shifts }
}

fn describe_site_error(problem: SiteError) -> Text {
  match problem {
    :unknown_place(place) => "a route names \"{place}\", which isn't in site.places"
    :circular_route(place) => "a route leads from \"{place}\" to itself"
    :conflicting_routes(a, b) => "the routes between \"{a}\" and \"{b}\" have different times"
  }
}

fn describe_request_error(problem: RequestError) -> Text {
  match problem {
    :repeated_crew(name) => "two crews are named \"{name}\""
    :repeated_job(name) => "two jobs are named \"{name}\""
    :unknown_base(crew, base) =>
      "crew \"{crew}\" is based at \"{base}\", which isn't in site.places"
    :unknown_turbine(job, turbine) =>
      "job \"{job}\" is at \"{turbine}\", which isn't in site.places"
  }
}

fn describe_promise_error(problem: PromiseError) -> Text {
  match problem {
    :unknown_job(job) => "a promise names job \"{job}\", which isn't in jobs"
    :unknown_crew(job, crew) => "job \"{job}\" is promised to \"{crew}\", which isn't in crews"
    :repeated_promise(job) => "job \"{job}\" is promised twice"
    :impossible_landing(job) =>
      "\"landed_at\" for job \"{job}\" must be after \"climb_at\", and no later than \"now\""
  }
}
