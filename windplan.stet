// Fits wind turbine jobs and crews into a forecast's calm spells. This is all that another program
// can import. Each type is described where it's declared, in src/.

pub module

import ./src/crews
import ./src/forecast
import ./src/jobs
import ./src/planner
import ./src/progress
import ./src/promises
import ./src/reasons
import ./src/request
import ./src/site
import ./src/timeline

// Returns an outcome for each of the request's jobs, in the same order.
pub fn plan(asked: Request) -> List<Outcome> { planner.plan(asked) }

// Returns the promises that this plan for the request breaks, in the order of their jobs.
pub fn changes(asked: Request, outcomes: [Outcome]) -> List<Change> {
  require outcomes.size == asked.jobs.size

  planner.changes(asked, outcomes)
}

// What goes into a request.
pub type Request = request.Request
pub type Forecast = forecast.Forecast
pub type Reading = forecast.Reading
pub type Speed = forecast.Speed
pub type Site = site.Site
pub type Route = site.Route
pub type Crew = crews.Crew
pub type Shift = crews.Shift
pub type Job = jobs.Job
pub type Priority = jobs.Priority
pub type Stage = jobs.Stage
pub type StageMinutes = jobs.StageMinutes
pub type Promise = request.Promise

// Why one can't be built.
pub type RepeatedReading = forecast.RepeatedReading
pub type SiteError = site.SiteError
pub type RequestError = request.RequestError
pub type PromiseError = request.PromiseError

// What a plan holds.
pub type Outcome = planner.Outcome
pub type Visit = planner.Visit
pub type Begun = progress.Begun
pub type Status = progress.Status
pub type Reason = reasons.Reason
pub type NearMiss = reasons.NearMiss
pub type Hazard = forecast.Hazard
pub type Booking = request.Booking
pub type Change = promises.Change
pub type Breach = promises.Breach

// Time, and sets of minutes such as a forecast's windows.
pub type Minute = timeline.Minute
pub type Minutes = timeline.Minutes
pub type Span = timeline.Span
pub type Times = timeline.Times
