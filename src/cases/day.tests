// Builds the requests and the answers of the cases in this folder, which go from a request's JSON
// to the plan that's printed. In all the JSON here, ' stands for a double quote.
import json
import /src/input { read_request }
import /src/layout { as_text }
import /src/planner { plan }
import /src/report { Report }

// A request for 2027-03-01. A trip with no route takes 15 min.
pub data Day {
  now: Text? = none,
  margin: Int? = none,
  wind: Int = 6,
  wind_changes: List<(Text, Int?)> = [],  // Each gives the wind from its time on.
  step: Int = 60,                         // The minutes between readings, which begin at 07:00.
  last_hour: Int = 18,                    // The hour of the last reading.
  routes: List<Text> = [],
  crews: List<Text> = [crew("Alpha")],
  jobs: List<Text> = [],
  promised: List<Text> = [],
}

pub const short_day = Day { wind: 5, last_hour: 17 }

pub const remote_t1 = Day {
  ..short_day,
  step: 10,
  routes: [route("T1", "Depot", 60), route("T1", "T2", 60)],
}

pub fn Day.text_plan(self) -> Text { as_text(@report()) }

pub fn Day.json_plan(self) -> Text { json.parse(@report().as_json()).json().replace("\"", "'") }

fn Day.report(self) -> Report {
  var fields: List<Text> = [
    "'forecast':\{'max_step_minutes':{@step},'readings':{list(@readings())}}",
    "'site':\{'places':['Depot','T1','T2','T3'],'travel_minutes':15,'routes':{list(@routes)}}",
    "'crews':{list(@crews)}",
    "'jobs':{list(@jobs)}",
  ]
  if @now is some(now) { fields.push("'now':{at(now)}") }
  if @margin is some(margin) { fields.push("'recall_margin_minutes':{margin}") }
  if not @promised.is_empty() { fields.push("'promised':{list(@promised)}") }
  request = read_request("\{{fields.join(",")}}".replace("'", "\""))
  Report(request, plan(request))
}

fn Day.readings(self) -> List<Text> {
  var readings = List<Text>()
  for minute in 7 * 60..=@last_hour * 60 by @step {
    time = "{(minute / 60).zero_pad(2)}:{(minute % 60).zero_pad(2)}"
    wind: Int? = if @wind_changes.last_where(each => each.0 <= time) is some(last) {
      last.1
    } else {
      @wind
    }

    readings.push("\{'at':{at(time)},'wind':{json.encode(wind)}}")
  }

  readings
}

pub fn at(time: Str) -> Text { "'2027-03-01T{time}:00Z'" }

fn at_or_null(time: Str?) -> Text { at(time else return "null") }

fn list(items: [Text]) -> Text { "[{items.join(",")}]" }

fn names(items: [Text]) -> Text { list(items.map(name => "'{name}'")) }

// The parts of a request.

pub fn route(from: Str, to: Str, minutes: Int) -> Text {
  "\{'from':'{from}','to':'{to}','minutes':{minutes}}"
}

pub fn shift(start: Str, end: Str) -> Text { "\{'start':{at(start)},'end':{at(end)}}" }

pub const day_shift = shift("07:00", "17:00")

pub fn crew(name: Str, skills: [Text] = [], shifts: [Text] = [day_shift]) -> Text {
  "\{'name':'{name}','base':'Depot','skills':{names(skills)},'shifts':{list(shifts)}}"
}

// The climb and the descent each take 20 min, with a limit of 12.
pub fn job(
  name: Str,
  turbine: Str,
  priority: Int,
  work: Int,
  skills: [Text] = [],
  work_limit: Int = 10,
) -> Text {
  ladder = "\{'minutes':20,'wind_limit':12}"
  "\{'name':'{name}','turbine':'{turbine}','priority':{priority},'skills':{names(skills)},"
    + "'climb':{ladder},'work':\{'minutes':{work},'wind_limit':{work_limit}},'descent':{ladder}}"
}

pub fn row(job_name: Str, crew_name: Str, climb_at: Str, other_fields: Str = "") -> Text {
  comma = if other_fields.is_empty() { "" } else { "," }
  "\{'job':'{job_name}','crew':'{crew_name}','climb_at':{at(climb_at)}{comma}{other_fields}}"
}

// The parts of an answer.

// A replan that leaves no job out.
pub fn answer(visits: [Text], begun_rows: [Text] = [], changes: [Text] = []) -> Text {
  "\{'booked':{list(visits)},'left_out':[],'begun':{list(begun_rows)},'changes':{list(changes)}}"
}

// `times` has the same five as a row of the text plan.
pub fn booked(crew_name: Str, job_name: Str, turbine: Str, times: Str) -> Text {
  [climb, work, descend, down, closes] = times.words().list() else panic("a visit has five times")
  "\{'crew':'{crew_name}','job':'{job_name}','turbine':'{turbine}','climb_at':{at(climb)},"
    + "'work_at':{at(work)},'descend_at':{at(descend)},'down_at':{at(down)},"
    + "'window_closes':{at(closes)}}"
}

pub fn begun(
  crew_name: Str,
  job_name: Str,
  turbine: Str,
  climb_at: Str,
  status: Str,
  descend_by: Str? = none,
  landed_at: Str? = none,
) -> Text {
  "\{'crew':'{crew_name}','job':'{job_name}','turbine':'{turbine}','climb_at':{at(climb_at)},"
    + "'status':'{status}','descend_by':{at_or_null(descend_by)},"
    + "'landed_at':{at_or_null(landed_at)}}"
}

pub fn change(crew_name: Str, job_name: Str, climb_at: Str, why: Str, rivals: [Text] = []) -> Text {
  "\{'crew':'{crew_name}','job':'{job_name}','climb_at':{at(climb_at)},"
    + "'why':'{why}','clashes_with':{names(rivals)}}"
}
