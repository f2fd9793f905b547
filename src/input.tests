import ./jobs { Stage }
import ./planner { plan }
import ./request { Booking }
import ./samples { sample_json }

// Returns what's said about the sample request, once a part of it has been replaced.
fn complaint(part: Str, replacement: Str) -> Text {
  _ = read_request(sample_json.replace(part, replacement)) catch e { return e.message }
  "accepted"
}

test "every field reaches the request" {
  request = read_request(sample_json)
  expect request.forecast.max_step == 180
  expect request.forecast.readings == [
    Reading { at: 0, wind: 5.5 },
    Reading { at: 180, wind: 7.0 },
    Reading { at: 240, wind: none },
  ]
  expect request.site.travel("T1", "quay") == 25 and request.site.travel("T1", "T2") == 10
  expect request.crews
    == [Crew { name: "Ada", base: "quay", skills: ["oil"], shifts: [Shift { start: 0, end: 480 }] }]
  expect request.jobs == [
    Job {
      name: "gearbox",
      turbine: "T1",
      priority: 2,
      skills: ["oil"],
      climb: Stage { minutes: 20, wind_limit: 12.0 },
      work: Stage { minutes: 60, wind_limit: 10.0 },
      descent: Stage { minutes: 15, wind_limit: 13.0 },
    },
  ]
}

test "a bad value is refused with its path" {
  expect complaint("5.5", "-999")
    == `"forecast.readings[0].wind": must be a finite number, 0 or more`
  expect complaint(`"wind_limit": 10`, `"wind_limit": "Infinity"`)
    == `"jobs[0].work.wind_limit": must be a finite number, 0 or more`
  expect complaint(`"minutes": 15`, `"minutes": 0`)
    == `"jobs[0].descent.minutes": must be at least 1`
  expect complaint(`"priority": 2`, `"priority": 0`) == `"jobs[0].priority": must be at least 1`
  expect complaint(`2, "skills"`, `2, "skill"`)
    == `"jobs[0]": line 14: skill isn't allowed here. Did you mean skills?`
  expect complaint("T09:00", "T01:00") == `"crews[0].shifts[0]": must end after it starts`
  expect complaint("T03:00:00Z", "T03:00:00")
    == `"forecast.readings[1].at": must be a time on a whole minute, such as 2027-03-01T08:00:00Z`
}

test "parts that disagree are refused by name" {
  expect complaint("T04:00", "T03:00") == "the forecast has two readings for 1970-01-01T03:00:00Z"
  expect complaint(`"to": "T1"`, `"to": "T7"`) == `a route names "T7", which isn't in site.places`
  expect complaint(`"to": "T1"`, `"to": "quay"`) == `a route leads from "quay" to itself`
  expect complaint(`"base": "quay"`, `"base": "key"`)
    == `crew "Ada" is based at "key", which isn't in site.places`
  expect complaint(`"turbine": "T1"`, `"turbine": "t1"`)
    == `job "gearbox" is at "t1", which isn't in site.places`
}

test "every route reaches the site, and two that disagree are refused" {
  route = `{"from": "quay", "to": "T1", "minutes": 25}`
  second = `{"from": "T2", "to": "T1", "minutes": 40}`
  site = read_request(sample_json.replace(route, "{route}, {second}")).site
  expect site.travel("quay", "T1") == 25 and site.travel("T1", "T2") == 40
  expect complaint(route, "{route}, {second.replace("T2", "quay")}")
    == `the routes between "quay" and "T1" have different times`
}

test "a crew or a job that's listed twice is refused by name" {
  crew = `{"name": "Ada", "base": "T2", "shifts": []}`
  expect complaint(`"crews": [`, `"crews": [` + "{crew},") == `two crews are named "Ada"`
  input = json.decode<Input>(sample_json)
  expect read_request(json.encode(Input {
    ..input,
    jobs: input.jobs + input.jobs,
  })) fails InvalidRequest { message: `two jobs are named "gearbox"` }
}

test "a field that's given twice is refused, and a wind that's left out is unknown" {
  expect complaint(`"wind_limit": 10`, `"wind_limit": 10, "wind_limit": 30`)
    == `"jobs[0].work.wind_limit": appears twice`
  expect read_request(sample_json.replace(`, "wind": 7`, "")).forecast.readings[1].wind is none
}

test "a damaged request is refused or planned, and never panics" (position: u16, new_byte: u8?) {
  var source = copy sample_json.bytes
  at = Int(position) % source.size
  if new_byte is some(byte) { source[at] = byte } else { source.truncate(at) }
  request = read_request(source) catch _ { return }
  expect plan(request).size == request.jobs.size
}

const now_field = `"now": "1970-01-01T01:00:00Z"`
const row = `{"job": "gearbox", "crew": "Ada", "climb_at": "1970-01-01T02:00:00+01:00"}`

fn complaint_with(fields: Str) -> Text { complaint(`"site":`, fields + `, "site":`) }

fn promised(rows: Str) -> Text { now_field + `, "promised": [` + rows + "]" }

test "a promise reaches the request, and the other fields of a plan's rows are ignored" {
  extra = `"turbine": "T9", "work_at": 1, "descend_at": "", "down_at": null, `
    + `"window_closes": [], "status": "past", "descend_by": null, "job"`
  fields = promised(each<Text>(row, row.replace(`"job"`, extra)))
  request = read_request(sample_json.replace(`"site":`, fields + `, "site":`))
  expect request.now == 60 and request.promised == [Booking { crew: 0, start: 60 }]
}

test "a bad promise is refused by name" {
  expect complaint_with(`"promised": [` + each(row, "") + "]")
    == `the request has "promised", but no "now"`
  expect complaint_with(promised(row.replace("gearbox", "gears")))
    == `a promise names job "gears", which isn't in jobs`
  expect complaint_with(promised(row.replace("Ada", "Zulu")))
    == `job "gearbox" is promised to "Zulu", which isn't in crews`
  expect complaint_with(promised("{row}, {row}")) == `job "gearbox" is promised twice`
  expect complaint_with(promised(row.replace(`"job"`, `"why": 1, "job"`)))
    == `"promised[0]": line 7: the name at column 48 isn't allowed here`
  expect complaint_with(now_field.replace(":00Z", ":01Z"))
    .starts_with(`"now": must be a time on a whole minute`)
  expect complaint_with(`"now": null`).starts_with(`"now": `)
  expect complaint_with(now_field + `, "promised": null`).starts_with(`"promised": `)
}

test "the recall margin has the range of a travel time, and is 0 if it's left out" {
  expect read_request(sample_json).recall_margin == 0
  margin = each(0, 15, 5_259_491_999)
  source = sample_json.replace(`"site":`, `"recall_margin_minutes": ` + "{margin}" + `, "site":`)
  expect read_request(source).recall_margin == margin
}

test "any other recall margin is refused by name" {
  value = each("null", "-1", "5259492000", "1.5", `"15"`, "true", "[]")
  expect complaint_with(`"recall_margin_minutes": ` + value)
    .starts_with(`"recall_margin_minutes": `)
}
