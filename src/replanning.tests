// The cases that came with the tickets about replanning, from the request's JSON to the plan that's
// printed.
import json
import ./input { InvalidRequest, read_request }
import ./planner { plan }
import ./report { Report }

// In all the JSON here, ' stands for a double quote.
fn at(time: Str) -> Text { "'2027-03-01T{time}:00Z'" }

fn crew(name: Str, skills: Str = "", end: Str = "17:00") -> Text {
  "\{'name':'{name}','base':'Depot','skills':[{skills}],"
    + "'shifts':[\{'start':{at("07:00")},'end':{at(end)}}]}"
}

fn job(
  name: Str,
  turbine: Str,
  priority: Int,
  work: Int,
  skills: Str = "",
  work_limit: Int = 10,
) -> Text {
  ladder = "\{'minutes':20,'wind_limit':12}"
  "\{'name':'{name}','turbine':'{turbine}','priority':{priority},'skills':[{skills}],"
    + "'climb':{ladder},'work':\{'minutes':{work},'wind_limit':{work_limit}},'descent':{ladder}}"
}

fn row(job_name: Str, crew_name: Str, climb_at: Str) -> Text {
  "\{'job':'{job_name}','crew':'{crew_name}','climb_at':{at(climb_at)}}"
}

// The wind is 6 on each hour from 07:00 to 18:00, except that `gust` gives one hour's.
fn report_of(
  first_fields: Str,
  crews: [Text],
  jobs: [Text],
  promised: [Text] = [],
  gust: (Int, Int) = (7, 6),
  routes: Str = "",
) -> Report {
  readings = List.filled_by(12, i => {
    "\{'at':{at("{(7 + i).zero_pad(2)}:00")},'wind':{if 7 + i == gust.0 { gust.1 } else { 6 }}}"
  })

  source = "\{{first_fields},"
    + "'forecast':\{'max_step_minutes':60,'readings':[{readings.join(",")}]},"
    + "'site':\{'places':['Depot','T1','T2','T3'],'travel_minutes':15,'routes':[{routes}]},"
    + "'crews':[{crews.join(",")}],'jobs':[{jobs.join(",")}]"
    + if promised.is_empty() { "}" } else { ",'promised':[{promised.join(",")}]}" }
  report_for(source)
}

fn report_for(source: Str) -> Report {
  request = read_request(source.replace("'", "\""))
  Report(request, plan(request))
}

fn json_of(report: Report) -> Text { json.parse(report.as_json()).json().replace("\"", "'") }

fn replan(
  now: Str,
  crews: [Text],
  jobs: [Text],
  promised: [Text] = [],
  gust: (Int, Int) = (7, 6),
  routes: Str = "",
) -> Text {
  json_of(report_of("'now':{at(now)}", crews, jobs, promised, gust, routes))
}

fn answer(visits: [Text], begun_rows: [Text] = [], change_rows: [Text] = []) -> Text {
  "\{'booked':[{visits.join(",")}],'left_out':[],"
    + "'begun':[{begun_rows.join(",")}],'changes':[{change_rows.join(",")}]}"
}

fn booked(crew_name: Str, job_name: Str, turbine: Str, times: Str) -> Text {
  [climb, work, descend, down] = times.words().list() else panic("a visit has four times")
  "\{'crew':'{crew_name}','job':'{job_name}','turbine':'{turbine}','climb_at':{at(climb)},"
    + "'work_at':{at(work)},'descend_at':{at(descend)},'down_at':{at(down)},"
    + "'window_closes':{at("18:00")}}"
}

fn begun(
  crew_name: Str,
  job_name: Str,
  turbine: Str,
  status: Str,
  descend_by: Str = "null",
) -> Text {
  "\{'crew':'{crew_name}','job':'{job_name}','turbine':'{turbine}','climb_at':{at("07:15")},"
    + "'status':'{status}','descend_by':{descend_by},'landed_at':null}"
}

fn change(crew_name: Str, job_name: Str, climb_at: Str, why: Str, rivals: Str = "") -> Text {
  "\{'crew':'{crew_name}','job':'{job_name}','climb_at':{at(climb_at)},"
    + "'why':'{why}','clashes_with':[{rivals}]}"
}

test "a crew sets out from its base at now" {
  expect replan("09:00", [crew("Alpha")], [job("Oil", "T1", 1, 60)])
    == answer([booked("Alpha", "Oil", "T1", "09:15 09:35 10:35 10:55")])
}

test "promises are kept, though they could go sooner" {
  jobs = [job("Bolts", "T2", 2, 60), job("Oil", "T1", 2, 60), job("Look", "T3", 2, 10)]
  oil = booked("Alpha", "Oil", "T1", "10:00 10:20 11:20 11:40")
  expect replan("08:00", [crew("Alpha")], jobs, [
    oil.replace("18:00", "12:00"),
    row("Look", "Alpha", "08:00"),
  ])
    == answer([
      booked("Alpha", "Look", "T3", "08:00 08:20 08:30 08:50"),
      oil,
      booked("Alpha", "Bolts", "T2", "11:55 12:15 13:15 13:35"),
    ])
}

test "a new fault breaks only the promise that's in its way" {
  jobs = [job("Oil", "T1", 3, 60), job("Bolts", "T2", 3, 60), job("Fault", "T3", 1, 30)]
  promised = [row("Oil", "Alpha", "07:15"), row("Bolts", "Alpha", "09:10")]
  visits = [
    booked("Alpha", "Fault", "T3", "07:15 07:35 08:05 08:25"),
    booked("Alpha", "Bolts", "T2", "09:10 09:30 10:30 10:50"),
    booked("Alpha", "Oil", "T1", "11:05 11:25 12:25 12:45"),
  ]
  expect replan("07:00", [crew("Alpha")], jobs, promised)
    == answer(visits, [], [change("Alpha", "Oil", "07:15", "clash", "'Fault'")])
}

test "the weather and a shorter shift break promises" {
  crews = [crew("Alpha"), crew("Bravo", end: "08:00")]
  jobs = [job("Oil", "T1", 1, 60), job("Bolts", "T2", 2, 60)]
  promised = [row("Bolts", "Bravo", "13:00"), row("Oil", "Alpha", "07:15")]
  visits = [
    booked("Alpha", "Oil", "T1", "09:40 10:00 11:00 11:20"),
    booked("Alpha", "Bolts", "T2", "11:35 11:55 12:55 13:15"),
  ]
  changes = [change("Alpha", "Oil", "07:15", "weather"), change("Bravo", "Bolts", "13:00", "crew")]
  expect replan("07:00", crews, jobs, promised, (9, 11)) == answer(visits, [], changes)
}

test "a crew finishes its begun visit, and sets out from that turbine" {
  crews = [crew("Alpha", "'electrical'"), crew("Bravo", "'rope'")]
  jobs = [
    job("Oil", "T1", 4, 120),
    job("Look", "T2", 4, 30),
    job("Fault", "T1", 1, 30, "'electrical'"),
    job("Blade", "T3", 1, 60, "'rope'"),
  ]
  promised = [row("Oil", "Alpha", "07:15"), row("Look", "Bravo", "07:15")]
  visits = [
    booked("Alpha", "Fault", "T1", "09:55 10:15 10:45 11:05"),
    booked("Bravo", "Blade", "T3", "09:05 09:25 10:25 10:45"),
  ]
  expect replan("09:00", crews, jobs, promised, routes: "\{'from':'T2','to':'T3','minutes':5}")
    == answer(visits, [
      begun("Alpha", "Oil", "T1", "under_way"),
      begun("Bravo", "Look", "T2", "past"),
    ])
}

test "a crew is recalled, and a minute after it should have started down it's in danger" {
  jobs = [job("Gearbox", "T1", 2, 300), job("Fault", "T2", 1, 30)]
  recalled = begun("Alpha", "Gearbox", "T1", "recalled", at("09:40"))
  expect replan("09:00", [crew("Alpha")], jobs, [row("Gearbox", "Alpha", "07:15")], (11, 13))
    == answer([booked("Alpha", "Fault", "T2", "13:10 13:30 14:00 14:20")], [recalled])

  promised = [recalled, row("Fault", "Alpha", "13:10")]
  expect replan("09:41", [crew("Alpha"), crew("Bravo")], jobs, promised, (11, 13)) == answer(
    [booked("Bravo", "Fault", "T2", "12:00 12:20 12:50 13:10")],
    [begun("Alpha", "Gearbox", "T1", "in_danger")],
    [change("Alpha", "Fault", "13:10", "clash", "'Gearbox'")],
  )
}

test "a promise to an unknown crew is refused" {
  expect replan(
    "09:00",
    [crew("Alpha")],
    [job("Oil", "T1", 1, 60)],
    [row("Oil", "Zulu", "10:00")],
  ) fails InvalidRequest { message: `job "Oil" is promised to "Zulu", which isn't in crews` }
}

fn with_margin(margin: Int, now: Str) -> Text { "'recall_margin_minutes':{margin},'now':{at(now)}" }

// The last safe time for Alpha to start down is 09:40.
fn gearbox_recall(margin: Int, now: Str) -> Report {
  jobs = [job("Gearbox", "T1", 2, 300), job("Fault", "T2", 1, 30)]
  report_of(
    with_margin(margin, now),
    [crew("Alpha")],
    jobs,
    [row("Gearbox", "Alpha", "07:15")],
    (11, 13),
  )
}

test "the margin makes descend_by earlier, and the crew is still held until it's due down" {
  expect json_of(gearbox_recall(15, "09:00")) == answer(
    [booked("Alpha", "Fault", "T2", "13:10 13:30 14:00 14:20")],
    [begun("Alpha", "Gearbox", "T1", "recalled", at("09:25"))],
  )
}

test "a recalled crew's line ends with the time that it really has to spare" {
  for (margin, now, ending) in [
    (15, "09:00", "09:25 UTC, with 15 min to spare."),
    (60, "09:00", "09:00 UTC, with 40 min to spare."),
    (15, "09:40", "09:40 UTC, the last safe time."),
    (0, "09:00", "09:40 UTC, the last safe time."),
  ] {
    expect gearbox_recall(margin, now).as_text() == """
      Recalled:
      - Alpha at T1 (Gearbox, climbed 2027-03-01 07:15): Start down at 2027-03-01 {ending}

      Booked 1 of 1 job not begun before 2027-03-01 {now}. Times are in UTC.

      Crew   Job    Turbine  Climb             Work   Descend  Down   Window closes
      Alpha  Fault  T2       2027-03-01 13:10  13:30  14:00    14:20  18:00

      """
  }
}

test "a crew that's under way stays so, with less than the margin in hand" {
  jobs = [job("Gearbox", "T1", 2, 300), job("Oil", "T2", 1, 65)]
  promised = [row("Gearbox", "Alpha", "07:15"), row("Oil", "Bravo", "08:30")]
  report =
    report_of(with_margin(30, "09:00"), [crew("Alpha"), crew("Bravo")], jobs, promised, (11, 11))
  expect json_of(report) == answer(
    [],
    [
      begun("Alpha", "Gearbox", "T1", "recalled", at("09:30")),
      begun("Bravo", "Oil", "T2", "under_way").replace("07:15", "08:30"),
    ],
  )
}

test "the margin makes no difference to a crew in danger" {
  jobs = [job("Gearbox", "T1", 2, 300), job("Fault", "T2", 1, 30)]
  promised = [
    begun("Alpha", "Gearbox", "T1", "recalled", at("09:40")),
    row("Fault", "Alpha", "13:10"),
  ]
  report =
    report_of(with_margin(15, "09:41"), [crew("Alpha"), crew("Bravo")], jobs, promised, (11, 13))
  expect json_of(report) == answer(
    [booked("Bravo", "Fault", "T2", "12:00 12:20 12:50 13:10")],
    [begun("Alpha", "Gearbox", "T1", "in_danger")],
    [change("Alpha", "Fault", "13:10", "clash", "'Gearbox'")],
  )
}

test "a margin without now has no effect" {
  jobs = [job("Fault", "T2", 1, 30)]
  visit = booked("Alpha", "Fault", "T2", "07:15 07:35 08:05 08:25").replace("18:00", "10:00")
  expect json_of(report_of("'recall_margin_minutes':120", [crew("Alpha")], jobs, gust: (11, 13)))
    == "\{'booked':[{visit}],'left_out':[]}"
}

test "a negative margin is refused" {
  expect gearbox_recall(-5, "09:00") fails InvalidRequest {
    message: `"recall_margin_minutes": must be 0 to 5259491999`,
  }
}

// Alpha is the only crew, and T1 is an hour from both Depot and T2. There's a reading every 10 min
// from 07:00 to 17:00. The wind is 5, until each item of `winds` changes it.
fn alpha_report(
  first_fields: Str,
  jobs: [Text],
  promised: Str,
  winds: [(Text, Int)] = [],
  alpha: Text = crew("Alpha"),
) -> Report {
  readings = List.filled_by(61, i => {
    time = "{(7 + i / 6).zero_pad(2)}:{i % 6}0"
    "\{'at':{at(time)},'wind':{winds.last_where(wind => wind.0 <= time)?.1 else 5}}"
  })

  report_for(
    "\{{first_fields},'promised':[{promised}],"
      + "'forecast':\{'max_step_minutes':10,'readings':[{readings.join(",")}]},"
      + "'site':\{'places':['Depot','T1','T2','T3'],'travel_minutes':15,'routes':["
      + "\{'from':'T1','to':'Depot','minutes':60},\{'from':'T1','to':'T2','minutes':60}]},"
      + "'crews':[{alpha}],'jobs':[{jobs.join(",")}]}"
  )
}

fn gearbox() -> Text { job("Gearbox", "T1", 2, 240, work_limit: 15) }
fn fault(turbine: Str) -> Text { job("Fault", turbine, 1, 60, work_limit: 12) }

// Alpha climbed at 08:00, and is due down at 12:40.
fn gearbox_row(last_fields: Str) -> Text {
  row("Gearbox", "Alpha", "08:00").replace("}", ",'turbine':'T1',{last_fields}}")
}

fn after_recall(landed_at: Str) -> Report {
  alpha_report(
    with_margin(15, "11:00"),
    [gearbox(), fault("T2")],
    gearbox_row("'status':'recalled','descend_by':{at("09:25")},'landed_at':{landed_at}"),
    [("10:10", 20), ("11:10", 5)],
  )
}

test "a crew that has landed is past, and sets out from that turbine" {
  expect json_of(after_recall(at("09:45"))) == answer(
    [booked("Alpha", "Fault", "T2", "12:00 12:20 13:20 13:40").replace("18:00", "17:00")],
    [
      "\{'crew':'Alpha','job':'Gearbox','turbine':'T1','climb_at':{at("08:00")},"
        + "'status':'past','descend_by':null,'landed_at':{at("09:45")}}",
    ],
  )
}

test "landed_at is null, or a time after the climb and no later than now" {
  expect after_recall("null").as_text().starts_with("IN DANGER:")
  for time in ["08:01", "11:00"] {
    expect after_recall(at(time)).as_text().ends_with("08:00): Past, and taken to be down.\n")
  }
}

test "a landing that's too early or too late is refused by name" {
  expect after_recall(at(each("11:01", "08:00", "07:59"))) fails InvalidRequest {
    message: `"landed_at" for job "Gearbox" must be after "climb_at", and no later than "now"`,
  }
}

test "a landed_at that isn't a time is refused by name" {
  value = each("'09:45'", "'2027-03-01T09:45:30Z'", "0", "true", "[]")
  message = after_recall(value).as_text() catch InvalidRequest(e) { e.message }
  expect message.starts_with(`"promised[0].landed_at": `)
}

// There's no way down from 08:50 until after Alpha is due down.
fn in_the_storm(now: Str, last_fields: Str) -> Report {
  alpha_report("'now':{at(now)}", [gearbox(), fault("T1")], gearbox_row(last_fields), [
    ("09:00", 20),
    ("13:10", 5),
  ])
}

test "a crew that's pasted back as in danger stays so, once it's due down" {
  status = each("in_danger", `in\u005fdanger`)
  expect in_the_storm("12:40", "'status':'{status}','descend_by':null").as_text() == """
    IN DANGER:
    - Alpha at T1 (Gearbox, climbed 2027-03-01 08:00): It was in danger, and isn't known to be down.

    Booked 0 of 1 job not begun before 2027-03-01 12:40. Times are in UTC.

    Left out:
    - Fault (priority 1): Every opening from 2027-03-01 12:40 on clashes with work that has begun or is at least as urgent. The first, with Alpha at 2027-03-01 13:10, clashes with: Gearbox.

    """
}

test "a row's status counts only if it's in_danger, and the crew is due down but hasn't landed" {
  past = "Past, and taken to be down."
  for (now, fields, ending) in [
    ("12:39", "'status':'in_danger'", "The forecast shows no safe way down."),
    ("08:10", "'status':'in_danger'", "08:30 UTC, the last safe time."),
    ("12:40", "'status':'in_danger','landed_at':'2027-03-01T12:40:00Z'", past),
    ("12:40", "'status':'recalled'", past),
    ("12:40", "'status':['in_danger']", past),
    ("12:40", "'status':null", past),
  ] {
    expect in_the_storm(now, fields).as_text().contains("{ending}\n")
  }
}

// It's safe to start down from 09:00 to 09:30, and then only at 10:10.
test "the time to spare comes from one unbroken run of safe times" {
  (margin, ending) =
    each((40, "09:00 UTC, with 30 min to spare."), (15, "09:15 UTC, with 15 min to spare."))
  report = alpha_report(
    with_margin(margin, "09:00"),
    [gearbox()],
    row("Gearbox", "Alpha", "08:00"),
    [("10:00", 13), ("10:10", 5), ("10:40", 20)],
  )
  expect report.as_text() == """
    Recalled:
    - Alpha at T1 (Gearbox, climbed 2027-03-01 08:00): Start down at 2027-03-01 {ending}

    Booked 0 of 0 jobs not begun before 2027-03-01 09:00. Times are in UTC.

    """
}

fn oil_change() -> Text { job("Oil", "T1", 2, 60, work_limit: 12) }

test "a second shift that overlaps the first doesn't shorten a trip" {
  two_shifts = crew("Alpha").replace("}]}", "},\{'start':{at("09:00")},'end':{at("19:00")}}]}")
  report = alpha_report(
    "'now':{at("11:00")}",
    [oil_change(), fault("T2")],
    row("Oil", "Alpha", "08:00"),
    alpha: each<Text>(crew("Alpha"), two_shifts),
  )
  expect report.as_text() == """
    Booked 1 of 1 job not begun before 2027-03-01 11:00. Times are in UTC.

    Crew   Job    Turbine  Climb             Work   Descend  Down   Window closes
    Alpha  Fault  T2       2027-03-01 12:00  12:20  13:20    13:40  17:00

    Begun:
    - Alpha at T1 (Oil, climbed 2027-03-01 08:00): Past, and taken to be down.

    """
}

// Alpha is a minute from its promised climb at T1, and an hour from its base.
fn on_the_road(fault_at: Str, winds: [(Text, Int)] = []) -> Report {
  alpha_report(
    "'now':{at("07:59")}",
    [oil_change(), fault(fault_at)],
    row("Oil", "Alpha", "08:00"),
    winds,
  )
}

test "a crew on its way to a promise has to travel on from there" {
  visits = [
    booked("Alpha", "Fault", "T2", "09:00 09:20 10:20 10:40"),
    booked("Alpha", "Oil", "T1", "11:40 12:00 13:00 13:20"),
  ]
  expect json_of(on_the_road("T2"))
    == answer(visits, [], [change("Alpha", "Oil", "08:00", "clash", "'Fault'")])
      .replace("18:00", "17:00")
}

test "a crew on its way to a promise can do an urgent job there instead" {
  expect on_the_road("T1", [("10:00", 20)]).as_text() == """
    Booked 1 of 2 jobs not begun before 2027-03-01 07:59. Times are in UTC.

    Crew   Job    Turbine  Climb             Work   Descend  Down   Window closes
    Alpha  Fault  T1       2027-03-01 08:00  08:20  09:20    09:40  09:50

    Broken promises:
    - Oil (Alpha at 2027-03-01 08:00): It clashes with: Fault. Now left out.

    Left out:
    - Oil (priority 2): Every opening from 2027-03-01 07:59 on clashes with work that has begun or is at least as urgent. The first, with Alpha at 2027-03-01 08:00, clashes with: Fault.

    """
}
