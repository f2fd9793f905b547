// Whether a crew is taken to be down, going by its row's `landed_at` and `status`.
import /src/input { InvalidRequest }
import ./day { Day, answer, at, begun, booked, crew, job, remote_t1, row, short_day }

const gearbox = job("Gearbox", "T1", 2, 240, work_limit: 15)

fn fault(turbine: Str) -> Text { job("Fault", turbine, 1, 60, work_limit: 12) }

// Alpha climbed at 08:00, and is due down at 12:40.
fn gearbox_row(other_fields: Str) -> Text {
  row("Gearbox", "Alpha", "08:00", "'turbine':'T1',{other_fields}")
}

fn after_recall(landed_at: Str) -> Day {
  Day {
    ..remote_t1,
    now: "11:00",
    margin: 15,
    wind_changes: [("10:10", 20), ("11:10", 5)],
    jobs: [gearbox, fault("T2")],
    promised: [
      gearbox_row("'status':'recalled','descend_by':{at("09:25")},'landed_at':{landed_at}"),
    ],
  }
}

test "a crew that has landed is past, and sets out from that turbine" {
  expect after_recall(at("09:45")).json_plan() == answer(
    [booked("Alpha", "Fault", "T2", "12:00 12:20 13:20 13:40 17:00")],
    [begun("Alpha", "Gearbox", "T1", "08:00", "past", landed_at: "09:45")],
  )
}

test "landed_at is null, or a time after the climb and no later than now" {
  expect after_recall("null").text_plan().starts_with("IN DANGER:")
  for time in ["08:01", "11:00"] {
    expect after_recall(at(time)).text_plan().ends_with("08:00): Past, and taken to be down.\n")
  }
}

test "a landing that's too early or too late is refused by name" {
  expect after_recall(at(each("11:01", "08:00", "07:59"))).text_plan() fails InvalidRequest {
    message: `"landed_at" for job "Gearbox" must be after "climb_at", and no later than "now"`,
  }
}

test "a landed_at that isn't a time is refused by name" {
  value = each("'09:45'", "'2027-03-01T09:45:30Z'", "0", "true", "[]")
  message = after_recall(value).text_plan() catch InvalidRequest(e) { e.message }
  expect message.starts_with(`"promised[0].landed_at": `)
}

// There's no way down from 08:50 until after Alpha is due down.
fn in_the_storm(now: Str, other_fields: Str) -> Day {
  Day {
    ..remote_t1,
    now,
    wind_changes: [("09:00", 20), ("13:10", 5)],
    jobs: [gearbox, fault("T1")],
    promised: [gearbox_row(other_fields)],
  }
}

test "a crew that's pasted back as in danger stays so, once it's due down" {
  status = each("in_danger", `in\u005fdanger`)
  expect in_the_storm("12:40", "'status':'{status}','descend_by':null").text_plan() == """
    IN DANGER:
    - Alpha at T1 (Gearbox, climbed 2027-03-01 08:00): It was in danger, and isn't known to be down.

    Booked 0 of 1 job not begun before 2027-03-01 12:40. Times are in UTC.

    Left out:
    - Fault (priority 1): Every opening from 2027-03-01 12:40 on clashes with work that has begun or is at least as urgent. The first, with Alpha at 2027-03-01 13:10, clashes with: Gearbox.

    """
}

test "a row's status counts only if it's in_danger, and the crew is due down but hasn't landed" {
  past = "Past, and taken to be down."
  for (now, fields, ending) in [
    ("12:39", "'status':'in_danger'", "The forecast shows no safe way down."),
    ("08:10", "'status':'in_danger'", "08:30 UTC, the last safe time."),
    ("12:40", "'status':'in_danger','landed_at':'2027-03-01T12:40:00Z'", past),
    ("12:40", "'status':'recalled'", past),
    ("12:40", "'status':['in_danger']", past),
    ("12:40", "'status':null", past),
  ] {
    expect in_the_storm(now, fields).text_plan().contains("{ending}\n")
  }
}

test "a landing ends the alarm, and so does a better forecast before the crew is due down" {
  day = Day {
    ..short_day,
    now: "11:00",
    crews: [crew("Alpha"), crew("Bravo")],
    jobs: [
      job("Oil", "T1", 2, 60, work_limit: 12),
      job("Gearbox", "T2", 2, 240, work_limit: 12),
      fault("T1"),
    ],
    promised: [
      row("Oil", "Alpha", "08:00", "'status':'in_danger','landed_at':{at("10:50")}"),
      row("Gearbox", "Bravo", "08:00", "'status':'in_danger'"),
    ],
  }

  expect day.text_plan() == """
    Booked 1 of 1 job not begun before 2027-03-01 11:00. Times are in UTC.

    Crew   Job    Turbine  Climb             Work   Descend  Down   Window closes
    Alpha  Fault  T1       2027-03-01 11:00  11:20  12:20    12:40  17:00

    Begun:
    - Alpha at T1 (Oil, climbed 2027-03-01 08:00): Past, and taken to be down.
    - Bravo at T2 (Gearbox, climbed 2027-03-01 08:00): Under way, and the rest of it is safe.

    """
}
