// Where and when a crew sets out for its remaining jobs.
import ./day {
  Day, answer, begun, booked, change, crew, day_shift, job, remote_t1, route, row, shift,
}

// Alpha is promised to climb T1 at 08:00, an hour from its base, and a fault has come in.
fn oil_and_fault(now: Str, fault_at: Str) -> Day {
  Day {
    ..remote_t1,
    now,
    jobs: [job("Oil", "T1", 2, 60, work_limit: 12), job("Fault", fault_at, 1, 60, work_limit: 12)],
    promised: [row("Oil", "Alpha", "08:00")],
  }
}

test "a crew sets out from its base at now" {
  expect Day { now: "09:00", jobs: [job("Oil", "T1", 1, 60)] }.json_plan()
    == answer([booked("Alpha", "Oil", "T1", "09:15 09:35 10:35 10:55 18:00")])
}

test "a crew finishes its begun visit, and sets out from that turbine" {
  day = Day {
    now: "09:00",
    routes: [route("T2", "T3", 5)],
    crews: [crew("Alpha", ["electrical"]), crew("Bravo", ["rope"])],
    jobs: [
      job("Oil", "T1", 4, 120),
      job("Look", "T2", 4, 30),
      job("Fault", "T1", 1, 30, ["electrical"]),
      job("Blade", "T3", 1, 60, ["rope"]),
    ],
    promised: [row("Oil", "Alpha", "07:15"), row("Look", "Bravo", "07:15")],
  }

  visits = [
    booked("Alpha", "Fault", "T1", "09:55 10:15 10:45 11:05 18:00"),
    booked("Bravo", "Blade", "T3", "09:05 09:25 10:25 10:45 18:00"),
  ]
  expect day.json_plan() == answer(visits, [
    begun("Alpha", "Oil", "T1", "07:15", "under_way"),
    begun("Bravo", "Look", "T2", "07:15", "past"),
  ])
}

test "a second shift that overlaps the first doesn't shorten a trip" {
  shifts = each<List<Text>>([day_shift], [day_shift, shift("09:00", "19:00")])
  day = Day { ..oil_and_fault("11:00", "T2"), crews: [crew("Alpha", [], shifts)] }
  expect day.text_plan() == """
    Booked 1 of 1 job not begun before 2027-03-01 11:00. Times are in UTC.

    Crew   Job    Turbine  Climb             Work   Descend  Down   Window closes
    Alpha  Fault  T2       2027-03-01 12:00  12:20  13:20    13:40  17:00

    Begun:
    - Alpha at T1 (Oil, climbed 2027-03-01 08:00): Past, and taken to be down.

    """
}

test "a second shift that only touches the first starts from the base" {
  shifts = [shift("07:00", "11:00"), shift("11:00", "17:00")]
  day = Day { ..oil_and_fault("11:00", "T2"), step: 60, crews: [crew("Alpha", [], shifts)] }
  expect day.text_plan() == """
    Booked 1 of 1 job not begun before 2027-03-01 11:00. Times are in UTC.

    Crew   Job    Turbine  Climb             Work   Descend  Down   Window closes
    Alpha  Fault  T2       2027-03-01 11:15  11:35  12:35    12:55  17:00

    Begun:
    - Alpha at T1 (Oil, climbed 2027-03-01 08:00): Past, and taken to be down.

    """
}

test "a crew on its way to a promise has to travel on from there" {
  visits = [
    booked("Alpha", "Fault", "T2", "09:00 09:20 10:20 10:40 17:00"),
    booked("Alpha", "Oil", "T1", "11:40 12:00 13:00 13:20 17:00"),
  ]
  expect oil_and_fault("07:59", "T2").json_plan()
    == answer(visits, [], [change("Alpha", "Oil", "08:00", "clash", ["Fault"])])
}

test "a crew on its way to a promise can do an urgent job there instead" {
  day = Day { ..oil_and_fault("07:59", "T1"), wind_changes: [("10:00", 20)] }
  expect day.text_plan() == """
    Booked 1 of 2 jobs not begun before 2027-03-01 07:59. Times are in UTC.

    Crew   Job    Turbine  Climb             Work   Descend  Down   Window closes
    Alpha  Fault  T1       2027-03-01 08:00  08:20  09:20    09:40  09:50

    Broken promises:
    - Oil (Alpha at 2027-03-01 08:00): It clashes with: Fault. Now left out.

    Left out:
    - Oil (priority 2): Every opening from 2027-03-01 07:59 on clashes with work that has begun or is at least as urgent. The first, with Alpha at 2027-03-01 08:00, clashes with: Fault.

    """
}

test "a promise isn't broken just because its crew is on its way elsewhere" {
  promised = [row("Oil", "Alpha", "08:00"), row("Fault", "Alpha", "08:15")]
  day = Day { ..oil_and_fault("07:59", "T2"), step: 60, promised }
  expect day.text_plan() == """
    Booked 2 of 2 jobs not begun before 2027-03-01 07:59. Times are in UTC.

    Crew   Job    Turbine  Climb             Work   Descend  Down   Window closes
    Alpha  Fault  T2       2027-03-01 08:15  08:35  09:35    09:55  17:00
    Alpha  Oil    T1       2027-03-01 10:55  11:15  12:15    12:35  17:00

    Broken promises:
    - Oil (Alpha at 2027-03-01 08:00): It clashes with: Fault. Moved to Alpha at 2027-03-01 10:55.

    """
}
