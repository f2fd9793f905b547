// Which promises a replan keeps, and what it says of the others.
import /src/input { InvalidRequest }
import ./day { Day, answer, booked, change, crew, job, row, shift, short_day }

test "promises are kept, though they could go sooner" {
  day = Day {
    now: "08:00",
    jobs: [job("Bolts", "T2", 2, 60), job("Oil", "T1", 2, 60), job("Look", "T3", 2, 10)],
    promised: [
      booked("Alpha", "Oil", "T1", "10:00 10:20 11:20 11:40 12:00"),
      row("Look", "Alpha", "08:00"),
    ],
  }

  expect day.json_plan() == answer([
    booked("Alpha", "Look", "T3", "08:00 08:20 08:30 08:50 18:00"),
    booked("Alpha", "Oil", "T1", "10:00 10:20 11:20 11:40 18:00"),
    booked("Alpha", "Bolts", "T2", "11:55 12:15 13:15 13:35 18:00"),
  ])
}

test "a new fault breaks only the promise that's in its way" {
  day = Day {
    now: "07:00",
    jobs: [job("Oil", "T1", 3, 60), job("Bolts", "T2", 3, 60), job("Fault", "T3", 1, 30)],
    promised: [row("Oil", "Alpha", "07:15"), row("Bolts", "Alpha", "09:10")],
  }

  visits = [
    booked("Alpha", "Fault", "T3", "07:15 07:35 08:05 08:25 18:00"),
    booked("Alpha", "Bolts", "T2", "09:10 09:30 10:30 10:50 18:00"),
    booked("Alpha", "Oil", "T1", "11:05 11:25 12:25 12:45 18:00"),
  ]
  expect day.json_plan()
    == answer(visits, [], [change("Alpha", "Oil", "07:15", "clash", ["Fault"])])
}

test "the weather and a shorter shift break promises" {
  day = Day {
    now: "07:00",
    wind_changes: [("09:00", 11), ("10:00", 6)],
    crews: [crew("Alpha"), crew("Bravo", shifts: [shift("07:00", "08:00")])],
    jobs: [job("Oil", "T1", 1, 60), job("Bolts", "T2", 2, 60)],
    promised: [row("Bolts", "Bravo", "13:00"), row("Oil", "Alpha", "07:15")],
  }

  visits = [
    booked("Alpha", "Oil", "T1", "09:40 10:00 11:00 11:20 18:00"),
    booked("Alpha", "Bolts", "T2", "11:35 11:55 12:55 13:15 18:00"),
  ]
  changes = [change("Alpha", "Oil", "07:15", "weather"), change("Bravo", "Bolts", "13:00", "crew")]
  expect day.json_plan() == answer(visits, [], changes)
}

test "wind at the limit, or no time for the trip back, breaks a promise" {
  day = Day {
    ..short_day,
    now: "07:00",
    wind_changes: [("09:00", 12), ("10:00", 5)],
    jobs: [job("Oil", "T1", 1, 60, work_limit: 12), job("Bolts", "T2", 2, 60, work_limit: 12)],
    promised: [row("Oil", "Alpha", "08:00"), row("Bolts", "Alpha", "15:10")],
  }

  expect day.text_plan() == """
    Booked 2 of 2 jobs not begun before 2027-03-01 07:00. Times are in UTC.

    Crew   Job    Turbine  Climb             Work   Descend  Down   Window closes
    Alpha  Oil    T1       2027-03-01 10:00  10:20  11:20    11:40  17:00
    Alpha  Bolts  T2       2027-03-01 11:55  12:15  13:15    13:35  17:00

    Broken promises:
    - Oil (Alpha at 2027-03-01 08:00): The weather no longer allows it. Moved to Alpha at 2027-03-01 10:00.
    - Bolts (Alpha at 2027-03-01 15:10): The crew lacks a skill, or a shift that holds it and both trips. Moved to Alpha at 2027-03-01 11:55.

    """
}

test "a promise to an unknown crew is refused" {
  day = Day {
    now: "09:00",
    jobs: [job("Oil", "T1", 1, 60)],
    promised: [row("Oil", "Zulu", "10:00")],
  }

  expect day.json_plan() fails InvalidRequest {
    message: `job "Oil" is promised to "Zulu", which isn't in crews`,
  }
}
