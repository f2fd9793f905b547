// Plans that are made without a `now`.
import ./day { Day, crew, job, short_day }

test "a second crew waits for the tower, and its shift may be given with an offset" {
  local_shift = "\{'start':'2027-03-01T08:00:00+01:00','end':'2027-03-01T18:00:00+01:00'}"
  day = Day {
    ..short_day,
    crews: [crew("Alpha"), crew("Bravo", ["rope"], [local_shift])],
    jobs: [
      job("Oil", "T1", 1, 60, work_limit: 12),
      job("Blade", "T1", 2, 60, ["rope"], work_limit: 12),
    ],
  }

  expect day.text_plan() == """
    Booked 2 of 2 jobs. Times are in UTC.

    Crew   Job    Turbine  Climb             Work   Descend  Down   Window closes
    Alpha  Oil    T1       2027-03-01 07:15  07:35  08:35    08:55  17:00
    Bravo  Blade  T1       2027-03-01 08:55  09:15  10:15    10:35  17:00

    """
}

test "each job that's left out gets the first reason that applies" {
  day = Day {
    ..short_day,
    wind_changes: [("11:00", none)],
    jobs: [
      job("Blade", "T1", 1, 60, ["rope"], work_limit: 12),
      job("Gearbox", "T1", 2, 181, work_limit: 12),
      job("Yaw", "T2", 3, 161, work_limit: 12),
      job("Bolts", "T2", 4, 141, work_limit: 12),
      job("Oil", "T3", 5, 140, work_limit: 12),
    ],
  }

  expect day.text_plan() == """
    Booked 0 of 5 jobs. Times are in UTC.

    Left out:
    - Blade (priority 1): No one crew has every skill that it needs: rope.
    - Gearbox (priority 2): The work needs 181 min of wind under 12, and the forecast has no window that long.
    - Yaw (priority 3): The work would fit, but never right after the 20 min of wind under 12 that the climb needs.
    - Bolts (priority 4): A crew that climbed at 2027-03-01 07:00 would finish at 09:41, with 19 of the 20 min that it needs to get down, because of a gap in the forecast. No other start is safe either.
    - Oil (priority 5): The weather first allows it at 2027-03-01 07:00, but no qualified crew has a shift that covers a window and the trips out and back.

    """
}

test "an urgent job leaves free the only crew that can do another" {
  day = Day {
    ..short_day,
    wind_changes: [("10:00", 20)],
    crews: [crew("Alpha", ["wiring"]), crew("Bravo", ["rope"])],
    jobs: [
      job("Oil", "T1", 1, 60, work_limit: 12),
      job("Cable", "T2", 2, 60, ["wiring"], work_limit: 12),
    ],
  }

  expect day.text_plan() == """
    Booked 2 of 2 jobs. Times are in UTC.

    Crew   Job    Turbine  Climb             Work   Descend  Down   Window closes
    Alpha  Cable  T2       2027-03-01 07:15  07:35  08:35    08:55  09:00
    Bravo  Oil    T1       2027-03-01 07:15  07:35  08:35    08:55  09:00

    """
}
