// When a crew is called down, with and without a margin.
import /src/input { InvalidRequest }
import ./day { Day, answer, begun, booked, change, crew, job, remote_t1, row }

const gearbox = job("Gearbox", "T1", 2, 300)
const fault = job("Fault", "T2", 1, 30)

// The last safe time for Alpha to start down is 09:40.
const recall = Day {
  now: "09:00",
  wind_changes: [("11:00", 13), ("12:00", 6)],
  jobs: [gearbox, fault],
  promised: [row("Gearbox", "Alpha", "07:15")],
}

fn recalled_row(descend_by: Str) -> Text {
  begun("Alpha", "Gearbox", "T1", "07:15", "recalled", descend_by)
}

fn recall_answer(descend_by: Str) -> Text {
  visit = booked("Alpha", "Fault", "T2", "13:10 13:30 14:00 14:20 18:00")
  answer([visit], [recalled_row(descend_by)])
}

// That plan is fed back a minute after the last safe time, with a second crew.
const missed_recall = Day {
  ..recall,
  now: "09:41",
  crews: [crew("Alpha"), crew("Bravo")],
  promised: [recalled_row("09:40"), row("Fault", "Alpha", "13:10")],
}

const missed_recall_answer = answer(
  [booked("Bravo", "Fault", "T2", "12:00 12:20 12:50 13:10 18:00")],
  [begun("Alpha", "Gearbox", "T1", "07:15", "in_danger")],
  [change("Alpha", "Fault", "13:10", "clash", ["Gearbox"])],
)

test "a crew is recalled, and a minute after it should have started down it's in danger" {
  expect recall.json_plan() == recall_answer("09:40")
  expect missed_recall.json_plan() == missed_recall_answer
}

test "the margin makes descend_by earlier, and the crew is still held until it's due down" {
  expect Day { ..recall, margin: 15 }.json_plan() == recall_answer("09:25")
}

test "a recalled crew's line ends with the time that it really has to spare" {
  for (margin, now, ending) in [
    (15, "09:00", "09:25 UTC, with 15 min to spare."),
    (60, "09:00", "09:00 UTC, with 40 min to spare."),
    (15, "09:40", "09:40 UTC, the last safe time."),
    (0, "09:00", "09:40 UTC, the last safe time."),
  ] {
    expect Day { ..recall, now, margin }.text_plan() == """
      Recalled:
      - Alpha at T1 (Gearbox, climbed 2027-03-01 07:15): Start down at 2027-03-01 {ending}

      Booked 1 of 1 job not begun before 2027-03-01 {now}. Times are in UTC.

      Crew   Job    Turbine  Climb             Work   Descend  Down   Window closes
      Alpha  Fault  T2       2027-03-01 13:10  13:30  14:00    14:20  18:00

      """
  }
}

// It's safe to start down from 09:00 to 09:30, and then only at 10:10.
test "the time to spare comes from one unbroken run of safe times" {
  (margin, ending) =
    each((40, "09:00 UTC, with 30 min to spare."), (15, "09:15 UTC, with 15 min to spare."))
  day = Day {
    ..remote_t1,
    now: "09:00",
    margin,
    wind_changes: [("10:00", 13), ("10:10", 5), ("10:40", 20)],
    jobs: [job("Gearbox", "T1", 2, 240, work_limit: 15)],
    promised: [row("Gearbox", "Alpha", "08:00")],
  }

  expect day.text_plan() == """
    Recalled:
    - Alpha at T1 (Gearbox, climbed 2027-03-01 08:00): Start down at 2027-03-01 {ending}

    Booked 0 of 0 jobs not begun before 2027-03-01 09:00. Times are in UTC.

    """
}

test "a crew that's under way stays so, with less than the margin in hand" {
  day = Day {
    now: "09:00",
    margin: 30,
    wind_changes: [("11:00", 11), ("12:00", 6)],
    crews: [crew("Alpha"), crew("Bravo")],
    jobs: [gearbox, job("Oil", "T2", 1, 65)],
    promised: [row("Gearbox", "Alpha", "07:15"), row("Oil", "Bravo", "08:30")],
  }

  expect day.json_plan()
    == answer([], [recalled_row("09:30"), begun("Bravo", "Oil", "T2", "08:30", "under_way")])
}

test "the margin makes no difference to a crew in danger" {
  expect Day { ..missed_recall, margin: 15 }.json_plan() == missed_recall_answer
}

test "a margin without now has no effect" {
  day = Day { margin: 120, wind_changes: recall.wind_changes, jobs: [fault] }
  visit = booked("Alpha", "Fault", "T2", "07:15 07:35 08:05 08:25 10:00")
  expect day.json_plan() == "\{'booked':[{visit}],'left_out':[]}"
}

test "a negative margin is refused" {
  expect Day { ..recall, margin: -5 }.json_plan() fails InvalidRequest {
    message: `"recall_margin_minutes": must be 0 to 5259491999`,
  }
}
