import ./crews { Crew, Shift }
import ./request { Promise }
import ./samples { calm_request, promise, sample_crew, sample_job }
import ./timeline { Minute }

// Returns where and when Ada sets out, in each shift. Every trip takes 10 min. Job b takes 150, and
// the others take 120.
fn ada_at(now: Minute, rows: [Promise], hours: [(Minute, Minute)] = [(100, 300)]) -> Text {
  jobs = [
    sample_job("a", "T1"),
    sample_job("b", "T2", work: 90),
    sample_job("c", "T3"),
    sample_job("d", "T1"),
  ]
  ada = Crew { ..sample_crew("Ada"), shifts: hours.map(((start, end)) => Shift { start, end }) }
  request = calm_request(12, [ada, sample_crew("Bo")], jobs).as_of(now, rows)
  departures(request, now, 0).map(from => "{from.place} at {from.at}").join(", ")
}

test "a crew sets out from its last begun visit of the shift, or else from its base" {
  for (climbs, origin) in [
    ([100, 99, 300], "T1"),
    ([200, 100, 299], "T3"),
    ([99, 99, 300], "quay"),
    ([150, 150, 150], "T2"),
    ([150, 0, 150], "T3"),
  ] {
    rows = List.filled_by(3, i => promise(["a", "b", "c"][i], "Ada", climbs[i]))
    expect ada_at(400, rows) == "{origin} at 400"
    expect ada_at(400, rows.map(row => Promise { ..row, crew: "Bo" })) == "quay at 400"
  }
}

test "of two visits that climbed together, the last is the one that landed later" {
  rows = [promise("a", "Ada", 110), Promise { ..promise("b", "Ada", 110), landed_at: 150 }]
  expect ada_at(400, rows) == "T1 at 400"
}

test "shifts that overlap count as one, however many, and shifts that touch don't" {
  rows = [promise("a", "Ada", 0)]
  expect ada_at(250, rows, [(199, 300), (0, 100), (300, 400), (99, 200), (299, 300)])
    == "T1 at 250, T1 at 250, quay at 250, T1 at 250, T1 at 250"
  expect ada_at(250, rows, [(0, 1), (1, 300)]) == "T1 at 250, quay at 250"
}

test "a crew is on its way to a promise once setting out now would be too late" {
  rows = [promise("a", "Ada", 150)]
  expect ada_at(140, rows) == "quay at 140"
  expect ada_at(each(141, 150), rows) == "T1 at 150"
}

test "it's on its way to its earliest promise in a shift, and on a tie to the job listed first" {
  expect ada_at(145, [promise("a", "Ada", 151), promise("c", "Ada", 150)]) == "T3 at 150"
  expect ada_at(145, [promise("c", "Ada", 150), promise("b", "Ada", 150)]) == "T2 at 150"
  expect ada_at(95, [promise("a", "Ada", 99), promise("b", "Ada", 100)]) == "T2 at 100"
  expect ada_at(295, [promise("a", "Ada", 300), promise("b", "Bo", 296)]) == "quay at 295"
}

test "only a crew's own begun visits keep it from being on its way" {
  first = promise("a", "Ada", 100)
  expect ada_at(225, [first, promise("c", "Ada", 230)]) == "T3 at 230"
  expect ada_at(225, [first, promise("c", "Ada", 229)]) == "T1 at 225"
  expect ada_at(225, [Promise { ..first, landed_at: 219 }, promise("c", "Ada", 229)]) == "T3 at 229"

  stuck = Promise { ..first, was_in_danger: true }
  expect ada_at(225, [stuck, promise("c", "Ada", 230)]) == "T1 at 225"
  expect ada_at(225, [Promise { ..stuck, crew: "Bo" }, promise("d", "Ada", 230)]) == "T1 at 230"
}

test "being on its way counts for that promise's shift, and those that overlap it" {
  rows = [promise("a", "Ada", 198), promise("b", "Ada", 201)]
  expect ada_at(195, rows, [(100, 200), (199, 300)]) == "T1 at 198, T1 at 198"
  expect ada_at(195, rows, [(100, 200), (200, 300)]) == "T1 at 198, quay at 195"
}
