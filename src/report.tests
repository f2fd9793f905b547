import ./layout { as_text }
import ./planner { plan }
import ./samples { calm_request, promise, sample_crew, sample_job }

fn report_of(request: Request) -> Report { Report(request, plan(request)) }

test "jobs that were left out are listed by priority, with the jobs in their way" {
  jobs = [sample_job("c", priority: 3), sample_job("b", priority: 2), sample_job("a")]
  rows = report_of(calm_request(3, [sample_crew("Ada")], jobs)).left_out
  expect rows.map(row => (row.job, row.reason)) == [("b", "crowded_out"), ("c", "crowded_out")]
  expect rows[0].explanation
    == "Every opening clashes with work that is at least as urgent. "
      + "The first, with Ada at 1970-01-01 00:10, clashes with: a."
}

test "a visit may be due down after the calendar ends" {
  last = 4_223_371_679
  request = calm_request(3, [sample_crew("Ada")], [sample_job("oil"), sample_job("paint")])
  report =
    report_of(request.as_of(last, [promise("oil", "Ada", last - 1), promise("paint", "Ada", last)]))
  expect as_text(report).starts_with("IN DANGER:") and report.as_json().contains(`"why": "weather"`)
}
