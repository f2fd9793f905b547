// Lays a report out as text, for people.
import printf
import unicode
import ./report { Report }
import ./rows { BegunRow, Booked, ChangeRow, StatusCode }
import ./stamps { date_and_time, time_after }

// The crews that have to be called come first, where nobody can miss them.
pub fn as_text(report: Report) -> Text {
  parts = [
    list_of("IN DANGER", begun_lines(report, [:in_danger])),
    list_of("Recalled", begun_lines(report, [:recalled])),
    summary(report),
    booked_table(report),
    list_of("Begun", begun_lines(report, [:under_way, :past])),
    list_of(
      "Broken promises",
      (report.replan?.changes else []).map(row => describe_change(report, row)),
    ),
    list_of(
      "Left out",
      report.left_out.map(row => "{row.job} (priority {row.priority}): {row.explanation}"),
    ),
  ]
  parts.filter(part => not part.is_empty()).join("\n")
}

// Returns nothing if there are no lines.
fn list_of(title: Str, lines: [Text]) -> Text {
  if lines.is_empty() { return "" }
  "{title}:\n" + lines.map(line => "- {printf.replace_control_chars(line)}\n").join("")
}

fn summary(report: Report) -> Text {
  total = report.booked.size + report.left_out.size
  not_begun = if report.replan?.now is some(now) {
    " not begun before {date_and_time(now)}"
  } else {
    ""
  }

  "Booked {report.booked.size} of {total.with_noun("job", "jobs")}{not_begun}. Times are in UTC.\n"
}

fn booked_table(report: Report) -> Text {
  if report.booked.is_empty() { return "" }
  header: List<Text> = [
    "Crew", "Job", "Turbine", "Climb", "Work", "Descend", "Down", "Window closes",
  ]
  unicode.format_table([header] + report.booked.map(cells_of), [])
}

fn begun_lines(report: Report, statuses: [StatusCode]) -> List<Text> {
  (report.replan?.begun else []).filter(row => statuses.has(row.status)).map(describe_begun)
}

fn describe_begun(row: BegunRow) -> Text {
  news: Text = match row.status {
    :in_danger => match row.danger else panic("a crew is in danger for a reason") {
      :no_way_down => "The forecast shows no safe way down."
      :not_known_down => "It was in danger, and isn't known to be down."
    }
    :recalled => {
      // An earlier descent may not be safe, so this doesn't say "by".
      start = row.descend_by else panic("a recalled crew has a time to start down")
      spare = if row.spare_minutes == 0 {
        "the last safe time"
      } else {
        "with {row.spare_minutes} min to spare"
      }

      "Start down at {date_and_time(start)} UTC, {spare}."
    }
    :under_way => "Under way, and the rest of it is safe."
    :past => "Past, and taken to be down."
  }

  "{row.crew} at {row.turbine} ({row.job}, climbed {date_and_time(row.climb_at)}): {news}"
}

fn describe_change(report: Report, row: ChangeRow) -> Text {
  why: Text = match row.why {
    :weather => "The weather no longer allows it."
    :crew => "The crew lacks a skill, or a shift that holds it and both trips."
    :clash => "It clashes with: {row.clashes_with.join(", ")}."
  }

  fate: Text = if report.booked.first_where(visit => visit.job == row.job) is some(visit) {
    "Moved to {visit.crew} at {date_and_time(visit.climb_at)}."
  } else {
    "Now left out."
  }

  "{row.job} ({row.crew} at {date_and_time(row.climb_at)}): {why} {fate}"
}

fn cells_of(row: Booked) -> List<Text> {
  first: List<Text> = [row.crew, row.job, row.turbine, date_and_time(row.climb_at)]
  first + [row.work_at, row.descend_at, row.down_at, row.window_closes].map(
    at => time_after(row.climb_at, at)
  )
}
