// The rows of a report, and the codes that they give a reason, a status and a breach.
import json { Json }
import ./progress { Status }
import ./promises { Breach }
import ./reasons { Reason }
import ./stamps { Stamp }

pub data Booked {
  crew: Text,
  job: Text,
  turbine: Text,
  climb_at: Stamp,
  work_at: Stamp,
  descend_at: Stamp,
  down_at: Stamp,
  window_closes: Stamp,
}

pub data LeftOut { job: Text, priority: Int, reason: Text, explanation: Text }

pub data BegunRow {
  crew: Text,
  job: Text,
  turbine: Text,
  climb_at: Stamp,
  status: StatusCode,
  descend_by: Stamp?,
  landed_at: Stamp?,
  spare_minutes: Int = 0,
  danger: Danger? = none,
}

// The last two fields are only for the text.
pub BegunRow is Json {
  writes_null = true
  skip spare_minutes
  skip danger
}

pub type StatusCode = past | under_way | recalled | in_danger

// Why a crew is in danger.
pub type Danger =
  | no_way_down     // It isn't due down yet, and the forecast has no safe descent.
  | not_known_down  // It's due down, but it was in danger and has no landing.

pub data ChangeRow {
  crew: Text,
  job: Text,
  climb_at: Stamp,
  why: BreachCode,
  clashes_with: List<Text>,
}

pub type BreachCode = weather | crew | clash

pub table reason_code(reason: Reason) -> Str {
  :no_qualified_crew     => "no_qualified_crew"
  :no_window_for_work    => "no_window_for_work"
  :no_window_for_climb   => "no_window_for_climb"
  :no_time_to_descend(_) => "no_time_to_descend"
  :no_crew_on_shift(_)   => "no_crew_on_shift"
  :crowded_out(_, _)     => "crowded_out"
}

pub table status_code(status: Status) -> StatusCode {
  :past        => :past
  :under_way   => :under_way
  :recalled(_) => :recalled
  :in_danger   => :in_danger
}

pub table breach_code(breach: Breach) -> BreachCode {
  :weather  => :weather
  :crew     => :crew
  :clash(_) => :clash
}
