// Minutes as RFC 3339 timestamps, and as dates and times for people.
import time
import ./timeline { Minute }

pub data Stamp { minute: Minute }

pub Stamp is Shown, FromText {
  misfit = "must be a time on a whole minute, such as 2027-03-01T08:00:00Z"

  fn text(self) -> Text { "{time.Timestamp.of(@moment())}" }

  // Seconds are refused and not rounded, since no one direction is safe for every kind of time.
  fn read(text: Str) -> Stamp? {
    (seconds, nanoseconds) = (time.Timestamp.parse(text) catch _ { return none }).to_parts()
    if seconds % 60 != 0 or nanoseconds != 0 { return none }
    Stamp { minute: try Minute.of(seconds / 60) }
  }
}

pub fn Stamp.moment(self) -> Moment { Moment.from_seconds(@minute * 60) }

// Takes one of a plan's times.
pub fn stamp(minute: Int) -> Stamp {
  Stamp {
    minute: Minute.of(minute) else panic("a plan's times are promised, or inside its forecast"),
  }
}

pub fn date_and_time(at: Stamp) -> Text { "{time.date(at.moment())} {clock_time(at)}" }

// Leaves out the date if it's the same as the start's.
pub fn time_after(start: Stamp, at: Stamp) -> Text {
  if time.date(at.moment()) == time.date(start.moment()) {
    clock_time(at)
  } else {
    date_and_time(at)
  }
}

fn clock_time(at: Stamp) -> Text {
  clock = time.time_of_day(at.moment())
  "{clock.hour.zero_pad(2)}:{clock.minute.zero_pad(2)}"
}
