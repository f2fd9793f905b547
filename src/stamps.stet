// Minutes as RFC 3339 timestamps.
import time
import ./timeline { Minute }

pub data Stamp { minute: Minute }

pub Stamp is Shown, FromText {
  misfit = "must be a time on a whole minute, such as 2027-03-01T08:00:00Z"

  fn text(self) -> Text { "{time.Timestamp.of(@moment())}" }

  // Seconds are refused and not rounded, since no one direction is safe for every kind of time.
  fn read(text: Str) -> Stamp? {
    (seconds, nanoseconds) = (time.Timestamp.parse(text) catch _ { return none }).to_parts()
    if seconds % 60 != 0 or nanoseconds != 0 { return none }
    Stamp { minute: try Minute.of(seconds / 60) }
  }
}

pub fn Stamp.moment(self) -> Moment { Moment.from_seconds(@minute * 60) }
