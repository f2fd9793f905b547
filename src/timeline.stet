// Time in whole minutes, and sets of minutes. Calm weather, shifts and the times at which a job
// could start are all such sets, so planning comes down to the few operations here.

// The minutes since the start of 1970 in UTC, in the years 0 to 9999 that a timestamp can name.
pub type Minute = Int where first_minute <= it <= last_minute

// A length of time, up to the whole calendar.
pub type Minutes = Int where 0 <= it <= last_minute - first_minute

const first_minute = -1_036_120_320
const last_minute = 4_223_371_679

// The minutes from `start` up to, but not including, `end`.
pub data Span { start: Int, end: Int }

pub spec fn covers(spans: [Span], minute: Int) -> Bool {
  any span in spans { span.start <= minute < span.end }
}

// A set of minutes, kept as its unbroken stretches, in order.
pub type Times { pub readonly spans: List<Span> }
  claim are_apart(@spans)

spec fn are_apart(spans: [Span]) -> Bool {
  (every span in spans { span.start < span.end }) and every later in 0..spans.size {
    every earlier in 0..later { spans[earlier].end < spans[later].start }
  }
}

pub spec fn Times.has(self, minute: Int) -> Bool { covers(@spans, minute) }

// Returns the minutes that are in any of the spans, which may be empty, overlap or be out of order.
pub fn Times.of(spans: [Span]) -> Times {
  claim every minute: Int { result.has(minute) == covers(spans, minute) }

  sorted = spans.sorted_by(span => span.start)
  var merged = List<Span>()
  for done, span in sorted {
    invariant every kept in merged {
      every later in done..sorted.size { kept.start <= sorted[later].start }
    }

    invariant every minute: Int { covers(merged, minute) == covers(sorted[..done], minute) }

    if span.end <= span.start { continue }
    if merged.last() is some(last) and span.start <= last.end {
      merged[merged.size - 1].end = max(last.end, span.end)
    } else {
      merged.push(span)
    }
  }

  Times { spans: merged }
}

pub fn Times.is_empty(self) -> Bool { @spans.is_empty() }

pub fn Times.first(self) -> Int? {
  claim if result is some(first) { @has(first) }
  claim every minute: Int {
    if @has(minute) { result is some(first) and first <= minute }
  }

  @spans.first()?.start
}

pub fn Times.last(self) -> Int? {
  claim if result is some(last) { @has(last) }
  claim every minute: Int {
    if @has(minute) { result is some(last) and minute <= last }
  }

  (try @spans.last()).end - 1
}

// Returns the minutes that are in both sets.
pub fn Times.intersection(self, other: Times) -> Times {
  claim every minute: Int { result.has(minute) == (@has(minute) and other.has(minute)) }

  var common = List<Span>(), mine = 0, theirs = 0
  while mine < @spans.size and theirs < other.spans.size {
    invariant every span in common {
      (every i in mine..@spans.size { span.end < @spans[i].start })
        or every i in theirs..other.spans.size { span.end < other.spans[i].start }
    }

    invariant every minute: Int {
      (@has(minute) and other.has(minute))
        == (covers(common, minute)
          or (covers(@spans[mine..], minute) and covers(other.spans[theirs..], minute)))
    }

    (a, b) = (@spans[mine], other.spans[theirs])
    overlap = Span { start: max(a.start, b.start), end: min(a.end, b.end) }
    if overlap.start < overlap.end { common.push(overlap) }
    if a.end <= b.end { mine += 1 } else { theirs += 1 }
  }

  Times { spans: common }
}

// Returns the minutes from `first` on, or all of them if it's none.
pub fn Times.since(take self, first: Int?) -> Times {
  claim every minute: Int {
    result.has(minute) == ((old self).has(minute) and is_since(first, minute))
  }

  start = first else return self
  Times.of(@spans.map(span => Span { start: max(span.start, start), end: span.end }))
}

pub spec fn is_since(first: Int?, minute: Int) -> Bool { (first else minute) <= minute }

// Returns the first minute of this set that isn't in `blocked`.
pub fn Times.first_outside(self, blocked: Times) -> Int? {
  claim if result is some(first) { @has(first) and not blocked.has(first) }
  claim every minute: Int {
    if @has(minute) and not blocked.has(minute) { result is some(first) and first <= minute }
  }

  for span in @spans {
    first = blocked.span_at(span.start)?.end else span.start
    if first < span.end { return first }
  }

  none
}

// Returns the unbroken stretch that this minute is in.
pub fn Times.span_at(self, minute: Int) -> Span? {
  claim (result is not none) == @has(minute)
  claim if result is some(span) {
    span.start <= minute < span.end and @spans.has(span) and not @has(span.end)
  }

  span = try @spans.get(@spans.partition_point(each => each.end <= minute))
  if span.start <= minute { span } else { none }
}

pub spec fn Times.has_all(self, start: Int, end: Int) -> Bool {
  every minute in start..end { @has(minute) }
}

// Returns the longest unbroken run of at most `limit` minutes, and the latest on a tie.
pub fn Times.longest_run(self, limit: Int) -> Span? {
  require limit >= 1
  claim if result is some(run) {
    run.start < run.end <= run.start + limit and @has_all(run.start, run.end)
  }

  claim every start: Int {
    every end in start + 1..=start + limit {
      if @has_all(start, end) {
        result is some(run) and (end - start, start) <= (run.end - run.start, run.start)
      }
    }
  } by {
    in_one_span(self, start, end)
  }

  runs = @spans.map(span => Span { start: max(span.start, span.end - limit), end: span.end })
  runs.max_by(run => (run.end - run.start, run.start))
}

// Returns each start for which the `length` minutes that begin `delay` after it are all in the set.
pub fn Times.starts_that_fit(self, delay: Int, length: Int) -> Times {
  require length >= 1
  claim every start: Int {
    result.has(start) == @has_all(start + delay, start + delay + length)
  } by {
    in_one_span(self, start + delay, start + delay + length)
  }

  Times.of(@spans.map(span => Span {
    start: span.start - delay,
    end: span.end - length - delay + 1,
  }))
}

// An unbroken run of a set's minutes lies in one of its spans, since they never touch.
proof fn in_one_span(times: Times, start: Int, end: Int) {
  require start < end
  claim times.has_all(start, end)
    == any span in times.spans { span.start <= start and end <= span.end }

  prove every span in times.spans { not times.has(span.end) }
}
