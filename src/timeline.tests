import time

// Spans are drawn from a short range, so that they often touch and overlap.
type Near = Int where 0 <= it <= 12

fn times_of(pairs: [(Near, Near)]) -> Times {
  Times.of(pairs.map(((start, end)) => Span { start, end }))
}

fn is_in(pairs: [(Near, Near)], minute: Int) -> Bool {
  pairs.any(((start, end)) => start <= minute < end)
}

test "the calendar is the one that timestamps have" {
  expect first_minute * 60_000 == time.min_millis
  expect last_minute == time.max_millis / 60_000
}

test "spans that touch or overlap are joined, and empty ones are dropped" {
  expect times_of([(8, 9), (2, 4), (0, 2), (6, 6), (1, 3), (7, 5)]).spans
    == [Span { start: 0, end: 4 }, Span { start: 8, end: 9 }]
  expect times_of([]).first() is none
}

test "an intersection has the minutes of both sets" (a: List<(Near, Near)>, b: List<(Near, Near)>) {
  both = times_of(a).intersection(times_of(b))
  for minute in -1..14 {
    expect (both.span_at(minute) is not none) == (is_in(a, minute) and is_in(b, minute))
  }
}

test "the first free minute is the one that counting finds" (
  open: List<(Near, Near)>,
  blocked: List<(Near, Near)>,
) {
  expected = List
    .filled_by(13, minute => minute)
    .first_where(minute => is_in(open, minute) and not is_in(blocked, minute))
  expect times_of(open).first_outside(times_of(blocked)) == expected
}

test "a task may end as its span does, but can't reach over a break" {
  expect times_of([(0, 4), (5, 7), (9, 12)]).starts_that_fit(1, 3).spans
    == [Span { start: -1, end: 1 }, Span { start: 8, end: 9 }]
}
