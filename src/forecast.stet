// A wind forecast, and the weather windows in it.
import ./timeline { Minute, Minutes, Span, Times, covers }

// A wind speed. Any unit will do, as long as the forecast and the limits share it.
pub type Speed = F64 where 0.0 <= it <= F64.max_value(), "must be a finite number, 0 or more"

// One point of a forecast. Its wind is none if the forecaster has no value for that time.
pub data Reading { at: Minute, wind: Speed? }

// Two neighboring readings that are more than `max_step` apart have a gap between them.
pub type Forecast { pub readonly readings: List<Reading>, pub readonly max_step: Minutes }
  claim every later in 0..@readings.size {
    every earlier in 0..later { @readings[earlier].at < @readings[later].at }
  }

pub data RepeatedReading { at: Minute }

// The readings may come in any order, but two for the same time could disagree, and are refused.
pub fn Forecast.new(readings: [Reading], max_step: Minutes) -> Forecast fails RepeatedReading {
  claim succeeds == readings.all_distinct(reading => reading.at)
  claim if succeeds {
    is_permutation(result.readings, readings) and result.max_step == max_step
  }

  sorted = readings.sorted_by(reading => reading.at)
  for i in 1..sorted.size {
    if sorted[i - 1].at == sorted[i].at { fail RepeatedReading { at: sorted[i].at } }
  }

  Forecast { readings: sorted, max_step }
}

// Between two readings, the wind counts as the stronger of them, since a forecast doesn't say when
// it rises or falls. A minute that isn't between two good readings is never calm.
pub spec fn Forecast.is_calm(self, minute: Int, limit: Speed) -> Bool {
  any i in 1..@readings.size {
    @is_calm_between(@readings[i - 1], @readings[i], minute, limit)
  }
}

spec fn Forecast.is_calm_between(
  self,
  before: Reading,
  after: Reading,
  minute: Int,
  limit: Speed,
) -> Bool {
  before.at <= minute < after.at
    and after.at - before.at <= @max_step
    and (before.wind is some(first) and first < limit)
    and (after.wind is some(second) and second < limit)
}

pub spec fn Forecast.stays_calm(self, start: Int, end: Int, limit: Speed) -> Bool {
  every minute in start..end { @is_calm(minute, limit) }
}

// Returns the weather windows for a limit: the times when the wind is known to stay under it.
pub fn Forecast.windows(self, limit: Speed) -> Times {
  claim every minute: Int { result.has(minute) == @is_calm(minute, limit) }

  var calm = List<Span>()
  for i in 1..@readings.size {
    invariant every minute: Int {
      covers(calm, minute) == any done in 1..i {
        @is_calm_between(@readings[done - 1], @readings[done], minute, limit)
      }
    }

    (before, after) = (@readings[i - 1], @readings[i])
    if after.at - before.at <= @max_step and before.is_under(limit) and after.is_under(limit) {
      calm.push(Span { start: before.at, end: after.at })
    }
  }

  Times.of(calm)
}

// Returns the first minute, from this one on, that isn't calm. That's when its window closes.
pub fn Forecast.calm_until(self, minute: Int, limit: Speed) -> Int {
  claim minute <= result and @stays_calm(minute, result, limit) and not @is_calm(result, limit)

  @windows(limit).span_at(minute)?.end else minute
}

fn Reading.is_under(self, limit: Speed) -> Bool { @wind is some(wind) and wind < limit }

// What a crew that is aloft from `start` to `end` relies on, however the wind between readings is
// read. It's worded apart from `is_calm`, so that a slip there can't go unnoticed.
pub spec fn Forecast.is_harmless(self, start: Int, end: Int, limit: Speed) -> Bool {
  (any reading in @readings { reading.at <= start })
    and (any reading in @readings { end <= reading.at })
    and (every reading in @readings {
      if start <= reading.at <= end { reading.wind is some(wind) and wind < limit }
    })
    and every i in 1..@readings.size {
      (before, after) = (@readings[i - 1], @readings[i])
      if after.at - before.at > @max_step or is_ruled_out(before, after, limit) {
        end <= before.at or after.at <= start
      }
    }
}

// No way to read the wind makes it safe next to a missing reading, or between two strong ones.
spec fn is_ruled_out(before: Reading, after: Reading, limit: Speed) -> Bool {
  if before.wind is some(first) and after.wind is some(second) {
    first >= limit and second >= limit
  } else {
    true
  }
}

pub proof fn calm_is_harmless(forecast: Forecast, start: Int, end: Int, limit: Speed) {
  require start < end, forecast.stays_calm(start, end, limit)
  claim forecast.is_harmless(start, end, limit)

  prove every reading in forecast.readings {
    if start <= reading.at < end { forecast.is_calm(reading.at, limit) }
  }
}

// What keeps a minute from being calm. `wind` holds a reading on one side of it.
pub type Hazard = wind(speed: Speed, at: Minute) | gap | outside_forecast

// What each hazard says about the readings on either side of a minute.
pub spec fn Forecast.has_hazard(self, hazard: Hazard, minute: Int, limit: Speed) -> Bool {
  if hazard is :outside_forecast {
    return (every reading in @readings { minute < reading.at })
      or every reading in @readings { reading.at <= minute }
  }

  any i in 1..@readings.size {
    (before, after) = (@readings[i - 1], @readings[i])
    before.at <= minute < after.at
      and if hazard is :wind(speed, at) {
        speed >= limit
          and ((before.at == at and before.wind == speed)
            or (after.at == at and after.wind == speed))
      } else {
        after.at - before.at > @max_step or before.wind is none or after.wind is none
      }
  }
}

// Returns none if the minute is calm.
pub fn Forecast.hazard_at(self, minute: Int, limit: Speed) -> Hazard? {
  claim (result is none) == @is_calm(minute, limit)
  claim if result is some(hazard) { @has_hazard(hazard, minute, limit) }

  next = @readings.partition_point(reading => reading.at <= minute)
  if next == 0 or next == @readings.size { return :outside_forecast }
  if @readings[next].at - @readings[next - 1].at > @max_step { return :gap }
  for reading in @readings[next - 1..next + 1] {
    wind = reading.wind else return :gap
    if wind >= limit { return :wind(wind, reading.at) }
  }

  none
}
