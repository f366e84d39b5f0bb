// What one logger's readings say about the true time.
//
// A "stamp" is a time by the logger's own clock, and a "second" is a true time. At any second, the
// clock may show any stamp within `clock_error` of it, so the error may drift.
import ./profile { Celsius, Range }
import ./spans { Span, TimeSet }

pub data Reading { stamp: Int, temperature: Celsius }

// A log has at least two readings, and each is later than the one before.
pub spec fn is_log(readings: [Reading]) -> Bool {
  readings.size >= 2 and every i in 1..readings.size { readings[i - 1].stamp < readings[i].stamp }
}

// From one reading to the next, the temperature may be anywhere between the two.
pub data Interval { stamps: Span, temperatures: Range }

pub data Logger {
  name: Text,
  clock_error: Size,   // in seconds, either way
  max_interval: Size,  // A longer interval is a silence, in which the logger vouches for nothing.
  intervals: List<Interval>,
}

// The interval runs from one reading to the other, and has just the temperatures between theirs.
pub spec fn Interval.joins(self, first: Reading, next: Reading) -> Bool {
  Range { low, high } = @temperatures
  @stamps == Span { start: first.stamp, end: next.stamp }
    and ((low, high) == (first.temperature, next.temperature)
      or (low, high) == (next.temperature, first.temperature))
}

// No reading is lost or moved, and nothing is added to them.
pub spec fn are_between(intervals: [Interval], readings: [Reading]) -> Bool {
  intervals.size == readings.size - 1
    and every i, interval in intervals { interval.joins(readings[i], readings[i + 1]) }
}

pub fn intervals_between(readings: [Reading]) -> List<Interval> {
  require readings.size >= 2
  claim are_between(result, readings)

  List.filled_by(readings.size - 1, i => {
    (first, next) = (readings[i], readings[i + 1])
    Interval {
      stamps: Span { start: first.stamp, end: next.stamp },
      temperatures: Range {
        low: min(first.temperature, next.temperature),
        high: max(first.temperature, next.temperature),
      },
    }
  })
}

// At this stamp, the log allows a temperature in `range`. A silence counts here, since a logger
// that falls silent during an excursion hasn't shown that it ended.
pub spec fn Logger.shows(self, stamp: Int, range: Range) -> Bool {
  any interval in @intervals {
    interval.stamps.has(stamp) and interval.temperatures.meets(range)
  }
}

pub spec fn Logger.covers(self, stamp: Int) -> Bool {
  any interval in @intervals {
    interval.stamps.has(stamp) and interval.stamps.end - interval.stamps.start <= @max_interval
  }
}

// The logger covers this stamp, and is outside `range` at both ends and in between.
pub spec fn Logger.rules_out(self, stamp: Int, range: Range) -> Bool {
  any interval in @intervals {
    interval.stamps.has(stamp)
      and interval.stamps.end - interval.stamps.start <= @max_interval
      and not interval.temperatures.meets(range)
  }
}

pub spec fn Logger.may_show(self, second: Int, range: Range) -> Bool {
  any stamp in second - @clock_error..=second + @clock_error { @shows(stamp, range) }
}

pub spec fn Logger.must_cover(self, second: Int) -> Bool {
  every stamp in second - @clock_error..=second + @clock_error { @covers(stamp) }
}

pub spec fn Logger.must_rule_out(self, second: Int, range: Range) -> Bool {
  every stamp in second - @clock_error..=second + @clock_error { @rules_out(stamp, range) }
}

// Returns the seconds at which some clock error has the log show `range`.
pub fn Logger.might_show(self, range: Range) -> TimeSet {
  claim every second: Int { result.has(second) == @may_show(second, range) }

  @stamps_where(interval => interval.temperatures.meets(range)).widened(@clock_error)
}

// Returns the seconds that the logger covers whatever its clock error.
pub fn Logger.surely_covers(self) -> TimeSet {
  claim every second: Int { result.has(second) == @must_cover(second) }

  @stamps_where(interval => not @is_silence(interval)).narrowed(@clock_error)
}

// Returns the seconds at which the logger is outside `range` whatever its clock error.
pub fn Logger.surely_rules_out(self, range: Range) -> TimeSet {
  claim every second: Int { result.has(second) == @must_rule_out(second, range) }

  outside =
    @stamps_where(interval => not @is_silence(interval) and not interval.temperatures.meets(range))
  outside.narrowed(@clock_error)
}

fn Logger.is_silence(self, interval: Interval) -> Bool { interval.stamps.seconds() > @max_interval }

fn Logger.stamps_where(self, is_wanted: fn(Interval) -> Bool) -> TimeSet {
  TimeSet.of(@intervals.filter(is_wanted).map(interval => interval.stamps))
}
