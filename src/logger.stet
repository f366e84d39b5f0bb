// What one logger's readings say about the true time.
//
// A "stamp" is a time by the logger's own clock, and a "second" is a true time. At any second, the
// clock may show any stamp within `clock_error` of it, so the error may drift.
import ./leg { Leg }
import ./profile { Celsius, Range }
import ./spans { Span, TimeSet }

pub data Reading { stamp: Int, temperature: Celsius }

// A log has at least two readings, and each is later than the one before.
pub spec fn is_log(readings: [Reading]) -> Bool {
  readings.size >= 2 and every i in 1..readings.size { readings[i - 1].stamp < readings[i].stamp }
}

// From one reading to the next, the temperature may be anywhere between the two.
pub data Interval { stamps: Span, temperatures: Range }

// A log's first or last reading. If that's out of range, nothing shows where the excursion began or
// ended. So all the time beyond it is a silence, with the temperatures in `beyond`.
pub data End { stamp: Int, beyond: Range? }

// Beyond a reading that's out of range lies just what's between it and the allowed range.
pub spec fn End.is_at(self, reading: Reading, allowed: Range) -> Bool {
  temperature = reading.temperature
  @stamp == reading.stamp
    and if @beyond is some(Range { low, high }) {
      (low == allowed.high and allowed.high < temperature and high == temperature)
        or (low == temperature and temperature < allowed.low and high == allowed.low)
    } else {
      allowed.has(temperature)
    }
}

fn End.new(reading: Reading, allowed: Range) -> End {
  claim result.is_at(reading, allowed)

  Reading { stamp, temperature } = reading
  if temperature > allowed.high {
    End { stamp, beyond: Range { low: allowed.high, high: temperature } }
  } else if temperature < allowed.low {
    End { stamp, beyond: Range { low: temperature, high: allowed.low } }
  } else {
    End { stamp, beyond: none }
  }
}

fn End.carries_on(self, range: Range) -> Bool {
  @beyond is some(temperatures) and temperatures.meets(range)
}

// A number of readings, and how many of them are out of range.
pub data Tally { readings: Int, out_of_range: Int }

fn Tally.of(readings: [Reading], allowed: Range, is_counted: fn(Int) -> Bool) -> Tally {
  counted = readings.filter(reading => is_counted(reading.stamp))
  Tally {
    readings: counted.size,
    out_of_range: counted.count(
      reading => not (allowed.low <= reading.temperature <= allowed.high)
    ),
  }
}

pub data Logger {
  name: Text,
  clock_error: Size,   // in seconds, either way
  max_interval: Size,  // A longer interval is a silence, in which the logger vouches for nothing.
  leg: Leg,
  first: End,
  intervals: List<Interval>,
  last: End,

  // These count the readings that are off the leg whatever the clock error that was listed. Only
  // the report's table of handovers uses them, so they have no bearing on the verdict.
  before_leg: Tally,
  after_leg: Tally,
}

// The interval runs from one reading to the other, and has just the temperatures between theirs.
pub spec fn Interval.joins(self, first: Reading, next: Reading) -> Bool {
  Range { low, high } = @temperatures
  @stamps == Span { start: first.stamp, end: next.stamp }
    and ((low, high) == (first.temperature, next.temperature)
      or (low, high) == (next.temperature, first.temperature))
}

// No reading is lost or moved, and nothing is added to them.
spec fn are_between(intervals: [Interval], readings: [Reading]) -> Bool {
  intervals.size == readings.size - 1
    and every i, interval in intervals { interval.joins(readings[i], readings[i + 1]) }
}

pub spec fn Logger.has_log(self, readings: [Reading], allowed: Range) -> Bool {
  are_between(@intervals, readings)
    and @first.is_at(readings[0], allowed)
    and @last.is_at(readings[readings.size - 1], allowed)
}

pub fn Logger.new(
  name: Str,
  clock_error: Size,
  max_interval: Size,
  readings: [Reading],
  allowed: Range,
  leg: Leg = Leg {},
) -> Logger {
  require readings.size >= 2
  claim result.has_log(readings, allowed)
  claim result.name == name and identical(result.leg, leg)
  claim result.clock_error == clock_error and result.max_interval == max_interval

  Logger {
    name,
    clock_error,
    max_interval,
    leg,
    first: End(readings[0], allowed),
    intervals: intervals_between(readings),
    last: End(readings[readings.size - 1], allowed),
    before_leg: Tally.of(readings, allowed, stamp => {
      leg.joined is some(joining) and stamp + clock_error < joining.earliest
    }),
    after_leg: Tally.of(readings, allowed, stamp => {
      leg.left is some(leaving) and stamp - clock_error > leaving.latest
    }),
  }
}

fn intervals_between(readings: [Reading]) -> List<Interval> {
  require readings.size >= 2
  claim are_between(result, readings)

  List.filled_by(readings.size - 1, i => {
    (first, next) = (readings[i], readings[i + 1])
    Interval {
      stamps: Span { start: first.stamp, end: next.stamp },
      temperatures: Range {
        low: min(first.temperature, next.temperature),
        high: max(first.temperature, next.temperature),
      },
    }
  })
}

// At this stamp, the log allows a temperature in `range`. A silence counts here, since a logger
// that falls silent during an excursion hasn't shown that it ended.
pub spec fn Logger.shows(self, stamp: Int, range: Range) -> Bool {
  (stamp < @first.stamp and @first.carries_on(range))
    or (stamp >= @last.stamp and @last.carries_on(range))
    or any interval in @intervals {
      interval.stamps.has(stamp) and interval.temperatures.meets(range)
    }
}

pub spec fn Logger.covers(self, stamp: Int) -> Bool {
  any interval in @intervals {
    interval.stamps.has(stamp) and interval.stamps.end - interval.stamps.start <= @max_interval
  }
}

// The logger covers this stamp, and is outside `range` at both ends and in between.
pub spec fn Logger.rules_out(self, stamp: Int, range: Range) -> Bool {
  any interval in @intervals {
    interval.stamps.has(stamp)
      and interval.stamps.end - interval.stamps.start <= @max_interval
      and not interval.temperatures.meets(range)
  }
}

pub spec fn Logger.may_show(self, second: Int, range: Range) -> Bool {
  @leg.may_be_aboard(second)
    and any stamp in second - @clock_error..=second + @clock_error { @shows(stamp, range) }
}

pub spec fn Logger.must_cover(self, second: Int) -> Bool {
  every stamp in second - @clock_error..=second + @clock_error { @covers(stamp) }
}

pub spec fn Logger.must_rule_out(self, second: Int, range: Range) -> Bool {
  every stamp in second - @clock_error..=second + @clock_error { @rules_out(stamp, range) }
}

spec fn Logger.may_be_replacing(self, other: Logger, second: Int) -> Bool {
  @leg.replaces == other.name
    and @leg.joined == other.leg.left
    and @leg.joined is some(window)
    and window.earliest <= second < window.latest
}

// One of the two may be replacing the other, so at least one is aboard.
pub spec fn Logger.is_swapping_with(self, other: Logger, second: Int) -> Bool {
  @may_be_replacing(other, second) or other.may_be_replacing(self, second)
}

// Returns the window in which one of the two replaced the other, if either did.
pub fn Logger.swap_with(self, other: Logger) -> Span? {
  claim every second: Int {
    (result is some(window) and window.has(second)) == @is_swapping_with(other, second)
  }

  @replacement_of(other) else other.replacement_of(self)
}

fn Logger.replacement_of(self, other: Logger) -> Span? {
  if @leg.replaces != other.name or @leg.joined != other.leg.left { return none }
  (try @leg.joined).span()
}

// Returns the stamps that the clock could show at some second of `span`.
pub fn Logger.stamps_during(self, span: Span) -> Span {
  Span { start: span.start - @clock_error, end: span.end + @clock_error }
}

// Some clock error has the log end after `span` starts, and some has it begin before `span` ends.
pub fn Logger.can_reach(self, span: Span) -> Bool {
  stamps = @stamps_during(span)
  stamps.start < @last.stamp and @first.stamp < stamps.end
}

// Returns the seconds of the trip at which the logger may be aboard, and some clock error has its
// log show `range`.
pub fn Logger.might_show(self, range: Range, trip: Span) -> TimeSet {
  claim every second: Int {
    result.has(second) == (trip.has(second) and @may_show(second, range))
  }

  @stamps_showing(range, @stamps_during(trip))
    .grown_by(@clock_error)
    .within(@leg.maybe_aboard(trip))
}

fn Logger.stamps_showing(self, range: Range, window: Span) -> TimeSet {
  claim every stamp in window.start..window.end { result.has(stamp) == @shows(stamp, range) }

  var beyond = List<Span>()
  if @first.carries_on(range) { beyond.push(Span { start: window.start, end: @first.stamp }) }
  if @last.carries_on(range) { beyond.push(Span { start: @last.stamp, end: window.end }) }
  @stamps_where(interval => interval.temperatures.meets(range)).union(TimeSet.of(beyond))
}

// Returns the seconds that the log covers whatever its clock error, aboard or not.
pub fn Logger.surely_covers(self) -> TimeSet {
  claim every second: Int { result.has(second) == @must_cover(second) }

  @stamps_where(interval => not @is_silence(interval)).shrunk_by(@clock_error)
}

// Returns the seconds at which the log is outside `range` whatever its clock error, aboard or not.
pub fn Logger.surely_rules_out(self, range: Range) -> TimeSet {
  claim every second: Int { result.has(second) == @must_rule_out(second, range) }

  outside =
    @stamps_where(interval => not @is_silence(interval) and not interval.temperatures.meets(range))
  outside.shrunk_by(@clock_error)
}

fn Logger.is_silence(self, interval: Interval) -> Bool { interval.stamps.seconds() > @max_interval }

fn Logger.stamps_where(self, is_wanted: fn(Interval) -> Bool) -> TimeSet {
  TimeSet.of(@intervals.filter(is_wanted).map(interval => interval.stamps))
}
