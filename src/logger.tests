import ./leg { Window }

const allowed = Range { low: 2, high: 8 }
const warm = Range { low: 8.0001, high: 15 }
const trip = Span { start: 0, end: 60 }

// Each reading is a stamp and a temperature. The allowed range is 2 to 8 °C.
pub fn logger_with(
  log: [(Int, Celsius)],
  clock_error: Size = 0,
  max_interval: Size = 10,
  name: Str = "a",
  leg: Leg = Leg {},
) -> Logger {
  readings = log.map(((stamp, temperature)) => Reading { stamp, temperature })
  Logger(name, clock_error, max_interval, readings, allowed, leg)
}

fn pairs(set: TimeSet) -> List<(Int, Int)> { set.spans.map(span => (span.start, span.end)) }

test "an excursion lasts at most from the reading before it to the reading after it" {
  exact = logger_with([(0, 5), (10, 5), (20, 9), (30, 9), (40, 8), (50, 8)])
  expect pairs(exact.might_show(warm, trip)) == [(10, 40)]
  expect pairs(exact.surely_rules_out(allowed)) == [(20, 30)]
  expect pairs(exact.surely_covers()) == [(0, 50)]
}

test "clock error moves each end, and doesn't add up over the readings" {
  drifting = logger_with([(0, 5), (10, 5), (20, 9), (30, 9), (40, 8), (50, 8)], clock_error: 2)
  expect pairs(drifting.might_show(warm, trip)) == [(8, 42)]
  expect pairs(drifting.surely_rules_out(allowed)) == [(22, 28)]
  expect pairs(drifting.surely_covers()) == [(2, 48)]
}

test "a jump passes through the temperatures in between" {
  jumping = logger_with([(0, -5), (10, 30)])
  expect pairs(jumping.might_show(warm, Span { start: -10, end: 10 })) == [(0, 10)]
  expect pairs(jumping.surely_rules_out(allowed)).is_empty()
}

test "a silence covers nothing, but an excursion may have gone on through it" {
  silent = logger_with([(0, 5), (10, 9), (21, 9), (31, 5)])
  expect pairs(silent.surely_covers()) == [(0, 10), (21, 31)]
  expect pairs(silent.might_show(warm, trip)) == [(0, 31)]
  expect pairs(silent.surely_rules_out(allowed)).is_empty()
}

test "a log that's short beside its clock error covers nothing for sure" {
  expect pairs(logger_with([(0, 5), (10, 5)], clock_error: 5).surely_covers()).is_empty()
}

test "beyond an end that's out of range, a log covers nothing and shows the way back" {
  open = logger_with([(10, 1), (20, 5), (30, 5), (40, 5), (50, 20)], clock_error: 2)
  expect pairs(open.might_show(Range { low: 0, high: 1.9999 }, trip)) == [(0, 22)]
  expect pairs(open.might_show(warm, trip)) == [(38, 60)]
  expect pairs(open.might_show(Range { low: 20.0001, high: 99 }, trip)).is_empty()
  expect pairs(open.surely_covers()) == [(12, 48)]
  expect pairs(open.surely_rules_out(allowed)).is_empty()
}

test "a reading is off the leg only if no clock error could put it on either end" {
  log: List<(Int, Celsius)> = [(5, 2), (6, 8), (7, 1), (8, 20), (42, 20), (43, 20)]
  joined = Window { earliest: 10, latest: 20 }
  left = Window { earliest: 30, latest: 40 }
  traveled = logger_with(log, clock_error: 2, leg: Leg { joined, left })
  expect traveled.before_leg == Tally { readings: 3, out_of_range: 1 }
  expect traveled.after_leg == Tally { readings: 1, out_of_range: 1 }
}
