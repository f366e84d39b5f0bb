import ./leg { Window }

const allowed = Range { low: 2, high: 8 }
const warm = Range { low: 8.0001, high: 15 }
const trip = Span { start: 0, end: 60 }

fn logger(clock_error: Size, log: [(Int, Celsius)]) -> Logger {
  readings = log.map(((stamp, temperature)) => Reading { stamp, temperature })
  Logger("a", clock_error, 10, readings, allowed)
}

fn pairs(set: TimeSet) -> List<(Int, Int)> { set.spans.map(span => (span.start, span.end)) }

test "an excursion lasts at most from the reading before it to the reading after it" {
  exact = logger(0, [(0, 5), (10, 5), (20, 9), (30, 9), (40, 8), (50, 8)])
  expect pairs(exact.might_show(warm, trip)) == [(10, 40)]
  expect pairs(exact.surely_rules_out(allowed)) == [(20, 30)]
  expect pairs(exact.surely_covers()) == [(0, 50)]
}

test "clock error moves each end, and doesn't add up over the readings" {
  drifting = logger(2, [(0, 5), (10, 5), (20, 9), (30, 9), (40, 8), (50, 8)])
  expect pairs(drifting.might_show(warm, trip)) == [(8, 42)]
  expect pairs(drifting.surely_rules_out(allowed)) == [(22, 28)]
  expect pairs(drifting.surely_covers()) == [(2, 48)]
}

test "a jump passes through the temperatures in between" {
  jumping = logger(0, [(0, -5), (10, 30)])
  expect pairs(jumping.might_show(warm, Span { start: -10, end: 10 })) == [(0, 10)]
  expect pairs(jumping.surely_rules_out(allowed)).is_empty()
}

test "a silence covers nothing, but an excursion may have gone on through it" {
  silent = logger(0, [(0, 5), (10, 9), (21, 9), (31, 5)])
  expect pairs(silent.surely_covers()) == [(0, 10), (21, 31)]
  expect pairs(silent.might_show(warm, trip)) == [(0, 31)]
  expect pairs(silent.surely_rules_out(allowed)).is_empty()
}

test "a log that's short beside its clock error covers nothing for sure" {
  expect pairs(logger(5, [(0, 5), (10, 5)]).surely_covers()).is_empty()
}

test "beyond an end that's out of range, a log covers nothing and shows the way back" {
  open = logger(2, [(10, 1), (20, 5), (30, 5), (40, 5), (50, 20)])
  expect pairs(open.might_show(Range { low: 0, high: 1.9999 }, trip)) == [(0, 22)]
  expect pairs(open.might_show(warm, trip)) == [(38, 60)]
  expect pairs(open.might_show(Range { low: 20.0001, high: 99 }, trip)).is_empty()
  expect pairs(open.surely_covers()) == [(12, 48)]
  expect pairs(open.surely_rules_out(allowed)).is_empty()
}

test "a reading is off the leg only if no clock error could put it on either end" {
  log: List<(Int, Celsius)> = [(5, 2), (6, 8), (7, 1), (8, 20), (42, 20), (43, 20)]
  readings = log.map(((stamp, temperature)) => Reading { stamp, temperature })
  joined = Window { earliest: 10, latest: 20 }
  left = Window { earliest: 30, latest: 40 }
  traveled = Logger("a", 2, 10, readings, allowed, Leg { joined, left })
  expect traveled.before_leg == Tally { readings: 3, out_of_range: 1 }
  expect traveled.after_leg == Tally { readings: 1, out_of_range: 1 }
}
