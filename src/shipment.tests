import ./leg { Leg }
import ./logger { logger_with }
import ./profile { Celsius, Step }

fn every_10s(start: Int, clock_error: Size, temperatures: [Celsius]) -> Logger {
  log = List.filled_by(temperatures.size, i => (start + 10 * i, temperatures[i]))
  logger_with(log, clock_error)
}

// The bands are below 2, from 8 to 15 and above 15, and all have the same budget.
fn assessed(arrival: Int, budget: Size, loggers: [Logger], ambient: Range? = none) -> Assessment {
  endless = Step { edge: none, budget }
  profile = Profile(2, 8, [endless], [Step { edge: 15, budget }, endless])
  Shipment { name: "s", trip: Span { start: 0, end: arrival }, profile, ambient, loggers }.assess()
}

fn Assessment.bounds(self) -> List<(Int, Int)> {
  @charges.map(charge => (charge.spent.least, charge.spent.most))
}

test "a trip that's covered and in range spends nothing" {
  assessment = assessed(20, 0, [every_10s(-10, 10, [5, 2, 8, 5, 5])])
  expect assessment.bounds() == [(0, 0), (0, 0), (0, 0)]
  expect assessment.is_released()
}

test "a budget may be spent to the last second, and clock error counts against it" {
  log: List<Celsius> = [5, 5, 5, 9, 9, 5, 5, 5]
  expect assessed(50, 30, [every_10s(-10, 0, log)]).is_released()
  expect not assessed(50, 29, [every_10s(-10, 0, log)]).is_released()

  drifting = assessed(50, 30, [every_10s(-10, 1, log)])
  expect drifting.bounds() == [(0, 0), (8, 32), (0, 0)]
  expect not drifting.is_released()
}

test "logs that overlap by less than their clock errors may hide a gap" {
  first = every_10s(-10, 6, [5, 5, 5, 5, 5])
  expect assessed(50, 0, [first, every_10s(20, 4, [5, 5, 5, 5, 5])]).is_released()

  hidden = assessed(50, 0, [first, every_10s(20, 5, [5, 5, 5, 5, 5])])
  expect hidden.bounds() == [(0, 1), (0, 1), (0, 1)]
  expect hidden.total == Spent { least: 0, most: 1 }
  expect not hidden.is_released()
}

test "time before the first log and after the last is charged to every band" {
  expect assessed(50, 99, [every_10s(10, 0, [5, 5])]).bounds() == [(0, 40), (0, 40), (0, 40)]
  expect assessed(50, 99, []).bounds() == [(0, 50), (0, 50), (0, 50)]
}

test "time outside the trip is charged only if clock error could bring it inside" {
  log: List<Celsius> = [12, 12, 5, 5, 5, 12]
  expect assessed(20, 0, [every_10s(-20, 0, log)]).is_released()
  expect assessed(20, 0, [every_10s(-20, 3, log)]).bounds() == [(0, 0), (0, 6), (0, 0)]
}

test "a second logger neither doubles an excursion nor excuses it" {
  beside: Celsius = each(5, 12)
  assessment = assessed(10, 99, [every_10s(0, 0, [9, 9]), every_10s(0, 0, [beside, beside])])
  expect assessment.bounds() == [(0, 0), (10, 10), (0, 0)]
}

test "when loggers show different bands, either may pay, and the total counts the time once" {
  assessment = assessed(10, 99, [every_10s(0, 0, [9, 9]), every_10s(0, 0, [20, 20])])
  expect assessment.bounds() == [(0, 0), (0, 10), (0, 10)]
  expect assessment.total == Spent { least: 10, most: 10 }
}

test "an excursion outlasts its log, though another logger covers the rest" {
  steady = every_10s(0, 0, [5, 5, 5, 5, 5, 5])
  expect assessed(50, 99, [steady, every_10s(0, 0, [5, 12])]).bounds() == [(0, 0), (0, 50), (0, 0)]
  expect assessed(50, 99, [steady, every_10s(20, 0, [20, 5])]).bounds()
    == [(0, 0), (0, 30), (0, 30)]
  expect assessed(50, 99, [steady, every_10s(0, 0, [12, 5])]).bounds() == [(0, 0), (0, 10), (0, 0)]
}

test "a hot log that shares no time with the trip is charged for all of it" {
  outside = every_10s(each(-99, -10, 10, 99), 0, [50, 50])
  expect assessed(10, 0, [every_10s(0, 0, [5, 5]), outside]).bounds() == [(0, 0), (0, 10), (0, 10)]
}

// The log is at one temperature from well before a trip of 50 seconds until well after it.
fn on_leg(name: Str, temperature: Celsius, leg: Leg) -> Logger {
  Logger { ..every_10s(-20, 3, List.filled(10, temperature)), name, leg }
}

fn window(earliest: Int, latest: Int) -> Window { Window { earliest, latest } }

test "a logger is charged while it may be aboard, and is believed while it surely is" {
  warm = on_leg("a", 12, Leg { joined: window(10, 15), left: window(30, 40) })
  assessment = assessed(50, 99, [warm, on_leg("b", 5, Leg {})])
  expect assessment.bounds() == [(0, 0), (15, 30), (0, 0)]
  expect assessment.total == Spent { least: 15, most: 30 }
}

test "a logger in a depot's fridge covers no gap" {
  waiting = on_leg("a", 5, Leg { joined: window(10, 15), left: window(45, 99) })
  expect assessed(50, 99, [waiting]).bounds() == [(0, 20), (0, 20), (0, 20)]
}

test "an excursion outlasts its log only until the latest leaving" {
  dying = Logger { ..every_10s(0, 3, [5, 12]), leg: Leg { left: window(20, 30) } }
  expect assessed(50, 99, [dying, on_leg("b", 5, Leg {})]).bounds() == [(0, 0), (0, 30), (0, 0)]
}

const leaving = Leg { left: window(20, 30) }
const replacing = Leg { joined: window(20, 30), replaces: "a" }

test "a swap covers its window, but two legs that only share one don't" {
  first = on_leg("a", 5, leaving)
  expect assessed(50, 0, [first, on_leg("b", 5, replacing)]).is_released()
  expect assessed(50, 0, [first, on_leg("b", 5, Leg { joined: window(20, 30) })]).total.most == 10
}

test "a swap covers only what both logs do, however many loggers replace one" {
  stopped = Logger { ..every_10s(-5, 0, [5, 5, 5, 5]), leg: leaving }
  loggers = [stopped, on_leg("b", 5, replacing), on_leg("c", 5, replacing)]
  expect assessed(50, 0, loggers).total.most == 5
}

test "a swap is certainly out of range only if both logs say so" {
  first = on_leg("a", 12, leaving)
  expect assessed(50, 0, [first, on_leg("b", 5, replacing)]).total == Spent { least: 20, most: 30 }

  both = assessed(50, 0, [first, on_leg("b", 20, replacing)])
  expect both.bounds() == [(0, 0), (20, 30), (20, 30)]
  expect both.total == Spent { least: 50, most: 50 }
}

// Returns each band's most, for a trip of 50 seconds that's all a gap.
fn gap_charges(low: Celsius, high: Celsius) -> List<Int> {
  assessed(50, 0, [], Range { low, high }).charges.map(charge => charge.spent.most)
}

test "a gap spares a band only if all of it lies beyond the ambient temperatures" {
  expect gap_charges(2, 15) == [0, 50, 0]
  expect gap_charges(1.9999, 15) == [50, 50, 0]
  expect gap_charges(2, 15.0001) == [0, 50, 50]
}

test "a gap is charged to the bands on the way to the ambient temperatures" {
  expect gap_charges(20, 25) == [0, 50, 50]
  expect gap_charges(-20, -20) == [50, 0, 0]
}

test "a gap is charged, however little the ambient temperatures leave the allowed range" {
  assessment = assessed(50, 0, [every_10s(10, 0, [5, 5])], Range { low: 2, high: 8.0001 })
  expect assessment.bounds() == [(0, 0), (0, 40), (0, 0)]
  expect assessment.total == Spent { least: 0, most: 40 }
  expect not assessment.is_released()
}

test "readings, silences and open ends are charged even beyond the ambient temperatures" {
  summer = Range { low: 10, high: 15 }
  frozen = every_10s(0, 0, [5, -1, -1, 5])
  silent = Logger { ..frozen, max_interval: 9 }
  dying = every_10s(0, 0, [5, -1])
  expect assessed(50, 0, [frozen], summer).bounds() == [(10, 50), (0, 20), (0, 0)]
  expect assessed(50, 0, [silent], summer).bounds() == [(0, 50), (0, 50), (0, 0)]
  expect assessed(50, 0, [dying], summer).bounds() == [(0, 50), (0, 40), (0, 0)]

  // They're charged with no gap too.
  steady = every_10s(0, 0, [5, 5, 5, 5, 5, 5])
  expect assessed(50, 0, [frozen, steady], summer).bounds() == [(10, 30), (0, 0), (0, 0)]
  expect assessed(50, 0, [silent, steady], summer).bounds() == [(0, 30), (0, 0), (0, 0)]
  expect assessed(50, 0, [dying, steady], summer).bounds() == [(0, 50), (0, 0), (0, 0)]
}

const winter = Range { low: -5, high: 0 }

test "gaps before and after a leg are charged to its band, and to those on the way there" {
  leg = Leg { joined: window(20, 20), left: window(30, 30) }
  expect assessed(50, 0, [on_leg("a", 20, leg)], winter).bounds() == [(0, 40), (0, 40), (10, 50)]
  expect assessed(50, 0, [on_leg("a", 15, leg)], winter).bounds() == [(0, 40), (10, 50), (0, 0)]
}

test "heat before the trip is charged for a gap only if clock error could bring it inside" {
  log: List<Celsius> = [12, 5, 5, 5]
  expect assessed(50, 0, [every_10s(-11, 1, log)], winter).bounds() == [(0, 32), (0, 0), (0, 0)]
  expect assessed(50, 0, [every_10s(-11, 2, log)], winter).bounds() == [(0, 33), (0, 34), (0, 0)]
}
