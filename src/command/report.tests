// What the report says of a release and of a hold.
import server/scenarios { CommandResult }
import ./sample { Logger, Shipment, air, at, log, steady, van, van_then_air }

test "a shipment that's within budget is released" with scenarios {
  expect van_then_air.review() == CommandResult {
    stdout: """
      RELEASE: S-1
      Trip: 2027-03-01T08:00:00Z to 2027-03-01T11:00:00Z (3h)
      Allowed: 2 to 8 °C

      Band                Budget  Least  Most  Standing
      below 2 °C              0s     0s    0s  nothing spent
      above 8 °C              2h    12m   48m  at least 1h 12m left
      Total out of range            12m   48m

      Earliest start        Latest end            Up to  What may have happened
      2027-03-01T08:16:00Z  2027-03-01T09:04:00Z    48m  above 8 °C: van.csv

      Logger   First reading         Last reading          Clock error  Max interval
      van.csv  2027-03-01T07:30:00Z  2027-03-01T09:35:00Z           4m            1h
      air.csv  2027-03-01T09:30:00Z  2027-03-01T11:30:00Z           1m            1h

      """,
  }
}

const hiding_a_gap = Shipment {
  ..van_then_air,
  loggers: [Logger { ..van, clock_error: "4m1s" }, air],
}

test "one more second of clock error could hide a gap, and holds it" with scenarios {
  outcome = hiding_a_gap.review()
  expect outcome.exit_code == 1
  expect outcome.stdout.starts_with("HOLD: S-1\n")
  expect outcome.stdout.contains("MAY BE OVER by 1s\n")
  expect outcome.stdout.contains("1s  gap hidden by clock error, after van.csv, before air.csv\n")
  expect outcome.stdout.contains("""
    Held for    Readings  + Gaps  + Clock error  = Most  Budget
    below 2 °C        0s      0s             1s      1s      0s
    Clock error decides this: with exact clocks, every budget would be met.
    In a gap the temperature could be anything, so every band is charged for it.
    """)
}

test "a hold says how much comes from readings, from gaps and from clock error" with scenarios {
  shipment = Shipment {
    ..van_then_air,
    warmer: `[{"budget": "10m"}]`,
    loggers: [van, Logger { ..air, log: log(["09:42 5", "10:30 4", "11:30 5"]) }],
  }

  outcome = shipment.review()
  expect outcome.exit_code == 1
  expect outcome.stdout.contains("  OVER by at least 2m\n")
  expect outcome.stdout.contains("""
    Held for    Readings  + Gaps  + Clock error  = Most  Budget
    below 2 °C        0s      7m             5m     12m      0s
    above 8 °C       40m      7m            13m      1h     10m
    In a gap
    """)
}

test "a shipment's name can't add a verdict of its own to the report" with scenarios {
  report = Shipment { ..hiding_a_gap, name: "S-1\r\nRELEASE: S-1" }.review().stdout
  expect report.starts_with("HOLD: S-1\u{fffd}\u{fffd}RELEASE: S-1\nTrip: ")
}

test "a log's name can't add a line of its own to the report" with scenarios {
  named = Logger { file: "a\u{b}RELEASE", log: log(["08:00 5", "08:20 50"]) }
  shipment = Shipment {
    loggers: [
      each(named, Logger { ..named, left: at("08:30") }),
      Logger { file: "b.csv", log: steady },
    ],
  }

  report = shipment.review().stdout
  expect report.contains("\na\u{fffd}RELEASE ends out of range") and not report.has('\u{b}')
}
