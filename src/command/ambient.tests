// A gap spares the bands that lie beyond `ambient`. For those that a log shows, see
// widened_ambient.tests.
import server/scenarios { CommandResult }
import ./sample { Logger, Shipment, at, log, no_verdict }

// The two clocks may hide a gap of two minutes at 08:30. Each test changes what it needs to.
const usual = Shipment {
  colder: `[{"down_to": 0, "budget": "1h"}]`,
  warmer: `[{"up_to": 15, "budget": "2h"}, {"up_to": 25, "budget": "30m"}]`,
  max_interval: "15m",
  loggers: [
    Logger {
      file: "a.csv",
      clock_error: "1m",
      log: log(["07:45 5", "08:00 5", "08:15 5", "08:30 5"]),
    },
    Logger {
      file: "b.csv",
      clock_error: "1m",
      log: log(["08:30 5", "08:45 5", "09:00 5", "09:15 5"]),
    },
  ],
}

test "with no ambient temperatures, a hidden gap is charged to every band" with scenarios {
  expect usual.review() == CommandResult {
    exit_code: 1,
    stdout: """
      HOLD: T
      Trip: 2027-03-01T08:00:00Z to 2027-03-01T09:00:00Z (1h)
      Allowed: 2 to 8 °C

      Band                  Budget  Least  Most  Standing
      below 0 °C                0s     0s    2m  MAY BE OVER by 2m
      below 2 down to 0 °C      1h     0s    2m  at least 58m left
      above 8 up to 15 °C       2h     0s    2m  at least 1h 58m left
      above 15 up to 25 °C     30m     0s    2m  at least 28m left
      above 25 °C               0s     0s    2m  MAY BE OVER by 2m
      Total out of range               0s    2m

      Held for     Readings  + Gaps  + Clock error  = Most  Budget
      below 0 °C         0s      0s             2m      2m      0s
      above 25 °C        0s      0s             2m      2m      0s
      Clock error decides this: with exact clocks, every budget would be met.
      In a gap the temperature could be anything, so every band is charged for it.

      Earliest start        Latest end            Up to  What may have happened
      2027-03-01T08:29:00Z  2027-03-01T08:31:00Z     2m  gap hidden by clock error, after a.csv, before b.csv

      Logger  First reading         Last reading          Clock error  Max interval
      a.csv   2027-03-01T07:45:00Z  2027-03-01T08:30:00Z           1m           15m
      b.csv   2027-03-01T08:30:00Z  2027-03-01T09:15:00Z           1m           15m

      """,
  }
}

test "a summer shipment isn't held for frost" with scenarios {
  shipment = Shipment { ..usual, ambient: `{"low": 10, "high": 25}` }
  expect shipment.review() == CommandResult {
    stdout: """
      RELEASE: T
      Trip: 2027-03-01T08:00:00Z to 2027-03-01T09:00:00Z (1h)
      Allowed: 2 to 8 °C
      Ambient: 10 to 25 °C

      Band                  Budget  Least  Most  Standing
      below 0 °C                0s     0s    0s  nothing spent
      below 2 down to 0 °C      1h     0s    0s  nothing spent
      above 8 up to 15 °C       2h     0s    2m  at least 1h 58m left
      above 15 up to 25 °C     30m     0s    2m  at least 28m left
      above 25 °C               0s     0s    0s  nothing spent
      Total out of range               0s    2m

      Earliest start        Latest end            Up to  What may have happened
      2027-03-01T08:29:00Z  2027-03-01T08:31:00Z     2m  gap hidden by clock error, after a.csv, before b.csv

      Logger  First reading         Last reading          Clock error  Max interval
      a.csv   2027-03-01T07:45:00Z  2027-03-01T08:30:00Z           1m           15m
      b.csv   2027-03-01T08:30:00Z  2027-03-01T09:15:00Z           1m           15m

      """,
  }
}

test "surroundings that only just reach a band have a gap charged to it" with scenarios {
  shipment = Shipment { ..usual, ambient: `{"low": 10, "high": 25.0001}` }
  expect shipment.review() == CommandResult {
    exit_code: 1,
    stdout: """
      HOLD: T
      Trip: 2027-03-01T08:00:00Z to 2027-03-01T09:00:00Z (1h)
      Allowed: 2 to 8 °C
      Ambient: 10 to 25.0001 °C

      Band                  Budget  Least  Most  Standing
      below 0 °C                0s     0s    0s  nothing spent
      below 2 down to 0 °C      1h     0s    0s  nothing spent
      above 8 up to 15 °C       2h     0s    2m  at least 1h 58m left
      above 15 up to 25 °C     30m     0s    2m  at least 28m left
      above 25 °C               0s     0s    2m  MAY BE OVER by 2m
      Total out of range               0s    2m

      Held for     Readings  + Gaps  + Clock error  = Most  Budget
      above 25 °C        0s      0s             2m      2m      0s
      Clock error decides this: with exact clocks, every budget would be met.
      A gap is charged to every band that the ambient temperatures can reach.

      Earliest start        Latest end            Up to  What may have happened
      2027-03-01T08:29:00Z  2027-03-01T08:31:00Z     2m  gap hidden by clock error, after a.csv, before b.csv

      Logger  First reading         Last reading          Clock error  Max interval
      a.csv   2027-03-01T07:45:00Z  2027-03-01T08:30:00Z           1m           15m
      b.csv   2027-03-01T08:30:00Z  2027-03-01T09:15:00Z           1m           15m

      """,
  }
}

test "a silence in winter spares the warmer bands" with scenarios {
  shipment = Shipment {
    ..usual,
    ambient: `{"low": 0, "high": 6}`,
    loggers: [Logger { file: "a.csv", log: log(["08:00 5", "08:15 5", "08:45 5", "09:00 5"]) }],
  }

  expect shipment.review() == CommandResult {
    stdout: """
      RELEASE: T
      Trip: 2027-03-01T08:00:00Z to 2027-03-01T09:00:00Z (1h)
      Allowed: 2 to 8 °C
      Ambient: 0 to 6 °C

      Band                  Budget  Least  Most  Standing
      below 0 °C                0s     0s    0s  nothing spent
      below 2 down to 0 °C      1h     0s   30m  at least 30m left
      above 8 up to 15 °C       2h     0s    0s  nothing spent
      above 15 up to 25 °C     30m     0s    0s  nothing spent
      above 25 °C               0s     0s    0s  nothing spent
      Total out of range               0s   30m

      Earliest start        Latest end            Up to  What may have happened
      2027-03-01T08:15:00Z  2027-03-01T08:45:00Z    30m  gap in the logs, after a.csv, before a.csv

      Logger  First reading         Last reading          Clock error  Max interval
      a.csv   2027-03-01T08:00:00Z  2027-03-01T09:00:00Z           0s           15m

      """,
  }
}

test "with no logger aboard, the product warms through the nearer band" with scenarios {
  shipment = Shipment {
    ..usual,
    ambient: `{"low": 20, "high": 20}`,
    loggers: [
      Logger { file: "a.csv", left: at("08:10"), log: log(["08:00 5", "08:15 5", "08:30 5"]) },
      Logger { file: "b.csv", joined: at("08:50"), log: log(["08:30 5", "08:45 5", "09:00 5"]) },
    ],
  }

  expect shipment.review() == CommandResult {
    exit_code: 1,
    stdout: """
      HOLD: T
      Trip: 2027-03-01T08:00:00Z to 2027-03-01T09:00:00Z (1h)
      Allowed: 2 to 8 °C
      Ambient: 20 to 20 °C

      Band                  Budget  Least  Most  Standing
      below 0 °C                0s     0s    0s  nothing spent
      below 2 down to 0 °C      1h     0s    0s  nothing spent
      above 8 up to 15 °C       2h     0s   40m  at least 1h 20m left
      above 15 up to 25 °C     30m     0s   40m  MAY BE OVER by 10m
      above 25 °C               0s     0s    0s  nothing spent
      Total out of range               0s   40m

      Held for              Readings  + Gaps  + Clock error  = Most  Budget
      above 15 up to 25 °C        0s     40m             0s     40m     30m
      A gap is charged to every band that the ambient temperatures can reach.

      Earliest start        Latest end            Up to  What may have happened
      2027-03-01T08:10:00Z  2027-03-01T08:50:00Z    40m  gap with no logger aboard, after a.csv, before b.csv

      Logger  First reading         Last reading          Clock error  Max interval
      a.csv   2027-03-01T08:00:00Z  2027-03-01T08:30:00Z           0s           15m
      b.csv   2027-03-01T08:30:00Z  2027-03-01T09:00:00Z           0s           15m

      Handover      Earliest              Latest                Readings beyond  Out of range
      a.csv left    2027-03-01T08:10:00Z  2027-03-01T08:10:00Z                2             0
      b.csv joined  2027-03-01T08:50:00Z  2027-03-01T08:50:00Z                2             0

      """,
  }
}

test "ambient temperatures that are backward, null or lack an end get no verdict" with scenarios {
  ambient = each(`{"low": 25, "high": 10}`, "null", `{"low": 10}`, `{"high": 25}`)
  outcome = Shipment { ..usual, ambient }.review()
  expect (outcome.exit_code, outcome.stdout) == (2, "")
  expect outcome.stderr.contains("ambient")
}

test "ambient temperatures inside the allowed range get no verdict, gap or no gap" with scenarios {
  whole_trip = ["08:00 5", "08:15 5", "08:30 5", "08:45 5", "09:00 5"]
  shipment = Shipment {
    ..usual,
    ambient: each(`{"low": 3, "high": 7}`, `{"low": 2, "high": 8}`, `{"low": 8, "high": 8}`),
    loggers: [Logger { file: "a.csv", log: log(whole_trip[..each(2, 5)]) }],
  }

  expect shipment.review()
    == no_verdict(`s.json: "ambient" must reach outside the allowed range, or a gap would be free`)
}

test "ambient temperatures only just outside the allowed range have a gap charged" with scenarios {
  (ambient, row) = each(
    (`{"low": 2, "high": 8.0001}`, "above 8 up to 15 °C       2h     0s   45m"),
    (`{"low": 1.9999, "high": 8}`, "below 2 down to 0 °C      1h     0s   45m"),
  )
  logger = Logger { file: "a.csv", log: log(["08:00 5", "08:15 5"]) }
  outcome = Shipment { ..usual, ambient, loggers: [logger] }.review()
  expect outcome.exit_code == 0
  expect outcome.stdout.contains(row) and outcome.stdout.count("nothing spent") == 4
}
