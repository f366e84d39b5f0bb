// How time is charged to the bands, where there are no legs.
import server/scenarios { CommandResult }
import ./sample { Logger, Shipment, log }

const in_range = log(["08:00 5", "08:15 5", "08:30 5", "08:45 5", "09:00 5"])

// Each test changes what it needs to.
const usual = Shipment {
  colder: `[{"down_to": 0, "budget": "60m"}]`,
  warmer: `[{"up_to": 15, "budget": "120m"}, {"up_to": 25, "budget": "60m"}]`,
  max_interval: "15m",
  loggers: [],
}

test "a band whose edge is null has no end" with scenarios {
  shipment = Shipment {
    ..usual,
    warmer: `[{"up_to": 15, "budget": "120m"}, {"up_to": null, "budget": "30m"}]`,
    loggers: [
      Logger { file: "a.csv", log: log(["08:00 5", "08:15 5", "08:30 60", "08:45 5", "09:00 5"]) },
    ],
  }

  expect shipment.review() == CommandResult {
    stdout: """
      RELEASE: T
      Trip: 2027-03-01T08:00:00Z to 2027-03-01T09:00:00Z (1h)
      Allowed: 2 to 8 °C

      Band                  Budget  Least  Most  Standing
      below 0 °C                0s     0s    0s  nothing spent
      below 2 down to 0 °C      1h     0s    0s  nothing spent
      above 8 up to 15 °C       2h     0s   30m  at least 1h 30m left
      above 15 °C              30m     0s   30m  at least 0s left
      Total out of range               0s   30m

      Earliest start        Latest end            Up to  What may have happened
      2027-03-01T08:15:00Z  2027-03-01T08:45:00Z    30m  above 8 up to 15 °C: a.csv
      2027-03-01T08:15:00Z  2027-03-01T08:45:00Z    30m  above 15 °C: a.csv

      Logger  First reading         Last reading          Clock error  Max interval
      a.csv   2027-03-01T08:00:00Z  2027-03-01T09:00:00Z           0s           15m

      """,
  }
}

test "with no logs, the whole trip is a gap" with scenarios {
  shipment = Shipment { ..usual, ambient: `{"low": 10, "high": 25}`, loggers: [] }
  expect shipment.review() == CommandResult {
    stdout: """
      RELEASE: T
      Trip: 2027-03-01T08:00:00Z to 2027-03-01T09:00:00Z (1h)
      Allowed: 2 to 8 °C
      Ambient: 10 to 25 °C

      Band                  Budget  Least  Most  Standing
      below 0 °C                0s     0s    0s  nothing spent
      below 2 down to 0 °C      1h     0s    0s  nothing spent
      above 8 up to 15 °C       2h     0s    1h  at least 1h left
      above 15 up to 25 °C      1h     0s    1h  at least 0s left
      above 25 °C               0s     0s    0s  nothing spent
      Total out of range               0s    1h

      Earliest start        Latest end            Up to  What may have happened
      2027-03-01T08:00:00Z  2027-03-01T09:00:00Z     1h  gap with no logger aboard

      Logger  First reading  Last reading  Clock error  Max interval

      """,
  }
}

test "a silence in range isn't reported if another logger covers it, however long" with scenarios {
  shipment = Shipment {
    ..usual,
    loggers: [
      Logger {
        file: "a.csv",
        log: "time,celsius\n2027-02-15T08:00:00Z,5\n2027-03-15T08:00:00Z,5\n",
      },
      Logger { file: "b.csv", log: in_range },
    ],
  }

  expect shipment.review() == CommandResult {
    stdout: """
      RELEASE: T
      Trip: 2027-03-01T08:00:00Z to 2027-03-01T09:00:00Z (1h)
      Allowed: 2 to 8 °C

      Band                  Budget  Least  Most  Standing
      below 0 °C                0s     0s    0s  nothing spent
      below 2 down to 0 °C      1h     0s    0s  nothing spent
      above 8 up to 15 °C       2h     0s    0s  nothing spent
      above 15 up to 25 °C      1h     0s    0s  nothing spent
      above 25 °C               0s     0s    0s  nothing spent
      Total out of range               0s    0s

      The whole trip was covered and in range, whatever the clocks.

      Logger  First reading         Last reading          Clock error  Max interval
      a.csv   2027-02-15T08:00:00Z  2027-03-15T08:00:00Z           0s           15m
      b.csv   2027-03-01T08:00:00Z  2027-03-01T09:00:00Z           0s           15m

      """,
  }
}

test "max_interval is taken on trust" with scenarios {
  silent = Logger { file: "a.csv", log: log(["08:00 5", "09:00 5"]) }
  expect Shipment { ..usual, max_interval: "15m", loggers: [silent] }.review().exit_code == 1
  expect Shipment { ..usual, max_interval: "15h", loggers: [silent] }.review().exit_code == 0
}

test "two loggers' rows in one file pass for one logger's, with no gap between them"
    with scenarios {
  first: List<Str> = ["07:45 5", "08:00 5", "08:15 5"]
  next: List<Str> = ["08:30 5", "08:45 5", "09:00 5"]
  apart = [Logger { file: "a.csv", log: log(first) }, Logger { file: "b.csv", log: log(next) }]
  pasted = Logger { file: "a.csv", log: log(first + next) }
  expect Shipment { ..usual, loggers: apart }.review().exit_code == 1
  expect Shipment { ..usual, loggers: [pasted] }.review().exit_code == 0
}

test "the total's least may be over all the budgets together, though no band's is" with scenarios {
  shipment = Shipment {
    ..usual,
    warmer: `[{"up_to": 15, "budget": "20m"}, {"up_to": 25, "budget": "10m"}]`,
    loggers: [
      Logger {
        file: "a.csv",
        log: log(["08:00 15.1", "08:15 14.9", "08:30 15.1", "08:45 14.9", "09:00 15.1"]),
      },
    ],
  }

  expect shipment.review() == CommandResult {
    exit_code: 1,
    stdout: """
      HOLD: T
      Trip: 2027-03-01T08:00:00Z to 2027-03-01T09:00:00Z (1h)
      Allowed: 2 to 8 °C

      Band                  Budget  Least  Most  Standing
      below 0 °C                0s     0s    0s  nothing spent
      below 2 down to 0 °C      1h     0s    0s  nothing spent
      above 8 up to 15 °C      20m     0s    1h  MAY BE OVER by 40m
      above 15 up to 25 °C     10m     0s    1h  MAY BE OVER by 50m
      above 25 °C               0s     0s    0s  nothing spent
      Total out of range               1h    1h

      Held for              Readings  + Gaps  + Clock error  = Most  Budget
      above 8 up to 15 °C         1h      0s             0s      1h     20m
      above 15 up to 25 °C        1h      0s             0s      1h     10m

      Earliest start        Latest end            Up to  What may have happened
      2027-03-01T08:00:00Z  2027-03-01T09:00:00Z     1h  above 8 up to 15 °C: a.csv
      2027-03-01T08:00:00Z  2027-03-01T09:00:00Z     1h  above 15 up to 25 °C: a.csv

      Logger  First reading         Last reading          Clock error  Max interval
      a.csv   2027-03-01T08:00:00Z  2027-03-01T09:00:00Z           0s           15m

      """,
  }
}

test "while loggers side by side allow different bands, neither band's least grows" with scenarios {
  shipment = Shipment {
    ..usual,
    warmer: `[{"up_to": 15, "budget": "15m"}, {"up_to": 25, "budget": "60m"}]`,
    loggers: [
      Logger {
        file: "a.csv",
        clock_error: "1m",
        log: log(["07:45 5", "08:00 5", "08:15 12", "08:30 12", "08:45 12", "09:00 5", "09:15 5"]),
      },
      Logger {
        file: "b.csv",
        log: log(["08:00 5", "08:15 5", "08:30 5", "08:35 5", "08:40 20", "08:45 5", "09:00 5"]),
      },
    ],
  }

  expect shipment.review() == CommandResult {
    exit_code: 1,
    stdout: """
      HOLD: T
      Trip: 2027-03-01T08:00:00Z to 2027-03-01T09:00:00Z (1h)
      Allowed: 2 to 8 °C

      Band                  Budget  Least  Most  Standing
      below 0 °C                0s     0s    0s  nothing spent
      below 2 down to 0 °C      1h     0s    0s  nothing spent
      above 8 up to 15 °C      15m    19m    1h  OVER by at least 4m
      above 15 up to 25 °C      1h     0s   10m  at least 50m left
      above 25 °C               0s     0s    0s  nothing spent
      Total out of range              28m    1h

      Held for             Readings  + Gaps  + Clock error  = Most  Budget
      above 8 up to 15 °C        1h      0s             0s      1h     15m

      Earliest start        Latest end            Up to  What may have happened
      2027-03-01T08:00:00Z  2027-03-01T09:00:00Z     1h  above 8 up to 15 °C: a.csv, b.csv
      2027-03-01T08:35:00Z  2027-03-01T08:45:00Z    10m  above 15 up to 25 °C: b.csv

      Logger  First reading         Last reading          Clock error  Max interval
      a.csv   2027-03-01T07:45:00Z  2027-03-01T09:15:00Z           1m           15m
      b.csv   2027-03-01T08:00:00Z  2027-03-01T09:00:00Z           0s           15m

      """,
  }
}
