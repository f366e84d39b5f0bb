// A band that a log shows is never spared, even if it lies beyond `ambient`.
import server/scenarios { CommandResult }
import ./sample { Logger, Shipment, at, log }

test "a reading beyond the ambient temperatures is charged, with its silence" with scenarios {
  shipment = Shipment {
    ambient: `{"low": 10, "high": 25}`,
    colder: `[{"down_to": 0, "budget": "1h"}]`,
    warmer: `[{"up_to": 15, "budget": "2h"}, {"up_to": 25, "budget": "30m"}]`,
    max_interval: "15m",
    loggers: [
      Logger {
        file: "a.csv",
        log: log(["08:00 5", "08:05 30", "08:25 5", "08:40 5", "08:50 5", "09:00 5"]),
      },
    ],
  }

  expect shipment.review() == CommandResult {
    exit_code: 1,
    stdout: """
      HOLD: T
      Trip: 2027-03-01T08:00:00Z to 2027-03-01T09:00:00Z (1h)
      Allowed: 2 to 8 °C
      Ambient: 10 to 25 °C, widened to the bands that the logs show

      Band                  Budget  Least  Most  Standing
      below 0 °C                0s     0s    0s  nothing spent
      below 2 down to 0 °C      1h     0s    0s  nothing spent
      above 8 up to 15 °C       2h     0s   25m  at least 1h 35m left
      above 15 up to 25 °C     30m     0s   25m  at least 5m left
      above 25 °C               0s     0s   25m  MAY BE OVER by 25m
      Total out of range               0s   25m

      Held for     Readings  + Gaps  + Clock error  = Most  Budget
      above 25 °C       25m      0s             0s     25m      0s
      A gap is charged to every band that the ambient temperatures can reach.

      Earliest start        Latest end            Up to  What may have happened
      2027-03-01T08:00:00Z  2027-03-01T08:25:00Z    25m  above 8 up to 15 °C: a.csv
      2027-03-01T08:00:00Z  2027-03-01T08:25:00Z    25m  above 15 up to 25 °C: a.csv
      2027-03-01T08:00:00Z  2027-03-01T08:25:00Z    25m  above 25 °C: a.csv
      2027-03-01T08:05:00Z  2027-03-01T08:25:00Z    20m  gap in the logs, after a.csv, before a.csv

      Logger  First reading         Last reading          Clock error  Max interval
      a.csv   2027-03-01T08:00:00Z  2027-03-01T09:00:00Z           0s           15m

      """,
  }
}

test "a product that's hot as its logger leaves may stay hot until arrival" with scenarios {
  shipment = Shipment {
    arrived: "14:00",
    ambient: `{"low": 10, "high": 25}`,
    colder: `[{"down_to": 0, "budget": "1h"}]`,
    warmer: `[{"up_to": 15, "budget": "12h"}, {"up_to": 25, "budget": "12h"}, {"budget": "30m"}]`,
    max_interval: "15m",
    loggers: [
      Logger {
        file: "a.csv",
        left: at("09:00"),
        log: log(["08:00 5", "08:15 5", "08:30 5", "08:45 5", "09:00 40"]),
      },
    ],
  }

  expect shipment.review() == CommandResult {
    exit_code: 1,
    stdout: """
      HOLD: T
      Trip: 2027-03-01T08:00:00Z to 2027-03-01T14:00:00Z (6h)
      Allowed: 2 to 8 °C
      Ambient: 10 to 25 °C, widened to the bands that the logs show

      Band                  Budget  Least    Most  Standing
      below 0 °C                0s     0s      0s  nothing spent
      below 2 down to 0 °C      1h     0s      0s  nothing spent
      above 8 up to 15 °C      12h     0s  5h 15m  at least 6h 45m left
      above 15 up to 25 °C     12h     0s  5h 15m  at least 6h 45m left
      above 25 °C              30m     0s  5h 15m  MAY BE OVER by 4h 45m
      Total out of range               0s  5h 15m

      Held for     Readings  + Gaps  + Clock error  = Most  Budget
      above 25 °C       15m      5h             0s  5h 15m     30m
      A gap is charged to every band that the ambient temperatures can reach.

      Earliest start        Latest end            Up to  What may have happened
      2027-03-01T08:45:00Z  2027-03-01T09:00:00Z    15m  above 8 up to 15 °C: a.csv
      2027-03-01T08:45:00Z  2027-03-01T09:00:00Z    15m  above 15 up to 25 °C: a.csv
      2027-03-01T08:45:00Z  2027-03-01T09:00:00Z    15m  above 25 °C: a.csv
      2027-03-01T09:00:00Z  2027-03-01T14:00:00Z     5h  gap with no logger aboard, after a.csv

      Logger  First reading         Last reading          Clock error  Max interval
      a.csv   2027-03-01T08:00:00Z  2027-03-01T09:00:00Z           0s           15m

      Handover    Earliest              Latest                Readings beyond  Out of range
      a.csv left  2027-03-01T09:00:00Z  2027-03-01T09:00:00Z                0             0

      """,
  }
}

test "frost on a leg is charged for an earlier gap, but heat before the leg isn't" with scenarios {
  shipment = Shipment {
    ambient: `{"low": 10, "high": 25}`,
    colder: `[{"down_to": 0, "budget": "1h"}, {"down_to": -5, "budget": "1h"}]`,
    warmer: `[{"up_to": 15, "budget": "2h"}, {"up_to": 25, "budget": "1h"}]`,
    max_interval: "15m",
    loggers: [
      Logger {
        file: "a.csv",
        joined: at("08:30"),
        log: log(["08:00 40", "08:15 40", "08:30 -1", "08:45 -1", "09:00 -1"]),
      },
    ],
  }

  expect shipment.review() == CommandResult {
    stdout: """
      RELEASE: T
      Trip: 2027-03-01T08:00:00Z to 2027-03-01T09:00:00Z (1h)
      Allowed: 2 to 8 °C
      Ambient: 10 to 25 °C, widened to the bands that the logs show

      Band                   Budget  Least  Most  Standing
      below -5 °C                0s     0s    0s  nothing spent
      below 0 down to -5 °C      1h    30m    1h  at least 0s left
      below 2 down to 0 °C       1h     0s   30m  at least 30m left
      above 8 up to 15 °C        2h     0s   30m  at least 1h 30m left
      above 15 up to 25 °C       1h     0s   30m  at least 30m left
      above 25 °C                0s     0s    0s  nothing spent
      Total out of range               30m    1h

      Earliest start        Latest end            Up to  What may have happened
      2027-03-01T08:00:00Z  2027-03-01T08:30:00Z    30m  gap with no logger aboard, before a.csv
      2027-03-01T08:30:00Z  2027-03-01T09:00:00Z    30m  below 0 down to -5 °C: a.csv

      Logger  First reading         Last reading          Clock error  Max interval
      a.csv   2027-03-01T08:00:00Z  2027-03-01T09:00:00Z           0s           15m

      Handover      Earliest              Latest                Readings beyond  Out of range
      a.csv joined  2027-03-01T08:30:00Z  2027-03-01T08:30:00Z                2             2

      """,
  }
}

test "heat that only clock error brings onto a leg has its gap put down to that" with scenarios {
  shipment = Shipment {
    ambient: `{"low": 10, "high": 25}`,
    colder: `[{"down_to": 0, "budget": "1h"}]`,
    warmer: `[{"up_to": 15, "budget": "2h"}, {"up_to": 25, "budget": "1h"}, {"budget": "15m"}]`,
    max_interval: "15m",
    loggers: [
      Logger {
        file: "a.csv",
        clock_error: "2m",
        left: at("08:30"),
        log: log(["07:45 5", "08:00 5", "08:15 5", "08:30 5", "08:45 30"]),
      },
    ],
  }

  expect shipment.review() == CommandResult {
    exit_code: 1,
    stdout: """
      HOLD: T
      Trip: 2027-03-01T08:00:00Z to 2027-03-01T09:00:00Z (1h)
      Allowed: 2 to 8 °C
      Ambient: 10 to 25 °C, widened to the bands that the logs show

      Band                  Budget  Least  Most  Standing
      below 0 °C                0s     0s    0s  nothing spent
      below 2 down to 0 °C      1h     0s    0s  nothing spent
      above 8 up to 15 °C       2h     0s   32m  at least 1h 28m left
      above 15 up to 25 °C      1h     0s   32m  at least 28m left
      above 25 °C              15m     0s   32m  MAY BE OVER by 17m
      Total out of range               0s   32m

      Held for     Readings  + Gaps  + Clock error  = Most  Budget
      above 25 °C        0s      0s            32m     32m     15m
      Clock error decides this: with exact clocks, every budget would be met.
      A gap is charged to every band that the ambient temperatures can reach.

      Earliest start        Latest end            Up to  What may have happened
      2027-03-01T08:28:00Z  2027-03-01T08:30:00Z     2m  above 8 up to 15 °C: a.csv
      2027-03-01T08:28:00Z  2027-03-01T08:30:00Z     2m  above 15 up to 25 °C: a.csv
      2027-03-01T08:28:00Z  2027-03-01T08:30:00Z     2m  above 25 °C: a.csv
      2027-03-01T08:30:00Z  2027-03-01T09:00:00Z    30m  gap with no logger aboard, after a.csv

      Logger  First reading         Last reading          Clock error  Max interval
      a.csv   2027-03-01T07:45:00Z  2027-03-01T08:45:00Z           2m           15m

      Handover    Earliest              Latest                Readings beyond  Out of range
      a.csv left  2027-03-01T08:30:00Z  2027-03-01T08:30:00Z                1             1

      """,
  }
}

test "the report says that ambient was widened just when it was, even with no gap" with scenarios {
  (peak, ending) = each(("25", ""), ("25.0001", ", widened to the bands that the logs show"))
  shipment = Shipment {
    ambient: `{"low": 10, "high": 20}`,
    colder: `[{"down_to": 0, "budget": "1h"}]`,
    warmer: `[{"up_to": 15, "budget": "2h"}, {"up_to": 25, "budget": "30m"}]`,
    max_interval: "15m",
    loggers: [
      Logger {
        file: "a.csv",
        log: log(["08:00 5", "08:15 5", "08:30 {peak}", "08:45 5", "09:00 5"]),
      },
    ],
  }

  report = shipment.review().stdout
  expect report.contains("\nAmbient: 10 to 20 °C{ending}\n") and not report.contains("  gap ")
}
