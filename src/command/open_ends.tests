// A log that begins or ends out of range hasn't shown where its excursion began or ended.
import server/scenarios { CommandResult }
import ./sample { Logger, Shipment, at, between, log, steady }

test "a logger that dies hot is charged until arrival, though another stays in range"
    with scenarios {
  shipment = Shipment {
    loggers: [
      Logger { file: "a.csv", log: log(["08:00 5", "08:10 5", "08:20 50"]) },
      Logger { file: "b.csv", log: steady },
    ],
  }

  expect shipment.review() == CommandResult {
    exit_code: 1,
    stdout: """
      HOLD: T
      Trip: 2027-03-01T08:00:00Z to 2027-03-01T09:00:00Z (1h)
      Allowed: 2 to 8 °C

      Band                 Budget  Least  Most  Standing
      below 2 °C               0s     0s    0s  nothing spent
      above 8 up to 15 °C      2h     0s   50m  at least 1h 10m left
      above 15 °C             15m     0s   50m  MAY BE OVER by 35m
      Total out of range              0s   50m

      Held for     Readings  + Gaps  + Clock error  = Most  Budget
      above 15 °C       50m      0s             0s     50m     15m

      Earliest start        Latest end            Up to  What may have happened
      2027-03-01T08:10:00Z  2027-03-01T09:00:00Z    50m  above 8 up to 15 °C: a.csv
      2027-03-01T08:10:00Z  2027-03-01T09:00:00Z    50m  above 15 °C: a.csv

      Logger  First reading         Last reading          Clock error  Max interval
      a.csv   2027-03-01T08:00:00Z  2027-03-01T08:20:00Z           0s           30m
      b.csv   2027-03-01T08:00:00Z  2027-03-01T09:00:00Z           0s           30m
      a.csv ends out of range, so its excursion may have lasted until arrival.

      """,
  }
}

test "a warm handover is charged from departure to arrival" with scenarios {
  shipment = Shipment {
    loggers: [
      Logger { file: "a.csv", clock_error: "2m", log: log(["07:50 5", "08:20 5", "08:35 12"]) },
      Logger { file: "b.csv", clock_error: "1m", log: log(["08:25 12", "08:40 5", "09:10 5"]) },
    ],
  }

  expect shipment.review() == CommandResult {
    stdout: """
      RELEASE: T
      Trip: 2027-03-01T08:00:00Z to 2027-03-01T09:00:00Z (1h)
      Allowed: 2 to 8 °C

      Band                 Budget  Least  Most  Standing
      below 2 °C               0s     0s    0s  nothing spent
      above 8 up to 15 °C      2h     0s    1h  at least 1h left
      above 15 °C             15m     0s    0s  nothing spent
      Total out of range              0s    1h

      Earliest start        Latest end            Up to  What may have happened
      2027-03-01T08:00:00Z  2027-03-01T09:00:00Z     1h  above 8 up to 15 °C: a.csv, b.csv

      Logger  First reading         Last reading          Clock error  Max interval
      a.csv   2027-03-01T07:50:00Z  2027-03-01T08:35:00Z           2m           30m
      b.csv   2027-03-01T08:25:00Z  2027-03-01T09:10:00Z           1m           30m
      a.csv ends out of range, so its excursion may have lasted until arrival.
      b.csv begins out of range, so its excursion may have begun at departure.

      """,
  }
}

test "a log that ends cold at departure is charged for the whole trip" with scenarios {
  shipment = Shipment {
    colder: `[{"down_to": 0, "budget": "30m"}]`,
    loggers: [
      Logger { file: "a.csv", clock_error: "1m", log: log(["07:40 1", "08:00 1"]) },
      Logger { file: "b.csv", log: steady },
    ],
  }

  expect shipment.review() == CommandResult {
    exit_code: 1,
    stdout: """
      HOLD: T
      Trip: 2027-03-01T08:00:00Z to 2027-03-01T09:00:00Z (1h)
      Allowed: 2 to 8 °C

      Band                  Budget  Least  Most  Standing
      below 0 °C                0s     0s    0s  nothing spent
      below 2 down to 0 °C     30m     0s    1h  MAY BE OVER by 30m
      above 8 up to 15 °C       2h     0s    0s  nothing spent
      above 15 °C              15m     0s    0s  nothing spent
      Total out of range               0s    1h

      Held for              Readings  + Gaps  + Clock error  = Most  Budget
      below 2 down to 0 °C        1h      0s             0s      1h     30m

      Earliest start        Latest end            Up to  What may have happened
      2027-03-01T08:00:00Z  2027-03-01T09:00:00Z     1h  below 2 down to 0 °C: a.csv

      Logger  First reading         Last reading          Clock error  Max interval
      a.csv   2027-03-01T07:40:00Z  2027-03-01T08:00:00Z           1m           30m
      b.csv   2027-03-01T08:00:00Z  2027-03-01T09:00:00Z           0s           30m
      a.csv ends out of range, so its excursion may have lasted until arrival.

      """,
  }
}

test "an excursion that a log begins or ends in is charged just for its leg" with scenarios {
  shipment = Shipment {
    loggers: [
      Logger {
        file: "a.csv",
        left: between("08:25", "08:30"),
        log: log(["08:00 5", "08:10 5", "08:20 50"]),
      },
      Logger { file: "b.csv", joined: at("08:40"), log: log(["08:45 12", "08:50 5", "09:00 5"]) },
      Logger { file: "c.csv", log: steady },
    ],
  }

  expect shipment.review() == CommandResult {
    exit_code: 1,
    stdout: """
      HOLD: T
      Trip: 2027-03-01T08:00:00Z to 2027-03-01T09:00:00Z (1h)
      Allowed: 2 to 8 °C

      Band                 Budget  Least  Most  Standing
      below 2 °C               0s     0s    0s  nothing spent
      above 8 up to 15 °C      2h     0s   30m  at least 1h 30m left
      above 15 °C             15m     0s   20m  MAY BE OVER by 5m
      Total out of range              0s   30m

      Held for     Readings  + Gaps  + Clock error  = Most  Budget
      above 15 °C       20m      0s             0s     20m     15m

      Earliest start        Latest end            Up to  What may have happened
      2027-03-01T08:10:00Z  2027-03-01T08:30:00Z    20m  above 8 up to 15 °C: a.csv
      2027-03-01T08:10:00Z  2027-03-01T08:30:00Z    20m  above 15 °C: a.csv
      2027-03-01T08:40:00Z  2027-03-01T08:50:00Z    10m  above 8 up to 15 °C: b.csv

      Logger  First reading         Last reading          Clock error  Max interval
      a.csv   2027-03-01T08:00:00Z  2027-03-01T08:20:00Z           0s           30m
      c.csv   2027-03-01T08:00:00Z  2027-03-01T09:00:00Z           0s           30m
      b.csv   2027-03-01T08:45:00Z  2027-03-01T09:00:00Z           0s           30m
      a.csv ends out of range, so its excursion may have lasted until it left.
      b.csv begins out of range, so its excursion may have begun when it joined.

      Handover      Earliest              Latest                Readings beyond  Out of range
      a.csv left    2027-03-01T08:25:00Z  2027-03-01T08:30:00Z                0             0
      b.csv joined  2027-03-01T08:40:00Z  2027-03-01T08:40:00Z                0             0

      """,
  }
}

test "an end that's out of range gets a line only if it can fall on the leg" with scenarios {
  on_leg = """
    a.csv begins out of range, so its excursion may have begun when it joined.
    a.csv ends out of range, so its excursion may have lasted until it left.
    """
  on_trip = on_leg.replace("when it joined", "at departure").replace("it left", "arrival")
  (earliest, latest, lines) =
    each(("08:00", "09:00", on_trip[..]), ("08:11", "08:49", on_leg), ("08:12", "08:48", ""))
  shipment = Shipment {
    loggers: [
      Logger {
        file: "a.csv",
        clock_error: "2m",
        joined: between(earliest, "08:20"),
        left: between("08:40", latest),
        log: log(["08:10 12", "08:30 5", "08:50 12"]),
      },
      Logger { file: "b.csv", log: steady },
    ],
  }

  report = shipment.review().stdout
  expect report.starts_with("RELEASE")
  expect report.lines().filter(line => line.contains("its excursion")).join("\n") == lines
}
