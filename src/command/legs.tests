// A logger counts only while it's aboard, as `joined`, `left` and `replaces` say.
import server/scenarios { CommandResult }
import ./sample { Logger, Shipment, at, between, log, no_verdict }

// These two are in range from ten minutes before the trip until ten minutes after it.
const a = Logger { file: "a.csv", log: log(["07:50 5", "08:15 5", "08:40 5", "09:10 5"]) }
const b = Logger { file: "b.csv", log: log(["07:50 4", "08:15 4", "08:40 4", "09:10 4"]) }

test "loggers that lie on a warm desk before and after their legs spend nothing" with scenarios {
  shipment = Shipment {
    loggers: [
      Logger {
        file: "a.csv",
        clock_error: "2m",
        left: at("08:30"),
        log: log(["07:50 5", "08:15 5", "08:35 5", "08:45 21", "08:55 21"]),
      },
      Logger {
        file: "b.csv",
        clock_error: "1m",
        joined: at("08:30"),
        log: log(["08:05 21", "08:15 21", "08:25 5", "08:45 5", "09:10 5"]),
      },
    ],
  }

  expect shipment.review() == CommandResult {
    stdout: """
      RELEASE: T
      Trip: 2027-03-01T08:00:00Z to 2027-03-01T09:00:00Z (1h)
      Allowed: 2 to 8 °C

      Band                 Budget  Least  Most  Standing
      below 2 °C               0s     0s    0s  nothing spent
      above 8 up to 15 °C      2h     0s    0s  nothing spent
      above 15 °C             15m     0s    0s  nothing spent
      Total out of range              0s    0s

      The whole trip was covered and in range, whatever the clocks.

      Logger  First reading         Last reading          Clock error  Max interval
      a.csv   2027-03-01T07:50:00Z  2027-03-01T08:55:00Z           2m           30m
      b.csv   2027-03-01T08:05:00Z  2027-03-01T09:10:00Z           1m           30m

      Handover      Earliest              Latest                Readings beyond  Out of range
      a.csv left    2027-03-01T08:30:00Z  2027-03-01T08:30:00Z                3             2
      b.csv joined  2027-03-01T08:30:00Z  2027-03-01T08:30:00Z                3             2

      """,
  }
}

test "two loggers that share a window may both be off the shipment in it" with scenarios {
  shipment = Shipment {
    loggers: [
      Logger { ..a, clock_error: "2m", left: between("08:25", "08:35") },
      Logger { ..b, clock_error: "1m", joined: between("08:25", "08:35") },
    ],
  }

  expect shipment.review() == CommandResult {
    exit_code: 1,
    stdout: """
      HOLD: T
      Trip: 2027-03-01T08:00:00Z to 2027-03-01T09:00:00Z (1h)
      Allowed: 2 to 8 °C

      Band                 Budget  Least  Most  Standing
      below 2 °C               0s     0s   10m  MAY BE OVER by 10m
      above 8 up to 15 °C      2h     0s   10m  at least 1h 50m left
      above 15 °C             15m     0s   10m  at least 5m left
      Total out of range              0s   10m

      Held for    Readings  + Gaps  + Clock error  = Most  Budget
      below 2 °C        0s     10m             0s     10m      0s
      In a gap the temperature could be anything, so every band is charged for it.

      Earliest start        Latest end            Up to  What may have happened
      2027-03-01T08:25:00Z  2027-03-01T08:35:00Z    10m  gap with no logger aboard, after a.csv, before b.csv

      Logger  First reading         Last reading          Clock error  Max interval
      a.csv   2027-03-01T07:50:00Z  2027-03-01T09:10:00Z           2m           30m
      b.csv   2027-03-01T07:50:00Z  2027-03-01T09:10:00Z           1m           30m

      Handover      Earliest              Latest                Readings beyond  Out of range
      a.csv left    2027-03-01T08:25:00Z  2027-03-01T08:35:00Z                2             0
      b.csv joined  2027-03-01T08:25:00Z  2027-03-01T08:35:00Z                2             0

      """,
  }
}

test "a gap is named for a moment with no logger aboard, whatever else is in it" with scenarios {
  (joining, gap) = each(
    ("08:31", "11m  gap with no logger aboard, after a.csv, before b.csv\n"),
    ("08:30", "10m  gap in the logs, after a.csv, before b.csv\n"),
  )
  shipment = Shipment {
    loggers: [
      Logger { file: "a.csv", left: at("08:30"), log: log(["08:00 5", "08:20 5"]) },
      Logger { ..b, joined: at(joining) },
    ],
  }

  expect shipment.review().stdout.contains(gap)
}

test "a warm swap is certainly out of range where both logs are" with scenarios {
  shipment = Shipment {
    loggers: [
      Logger {
        file: "a.csv",
        clock_error: "2m",
        left: between("08:25", "08:35"),
        log: log(["07:50 5", "08:10 5", "08:20 12", "08:40 12"]),
      },
      Logger {
        file: "b.csv",
        clock_error: "1m",
        replaces: "a.csv",
        log: log(["08:20 12", "08:40 12", "08:50 5", "09:10 5"]),
      },
    ],
  }

  expect shipment.review() == CommandResult {
    stdout: """
      RELEASE: T
      Trip: 2027-03-01T08:00:00Z to 2027-03-01T09:00:00Z (1h)
      Allowed: 2 to 8 °C

      Band                 Budget  Least  Most  Standing
      below 2 °C               0s     0s    0s  nothing spent
      above 8 up to 15 °C      2h    17m   43m  at least 1h 17m left
      above 15 °C             15m     0s    0s  nothing spent
      Total out of range             17m   43m

      Earliest start        Latest end            Up to  What may have happened
      2027-03-01T08:08:00Z  2027-03-01T08:51:00Z    43m  above 8 up to 15 °C: a.csv, b.csv

      Logger  First reading         Last reading          Clock error  Max interval
      a.csv   2027-03-01T07:50:00Z  2027-03-01T08:40:00Z           2m           30m
      b.csv   2027-03-01T08:20:00Z  2027-03-01T09:10:00Z           1m           30m

      Handover      Earliest              Latest                Readings beyond  Out of range
      a.csv left    2027-03-01T08:25:00Z  2027-03-01T08:35:00Z                1             1
      b.csv joined  2027-03-01T08:25:00Z  2027-03-01T08:35:00Z                1             1

      """,
  }
}

test "clock error can hide a gap in a swap" with scenarios {
  shipment = Shipment {
    loggers: [
      Logger {
        file: "a.csv",
        clock_error: "2m",
        left: between("08:25", "08:35"),
        log: log(["07:50 5", "08:15 5", "08:35 5"]),
      },
      Logger {
        file: "b.csv",
        clock_error: "1m",
        replaces: "a.csv",
        log: log(["08:20 5", "08:45 5", "09:10 5"]),
      },
    ],
  }

  expect shipment.review() == CommandResult {
    exit_code: 1,
    stdout: """
      HOLD: T
      Trip: 2027-03-01T08:00:00Z to 2027-03-01T09:00:00Z (1h)
      Allowed: 2 to 8 °C

      Band                 Budget  Least  Most  Standing
      below 2 °C               0s     0s    2m  MAY BE OVER by 2m
      above 8 up to 15 °C      2h     0s    2m  at least 1h 58m left
      above 15 °C             15m     0s    2m  at least 13m left
      Total out of range              0s    2m

      Held for    Readings  + Gaps  + Clock error  = Most  Budget
      below 2 °C        0s      0s             2m      2m      0s
      Clock error decides this: with exact clocks, every budget would be met.
      In a gap the temperature could be anything, so every band is charged for it.

      Earliest start        Latest end            Up to  What may have happened
      2027-03-01T08:33:00Z  2027-03-01T08:35:00Z     2m  gap hidden by clock error, after a.csv and b.csv, before b.csv

      Logger  First reading         Last reading          Clock error  Max interval
      a.csv   2027-03-01T07:50:00Z  2027-03-01T08:35:00Z           2m           30m
      b.csv   2027-03-01T08:20:00Z  2027-03-01T09:10:00Z           1m           30m

      Handover      Earliest              Latest                Readings beyond  Out of range
      a.csv left    2027-03-01T08:25:00Z  2027-03-01T08:35:00Z                0             0
      b.csv joined  2027-03-01T08:25:00Z  2027-03-01T08:35:00Z                1             0

      """,
  }
}

test "swaps chain, and an interval that straddles one counts for the part inside" with scenarios {
  shipment = Shipment {
    loggers: [
      Logger { file: "a.csv", left: at("08:20"), log: log(["08:00 5", "08:20 5", "08:30 5"]) },
      Logger {
        file: "b.csv",
        clock_error: "1m",
        replaces: "a.csv",
        left: between("08:40", "08:45"),
        log: log(["08:10 21", "08:18 21", "08:25 5", "08:46 5", "08:47 -3"]),
      },
      Logger {
        file: "c.csv",
        replaces: "b.csv",
        log: log(["08:35 12", "08:50 12", "08:55 5", "09:00 5"]),
      },
    ],
  }

  expect shipment.review() == CommandResult {
    stdout: """
      RELEASE: T
      Trip: 2027-03-01T08:00:00Z to 2027-03-01T09:00:00Z (1h)
      Allowed: 2 to 8 °C

      Band                 Budget  Least  Most  Standing
      below 2 °C               0s     0s    0s  nothing spent
      above 8 up to 15 °C      2h     5m   21m  at least 1h 39m left
      above 15 °C             15m     0s    6m  at least 9m left
      Total out of range              5m   21m

      Earliest start        Latest end            Up to  What may have happened
      2027-03-01T08:20:00Z  2027-03-01T08:26:00Z     6m  above 8 up to 15 °C: b.csv
      2027-03-01T08:20:00Z  2027-03-01T08:26:00Z     6m  above 15 °C: b.csv
      2027-03-01T08:40:00Z  2027-03-01T08:55:00Z    15m  above 8 up to 15 °C: c.csv

      Logger  First reading         Last reading          Clock error  Max interval
      a.csv   2027-03-01T08:00:00Z  2027-03-01T08:30:00Z           0s           30m
      b.csv   2027-03-01T08:10:00Z  2027-03-01T08:47:00Z           1m           30m
      c.csv   2027-03-01T08:35:00Z  2027-03-01T09:00:00Z           0s           30m

      Handover      Earliest              Latest                Readings beyond  Out of range
      a.csv left    2027-03-01T08:20:00Z  2027-03-01T08:20:00Z                1             0
      b.csv joined  2027-03-01T08:20:00Z  2027-03-01T08:20:00Z                2             2
      b.csv left    2027-03-01T08:40:00Z  2027-03-01T08:45:00Z                1             1
      c.csv joined  2027-03-01T08:40:00Z  2027-03-01T08:45:00Z                1             1

      """,
  }
}

test "a leg or a swap that can't be right gets no verdict, and names its log" with scenarios {
  backward = "has a leg whose latest joining isn't before its earliest leaving"
  (first, second, reason) = each(
    (a, Logger { ..b, replaces: "a.csv" }, `replaces a.csv, which has no "left"`),
    (a, Logger { ..b, replaces: "c.csv" }, `replaces c.csv, which isn't listed in "loggers"`),
    (
      Logger { ..a, left: at("08:30") },
      Logger { ..b, replaces: "a.csv", joined: at("08:30") },
      `has both "joined" and "replaces"`,
    ),
    (a, Logger { ..b, joined: at("08:40"), left: at("08:20") }, backward),
    (
      a,
      Logger { ..b, joined: between("08:10", "08:30"), left: between("08:30", "08:50") },
      backward,
    ),
    (
      Logger { ..a, left: between("08:10", "08:30") },
      Logger { ..b, replaces: "a.csv", left: at("08:30") },
      backward,
    ),
    (a, Logger { ..b, replaces: "b.csv", left: at("08:30") }, backward),
    (
      Logger { ..a, replaces: "b.csv", left: at("08:40") },
      Logger { ..b, replaces: "a.csv", left: at("08:20") },
      backward,
    ),
    (a, Logger { ..b, joined: between("09:00", "09:05") }, "has a leg that lies outside the trip"),
    (a, Logger { ..b, left: between("07:55", "08:00") }, "has a leg that lies outside the trip"),
  )
  expect Shipment { loggers: [first, second] }.review() == no_verdict("s.json: b.csv {reason}")
}

test "a log has to reach into its leg, if only by a second of clock error" with scenarios {
  (early, late) = (log(["08:00 5", "08:28 5"]), log(["08:32 5", "09:00 5"]))
  logger = each(
    Logger { file: "b.csv", joined: at("08:30"), log: early },
    Logger { file: "b.csv", joined: between("08:30", "08:50"), log: early },
    Logger { file: "b.csv", left: between("08:10", "08:30"), log: late },
  )
  expect Shipment { loggers: [a, Logger { ..logger, clock_error: "2m" }] }.review()
    == no_verdict("s.json: b.csv lies outside its leg, whatever its clock error")
  expect Shipment { loggers: [a, Logger { ..logger, clock_error: "2m1s" }] }.review().exit_code == 0
}
