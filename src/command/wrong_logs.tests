// A log gets no verdict if it isn't the one that's listed: it's extra, it's from another trip, it
// has the wrong number of readings, or it's a copy.
import server/scenarios { CommandResult, run_command, write_file }
import ./sample { Logger, Shipment, at, log, no_verdict, steady }

// This covers the whole trip, so that nothing but a refusal can keep a shipment from release.
const b = Logger { file: "b.csv", log: steady }

test "a log that's extra, or shares a name with another, gets no verdict" with scenarios {
  Shipment { loggers: [b] }.with_files(() => {
    for path in ["b.csv.old", "old/b.csv"] { write_file(path, log(["08:00 5", "09:00 5"])) }
    expect run_command("s.json b.csv b.csv.old")
      == no_verdict(`s.json: the log b.csv.old was given, but isn't listed in "loggers"`)
    expect run_command("s.json b.csv old/b.csv")
      == no_verdict("s.json: two of the logs are named b.csv")
  })
}

const outside_the_trip = no_verdict("s.json: a.csv lies outside the trip, whatever its clock error")

test "yesterday's log gets no verdict, though another covers the trip" with scenarios {
  yesterday =
    "time,celsius\n2027-02-28T08:00:00Z,5\n2027-02-28T08:30:00Z,5\n2027-02-28T09:00:00Z,5\n"
  a = Logger { file: "a.csv", clock_error: "5m", log: yesterday }
  expect Shipment { loggers: [a, b] }.review() == outside_the_trip
}

test "a log that can only touch an end of the trip gets no verdict" with scenarios {
  (clock_error, first, last) = each(
    ("0s", "07:40 50", "08:00 50"),
    ("0s", "09:00 5", "09:20 5"),
    ("5m", "07:40 5", "07:55 5"),
    ("5m", "09:05 5", "09:20 5"),
  )
  a = Logger { file: "a.csv", clock_error, log: log([first, last]) }
  expect Shipment { loggers: [a, b] }.review() == outside_the_trip
}

test "a log that clock error could bring one second into the trip is accepted" with scenarios {
  rows = each(["07:40 5", "07:55 5"], ["09:05 5", "09:20 5"])
  a = Logger { file: "a.csv", clock_error: "5m1s", log: log(rows) }
  expect Shipment { loggers: [a, b] }.review().exit_code == 0
}

test "a log that lost its last readings gets no verdict, if their number is listed" with scenarios {
  a = Logger { file: "a.csv", readings: "5", log: log(["08:00 5", "08:15 5"]) }
  expect Shipment { loggers: [a, b] }.review()
    == no_verdict(`s.json: a.csv is listed with 5 readings, but has 2`)
}

test "a log that's too short to use is still compared with its listed number" with scenarios {
  a = Logger { file: "a.csv", readings: "5", log: log(["08:15 5"]) }
  expect Shipment { loggers: [a, b] }.review() == no_verdict(
    "a.csv: a log needs at least two readings: a.csv is listed with 5 readings, but has 1"
  )
}

test "a later log is compared with its own listed number" with scenarios {
  rows = ["08:00 5", "08:15 5", "08:30 5", "08:45 5", "09:00 5"]
  shipment = Shipment {
    loggers: [
      Logger { file: "a.csv", log: log(rows) },
      Logger { file: "b.csv", readings: "6", log: log(rows) },
    ],
  }

  expect shipment.review() == no_verdict("s.json: b.csv is listed with 6 readings, but has 5")
}

test "a log with a listed number of readings can lose no run of its lines unseen" with scenarios {
  rows: List<Str> = ["07:50 5", "08:15 5", "08:30 50", "08:45 50", "09:00 5"]
  for from in 0..rows.size {
    for to in from + 1..=rows.size {
      kept = rows[..from] + rows[to..]
      a = Logger { file: "a.csv", readings: "5", log: log(kept) }
      outcome = Shipment { loggers: [a, Logger { ..b, readings: "3" }] }.review()
      expect (outcome.exit_code, outcome.stdout) == (2, "")
      expect outcome.stderr.ends_with("a.csv is listed with 5 readings, but has {kept.size}\n")
    }
  }
}

test "readings outside the trip count toward the listed number" with scenarios {
  var shipment = Shipment {
    loggers: [
      Logger { file: "a.csv", readings: "2", log: log(["07:30 21", "07:50 5", "08:20 5"]) },
      Logger {
        file: "b.csv",
        readings: "4",
        log: log(["08:00 5", "08:30 5", "08:50 5", "09:00 12"]),
      },
    ],
  }

  expect shipment.review() == no_verdict(`s.json: a.csv is listed with 2 readings, but has 3`)

  shipment.loggers[0].readings = "3"
  expect shipment.review() == CommandResult {
    stdout: """
      RELEASE: T
      Trip: 2027-03-01T08:00:00Z to 2027-03-01T09:00:00Z (1h)
      Allowed: 2 to 8 °C

      Band                 Budget  Least  Most  Standing
      below 2 °C               0s     0s    0s  nothing spent
      above 8 up to 15 °C      2h     0s   10m  at least 1h 50m left
      above 15 °C             15m     0s    0s  nothing spent
      Total out of range              0s   10m

      Earliest start        Latest end            Up to  What may have happened
      2027-03-01T08:50:00Z  2027-03-01T09:00:00Z    10m  above 8 up to 15 °C: b.csv

      Logger  First reading         Last reading          Clock error  Max interval
      a.csv   2027-03-01T07:30:00Z  2027-03-01T08:20:00Z           0s           30m
      b.csv   2027-03-01T08:00:00Z  2027-03-01T09:00:00Z           0s           30m

      """,
  }
}

fn identical_logs(first: Str, second: Str) -> CommandResult {
  no_verdict("s.json: {first} and {second} are identical, so one may be a copy of the other")
}

test "a copy of a log can't pass for the logger that replaced it, or for one beside it"
    with scenarios {
  a = Logger { file: "a.csv", log: b.log }
  beside = Shipment { loggers: [a, b] }
  swapping = Shipment {
    loggers: [Logger { ..a, left: at("08:10") }, Logger { ..b, replaces: "a.csv" }],
  }

  expect each(swapping, beside).review() == identical_logs("a.csv", "b.csv")
}

test "of three logs, any two that are identical are named, in any order" with scenarios {
  (original, duplicate) = each((0, 1), (0, 2), (1, 2))
  order = each([0, 1, 2], [0, 2, 1], [1, 0, 2], [1, 2, 0], [2, 0, 1], [2, 1, 0])
  loggers: List<Logger> = [
    Logger { file: "a.csv", log: log(["08:00 5", "08:30 4"]) },
    Logger { file: "b.csv", log: log(["08:00 5", "08:30 5"]) },
    Logger { file: "c.csv", log: log(["08:00 5", "08:30 6"]) },
  ]
  Shipment { loggers }.with_files(() => {
    arguments = "s.json {order.map(i => loggers[i].file).join(" ")}"
    expect run_command(arguments).exit_code == 1

    write_file(loggers[duplicate].file, loggers[original].log)
    pair = order.filter(i => i == original or i == duplicate).map(i => loggers[i].file)
    expect run_command(arguments) == identical_logs(pair[0], pair[1])
  })
}

test "logs that differ at all are accepted, even with the same readings" with scenarios {
  other = each(
    "{steady}\n",
    "\u{feff}{steady}",
    steady.replace("\n", "\r\n"),
    steady.replace("time", "Time"),
    steady.replace("09:00:00Z,5", "09:00:00Z,5.0"),
  )
  expect Shipment { loggers: [Logger { file: "a.csv", log: other }, b] }.review().exit_code == 0
}
