// Files with several faults are refused for just one of them, and these tests say which.
import server/scenarios { read_file, run_command, write_file }
import ./sample { Logger, Shipment, at, log, no_verdict, steady }

const a = Logger { file: "a.csv", log: steady }
const b = Logger { file: "b.csv", log: log(["08:00 4", "08:30 4", "09:00 4"]) }
const too_early = log(["06:00 5", "06:30 5"])

test "a log's own fault comes before the shipment file's" with scenarios {
  short = Logger { file: "a.csv", readings: "5", log: log(["08:15 5"]) }
  too_few = "a.csv: a log needs at least two readings"
  expect Shipment { allowed: "[", loggers: [short] }.review() == no_verdict(too_few)

  // The listed number can still be read from a file that has an unknown field.
  expect Shipment { allowed: `{"low": 2, "high": 8, "mean": 5}`, loggers: [short] }.review()
    == no_verdict("{too_few}: a.csv is listed with 5 readings, but has 1")

  // It isn't read from one that begins with a byte-order mark, though that file is sound.
  Shipment { loggers: [short] }.with_files(() => {
    write_file("s.json", "\u{feff}{read_file("s.json") else panic("it was just written")}")
    expect run_command("s.json a.csv") == no_verdict(too_few)
  })
}

test "a log's name and leg are both checked before the next log's" with scenarios {
  shipment = Shipment { loggers: [Logger { ..a, replaces: "c.csv" }] }
  shipment.with_files(() => {
    write_file(b.file, b.log)
    expect run_command("s.json a.csv b.csv")
      == no_verdict(`s.json: a.csv replaces c.csv, which isn't listed in "loggers"`)
    expect run_command("s.json b.csv a.csv")
      == no_verdict(`s.json: the log b.csv was given, but isn't listed in "loggers"`)
  })
}

test "a fault in a leg's form comes first, then the logs', then where legs lie" with scenarios {
  never_aboard = Logger { ..a, left: at("07:00") }
  (first, second, reason) = each(
    (
      Logger { ..a, readings: "9" },
      Logger { ..b, replaces: "a.csv" },
      `b.csv replaces a.csv, which has no "left"`,
    ),
    (
      Logger { ..a, readings: "9", log: too_early },
      b,
      "a.csv is listed with 9 readings, but has 2",
    ),
    (
      Logger { ..a, log: too_early },
      Logger { ..b, readings: "9" },
      "a.csv lies outside the trip, whatever its clock error",
    ),
    (
      never_aboard,
      Logger { ..b, log: too_early },
      "b.csv lies outside the trip, whatever its clock error",
    ),
    (never_aboard, Logger { ..b, log: a.log }, "a.csv has a leg that lies outside the trip"),
  )
  expect Shipment { loggers: [first, second] }.review() == no_verdict("s.json: {reason}")
}

test "of two legs outside the trip, the one whose log begins first is named" with scenarios {
  shipment = Shipment {
    loggers: [
      Logger { ..a, left: at("07:00") },
      Logger { file: "b.csv", left: at("07:00"), log: log(["07:50 5", "08:20 5"]) },
    ],
  }

  expect shipment.review() == no_verdict("s.json: b.csv has a leg that lies outside the trip")
}
