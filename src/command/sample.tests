// Writes a shipment's files and runs the command on them. A test gives just the fields in which its
// shipment differs from the defaults here. All its times are on March 1, 2027, in UTC.
import json
import server/scenarios { CommandResult, run_command, write_file }
import ../main { on_a_new_machine }

// The trip departs at 08:00. A field that's none is left out of the file.
pub data Shipment {
  name: Text = "T",
  arrived: Text = "09:00",
  allowed: JsonText = `{"low": 2, "high": 8}`,
  ambient: JsonText? = none,
  colder: JsonText? = none,
  warmer: JsonText = `[{"up_to": 15, "budget": "2h"}, {"budget": "15m"}]`,
  max_interval: Text = "30m",  // for every logger
  loggers: List<Logger>,
}

pub data Logger {
  file: Text,  // It may have a folder, which the shipment file leaves out.
  clock_error: Text = "0s",
  readings: JsonText? = none,
  joined: JsonText? = none,
  left: JsonText? = none,
  replaces: Text? = none,
  log: Text,
}

// This goes into the shipment file as it is, so a test can give a value that's malformed.
pub type JsonText = Text

pub fn at(time: Str) -> JsonText { "\"2027-03-01T{time}:00Z\"" }

pub fn between(earliest: Str, latest: Str) -> JsonText { "[{at(earliest)}, {at(latest)}]" }

// Each row is a time of day, a space and the cells that follow the time, as in "08:00 5".
pub fn log(rows: [Str], header: Str = "time,celsius") -> Text {
  "{header}\n" + rows.map(row => "2027-03-01T{row.replace(" ", ":00Z,")}\n").join("")
}

// With the defaults, this covers the whole trip and is in range.
pub const steady = log(["08:00 5", "08:30 5", "09:00 5"])

pub const van = Logger {
  file: "van.csv",
  clock_error: "4m",
  log: log(["07:30 5", "08:20 5", "08:30 9", "08:50 11", "09:00 5", "09:35 5"]),
}

pub const air = Logger {
  file: "logs/air.csv",
  clock_error: "1m",
  log: log(["09:30 5", "10:30 4", "11:30 5"]),
}

// The logs overlap by five minutes, which is just enough for their clocks. It's released, having
// spent from 12 to 48 minutes above 8 °C.
pub const van_then_air = Shipment {
  name: "S-1",
  arrived: "11:00",
  warmer: `[{"budget": "2h"}]`,
  max_interval: "1h",
  loggers: [van, air],
}

pub fn no_verdict(reason: Str) -> CommandResult {
  CommandResult { exit_code: 2, stderr: "excursions: {reason}\n" }
}

pub fn Shipment.review(self) -> CommandResult {
  var outcome = CommandResult {}
  @with_files(() => { outcome = run_command(@arguments()) })
  outcome
}

// Use this in place of `review` to change the files or the command line first.
pub fn Shipment.with_files(self, scene: fn()) {
  on_a_new_machine(() => {
    write_file("s.json", @json())
    for logger in @loggers { write_file(logger.file, logger.log) }
    scene()
  })
}

pub fn Shipment.arguments(self) -> Text {
  "s.json " + @loggers.map(logger => logger.file).join(" ")
}

fn Shipment.json(self) -> JsonText {
  object([
    ("shipment", json.encode(@name)),
    ("departed", at("08:00")),
    ("arrived", at(@arrived)),
    ("allowed", @allowed),
    ("ambient", @ambient),
    ("colder", @colder),
    ("warmer", @warmer),
    ("loggers", "[{@loggers.map(logger => logger.json(@max_interval)).join(", ")}]"),
  ])
}

fn Logger.json(self, max_interval: Text) -> JsonText {
  (path, after_folder) = @file.cut_last('/')
  object([
    ("file", json.encode(after_folder else path)),
    ("clock_error", json.encode(@clock_error)),
    ("max_interval", json.encode(max_interval)),
    ("readings", @readings),
    ("joined", @joined),
    ("left", @left),
    ("replaces", @replaces.map(file => json.encode(file))),
  ])
}

fn object(fields: [(Str, JsonText?)]) -> JsonText {
  given = fields.filter_map(((name, value)) => "\"{name}\": {try value}")
  "\{{given.join(", ")}}"
}
