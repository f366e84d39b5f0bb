import ./leg { Leg, Window }
import ./logger { Reading }
import ./pairing { PairingError }

const sample = """
  \{"shipment": "S-1", "departed": "1970-01-01T00:01:00Z", "arrived": "1970-01-01T00:03:00Z",
   "allowed": \{"low": 2, "high": 8},
   "colder": [\{"down_to": -0.5, "budget": "1m"}],
   "warmer": [\{"up_to": 15, "budget": "1h"}, \{"budget": "5s"}],
   "loggers": [\{"file": "a", "clock_error": "2s", "max_interval": "1m"},
               \{"file": "b", "clock_error": "3s", "max_interval": "2m"}]}
  """

fn logs(files: [Str]) -> List<Log> {
  readings = [0, 60].map(stamp => Reading { stamp, temperature: 5 })
  files.map(file => Log { file, contents: copy file.bytes, readings })
}

test "each logger gets its own bounds and each band its budget, in any order of files" {
  shipment = parse(sample, logs(each(["a", "b"], ["b", "a"])))
  expect shipment.trip == Span { start: 60, end: 180 }
  expect shipment.profile.bands.map(band => "{shipment.profile.name_of(band)}: {band.budget}") == [
    "below -0.5 °C: 0",
    "below 2 down to -0.5 °C: 60",
    "above 8 up to 15 °C: 3600",
    "above 15 °C: 5",
  ]
  expect shipment.loggers.map(logger => "{logger.name} {logger.clock_error} {logger.max_interval}")
    == ["a 2 60", "b 3 120"]
}

test "the logs that are given have to be just those that are listed" {
  expect parse(sample, logs(["a"])) fails PairingError.not_given("b")
  expect parse(sample, logs(["a", "b", "c"])) fails PairingError.not_listed("c")
  expect parse(sample, logs(["a", "b", "a"])) fails PairingError.given_twice("a")
  expect parse(sample.replace(`"b"`, `"a"`), logs(["a"])) fails PairingError.listed_twice("a")
}

test "a trip that takes no time would spend nothing, so it's refused" {
  text = sample.replace("00:03:00", each("00:01:00", "00:00:00"))
  expect parse(text, logs(["a", "b"])) fails DescriptionError.no_trip
}

test "a number of readings that isn't a whole number of at least 2 is refused" {
  value = each("1", "0", "-2", "2.5", "2.0", `"2"`, "null", "true", "[2]", "99999999999999999999")
  text = sample.replace(`"b",`, "\"b\", \"readings\": {value},")
  expect parse(text, logs(["a", "b"])) fails json.Error { path: "loggers[1].readings", .. }
}

test "a field that's misspelled, repeated, missing or negative is refused" {
  (good, bad) = each(
    (`"up_to"`, `"upto"`),
    (`"budget": "5s"`, `"budget": "5s", "budget": "5h"`),
    (`"clock_error": "2s",`, ""),
    (`"2s"`, `"-2s"`),
  )
  expect parse(sample.replace(good, bad), logs(["a", "b"])) fails json.Error { .. }
}

// In `fields`, T1 and T2 stand for two times in the trip.
fn parse_with(fields: Str) -> Shipment {
  timed = fields.replace("T1", `"1970-01-01T00:01:01Z"`).replace("T2", `"1970-01-01T00:02:00Z"`)
  parse(sample.replace(`"b",`, "\"b\", {timed},"), logs(["a", "b"]))
}

test "a handover is a time or a window, and may lie outside the trip" {
  (value, earliest, latest) = each(
    ("T1", 61, 61),
    ("[T1, T1]", 61, 61),
    ("[T1, T2]", 61, 120),
    (`["1970-01-01T00:00:00Z", "1970-01-01T02:00:00+01:00"]`, 0, 3600),
  )
  window = Window { earliest, latest }
  expect parse_with("\"joined\": {value}").loggers[1].leg == Leg { joined: window }
  expect parse_with("\"left\": {value}").loggers[1].leg == Leg { left: window }
}

test "any other form of a handover is refused" {
  field = each("joined", "left")
  value = each(
    "null",
    "61",
    "true",
    `""`,
    `"1970-01-01T00:01:01"`,
    `"1970-01-01T00:01:01.5Z"`,
    "[]",
    "[T1]",
    "[T2, T1]",
    "[T1, T2, T2]",
    "[T1, null]",
    "[[T1, T2]]",
    `{"at": T1}`,
    `{"between": [T1, T2]}`,
  )
  expect parse_with("\"{field}\": {value}") fails json.Error { .. }
}

test "what a logger replaces has to be one name" {
  value = each("null", "0", `["a"]`, "false")
  expect parse_with("\"replaces\": {value}") fails json.Error { path: "loggers[1].replaces", .. }
}

fn parse_ambient(value: Str) -> Range? {
  parse(sample.replace(`"colder"`, "\"ambient\": {value}, \"colder\""), logs(["a", "b"])).ambient
}

test "the ambient temperatures may be left out or equal, but not backward" {
  expect parse(sample, logs(["a", "b"])).ambient is none
  expect parse_ambient(`{"low": -0.5, "high": 25.0001}`) == Range { low: -0.5, high: 25.0001 }
  expect parse_ambient(`{"low": 20, "high": 20}`) == Range { low: 20, high: 20 }
  expect parse_ambient(`{"low": 20.0001, "high": 20}`) fails DescriptionError.ambient_is_backward
}

test "any other form of the ambient temperatures is refused" {
  (value, path) = each(
    ("null", "ambient"),
    ("20", "ambient"),
    ("[10, 25]", "ambient"),
    (`{"low": 10}`, "ambient.high"),
    (`{"high": 25}`, "ambient.low"),
    (`{"low": null, "high": 25}`, "ambient.low"),
    (`{"low": -274, "high": 25}`, "ambient.low"),
    (`{"low": 10, "high": 25.00001}`, "ambient.high"),
    (`{"low": 10, "high": 25, "mean": 20}`, "ambient.mean"),
  )
  expect parse_ambient(value) fails json.Error(e) and e.path == path
}

test "a band's edge may be null, though the ambient temperatures may not" {
  text = sample.replace(`{"budget": "5s"}`, `{"up_to": null, "budget": "5s"}`)
  expect parse(text, logs(["a", "b"])) == parse(sample, logs(["a", "b"]))
}
