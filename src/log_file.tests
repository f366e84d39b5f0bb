// In each row, @ stands for its time, which is 00:01 in the first, 00:02 in the next, and so on.
fn log(header: Str, rows: [Str]) -> Text {
  var text = "{header}\n"
  for i, row in rows {
    text += row.replace("@", "1970-01-01T00:{(i + 1).zero_pad(2)}:00Z") + "\n"
  }

  text
}

fn quoted(cell: Str) -> Text { "\"{cell.replace(`"`, `""`)}\"" }

fn complaint(text: Str) -> Text {
  _ = parse(text) catch e { return "{e}" }
  "accepted"
}

test "a spreadsheet's export is read, whatever the order of its columns" {
  text = "\u{feff}celsius,note,time\r\n -0.0625,\"a, b\",1970-01-01 00:01:00Z\r\n\r\n8,,1970-01-01T01:02:00+01:00\r\n"
  expect parse(text)
    == [Reading { stamp: 60, temperature: -0.0625 }, Reading { stamp: 120, temperature: 8 }]
}

test "a temperature that's missing or impossible is refused" {
  cell = each("", "ERR", "NaN", "-999", "8.00001", "1e99")
  expect parse(log("time,celsius", ["@,5", "@,{cell}"])) fails csv.RecordError {
    column: "celsius",
    line: 3,
    ..,
  }
}

test "a clock that stands still or goes back is refused" {
  time = each("00:01:00", "00:00:59")
  expect complaint(log("time,celsius", ["@,5", "1970-01-01T{time}Z,5"]))
    == "line 3: the time isn't later than the one before it"
}

test "a log that's too short, cut off or in another unit is refused" {
  expect parse(log("time,celsius", [])) fails LogError.too_few_readings(0)
  expect parse(log("time,celsius", ["@,5"])) fails LogError.too_few_readings(1)
  expect parse(log("time,celsius", ["@,5", "@,3"]).trim()) fails LogError.cut_short
  expect parse(log("time,fahrenheit", ["@,5"])) fails csv.RecordError { column: "celsius", .. }
}

test "a control character is refused wherever it is, with its line" {
  code = each(0..=127)
  if code is 9 | 10 | 13 | 32..=126 { return }
  sound = "time,celsius,note\r\n1970-01-01T00:01:00Z,5,\"a\nb\"\n\n1970-01-01T00:02:00Z,5,c\n"
  expect complaint(sound) == "accepted"
  for at in 0..=sound.size {
    expect complaint("{sound[..at]}{Char(u8(code))}{sound[at..]}")
      == "line {sound[..at].count("\n") + 1}: there's a control character, so the file may be damaged"
  }
}

test "a note may hold a tab, a line break, or any character that isn't an ASCII control" {
  code = each(9, 10, 13, each(32..=126), each(128..=255))
  text = log("time,celsius,note", ["@,5,{quoted("{Char(u8(code))}")}", "@,5,"])
  expect complaint(text) == "accepted"
}

test "zero bytes that cut a character in two are still called control characters" {
  start = log("time,celsius", ["@,5"])
  half = "°".bytes[..1]
  expect parse(concat([start, half, "\u{0}\n"])) fails LogError.control_character(3)
  expect parse(concat([start, half, "\n"])) fails LogError.not_utf8
}
