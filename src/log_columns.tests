// Columns' names

test "a second probe under the name Celsius isn't passed over" {
  rows = ["@,5,50", "@,5,50"]
  name = each("Celsius", "celsius\u{a0}", " celsius")
  expect complaint(log("time,celsius,{name}", rows))
    == "two columns have the same name, on line 1: \"celsius\" and \"{name}\""
  expect complaint(log("time,celsius,TIME", rows)) == "two columns have the same name, on line 1"
}

// Each header has a place, #, for one more name. The row is in range, but for that column.
const one_more_column: List<(Str, Str)> = [
  ("#,time,celsius", "50,@,5"),
  ("time,#,celsius", "@,50,5"),
  ("time,celsius,#", "@,5,50"),
]

test "whatever a second column of Celsius is called, the log is refused by that name" (
  before: Text,
  after: Text,
  capitals: [Bool; 7],
) {
  var word = ""
  for i, letter in "celsius".bytes {
    word.push_char(Char(if capitals[i] { letter - 32 } else { letter }))
  }

  name = "{before}{word}{after}"
  (header, row) = each(one_more_column)
  reason = complaint(log(header.replace("#", quoted(name)), [row, row]))

  // A control character is refused first, wherever it is.
  if name.bytes.find_where(byte => byte is 0..=8 | 11 | 12 | 14..=31 | 127) is some(at) {
    line = name[..at].count("\n") + 1
    expect reason == "line {line}: there's a control character, so the file may be damaged"
    return
  }

  // A name of several lines may be refused sooner, as the work of stray quotes.
  expect reason.contains("\"{name}\"") or (name.has('\n') and reason.ends_with("hide a reading"))
}

test "a column that doesn't say Celsius is ignored" {
  name = each("probe2", "fahrenheit", "°C", "celcius", "cel sius", "time zone")
  (header, row) = each(one_more_column)
  expect parse(log(header.replace("#", quoted(name)), [row, row]))
    == [Reading { stamp: 60, temperature: 5 }, Reading { stamp: 120, temperature: 5 }]
}

test "a column's name may be in any case" {
  expect parse(log("Time,CELSIUS", ["@,5", "@,9"]))
    == [Reading { stamp: 60, temperature: 5 }, Reading { stamp: 120, temperature: 9 }]
}

// Decimal commas, and the unnamed columns that they could spill into

const spilled =
  "line 3: a column with no name isn't blank, so a decimal comma may have split a number"

test "a decimal comma isn't read as a smaller number" {
  expect parse(log("time,celsius", ["@,5", "@,8,9"])) fails csv.ParseError {
    kind: :wrong_cell_count,
    ..,
  }
}

test "whatever unnamed columns a log has, a temperature is read whole or refused" {
  (header, row) = each(
    ("time,celsius,", "@,#,"),
    ("time, celsius, ,", "@, #,,"),
    ("celsius,,time", "#,,@"),
    (",time,celsius,,note", "17,@,#,,42"),
    ("time,celsius,,note", "@,#,,door open"),
  )
  temperature: Celsius = each(8, 8.9, 8.0001, -20.5)
  first = row.replace("#", "5")
  expect parse(log(header, [first, row.replace("#", "{temperature}")]))[1].temperature
    == temperature

  // The fraction either adds a cell, or takes the place of an empty one.
  split = "{temperature}".replace(".", ",")
  expect parse(log(header, [first, row.replace("#", split)])) fails csv.ParseError {
    kind: :wrong_cell_count,
    ..,
  }

  expect complaint(log(header, [first, row.replace("#,", split)])) == spilled
}

test "a row whose cells a stray comma has pushed into a spare column is never read" {
  (header, sound) = each(
    ("time,celsius,", "@,-20.5,"),
    ("time,humidity,celsius,", "@,45.5,-20.5,"),
    ("Time, Humidity, Celsius, ", "@, 45.5, -20.5, "),
    ("time,humidity,celsius,serial,", "@,45.5,-20.5,SN1,"),
    ("celsius,time,,", "-20.5,@,,"),
    (",time,humidity,celsius,,note,", "17,@,45.5,-20.5,,door open,"),
  )
  expect parse(log(header, [sound, sound])).map(reading => reading.temperature) == [-20.5, -20.5]

  // The comma goes anywhere but at a cell's end, and the last cell makes way.
  (row, _) = sound.cut_last(',')
  unit = each("", "°")
  for at, byte in row.bytes {
    if byte == ',' { continue }
    shifted = "{row[..at]},{row[at..]}{unit}"
    expect (shifted, complaint(log(header, [sound, shifted]))) == (shifted, spilled)
  }
}

test "an unnamed column may hold anything left of the temperature, and only blanks right of it" {
  name = each("", " ", "  ", "\u{a0}")
  (cell, is_blank) =
    each(("", true), ("  ", true), ("0", false), (" -", false), ("door open", false))
  (header, row, is_right) = each(
    ("#,time,celsius", "#,@,5", false),
    ("time,#,celsius", "@,#,5", false),
    ("celsius,#,time", "5,#,@", true),
    ("celsius,time,#", "5,@,#", true),
    ("time,celsius,note,#", "@,5,,#", true),
  )
  text = log(header.replace("#", name), [row.replace("#", ""), row.replace("#", cell)])
  if is_right and not is_blank {
    expect complaint(text) == spilled
  } else {
    expect parse(text).map(reading => reading.temperature) == [5, 5]
  }
}

test "several names of just spaces are all blank, and aren't taken for a repeated name" {
  header = "{each("", "\u{feff}", "\r\n")} , ,time, celsius, , "
  sound = "1, 2,@, 5, , "
  expect parse(log(header, [sound, sound])).map(reading => reading.temperature) == [5, 5]
  expect complaint(log(header, [sound, "1, 2,@, 8, ,9"]))
    == spilled.replace("3", "{3 + header.count("\n")}")
}

// Stray quotes

test "ditto marks can't hide the readings between them" {
  columns =
    each(["time", "celsius", "note"], ["time", "note", "celsius"], ["note", "time", "celsius"])
  first_mark = each(0, 1, 2)
  rows = [("time", "celsius"), ("00", "5"), ("01", "5"), ("02", "50"), ("03", "5"), ("04", "5")]
  var text = ""
  for i, (minute, celsius) in rows {
    cells = columns.map(column => match column {
      "time" => if i == 0 { "time" } else { "1970-01-01T00:{minute}:00Z" }
      "celsius" => "{celsius}"
      else => if i == first_mark or i == 3 { "\"" } else { "note" }
    })

    text += "{cells.join(",")}\n"
  }

  expect complaint(text)
    == "line {first_mark + 1}: a quote runs over a line break and may hide a reading"
}

test "a note may take several lines, or hold a time" {
  note = each("\"door open,\n5 minutes\"", "1970-01-01T00:00:30Z")
  expect parse(log("time,celsius,note", ["@,5,{note}", "@,9,"]))
    == [Reading { stamp: 60, temperature: 5 }, Reading { stamp: 120, temperature: 9 }]
}

test "ditto marks can't hide a reading whose time would be refused" {
  time = each("1970-01-01T00:02:00.5Z", "1970-01-01 00:02", "")
  text = log("time,celsius,note", [`@,5,"`, "{time},50,\"", "@,5,"])
  expect complaint(text) == "line 2: a quote runs over a line break and may hide a reading"
}

// The header is row 0. Each row has two bits in `marks`, for a stray quote in each of its notes,
// and one in `bad_times`.
fn marked_log(layout: Str, marks: Int, bad_times: Int) -> Text {
  lines = List.filled_by(4, row => {
    time = if (bad_times >> row) % 2 == 1 { "ERR" } else { "1970-01-01T00:00:0{row}Z" }
    line = layout
      .replace("note", if (marks >> row) % 2 == 1 { `"` } else { "note" })
      .replace("site", if (marks >> (row + 4)) % 2 == 1 { `"` } else { "site" })
    if row == 0 { line } else { line.replace("time", time).replace("celsius", "50") }
  })

  lines.join("\n") + "\n"
}

test "wherever a log has stray quotes, it's refused or each of its rows is read" {
  layout = each(
    "time,celsius,note,site",
    "note,site,time,celsius",
    "note,time,site,celsius",
    "celsius,note,time,site",
  )
  written = [1, 2, 3].map(stamp => Reading { stamp, temperature: 50 })
  expect parse(marked_log(layout, 0, 0)) == written
  for marks in 0..256 {
    for bad_times in 0..16 by 2 {
      text = marked_log(layout, marks, bad_times)
      readings = parse(text) catch _ { continue }
      expect (text, readings) == (text, written)
    }
  }
}

test "ditto marks can't hide a row that's short of cells" {
  text = log("time,celsius,note", [`@,5,"`, `@,50"`, "@,5,"])
  expect complaint(text) == "line 2: a quote runs over a line break and may hide a reading"
}
