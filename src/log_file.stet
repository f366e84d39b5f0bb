// Reads a logger's CSV file. A doubtful row is refused and never skipped, as it may be the one
// that shows an excursion.
import csv
import unicode
import ./logger { Reading, is_log }
import ./profile { Celsius }
import ./times { Instant }

data Row { time: Instant, celsius: Celsius }

Row is csv.Csv

pub type LogError =
  | control_character(line: Int)
  | not_utf8
  | out_of_order(line: Int)
  | reading_in_quotes(line: Int)
  | spilled_cell(line: Int)
  | unread_probe(column: Text)
  | repeated_probe(line: Int, first: Text, second: Text)
  | too_few_readings(found: Int)
  | cut_short

pub LogError is Shown {
  fn text(self) -> Text {
    match self {
      :control_character(line) =>
        "line {line}: there's a control character, so the file may be damaged"
      :not_utf8 => "it isn't UTF-8 text"
      :out_of_order(line) => "line {line}: the time isn't later than the one before it"
      :reading_in_quotes(line) =>
        "line {line}: a quote runs over a line break and may hide a reading"
      :spilled_cell(line) =>
        "line {line}: a column with no name isn't blank, so a decimal comma may have split a number"
      :unread_probe(column) =>
        "the column \"{column}\" may hold temperatures, but only \"celsius\" is read"
      :repeated_probe(line, first, second) =>
        "two columns have the same name, on line {line}: \"{first}\" and \"{second}\""
      :too_few_readings(_) => "a log needs at least two readings"
      :cut_short => "the last line has no line break, so the file may have been cut short"
    }
  }
}

// Each byte is printable ASCII, a tab or part of a line break, or lies beyond ASCII.
spec fn is_plain_text(contents: [u8]) -> Bool {
  every byte in contents { byte is ' '..='~' | '\t' | '\r' | '\n' or byte >= 128 }
}

pub fn parse(contents: [u8]) -> List<Reading> {
  claim if succeeds { is_log(result) and contents.ends_with("\n") }
  claim if succeeds { is_plain_text(contents) }

  text = text_of(contents)
  check_header(text)
  tidied = with_blank_names_emptied(text)
  var readings = List<Reading>(), reader = csv.named_reader(tidied else text, ',')
  columns = reader.names.size
  reader.rename_columns(name => unicode.name_key(name))
  spare = spare_columns(reader.names)
  while reader.next() {
    if reader.row.any(cell => may_hide_a_reading(cell, columns)) {
      fail LogError.reading_in_quotes(reader.line)
    }

    if spare.any(column => not reader.row[column].is_blank()) {
      fail LogError.spilled_cell(reader.line)
    }

    row = reader.decode<Row>(csv.RecordOptions { trim_cells: true })
    if readings.last() is some(previous) and row.time.second <= previous.stamp {
      fail LogError.out_of_order(reader.line)
    }

    readings.push(Reading { stamp: row.time.second, temperature: row.celsius })
  }

  if readings.size < 2 { fail LogError.too_few_readings(readings.size) }

  // A last reading of 35.0 that's cut to 3 would look safe.
  if not text.ends_with("\n") { fail LogError.cut_short }
  readings
}

const controls =
  ascii_set_where(byte => (byte < 32 or byte == 127) and not "\t\r\n".bytes.has(byte))

// A block of zero bytes that begins and ends in an ignored column would hide the rows between. It's
// looked for first, since it may also have cut a character in two.
fn text_of(contents: [u8]) -> Str {
  if contents.find_in(controls) is some(at) {
    fail LogError.control_character(contents[..at].count(byte => byte == '\n') + 1)
  }

  contents.utf8() else fail LogError.not_utf8
}

// This reads the header as a plain row, since a named reader doesn't say which name is repeated.
fn check_header(text: Str) {
  var header = csv.reader(text, ',')
  if not header.next() { return }
  names = header.row
  if names.any(name => may_hide_a_reading(name, names.size)) {
    fail LogError.reading_in_quotes(header.line)
  }

  probes = names.filter(name => unicode.fold_simple(name).contains("celsius"))
  if probes.first_where(name => unicode.name_key(name) != "celsius") is some(name) {
    fail LogError.unread_probe(name)
  }

  if probes.size > 1 {
    fail LogError.repeated_probe(header.line, probes[0], probes[1])
  }
}

// A named reader would take two names of just spaces for a repeat. Returns none if there aren't
// two. A name with a line break is left alone, so that the lines keep their numbers.
fn with_blank_names_emptied(text: Str) -> Text? {
  var header = csv.reader(text, ','), changes = List<csv.Change>()
  if not header.next() { return none }
  for column, name in header.row {
    if name.is_blank() and not name.is_empty() and not name.has('\n') {
      changes.push(:set(header.row_number, column, ""))
    }
  }

  if changes.size < 2 { return none }
  csv.with_changes(text, csv.Writer.for_programs(','), changes)
}

// Two stray quotes, such as ditto marks in a column of notes, turn the rows between them into one
// cell. That's valid CSV, but the cell then has a line break and a whole row's commas. If the lost
// row was short of cells, its time may still give it away.
fn may_hide_a_reading(cell: Str, columns: Int) -> Bool {
  if not cell.has('\n') { return false }
  cell.count(",") >= columns - 1
    or cell.lines().any(line => line.split(',').any(part => Instant.read(part.trim()) is not none))
}

// Returns the unnamed columns to the right of the temperature. They leave room in a row for a
// number that's split at a decimal comma, so 8,9 would be read as 8, or a humidity's 45,5 as 5 °C.
fn spare_columns(names: [Text]) -> List<Int> {
  celsius = names.find("celsius") else return []
  columns = List.filled_by(names.size, column => column)
  columns[celsius + 1..].filter(column => names[column].is_blank())
}
