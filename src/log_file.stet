// Reads a logger's CSV file. A doubtful row is refused and never skipped, as it may be the one
// that shows an excursion.
part log_columns

import csv
import unicode
import ./logger { Reading, is_log }
import ./profile { Celsius }
import ./times { Instant }

data Row { time: Instant, celsius: Celsius }

Row is csv.Csv

pub type LogError =
  | control_character(line: Int)
  | not_utf8
  | out_of_order(line: Int)
  | reading_in_quotes(line: Int)
  | spilled_cell(line: Int)
  | unread_probe(column: Text)
  | repeated_probe(line: Int, first: Text, second: Text)
  | too_few_readings(found: Int)
  | cut_short

pub LogError is Shown {
  fn text(self) -> Text {
    match self {
      :control_character(line) =>
        "line {line}: there's a control character, so the file may be damaged"
      :not_utf8 => "it isn't UTF-8 text"
      :out_of_order(line) => "line {line}: the time isn't later than the one before it"
      :reading_in_quotes(line) =>
        "line {line}: a quote runs over a line break and may hide a reading"
      :spilled_cell(line) =>
        "line {line}: a column with no name isn't blank, so a decimal comma may have split a number"
      :unread_probe(column) =>
        "the column \"{column}\" may hold temperatures, but only \"celsius\" is read"
      :repeated_probe(line, first, second) =>
        "two columns have the same name, on line {line}: \"{first}\" and \"{second}\""
      :too_few_readings(_) => "a log needs at least two readings"
      :cut_short => "the last line has no line break, so the file may have been cut short"
    }
  }
}

// Each byte is printable ASCII, a tab or part of a line break, or lies beyond ASCII.
spec fn is_plain_text(contents: [u8]) -> Bool {
  every byte in contents { byte is ' '..='~' | '\t' | '\r' | '\n' or byte >= 128 }
}

pub fn parse(contents: [u8]) -> List<Reading> {
  claim if succeeds { is_log(result) and contents.ends_with("\n") }
  claim if succeeds { is_plain_text(contents) }

  text = text_of(contents)
  columns = Columns.read(text)
  tidied = columns.with_blank_names_emptied(text)
  var readings = List<Reading>(), reader = row_reader(tidied else text)
  while reader.next() {
    columns.check_row(reader.row, reader.line)
    row = reader.decode<Row>(csv.RecordOptions { trim_cells: true })
    if readings.last() is some(previous) and row.time.second <= previous.stamp {
      fail LogError.out_of_order(reader.line)
    }

    readings.push(Reading { stamp: row.time.second, temperature: row.celsius })
  }

  if readings.size < 2 { fail LogError.too_few_readings(readings.size) }

  // A last reading of 35.0 that's cut to 3 would look safe.
  if not text.ends_with("\n") { fail LogError.cut_short }
  readings
}

const controls =
  ascii_set_where(byte => (byte < 32 or byte == 127) and not "\t\r\n".bytes.has(byte))

// A block of zero bytes that begins and ends in an ignored column would hide the rows between. It's
// looked for first, since it may also have cut a character in two.
fn text_of(contents: [u8]) -> Str {
  if contents.find_in(controls) is some(at) {
    fail LogError.control_character(contents[..at].count(byte => byte == '\n') + 1)
  }

  contents.utf8() else fail LogError.not_utf8
}
