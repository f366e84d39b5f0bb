// The rules for a log's columns.
part of log_file

// `spare` has the unnamed columns to the right of the temperature. They leave room in a row for a
// number that's split at a decimal comma, so 8,9 would be read as 8, or a humidity's 45,5 as 5 °C.
data Columns { names: List<Text> = [], row_number: Size = 1, spare: List<Int> = [] }

// This reads the header as a plain row, since a named reader doesn't say which name is repeated.
fn Columns.read(text: Str) -> Columns {
  var header = csv.reader(text, ',')
  if not header.next() { return Columns {} }
  names = header.row
  check_quotes(names, header.line)
  check_probes(names, header.line)
  Columns { names, row_number: header.row_number, spare: spare_columns(names) }
}

fn is_celsius(name: Str) -> Bool { unicode.name_key(name) == "celsius" }

fn check_probes(names: [Text], line: Int) {
  probes = names.filter(name => unicode.fold_simple(name).contains("celsius"))
  if probes.first_where(name => not is_celsius(name)) is some(name) {
    fail LogError.unread_probe(name)
  }

  if probes.size > 1 { fail LogError.repeated_probe(line, probes[0], probes[1]) }
}

fn spare_columns(names: [Text]) -> List<Int> {
  celsius = names.find_where(name => is_celsius(name)) else return []
  columns = List.filled_by(names.size, column => column)
  columns[celsius + 1..].filter(column => names[column].is_blank())
}

// A named reader would take two names of just spaces for a repeat. Returns none if there aren't
// two. A name with a line break is left alone, so that the lines keep their numbers.
fn Columns.with_blank_names_emptied(self, text: Str) -> Text? {
  var changes = List<csv.Change>()
  for column, name in @names {
    if name.is_blank() and not name.is_empty() and not name.has('\n') {
      changes.push(:set(@row_number, column, ""))
    }
  }

  if changes.size < 2 { return none }
  csv.with_changes(text, csv.Writer.for_programs(','), changes)
}

// Only a named reader can decode a row by its columns' names. It refuses a name that's repeated,
// even in another case, and a row that doesn't have a cell for each name.
fn row_reader(text: Str) -> csv.Reader {
  var reader = csv.named_reader(text, ',')
  reader.rename_columns(name => unicode.name_key(name))
  reader
}

fn Columns.check_row(self, cells: [Text], line: Int) {
  check_quotes(cells, line)
  if @spare.any(column => not cells[column].is_blank()) { fail LogError.spilled_cell(line) }
}

fn check_quotes(cells: [Text], line: Int) {
  if cells.any(cell => may_hide_a_reading(cell, cells.size)) {
    fail LogError.reading_in_quotes(line)
  }
}

// Two stray quotes, such as ditto marks in a column of notes, turn the rows between them into one
// cell. That's valid CSV, but the cell then has a line break and a whole row's commas. If the lost
// row was short of cells, its time may still give it away.
fn may_hide_a_reading(cell: Str, columns: Int) -> Bool {
  if not cell.has('\n') { return false }
  cell.count(",") >= columns - 1
    or cell.lines().any(line => line.split(',').any(part => Instant.read(part.trim()) is not none))
}
