// Reads a logger's CSV file. A doubtful row is refused and never skipped, as it may be the one
// that shows an excursion.
import csv
import ./logger { Reading, is_log }
import ./profile { Celsius }
import ./times { Instant }

data Row { time: Instant, celsius: Celsius }

Row is csv.Csv

pub type LogError = out_of_order(line: Int) | too_few_readings | cut_short

pub LogError is Shown {
  fn text(self) -> Text {
    match self {
      :out_of_order(line) => "line {line}: the time isn't later than the one before it"
      :too_few_readings => "a log needs at least two readings"
      :cut_short => "the last line has no line break, so the file may have been cut short"
    }
  }
}

pub fn parse(text: Str) -> List<Reading> {
  claim if succeeds { is_log(result) and text.ends_with("\n") }

  var readings = List<Reading>(), reader = csv.named_reader(text, ',')
  while reader.next() {
    row = reader.decode<Row>(csv.RecordOptions { trim_cells: true })
    if readings.last() is some(previous) and row.time.second <= previous.stamp {
      fail LogError.out_of_order(reader.line)
    }

    readings.push(Reading { stamp: row.time.second, temperature: row.celsius })
  }

  if readings.size < 2 { fail LogError.too_few_readings }

  // A last reading of 35.0 that's cut to 3 would look safe.
  if not text.ends_with("\n") { fail LogError.cut_short }
  readings
}
