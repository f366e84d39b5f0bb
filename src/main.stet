// excursions SHIPMENT LOG...
import cli
import io
import system
import tasks
import ./log_checks
import ./log_file
import ./pairing { Log }
import ./report
import ./shipment { Shipment }
import ./shipment_file

// Joins a shipment's temperature logs, and charges its time out of range to its stability budgets.
// Exits with 0 to release the shipment, 1 to hold it, and 2 if there's no verdict.
data Options {
  shipment: cli.File,    // a JSON file with the trip, the budgets and each logger's clock error
  logs: List<cli.File>,  // a CSV file from each logger, with the columns time and celsius
}

Options is cli.Cli { shipment as "SHIPMENT", logs as "LOG" }

type NoVerdict { reason: Text }

fn read_text(file: cli.File) -> Text {
  io.read_text(file.path()) catch e { fail NoVerdict { reason: e.unquoted() } }
}

fn read_log(file: cli.File, shipment_text: Str) -> Log {
  claim if succeeds {
    any io.read(_, _) returned contents { contents == result.contents }
  }

  contents = io.read(file.path()) catch e { fail NoVerdict { reason: e.unquoted() } }
  setting = file.setting()
  (path, after_folder) = setting.path_text().cut_last('/')
  log_checks.parse_log(after_folder else path, contents, shipment_text) catch e {
    fail NoVerdict { reason: "{file.text()}: {e}" }
  }
}

fn read_shipment(options: Options) -> Shipment {
  claim if succeeds { shipment_file.parse returned result }

  text = read_text(options.shipment)
  logs = options.logs.map(file => read_log(file, text))
  shipment_file.parse(text, logs) catch e {
    fail NoVerdict { reason: "{options.shipment.text()}: {e}" }
  }
}

fn review(shipment: Shipment) -> u8 {
  claim if succeeds { (result == 0) == shipment.assess().is_released() }
  claim if succeeds {
    result <= 1
      and io.printed() is some(printed)
      and report.opens_with_verdict(printed, result == 0)
  }

  assessment = shipment.assess()
  io.write_stdout(report.write(shipment, assessment)) catch e {
    fail NoVerdict { reason: "the report is incomplete: {e}" }
  }

  if assessment.is_released() { 0 } else { 1 }
}

fn main() -> u8 {
  // The exit code is the verdict's, or 2 if there was none, and nothing else can set it.
  claim result == 2 or review returned result
  claim tasks.Exit.quit never called
  claim before review(reviewed) { read_shipment returned reviewed }

  // A file that can't be read or is refused is never passed over.
  claim before review(_) {
    not io.read_text failed and not io.read failed and not log_file.parse failed
  }

  options = cli.read<Options>("excursions", prints_help: false) catch e {
    _ = cli.report(e)  // This returns 0 for --help, which would pass for a release.
    return 2
  }

  review(read_shipment(options)) catch e {
    io.report(2, "excursions: {system.unquoted_line(e.reason)}")
  }
}
