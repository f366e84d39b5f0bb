// Turns the logs into loggers, and refuses a log that can't be the one that's listed.
import ./description { LoggerEntry }
import ./log_file { LogError }
import ./logger { Logger }
import ./pairing { Log, Pair, is_leg_of, match_up }
import ./profile { Range }
import ./spans { Span }

pub type WrongLog =
  | too_short(file: Text, listed: Int, found: Int)
  | miscounted(file: Text, listed: Int, found: Int)
  | outside_the_trip(file: Text)
  | never_aboard(file: Text)
  | outside_its_leg(file: Text)
  | identical_logs(first: Text, second: Text)

pub WrongLog is Shown {
  fn text(self) -> Text {
    match self {
      :too_short(file, listed, found) =>
        "{LogError.too_few_readings(found)}: {WrongLog.miscounted(file, listed, found)}"
      :miscounted(file, listed, found) => "{file} is listed with {listed} readings, but has {found}"
      :outside_the_trip(file) => "{file} lies outside the trip, whatever its clock error"
      :never_aboard(file) => "{file} has a leg that lies outside the trip"
      :outside_its_leg(file) => "{file} lies outside its leg, whatever its clock error"
      :identical_logs(first, second) =>
        "{first} and {second} are identical, so one may be a copy of the other"
    }
  }
}

// The logger has this log's readings, and the bounds and the leg that are listed under its name.
pub spec fn is_made_from(logger: Logger, log: Log, entries: [LoggerEntry], allowed: Range) -> Bool {
  logger.name == log.file and logger.has_log(log.readings, allowed) and every entry in entries {
    if entry.file == log.file {
      logger.clock_error == entry.clock_error.seconds
        and logger.max_interval == entry.max_interval.seconds
        and is_leg_of(logger.leg, entry, entries)
    }
  }
}

// Each log is a logger, and there are no others.
pub spec fn are_made_from(
  loggers: [Logger],
  logs: [Log],
  entries: [LoggerEntry],
  allowed: Range,
) -> Bool {
  loggers.size == logs.size
    and every log in logs {
      any logger in loggers { is_made_from(logger, log, entries, allowed) }
    }
    and every logger in loggers {
      any log in logs { is_made_from(logger, log, entries, allowed) }
    }
}

// Some clock error has the log take a reading after departure, and some has it take one before
// arrival.
pub spec fn may_be_from(trip: Span, log: Log, entry: LoggerEntry) -> Bool {
  error = entry.clock_error.seconds
  is_late_enough = any reading in log.readings { reading.stamp + error > trip.start }
  is_early_enough = any reading in log.readings { reading.stamp - error < trip.end }
  is_late_enough and is_early_enough
}

pub spec fn is_whole(log: Log, entry: LoggerEntry) -> Bool {
  entry.readings is none or entry.readings == log.readings.size
}

// No log is known to be the wrong one, or to have lost or gained a reading.
pub spec fn are_as_listed(logs: [Log], entries: [LoggerEntry], trip: Span) -> Bool {
  every log in logs {
    every entry in entries {
      if entry.file == log.file { is_whole(log, entry) and may_be_from(trip, log, entry) }
    }
  }
}

pub spec fn are_all_different(logs: [Log]) -> Bool {
  every i, log in logs {
    every j in 0..i { logs[j].contents != log.contents }
  }
}

// The logger may be aboard during the trip. Some clock error has its log end after its earliest
// joining, and some has it begin before its latest leaving.
pub spec fn may_have_traveled(logger: Logger, trip: Span) -> Bool {
  error = logger.clock_error
  not (logger.leg.joined is some(joining) and logger.last.stamp + error <= joining.earliest)
    and not (logger.leg.left is some(leaving) and logger.first.stamp - error >= leaving.latest)
    and any second in trip.start..trip.end { logger.leg.may_be_aboard(second) }
}

// A log that's too short to use is refused before the shipment file is checked, and never gets as
// far as `loggers_of`. So it's compared with its listed number of readings here.
pub fn parse_log(file: Str, take contents: List<u8>, shipment_text: Str) -> Log {
  readings = log_file.parse(contents) catch LogError(:too_few_readings(found)) {
    entries = description.unchecked_entries(shipment_text)
    listed = pairing.entry_for(file, entries)?.readings else fail LogError.too_few_readings(found)
    fail WrongLog.too_short(file, listed, found)
  }

  Log { file, contents, readings }
}

// Returns them in the order of their first readings.
pub fn loggers_of(entries: [LoggerEntry], logs: [Log], allowed: Range, trip: Span) -> List<Logger> {
  claim if succeeds {
    match_up(entries, logs) and are_made_from(result, logs, entries, allowed)
  }

  claim if succeeds {
    are_as_listed(logs, entries, trip) and are_all_different(logs)
  }

  claim if succeeds {
    every logger in result { may_have_traveled(logger, trip) }
  }

  var loggers = pairing.pair_up(entries, logs).map(pair => logger_of(pair, allowed, trip))
  prove every i, log in logs { is_made_from(loggers[i], log, entries, allowed) }
  loggers.sort_by(logger => (logger.first.stamp, logger.name[..]))
  for logger in loggers { check_leg(logger, trip) }
  check_for_copies(logs)
  loggers
}

fn logger_of(pair: Pair, allowed: Range, trip: Span) -> Logger {
  claim if succeeds {
    is_whole(pair.log, pair.entry) and may_be_from(trip, pair.log, pair.entry)
  }

  Pair { log, entry, leg } = pair

  // This comes first, since a log may lie outside the trip only because it was cut.
  if entry.readings is some(listed) and listed != log.readings.size {
    fail WrongLog.miscounted(log.file, listed, log.readings.size)
  }

  (clock_error, max_interval) = (entry.clock_error.seconds, entry.max_interval.seconds)
  logger = Logger(log.file, clock_error, max_interval, log.readings, allowed, leg)
  if not logger.can_reach(trip) { fail WrongLog.outside_the_trip(log.file) }
  logger
}

fn check_leg(logger: Logger, trip: Span) {
  proved require logger.can_reach(trip)
  claim succeeds == may_have_traveled(logger, trip)

  aboard = logger.leg.maybe_aboard(trip)
  if aboard.seconds() == 0 { fail WrongLog.never_aboard(logger.name) }
  prove aboard.has(aboard.start) and logger.leg.may_be_aboard(aboard.start)
  if not logger.can_reach(aboard) { fail WrongLog.outside_its_leg(logger.name) }
}

fn check_for_copies(logs: [Log]) {
  claim succeeds == are_all_different(logs)

  var file_with = Map<[u8], Str>()
  for at, log in logs {
    invariant every contents, _ in file_with {
      any earlier in logs[..at] { earlier.contents == contents }
    }

    if file_with.get(log.contents) is some(original) {
      fail WrongLog.identical_logs(original, log.file)
    }

    file_with[log.contents] = log.file
  }
}
