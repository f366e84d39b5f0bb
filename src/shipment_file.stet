// Reads the reviewer's description of a shipment, and pairs its loggers with their files.
import json { Json }
import ./logger { Logger, Reading }
import ./profile { Celsius, Profile, Range, Step }
import ./shipment { Shipment }
import ./spans { Span }
import ./times { Instant, Length }

data Description is Json {
  shipment: Text,
  departed: Instant,
  arrived: Instant,
  allowed: Allowed,
  colder: List<ColderBand> = [],
  warmer: List<WarmerBand> = [],
  loggers: List<LoggerEntry>,
}

data Allowed is Json { low: Celsius, high: Celsius }
data ColderBand is Json { down_to: Celsius?, budget: Length }
data WarmerBand is Json { up_to: Celsius?, budget: Length }

type ReadingCount = Int where it >= 2

// The bounds have no defaults, since any default would trust a logger on the reviewer's behalf.
data LoggerEntry { file: Text, clock_error: Length, max_interval: Length, readings: ReadingCount? }

LoggerEntry is Json { null_is_none = false }

// `file` is a name without its folder.
pub data Log { file: Text, readings: List<Reading> }

pub type DescriptionError =
  | no_trip
  | listed_twice(file: Text)
  | given_twice(file: Text)
  | not_given(file: Text)
  | not_listed(file: Text)
  | miscounted(file: Text, listed: Int, found: Int)
  | outside_the_trip(file: Text)

pub DescriptionError is Shown {
  fn text(self) -> Text {
    match self {
      :no_trip => `"arrived" must be later than "departed"`
      :listed_twice(file) => "{file} is listed twice in \"loggers\""
      :given_twice(file) => "two of the logs are named {file}"
      :not_given(file) => "{file} is listed in \"loggers\", but that log wasn't given"
      :not_listed(file) => "the log {file} was given, but isn't listed in \"loggers\""
      :miscounted(file, listed, found) => "{file} is listed with {listed} readings, but has {found}"
      :outside_the_trip(file) => "{file} lies outside the trip, whatever its clock error"
    }
  }
}

// The logger has this log's readings, and the bounds that are listed under the log's name.
spec fn is_made_from(logger: Logger, log: Log, entries: [LoggerEntry], allowed: Range) -> Bool {
  logger.name == log.file and logger.has_log(log.readings, allowed) and every entry in entries {
    if entry.file == log.file {
      logger.clock_error == entry.clock_error.seconds
        and logger.max_interval == entry.max_interval.seconds
    }
  }
}

// Each log is a logger, and there are no others.
spec fn are_made_from(
  loggers: [Logger],
  logs: [Log],
  entries: [LoggerEntry],
  allowed: Range,
) -> Bool {
  loggers.size == logs.size
    and every log in logs {
      any logger in loggers { is_made_from(logger, log, entries, allowed) }
    }
    and every logger in loggers {
      any log in logs { is_made_from(logger, log, entries, allowed) }
    }
}

// The logs that are given are just those that are listed, once each.
spec fn match_up(entries: [LoggerEntry], logs: [Log]) -> Bool {
  every entry in entries {
    entries.count(other => other.file == entry.file) == 1
      and logs.count(log => log.file == entry.file) == 1
  }
    and every log in logs {
      any entry in entries { entry.file == log.file }
    }
}

// Some clock error has the log take a reading after departure, and some has it take one before
// arrival.
spec fn may_be_from(trip: Span, log: Log, entry: LoggerEntry) -> Bool {
  error = entry.clock_error.seconds
  is_late_enough = any reading in log.readings { reading.stamp + error > trip.start }
  is_early_enough = any reading in log.readings { reading.stamp - error < trip.end }
  is_late_enough and is_early_enough
}

spec fn is_whole(log: Log, entry: LoggerEntry) -> Bool {
  entry.readings is none or entry.readings == log.readings.size
}

// No log is known to be the wrong one, or to have lost or gained a reading.
spec fn are_as_listed(logs: [Log], entries: [LoggerEntry], trip: Span) -> Bool {
  every log in logs {
    every entry in entries {
      if entry.file == log.file { is_whole(log, entry) and may_be_from(trip, log, entry) }
    }
  }
}

spec fn describes(description: Description, logs: [Log], shipment: Shipment) -> Bool {
  colder = description.colder.map(band => Step { edge: band.down_to, budget: band.budget.seconds })
  warmer = description.warmer.map(band => Step { edge: band.up_to, budget: band.budget.seconds })
  shipment.name == description.shipment
    and shipment.trip.start == description.departed.second
    and shipment.trip.end == description.arrived.second
    and shipment.trip.start < shipment.trip.end
    and shipment.profile.is_given_by(
      description.allowed.low, description.allowed.high, colder, warmer,
    )
    and match_up(description.loggers, logs)
    and are_as_listed(logs, description.loggers, shipment.trip)
    and are_made_from(shipment.loggers, logs, description.loggers, shipment.profile.allowed)
}

pub fn parse(text: Str, logs: [Log]) -> Shipment {
  claim if succeeds {
    any json.decode_strict<Description>(read) returned description {
      read == text.bytes and describes(description, logs, result)
    }
  }

  description = json.decode_strict<Description>(text)
  trip = Span { start: description.departed.second, end: description.arrived.second }
  if trip.end <= trip.start { fail DescriptionError.no_trip }

  profile = Profile(
    description.allowed.low,
    description.allowed.high,
    description.colder.map(band => Step { edge: band.down_to, budget: band.budget.seconds }),
    description.warmer.map(band => Step { edge: band.up_to, budget: band.budget.seconds }),
  )
  loggers = pair_up(description.loggers, logs, profile.allowed)
  check_logs(logs, description.loggers, trip)
  Shipment { name: description.shipment, trip, profile, loggers }
}

// Says how far a log that's too short to use falls short of its listed number, if it has one.
pub fn shortfall(text: Str, file: Str, found: Int) -> DescriptionError? {
  description = try json.try_decode<Description>(text)
  entry = try description.loggers.first_where(entry => entry.file == file)
  DescriptionError.miscounted(file, try entry.readings, found)
}

fn check_logs(logs: [Log], entries: [LoggerEntry], trip: Span) {
  claim if succeeds { are_as_listed(logs, entries, trip) }

  for log in logs {
    for entry in entries {
      if entry.file == log.file { check_log(log, entry, trip) }
    }
  }
}

fn check_log(log: Log, entry: LoggerEntry, trip: Span) {
  require log.readings.size >= 2
  claim if succeeds { is_whole(log, entry) and may_be_from(trip, log, entry) }

  // This comes first, since a log may lie outside the trip only because it was cut.
  if entry.readings is some(listed) and listed != log.readings.size {
    fail DescriptionError.miscounted(log.file, listed, log.readings.size)
  }

  (first, last) = (log.readings[0], log.readings[log.readings.size - 1])
  error = entry.clock_error.seconds
  if last.stamp + error <= trip.start or first.stamp - error >= trip.end {
    fail DescriptionError.outside_the_trip(log.file)
  }
}

fn pair_up(entries: [LoggerEntry], logs: [Log], allowed: Range) -> List<Logger> {
  claim succeeds == match_up(entries, logs)
  claim if succeeds { are_made_from(result, logs, entries, allowed) }

  for entry in entries {
    file = entry.file
    if entries.count(other => other.file == file) > 1 { fail DescriptionError.listed_twice(file) }
    given = logs.count(log => log.file == file)
    if given == 0 { fail DescriptionError.not_given(file) }
    if given > 1 { fail DescriptionError.given_twice(file) }
  }

  loggers = logs.map(log => {
    entry = entries.first_where(entry => entry.file == log.file)
      else fail DescriptionError.not_listed(log.file)
    Logger(log.file, entry.clock_error.seconds, entry.max_interval.seconds, log.readings, allowed)
  })

  prove every i, a in entries {
    every j, b in entries {
      if a.file == b.file { i == j }
    }
  }

  prove every i, log in logs { is_made_from(loggers[i], log, entries, allowed) }
  loggers.sorted_by(logger => (logger.first.stamp, logger.name[..]))
}
