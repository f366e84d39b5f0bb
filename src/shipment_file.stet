// Reads the reviewer's description of a shipment, and pairs its loggers with their files.
import json { Json }
import ./logger { Logger, Reading, intervals_between }
import ./profile { Celsius, Profile, Step }
import ./shipment { Shipment }
import ./spans { Span }
import ./times { Instant, Length }

data Description is Json {
  shipment: Text,
  departed: Instant,
  arrived: Instant,
  allowed: Allowed,
  colder: List<ColderBand> = [],
  warmer: List<WarmerBand> = [],
  loggers: List<LoggerEntry>,
}

data Allowed is Json { low: Celsius, high: Celsius }
data ColderBand is Json { down_to: Celsius?, budget: Length }
data WarmerBand is Json { up_to: Celsius?, budget: Length }

// These have no defaults, since any default would trust a logger on the reviewer's behalf.
data LoggerEntry is Json { file: Text, clock_error: Length, max_interval: Length }

// `file` is a name without its folder.
pub data Log { file: Text, readings: List<Reading> }

pub type DescriptionError =
  | no_trip
  | listed_twice(file: Text)
  | given_twice(file: Text)
  | not_given(file: Text)
  | not_listed(file: Text)

pub DescriptionError is Shown {
  fn text(self) -> Text {
    match self {
      :no_trip => `"arrived" must be later than "departed"`
      :listed_twice(file) => "{file} is listed twice in \"loggers\""
      :given_twice(file) => "two of the logs are named {file}"
      :not_given(file) => "{file} is listed in \"loggers\", but that log wasn't given"
      :not_listed(file) => "the log {file} was given, but isn't listed in \"loggers\""
    }
  }
}

pub fn parse(text: Str, logs: [Log]) -> Shipment {
  description = json.decode_strict<Description>(text)
  trip = Span { start: description.departed.second, end: description.arrived.second }
  if trip.end <= trip.start { fail DescriptionError.no_trip }

  profile = Profile(
    description.allowed.low,
    description.allowed.high,
    description.colder.map(band => Step { edge: band.down_to, budget: band.budget.seconds }),
    description.warmer.map(band => Step { edge: band.up_to, budget: band.budget.seconds }),
  )
  Shipment {
    name: description.shipment,
    trip,
    profile,
    loggers: pair_up(description.loggers, logs),
  }
}

fn pair_up(entries: [LoggerEntry], logs: [Log]) -> List<Logger> {
  for entry in entries {
    file = entry.file
    if entries.count(other => other.file == file) > 1 { fail DescriptionError.listed_twice(file) }
    given = logs.count(log => log.file == file)
    if given == 0 { fail DescriptionError.not_given(file) }
    if given > 1 { fail DescriptionError.given_twice(file) }
  }

  loggers = logs.map(log => {
    entry = entries.first_where(entry => entry.file == log.file)
      else fail DescriptionError.not_listed(log.file)
    Logger {
      name: log.file,
      clock_error: entry.clock_error.seconds,
      max_interval: entry.max_interval.seconds,
      intervals: intervals_between(log.readings),
    }
  })

  loggers.sorted_by(logger => (logger.intervals[0].stamps.start, logger.name[..]))
}
