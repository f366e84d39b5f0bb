// Reads the reviewer's description of a shipment, and pairs its loggers with their files.
import json
import ./description { Description, LoggerEntry, Temperatures }
import ./logger { Logger }
import ./pairing { Log, Pair, is_leg_of, match_up }
import ./profile { Profile, Range, Step }
import ./shipment { Shipment }
import ./spans { Span }

pub type DescriptionError =
  | no_trip
  | ambient_is_backward
  | ambient_is_all_allowed
  | identical_logs(first: Text, second: Text)
  | miscounted(file: Text, listed: Int, found: Int)
  | outside_the_trip(file: Text)
  | never_aboard(file: Text)
  | outside_its_leg(file: Text)

pub DescriptionError is Shown {
  fn text(self) -> Text {
    match self {
      :no_trip => `"arrived" must be later than "departed"`
      :ambient_is_backward => `"ambient" has its "low" above its "high"`
      :ambient_is_all_allowed =>
        `"ambient" must reach outside the allowed range, or a gap would be free`
      :identical_logs(first, second) =>
        "{first} and {second} are identical, so one may be a copy of the other"
      :miscounted(file, listed, found) => "{file} is listed with {listed} readings, but has {found}"
      :outside_the_trip(file) => "{file} lies outside the trip, whatever its clock error"
      :never_aboard(file) => "{file} has a leg that lies outside the trip"
      :outside_its_leg(file) => "{file} lies outside its leg, whatever its clock error"
    }
  }
}

// The logger has this log's readings, and the bounds and the leg that are listed under its name.
spec fn is_made_from(logger: Logger, log: Log, entries: [LoggerEntry], allowed: Range) -> Bool {
  logger.name == log.file and logger.has_log(log.readings, allowed) and every entry in entries {
    if entry.file == log.file {
      logger.clock_error == entry.clock_error.seconds
        and logger.max_interval == entry.max_interval.seconds
        and is_leg_of(logger.leg, entry, entries)
    }
  }
}

// Each log is a logger, and there are no others.
spec fn are_made_from(
  loggers: [Logger],
  logs: [Log],
  entries: [LoggerEntry],
  allowed: Range,
) -> Bool {
  loggers.size == logs.size
    and every log in logs {
      any logger in loggers { is_made_from(logger, log, entries, allowed) }
    }
    and every logger in loggers {
      any log in logs { is_made_from(logger, log, entries, allowed) }
    }
}

// Some clock error has the log take a reading after departure, and some has it take one before
// arrival.
spec fn may_be_from(trip: Span, log: Log, entry: LoggerEntry) -> Bool {
  error = entry.clock_error.seconds
  is_late_enough = any reading in log.readings { reading.stamp + error > trip.start }
  is_early_enough = any reading in log.readings { reading.stamp - error < trip.end }
  is_late_enough and is_early_enough
}

spec fn is_whole(log: Log, entry: LoggerEntry) -> Bool {
  entry.readings is none or entry.readings == log.readings.size
}

// No log is known to be the wrong one, or to have lost or gained a reading.
spec fn are_as_listed(logs: [Log], entries: [LoggerEntry], trip: Span) -> Bool {
  every log in logs {
    every entry in entries {
      if entry.file == log.file { is_whole(log, entry) and may_be_from(trip, log, entry) }
    }
  }
}

spec fn are_all_different(logs: [Log]) -> Bool {
  every i, log in logs {
    every j in 0..i { logs[j].contents != log.contents }
  }
}

// The logger may be aboard during the trip. Some clock error has its log end after its earliest
// joining, and some has it begin before its latest leaving.
spec fn may_have_traveled(logger: Logger, trip: Span) -> Bool {
  error = logger.clock_error
  not (logger.leg.joined is some(joining) and logger.last.stamp + error <= joining.earliest)
    and not (logger.leg.left is some(leaving) and logger.first.stamp - error >= leaving.latest)
    and any second in trip.start..trip.end { logger.leg.may_be_aboard(second) }
}

spec fn describes(description: Description, logs: [Log], shipment: Shipment) -> Bool {
  colder = description.colder.map(band => Step { edge: band.down_to, budget: band.budget.seconds })
  warmer = description.warmer.map(band => Step { edge: band.up_to, budget: band.budget.seconds })
  shipment.name == description.shipment
    and shipment.trip.start == description.departed.second
    and shipment.trip.end == description.arrived.second
    and shipment.trip.start < shipment.trip.end
    and shipment.profile.is_given_by(
      description.allowed.low, description.allowed.high, colder, warmer,
    )
    and shipment.ambient?.low == description.ambient?.low
    and shipment.ambient?.high == description.ambient?.high
    and match_up(description.loggers, logs)
    and are_as_listed(logs, description.loggers, shipment.trip)
    and are_all_different(logs)
    and are_made_from(shipment.loggers, logs, description.loggers, shipment.profile.allowed)
    and every logger in shipment.loggers { may_have_traveled(logger, shipment.trip) }
}

pub fn parse(text: Str, logs: [Log]) -> Shipment {
  claim if succeeds {
    any json.decode_strict<Description>(read) returned description {
      read == text.bytes and describes(description, logs, result)
    }
  }

  description = json.decode_strict<Description>(text)
  trip = Span { start: description.departed.second, end: description.arrived.second }
  if trip.end <= trip.start { fail DescriptionError.no_trip }

  profile = Profile(
    description.allowed.low,
    description.allowed.high,
    description.colder.map(band => Step { edge: band.down_to, budget: band.budget.seconds }),
    description.warmer.map(band => Step { edge: band.up_to, budget: band.budget.seconds }),
  )
  ambient = ambient_of(description, profile.allowed)
  pairs = pairing.pair_up(description.loggers, logs)
  for pair in pairs { check_log(pair.log, pair.entry, trip) }
  loggers = loggers_of(pairs, profile.allowed)
  for logger in loggers { check_leg(logger, trip) }
  check_for_copies(logs)
  Shipment { name: description.shipment, trip, profile, ambient, loggers }
}

fn ambient_of(description: Description, allowed: Range) -> Range? {
  claim fails
    == (description.ambient is some(given)
      and (given.low > given.high or (allowed.has(given.low) and allowed.has(given.high))))

  Temperatures { low, high } = try description.ambient
  if low > high { fail DescriptionError.ambient_is_backward }
  ambient = Range { low, high }
  if ambient.is_inside(allowed) { fail DescriptionError.ambient_is_all_allowed }
  ambient
}

// Says how far a log that's too short to use falls short of its listed number, if it has one.
pub fn shortfall(text: Str, file: Str, found: Int) -> DescriptionError? {
  description = try json.try_decode<Description>(text)
  entry = try description.loggers.first_where(entry => entry.file == file)
  DescriptionError.miscounted(file, try entry.readings, found)
}

fn check_log(log: Log, entry: LoggerEntry, trip: Span) {
  require log.readings.size >= 2
  claim if succeeds { is_whole(log, entry) and may_be_from(trip, log, entry) }

  // This comes first, since a log may lie outside the trip only because it was cut.
  if entry.readings is some(listed) and listed != log.readings.size {
    fail DescriptionError.miscounted(log.file, listed, log.readings.size)
  }

  (first, last) = (log.readings[0], log.readings[log.readings.size - 1])
  error = entry.clock_error.seconds
  if last.stamp + error <= trip.start or first.stamp - error >= trip.end {
    fail DescriptionError.outside_the_trip(log.file)
  }
}

fn check_leg(logger: Logger, trip: Span) {
  claim succeeds == may_have_traveled(logger, trip)

  aboard = logger.leg.maybe_aboard(trip)
  if aboard.seconds() == 0 { fail DescriptionError.never_aboard(logger.name) }
  prove aboard.has(aboard.start) and logger.leg.may_be_aboard(aboard.start)

  error = logger.clock_error
  if (logger.leg.joined is some(joining) and logger.last.stamp + error <= joining.earliest)
      or (logger.leg.left is some(leaving) and logger.first.stamp - error >= leaving.latest) {
    fail DescriptionError.outside_its_leg(logger.name)
  }
}

fn check_for_copies(logs: [Log]) {
  claim succeeds == are_all_different(logs)

  var file_with = Map<[u8], Str>()
  for at, log in logs {
    invariant every contents, _ in file_with {
      any earlier in logs[..at] { earlier.contents == contents }
    }

    if file_with.get(log.contents) is some(original) {
      fail DescriptionError.identical_logs(original, log.file)
    }

    file_with[log.contents] = log.file
  }
}

fn loggers_of(pairs: [Pair], allowed: Range) -> List<Logger> {
  loggers = pairs.map(
    pair => Logger(
      pair.log.file, pair.entry.clock_error.seconds, pair.entry.max_interval.seconds,
      pair.log.readings, allowed, pair.leg,
    )
  )
  loggers.sorted_by(logger => (logger.first.stamp, logger.name[..]))
}
