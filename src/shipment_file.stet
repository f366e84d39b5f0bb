// Reads the reviewer's description of a shipment, and builds the shipment from it and the logs.
import json
import ./description { Description, Temperatures }
import ./log_checks { are_all_different, are_as_listed, are_made_from, may_have_traveled }
import ./pairing { Log, match_up }
import ./profile { Profile, Range, Step }
import ./shipment { Shipment }
import ./spans { Span }

pub table DescriptionError | message: Str {
  no_trip                  | `"arrived" must be later than "departed"`
  ambient_is_backward      | `"ambient" has its "low" above its "high"`
  ambient_is_all_allowed   | `"ambient" must reach outside the allowed range, or a gap would be free`
}

pub DescriptionError is Shown {
  fn text(self) -> Text { @message }
}

spec fn describes(description: Description, logs: [Log], shipment: Shipment) -> Bool {
  colder = description.colder.map(band => Step { edge: band.down_to, budget: band.budget.seconds })
  warmer = description.warmer.map(band => Step { edge: band.up_to, budget: band.budget.seconds })
  shipment.name == description.shipment
    and shipment.trip.start == description.departed.second
    and shipment.trip.end == description.arrived.second
    and shipment.trip.start < shipment.trip.end
    and shipment.profile.is_given_by(
      description.allowed.low, description.allowed.high, colder, warmer,
    )
    and shipment.ambient?.low == description.ambient?.low
    and shipment.ambient?.high == description.ambient?.high
    and match_up(description.loggers, logs)
    and are_as_listed(logs, description.loggers, shipment.trip)
    and are_all_different(logs)
    and are_made_from(shipment.loggers, logs, description.loggers, shipment.profile.allowed)
    and every logger in shipment.loggers { may_have_traveled(logger, shipment.trip) }
}

pub fn parse(text: Str, logs: [Log]) -> Shipment {
  claim if succeeds {
    any json.decode_strict<Description>(read) returned description {
      read == text.bytes and describes(description, logs, result)
    }
  }

  description = json.decode_strict<Description>(text)
  trip = Span { start: description.departed.second, end: description.arrived.second }
  if trip.end <= trip.start { fail DescriptionError.no_trip }

  profile = Profile(
    description.allowed.low,
    description.allowed.high,
    description.colder.map(band => Step { edge: band.down_to, budget: band.budget.seconds }),
    description.warmer.map(band => Step { edge: band.up_to, budget: band.budget.seconds }),
  )
  ambient = ambient_of(description, profile.allowed)
  loggers = log_checks.loggers_of(description.loggers, logs, profile.allowed, trip)
  Shipment { name: description.shipment, trip, profile, ambient, loggers }
}

fn ambient_of(description: Description, allowed: Range) -> Range? {
  claim fails
    == (description.ambient is some(given)
      and (given.low > given.high or (allowed.has(given.low) and allowed.has(given.high))))

  Temperatures { low, high } = try description.ambient
  if low > high { fail DescriptionError.ambient_is_backward }
  ambient = Range { low, high }
  if ambient.is_inside(allowed) { fail DescriptionError.ambient_is_all_allowed }
  ambient
}
