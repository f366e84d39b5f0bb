// What an assessment promises about the shipment's real history, which nobody knows.
part of shipment

// The truth about one second: the temperature, and for each logger, what its clock showed and
// whether it was aboard.
pub spec data Truth { temperature: Celsius, stamps: List<Int>, aboard: List<Bool> }

// Says whether the legs and the swaps leave room for just these loggers to be aboard.
pub spec fn could_be_aboard(shipment: Shipment, second: Int, aboard: [Bool]) -> Bool {
  aboard.size == shipment.loggers.size and every i, logger in shipment.loggers {
    if aboard[i] {
      logger.leg.may_be_aboard(second)
    } else {
      not logger.leg.must_be_aboard(second) and every j, other in shipment.loggers {
        if logger.is_swapping_with(other, second) { aboard[j] }
      }
    }
  }
}

// Unwatched, a product leaves the allowed range only toward its surroundings, or toward a band that
// a log shows at some time in the trip, and goes no further.
pub spec fn could_drift_to(shipment: Shipment, temperature: Celsius) -> Bool {
  ambient = shipment.ambient else return true
  allowed = shipment.profile.allowed
  allowed.has(temperature)
    or ambient.low <= temperature < allowed.low
    or allowed.high < temperature <= ambient.high
    or any band in shipment.profile.bands {
      shipment.is_ever_shown(band.range)
        and (band.range.low <= temperature < allowed.low
          or allowed.high < temperature <= band.range.high)
    }
}

// Says whether the logs, the legs, the clock bounds and the surroundings leave room for this truth.
pub spec fn fits(shipment: Shipment, second: Int, truth: Truth) -> Bool {
  Truth { temperature, stamps, aboard } = truth
  loggers = shipment.loggers
  allowed = shipment.profile.allowed
  if stamps.size != loggers.size or not could_be_aboard(shipment, second, aboard) { return false }

  clocks_are_in_bounds = every i, logger in loggers {
    second - logger.clock_error <= stamps[i] <= second + logger.clock_error
  }

  is_covered = any i, logger in loggers { aboard[i] and logger.covers(stamps[i]) }
  is_shown = any i, logger in loggers {
    aboard[i] and logger.shows(stamps[i], Range { low: temperature, high: temperature })
  }

  is_seen_out = any i, logger in loggers { aboard[i] and logger.rules_out(stamps[i], allowed) }

  clocks_are_in_bounds
    and (is_shown or (not is_covered and could_drift_to(shipment, temperature)))
    and not (is_seen_out and allowed.has(temperature))
}

pub spec fn is_possible(shipment: Shipment, history: fn(Int) -> Truth) -> Bool {
  every second in shipment.trip.start..shipment.trip.end { fits(shipment, second, history(second)) }
}

pub spec fn time_in(range: Range, shipment: Shipment, history: fn(Int) -> Truth) -> Int {
  shipment.trip.each_second().count(second => range.has(history(second).temperature))
}

pub spec fn time_out_of_range(shipment: Shipment, history: fn(Int) -> Truth) -> Int {
  allowed = shipment.profile.allowed
  shipment.trip.each_second().count(second => not allowed.has(history(second).temperature))
}

pub proof fn real_time_is_within_the_bounds(shipment: Shipment, history: fn(Int) -> Truth) {
  require is_possible(shipment, history)
  claim every charge in shipment.assess().charges {
    charge.spent.least <= time_in(charge.band.range, shipment, history) <= charge.spent.most
  }

  prove every band in shipment.profile.bands {
    shipment.least_time_in(band)
      <= time_in(band.range, shipment, history)
      <= shipment.most_time_in(band)
  } by {
    band_is_bounded(shipment, band, history)
  }
}

pub proof fn real_total_is_within_the_bounds(shipment: Shipment, history: fn(Int) -> Truth) {
  require is_possible(shipment, history)
  claim shipment.assess().total.least <= time_out_of_range(shipment, history)
  claim shipment.assess().total.most >= time_out_of_range(shipment, history)

  trip_is_bounded(shipment, history)
}

pub proof fn nothing_over_budget_is_released(shipment: Shipment, history: fn(Int) -> Truth) {
  require is_possible(shipment, history)
  claim if shipment.assess().is_released() {
    every band in shipment.profile.bands { time_in(band.range, shipment, history) <= band.budget }
  }

  real_time_is_within_the_bounds(shipment, history)
}

// A reading in a band is charged to it if any clock error could put it in the trip while its logger
// may be aboard, whatever the other readings and the other loggers say.
pub proof fn no_reading_is_excused(
  shipment: Shipment,
  logger: Logger,
  readings: [Reading],
  at: Int,
) {
  require shipment.loggers.has(logger), is_log(readings)
  require logger.has_log(readings, shipment.profile.allowed)
  require 0 <= at < readings.size

  spec aboard = logger.leg.maybe_aboard(shipment.trip)
  spec stamp = readings[at].stamp
  spec earliest = aboard.start - logger.clock_error
  spec latest = aboard.end + logger.clock_error

  require aboard.start < aboard.end, earliest <= stamp <= latest

  claim every charge in shipment.assess().charges {
    if charge.band.range.has(readings[at].temperature) { charge.spent.most > 0 }
  }

  // This stamp is in the interval or the silence that starts or ends with the reading.
  spec beside = if stamp == earliest { stamp } else { stamp - 1 }
  spec second = min(max(beside, aboard.start), aboard.end - 1)
  prove every band in shipment.profile.bands {
    if band.range.has(readings[at].temperature) {
      logger.shows(beside, band.range) and shipment.may_be_in(second, band)
    }
  }

  prove shipment.trip.each_second()[second - shipment.trip.start] == second
}

// The temperature is in the band, or can't return to the allowed range without crossing it.
spec fn is_in_or_past(temperature: Celsius, band: Band, allowed: Range) -> Bool {
  band.range.has(temperature)
    or allowed.high < band.range.low <= temperature
    or temperature <= band.range.high < allowed.low
}

// Each second that could lie before a log's first reading or after its last, while its logger may
// be aboard, is charged to that reading's band and to the nearer ones, whatever the others say.
pub proof fn no_excursion_is_cut_off(shipment: Shipment, logger: Logger, readings: [Reading]) {
  require shipment.loggers.has(logger), is_log(readings)
  require logger.has_log(readings, shipment.profile.allowed)

  spec allowed = shipment.profile.allowed
  spec first = readings[0]
  spec last = readings[readings.size - 1]

  claim every charge in shipment.assess().charges {
    charge.spent.most >= shipment.trip.each_second().count(second => {
      logger.leg.may_be_aboard(second)
        and ((second - logger.clock_error < first.stamp
            and is_in_or_past(first.temperature, charge.band, allowed))
          or (second + logger.clock_error >= last.stamp
            and is_in_or_past(last.temperature, charge.band, allowed)))
    })
  } by {
    prove every second: Int {
      if logger.leg.may_be_aboard(second)
          and second - logger.clock_error < first.stamp
          and is_in_or_past(first.temperature, charge.band, allowed) {
        logger.shows(second - logger.clock_error, charge.band.range)
          and shipment.may_be_in(second, charge.band)
      }
    }

    prove every second: Int {
      if logger.leg.may_be_aboard(second)
          and second + logger.clock_error >= last.stamp
          and is_in_or_past(last.temperature, charge.band, allowed) {
        logger.shows(second + logger.clock_error, charge.band.range)
          and shipment.may_be_in(second, charge.band)
      }
    }
  }
}

// A log whose readings are all allowed shows no band, whatever its clock did.
pub proof fn allowed_readings_show_no_band(profile: Profile, logger: Logger, readings: [Reading]) {
  require logger.has_log(readings, profile.allowed)
  require every reading in readings { profile.allowed.has(reading.temperature) }
  claim every band in profile.bands {
    every second: Int { not logger.may_show(second, band.range) }
  }
}

spec fn is_bounded(shipment: Shipment, second: Int, temperature: Celsius) -> Bool {
  in_total = if shipment.profile.allowed.has(temperature) {
    not shipment.must_be_out(second)
  } else {
    shipment.may_be_out(second)
  }

  in_total and every band in shipment.profile.bands {
    if band.range.has(temperature) {
      shipment.may_be_in(second, band)
    } else {
      not shipment.must_be_in(second, band)
    }
  }
}

proof fn truth_is_bounded(shipment: Shipment, second: Int, truth: Truth) {
  require fits(shipment, second, truth)
  claim is_bounded(shipment, second, truth.temperature)
}

proof fn trip_is_bounded(shipment: Shipment, history: fn(Int) -> Truth) {
  require is_possible(shipment, history)
  claim every second in shipment.trip.each_second() {
    is_bounded(shipment, second, history(second).temperature)
  }
}

proof fn band_is_bounded(shipment: Shipment, band: Band, history: fn(Int) -> Truth) {
  require is_possible(shipment, history), shipment.profile.bands.has(band)
  claim shipment.least_time_in(band) <= time_in(band.range, shipment, history)
  claim shipment.most_time_in(band) >= time_in(band.range, shipment, history)

  trip_is_bounded(shipment, history)
}
