// The guarantees are about every history that fits the logs. This builds such a history.
part of shipment

// What a history is steered toward, at every second.
pub spec type Aim = into(Band) | away_from(Band) | out_of_range | in_range

// The history fits the logs, and none of its clocks ever runs backward.
pub spec fn is_realistic(shipment: Shipment, history: fn(Int) -> Truth) -> Bool {
  is_possible(shipment, history) and every second in shipment.trip.start..shipment.trip.end - 1 {
    every i in 0..shipment.loggers.size {
      (history(second).stamps.get(i) else 0) <= (history(second + 1).stamps.get(i) else 0)
    }
  }
}

// Without this, the guarantees could be true only because no history meets their condition.
pub proof fn some_history_always_fits(shipment: Shipment, aim: Aim) {
  claim is_realistic(shipment, second => steered(shipment, aim, second))

  prove every second in shipment.trip.start..shipment.trip.end {
    fits(shipment, second, steered(shipment, aim, second))
  } by {
    steered_fits(shipment, aim, second)
  }

  prove every second in shipment.trip.start..shipment.trip.end - 1 {
    every i in 0..shipment.loggers.size {
      (steered(shipment, aim, second).stamps.get(i) else 0)
        <= (steered(shipment, aim, second + 1).stamps.get(i) else 0)
    }
  } by {
    clock_runs_forward(shipment.profile, aim, shipment.loggers[i], second)
  }
}

// A logger's clock can do most by showing a band that the aim seeks.
spec fn Aim.seeks(self, band: Band) -> Bool {
  match self {
    :into(wanted) => band == wanted
    :away_from(unwanted) => band != unwanted
    :out_of_range => true
    :in_range => false
  }
}

spec fn is_best(profile: Profile, aim: Aim, logger: Logger, stamp: Int) -> Bool {
  any band in profile.bands { aim.seeks(band) and logger.shows(stamp, band.range) }
}

// Failing that, it can stay out of the way.
spec fn is_harmless(profile: Profile, aim: Aim, logger: Logger, stamp: Int) -> Bool {
  match aim {
    :into(_) | :out_of_range => not logger.covers(stamp)
    :away_from(_) | :in_range => not logger.rules_out(stamp, profile.allowed)
  }
}

spec fn Aim.is_met_at(self, profile: Profile, temperature: Celsius) -> Bool {
  match self {
    :into(band) => band.range.has(temperature)
    :away_from(band) => not band.range.has(temperature)
    :out_of_range => not profile.allowed.has(temperature)
    :in_range => profile.allowed.has(temperature)
  }
}

spec fn lowest(from: Int, to: Int, is_wanted: fn(Int) -> Bool) -> Int? {
  decreases to - from + 1
  claim if result is some(found) {
    from <= found <= to and is_wanted(found) and every n in from..found { not is_wanted(n) }
  } else {
    every n in from..=to { not is_wanted(n) }
  }

  if from > to { none } else if is_wanted(from) { from } else { lowest(from + 1, to, is_wanted) }
}

// Taking the earliest stamp that will do is what keeps the clock from running backward.
spec fn steered_stamp(profile: Profile, aim: Aim, logger: Logger, second: Int) -> Int {
  (from, to) = (second - logger.clock_error, second + logger.clock_error)
  lowest(from, to, stamp => is_best(profile, aim, logger, stamp))
    else lowest(from, to, stamp => is_harmless(profile, aim, logger, stamp))
    else from
}

spec fn steered_stamps(shipment: Shipment, aim: Aim, second: Int) -> [Int] {
  shipment.loggers.map(logger => steered_stamp(shipment.profile, aim, logger, second))
}

pub spec fn steered(shipment: Shipment, aim: Aim, second: Int) -> Truth {
  stamps = steered_stamps(shipment, aim, second)
  temperature = coldest(
    t => fits(shipment, second, Truth { temperature: t, stamps })
      and aim.is_met_at(shipment.profile, t)
  )
    else coldest(t => fits(shipment, second, Truth { temperature: t, stamps }))
    else shipment.profile.allowed.low
  Truth { temperature, stamps }
}

proof fn clock_runs_forward(profile: Profile, aim: Aim, logger: Logger, second: Int) {
  claim steered_stamp(profile, aim, logger, second)
    <= steered_stamp(profile, aim, logger, second + 1)
}

proof fn steered_fits(shipment: Shipment, aim: Aim, second: Int) {
  claim fits(shipment, second, steered(shipment, aim, second))

  some_temperature_fits(shipment, second, steered_stamps(shipment, aim, second))
}

spec fn are_in_bounds(shipment: Shipment, second: Int, stamps: [Int]) -> Bool {
  stamps.size == shipment.loggers.size and every i, logger in shipment.loggers {
    second - logger.clock_error <= stamps[i] <= second + logger.clock_error
  }
}

// Whatever the clocks show within their bounds, some temperature fits.
pub proof fn some_temperature_fits(shipment: Shipment, second: Int, stamps: [Int]) {
  require are_in_bounds(shipment, second, stamps)
  claim any temperature: Celsius { fits(shipment, second, Truth { temperature, stamps }) }

  spec allowed = shipment.profile.allowed
  prove every i, logger in shipment.loggers {
    every interval in logger.intervals {
      if interval.stamps.has(stamps[i])
          and (not interval.temperatures.meets(allowed)
            or not any j, other in shipment.loggers { other.rules_out(stamps[j], allowed) }) {
        fits(shipment, second, Truth { temperature: interval.temperatures.low, stamps })
      }
    }
  }

  prove if not any i, logger in shipment.loggers { logger.covers(stamps[i]) } {
    fits(shipment, second, Truth { temperature: allowed.low, stamps })
  }
}
