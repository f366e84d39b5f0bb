// The guarantees say that no history goes beyond the bounds. This builds one that reaches each
// bound. So some history always fits the logs, the bounds can't be tighter, and no hold is
// needless.
part of shipment

// What a history is steered toward, at every second.
pub spec type Aim = into(Band) | away_from(Band) | out_of_range | in_range

// The history fits the logs, and none of its clocks ever runs backward. Each second of a
// handover's window is judged alone, so a logger may come and go within one.
pub spec fn is_realistic(shipment: Shipment, history: fn(Int) -> Truth) -> Bool {
  is_possible(shipment, history) and every second in shipment.trip.start..shipment.trip.end - 1 {
    every i in 0..shipment.loggers.size {
      (history(second).stamps.get(i) else 0) <= (history(second + 1).stamps.get(i) else 0)
    }
  }
}

// Without this, the guarantees could be true only because no history meets their condition.
pub proof fn some_history_always_fits(shipment: Shipment, aim: Aim) {
  claim is_realistic(shipment, second => steered(shipment, aim, second))

  prove every second in shipment.trip.start..shipment.trip.end {
    fits(shipment, second, steered(shipment, aim, second))
  } by {
    steered_fits(shipment, aim, second)
  }
}

pub proof fn each_bound_is_reached(shipment: Shipment) {
  claim every charge in shipment.assess().charges {
    band = charge.band
    charge.spent.most
        == time_in(band.range, shipment, second => steered(shipment, :into(band), second))
      and charge.spent.least
        == time_in(band.range, shipment, second => steered(shipment, :away_from(band), second))
  }

  prove every band in shipment.profile.bands {
    shipment.most_time_in(band)
        == time_in(band.range, shipment, second => steered(shipment, :into(band), second))
      and shipment.least_time_in(band)
        == time_in(band.range, shipment, second => steered(shipment, :away_from(band), second))
  } by {
    band_is_reached(shipment, band)
  }
}

pub proof fn each_total_is_reached(shipment: Shipment) {
  // A profile has no band only if it allows every temperature. A gap is then still in the most.
  spec has_no_bands = shipment.profile.bands.is_empty()

  claim (has_no_bands and shipment.may_have_a_gap())
    or shipment.assess().total.most
      == time_out_of_range(shipment, second => steered(shipment, :out_of_range, second))
  claim shipment.assess().total.least
    == time_out_of_range(shipment, second => steered(shipment, :in_range, second))

  if not has_no_bands {
    aim_is_met_throughout(shipment, :out_of_range)
  } else if not shipment.may_have_a_gap() {
    nothing_is_out_without_bands(shipment)
  }

  aim_is_met_throughout(shipment, :in_range)
}

pub spec fn Shipment.may_have_a_gap(self) -> Bool {
  any second in @trip.each_second() { @may_be_uncovered(second) }
}

proof fn nothing_is_out_without_bands(shipment: Shipment) {
  require shipment.profile.bands.is_empty(), not shipment.may_have_a_gap()
  claim shipment.trip.each_second().count(second => shipment.may_be_out(second)) == 0
  claim time_out_of_range(shipment, second => steered(shipment, :out_of_range, second)) == 0
}

pub proof fn no_hold_is_needless(shipment: Shipment) {
  claim shipment.assess().is_released() or any band in shipment.profile.bands {
    is_realistic(shipment, second => steered(shipment, :into(band), second))
      and time_in(band.range, shipment, second => steered(shipment, :into(band), second))
        > band.budget
  }

  prove every band in shipment.profile.bands {
    is_realistic(shipment, second => steered(shipment, :into(band), second))
      and shipment.most_time_in(band)
        == time_in(band.range, shipment, second => steered(shipment, :into(band), second))
  } by {
    some_history_always_fits(shipment, :into(band))
    band_is_reached(shipment, band)
  }
}

// A logger's clock can do most by showing a band that the aim seeks.
spec fn Aim.seeks(self, band: Band) -> Bool {
  match self {
    :into(wanted) => band == wanted
    :away_from(unwanted) => band != unwanted
    :out_of_range => true
    :in_range => false
  }
}

spec fn is_best(profile: Profile, aim: Aim, logger: Logger, stamp: Int) -> Bool {
  any band in profile.bands { aim.seeks(band) and logger.shows(stamp, band.range) }
}

// Failing that, it can stay out of the way.
spec fn is_harmless(profile: Profile, aim: Aim, logger: Logger, stamp: Int) -> Bool {
  match aim {
    :into(_) | :out_of_range => not logger.covers(stamp)
    :away_from(_) | :in_range => not logger.rules_out(stamp, profile.allowed)
  }
}

spec fn Aim.is_met_at(self, profile: Profile, temperature: Celsius) -> Bool {
  match self {
    :into(band) => band.range.has(temperature)
    :away_from(band) => not band.range.has(temperature)
    :out_of_range => not profile.allowed.has(temperature)
    :in_range => profile.allowed.has(temperature)
  }
}

spec fn lowest(from: Int, to: Int, is_wanted: fn(Int) -> Bool) -> Int? {
  decreases to - from + 1
  claim if result is some(found) {
    from <= found <= to and is_wanted(found) and every n in from..found { not is_wanted(n) }
  } else {
    every n in from..=to { not is_wanted(n) }
  }

  if from > to { none } else if is_wanted(from) { from } else { lowest(from + 1, to, is_wanted) }
}

// Taking the earliest stamp that will do is what keeps the clock from running backward.
spec fn steered_stamp(profile: Profile, aim: Aim, logger: Logger, second: Int) -> Int {
  (from, to) = (second - logger.clock_error, second + logger.clock_error)
  lowest(from, to, stamp => is_best(profile, aim, logger, stamp))
    else lowest(from, to, stamp => is_harmless(profile, aim, logger, stamp))
    else from
}

spec fn steered_stamps(shipment: Shipment, aim: Aim, second: Int) -> [Int] {
  shipment.loggers.map(logger => steered_stamp(shipment.profile, aim, logger, second))
}

// All who may be aboard are, unless none of them can do best and the harmless ones are enough.
spec fn steered_aboard(shipment: Shipment, aim: Aim, second: Int) -> [Bool] {
  harmless = harmless_aboard(shipment, aim, second)
  if not can_do_best(shipment, aim, second) and could_be_aboard(shipment, second, harmless) {
    harmless
  } else {
    shipment.loggers.map(logger => logger.leg.may_be_aboard(second))
  }
}

spec fn can_do_best(shipment: Shipment, aim: Aim, second: Int) -> Bool {
  profile = shipment.profile
  any logger in shipment.loggers {
    logger.leg.may_be_aboard(second)
      and is_best(profile, aim, logger, steered_stamp(profile, aim, logger, second))
  }
}

spec fn harmless_aboard(shipment: Shipment, aim: Aim, second: Int) -> [Bool] {
  profile = shipment.profile
  shipment.loggers.map(logger => {
    logger.leg.may_be_aboard(second)
      and is_harmless(profile, aim, logger, steered_stamp(profile, aim, logger, second))
  })
}

pub spec fn steered(shipment: Shipment, aim: Aim, second: Int) -> Truth {
  stamps = steered_stamps(shipment, aim, second)
  aboard = steered_aboard(shipment, aim, second)
  temperature = coldest(
    t => fits(shipment, second, Truth { temperature: t, stamps, aboard })
      and aim.is_met_at(shipment.profile, t)
  )
    else coldest(t => fits(shipment, second, Truth { temperature: t, stamps, aboard }))
    else shipment.profile.allowed.low
  Truth { temperature, stamps, aboard }
}

proof fn steered_fits(shipment: Shipment, aim: Aim, second: Int) {
  claim fits(shipment, second, steered(shipment, aim, second))

  some_temperature_fits(
    shipment,
    second,
    steered_stamps(shipment, aim, second),
    steered_aboard(shipment, aim, second),
  )
}

spec fn are_in_bounds(shipment: Shipment, second: Int, stamps: [Int], aboard: [Bool]) -> Bool {
  could_be_aboard(shipment, second, aboard)
    and stamps.size == shipment.loggers.size
    and every i, logger in shipment.loggers {
      second - logger.clock_error <= stamps[i] <= second + logger.clock_error
    }
}

// Whatever the clocks show within their bounds, and whoever is aboard, some temperature fits.
pub proof fn some_temperature_fits(shipment: Shipment, second: Int, stamps: [Int], aboard: [Bool]) {
  require are_in_bounds(shipment, second, stamps, aboard)
  claim any temperature: Celsius {
    fits(shipment, second, Truth { temperature, stamps, aboard })
  }

  // An interval's low end will do, if it's one that's out of range whenever some logger's is.
  spec allowed = shipment.profile.allowed
  prove every i, logger in shipment.loggers {
    every interval in logger.intervals {
      if aboard[i]
          and interval.stamps.has(stamps[i])
          and (not interval.temperatures.meets(allowed) or not any j, other in shipment.loggers {
            aboard[j] and other.rules_out(stamps[j], allowed)
          }) {
        fits(shipment, second, Truth { temperature: interval.temperatures.low, stamps, aboard })
      }
    }
  }

  // In a gap, anything that's allowed will.
  prove if not any i, logger in shipment.loggers { aboard[i] and logger.covers(stamps[i]) } {
    fits(shipment, second, Truth { temperature: allowed.low, stamps, aboard })
  }
}

// What the assessment takes to be possible at this second.
spec fn Aim.may_be_met(self, shipment: Shipment, second: Int) -> Bool {
  match self {
    :into(band) => shipment.may_be_in(second, band)
    :away_from(band) => not shipment.must_be_in(second, band)
    :out_of_range => shipment.may_be_out(second)
    :in_range => not shipment.must_be_out(second)
  }
}

// The profile has the band that the aim needs.
spec fn Aim.belongs_to(self, profile: Profile) -> Bool {
  match self {
    :into(band) | :away_from(band) => profile.bands.has(band)
    :out_of_range => not profile.bands.is_empty()
    :in_range => true
  }
}

// The ambient temperatures don't keep a gap from meeting the aim.
spec fn Aim.is_within_reach(self, shipment: Shipment) -> Bool {
  match self {
    :into(band) => not shipment.spares(band)
    :out_of_range => any band in shipment.profile.bands { not shipment.spares(band) }
    :away_from(_) | :in_range => true
  }
}

spec fn can_meet(shipment: Shipment, aim: Aim, second: Int, stamps: [Int], aboard: [Bool]) -> Bool {
  any temperature: Celsius {
    fits(shipment, second, Truth { temperature, stamps, aboard })
      and aim.is_met_at(shipment.profile, temperature)
  }
}

proof fn one_best_stamp_meets(
  shipment: Shipment,
  aim: Aim,
  second: Int,
  stamps: [Int],
  aboard: [Bool],
) {
  require are_in_bounds(shipment, second, stamps, aboard), aim.belongs_to(shipment.profile)
  require any i, logger in shipment.loggers {
    aboard[i] and is_best(shipment.profile, aim, logger, stamps[i])
  }

  claim can_meet(shipment, aim, second, stamps, aboard)

  // The coldest temperature that the interval shares with the band will do.
  prove every i, logger in shipment.loggers {
    every band in shipment.profile.bands {
      every interval in logger.intervals {
        if aboard[i]
            and aim.seeks(band)
            and interval.stamps.has(stamps[i])
            and interval.temperatures.meets(band.range) {
          temperature = max(interval.temperatures.low, band.range.low)
          band.range.has(temperature)
            and fits(shipment, second, Truth { temperature, stamps, aboard })
            and aim.is_met_at(shipment.profile, temperature)
        }
      }
    }
  }
}

proof fn harmless_stamps_meet(
  shipment: Shipment,
  aim: Aim,
  second: Int,
  stamps: [Int],
  aboard: [Bool],
) {
  require are_in_bounds(shipment, second, stamps, aboard), aim.belongs_to(shipment.profile)
  require every i, logger in shipment.loggers {
    if aboard[i] { is_harmless(shipment.profile, aim, logger, stamps[i]) }
  }

  require aim.is_within_reach(shipment)

  claim can_meet(shipment, aim, second, stamps, aboard)
}

proof fn harmless_loggers_are_enough(shipment: Shipment, aim: Aim, second: Int) {
  require aim.belongs_to(shipment.profile), aim.may_be_met(shipment, second)
  require not can_do_best(shipment, aim, second)
  claim could_be_aboard(shipment, second, harmless_aboard(shipment, aim, second))
  claim aim.is_within_reach(shipment)
}

proof fn aim_is_met(shipment: Shipment, aim: Aim, second: Int) {
  require aim.belongs_to(shipment.profile)
  claim aim.is_met_at(shipment.profile, steered(shipment, aim, second).temperature)
    == aim.may_be_met(shipment, second)

  spec stamps = steered_stamps(shipment, aim, second)
  spec aboard = steered_aboard(shipment, aim, second)
  spec truth = steered(shipment, aim, second)
  steered_fits(shipment, aim, second)
  truth_is_bounded(shipment, second, truth)
  if aim.may_be_met(shipment, second) {
    if can_do_best(shipment, aim, second) {
      one_best_stamp_meets(shipment, aim, second, stamps, aboard)
    } else {
      harmless_loggers_are_enough(shipment, aim, second)
      harmless_stamps_meet(shipment, aim, second, stamps, aboard)
    }
  }
}

proof fn aim_is_met_throughout(shipment: Shipment, aim: Aim) {
  require aim.belongs_to(shipment.profile)
  claim every second in shipment.trip.each_second() {
    aim.is_met_at(shipment.profile, steered(shipment, aim, second).temperature)
      == aim.may_be_met(shipment, second)
  } by {
    aim_is_met(shipment, aim, second)
  }
}

proof fn band_is_reached(shipment: Shipment, band: Band) {
  require shipment.profile.bands.has(band)
  claim shipment.most_time_in(band)
    == time_in(band.range, shipment, second => steered(shipment, :into(band), second))
  claim shipment.least_time_in(band)
    == time_in(band.range, shipment, second => steered(shipment, :away_from(band), second))

  aim_is_met_throughout(shipment, :into(band))
  aim_is_met_throughout(shipment, :away_from(band))
}
