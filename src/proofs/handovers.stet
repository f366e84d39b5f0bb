// Proves what legs and swaps must never do to a verdict.
part of shipment

// When a logger really joined and left. As in a Leg, none means no limit.
pub spec data Stay { joined: Int?, left: Int? }

spec fn Stay.has(self, second: Int) -> Bool {
  (@joined else second) <= second < (@left else (second + 1))
}

spec fn is_in_window(time: Int?, window: Window?) -> Bool {
  Window { earliest, latest } = window else return time is none
  time is some(real) and earliest <= real <= latest
}

// Each handover is in its window, and no logger leaves before its replacement has joined.
spec fn are_as_stated(stays: [Stay], loggers: [Logger]) -> Bool {
  stays.size == loggers.size and every i, logger in loggers {
    is_in_window(stays[i].joined, logger.leg.joined)
      and is_in_window(stays[i].left, logger.leg.left)
      and every j, other in loggers {
        if logger.leg.replaces == other.name
            and stays[i].joined is some(joined)
            and stays[j].left is some(left) {
          joined <= left
        }
      }
  }
}

// So the guarantees, which are about every history that fits, leave out no real handover times.
pub proof fn all_stated_handovers_fit(shipment: Shipment, stays: [Stay], second: Int) {
  require are_as_stated(stays, shipment.loggers)
  claim could_be_aboard(shipment, second, stays.map(stay => stay.has(second)))
}

// A second is judged the same if loggers that can't be aboard then are taken off the shipment. The
// one exception is a gap's charge to a band that only their logs kept from being spared.
pub proof fn absent_loggers_change_nothing(shipment: Shipment, fewer: Shipment, second: Int) {
  require identical(fewer.profile, shipment.profile), fewer.ambient == shipment.ambient
  require fewer.trip == shipment.trip
  require every logger in fewer.loggers { shipment.loggers.has(logger) }
  require every logger in shipment.loggers {
    fewer.loggers.has(logger)
      or (logger.leg.joined is some(joining) and second < joining.earliest)
      or (logger.leg.left is some(leaving) and second >= leaving.latest)
  }

  claim fewer.may_be_uncovered(second) == shipment.may_be_uncovered(second)
  claim fewer.must_be_out(second) == shipment.must_be_out(second)
  claim fewer.may_be_out(second) == shipment.may_be_out(second)
  claim every band in shipment.profile.bands {
    is_widened_by_them = fewer.spares(band) and not shipment.spares(band)
    shipment.may_be_in(second, band)
        == (fewer.may_be_in(second, band)
          or (is_widened_by_them and shipment.may_be_uncovered(second)))
      and fewer.must_be_in(second, band) == shipment.must_be_in(second, band)
  }
}

// With no handovers, each log counts at every second, and counts by itself.
pub proof fn no_legs_means_no_limits(shipment: Shipment, second: Int, range: Range) {
  spec loggers = shipment.loggers

  require every logger in loggers { logger.leg.joined is none and logger.leg.left is none }

  claim shipment.may_be_uncovered(second)
    == every logger in loggers { not logger.must_cover(second) }
  claim shipment.must_be_out(second)
    == any logger in loggers { logger.must_rule_out(second, shipment.profile.allowed) }
  claim shipment.may_show(second, range) == any logger in loggers {
    any stamp in second - logger.clock_error..=second + logger.clock_error {
      logger.shows(stamp, range)
    }
  }
}
