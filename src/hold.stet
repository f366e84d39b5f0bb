// Works out why a shipment is held.
import ./profile { Band, Range }
import ./shipment { Assessment, Charge, Shipment }

// Splits the most of a band that could be over into three causes, in seconds.
pub data Reason { charge: Charge, readings: Int, gaps: Int, clock_error: Int }

pub data Hold { reasons: List<Reason>, is_decided_by_clock_error: Bool }

// "As stamped" takes every stamp to be right, and keeps the handovers' windows as given.
spec fn is_logged_in(shipment: Shipment, second: Int, range: Range) -> Bool {
  any logger in shipment.loggers {
    logger.leg.may_be_aboard(second) and logger.shows(second, range)
  }
}

spec fn is_spared_as_stamped(shipment: Shipment, band: Band) -> Bool {
  shipment.is_beyond_ambient(band) and not any second in shipment.trip.start..shipment.trip.end {
    is_logged_in(shipment, second, shipment.profile.outward_from(band))
  }
}

spec fn is_charged_as_stamped(shipment: Shipment, second: Int, band: Band) -> Bool {
  is_logged_in(shipment, second, band.range)
    or not (is_spared_as_stamped(shipment, band)
      or shipment.someone_aboard_says(second, logger => logger.covers(second)))
}

spec fn time_logged_in(shipment: Shipment, band: Band) -> Int {
  shipment.trip.each_second().count(second => is_logged_in(shipment, second, band.range))
}

spec fn most_as_stamped(shipment: Shipment, band: Band) -> Int {
  shipment.trip.each_second().count(second => is_charged_as_stamped(shipment, second, band))
}

spec fn Reason.is_true_of(self, shipment: Shipment) -> Bool {
  @readings == time_logged_in(shipment, @charge.band)
    and @readings + @gaps == most_as_stamped(shipment, @charge.band)
    and @readings + @gaps + @clock_error == @charge.spent.most
    and @readings >= 0
    and @gaps >= 0
    and @clock_error >= 0
}

pub fn explain(shipment: Shipment, assessment: Assessment) -> Hold {
  proved require assessment.is_of(shipment)

  // There's a reason for each band that could be over, and for no other.
  claim result.reasons.map(reason => reason.charge)
    == assessment.charges.filter(charge => charge.could_be_over())
  claim every reason in result.reasons { reason.is_true_of(shipment) }
  claim result.is_decided_by_clock_error
    == every band in shipment.profile.bands { most_as_stamped(shipment, band) <= band.budget }

  exact = shipment.with_exact_clocks()
  as_stamped = exact.assess()
  prove every band in shipment.profile.bands {
    exact.most_time_in(band) == most_as_stamped(shipment, band)
  } by {
    exact_clocks_charge_as_stamped(shipment, exact, band)
  }

  var reasons = List<Reason>()
  for i, charge in assessment.charges {
    if not charge.could_be_over() { continue }
    readings = exact.excursions(charge.band.range).seconds_in(shipment.trip)
    with_gaps = as_stamped.charges[i].spent.most
    proof exact_clocks_charge_as_stamped(shipment, exact, charge.band)
    proof causes_only_add(shipment, charge.band)
    reasons.push(Reason {
      charge,
      readings,
      gaps: with_gaps - readings,
      clock_error: charge.spent.most - with_gaps,
    })
  }

  Hold { reasons, is_decided_by_clock_error: as_stamped.is_released() }
}

proof fn exact_clocks_charge_as_stamped(shipment: Shipment, exact: Shipment, band: Band) {
  require exact.trip == shipment.trip, exact.loggers.size == shipment.loggers.size
  require exact.ambient == shipment.ambient, exact.profile.allowed == shipment.profile.allowed
  require every i, logger in exact.loggers {
    logger.clock_error == 0
      and logger.max_interval == shipment.loggers[i].max_interval
      and logger.name == shipment.loggers[i].name
      and logger.leg == shipment.loggers[i].leg
      and logger.first == shipment.loggers[i].first
      and logger.intervals == shipment.loggers[i].intervals
      and logger.last == shipment.loggers[i].last
  }

  claim every second: Int {
    exact.may_show(second, band.range) == is_logged_in(shipment, second, band.range)
  }

  claim every second: Int {
    exact.may_be_in(second, band) == is_charged_as_stamped(shipment, second, band)
  }

  claim exact.most_time_in(band) == most_as_stamped(shipment, band)
}

proof fn causes_only_add(shipment: Shipment, band: Band) {
  claim 0
    <= time_logged_in(shipment, band)
    <= most_as_stamped(shipment, band)
    <= shipment.most_time_in(band)
}
