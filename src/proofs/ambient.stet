// Proves what the ambient temperatures must never do to a verdict. The code is Shipment.gap_charge.
part of shipment

spec fn Shipment.is_same_but_for_ambient(self, other: Shipment) -> Bool {
  @trip == other.trip and identical(@profile, other.profile) and identical(@loggers, other.loggers)
}

// Giving them never raises a band's most, and never changes its least or the total.
pub proof fn ambient_only_lowers_a_most(given: Shipment, plain: Shipment) {
  require given.is_same_but_for_ambient(plain), plain.ambient is none
  claim given.assess().total == plain.assess().total
  claim given.assess().charges.size == plain.assess().charges.size
  claim every i, charge in given.assess().charges {
    without = plain.assess().charges[i]
    charge.band == without.band
      and charge.spent.most <= without.spent.most
      and charge.spent.least == without.spent.least
  }

  ambient_keeps_the_total(given, plain)
  prove every band in given.profile.bands {
    given.most_time_in(band) <= plain.most_time_in(band)
      and given.least_time_in(band) == plain.least_time_in(band)
  } by {
    ambient_only_lowers_a_band(given, plain, band)
  }
}

pub proof fn no_ambient_spares_no_band(shipment: Shipment) {
  require shipment.ambient is none
  claim every charge in shipment.assess().charges {
    charge.spent.most == shipment.trip.each_second().count(second => {
      shipment.may_be_uncovered(second) or shipment.may_show(second, charge.band.range)
    })
  }
}

pub proof fn ambient_excuses_no_log(shipment: Shipment) {
  claim every charge in shipment.assess().charges {
    charge.spent.most
      >= shipment.trip.each_second().count(second => shipment.may_show(second, charge.band.range))
  }
}

// All the gaps are charged to the band of any temperature that the surroundings may have had, and
// to each band on the way there.
pub proof fn no_reachable_band_is_spared(shipment: Shipment, outside: Celsius) {
  require shipment.ambient is some(ambient) and ambient.has(outside)
  claim every charge in shipment.assess().charges {
    if is_in_or_past(outside, charge.band, shipment.profile.allowed) {
      charge.spent.most
        >= shipment.trip.each_second().count(second => shipment.may_be_uncovered(second))
    }
  }
}

// All the gaps, earlier or later, are charged to a band that any log may show at any second of the
// trip, and to each band on the way there.
pub proof fn no_shown_band_is_spared(shipment: Shipment, shown: Band, seen_at: Int) {
  require shipment.profile.bands.has(shown)
  require shipment.trip.has(seen_at), shipment.may_show(seen_at, shown.range)
  claim every charge in shipment.assess().charges {
    if is_in_or_past(shown.range.low, charge.band, shipment.profile.allowed) {
      charge.spent.most
        >= shipment.trip.each_second().count(second => shipment.may_be_uncovered(second))
    }
  }

  prove every band in shipment.profile.bands {
    if is_in_or_past(shown.range.low, band, shipment.profile.allowed) {
      shipment.may_show(seen_at, shipment.profile.outward_from(band))
        and not shipment.spares(band)
        and shipment.most_time_in(band)
          >= shipment.trip.each_second().count(second => shipment.may_be_uncovered(second))
    }
  }
}

// Some band pays for all the gaps. A profile has no band only if it allows every temperature.
pub proof fn no_gap_is_free(shipment: Shipment) {
  claim shipment.profile.bands.is_empty() or any charge in shipment.assess().charges {
    charge.spent.most
      >= shipment.trip.each_second().count(second => shipment.may_be_uncovered(second))
  }

  some_band_is_not_spared(shipment)
  prove every band in shipment.profile.bands {
    shipment.spares(band)
      or shipment.most_time_in(band)
        >= shipment.trip.each_second().count(second => shipment.may_be_uncovered(second))
  }
}

proof fn some_band_is_not_spared(shipment: Shipment) {
  claim shipment.profile.bands.is_empty()
    or any band in shipment.profile.bands { not shipment.spares(band) }
}

proof fn logs_say_the_same(given: Shipment, plain: Shipment) {
  require given.is_same_but_for_ambient(plain)
  claim every second: Int {
    given.may_be_uncovered(second) == plain.may_be_uncovered(second)
  }

  claim every second: Int { given.must_be_out(second) == plain.must_be_out(second) }
  claim every second: Int { given.may_be_out(second) == plain.may_be_out(second) }
}

proof fn ambient_keeps_the_total(given: Shipment, plain: Shipment) {
  require given.is_same_but_for_ambient(plain)

  spec seconds = given.trip.each_second()
  claim seconds.count(second => given.must_be_out(second))
    == seconds.count(second => plain.must_be_out(second))
  claim seconds.count(second => given.may_be_out(second))
    == seconds.count(second => plain.may_be_out(second))

  // The counts agree because each second does.
  logs_say_the_same(given, plain)
}

proof fn ambient_only_lowers_a_band(given: Shipment, plain: Shipment, band: Band) {
  require given.is_same_but_for_ambient(plain), plain.ambient is none
  claim given.most_time_in(band) <= plain.most_time_in(band)
  claim given.least_time_in(band) == plain.least_time_in(band)

  logs_say_the_same(given, plain)
}
