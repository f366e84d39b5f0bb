// Charges a shipment's logs to its budgets and gives the verdict. The parts hold only proofs.
part proofs/guarantees, proofs/extremes, proofs/handovers, proofs/ambient

import ./leg { Window }
import ./logger { Logger, Reading, is_log }
import ./profile { Band, Celsius, Profile, Range, coldest }
import ./spans { Span, TimeSet }

// Ambient temperatures inside the allowed range would spare every band, and make a gap free.
pub data Shipment {
  name: Text,
  trip: Span,  // in true time, from departure to arrival
  profile: Profile,
  ambient: Range? = none,  // how cold and how warm the surroundings got, if the reviewer says
  loggers: List<Logger>,
} where not (ambient is some(range) and range.is_inside(profile.allowed))

// Bounds on a number of seconds.
pub data Spent { least: Int, most: Int }

pub data Charge { band: Band, spent: Spent }

// Whether a band is charged for the gaps, and why.
pub type GapCharge =
  | within_reach  // It is, since `ambient` reaches it or isn't given.
  | widened_to    // It is, though it's beyond `ambient`, since a log shows it or a further band.
  | spared        // It isn't.

// There's a charge for each band. `total` is the time out of range, in any band.
pub data Assessment { charges: List<Charge>, total: Spent }

pub fn Charge.could_be_over(self) -> Bool { @spent.most > @band.budget }

pub fn Assessment.is_released(self) -> Bool { not @charges.any(charge => charge.could_be_over()) }

// Whatever the handover times, a logger that says it is aboard. Either that one surely is, or it's
// one of a swapping pair who both say it.
pub spec fn Shipment.someone_aboard_says(self, second: Int, says: fn(Logger) -> Bool) -> Bool {
  any logger in @loggers {
    says(logger)
      and (logger.leg.must_be_aboard(second)
        or any other in @loggers { logger.is_swapping_with(other, second) and says(other) })
  }
}

pub spec fn Shipment.may_be_uncovered(self, second: Int) -> Bool {
  not @someone_aboard_says(second, logger => logger.must_cover(second))
}

pub spec fn Shipment.may_show(self, second: Int, range: Range) -> Bool {
  any logger in @loggers { logger.may_show(second, range) }
}

pub spec fn Shipment.is_ever_shown(self, range: Range) -> Bool {
  any second in @trip.start..@trip.end { @may_show(second, range) }
}

// It's a colder band that lies wholly below the ambient temperatures, or a warmer one wholly above.
pub spec fn Shipment.is_beyond_ambient(self, band: Band) -> Bool {
  ambient = @ambient else return false
  (band.range.high < @profile.allowed.low and band.range.high < ambient.low)
    or (band.range.low > @profile.allowed.high and band.range.low > ambient.high)
}

// A product takes time to come back from what a log shows, and may have been there before.
pub spec fn Shipment.spares(self, band: Band) -> Bool {
  @is_beyond_ambient(band) and not @is_ever_shown(@profile.outward_from(band))
}

// With no logger, the shipment may be in any band that isn't spared.
pub spec fn Shipment.may_be_in(self, second: Int, band: Band) -> Bool {
  (@may_be_uncovered(second) and not @spares(band)) or @may_show(second, band.range)
}

pub spec fn Shipment.may_be_out(self, second: Int) -> Bool {
  @may_be_uncovered(second) or any band in @profile.bands { @may_show(second, band.range) }
}

pub spec fn Shipment.must_be_out(self, second: Int) -> Bool {
  @someone_aboard_says(second, logger => logger.must_rule_out(second, @profile.allowed))
}

// The shipment is out of range, and no log allows any band but this one.
pub spec fn Shipment.must_be_in(self, second: Int, band: Band) -> Bool {
  @must_be_out(second)
    and not any other in @profile.bands { other != band and @may_show(second, other.range) }
}

// These count the trip's seconds, so a second counts once however many loggers saw it.
pub spec fn Shipment.least_time_in(self, band: Band) -> Int {
  @trip.each_second().count(second => @must_be_in(second, band))
}

pub spec fn Shipment.most_time_in(self, band: Band) -> Int {
  @trip.each_second().count(second => @may_be_in(second, band))
}

// `said` has, for each logger, the seconds at which its log says something. The one at `index` is
// believed while it's surely aboard, or is swapping with one that says the same.
spec fn Shipment.is_believed(self, index: Int, said: [TimeSet], second: Int) -> Bool {
  said.size == @loggers.size
    and 0 <= index < said.size
    and said[index].has(second)
    and (@loggers[index].leg.must_be_aboard(second) or any at, other in @loggers {
      @loggers[index].is_swapping_with(other, second) and said[at].has(second)
    })
}

fn Shipment.when_believed(self, index: Int, said: [TimeSet], during: Span) -> TimeSet {
  require said.size == @loggers.size, 0 <= index < said.size
  claim every second: Int {
    result.has(second) == (during.has(second) and @is_believed(index, said, second))
  }

  logger = @loggers[index]
  alone = said[index].within(logger.leg.surely_aboard(during))

  // Looking for partners is slow among thousands of loggers.
  if logger.leg.left is none and logger.leg.replaces is none { return alone }

  var paired = List<TimeSet>()
  for at, other in @loggers {
    invariant every second: Int {
      is_paired = any i in 0..at {
        logger.is_swapping_with(@loggers[i], second) and said[i].has(second)
      }

      (during.has(second) and said[index].has(second) and is_paired)
        == any set in paired { set.has(second) }
    }

    window = logger.swap_with(other) else continue
    paired.push(said[index].intersection(said[at], window.within(during)))
  }

  alone.union(TimeSet.union_of(paired))
}

fn Shipment.when_each_is_believed(self, said: [TimeSet], during: Span) -> List<TimeSet> {
  require said.size == @loggers.size
  claim result.size == @loggers.size and every index, set in result {
    every second: Int {
      set.has(second) == (during.has(second) and @is_believed(index, said, second))
    }
  }

  List.filled_by(@loggers.size, index => @when_believed(index, said, during))
}

// Returns the seconds that each logger covers, whatever the clock errors and handover times.
pub fn Shipment.coverage(self, during: Span) -> List<TimeSet> {
  @when_each_is_believed(@loggers.map(logger => logger.surely_covers()), during)
}

// Returns the seconds of the trip that some clock errors and handover times would leave uncovered.
pub fn Shipment.gaps(self) -> TimeSet {
  claim every second: Int {
    result.has(second) == (@trip.has(second) and @may_be_uncovered(second))
  }

  TimeSet.union_of(@coverage(@trip)).complement(@trip)
}

// Returns the seconds of the trip at which no logger or swapping pair is surely aboard.
pub fn Shipment.unattended(self) -> TimeSet {
  claim every second: Int {
    result.has(second) == (@trip.has(second) and not @someone_aboard_says(second, _ => true))
  }

  whole_trip = List.filled(@loggers.size, TimeSet.of([@trip]))
  TimeSet.union_of(@when_each_is_believed(whole_trip, @trip)).complement(@trip)
}

// Returns the seconds of the trip at which some logger might show `range`.
pub fn Shipment.excursions(self, range: Range) -> TimeSet {
  claim every second: Int {
    result.has(second) == (@trip.has(second) and @may_show(second, range))
  }

  TimeSet.union_of(@loggers.map(logger => logger.might_show(range, @trip)))
}

fn Shipment.excursions_in_any(self, bands: [Band]) -> TimeSet {
  claim every second: Int {
    result.has(second)
      == (@trip.has(second) and any band in bands { @may_show(second, band.range) })
  }

  TimeSet.union_of(bands.map(band => @excursions(band.range)))
}

// One logger is enough, since another that stayed in range may have been in a better spot.
fn Shipment.surely_out(self) -> TimeSet {
  claim every second: Int {
    result.has(second) == (@trip.has(second) and @must_be_out(second))
  }

  logged = @loggers.map(logger => logger.surely_rules_out(@profile.allowed))
  TimeSet.union_of(@when_each_is_believed(logged, @trip))
}

// Decides whether the gaps are charged to this band. In a gap, the product may pass through all
// that's between the allowed range and its surroundings, or a band that a log shows.
pub fn Shipment.gap_charge(self, band: Band) -> GapCharge {
  claim (result is :spared) == @spares(band)
  claim (result is :widened_to) == (@is_beyond_ambient(band) and not @spares(band))

  ambient = @ambient else return :within_reach
  allowed = @profile.allowed
  reach = Range { low: min(allowed.low, ambient.low), high: max(allowed.high, ambient.high) }
  if reach.meets(band.range) { return :within_reach }
  if @excursions(@profile.outward_from(band)).is_empty() { :spared } else { :widened_to }
}

fn Shipment.charge(self, band: Band) -> Charge {
  claim result.band == band
  claim result.spent.least == @least_time_in(band)
  claim result.spent.most == @most_time_in(band)

  elsewhere = @excursions_in_any(@profile.bands.filter(other => other != band))
  least = @surely_out().without(elsewhere, @trip).seconds_in(@trip)
  shown = @excursions(band.range)
  charged = if @gap_charge(band) is :spared { shown } else { shown.union(@gaps()) }
  Charge { band, spent: Spent { least, most: charged.seconds_in(@trip) } }
}

fn Shipment.total(self) -> Spent {
  claim result.least == @trip.each_second().count(second => @must_be_out(second))
  claim result.most == @trip.each_second().count(second => @may_be_out(second))

  Spent {
    least: @surely_out().seconds_in(@trip),
    most: @excursions_in_any(@profile.bands).union(@gaps()).seconds_in(@trip),
  }
}

pub spec fn Assessment.is_of(self, shipment: Shipment) -> Bool {
  @charges.map(charge => charge.band) == shipment.profile.bands and every charge in @charges {
    charge.spent.least == shipment.least_time_in(charge.band)
      and charge.spent.most == shipment.most_time_in(charge.band)
  }
}

pub fn Shipment.assess(self) -> Assessment {
  claim result.is_of(self)
  claim result.is_released() == every band in @profile.bands { @most_time_in(band) <= band.budget }

  Assessment { charges: @profile.bands.map(band => @charge(band)), total: @total() }
}

// The same shipment if every stamp were right, for showing what clock error adds.
pub fn Shipment.with_exact_clocks(self) -> Shipment {
  Shipment { ..self, loggers: @loggers.map(logger => Logger { ..logger, clock_error: 0 }) }
}
