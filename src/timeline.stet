// Lists each stretch of the trip that may be a gap or an excursion, with the loggers to look at.
import ./profile { Band }
import ./shipment { Shipment }
import ./spans { Span, TimeSet }

// A gap has no band, since it's listed once, whichever bands it's charged to.
pub data Event { span: Span, band: Band?, description: Text }

pub spec fn lists(events: [Event], band: Band?, second: Int) -> Bool {
  any event in events { event.band == band and event.span.has(second) }
}

// Each second that may be a gap or an excursion is listed as that, and no other second is.
pub spec fn is_timeline_of(listed: [Event], shipment: Shipment) -> Bool {
  has_the_gaps = every second: Int {
    lists(listed, none, second) == (shipment.trip.has(second) and shipment.may_be_uncovered(second))
  }

  has_the_gaps and every band in shipment.profile.bands {
    every second: Int {
      lists(listed, band, second)
        == (shipment.trip.has(second) and shipment.may_show(second, band.range))
    }
  }
}

pub spec fn charges(listed: [Event], shipment: Shipment, band: Band, second: Int) -> Bool {
  lists(listed, band, second) or (lists(listed, none, second) and not shipment.spares(band))
}

// A band's excursions, and the gaps unless it's spared, are all the time that's charged to it.
pub proof fn timeline_adds_up_to_the_most(listed: [Event], shipment: Shipment) {
  require is_timeline_of(listed, shipment)
  claim every charge in shipment.assess().charges {
    charge.spent.most
      == shipment.trip.each_second().count(second => charges(listed, shipment, charge.band, second))
  }

  prove every band in shipment.profile.bands {
    shipment.most_time_in(band)
      == shipment.trip.each_second().count(second => charges(listed, shipment, band, second))
  }
}

// Returns them in the order that they may have started.
pub fn events(shipment: Shipment) -> List<Event> {
  claim is_timeline_of(result, shipment)

  seen = shipment.profile.bands.flat_map(band => excursions(shipment, band))
  prove every band in shipment.profile.bands {
    every second: Int {
      lists(seen, band, second)
        == (shipment.trip.has(second) and shipment.may_show(second, band.range))
    }
  }

  in_order(seen, gaps(shipment))
}

fn in_order(first: [Event], other: [Event]) -> List<Event> {
  claim every band: Band? {
    every second: Int {
      lists(result, band, second) == (lists(first, band, second) or lists(other, band, second))
    }
  }

  (first + other).sorted_by(event => event.span.start)
}

fn excursions(shipment: Shipment, band: Band) -> List<Event> {
  claim every event in result { event.band == band }
  claim every second: Int {
    lists(result, band, second)
      == (shipment.trip.has(second) and shipment.may_show(second, band.range))
  }

  sightings = shipment.loggers.map(logger => logger.might_show(band.range, shipment.trip))
  shipment.excursions(band.range).spans.map(span => {
    witnesses = names_during(shipment, sightings, span).join(", ")
    Event { span, band, description: "{shipment.profile.name_of(band)}: {witnesses}" }
  })
}

fn gaps(shipment: Shipment) -> List<Event> {
  claim every event in result { event.band is none }
  claim every second: Int {
    lists(result, none, second) == (shipment.trip.has(second) and shipment.may_be_uncovered(second))
  }

  // A gap's neighbor may be the second before the trip, or the one after it.
  coverage = shipment.coverage(Span { start: shipment.trip.start - 1, end: shipment.trip.end + 1 })
  unattended = shipment.unattended()
  visible = shipment.with_exact_clocks().gaps()
  shipment.gaps().spans.map(span => {
    var description: Text = if unattended.overlaps(span) {
      "gap with no logger aboard"
    } else if visible.overlaps(span) {
      "gap in the logs"
    } else {
      "gap hidden by clock error"
    }

    stopped = names_during(shipment, coverage, Span { start: span.start - 1, end: span.start })
    started = names_during(shipment, coverage, Span { start: span.end, end: span.end + 1 })
    if not stopped.is_empty() { description += ", after {stopped.join(" and ")}" }
    if not started.is_empty() { description += ", before {started.join(" and ")}" }
    Event { span, band: none, description }
  })
}

// `times` has a set for each logger.
fn names_during(shipment: Shipment, times: [TimeSet], span: Span) -> List<Text> {
  var names = List<Text>()
  for i, logger in shipment.loggers {
    if times[i].overlaps(span) { names.push(logger.name) }
  }

  names
}
