// Lists each stretch of the trip that's charged to a budget, with the loggers to look at.
import ./shipment { Shipment }
import ./spans { Span, TimeSet }

pub data Event { span: Span, description: Text }

// Returns them in the order that they may have started.
pub fn events(shipment: Shipment) -> List<Event> {
  (excursions(shipment) + gaps(shipment)).sorted_by(event => event.span.start)
}

fn excursions(shipment: Shipment) -> List<Event> {
  var found = List<Event>()
  for band in shipment.profile.bands {
    sightings = shipment.loggers.map(logger => (logger.name, logger.might_show(band.range)))
    for whole in shipment.excursions(band.range).spans {
      span = whole.within(shipment.trip)
      if span.seconds() == 0 { continue }
      witnesses = names_during(sightings, span).join(", ")
      found.push(Event { span, description: "{shipment.profile.name_of(band)}: {witnesses}" })
    }
  }

  found
}

fn gaps(shipment: Shipment) -> List<Event> {
  coverage = shipment.loggers.map(logger => (logger.name, logger.surely_covers()))
  visible = shipment.with_exact_clocks().gaps()
  shipment.gaps().spans.map(span => {
    var description: Text = if visible.overlaps(span) {
      "gap in the logs"
    } else {
      "gap hidden by clock error"
    }

    stopped = names_during(coverage, Span { start: span.start - 1, end: span.start })
    started = names_during(coverage, Span { start: span.end, end: span.end + 1 })
    if not stopped.is_empty() { description += ", after {stopped.join(" and ")}" }
    if not started.is_empty() { description += ", before {started.join(" and ")}" }
    Event { span, description }
  })
}

fn names_during(named_times: [(Text, TimeSet)], span: Span) -> List<Text> {
  var names = List<Text>()
  for (name, times) in named_times {
    if times.overlaps(span) { names.push(name) }
  }

  names
}
