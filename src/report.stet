// Words an assessment for the reviewer.
import printf
import unicode
import ./timeline
import ./hold { Hold }
import ./leg { Window }
import ./logger { Tally }
import ./profile { Range, degrees }
import ./shipment { Assessment, Charge, Shipment }
import ./times { Instant, length_text }

pub spec fn opens_with_verdict(report: [u8], is_released: Bool) -> Bool {
  appears_at(report, if is_released { "RELEASE: " } else { "HOLD: " }, 0)
}

pub fn write(shipment: Shipment, assessment: Assessment) -> Text {
  proved require assessment.is_of(shipment)
  claim opens_with_verdict(result.bytes, assessment.is_released())

  var sections: List<Text> = [heading(shipment, assessment), budget_table(shipment, assessment)]
  if not assessment.is_released() {
    sections.push(reasons_to_hold(shipment, hold.explain(shipment, assessment)))
  }

  sections.push(timeline_table(shipment))
  sections.push(logger_table(shipment) + open_ends(shipment))
  if handover_table(shipment) is some(handovers) { sections.push(handovers) }
  sections.join("\n")
}

fn heading(shipment: Shipment, assessment: Assessment) -> Text {
  claim opens_with_verdict(result.bytes, assessment.is_released())

  verdict = if assessment.is_released() { "RELEASE" } else { "HOLD" }
  trip = shipment.trip
  """
    {verdict}: {printf.replace_control_chars(shipment.name)}
    Trip: {time_text(trip.start)} to {time_text(trip.end)} ({length_text(trip.seconds())})
    Allowed: {range_text(shipment.profile.allowed)}
    {ambient_line(shipment)}
    """
}

fn ambient_line(shipment: Shipment) -> Text {
  ambient = shipment.ambient else return ""
  is_widened = shipment.profile.bands.any(band => shipment.gap_charge(band) is :widened_to)
  ending = if is_widened { ", widened to the bands that the logs show" } else { "" }
  "Ambient: {range_text(ambient)}{ending}\n"
}

fn budget_table(shipment: Shipment, assessment: Assessment) -> Text {
  var rows: List<List<Text>> = [["Band", "Budget", "Least", "Most", "Standing"]]
  for charge in assessment.charges {
    rows.push([
      shipment.profile.name_of(charge.band),
      length_text(charge.band.budget),
      length_text(charge.spent.least),
      length_text(charge.spent.most),
      standing(charge),
    ])
  }

  total = assessment.total
  rows.push(["Total out of range", "", length_text(total.least), length_text(total.most)])
  unicode.format_table(rows, [:left, :right, :right, :right])
}

fn standing(charge: Charge) -> Text {
  budget = charge.band.budget
  if charge.spent.most == 0 {
    "nothing spent"
  } else if not charge.could_be_over() {
    "at least {length_text(budget - charge.spent.most)} left"
  } else if charge.spent.least > budget {
    "OVER by at least {length_text(charge.spent.least - budget)}"
  } else {
    "MAY BE OVER by {length_text(charge.spent.most - budget)}"
  }
}

fn reasons_to_hold(shipment: Shipment, held: Hold) -> Text {
  var rows: List<List<Text>> = [
    ["Held for", "Readings", "+ Gaps", "+ Clock error", "= Most", "Budget"],
  ]
  for reason in held.reasons {
    charge = reason.charge
    rows.push([
      shipment.profile.name_of(charge.band),
      length_text(reason.readings),
      length_text(reason.gaps),
      length_text(reason.clock_error),
      length_text(charge.spent.most),
      length_text(charge.band.budget),
    ])
  }

  var text = unicode.format_table(rows, [:left, :right, :right, :right, :right, :right])
  if held.is_decided_by_clock_error {
    text += "Clock error decides this: with exact clocks, every budget would be met.\n"
  }

  if not shipment.gaps().is_empty() {
    text += if shipment.ambient is none {
      "In a gap the temperature could be anything, so every band is charged for it.\n"
    } else {
      "A gap is charged to every band that the ambient temperatures can reach.\n"
    }
  }

  text
}

fn timeline_table(shipment: Shipment) -> Text {
  events = timeline.events(shipment)
  if events.is_empty() {
    return "The whole trip was covered and in range, whatever the clocks.\n"
  }

  var rows: List<List<Text>> = [["Earliest start", "Latest end", "Up to", "What may have happened"]]
  for event in events {
    span = event.span
    rows.push([
      time_text(span.start),
      time_text(span.end),
      length_text(span.seconds()),
      event.description,
    ])
  }

  unicode.format_table(rows, [:left, :left, :right])
}

fn logger_table(shipment: Shipment) -> Text {
  var rows: List<List<Text>> = [
    ["Logger", "First reading", "Last reading", "Clock error", "Max interval"],
  ]
  for logger in shipment.loggers {
    rows.push([
      logger.name,
      time_text(logger.first.stamp),
      time_text(logger.last.stamp),
      length_text(logger.clock_error),
      length_text(logger.max_interval),
    ])
  }

  unicode.format_table(rows, [:left, :left, :left, :right, :right])
}

fn open_ends(shipment: Shipment) -> Text {
  var text = ""
  for logger in shipment.loggers {
    name = printf.replace_control_chars(logger.name)
    aboard = logger.leg.maybe_aboard(shipment.trip)
    during = logger.stamps_during(aboard)
    if logger.first.beyond is not none and during.start < logger.first.stamp {
      start = if aboard.start > shipment.trip.start { "when it joined" } else { "at departure" }
      text += "{name} begins out of range, so its excursion may have begun {start}.\n"
    }

    if logger.last.beyond is not none and logger.last.stamp < during.end {
      end = if aboard.end < shipment.trip.end { "it left" } else { "arrival" }
      text += "{name} ends out of range, so its excursion may have lasted until {end}.\n"
    }
  }

  text
}

fn handover_table(shipment: Shipment) -> Text? {
  var rows = List<List<Text>>()
  for logger in shipment.loggers {
    if logger.leg.joined is some(window) {
      rows.push(handover_row("{logger.name} joined", window, logger.before_leg))
    }

    if logger.leg.left is some(window) {
      rows.push(handover_row("{logger.name} left", window, logger.after_leg))
    }
  }

  if rows.is_empty() { return none }
  rows.insert(0, ["Handover", "Earliest", "Latest", "Readings beyond", "Out of range"])
  unicode.format_table(rows, [:left, :left, :left, :right, :right])
}

fn handover_row(handover: Str, window: Window, beyond: Tally) -> List<Text> {
  [
    handover,
    time_text(window.earliest),
    time_text(window.latest),
    "{beyond.readings}",
    "{beyond.out_of_range}",
  ]
}

fn time_text(second: Int) -> Text { Instant { second }.text() }

fn range_text(range: Range) -> Text { "{degrees(range.low)} to {degrees(range.high)} °C" }
