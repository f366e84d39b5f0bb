// Words an assessment for the reviewer.
import printf
import unicode
import ./profile { degrees }
import ./shipment { Assessment, Charge, Shipment }
import ./times { Instant, length_text }

pub fn write(shipment: Shipment, assessment: Assessment) -> Text {
  [heading(shipment, assessment), budget_table(shipment, assessment)].join("\n")
}

fn heading(shipment: Shipment, assessment: Assessment) -> Text {
  verdict = if assessment.is_released() { "RELEASE" } else { "HOLD" }
  trip = shipment.trip
  allowed = shipment.profile.allowed
  """
    {verdict}: {printf.replace_control_chars(shipment.name)}
    Trip: {time_text(trip.start)} to {time_text(trip.end)} ({length_text(trip.seconds())})
    Allowed: {degrees(allowed.low)} to {degrees(allowed.high)} °C

    """
}

fn budget_table(shipment: Shipment, assessment: Assessment) -> Text {
  var rows: List<List<Text>> = [["Band", "Budget", "Least", "Most", "Standing"]]
  for charge in assessment.charges {
    rows.push([
      shipment.profile.name_of(charge.band),
      length_text(charge.band.budget),
      length_text(charge.spent.least),
      length_text(charge.spent.most),
      standing(charge),
    ])
  }

  total = assessment.total
  rows.push(["Total out of range", "", length_text(total.least), length_text(total.most)])
  unicode.format_table(rows, [:left, :right, :right, :right])
}

fn standing(charge: Charge) -> Text {
  budget = charge.band.budget
  if not charge.could_be_over() {
    "at least {length_text(budget - charge.spent.most)} left"
  } else if charge.spent.least > budget {
    "OVER by at least {length_text(charge.spent.least - budget)}"
  } else {
    "MAY BE OVER by {length_text(charge.spent.most - budget)}"
  }
}

fn time_text(second: Int) -> Text { Instant { second }.text() }
