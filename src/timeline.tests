import ./logger { Logger, logger_with }
import ./profile { Profile }

fn listed(loggers: [Logger]) -> List<Text> {
  trip = Span { start: 0, end: 100 }
  shipment = Shipment { name: "s", trip, profile: Profile(2, 8, [], []), loggers }
  events(shipment).map(event => "{event.span.start}-{event.span.end} {event.description}")
}

test "a gap that the stamps show is told from one that they may hide" {
  first = logger_with([(10, 5), (50, 5)], clock_error: 2, max_interval: 60, name: "a")
  other = logger_with([(49, 5), (100, 5)], clock_error: 2, max_interval: 60, name: "b")
  expect listed([first, other]) == [
    "0-12 gap in the logs, before a",
    "48-51 gap hidden by clock error, after a, before b",
    "98-100 gap hidden by clock error, after b",
  ]
}

test "an excursion is listed once with all who saw it, and only inside the trip" {
  first = logger_with(
    [(-30, 0), (-20, 5), (-10, 9), (20, 5), (80, 5), (110, 1)],
    clock_error: 2,
    max_interval: 60,
    name: "a",
  )
  other = logger_with([(10, 9), (30, 5), (90, 5)], clock_error: 2, max_interval: 60, name: "b")
  expect listed([first, other]) == ["0-32 above 8 °C: a, b", "78-100 below 2 °C: a"]
}
