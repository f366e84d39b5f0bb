import ./logger { Logger, Reading }
import ./profile { Celsius, Profile, Range }

fn logger(name: Str, log: [(Int, Celsius)]) -> Logger {
  readings = log.map(((stamp, temperature)) => Reading { stamp, temperature })
  Logger(name, 2, 60, readings, Range { low: 2, high: 8 })
}

fn listed(loggers: [Logger]) -> List<Text> {
  trip = Span { start: 0, end: 100 }
  shipment = Shipment { name: "s", trip, profile: Profile(2, 8, [], []), loggers }
  events(shipment).map(event => "{event.span.start}-{event.span.end} {event.description}")
}

test "a gap that the stamps show is told from one that they may hide" {
  expect listed([logger("a", [(10, 5), (50, 5)]), logger("b", [(49, 5), (100, 5)])]) == [
    "0-12 gap in the logs, before a",
    "48-51 gap hidden by clock error, after a, before b",
    "98-100 gap hidden by clock error, after b",
  ]
}

test "an excursion is listed once with all who saw it, and only inside the trip" {
  first = logger("a", [(-30, 0), (-20, 5), (-10, 9), (20, 5), (80, 5), (110, 1)])
  other = logger("b", [(10, 9), (30, 5), (90, 5)])
  expect listed([first, other]) == ["0-32 above 8 °C: a, b", "78-100 below 2 °C: a"]
}
