// The proofs show that the bounds are safe and are reached, but only as `fits` defines a history.
// This compares them with a model that doesn't use `fits`: on tiny shipments with no legs, it tries
// every way for two clocks to drift without running backward. Keep the model apart from the code.
import ../logger { Logger, Reading }
import ../profile { Profile, Step }
import ../shipment { Spent }
import ../spans { Span }

const trip_seconds = 4
const max_interval = 2

// A zone is an index into `samples`. Zone 1 is the allowed range.
type Zone = Int where 0 <= it <= 3
const samples: List<Celsius> = [0, 5, 10, 20]

type Wait = Int where 1 <= it <= 3
type Start = Int where -3 <= it <= 2
type ClockError = Int where 0 <= it <= 1
data Log { start: Start, error: ClockError, first: Zone, later: [(Wait, Zone); 4] }

fn Log.points(self) -> List<(Int, Int)> {
  var points: List<(Int, Int)> = [(@start, @first)]
  for (wait, zone) in @later { points.push((points[points.size - 1].0 + wait, zone)) }
  points
}

fn Log.logger(self) -> Logger {
  readings = @points().map(((stamp, zone)) => Reading { stamp, temperature: samples[zone] })
  Logger("a", @error, max_interval, readings, Range { low: 2, high: 8 })
}

// What a log says at one stamp. By default, there are no zones.
data View { is_covered: Bool = false, low: Int = 9, high: Int = 0 }

fn View.has(self, zone: Int) -> Bool { @low <= zone <= @high }

fn Log.view(self, stamp: Int) -> View {
  points = @points()
  for i in 1..points.size {
    ((from, a), (to, b)) = (points[i - 1], points[i])
    if from <= stamp < to {
      return View { is_covered: to - from <= max_interval, low: min(a, b), high: max(a, b) }
    }
  }

  (_, zone) = if stamp < @start { points[0] } else { points[points.size - 1] }
  if zone == 1 { View {} } else { View { low: min(zone, 1), high: max(zone, 1) } }
}

// Returns what the log says at each second of the trip, for every clock.
fn Log.timelines(self) -> List<List<View>> {
  var clocks: List<List<Int>> = [[]]
  for second in 0..trip_seconds {
    var longer = List<List<Int>>()
    for clock in clocks {
      for stamp in second - @error..=second + @error {
        if clock.all(earlier => earlier <= stamp) { longer.push(clock + [stamp]) }
      }
    }

    clocks = longer
  }

  var timelines = List<List<View>>()
  for clock in clocks { _ = timelines.push_unique(clock.map(stamp => @view(stamp))) }
  timelines
}

fn possible_zones(views: [View]) -> List<Int> {
  if not views.any(view => view.is_covered) { return [0, 1, 2, 3] }
  is_out = views.any(view => view.is_covered and not view.has(1))
  [0, 1, 2, 3].filter(zone => views.any(view => view.has(zone)) and not (is_out and zone == 1))
}

fn extremes(first: Log, other: Log, zones: [Int]) -> Spent {
  var spent = Spent { least: trip_seconds, most: 0 }
  other_timelines = other.timelines()
  for a in first.timelines() {
    for b in other_timelines {
      seconds = List.filled_by(trip_seconds, i => possible_zones([a[i], b[i]]))
      spent.least = min(spent.least, seconds.count(options => options.all(zone => zones.has(zone))))
      spent.most = max(spent.most, seconds.count(options => options.any(zone => zones.has(zone))))
    }
  }

  spent
}

test "some pair of clocks reaches each bound" (first: Log, other: Log) {
  assessment = Shipment {
    name: "s",
    trip: Span { start: 0, end: trip_seconds },
    profile: Profile(2, 8, [], [Step { edge: 15, budget: 0 }]),
    loggers: [first.logger(), other.logger()],
  }.assess()

  for i, zone in [0, 2, 3] {
    expect assessment.charges[i].spent == extremes(first, other, [zone])
  }

  expect assessment.total == extremes(first, other, [0, 2, 3])
}
