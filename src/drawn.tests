// Draws a shipment from a seed, and writes its files. It uses none of the program's code.
import random

// A temperature is in ten-thousandths of a degree. A time is a number of ticks after departure.
pub data Point { stamp: Int, temperature: Int }

pub data Handover { earliest: Int, latest: Int }

// A log that replaces another has that one's leaving as `joined`, though its entry won't say so.
pub data Log {
  name: Text,
  clock_error: Int,
  max_interval: Int,
  points: List<Point>,
  listed_size: Int?,
  joined: Handover? = none,
  left: Handover? = none,
  replaces: Text? = none,
}

pub fn Log.first(self) -> Point { @points[0] }

pub fn Log.last(self) -> Point { @points[@points.size - 1] }

// Zone 0 is the allowed range, 1 is the first band above it, and -1 is the first below. An edge is
// the last temperature of a zone, going outward, so each side has a band for each of its edges.
pub data Side { edges: List<Int>, budgets: List<Int> }

pub data Ambient { low: Int, high: Int }

pub data Drawn {
  tick: Int,
  arrival: Int,
  colder: Side,
  warmer: Side,
  logs: List<Log>,
  ambient: Ambient? = none,
}

fn between(edit rng: random.Rng, low: Int, high: Int) -> Int { low + rng.below(high - low + 1) }

fn one_of<T: Copy>(edit rng: random.Rng, options: [T]) -> T { options[rng.below(options.size)] }

// The budgets are left empty, so that they can be set close to what's spent.
pub fn draw(edit rng: random.Rng, has_handovers: Bool) -> Drawn {
  arrival = between(edit rng, 1, 90)
  low = one_of(edit rng, [20_000, -250_000, 0])
  high = low + one_of(edit rng, [60_000, 60_000, 0])
  colder = draw_side(edit rng, low, -1)
  warmer = draw_side(edit rng, high, 1)

  var unusual = List<Int>()
  for edge in colder.edges + warmer.edges { unusual.extend([edge - 1, edge, edge + 1]) }

  // The legs hand over with a gap or an overlap, and sometimes a logger goes all the way.
  var names: List<Text> = ["air.csv", "van.csv", "ship.csv", "box.csv"], logs = List<Log>()
  rng.shuffle(edit names)
  legs = between(edit rng, 1, 3)
  for leg in 0..legs + rng.below(2) {
    (from, to) = if leg == legs {
      (0, arrival)
    } else {
      (arrival * leg / legs, arrival * (leg + 1) / legs)
    }

    spare = if has_handovers { one_of(edit rng, [0, 4, 15]) } else { 0 }
    usual = between(edit rng, low, high)
    var log = draw_log(edit rng, names[leg], from - spare, to + spare, usual, unusual)
    if has_handovers { add_handovers(edit rng, edit log, from, to, logs) }
    logs.push(log)
  }

  if rng.below(8) == 0 {
    move_away(edit rng, edit logs[rng.below(logs.size)], arrival)
  }

  Drawn { tick: one_of(edit rng, [1, 60, 1801]), arrival, colder, warmer, logs }
}

// Each end is on an edge, next to one, or well away from it.
pub fn Drawn.draw_ambient(self, edit rng: random.Rng) -> Ambient {
  ends = (@colder.edges + @warmer.edges).flat_map(
    edge => [-10_000, -1, 0, 1, 10_000].map(offset => edge + offset)
  )
  (a, b) = (one_of(edit rng, ends), one_of(edit rng, ends))
  Ambient { low: min(a, b), high: max(a, b) }
}

fn add_handovers(edit rng: random.Rng, edit log: Log, from: Int, to: Int, earlier: [Log]) {
  if rng.below(5) > 0 { log.left = draw_handover(edit rng, to) }
  if rng.below(3) > 0 { log.joined = draw_handover(edit rng, from) }

  // It mostly replaces the logger before it, and sometimes the one before that.
  replaced = earlier.get(earlier.size - one_of(edit rng, [1, 1, 2])) else return
  leaving = replaced.left else return
  if leaving.latest < to - 4 and rng.below(4) > 0 {
    log.replaces = replaced.name
    log.joined = leaving
  }
}

fn draw_handover(edit rng: random.Rng, near: Int) -> Handover {
  reach = if rng.below(20) == 0 { 60 } else { 3 }
  earliest = near + between(edit rng, -reach, reach) - 1
  Handover { earliest, latest: earliest + one_of(edit rng, [0, 1, 3, 6]) }
}

// Moves the log to where it only just reaches the trip, only just misses it, or is far from it.
fn move_away(edit rng: random.Rng, edit log: Log, arrival: Int) {
  distance = log.clock_error + one_of(edit rng, [-1, 0, 1, 100])
  shift = if rng.below(2) == 0 {
    -distance - log.last().stamp
  } else {
    arrival + distance - log.first().stamp
  }

  for edit point in log.points { point.stamp += shift }
}

fn draw_side(edit rng: random.Rng, start: Int, direction: Int) -> Side {
  var edges: List<Int> = [start]
  for i in 0..rng.below(3) {
    edges.push(edges[i] + direction * one_of(edit rng, [1, 25_000, 70_000]))
  }

  Side { edges, budgets: [] }
}

fn draw_log(
  edit rng: random.Rng,
  name: Str,
  from: Int,
  to: Int,
  usual: Int,
  unusual: [Int],
) -> Log {
  clock_error = one_of(edit rng, [0, 1, 2, 3, 5, 9])
  max_interval = between(edit rng, 2, 12)
  steadiness = one_of(edit rng, [2, 5, 20])
  end = to + clock_error + between(edit rng, -3, 6)
  var stamp = from - clock_error - between(edit rng, -3, 6)
  var temperature = if rng.below(steadiness) == 0 { one_of(edit rng, unusual) } else { usual }
  var points = List<Point>()
  loop {
    points.push(Point { stamp, temperature })
    if points.size >= 2 and stamp >= end { break }
    stamp += if rng.below(20) == 0 { max_interval + 1 } else { between(edit rng, 1, max_interval) }
    if rng.below(steadiness) == 0 {
      temperature = one_of(edit rng, unusual)
    } else if rng.below(3) == 0 {
      temperature = usual
    }
  }

  listed_size: Int? = match rng.below(40) {
    0 => points.size + between(edit rng, 1, 3)
    1 => max(points.size - 1, 2)
    2..=20 => points.size
    else => none
  }

  Log { name, clock_error, max_interval, points, listed_size }
}

pub fn degrees(temperature: Int) -> Text {
  sign = if temperature < 0 { "-" } else { "" }
  (whole, part) = (temperature.abs() / 10_000, temperature.abs() % 10_000)
  var text = "{sign}{whole}.{part.zero_pad(4)}"
  while text.ends_with("0") { _ = text.pop() }
  text.trim_suffix(".")
}

// Departure is at midnight on January 10.
pub fn Drawn.time(self, ticks: Int, zone: (Int, Str) = (0, "Z")) -> Text {
  second = 10 * 86_400 + ticks * @tick + zone.0
  clock = [second / 3600 % 24, second / 60 % 60, second % 60].map(part => part.zero_pad(2))
  "2027-01-{(second / 86_400).zero_pad(2)}T{clock.join(":")}{zone.1}"
}

pub fn Drawn.length(self, ticks: Int) -> Text {
  seconds = ticks * @tick
  var text = ""
  if seconds >= 3600 { text += " {seconds / 3600}h" }
  if seconds % 3600 >= 60 { text += " {seconds % 3600 / 60}m" }
  if seconds % 60 > 0 or seconds == 0 { text += " {seconds % 60}s" }
  text.trim()
}

fn draw_zone(edit rng: random.Rng) -> (Int, Str) {
  match rng.below(3) {
    0 => (0, "Z")
    1 => (19_800, "+05:30")
    else => (-28_800, "-08:00")
  }
}

pub fn Drawn.log_text(self, log: Log, edit rng: random.Rng) -> Text {
  is_export = rng.below(2) == 0
  var text: Text = if is_export { "celsius,note,time\r\n" } else { "time,celsius\n" }
  for point in log.points {
    (time, celsius) = (@time(point.stamp, draw_zone(edit rng)), degrees(point.temperature))
    text += if is_export { "{celsius},\"7, 9\",{time}\r\n" } else { "{time},{celsius}\n" }
  }

  text
}

fn Drawn.bands_text(self, side: Side, field: Str) -> Text {
  var bands = List<Text>()
  for i, budget in side.budgets {
    edge = if side.edges.get(i + 1) is some(next) { "\"{field}\": {degrees(next)}, " } else { "" }
    bands.push("\{{edge}\"budget\": \"{@length(budget)}\"}")
  }

  bands.join(", ")
}

fn Drawn.handover_text(self, field: Str, handover: Handover?) -> Text {
  Handover { earliest, latest } = handover else return ""
  if earliest == latest { return ", \"{field}\": \"{@time(earliest)}\"" }
  ", \"{field}\": [\"{@time(earliest, (19_800, "+05:30"))}\", \"{@time(latest)}\"]"
}

fn Drawn.leg_text(self, log: Log) -> Text {
  leaving = @handover_text("left", log.left)
  replaced = log.replaces else return @handover_text("joined", log.joined) + leaving
  ", \"replaces\": \"{replaced}\"{leaving}"
}

fn Drawn.logger_text(self, log: Log) -> Text {
  readings = if log.listed_size is some(size) { ", \"readings\": {size}" } else { "" }
  """
    \{"file": "{log.name}", "clock_error": "{@length(log.clock_error)}",
     "max_interval": "{log.max_interval * @tick}s"{readings}{@leg_text(log)}}
    """
}

fn Drawn.ambient_text(self) -> Text {
  Ambient { low, high } = @ambient else return ""
  ", \"ambient\": \{\"low\": {degrees(low)}, \"high\": {degrees(high)}}"
}

pub fn Drawn.shipment_text(self, edit rng: random.Rng) -> Text {
  var loggers = @logs.map(log => @logger_text(log))
  rng.shuffle(edit loggers)
  """
    \{"shipment": "drawn",
     "departed": "{@time(0, draw_zone(edit rng))}", "arrived": "{@time(@arrival, draw_zone(edit rng))}",
     "allowed": \{"low": {degrees(@colder.edges[0])}, "high": {degrees(@warmer.edges[0])}},
     "colder": [{@bands_text(@colder, "down_to")}],
     "warmer": [{@bands_text(@warmer, "up_to")}],
     "loggers": [{loggers.join(", ")}]{@ambient_text()}}
    """
}
