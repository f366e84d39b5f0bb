// A slow, plain model of the command, from README.md. For each tick of the trip, it tries all that
// the clocks could show together, for each set of loggers that could be aboard. It uses none of the
// program's code, and has to stay that way.
import random
import ./drawn { Ambient, Drawn, Handover, Log, Point, Side, degrees }

fn Drawn.zone_of(self, temperature: Int) -> Int {
  @warmer.edges.count(edge => temperature > edge) - @colder.edges.count(edge => temperature < edge)
}

fn Drawn.zones(self) -> List<Int> {
  List.filled_by(@colder.edges.size + 1 + @warmer.edges.size, i => i - @colder.edges.size)
}

fn Drawn.bands(self) -> List<Int> { @zones().filter(zone => zone != 0) }

fn Drawn.budget(self, zone: Int) -> Int {
  budgets = if zone > 0 { @warmer.budgets } else { @colder.budgets }
  budgets.get(zone.abs() - 1) else 0
}

fn Drawn.band_name(self, zone: Int) -> Text {
  (edges, side, way) = if zone > 0 {
    (@warmer.edges, "above", "up")
  } else {
    (@colder.edges, "below", "down")
  }

  far = if edges.get(zone.abs()) is some(edge) { " {way} to {degrees(edge)}" } else { "" }
  "{side} {degrees(edges[zone.abs() - 1])}{far} °C"
}

// What a log says at one stamp. By default, there are no zones.
data View { is_covered: Bool = false, low: Int = 1, high: Int = 0 }

fn View.has(self, zone: Int) -> Bool { @low <= zone <= @high }

// Past an end that's out of range, a log is in a silence between that reading and an allowed one.
fn Drawn.view_beyond(self, end: Point) -> View {
  zone = @zone_of(end.temperature)
  if zone == 0 { View {} } else { View { low: min(zone, 0), high: max(zone, 0) } }
}

fn Drawn.view(self, log: Log, stamp: Int) -> View {
  at = log.points.find_where(point => point.stamp > stamp) else return @view_beyond(log.last())
  before = log.points.get(at - 1) else return @view_beyond(log.first())
  after = log.points[at]
  (a, b) = (@zone_of(before.temperature), @zone_of(after.temperature))
  View {
    is_covered: after.stamp - before.stamp <= log.max_interval,
    low: min(a, b),
    high: max(a, b),
  }
}

fn Drawn.views(self, log: Log, time: Int) -> List<View> {
  var views = List<View>()
  for stamp in time - log.clock_error..=time + log.clock_error {
    _ = views.push_unique(@view(log, stamp))
  }

  views
}

// Returns the bands that a gap isn't charged to, if it can reach these zones.
fn Drawn.bands_beyond(self, reached: [Int]) -> List<Int> {
  @bands().filter(zone => not reached.any(far => 0 < zone <= far or far <= zone < 0))
}

fn Drawn.ambient_zones(self, ambient: Ambient) -> List<Int> {
  [@zone_of(ambient.low), @zone_of(ambient.high)]
}

fn Drawn.spared(self) -> List<Int> {
  ambient = @ambient else return []
  @bands_beyond(@ambient_zones(ambient) + @bands().filter(zone => @seen(zone).has(true)))
}

fn allows(views: [View], zone: Int, spared: [Int]) -> Bool {
  if not views.any(view => view.is_covered) and not spared.has(zone) { return true }
  is_seen_out = views.any(view => view.is_covered and not view.has(0))
  views.any(view => view.has(zone)) and not (is_seen_out and zone == 0)
}

// Returns each answer that there may be to whether the handover has happened by this tick.
fn Handover.is_over(self, time: Int) -> List<Bool> {
  List.filled_by(@latest - @earliest + 1, i => @earliest + i <= time)
}

fn Log.could_be(self, is_aboard: Bool, time: Int) -> Bool {
  joinings = @joined?.is_over(time) else [true]
  leavings = @left?.is_over(time) else [false]
  joinings.any(has_joined => leavings.any(has_left => is_aboard == (has_joined and not has_left)))
}

fn Log.is_taking_over(self, other: Log, time: Int) -> Bool {
  @replaces == other.name and other.left is some(swap) and swap.earliest <= time < swap.latest
}

// Returns each set of loggers that could be all that's aboard at this tick, as indexes.
fn Drawn.crews(self, time: Int) -> List<List<Int>> {
  var crews: List<List<Int>> = [[]]
  for i, log in @logs {
    with_it = crews.map(crew => crew + [i])
    if not log.could_be(is_aboard: false, time: time) { crews.clear() }
    if log.could_be(is_aboard: true, time: time) { crews.append(with_it) }
  }

  for i, log in @logs {
    for j, other in @logs {
      if log.is_taking_over(other, time) { crews.retain(crew => crew.has(i) or crew.has(j)) }
    }
  }

  crews
}

fn Drawn.views_together(self, crew: [Int], time: Int) -> List<List<View>> {
  var together: List<List<View>> = [[]]
  for i in crew {
    views = @views(@logs[i], time)
    together = together.flat_map(others => views.map(view => others + [view]))
  }

  together
}

// Returns the zones that the shipment may be in, for each tick of the trip.
fn Drawn.possible(self) -> List<List<Int>> {
  spared = @spared()
  List.filled_by(@arrival, time => {
    together = @crews(time).flat_map(crew => @views_together(crew, time))
    @zones().filter(zone => together.any(views => allows(views, zone, spared)))
  })
}

fn most(possible: [List<Int>], zone: Int) -> Int { possible.count(zones => zones.has(zone)) }

// Draws a shipment whose budgets are just met, have room to spare, or are just or far too small.
pub fn draw_with_budgets(edit rng: random.Rng, has_handovers: Bool, has_ambient: Bool) -> Drawn {
  var shipment = drawn.draw(edit rng, has_handovers)
  if has_ambient { shipment.ambient = shipment.draw_ambient(edit rng) }
  possible = shipment.possible()
  shipment.colder.budgets = draw_budgets(edit rng, shipment.colder, -1, possible)
  shipment.warmer.budgets = draw_budgets(edit rng, shipment.warmer, 1, possible)
  shipment
}

fn draw_budgets(
  edit rng: random.Rng,
  side: Side,
  direction: Int,
  possible: [List<Int>],
) -> List<Int> {
  List.filled_by(side.edges.size - Int(rng.below(4) == 0), i => {
    spent = most(possible, direction * (i + 1))
    match rng.below(10) {
      0 => max(spent - 1, 0)
      1 => rng.below(spent / 4 + 1)
      2..=6 => spent
      else => spent + rng.below(9)
    }
  })
}

fn Drawn.standing(self, zone: Int, least: Int, spent: Int) -> Text {
  budget = @budget(zone)
  if least > budget { return "OVER by at least {@length(least - budget)}" }
  if spent > budget { return "MAY BE OVER by {@length(spent - budget)}" }
  if spent > 0 { "at least {@length(budget - spent)} left" } else { "nothing spent" }
}

fn Drawn.budget_lines(self, possible: [List<Int>]) -> List<Text> {
  var lines: List<Text> = ["Band Budget Least Most Standing"]
  for zone in @bands() {
    (least, spent) = (possible.count(zones => zones == [zone]), most(possible, zone))
    figures = [@budget(zone), least, spent].map(ticks => @length(ticks)).join(" ")
    lines.push("{@band_name(zone)} {figures} {@standing(zone, least, spent)}")
  }

  // The total is the same with or without the ambient temperatures.
  unlimited = if @ambient is none { possible } else { Drawn { ..self, ambient: none }.possible() }
  surely_out = unlimited.count(zones => not zones.has(0))
  maybe_out = unlimited.count(zones => zones != [0])
  lines + ["Total out of range {@length(surely_out)} {@length(maybe_out)}"]
}

fn Drawn.with_exact_clocks(self) -> Drawn {
  Drawn { ..self, logs: @logs.map(log => Log { ..log, clock_error: 0 }) }
}

fn Drawn.may_see(self, log: Log, time: Int, zone: Int) -> Bool {
  log.could_be(is_aboard: true, time: time) and @views(log, time).any(view => view.has(zone))
}

fn Drawn.is_sure_to_cover(self, log: Log, time: Int) -> Bool {
  @views(log, time).all(view => view.is_covered)
}

// These two have an item for each tick of the trip.
fn Drawn.seen(self, zone: Int) -> List<Bool> {
  List.filled_by(@arrival, time => @logs.any(log => @may_see(log, time, zone)))
}

fn Drawn.uncovered(self) -> List<Bool> {
  List.filled_by(@arrival, time => {
    @crews(time).any(crew => not crew.any(i => @is_sure_to_cover(@logs[i], time)))
  })
}

fn Drawn.hold_lines(self, possible: [List<Int>]) -> List<Text> {
  exact = @with_exact_clocks()
  as_stamped = exact.possible()
  var lines: List<Text> = ["Held for Readings + Gaps + Clock error = Most Budget"]
  for zone in @bands() {
    (spent, with_gaps) = (most(possible, zone), most(as_stamped, zone))
    if spent <= @budget(zone) { continue }
    readings = exact.seen(zone).count(is_seen => is_seen)
    figures = [readings, with_gaps - readings, spent - with_gaps, spent, @budget(zone)]
    lines.push("{@band_name(zone)} {figures.map(ticks => @length(ticks)).join(" ")}")
  }

  if @bands().all(zone => most(as_stamped, zone) <= @budget(zone)) {
    lines.push("Clock error decides this: with exact clocks, every budget would be met.")
  }

  if @uncovered().has(true) {
    lines.push(
      if @ambient is none {
        "In a gap the temperature could be anything, so every band is charged for it."
      } else {
        "A gap is charged to every band that the ambient temperatures can reach."
      }
    )
  }

  lines
}

// Returns where the run of trues that starts at this tick ends, if one does start there.
fn run_from(flags: [Bool], start: Int) -> Int? {
  if not flags[start] or flags.get(start - 1) == true { return none }
  start + (flags[start..].find(false) else flags.size - start)
}

fn Drawn.listed_logs(self) -> List<Log> {
  @logs.sorted_by(log => (log.first().stamp, log.name[..]))
}

fn Drawn.names_where(self, is_named: fn(Log) -> Bool) -> List<Text> {
  @listed_logs().filter(is_named).map(log => log.name)
}

fn Drawn.covers_alone_or_paired(self, log: Log, time: Int) -> Bool {
  partners =
    @logs.filter(other => log.is_taking_over(other, time) or other.is_taking_over(log, time))
  @is_sure_to_cover(log, time)
    and (not log.could_be(is_aboard: false, time: time)
      or partners.any(other => @is_sure_to_cover(other, time)))
}

fn Drawn.gap_name(self, start: Int, end: Int) -> Text {
  for time in start..end {
    if @crews(time).any(crew => crew.is_empty()) { return "gap with no logger aboard" }
  }

  is_visible = @with_exact_clocks().uncovered()[start..end].has(true)
  if is_visible { "gap in the logs" } else { "gap hidden by clock error" }
}

fn Drawn.gap_text(self, start: Int, end: Int) -> Text {
  var text = @gap_name(start, end)
  for (word, time) in [("after", start - 1), ("before", end)] {
    names = @names_where(log => @covers_alone_or_paired(log, time))
    if not names.is_empty() { text += ", {word} {names.join(" and ")}" }
  }

  text
}

fn Drawn.excursion_text(self, zone: Int, start: Int, end: Int) -> Text {
  times = List.filled_by(end - start, i => start + i)
  names = @names_where(log => times.any(time => @may_see(log, time, zone)))
  "{@band_name(zone)}: {names.join(", ")}"
}

fn Drawn.stretch(self, start: Int, end: Int) -> Text {
  "{@time(start)} {@time(end)} {@length(end - start)}"
}

fn Drawn.timeline_lines(self) -> List<Text> {
  sightings = @bands().map(zone => (zone, @seen(zone)))
  uncovered = @uncovered()
  var lines = List<Text>()
  for start in 0..@arrival {
    for (zone, seen) in sightings {
      end = run_from(seen, start) else continue
      lines.push("{@stretch(start, end)} {@excursion_text(zone, start, end)}")
    }

    end = run_from(uncovered, start) else continue
    lines.push("{@stretch(start, end)} {@gap_text(start, end)}")
  }

  if lines.is_empty() {
    return ["The whole trip was covered and in range, whatever the clocks."]
  }

  lines.insert(0, "Earliest start Latest end Up to What may have happened")
  lines
}

fn Drawn.logger_lines(self) -> List<Text> {
  var lines: List<Text> = ["Logger First reading Last reading Clock error Max interval"]
  for log in @listed_logs() {
    ends = "{@time(log.first().stamp)} {@time(log.last().stamp)}"
    lines.push("{log.name} {ends} {@length(log.clock_error)} {@length(log.max_interval)}")
  }

  for log in @listed_logs() {
    aboard = @times_aboard(log)
    if @zone_of(log.first().temperature) != 0
        and aboard.any(time => time - log.clock_error < log.first().stamp) {
      is_late = log.joined is some(joining) and joining.earliest > 0
      words = if is_late { "when it joined" } else { "at departure" }
      lines.push("{log.name} begins out of range, so its excursion may have begun {words}.")
    }

    if @zone_of(log.last().temperature) != 0
        and aboard.any(time => time + log.clock_error >= log.last().stamp) {
      is_early = log.left is some(leaving) and leaving.latest < @arrival
      words = if is_early { "until it left" } else { "until arrival" }
      lines.push("{log.name} ends out of range, so its excursion may have lasted {words}.")
    }
  }

  lines
}

fn Drawn.times_aboard(self, log: Log) -> List<Int> {
  List.filled_by(@arrival, time => time).filter(time => log.could_be(is_aboard: true, time: time))
}

fn Drawn.handover_figures(self, handover: Handover, beyond: [Point]) -> Text {
  out_of_range = beyond.count(point => @zone_of(point.temperature) != 0)
  "{@time(handover.earliest)} {@time(handover.latest)} {beyond.size} {out_of_range}"
}

fn Drawn.handover_lines(self) -> List<Text> {
  if @logs.all(log => log.joined is none and log.left is none) { return [] }

  var lines: List<Text> = ["Handover Earliest Latest Readings beyond Out of range"]
  for log in @listed_logs() {
    if log.joined is some(joining) {
      beyond = log.points.filter(point => point.stamp + log.clock_error < joining.earliest)
      lines.push("{log.name} joined {@handover_figures(joining, beyond)}")
    }

    if log.left is some(leaving) {
      beyond = log.points.filter(point => point.stamp - log.clock_error > leaving.latest)
      lines.push("{log.name} left {@handover_figures(leaving, beyond)}")
    }
  }

  lines
}

fn Log.may_be_running(self, time: Int) -> Bool {
  for stamp in time - @clock_error..=time + @clock_error {
    if @first().stamp <= stamp < @last().stamp { return true }
  }

  false
}

fn Drawn.complaint(self, log: Log) -> Text? {
  if log.joined is some(joining)
      and log.left is some(leaving)
      and joining.latest >= leaving.earliest {
    return "{log.name} has a leg whose latest joining isn't before its earliest leaving"
  }

  if log.listed_size is some(size) and size != log.points.size {
    return "{log.name} is listed with {size} readings, but has {log.points.size}"
  }

  if not List.filled_by(@arrival, time => log.may_be_running(time)).has(true) {
    return "{log.name} lies outside the trip, whatever its clock error"
  }

  aboard = @times_aboard(log)
  if aboard.is_empty() { return "{log.name} has a leg that lies outside the trip" }
  if aboard.any(time => log.may_be_running(time)) { return none }
  "{log.name} lies outside its leg, whatever its clock error"
}

// The lines of the report have single spaces between their columns. If there's no verdict, there's
// a complaint for each thing that's at fault, and the command gives one of them.
pub data Outcome { exit_code: Int, lines: List<Text> = [], complaints: List<Text> = [] }

pub fn outcome(shipment: Drawn) -> Outcome {
  var complaints = shipment.logs.filter_map(log => shipment.complaint(log))
  if shipment.ambient is some(ambient)
      and [ambient.low, ambient.high].all(end => shipment.zone_of(end) == 0) {
    complaints.push(`"ambient" must reach outside the allowed range, or a gap would be free`)
  }

  if not complaints.is_empty() { return Outcome { exit_code: 2, complaints } }

  possible = shipment.possible()
  is_held = shipment.bands().any(zone => most(possible, zone) > shipment.budget(zone))
  var lines: List<Text> = [
    if is_held { "HOLD: drawn" } else { "RELEASE: drawn" },
    "Trip: {shipment.time(0)} to {shipment.time(shipment.arrival)} ({shipment.length(shipment.arrival)})",
    "Allowed: {degrees(shipment.colder.edges[0])} to {degrees(shipment.warmer.edges[0])} °C",
  ]
  if shipment.ambient is some(ambient) {
    is_widened = shipment.spared() != shipment.bands_beyond(shipment.ambient_zones(ambient))
    ending = if is_widened { ", widened to the bands that the logs show" } else { "" }
    lines.push("Ambient: {degrees(ambient.low)} to {degrees(ambient.high)} °C{ending}")
  }

  lines.append(shipment.budget_lines(possible))
  if is_held { lines.append(shipment.hold_lines(possible)) }
  lines.append(shipment.timeline_lines())
  lines.append(shipment.logger_lines())
  lines.append(shipment.handover_lines())
  Outcome { exit_code: Int(is_held), lines }
}
