// A product's stability profile: the allowed temperatures, and a budget for every other one.

pub type Degrees = Decimal(4)
const absolute_zero: Degrees = -273.15
const hottest: Degrees = Degrees.units(Int.max_value())

// The difference between a temperature and the next one up.
const tick: Degrees = 0.0001

pub type Celsius = Degrees where it >= absolute_zero, "can't be below absolute zero"

// Returns the coldest temperature that's wanted, for proofs that have to name one.
pub spec fn coldest(is_wanted: fn(Celsius) -> Bool) -> Celsius? {
  claim if result is some(found) {
    is_wanted(found)
  } else {
    every t: Celsius { not is_wanted(t) }
  }

  coldest_from(absolute_zero, is_wanted)
}

spec fn coldest_from(from: Celsius, is_wanted: fn(Celsius) -> Bool) -> Celsius? {
  decreases hottest.units - from.units
  claim if result is some(found) {
    is_wanted(found)
  } else {
    every t: Celsius { t < from or not is_wanted(t) }
  }

  if is_wanted(from) {
    from
  } else if from == hottest {
    none
  } else {
    coldest_from(from + tick, is_wanted)
  }
}

pub fn degrees(temperature: Degrees) -> Text { temperature.text().without_trailing_zeros() }

// Both ends are included.
pub data Range { low: Celsius, high: Celsius } where low <= high

pub spec fn Range.has(self, temperature: Celsius) -> Bool { @low <= temperature <= @high }

pub fn Range.meets(self, other: Range) -> Bool {
  claim result == any temperature: Celsius { @has(temperature) and other.has(temperature) }

  @low <= other.high and other.low <= @high
}

pub fn Range.is_inside(self, other: Range) -> Bool { other.low <= @low and @high <= other.high }

// The budget is in seconds.
pub data Band { range: Range, budget: Size }

// A band as the reviewer gives it: it runs outward from the one before, as far as `edge`, or
// without end if there's none. So bands can't overlap or leave a hole.
pub data Step { edge: Celsius?, budget: Size }

pub table ProfileError | message: Str {
  allowed_is_backward  | `"allowed" has its "low" above its "high"`
  colder_out_of_order  | `each band in "colder" must reach below the allowed range and the band before it`
  warmer_out_of_order  | `each band in "warmer" must reach above the allowed range and the band before it`
}

pub ProfileError is Shown {
  fn text(self) -> Text { @message }
}

spec fn are_rising(bands: [Band]) -> Bool {
  every i, band in bands {
    every j in 0..i { bands[j].range.high < band.range.low }
  }
}

pub spec fn has_band(bands: [Band], temperature: Celsius) -> Bool {
  any band in bands { band.range.has(temperature) }
}

pub type Profile { pub readonly allowed: Range, pub readonly bands: List<Band> }
  // Each temperature is either allowed or in exactly one band.
  claim are_rising(@bands)
  claim every temperature: Celsius { has_band(@bands, temperature) != @allowed.has(temperature) }

// Where the first `count` steps end, going outward from `start`. `no_end` stands for a missing
// edge.
spec fn reach(start: Celsius, steps: [Step], count: Int, no_end: Celsius) -> Celsius {
  if 0 < count <= steps.size { steps[count - 1].edge else no_end } else { start }
}

spec fn run_down(low: Celsius, steps: [Step]) -> Bool {
  every i in 0..steps.size {
    reach(low, steps, i + 1, absolute_zero) < reach(low, steps, i, absolute_zero)
  }
}

spec fn run_up(high: Celsius, steps: [Step]) -> Bool {
  every i in 0..steps.size {
    reach(high, steps, i + 1, hottest) > reach(high, steps, i, hottest)
  }
}

// The band is just what one of the steps reaches, with that step's budget, or it's all that lies
// beyond them, with none.
spec fn is_given_below(band: Band, low: Celsius, steps: [Step]) -> Bool {
  any i in 0..=steps.size {
    step = steps.get(i) else Step { edge: none, budget: 0 }
    band.budget == step.budget
      and band.range.low == (step.edge else absolute_zero)
      and band.range.high + tick == reach(low, steps, i, absolute_zero)
  }
}

spec fn is_given_above(band: Band, high: Celsius, steps: [Step]) -> Bool {
  any i in 0..=steps.size {
    step = steps.get(i) else Step { edge: none, budget: 0 }
    band.budget == step.budget
      and band.range.high == (step.edge else hottest)
      and band.range.low - tick == reach(high, steps, i, hottest)
  }
}

// This is the profile that the reviewer gave. None of the steps can be missing from it, since every
// temperature that isn't allowed has a band.
pub spec fn Profile.is_given_by(
  self,
  low: Celsius,
  high: Celsius,
  colder: [Step],
  warmer: [Step],
) -> Bool {
  @allowed.low == low and @allowed.high == high and every band in @bands {
    is_given_below(band, low, colder) or is_given_above(band, high, warmer)
  }
}

// Temperatures beyond the last step on either side get a band with no budget.
pub fn Profile.new(low: Celsius, high: Celsius, colder: [Step], warmer: [Step]) -> Profile {
  claim succeeds == (low <= high and run_down(low, colder) and run_up(high, warmer))
  claim if succeeds { result.is_given_by(low, high, colder, warmer) }

  if low > high { fail ProfileError.allowed_is_backward }
  bands = bands_below(low, colder) + bands_above(high, warmer)
  Profile { allowed: Range { low, high }, bands }
}

fn bands_below(low: Celsius, steps: [Step]) -> List<Band> {
  claim if succeeds { are_rising(result) }
  claim if succeeds {
    every t: Celsius { has_band(result, t) == (t < low) }
  }

  claim succeeds == run_down(low, steps)
  claim if succeeds {
    every band in result { is_given_below(band, low, steps) }
  }

  var bands = List<Band>(), reached = low
  for at, step in steps {
    invariant reached == reach(low, steps, at, absolute_zero)

    edge: Celsius = step.edge else absolute_zero
    if edge >= reached { fail ProfileError.colder_out_of_order }
    bands.insert(0, Band { range: Range { low: edge, high: reached - tick }, budget: step.budget })
    reached = edge
  }

  if reached > absolute_zero {
    bands.insert(0, Band { range: Range { low: absolute_zero, high: reached - tick }, budget: 0 })
  }

  bands
}

fn bands_above(high: Celsius, steps: [Step]) -> List<Band> {
  claim if succeeds { are_rising(result) }
  claim if succeeds {
    every t: Celsius { has_band(result, t) == (t > high) }
  }

  claim succeeds == run_up(high, steps)
  claim if succeeds {
    every band in result { is_given_above(band, high, steps) }
  }

  var bands = List<Band>(), reached = high
  for at, step in steps {
    invariant reached == reach(high, steps, at, hottest)

    edge: Celsius = step.edge else hottest
    if edge <= reached { fail ProfileError.warmer_out_of_order }
    bands.push(Band { range: Range { low: reached + tick, high: edge }, budget: step.budget })
    reached = edge
  }

  if reached < hottest {
    bands.push(Band { range: Range { low: reached + tick, high: hottest }, budget: 0 })
  }

  bands
}

// Returns the band's temperatures, and all that are further from the allowed range on that side.
pub fn Profile.outward_from(self, band: Band) -> Range {
  if band.range.low > @allowed.high {
    Range { low: band.range.low, high: hottest }
  } else {
    Range { low: absolute_zero, high: band.range.high }
  }
}

pub fn Profile.name_of(self, band: Band) -> Text {
  Range { low, high } = band.range
  if low > @allowed.high {
    far_edge = if high == hottest { "" } else { " up to {degrees(high)}" }
    "above {degrees(low - tick)}{far_edge} °C"
  } else {
    far_edge = if low == absolute_zero { "" } else { " down to {degrees(low)}" }
    "below {degrees(high + tick)}{far_edge} °C"
  }
}
