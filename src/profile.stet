// A product's stability profile: the allowed temperatures, and a budget for every other one.

pub type Degrees = Decimal(4)
const absolute_zero: Degrees = -273.15
const hottest: Degrees = Degrees.units(Int.max_value())

// The difference between a temperature and the next one up.
const tick: Degrees = 0.0001

pub type Celsius = Degrees where it >= absolute_zero, "can't be below absolute zero"

pub fn degrees(temperature: Degrees) -> Text { temperature.text().without_trailing_zeros() }

// Both ends are included.
pub data Range { low: Celsius, high: Celsius } where low <= high

pub spec fn Range.has(self, temperature: Celsius) -> Bool { @low <= temperature <= @high }

pub fn Range.meets(self, other: Range) -> Bool {
  claim result == any temperature: Celsius { @has(temperature) and other.has(temperature) }

  @low <= other.high and other.low <= @high
}

// The budget is in seconds.
pub data Band { range: Range, budget: Size }

// A band as the reviewer gives it: it runs outward from the one before, as far as `edge`, or
// without end if there's none. So bands can't overlap or leave a hole.
pub data Step { edge: Celsius?, budget: Size }

pub table ProfileError | message: Str {
  allowed_is_backward  | `"allowed" has its "low" above its "high"`
  colder_out_of_order  | `each band in "colder" must reach below the allowed range and the band before it`
  warmer_out_of_order  | `each band in "warmer" must reach above the allowed range and the band before it`
}

pub ProfileError is Shown {
  fn text(self) -> Text { @message }
}

spec fn are_rising(bands: [Band]) -> Bool {
  every i, band in bands {
    every j in 0..i { bands[j].range.high < band.range.low }
  }
}

pub spec fn has_band(bands: [Band], temperature: Celsius) -> Bool {
  any band in bands { band.range.has(temperature) }
}

pub type Profile { pub readonly allowed: Range, pub readonly bands: List<Band> }
  // Each temperature is either allowed or in exactly one band.
  claim are_rising(@bands)
  claim every temperature: Celsius { has_band(@bands, temperature) != @allowed.has(temperature) }

// Temperatures beyond the last step on either side get a band with no budget.
pub fn Profile.new(low: Celsius, high: Celsius, colder: [Step], warmer: [Step]) -> Profile {
  claim if succeeds { result.allowed.low == low and result.allowed.high == high }

  if low > high { fail ProfileError.allowed_is_backward }
  bands = bands_below(low, colder) + bands_above(high, warmer)
  Profile { allowed: Range { low, high }, bands }
}

fn bands_below(low: Celsius, steps: [Step]) -> List<Band> {
  claim if succeeds { are_rising(result) }
  claim if succeeds {
    every t: Celsius { has_band(result, t) == (t < low) }
  }

  var bands = List<Band>(), reached = low
  for step in steps {
    edge: Celsius = step.edge else absolute_zero
    if edge >= reached { fail ProfileError.colder_out_of_order }
    bands.insert(0, Band { range: Range { low: edge, high: reached - tick }, budget: step.budget })
    reached = edge
  }

  if reached > absolute_zero {
    bands.insert(0, Band { range: Range { low: absolute_zero, high: reached - tick }, budget: 0 })
  }

  bands
}

fn bands_above(high: Celsius, steps: [Step]) -> List<Band> {
  claim if succeeds { are_rising(result) }
  claim if succeeds {
    every t: Celsius { has_band(result, t) == (t > high) }
  }

  var bands = List<Band>(), reached = high
  for step in steps {
    edge: Celsius = step.edge else hottest
    if edge <= reached { fail ProfileError.warmer_out_of_order }
    bands.push(Band { range: Range { low: reached + tick, high: edge }, budget: step.budget })
    reached = edge
  }

  if reached < hottest {
    bands.push(Band { range: Range { low: reached + tick, high: hottest }, budget: 0 })
  }

  bands
}

pub fn Profile.name_of(self, band: Band) -> Text {
  Range { low, high } = band.range
  if low > @allowed.high {
    far_edge = if high == hottest { "" } else { " up to {degrees(high)}" }
    "above {degrees(low - tick)}{far_edge} °C"
  } else {
    far_edge = if low == absolute_zero { "" } else { " down to {degrees(low)}" }
    "below {degrees(high + tick)}{far_edge} °C"
  }
}
