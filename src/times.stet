// Times and lengths of time as people write them. Fractions of a second are refused, since
// rounding one would be a clock error that nobody stated.
import time

pub data Instant { second: Int }

pub Instant is Shown {
  fn text(self) -> Text { "{time.Timestamp.of(Moment.from_seconds(@second))}" }
}

pub Instant is FromText {
  misfit = "must be a time in whole seconds with its zone, such as 2027-01-04T08:00:00Z"

  fn read(text: Str) -> Instant? {
    if decimal_places(text) > 0 { return none }
    (second, 0) = (try time.Timestamp.read(text)).to_parts() else return none
    Instant { second }
  }
}

pub data Length { seconds: Size }

pub Length is Shown {
  fn text(self) -> Text { length_text(@seconds) }
}

pub Length is FromText {
  misfit = "must be a length of time in whole seconds, such as 0s, 90s or 1h30m"

  fn read(text: Str) -> Length? {
    duration = try time.parse_duration(text)
    if may_be_rounded(text) or duration.micros() % 1_000_000 != 0 { return none }
    Length { seconds: try Size.of(duration.seconds()) }
  }
}

const digits = ascii_set("0123456789")
const around_units = ascii_set("0123456789. ")

// Returns the most that any number in the text has, apart from trailing zeros.
fn decimal_places(text: Str) -> Int {
  fractions = text.split('.').list()[1..].map(rest => {
    fraction = rest.bytes[..rest.bytes.skip(0, digits)]
    if fraction.find_last_where(digit => digit != '0') is some(last) { last + 1 } else { 0 }
  })

  fractions.max() else 0
}

// A Duration drops whatever is below a microsecond, which a long fraction or a small unit can give.
fn may_be_rounded(length: Str) -> Bool {
  places = decimal_places(length)
  units = length.split_in(around_units).filter_map(unit => time.parse_duration("1{unit}"))
  places > 6 or units.any(unit => unit.micros() < 10.pow(places))
}

// Budgets are usually stated in hours, so there are no days.
pub fn length_text(seconds: Size) -> Text {
  if seconds == 0 { return "0s" }
  parts = [(seconds / 3600, "h"), (seconds / 60 % 60, "m"), (seconds % 60, "s")]
  parts.filter(((count, _)) => count > 0).map(((count, unit)) => "{count}{unit}").join(" ")
}
