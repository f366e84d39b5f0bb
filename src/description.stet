// The shape of the shipment file's JSON.
import json { Json }
import ./leg { Window }
import ./profile { Celsius }
import ./times { Instant, Length }

pub data Description {
  shipment: Text,
  departed: Instant,
  arrived: Instant,
  allowed: Temperatures,
  ambient: Temperatures?,
  colder: List<ColderBand> = [],
  warmer: List<WarmerBand> = [],
  loggers: List<LoggerEntry>,
}

pub Description is Json { null_is_none = false }

pub data Temperatures is Json { low: Celsius, high: Celsius }
pub data ColderBand is Json { down_to: Celsius?, budget: Length }
pub data WarmerBand is Json { up_to: Celsius?, budget: Length }

pub type ReadingCount = Int where it >= 2

pub type Handover = at(Instant) | between(TwoTimes)

Handover is Json { tag = :untagged }

pub type TwoTimes = List<Instant>
  where it.size == 2 and it[0].second <= it[1].second,
    "must be two times, the earliest and then the latest"

pub fn Handover.window(self) -> Window {
  match self {
    :at(time) => Window { earliest: time.second, latest: time.second }
    :between(ends) => Window { earliest: ends[0].second, latest: ends[1].second }
  }
}

// The bounds have no defaults, since any default would trust a logger on the reviewer's behalf.
pub data LoggerEntry {
  file: Text,
  clock_error: Length,
  max_interval: Length,
  readings: ReadingCount?,
  joined: Handover?,
  left: Handover?,
  replaces: Text?,
}

LoggerEntry is Json { null_is_none = false }

// Returns the entries that can be made out in a file that hasn't been checked, and may yet be
// refused. This passes over unknown fields, so use it only to word another refusal.
pub fn unchecked_entries(text: Str) -> List<LoggerEntry> {
  json.try_decode<Description>(text)?.loggers else []
}
