// Matches each log to its entry in the shipment file by name, and works out its leg.
import ./description { Handover, LoggerEntry }
import ./leg { Leg, Window, are_in_order }
import ./logger { Reading }

// `file` is a name without its folder, and `contents` is all of its bytes.
pub data Log { file: Text, contents: List<u8>, readings: List<Reading> }

pub data Pair { log: read Log, entry: read LoggerEntry, leg: Leg }

pub type PairingError =
  | listed_twice(file: Text)
  | given_twice(file: Text)
  | not_given(file: Text)
  | not_listed(file: Text)
  | joins_twice(file: Text)
  | replaces_unlisted(file: Text, replaced: Text)
  | replaced_never_left(file: Text, replaced: Text)
  | backward_leg(file: Text)

pub PairingError is Shown {
  fn text(self) -> Text {
    match self {
      :listed_twice(file) => "{file} is listed twice in \"loggers\""
      :given_twice(file) => "two of the logs are named {file}"
      :not_given(file) => "{file} is listed in \"loggers\", but that log wasn't given"
      :not_listed(file) => "the log {file} was given, but isn't listed in \"loggers\""
      :joins_twice(file) => "{file} has both \"joined\" and \"replaces\""
      :replaces_unlisted(file, replaced) =>
        "{file} replaces {replaced}, which isn't listed in \"loggers\""
      :replaced_never_left(file, replaced) => "{file} replaces {replaced}, which has no \"left\""
      :backward_leg(file) =>
        "{file} has a leg whose latest joining isn't before its earliest leaving"
    }
  }
}

// The logs that are given are just those that are listed, once each.
pub spec fn match_up(entries: [LoggerEntry], logs: [Log]) -> Bool {
  every entry in entries {
    entries.count(other => other.file == entry.file) == 1
      and logs.count(log => log.file == entry.file) == 1
  }
    and every log in logs {
      any entry in entries { entry.file == log.file }
    }
}

pub spec fn is_given_as(window: Window?, handover: Handover?) -> Bool {
  Window { earliest, latest } = window else return handover is none
  (handover is some(:at(time)) and earliest == time.second and latest == time.second)
    or (handover is some(:between(ends))
      and earliest == ends[0].second
      and latest == ends[1].second)
}

// The leg has the entry's own windows, except that a replacement joins when the other logger left.
pub spec fn is_leg_of(leg: Leg, entry: LoggerEntry, entries: [LoggerEntry]) -> Bool {
  has_its_joining = if entry.replaces is some(replaced) {
    entry.joined is none and any other in entries {
      other.file == replaced and other.left is not none and is_given_as(leg.joined, other.left)
    }
  } else {
    is_given_as(leg.joined, entry.joined)
  }

  has_its_joining and is_given_as(leg.left, entry.left) and leg.replaces == entry.replaces
}

pub spec fn gives_a_leg(entry: LoggerEntry, entries: [LoggerEntry]) -> Bool {
  any leg: Leg { is_leg_of(leg, entry, entries) }
}

// The pair has the one entry that's listed under its log's name, and that entry's leg.
pub spec fn Pair.is_listed_in(self, entries: [LoggerEntry]) -> Bool {
  @entry.file == @log.file and is_leg_of(@leg, @entry, entries) and every other in entries {
    if other.file == @log.file { other == @entry }
  }
}

// Returns a pair for each log, in the logs' order.
pub fn pair_up(entries: [LoggerEntry], logs: [Log]) -> List<Pair> {
  claim succeeds
    == (match_up(entries, logs) and every entry in entries { gives_a_leg(entry, entries) })
  claim if succeeds {
    result.size == logs.size
      and every i, pair in result { pair.log == logs[i] and pair.is_listed_in(entries) }
  }

  for entry in entries {
    file = entry.file
    if entries.count(other => other.file == file) > 1 { fail PairingError.listed_twice(file) }
    given = logs.count(log => log.file == file)
    if given == 0 { fail PairingError.not_given(file) }
    if given > 1 { fail PairingError.given_twice(file) }
  }

  logs.map(log => {
    entry = entry_for(log.file, entries) else fail PairingError.not_listed(log.file)
    Pair { log, entry, leg: leg_of(entry, entries) }
  })
}

pub fn entry_for(file: Str, entries: [LoggerEntry]) -> read LoggerEntry? {
  entries.first_where(entry => entry.file == file)
}

fn leg_of(entry: LoggerEntry, entries: [LoggerEntry]) -> Leg {
  proved require every i, a in entries {
    every j, b in entries {
      if a.file == b.file { i == j }
    }
  }

  claim succeeds == gives_a_leg(entry, entries)
  claim if succeeds { is_leg_of(result, entry, entries) }

  joined = joining_of(entry, entries)
  left = entry.left?.window()
  if not are_in_order(joined, left) { fail PairingError.backward_leg(entry.file) }
  Leg { joined, left, replaces: entry.replaces }
}

fn joining_of(entry: LoggerEntry, entries: [LoggerEntry]) -> Window? {
  name = entry.replaces else return entry.joined?.window()
  if entry.joined is not none { fail PairingError.joins_twice(entry.file) }
  replaced = entry_for(name, entries) else fail PairingError.replaces_unlisted(entry.file, name)
  left = replaced.left else fail PairingError.replaced_never_left(entry.file, name)
  left.window()
}
