test "a time needs a zone, and is shown in UTC" {
  expect Instant.read("1970-01-01T02:01:00.000+02:00") == Instant { second: 60 }
  expect Instant { second: 60 }.text() == "1970-01-01T00:01:00Z"
  expect Instant.read(
    each("2027-01-04T08:00:00", "2027-01-04T08:00:00.5Z", "2027-02-30T08:00:00Z", "")
  ) is none
}

test "a length needs a unit, and can't be negative" {
  expect Length.read(each("1h30m", "90m", "1.5h", "1h 30m")) == Length { seconds: 5400 }
  expect Length.read(each("5", "-1m", "1.5s", "1 month", "")) is none
}

expect length_text(72 * 3600 + 5) == "72h 5s"

test "a length reads back as it was written" (seconds: u32) {
  expect Length.read(length_text(seconds)) == Length { seconds }
}

test "a fraction that's too fine for the parser isn't dropped" {
  expect Length.read(each("4m0.0000009s", "999ns", "0.000277778h")) is none
  expect Instant.read("2027-01-04T08:00:00.0000000009Z") is none
}

test "a length is read exactly or refused, in any unit and to any number of places" {
  (unit, nanos) = each(
    ("ns", 1),
    ("us", 1000),
    ("µs", 1000),
    ("ms", 1_000_000),
    ("s", 1_000_000_000),
    (" mins", 60_000_000_000),
    ("h", 3_600_000_000_000),
  )
  (whole, digit, places) = (each(0, 1, 1_000_000), each(0, 1, 5), each(1..16))
  length = Length.read("{whole}.{digit.zero_pad(places)}{unit}")

  // Both are counted in the same tiny unit.
  scale = i128(10.pow(places))
  (written, second) = ((whole * scale + digit) * nanos, scale * 1_000_000_000)
  if written % second != 0 {
    expect length is none
  } else if length is not none or unit != "ns" {
    expect length == Length { seconds: Int(written / second) }
  }
}

test "a time's fraction has to be all zeros, however long it is" {
  zeros = "0".repeat(each(1..20))
  expect Instant.read("1970-01-01T00:01:00.{zeros}Z") == Instant { second: 60 }
  expect Instant.read("1970-01-01T00:01:00{each(".", ",")}{zeros}1Z") is none
}
