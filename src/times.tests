test "a time needs a zone, and is shown in UTC" {
  expect Instant.read("1970-01-01T02:01:00.000+02:00") == Instant { second: 60 }
  expect Instant { second: 60 }.text() == "1970-01-01T00:01:00Z"
  expect Instant.read(
    each("2027-01-04T08:00:00", "2027-01-04T08:00:00.5Z", "2027-02-30T08:00:00Z", "")
  ) is none
}

test "a length needs a unit, and can't be negative" {
  expect Length.read(each("1h30m", "90m", "1.5h", "1h 30m")) == Length { seconds: 5400 }
  expect Length.read(each("5", "-1m", "1.5s", "1 month", "")) is none
}

expect length_text(72 * 3600 + 5) == "72h 5s"

test "a length reads back as it was written" (seconds: u32) {
  expect Length.read(length_text(seconds)) == Length { seconds }
}

test "a fraction that's too fine for the parser isn't dropped" {
  expect Length.read(each("4m0.0000009s", "999ns", "0.000277778h")) is none
  expect Instant.read("2027-01-04T08:00:00.0000000009Z") is none
}
