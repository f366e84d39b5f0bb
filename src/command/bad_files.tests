// A file that's missing, damaged or ambiguous gets no verdict.
import server/scenarios { CommandResult, read_file, run_command, write_file }
import ./sample { Logger, Shipment, log, no_verdict, steady, van, van_then_air }

test "bad input gets no verdict, and the message names the file" with scenarios {
  van_then_air.with_files(() => {
    expect run_command("s.json lost.csv") == no_verdict("lost.csv: no such file or folder")
    expect run_command("s.json van.csv")
      == no_verdict(`s.json: air.csv is listed in "loggers", but that log wasn't given`)

    write_file("van.csv", log(["08:00 5", "07:00 5"]))
    expect run_command(van_then_air.arguments())
      == no_verdict("van.csv: line 3: the time isn't later than the one before it")
  })
}

test "each kind of doubtful shipment file gets no verdict, and says why" with scenarios {
  (shipment, reason) = each(
    (Shipment { ..van_then_air, arrived: "08:00" }, `"arrived" must be later than "departed"`),
    (Shipment { ..van_then_air, loggers: [van, van] }, `van.csv is listed twice in "loggers"`),
    (
      Shipment { ..van_then_air, allowed: `{"low": 9, "high": 8}` },
      `"allowed" has its "low" above its "high"`,
    ),
    (
      Shipment { ..van_then_air, warmer: `[{"up_to": 8, "budget": "2h"}]` },
      `each band in "warmer" must reach above the allowed range and the band before it`,
    ),
    (
      Shipment { ..van_then_air, colder: `[{"down_to": 2, "budget": "2h"}]` },
      `each band in "colder" must reach below the allowed range and the band before it`,
    ),
  )
  expect shipment.review() == no_verdict("s.json: {reason}")
}

// The other log covers the whole trip, so that nothing but this one can keep it from release.
fn review_with(text: Str) -> CommandResult {
  Shipment {
    loggers: [Logger { file: "a.csv", log: text }, Logger { file: "b.csv", log: steady }],
  }.review()
}

test "each kind of doubtful log gets no verdict, and says why" with scenarios {
  (text, reason) = each(
    ("", "a log needs at least two readings"),
    (
      log(["08:00 5", "09:00 5"]).trim(),
      "the last line has no line break, so the file may have been cut short",
    ),
    (
      log(["08:00 5,9", "09:00 5,9"], header: "time,celsius,celsius"),
      `two columns have the same name, on line 1: "celsius" and "celsius"`,
    ),
  )
  expect review_with(text) == no_verdict("a.csv: {reason}")
}

test "a log with a second probe gets no verdict" with scenarios {
  text = log(["08:00 5,5", "08:30 5,50", "09:00 5,5"], header: "time,celsius,celsius2")
  expect review_with(text)
    == no_verdict(`a.csv: the column "celsius2" may hold temperatures, but only "celsius" is read`)
}

test "a temperature that a decimal comma has moved or split gets no verdict" with scenarios {
  (header, sound, spilled) =
    each(("time,humidity,celsius,", "45,5,", "45,5,-20"), ("time,celsius,", "5,", "8,9°"))
  text = log(["08:00 {sound}", "08:15 {sound}", "08:30 {spilled}", "09:00 {sound}"], header)
  expect review_with(text) == no_verdict(
    "a.csv: line 4: a column with no name isn't blank, so a decimal comma may have split a number"
  )
}

test "a log whose frozen readings were overwritten with zero bytes gets no verdict" with scenarios {
  var text = "time,celsius,serial\n"
  for minute in 480..=540 {
    time = "2027-03-01T{(minute / 60).zero_pad(2)}:{(minute % 60).zero_pad(2)}:00Z"
    text += "{time},{if 508 <= minute <= 514 { "-3.0" } else { "5.0" }},SN12345678\n"
  }

  expect review_with(text).exit_code == 1
  expect review_with("{text[..1024]}{"\u{0}".repeat(512)}{text[1536..]}")
    == no_verdict("a.csv: line 29: there's a control character, so the file may be damaged")
}

// Unless its number of readings is listed, a log that's cut at the end of a line is just shorter.
test "a file that's cut short or zeroed from any byte, or has a bad byte there, gets no verdict"
    with scenarios {
  van_then_air.with_files(() => {
    file = each("s.json", "van.csv")
    whole = (read_file(file) else panic("it was just written")).into_bytes()
    for at in 0..whole.size {
      var damaged: List<List<u8>> = [
        whole[..at] + List.filled(whole.size - at, u8(0)),
        whole[..at] + [u8(0xff)] + whole[at + 1..],
      ]
      if file == "s.json" or whole.get(at - 1) != '\n' { damaged.push(whole[..at]) }
      for bytes in damaged {
        write_file(file, bytes)
        outcome = run_command(van_then_air.arguments())
        expect (at, outcome.exit_code, outcome.stdout) == (at, 2, "")
      }
    }
  })
}

test "files that only just escape each refusal get their verdict" with scenarios {
  var a = ",time,celsius,note,\r\n"
  for row, time in ["08:00", "08:15", "08:30"] {
    a += "{row},2027-03-01T{time}:00Z,5,serial\t1, \r\n"
  }

  shipment = Shipment {
    ambient: `{"low": 2, "high": 8.0001}`,
    colder: `[{"down_to": 0, "budget": "1h"}]`,
    warmer: `[{"up_to": 15, "budget": "2h"}, {"up_to": 25, "budget": "1h"}]`,
    max_interval: "15m",
    loggers: [
      Logger { file: "a.csv", log: a },
      Logger { file: "b.csv", log: a.replace("serial\t1", "serial\t2") },
    ],
  }

  expect shipment.review() == CommandResult {
    stdout: """
      RELEASE: T
      Trip: 2027-03-01T08:00:00Z to 2027-03-01T09:00:00Z (1h)
      Allowed: 2 to 8 °C
      Ambient: 2 to 8.0001 °C

      Band                  Budget  Least  Most  Standing
      below 0 °C                0s     0s    0s  nothing spent
      below 2 down to 0 °C      1h     0s    0s  nothing spent
      above 8 up to 15 °C       2h     0s   30m  at least 1h 30m left
      above 15 up to 25 °C      1h     0s    0s  nothing spent
      above 25 °C               0s     0s    0s  nothing spent
      Total out of range               0s   30m

      Earliest start        Latest end            Up to  What may have happened
      2027-03-01T08:30:00Z  2027-03-01T09:00:00Z    30m  gap in the logs, after a.csv and b.csv

      Logger  First reading         Last reading          Clock error  Max interval
      a.csv   2027-03-01T08:00:00Z  2027-03-01T08:30:00Z           0s           15m
      b.csv   2027-03-01T08:00:00Z  2027-03-01T08:30:00Z           0s           15m

      """,
  }
}

test "a spreadsheet's export, with row numbers and blank columns, gets its verdict" with scenarios {
  var export = "\u{feff} ,Time, CELSIUS, , \r\n"
  for i, row in ["09:00 5", "09:15 5", "09:30 8.5", "09:45 5", "10:00 5"] {
    export += "{i + 1},2027-03-01T{row.replace(" ", ":00+01:00, ")}, , \r\n"
  }

  shipment = Shipment {
    colder: `[{"down_to": 0, "budget": "60m"}]`,
    warmer: `[{"up_to": 15, "budget": "120m"}, {"up_to": 25, "budget": "60m"}]`,
    max_interval: "15m",
    loggers: [Logger { file: "a.csv", log: export }],
  }

  expect shipment.review() == CommandResult {
    stdout: """
      RELEASE: T
      Trip: 2027-03-01T08:00:00Z to 2027-03-01T09:00:00Z (1h)
      Allowed: 2 to 8 °C

      Band                  Budget  Least  Most  Standing
      below 0 °C                0s     0s    0s  nothing spent
      below 2 down to 0 °C      1h     0s    0s  nothing spent
      above 8 up to 15 °C       2h     0s   30m  at least 1h 30m left
      above 15 up to 25 °C      1h     0s    0s  nothing spent
      above 25 °C               0s     0s    0s  nothing spent
      Total out of range               0s   30m

      Earliest start        Latest end            Up to  What may have happened
      2027-03-01T08:15:00Z  2027-03-01T08:45:00Z    30m  above 8 up to 15 °C: a.csv

      Logger  First reading         Last reading          Clock error  Max interval
      a.csv   2027-03-01T08:00:00Z  2027-03-01T09:00:00Z           0s           15m

      """,
  }
}
