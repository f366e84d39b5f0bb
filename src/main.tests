// These tests run the real main on a simulated machine.
import random
import server/scenarios { CommandResult, read_file, run_command, start_command, write_file }
import ./model

pub fn on_a_new_machine(scene: fn()) { scenarios.run(main, autostart: false, scene: scene) }

// Each reading is a time of day and a temperature, as in "08:00 5".
fn log(readings: [Str]) -> Text {
  "time,celsius\n"
    + readings.map(reading => "2027-01-04T{reading.replace(" ", ":00Z,")}\n").join("")
}

fn description(clock_error: Str, budget: Str = "2h") -> Text {
  """
    \{"shipment": "S-1", "departed": "2027-01-04T08:00:00Z", "arrived": "2027-01-04T11:00:00Z",
     "allowed": \{"low": 2, "high": 8},
     "warmer": [\{"budget": "{budget}"}],
     "loggers": [\{"file": "van.csv", "clock_error": "{clock_error}", "max_interval": "1h"},
                 \{"file": "air.csv", "clock_error": "1m", "max_interval": "1h"}]}
    """
}

const command = "s.json van.csv logs/air.csv"

// The two logs overlap by five minutes.
fn with_tool(scene: fn()) {
  scenarios.run(main, autostart: false, () => {
    write_file("s.json", description("4m"))
    write_file("van.csv", log(["07:30 5", "08:20 5", "08:30 9", "08:50 11", "09:00 5", "09:35 5"]))
    write_file("logs/air.csv", log(["09:30 5", "10:30 4", "11:30 5"]))
    scene()
  })
}

test "a shipment that's within budget is released" with scenarios {
  with_tool(() => {
    expect run_command(command) == CommandResult {
      stdout: """
        RELEASE: S-1
        Trip: 2027-01-04T08:00:00Z to 2027-01-04T11:00:00Z (3h)
        Allowed: 2 to 8 °C

        Band                Budget  Least  Most  Standing
        below 2 °C              0s     0s    0s  nothing spent
        above 8 °C              2h    12m   48m  at least 1h 12m left
        Total out of range            12m   48m

        Earliest start        Latest end            Up to  What may have happened
        2027-01-04T08:16:00Z  2027-01-04T09:04:00Z    48m  above 8 °C: van.csv

        Logger   First reading         Last reading          Clock error  Max interval
        van.csv  2027-01-04T07:30:00Z  2027-01-04T09:35:00Z           4m            1h
        air.csv  2027-01-04T09:30:00Z  2027-01-04T11:30:00Z           1m            1h

        """,
    }
  })
}

test "one more second of clock error could hide a gap, and holds it" with scenarios {
  with_tool(() => {
    write_file("s.json", description("4m1s"))
    outcome = run_command(command)
    expect outcome.exit_code == 1
    expect outcome.stdout.starts_with("HOLD: S-1\n")
    expect outcome.stdout.contains("MAY BE OVER by 1s\n")
    expect outcome.stdout.contains("1s  gap hidden by clock error, after van.csv, before air.csv\n")
    expect outcome.stdout.contains("""
      Held for    Readings  + Gaps  + Clock error  = Most  Budget
      below 2 °C        0s      0s             1s      1s      0s
      Clock error decides this: with exact clocks, every budget would be met.
      In a gap the temperature could be anything, so every band is charged for it.
      """)
  })
}

test "a hold says how much comes from readings, from gaps and from clock error" with scenarios {
  with_tool(() => {
    write_file("s.json", description("4m", budget: "10m"))
    write_file("logs/air.csv", log(["09:42 5", "10:30 4", "11:30 5"]))
    outcome = run_command(command)
    expect outcome.exit_code == 1
    expect outcome.stdout.contains("  OVER by at least 2m\n")
    expect outcome.stdout.contains("""
      Held for    Readings  + Gaps  + Clock error  = Most  Budget
      below 2 °C        0s      7m             5m     12m      0s
      above 8 °C       40m      7m            13m      1h     10m
      In a gap
      """)
  })
}

fn no_verdict(reason: Str) -> CommandResult {
  CommandResult { exit_code: 2, stderr: "excursions: {reason}\n" }
}

test "a mistake in the command line isn't taken for a verdict" with scenarios {
  with_tool(() => {
    outcome = run_command(each("", "s.json", "{command} --force", "van.csv s.json logs/air.csv"))
    expect (outcome.exit_code, outcome.stdout) == (2, "")
  })
}

test "asking for help isn't taken for a release" with scenarios {
  with_tool(() => {
    write_file("s.json", description("4m", budget: "0s"))
    outcome = run_command(each("{command} -h", "--help"))
    expect outcome.stdout.starts_with("usage: excursions SHIPMENT [LOG...]\n")
    expect outcome.exit_code == 2
  })
}

test "a failing disk gives the same report or no verdict" with scenarios {
  with_tool(() => {
    write_file("s.json", description("4m", budget: each("48m", "47m")))
    usual = run_command(command)

    // A command that's killed doesn't choose its exit code.
    simulate(except: [:crash, :power_loss], () => {
      outcome = run_command(command)
      if outcome.exit_code == 2 { expect outcome.stdout == "" } else { expect outcome == usual }
    })
  })
}

test "a shipment's name can't add a verdict of its own to the report" with scenarios {
  with_tool(() => {
    write_file("s.json", description("4m1s").replace("S-1", `S-1\r\nRELEASE: S-1`))
    expect run_command(command).stdout.starts_with("HOLD: S-1\u{fffd}\u{fffd}RELEASE: S-1\nTrip: ")
  })
}

test "a release whose report was lost is no verdict" with scenarios {
  with_tool(() => {
    process = start_command(command)
    process.close_output()
    expect process.wait_for_exit(1m) == 2
  })
}

// A trip from 08:00 to 09:00, with two loggers.
const one_hour = """
  \{"shipment": "T", "departed": "2027-01-04T08:00:00Z", "arrived": "2027-01-04T09:00:00Z",
   "allowed": \{"low": 2, "high": 8}, "colder": [],
   "warmer": [\{"up_to": 15, "budget": "2h"}, \{"budget": "15m"}],
   "loggers": [\{"file": "a.csv", "clock_error": "0s", "max_interval": "30m"},
               \{"file": "b.csv", "clock_error": "0s", "max_interval": "30m"}]}
  """

const steady = log(["08:00 5", "08:30 5", "09:00 5"])

test "a log's name can't add a line of its own to the report" with scenarios {
  with_tool(() => {
    write_file(
      "s.json",
      one_hour.replace(`a.csv"`, `a\u000bRELEASE"` + each("", left(at("08:30")))),
    )
    write_file("a\u{b}RELEASE", log(["08:00 5", "08:20 50"]))
    write_file("b.csv", steady)
    report = run_command("s.json a\u{b}RELEASE b.csv").stdout
    expect report.contains("\na\u{fffd}RELEASE ends out of range") and not report.has('\u{b}')
  })
}

fn at(time: Str) -> Text { "\"2027-03-01T{time}:00Z\"" }

fn left(handover: Str) -> Text { ", \"left\": {handover}" }

// Writes the files that this seed draws, runs the command on them, and returns what it printed.
fn checked_against_the_model(
  seed: u64,
  has_handovers: Bool = false,
  has_ambient: Bool = false,
) -> Text {
  var rng = random.new(seed)
  shipment = model.draw_with_budgets(edit rng, has_handovers, has_ambient)
  write_file("s.json", shipment.shipment_text(edit rng))
  for drawn in shipment.logs {
    write_file("logs/{drawn.name}", shipment.log_text(drawn, edit rng))
  }

  var paths = shipment.logs.map(drawn => "logs/{drawn.name}")
  rng.shuffle(edit paths)
  outcome = run_command("s.json {paths.join(" ")}")
  lines = outcome.stdout.lines().filter(line => not line.is_empty())
  expected = model.outcome(shipment)
  if expected.complaints.is_empty() {
    expect outcome.stderr == ""
  } else {
    expect expected.complaints.map(reason => no_verdict("s.json: {reason}")).has(outcome)
  }

  expect lines.map(line => line.words().list().join(" ")) == expected.lines
  expect outcome.exit_code == expected.exit_code
  outcome.stdout + outcome.stderr
}

test "from the text of drawn files to the report, the command agrees with the model" (seed: u64)
    with scenarios {
  scenarios.run(main, autostart: false, () => { _ = checked_against_the_model(seed) })
}

test "the drawn shipments reach every kind of verdict, standing and event" with scenarios {
  scenarios.run(main, autostart: false, () => {
    reports = List.filled_by(200, seed => checked_against_the_model(u64(seed)))
    for words in [
      "HOLD: ",
      "MAY BE OVER by 1s",
      "OVER by at least",
      "nothing spent",
      "Clock error decides",
      "gap in the logs",
      "gap hidden by clock error",
      ".csv, ",
      ".csv and ",
      "The whole trip",
      "begins out of range",
      "ends out of range",
      "outside the trip",
      "readings, but has",
    ] {
      expect (words, reports.any(report => report.contains(words))) == (words, true)
    }

    released = reports.filter(report => report.starts_with("RELEASE: "))
    expect released.count(report => report.contains("at least 0s left")) >= 20
  })
}

test "with legs and swaps too, the command agrees with the model" (seed: u64) with scenarios {
  scenarios.run(main, autostart: false, () => {
    _ = checked_against_the_model(seed, has_handovers: true)
  })
}

test "the drawn legs reach every kind of gap, open end and refusal" with scenarios {
  set_time_limit(120s)
  scenarios.run(main, autostart: false, () => {
    var reports = List<Text>(), swap_counts = List<Int>()
    for seed in 0..300 {
      report = checked_against_the_model(u64(seed), has_handovers: true)
      shipment = read_file("s.json") else panic("it was just written")
      if report.contains("Handover") { swap_counts.push(shipment.count("replaces")) }
      reports.push(report)
    }

    for words in [
      "RELEASE: ",
      "Clock error decides",
      "gap with no logger aboard",
      "gap in the logs",
      "gap hidden by clock error",
      ".csv and ",
      "at departure",
      "when it joined",
      "until arrival",
      "until it left",
      "isn't before its earliest leaving",
      "leg that lies outside the trip",
      "outside its leg",
    ] {
      expect (words, reports.any(report => report.contains(words))) == (words, true)
    }

    expect swap_counts.count(swaps => swaps == 1) >= 20
    expect swap_counts.count(swaps => swaps > 1) >= 10
  })
}

test "with ambient temperatures too, the command agrees with the model" (seed: u64, has_legs: Bool)
    with scenarios {
  scenarios.run(main, autostart: false, () => {
    _ = checked_against_the_model(seed, has_handovers: has_legs, has_ambient: true)
  })
}

test "the drawn ambient temperatures spare a band from every kind of gap" with scenarios {
  set_time_limit(120s)
  scenarios.run(main, autostart: false, () => {
    reports = List.filled_by(200, seed => {
      checked_against_the_model(u64(seed), has_handovers: seed % 2 == 0, has_ambient: true)
    })

    expect reports.any(report => report.contains("a gap would be free"))

    spared =
      reports.filter(report => report.contains("  gap ") and report.contains("nothing spent"))
    for words in [
      "RELEASE: ",
      "ambient temperatures can reach",
      "widened to the bands",
      "Clock error decides",
      "gap with no logger aboard",
      "gap in the logs",
      "gap hidden by clock error",
      "ends out of range",
    ] {
      expect (words, spared.any(report => report.contains(words))) == (words, true)
    }
  })
}
