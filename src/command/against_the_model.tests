// Runs the command on drawn shipments, and compares all that it prints with the model's answer.
// Each kind of shipment also has a test that the draws reach the cases that matter.
import random
import server/scenarios { read_file, run_command, write_file }
import ../main { on_a_new_machine }
import ../model
import ./sample { no_verdict }

// Writes the files that this seed draws, runs the command on them, and returns what it printed.
fn checked_against_the_model(
  seed: u64,
  has_handovers: Bool = false,
  has_ambient: Bool = false,
) -> Text {
  var rng = random.new(seed)
  shipment = model.draw_with_budgets(edit rng, has_handovers, has_ambient)
  write_file("s.json", shipment.shipment_text(edit rng))
  for drawn in shipment.logs {
    write_file("logs/{drawn.name}", shipment.log_text(drawn, edit rng))
  }

  var paths = shipment.logs.map(drawn => "logs/{drawn.name}")
  rng.shuffle(edit paths)
  outcome = run_command("s.json {paths.join(" ")}")
  lines = outcome.stdout.lines().filter(line => not line.is_empty())
  expected = model.outcome(shipment)
  if expected.complaints.is_empty() {
    expect outcome.stderr == ""
  } else {
    expect expected.complaints.map(reason => no_verdict("s.json: {reason}")).has(outcome)
  }

  expect lines.map(line => line.words().list().join(" ")) == expected.lines
  expect outcome.exit_code == expected.exit_code
  outcome.stdout + outcome.stderr
}

fn never_said(reports: [Text], phrases: [Str]) -> List<Str> {
  phrases.filter(phrase => not reports.any(report => report.contains(phrase)))
}

test "from the text of drawn files to the report, the command agrees with the model" (seed: u64)
    with scenarios {
  on_a_new_machine(() => { _ = checked_against_the_model(seed) })
}

test "the drawn shipments reach every kind of verdict, standing and event" with scenarios {
  on_a_new_machine(() => {
    reports = List.filled_by(200, seed => checked_against_the_model(u64(seed)))
    expect never_said(reports, [
      "HOLD: ",
      "MAY BE OVER by 1s",
      "OVER by at least",
      "nothing spent",
      "Clock error decides",
      "gap in the logs",
      "gap hidden by clock error",
      ".csv, ",
      ".csv and ",
      "The whole trip",
      "begins out of range",
      "ends out of range",
      "outside the trip",
      "readings, but has",
    ]) == []

    released = reports.filter(report => report.starts_with("RELEASE: "))
    expect released.count(report => report.contains("at least 0s left")) >= 20
  })
}

test "with legs and swaps too, the command agrees with the model" (seed: u64) with scenarios {
  on_a_new_machine(() => { _ = checked_against_the_model(seed, has_handovers: true) })
}

test "the drawn legs reach every kind of gap, open end and refusal" with scenarios {
  set_time_limit(120s)
  on_a_new_machine(() => {
    var reports = List<Text>(), swap_counts = List<Int>()
    for seed in 0..300 {
      report = checked_against_the_model(u64(seed), has_handovers: true)
      shipment = read_file("s.json") else panic("it was just written")
      if report.contains("Handover") { swap_counts.push(shipment.count("replaces")) }
      reports.push(report)
    }

    expect never_said(reports, [
      "RELEASE: ",
      "Clock error decides",
      "gap with no logger aboard",
      "gap in the logs",
      "gap hidden by clock error",
      ".csv and ",
      "at departure",
      "when it joined",
      "until arrival",
      "until it left",
      "isn't before its earliest leaving",
      "leg that lies outside the trip",
      "outside its leg",
    ]) == []

    expect swap_counts.count(swaps => swaps == 1) >= 20
    expect swap_counts.count(swaps => swaps > 1) >= 10
  })
}

test "with ambient temperatures too, the command agrees with the model" (seed: u64, has_legs: Bool)
    with scenarios {
  on_a_new_machine(() => {
    _ = checked_against_the_model(seed, has_handovers: has_legs, has_ambient: true)
  })
}

test "the drawn ambient temperatures spare a band from every kind of gap" with scenarios {
  set_time_limit(120s)
  on_a_new_machine(() => {
    reports = List.filled_by(200, seed => {
      checked_against_the_model(u64(seed), has_handovers: seed % 2 == 0, has_ambient: true)
    })

    expect reports.any(report => report.contains("a gap would be free"))

    spared =
      reports.filter(report => report.contains("  gap ") and report.contains("nothing spent"))
    expect never_said(spared, [
      "RELEASE: ",
      "ambient temperatures can reach",
      "widened to the bands",
      "Clock error decides",
      "gap with no logger aboard",
      "gap in the logs",
      "gap hidden by clock error",
      "ends out of range",
    ]) == []
  })
}
