// These tests run the real main on a simulated machine, and are about its exit code. Those of each
// rule are in command/, where sample.tests has the way to write a shipment.
import server/scenarios { run_command, start_command }
import ./command/sample { van_then_air }

pub fn on_a_new_machine(scene: fn()) { scenarios.run(main, autostart: false, scene: scene) }

fn with_budget(budget: Str) -> sample.Shipment {
  sample.Shipment { ..van_then_air, warmer: "[\{\"budget\": \"{budget}\"}]" }
}

test "a mistake in the command line isn't taken for a verdict" with scenarios {
  arguments =
    each("", "s.json", "{van_then_air.arguments()} --force", "van.csv s.json logs/air.csv")
  van_then_air.with_files(() => {
    outcome = run_command(arguments)
    expect (outcome.exit_code, outcome.stdout) == (2, "")
  })
}

test "asking for help isn't taken for a release" with scenarios {
  shipment = with_budget("0s")
  shipment.with_files(() => {
    outcome = run_command(each("{shipment.arguments()} -h", "--help"))
    expect outcome.stdout.starts_with("usage: excursions SHIPMENT [LOG...]\n")
    expect outcome.exit_code == 2
  })
}

test "a failing disk gives the same report or no verdict" with scenarios {
  shipment = with_budget(each("48m", "47m"))
  shipment.with_files(() => {
    usual = run_command(shipment.arguments())

    // A command that's killed doesn't choose its exit code.
    simulate(except: [:crash, :power_loss], () => {
      outcome = run_command(shipment.arguments())
      if outcome.exit_code == 2 { expect outcome.stdout == "" } else { expect outcome == usual }
    })
  })
}

test "a release whose report was lost is no verdict" with scenarios {
  van_then_air.with_files(() => {
    process = start_command(van_then_air.arguments())
    process.close_output()
    expect process.wait_for_exit(1m) == 2
  })
}
