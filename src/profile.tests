fn steps(edges: [Celsius?]) -> List<Step> { edges.map(edge => Step { edge, budget: 60 }) }

fn budgets(profile: Profile) -> List<Text> {
  profile.bands.map(band => "{profile.name_of(band)}: {band.budget}")
}

test "bands run from cold to warm, and what's beyond them has no budget" {
  warmer = [Step { edge: 15, budget: 600 }, Step { edge: none, budget: 5 }]
  expect budgets(Profile(2, 8, steps([-0.5]), warmer)) == [
    "below -0.5 °C: 0",
    "below 2 down to -0.5 °C: 60",
    "above 8 up to 15 °C: 600",
    "above 15 °C: 5",
  ]
  expect budgets(Profile(-80, -60, [], [])) == ["below -80 °C: 0", "above -60 °C: 0"]
}

test "an edge belongs to the side that's nearer the allowed range" {
  bands = Profile(2, 8, steps([0]), steps([15])).bands
  expect bands[1].range == Range { low: 0, high: 1.9999 }
  expect bands[2].range == Range { low: 8.0001, high: 15 }
}

test "bands that don't run outward are refused" {
  expect Profile(8, 2, [], []) fails :allowed_is_backward
  expect Profile(2, 8, steps([2]), []) fails :colder_out_of_order
  expect Profile(2, 8, steps([none, 0]), []) fails :colder_out_of_order
  expect Profile(2, 8, [], steps([25, 15])) fails :warmer_out_of_order
  expect Profile(2, 8, [], steps([none, none])) fails :warmer_out_of_order
}
