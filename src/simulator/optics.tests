import ./sky { parse }

// Returns the light from a height, as a multiple of an empty night sky's.
fn ratio_at(text: Str, meters: Int, shot: Int = 1) -> F64 {
  gate = background_gates + meters / gate_meters
  light_at(parse(text), shot)[gate] / air.clear_echo(gate)
}

test "a layer is brighter than the air, and dims what's above it twice" {
  text = "ash 3010..3500 depth 0.1"
  expect ratio_at(text, 2990) == 1.0
  expect 4.5 < ratio_at(text, 3040) < 5.0
  expect ratio_at(text, 3600).is_near((-0.2).exp(), 1e-9)
}

test "a passing layer is only there during its shots" {
  text = "cloud 600..900 depth 50 shots 5..6"
  expect [4, 5, 6, 7].map(shot => ratio_at(text, 2000, shot) < 1e-9) == [false, true, true, false]
}

test "the background gates hold only daylight" {
  light = light_at(parse("daylight 0.5\ncloud 0..1 depth 1000"), 1)
  expect light[..background_gates].all(photons => photons == 2.5)
}

test "any sky gives finite light" (sky: Sky) {
  expect light_at(sky, 1).all(photons => 0.0 <= photons < 1e6)
}
