test "however long the run, the light is allowed to be out by 0.3% of what was lost" {
  expect Beam { light: 0.1, variance: 0.0 }.low_estimate(0.0).is_near(0.0973, 1e-9)
}
