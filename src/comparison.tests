fn pair_of(overall: F64, recent: F64, error: F64) -> Pair {
  Pair {
    overall: Mean.of_point(overall, 0.0, 1e-12),
    recent: Mean.of_point(recent, 0.0, error * error),
  }
}

test "a new layer takes six standard errors to show, and changed ash takes five" {
  (change, errors) = each((Change.new_layer, 6.0), (Change.changed_ash, 5.0))
  sign = each(-1.0, 1.0)
  expect pair_of(1.0, 1.0 + sign * (errors + 0.1) * 0.1, 0.1).shows(change, 1.0)
  expect not pair_of(1.0, 1.0 + sign * (errors - 0.1) * 0.1, 0.1).shows(change, 1.0)
}

test "however well it's measured, a change has to be 2% more than the dimming explains" {
  change = each(Change.all)
  expect pair_of(1.0, 0.511, 1e-6).shows(change, 0.5)
  expect not pair_of(1.0, 0.509, 1e-6).shows(change, 0.5)
}

test "an uneven sky that's steady only has the same mean in both profiles if they're matched" {
  pairs = [pair_of(1.0, 1.0, 0.01), pair_of(3.0, 3.0, 0.1)]
  expect Pair.matched_mean_of(pairs).dimming().is_near(1.0, 1e-9)
  expect Pair.mean_of(pairs).dimming() < 0.6
}
