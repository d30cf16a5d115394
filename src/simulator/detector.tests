import /src/sums { Sums }

const shots = 200

fn sums_of_steady_light(photons: F64) -> Sums {
  var detector = Detector(random.new(1)), frame = Frame {}, sums = Sums()
  for _ in 0..shots {
    detector.expose([2.0 * photons; gate_count], 0.5, edit frame)
    sums.add(frame)
  }

  sums
}

test "the corrected counter and the analog channel both measure the true light" {
  photons = each(0.0, 0.1, 1.0, 5.0, 15.0, 25.0)
  mean = sums_of_steady_light(photons).background()
  truth = photons * F64(shots)

  // That's four standard errors, which is 0.4% for the brightest.
  expect (mean.photons - truth).abs() <= 0.27 * truth.sqrt()
  codes = mean.analog / F64(shots) - F64(analog_baseline)
  expect (codes - true_gain * photons).abs() < 0.15
}

test "the counter saturates long before the analog channel clips" {
  bright = sums_of_steady_light(200.0)
  expect bright.is_saturated(9) and not bright.is_clipped(9)
  blinding = sums_of_steady_light(1e6)
  expect blinding.peak_count[9] == dead_times_per_gate and blinding.is_clipped(9)
}
