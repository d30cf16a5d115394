import ./helpers { Sample, observe, record_shots, sound_sample }
import ./simulator/detector { true_gain }

test "the fit finds the simulator's gain" {
  sky = each("", "daylight 1", "cloud 600..900 depth 9", "cloud 2000..2300 depth 1 shots 150..200")
  fit = best_fit(observe(sky, 300)) else panic("no fit")
  expect (fit.gain / true_gain - 1.0).abs() < 0.01
}

test "a height that saturated in a single shot has no effect on the fit" {
  spoiler = each(
    Sample { gate: 401, analog: 4095, count: 25 },
    Sample { gate: 401, analog: 900, count: 30 },
  )
  var tally = Tally()
  record_shots(edit tally, 1, :open, [sound_sample, spoiler])
  record_shots(edit tally, 300, :open, [sound_sample, Sample { ..sound_sample, gate: 401 }])
  fit = best_fit(tally) else panic("no fit")
  expect fit.gain == 2.0 and fit.gates == [400]
}

test "a height that's too weak for the analog channel is left out" {
  var tally = Tally()
  record_shots(edit tally, 300, :light, [sound_sample, Sample { gate: 500, analog: 120, count: 2 }])
  fit = best_fit(tally) else panic("no fit")
  expect fit.gain == 2.0 and fit.gates == [400] and fit.filter == :light
}

test "too few photons give no fit" {
  var tally = Tally()
  record_shots(edit tally, each(0, 200), :open, [sound_sample])
  expect best_fit(tally) is none
}
