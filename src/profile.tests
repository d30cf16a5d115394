import ./fit { best_fit }
import ./hardware { Frame, gate_count }
import ./helpers { Sample, observe, record_shots }
import ./simulator/optics { light_at }
import ./simulator/sky { parse }

// Clear air at this gate sends about 20 photons.
const test_gate = 400

fn Tally.add_shots(edit self, shots: Int, filter: Filter, analog: u16, count: u8) {
  record_shots(edit self, shots, filter, [Sample { gate: test_gate, analog, count }])
}

fn Tally.reading(self, gain: F64? = 2.0) -> Reading {
  join(self, gain)[test_gate - background_gates].reading
}

type FewShots = Int where 0 <= it <= 3

test "the same light reads the same through any mix of filters" (shots: [FewShots; 3]) {
  // Each line is 216 photons, by the analog channel in the first three and the counter in the last.
  var tally = Tally()
  tally.add_shots(shots[0], :open, 532, 41)
  tally.add_shots(shots[1], :light, 172, 30)
  tally.add_shots(shots[2], :medium, 112, 30)
  tally.add_shots(2, :dark, 100, 1)
  :measured(echo) = tally.reading() else panic("not measured")
  expect echo.photons.is_near(216.0, 1e-9)
}

test "a count may be low by half a dead time, but only after a brighter gate" {
  (count_below, fraction) = each((40, 0.005), (25, 0.0), (0, 0.0))
  var tally = Tally()
  below = Sample { gate: test_gate - 1, analog: 500, count: u8(count_below) }
  record_shots(edit tally, 1, :light, [below, Sample { gate: test_gate, analog: 198, count: 25 }])
  :measured(echo) = tally.reading() else panic("not measured")

  // By itself, this gate leaves the counter blind for half of the time.
  expect echo.shortfall.is_near(fraction * 49.0 * 6.0, 0.02)
}

test "a clipped height is taken from the darker filter alone" {
  var tally = Tally()
  tally.add_shots(2, :open, 4095, 50)
  expect tally.reading() is :too_bright
  tally.add_shots(5, :dark, 300, 33)
  expect tally.reading() is :filtered(echo) and echo.photons.is_near(21_600.0, 1e-9)
}

test "a cloud that's gone before the filter arrives isn't forgotten" {
  var tally = Tally()
  tally.add_shots(1, :open, 4095, 50)
  tally.add_shots(16, :dark, 100, 0)
  expect tally.reading() is :too_bright
}

test "without a fit, no gain is made up" {
  var tally = Tally()
  expect tally.reading(none) is :unmeasured
  tally.add_shots(1, :open, 200, 30)
  expect tally.reading(none) is :unmeasured
  tally.add_shots(1, :dark, 200, 30)
  expect tally.reading(none) is :too_bright
}

test "the profile is the true echo, within its stated errors and the gain's" {
  text = "ash 900..1500 depth 0.1\nash 4000..5000 depth 0.05\n"
  truth = light_at(parse(text), 1)
  tally = observe(text + each("", "daylight 1"), 400)
  var squared_errors = 0.0
  for height in join(tally, best_fit(tally)?.gain) {
    :measured(echo) = height.reading else panic("not measured")
    spread = echo.standard_error().hypot(0.002 * truth[height.gate])
    error = (echo.photons - truth[height.gate]) / spread
    expect error.abs() < 6.0
    squared_errors += error.powi(2)
  }

  expect 0.8 < squared_errors / F64(echo_gates) < 1.2
}

// What one filter's shots put in the analog channel: skylight in every gate, and an echo as well.
type Codes = u16 where it <= 1900
data Exposure { shots: FewShots, skylight: Codes, echo: Codes }

test "the profile is never brighter or dimmer than every filter says" (exposures: [Exposure; 4]) {
  var tally = Tally(), opinions = List<F64>()
  for at, exposure in exposures {
    var frame = Frame { filter: Filter.all[at], analog: [100 + exposure.skylight; gate_count] }
    frame.analog[test_gate] += exposure.echo
    frame.counts[test_gate] = 30
    for _ in 0..exposure.shots {
      frame.shot = tally.fired + 1
      tally.record(frame)
      opinions.push(F64(exposure.echo) / 2.0 * [1.0, 6.0, 36.0, 216.0][at])
    }
  }

  expect (tally.reading() is :unmeasured) == opinions.is_empty()
  if tally.reading().echo() is some(echo) {
    expect opinions.any(photons => photons <= echo.photons + 1e-6)
    expect opinions.any(photons => photons >= echo.photons - 1e-6)
  }
}
