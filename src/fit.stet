// Fits the corrected counter to the analog channel, over the heights where both are sound.
import ./hardware { Filter, Gate, background_gates, gate_count }
import ./sums { Background, Sums }
import ./tally { Tally }

// Below this many photons a shot, the analog channel's ripple is more than 1% of the echo.
const weakest_photons = 3.0

// This many photons give the gain to about 1%. A rougher gain would leave a step where the channels
// meet, which could be taken for a layer.
const fewest_photons = 10_000.0

pub type Fit {
  pub readonly gain: F64,  // analog codes per photon
  pub readonly filter: Filter,
  pub readonly gates: List<Gate>,
  photons: F64,
}

// Returns the standard error of the gain, as a fraction of it.
pub fn Fit.gain_error(self) -> F64 { 1.0 / @photons.sqrt() }

// No shot reached the limit of either channel at this gate.
spec fn is_unsaturated(sums: Sums, gate: Gate) -> Bool {
  sums.peak_count[gate] < 30 and sums.peak_analog[gate] < 4095
}

// The analog echo over the counted echo, at these gates and no others.
spec fn gain_at(sums: Sums, gates: [Gate]) -> F64 {
  gates.sum(gate => F64(sums.analog[gate]) - sums.background().analog)
    / gates.sum(gate => sums.photons(gate) - sums.background().photons)
}

// The gain belongs to the detector, so it's the same behind every filter. Each filter's sums are
// fitted separately, and the fit with the most photons behind it is used.
pub fn best_fit(tally: Tally) -> Fit? {
  claim if result is some(fit) {
    every gate in fit.gates { is_unsaturated(tally.through(fit.filter), gate) }
  }

  claim if result is some(fit) {
    identical(fit.gain, gain_at(tally.through(fit.filter), fit.gates))
  }

  Filter.all.filter_map(filter => fit_through(tally, filter)).max_by(fit => fit.photons)
}

fn fit_through(tally: Tally, filter: Filter) -> Fit? {
  claim if result is some(fit) {
    fit.filter == filter and identical(fit.gain, gain_at(tally.through(filter), fit.gates))
  }

  sums = tally.through(filter)
  background = sums.background()
  gates = sound_gates(sums, background)
  (codes, photons) = total_echo(sums, background, gates)
  if photons < fewest_photons { return none }

  // With the backgrounds taken off, the line goes through the origin. For noise that grows as shot
  // noise does, its least-squares slope is the ratio of the totals.
  Fit { gain: codes / photons, filter, gates, photons }
}

fn sound_gates(sums: Sums, background: Background) -> List<Gate> {
  claim every gate in result { is_unsaturated(sums, gate) }

  var gates = List<Gate>()
  for gate in background_gates..gate_count {
    is_strong = sums.photons(gate) - background.photons >= weakest_photons * F64(sums.shots)
    if is_strong and not sums.is_saturated(gate) and not sums.is_clipped(gate) { gates.push(gate) }
  }

  gates
}

// Returns the echo in these gates, as analog codes and as photons.
fn total_echo(sums: Sums, background: Background, gates: [Gate]) -> (F64, F64) {
  proved require every gate in gates { is_unsaturated(sums, gate) }

  codes = gates.sum(gate => F64(sums.analog[gate]) - background.analog)
  (codes, gates.sum(gate => sums.photons(gate) - background.photons))
}
