// The running sums of the shots that were taken through one filter.
import ./dead_time
import ./hardware { Frame, Gate, analog_full_scale, background_gates, gate_count }

pub type Sums {
  pub readonly shots: u32 = 0,
  pub readonly analog: [u64; gate_count] = [0; gate_count],
  pub readonly photon_units: [u64; gate_count] = [0; gate_count],
  // One saturated shot spoils a gate's sum, and the mean wouldn't show it, so the peaks are kept.
  pub readonly peak_analog: [u16; gate_count] = [0; gate_count],
  pub readonly peak_count: [u8; gate_count] = [0; gate_count],
}

pub fn Sums.new() -> Sums { Sums {} }

// Whether `after` is `before` with this frame added once, at every gate and in both channels.
pub spec fn is_added_once(before: Sums, frame: Frame, after: Sums) -> Bool {
  after.shots == before.shots + 1 and every gate in 0..gate_count {
    after.analog[gate] == before.analog[gate] + frame.analog[gate]
      and after.photon_units[gate]
        == before.photon_units[gate] + dead_time.corrected(frame.counts[gate])
      and after.peak_analog[gate] == max(before.peak_analog[gate], frame.analog[gate])
      and after.peak_count[gate] == max(before.peak_count[gate], frame.counts[gate])
  }
}

pub simd fn Sums.add(edit self, frame: Frame) {
  claim is_added_once(old self, frame, self)
  claim never allocates

  @shots += 1
  for gate in 0..gate_count {
    @analog[gate] += frame.analog[gate]
    @peak_analog[gate] = max(@peak_analog[gate], frame.analog[gate])
    @peak_count[gate] = max(@peak_count[gate], frame.counts[gate])
  }

  // The table lookup has a loop of its own, so that the one above can be vectorized.
  for gate in 0..gate_count {
    @photon_units[gate] += dead_time.corrected(frame.counts[gate])
  }
}

// Whether the analog channel reached the top of its scale in any shot.
pub fn Sums.is_clipped(self, gate: Gate) -> Bool { @peak_analog[gate] >= analog_full_scale }

// Whether the counter saturated in any shot.
pub fn Sums.is_saturated(self, gate: Gate) -> Bool {
  @peak_count[gate] >= dead_time.saturated_count
}

// Returns the photons of all the shots, by the counter. That includes skylight.
pub fn Sums.photons(self, gate: Gate) -> F64 {
  F64(@photon_units[gate]) / F64(dead_time.units_per_photon)
}

// What a gate's sums come to with no echo in it.
pub data Background { analog: F64, photons: F64 }

pub fn Sums.background(self) -> Background {
  var analog = 0.0, photons = 0.0
  for gate in 0..background_gates {
    analog += F64(@analog[gate])
    photons += @photons(gate)
  }

  Background { analog: analog / F64(background_gates), photons: photons / F64(background_gates) }
}
