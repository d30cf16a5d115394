// What clear air looks like to this instrument. That's its calibration, and it's all that the
// analysis knows of the sky in advance.
import math { pi }
import ./hardware { EchoGate, base_of, gate_meters }

const ground_backscatter = 1.5e-6  // per meter and steradian, at 532 nm
const scale_height_meters = 8000.0
const lidar_ratio = 8.0 * pi / 3.0

// The photons per gate and shot that a backscatter of 1 would return from a meter away.
const system_constant = 1e14

// The beam only comes fully into the telescope's view at a few times this height.
const overlap_meters = 400.0

fn middle_of(gate: EchoGate) -> F64 { F64(base_of(gate) + gate_meters / 2) }

pub fn backscatter(gate: EchoGate) -> F64 {
  ground_backscatter * (-middle_of(gate) / scale_height_meters).exp()
}

// Returns the photons that one shot into an empty sky brings back from this gate, with no filter.
pub fn clear_echo(gate: EchoGate) -> F64 {
  claim never panics

  height = middle_of(gate)
  overlap = 1.0 - (-(height / overlap_meters).powi(2)).exp()
  depth = lidar_ratio * scale_height_meters * (ground_backscatter - backscatter(gate))
  system_constant * overlap * backscatter(gate) * (-2.0 * depth).exp() / height.powi(2)
}
