// Works out how much light a sky sends back.
import /src/air
import /src/hardware { Gate, background_gates, base_of, gate_count, gate_meters }
import ./sky { Layer, Sky }

const noon_photons_per_gate = 5.0

// The mean number of photons that reach the filter wheel in each gate of one shot.
pub type Light = [F64; gate_count]

pub fn light_at(sky: Sky, shot: Int) -> Light {
  var depths = [0.0; gate_count], backscatters = [0.0; gate_count]
  for layer in sky.layers {
    if not layer.is_present(shot) { continue }

    // A sky can have thousands of layers and change with every shot, so each only visits its gates.
    for gate in background_gates + layer.base / gate_meters..gate_count {
      if base_of(gate) >= layer.top { break }
      share = depth_within(layer, gate)
      depths[gate] += share
      backscatters[gate] += share / F64(gate_meters) / layer.material.lidar_ratio
    }
  }

  var light = [sky.daylight * noon_photons_per_gate; gate_count]
  var round_trip = 1.0  // The fraction of the light that gets up to this gate and back.
  for gate in background_gates..gate_count {
    brightness = 1.0 + backscatters[gate] / air.backscatter(gate)
    light[gate] += air.clear_echo(gate) * brightness * round_trip * mean_round_trip(depths[gate])
    round_trip *= (-2.0 * depths[gate]).exp()
  }

  light
}

// Returns the part of a layer's optical depth that's inside one of its gates.
fn depth_within(layer: Layer, gate: Gate) -> F64 {
  meters = min(layer.top, base_of(gate) + gate_meters) - max(layer.base, base_of(gate))
  layer.depth * F64(meters) / F64(layer.top - layer.base)
}

// A dense cloud shades itself within one gate. This is the mean of exp(-2 x) from 0 to `depth`.
fn mean_round_trip(depth: F64) -> F64 {
  if depth > 0.0 { -(-2.0 * depth).expm1() / (2.0 * depth) } else { 1.0 }
}
