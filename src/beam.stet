// Works out how much light is left in the beam, from the echoes of the layers that it has passed.
import ./air
import ./hardware { Gate, gate_meters }
import ./levels { level_at }
import ./profile { Height }
import ./segments { Mean }

// A layer takes this much light from the beam, for each unit that it sends back.
pub const ash_lidar_ratio = 50.0
pub const cloud_lidar_ratio = 18.0

// An echo may come out this many standard errors low, and the beam's light as many high.
pub const allowed_errors = 3.0

// An opaque cloud lets 0.25% of the light up and back, and the air's own echo can add a third to
// that. A layer that's shown to leave more than this is thin.
pub const thin_layer_light = 0.004

// Light, or a fall in it, is looked for up to every height, so noise has many chances.
pub const errors_in_light = 4.0

// Some error in a beam's light doesn't shrink as shots are added. This allowance for it, as a
// fraction of the light that was lost, comes from trying random plumes.
const lasting_error = 0.003

// `light` is the fraction that gets to a height and back, which is clean air's level there. It goes
// below 0 if the echoes are more than such layers could have sent.
pub type Beam { pub readonly light: F64 = 1.0, variance: F64 = 0.0 }

pub fn Beam.new() -> Beam { Beam {} }

// Takes whatever outshines clean air at these heights to be a layer, and dims the beam by it.
pub fn Beam.pass_through(edit self, stretch: [Height], lidar_ratio: F64) {
  for height in stretch {
    if level_at(height) is some(mean) {
      loss = loss_per_level(height.gate, lidar_ratio)
      @light -= loss * max(mean.level() - @light, 0.0)
      @variance += loss.powi(2) * mean.variance_at(mean.level())
    } else {
      @light = min(@light, 0.0)  // Anything could be at a height that wasn't measured.
    }
  }
}

// Clean air's echo shows how much light there really is, whatever the layers below were made of.
pub fn Beam.measure(edit self, clean_air: Mean) {
  @light = clean_air.level()
  @variance = clean_air.variance_at(@light)
}

// Returns the light less its likely errors. Above a nearly opaque layer, the light is a small
// difference between large numbers, so a slight error in the echoes below is a large one in it.
pub fn Beam.low_estimate(self, gain_error: F64) -> F64 {
  lost = 1.0 - @light
  error = (@variance + (gain_error * lost).powi(2)).sqrt()
  @light - allowed_errors * error - lasting_error * lost
}

// Returns the light that's lost in a gate, for each unit by which its level is above clean air's.
// A layer takes light in proportion to its echo, however much the beam has already been dimmed.
pub fn loss_per_level(gate: Gate, lidar_ratio: F64) -> F64 {
  (2.0 * lidar_ratio * air.backscatter(gate) * F64(gate_meters)).expm1()
}

// Whether these heights got more light than an opaque cloud leaves. Nothing sends back more of the
// light that it takes than cloud does. So unlike the level of the air, their total echo can't be
// made up by a bright layer on an opaque cloud.
pub fn has_light_under(above: [Height]) -> Bool {
  var echo: Mean? = none
  for height in above {
    point = level_at(height) else continue
    weighted = point.with_weight(loss_per_level(height.gate, cloud_lidar_ratio))
    total = echo?.plus(weighted) else weighted
    error = total.variance_at(total.level()).sqrt()
    if (total.level() - errors_in_light * error) * total.weight > thin_layer_light { return true }
    echo = total
  }

  false
}
