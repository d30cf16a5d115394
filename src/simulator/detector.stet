// Simulates the photomultiplier, and the analog converter and photon counter that both watch it.
import random
import /src/hardware {
  Frame, analog_baseline, analog_full_scale, analog_noise, analog_ripple, dead_times_per_gate,
  gate_count,
}
import ./exponential
import ./optics { Light }

// The analog channel's codes per photon. The analysis isn't told this.
pub const true_gain = 1.7

// Times in this module are in gates.
const dead_time = 1.0 / F64(dead_times_per_gate)

// What the analog channel reads in the dark.
const dark_codes: [F32; gate_count] = make_dark_codes()

fn make_dark_codes() -> [F32; gate_count] {
  var codes = [F32(0); gate_count]
  for gate in 0..gate_count {
    codes[gate] = F32(F64(analog_baseline) + analog_ripple * (F64(gate) / 11.0).sin())
  }

  codes
}

pub type Detector { rng: random.Rng }

pub fn Detector.new(rng: random.Rng) -> Detector { Detector { rng } }

// Records one shot in both channels, with this fraction of the light getting through the wheel.
pub fn Detector.expose(edit self, light: Light, transmission: F64, edit frame: Frame) {
  var missed = [F32(0); gate_count]
  @count_photons(light, transmission, edit frame.counts, edit missed)
  @digitize(frame.counts, missed, edit frame.analog)
}

// Follows the counter from one count to the next, so that its losses come from its blindness and
// not from the formula that's used to correct them. `missed` gets the mean number of photons that
// arrive while it's blind.
fn Detector.count_photons(
  edit self,
  light: Light,
  transmission: F64,
  edit counts: [u8; gate_count],
  edit missed: [F32; gate_count],
) {
  // The wait for the next photon is kept as an amount of light, and not as a time. So it carries
  // over from gate to gate, and a gate with no photon needs no random number.
  var wait = exponential.draw(edit @rng), blind_until = 0.0
  for gate in 0..gate_count {
    rate = light[gate] * transmission
    interval = 1.0 / rate
    var count = 0, blind = blind_until
    while wait < rate * (1.0 - blind_until) {
      blind_until += wait * interval + dead_time
      count += 1
      wait = exponential.draw(edit @rng)
    }

    wait -= rate * max(1.0 - blind_until, 0.0)
    blind_until = max(blind_until - 1.0, 0.0)
    blind += F64(count) * dead_time - blind_until
    counts[gate] = u8(count)
    missed[gate] = F32(rate * blind)
  }
}

// The analog channel sees the counted photons and the missed ones. The missed ones' shot noise is
// drawn together with the electronic noise.
simd fn Detector.digitize(
  edit self,
  counts: [u8; gate_count],
  missed: [F32; gate_count],
  edit analog: [u16; gate_count],
) {
  var noise = [F32(0); gate_count]
  for gate in 0..gate_count by 2 { (noise[gate], noise[gate + 1]) = @rng.normal32_pair() }

  gain = F32(true_gain)
  for gate in 0..gate_count {
    spread = (F32(analog_noise * analog_noise) + gain * gain * missed[gate]).sqrt()
    code = dark_codes[gate] + gain * (F32(counts[gate]) + missed[gate]) + spread * noise[gate]
    analog[gate] = u16((code + 0.5).to_int_clamped(0, analog_full_scale))
  }
}
