// Joins the two channels, and the sums of all the filters, into one reading for each height.
import ./air
import ./hardware {
  Filter, Gate, analog_baseline, analog_noise, analog_ripple, background_gates, dead_times_per_gate,
  echo_gates,
}
import ./sums { Background, Sums }
import ./tally { Tally }

// Dimmer light than this all but never saturates the counter.
const least_saturating_photons = 20.0

// An echo that's been corrected for its filter, so that any two can be compared or averaged. Light
// is in photons per shot, without skylight, and as it would be with no filter.
pub type Echo {
  pub readonly photons: F64,
  // The number of unfiltered shots that would have gathered as much light.
  pub readonly exposure: F64,
  // The variance of `photons`, apart from the echo's own shot noise.
  pub readonly noise: F64,
  // A passing cloud can be faint in the mean. This is the most that the height is known to have
  // sent.
  pub readonly brightest: F64,
  pub readonly uses_analog: Bool,
}

pub fn Echo.standard_error(self) -> F64 { (max(@photons, 0.0) / @exposure + @noise).sqrt() }

pub type Reading =
  | measured(Echo)  // by every accepted shot
  | filtered(Echo)  // brighter than air, and only measured through the darker filters
  | too_bright      // brighter than air, and not measured at its brightest
  | unmeasured      // it may or may not be brighter than air

pub fn Reading.echo(self) -> Echo? {
  match self {
    :measured(echo) | :filtered(echo) => echo
    :too_bright | :unmeasured => none
  }
}

pub data Height { gate: Gate, reading: Reading }

// What one filter's shots say about a height.
type Measurement = exactly(Echo) | at_least(F64)

// Returns a reading for each gate from the ground up. Without a gain, only the counter is used.
pub fn join(tally: Tally, gain: F64?) -> List<Height> {
  used = Filter.all.filter(filter => tally.through(filter).shots > 0)
  backgrounds = used.map(filter => (filter, tally.through(filter).background()))
  List.filled_by(echo_gates, index => {
    gate = background_gates + index
    measurements = backgrounds.map(((filter, background)) => {
      correct(measure(tally.through(filter), background, gate, gain), filter)
    })

    Height { gate, reading: reading_from(measurements, air.clear_echo(gate)) }
  })
}

// The light that reached the detector, behind a filter. It has a type of its own so that it can't
// be averaged with another filter's by mistake.
type Detected = exactly(DetectedEcho) | at_least(F64)
data DetectedEcho { photons: F64, shots: F64, noise: F64, brightest: F64, uses_analog: Bool }

fn measure(sums: Sums, background: Background, gate: Gate, gain: F64?) -> Detected {
  // Neither channel is believed at a height where it saturated, and a sound one is always used.
  claim match result {
    :exactly(echo) => not sums.is_clipped(gate) and echo.uses_analog == sums.is_saturated(gate)
    :at_least(_) => sums.is_clipped(gate) or (sums.is_saturated(gate) and gain is none)
  }

  if not sums.is_saturated(gate) and not sums.is_clipped(gate) {
    return :exactly(by_counter(sums, background, gate))
  }

  codes_per_photon = gain else return :at_least(least_saturating_photons)
  brightest = F64(Int(sums.peak_analog[gate]) - analog_baseline) / codes_per_photon
  if sums.is_clipped(gate) { return :at_least(brightest) }

  shots = F64(sums.shots)
  electronic = (analog_noise.powi(2) / shots + analog_ripple.powi(2)) / codes_per_photon.powi(2)
  :exactly(DetectedEcho {
    photons: (F64(sums.analog[gate]) - background.analog) / codes_per_photon / shots,
    shots,
    noise: electronic + background.photons / shots.powi(2),
    brightest,
    uses_analog: true,
  })
}

fn by_counter(sums: Sums, background: Background, gate: Gate) -> DetectedEcho {
  shots = F64(sums.shots)
  counted = sums.photons(gate)
  echo = counted - background.photons

  // The photons that were missed while the counter was blind add noise that it can't know of.
  missed = counted.powi(2) / shots / F64(dead_times_per_gate)
  DetectedEcho {
    photons: echo / shots,
    shots,
    noise: (background.photons + missed) / shots.powi(2),
    // Behind a dark filter, a few stray counts would otherwise look like a bright echo.
    brightest: (echo - 5.0 * counted.sqrt()) / shots,
    uses_analog: false,
  }
}

fn correct(detected: Detected, filter: Filter) -> Measurement {
  attenuation = F64(filter.attenuation)
  match detected {
    :at_least(photons) => :at_least(photons * attenuation)
    :exactly(echo) => :exactly(Echo {
      photons: echo.photons * attenuation,
      exposure: echo.shots / attenuation,
      noise: echo.noise * attenuation.powi(2),
      brightest: echo.brightest * attenuation,
      uses_analog: echo.uses_analog,
    })
  }
}

fn reading_from(measurements: [Measurement], clear_echo: F64) -> Reading {
  var echoes = List<Echo>(), lower_bounds = List<F64>()
  for measurement in measurements {
    match measurement {
      :exactly(echo) => echoes.push(echo)
      :at_least(photons) => lower_bounds.push(photons)
    }
  }

  match (average(echoes), lower_bounds.max()) {
    (some(echo), none) => :measured(echo)
    (none, none) => :unmeasured
    (_, some(bound)) if bound <= clear_echo => :unmeasured
    // A cloud can be gone before a darker filter arrives, and then that filter's echo isn't its
    // own.
    (some(echo), some(bound)) if echo.brightest >= bound / 2.0 => :filtered(echo)
    else => :too_bright
  }
}

// Each echo counts for the light that it gathered. Weighing by shots would let the noise of a dark
// filter's few photons drown the faint layers that were seen without it.
fn average(echoes: [Echo]) -> Echo? {
  brightest = try echoes.map(echo => echo.brightest).max()
  exposure = echoes.sum(echo => echo.exposure)
  Echo {
    photons: echoes.sum(echo => echo.photons * echo.exposure) / exposure,
    exposure,
    // A count of nothing is still uncertain by about one photon.
    noise: (1.0 + echoes.sum(echo => echo.noise * echo.exposure.powi(2))) / exposure.powi(2),
    brightest,
    uses_analog: echoes.any(echo => echo.uses_analog),
  }
}
