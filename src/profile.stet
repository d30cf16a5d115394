// Joins the two channels, and the sums of all the filters, into one reading for each height.
import ./air
import ./hardware {
  EchoGate, Filter, Gate, analog_baseline, analog_noise, analog_ripple, background_gates,
  dead_times_per_gate, echo_gates, filter_count,
}
import ./sums { Background, Sums }
import ./tally { Tally }

// Dimmer light than this all but never saturates the counter.
const least_saturating_photons = 20.0

// An echo that's been corrected for its filter, so that any two can be compared or averaged. Light
// is in photons per shot, without skylight, and as it would be with no filter.
pub type Echo {
  pub readonly photons: F64,
  // The number of unfiltered shots that would have gathered as much light.
  pub readonly exposure: F64,
  // The variance of `photons`, apart from the echo's own shot noise.
  pub readonly noise: F64,
  // The most that `photons` is low by, because the gate below left the counter blind.
  pub readonly shortfall: F64,
  // A passing cloud can be faint in the mean. This is the most that the height is known to have
  // sent.
  pub readonly brightest: F64,
  pub readonly uses_analog: Bool,
}

// Returns the variance that the echo would have if its true size were this.
pub fn Echo.variance_at(self, photons: F64) -> F64 { max(photons, 0.0) / @exposure + @noise }

pub fn Echo.standard_error(self) -> F64 { @variance_at(@photons).sqrt() }

pub type Reading =
  | measured(Echo)  // by every accepted shot
  | filtered(Echo)  // brighter than air, and only measured through the darker filters
  | too_bright      // brighter than air, and not measured at its brightest
  | unmeasured      // it may or may not be brighter than air

pub fn Reading.echo(self) -> Echo? {
  match self {
    :measured(echo) | :filtered(echo) => echo
    :too_bright | :unmeasured => none
  }
}

pub data Height { gate: EchoGate, reading: Reading }

// Whether every accepted shot measured this height.
pub fn Height.is_measured(self) -> Bool { @reading is :measured(_) }

pub fn is_all_measured(stretch: [Height]) -> Bool { stretch.all(height => height.is_measured()) }

// What one filter's shots say about a height.
type Measurement = exactly(Echo) | at_least(F64)

// Whether a channel measured this gate in every one of these shots.
spec fn is_sound(sums: Sums, gate: Gate, gain: F64?) -> Bool {
  sums.peak_analog[gate] < 4095 and (sums.peak_count[gate] < 30 or gain is not none)
}

// The photons per shot that reached the detector behind one filter, from that filter's sums alone.
spec fn light_behind(sums: Sums, gate: Gate, gain: F64?) -> F64 {
  if sums.peak_count[gate] >= 30 and gain is some(codes_per_photon) {
    (F64(sums.analog[gate]) - sums.background().analog) / codes_per_photon / F64(sums.shots)
  } else {
    (sums.photons(gate) - sums.background().photons) / F64(sums.shots)
  }
}

// The same light before it met the filter.
spec fn light_before(tally: Tally, filter: Filter, gate: Gate, gain: F64?) -> F64 {
  light_behind(tally.through(filter), gate, gain) * F64(filter.attenuation)
}

spec fn exposure_of(tally: Tally, filter: Filter) -> F64 {
  F64(tally.through(filter).shots) / F64(filter.attenuation)
}

// Those of these filters that some shots came through, and that measured this gate.
spec fn sound_filters(filters: [Filter], tally: Tally, gate: Gate, gain: F64?) -> [Filter] {
  filters.filter(filter => {
    tally.through(filter).shots > 0 and is_sound(tally.through(filter), gate, gain)
  })
}

// Each filter's light is corrected for that filter before any are averaged.
spec fn joined_light(tally: Tally, gate: Gate, gain: F64?) -> F64 {
  filters = sound_filters(Filter.all, tally, gate, gain)
  filters.sum(filter => light_before(tally, filter, gate, gain) * exposure_of(tally, filter))
    / filters.sum(filter => exposure_of(tally, filter))
}

spec fn is_right_reading(reading: Reading, tally: Tally, gate: Gate, gain: F64?) -> Bool {
  is_all_sound = every filter: Filter {
    if tally.through(filter).shots > 0 { is_sound(tally.through(filter), gate, gain) }
  }

  (reading is :measured(_))
      == (is_all_sound and any filter: Filter { tally.through(filter).shots > 0 })
    and if reading.echo() is some(echo) { identical(echo.photons, joined_light(tally, gate, gain)) }
}

// Whether these heights are every gate from the ground up, each with the right reading.
spec fn is_joined_from(heights: [Height], tally: Tally, gain: F64?) -> Bool {
  heights.size == echo_gates and every at, height in heights {
    height.gate == background_gates + at
      and is_right_reading(height.reading, tally, height.gate, gain)
  }
}

// Returns a reading for each gate from the ground up. Without a gain, only the counter is used.
pub fn join(tally: Tally, gain: F64?) -> List<Height> {
  claim is_joined_from(result, tally, gain)

  read_heights(tally, gain)
}

// Returns the profile that one filter's shots give by themselves.
pub fn through(tally: Tally, filter: Filter, gain: F64?) -> List<Height> {
  claim is_joined_from(result, tally.only(filter), gain)

  read_heights(tally.only(filter), gain)
}

// Returns the profile that the run's last shots give by themselves.
pub fn recent(tally: Tally, gain: F64?) -> List<Height> {
  claim is_joined_from(result, tally.recent(), gain)

  read_heights(tally.recent(), gain)
}

fn read_heights(tally: Tally, gain: F64?) -> List<Height> {
  claim is_joined_from(result, tally, gain)

  backgrounds = Filter.all.map(filter => tally.through(filter).background())
  List.filled_by(echo_gates, index => {
    gate = background_gates + index
    Height { gate, reading: reading_at(tally, backgrounds, gate, gain) }
  })
}

fn reading_at(tally: Tally, backgrounds: [Background], gate: EchoGate, gain: F64?) -> Reading {
  proved require backgrounds.size == filter_count and every filter: Filter {
    identical(backgrounds[Int(filter)], tally.through(filter).background())
  }

  claim is_right_reading(result, tally, gate, gain)

  var echoes = List<Echo>(), lower_bounds = List<F64>()
  for at, filter in Filter.all {
    invariant are_corrected(
      echoes,
      sound_filters(Filter.all[..at], tally, gate, gain),
      tally,
      gate,
      gain,
    )
    invariant lower_bounds.is_empty() == every done in Filter.all[..at] {
      if tally.through(done).shots > 0 { is_sound(tally.through(done), gate, gain) }
    }

    invariant (echoes.is_empty() and lower_bounds.is_empty())
      == every done in Filter.all[..at] { tally.through(done).shots == 0 }

    sums = tally.through(filter)
    if sums.shots == 0 { continue }
    match correct(measure(sums, backgrounds[Int(filter)], gate, gain), filter) {
      :exactly(echo) => echoes.push(echo)
      :at_least(photons) => lower_bounds.push(photons)
    }
  }

  proof same_totals(echoes, sound_filters(Filter.all, tally, gate, gain), tally, gate, gain)
  reading_from(echoes, lower_bounds, air.clear_echo(gate))
}

// Each echo is the light behind its own filter, corrected for that filter.
spec fn are_corrected(
  echoes: [Echo],
  filters: [Filter],
  tally: Tally,
  gate: Gate,
  gain: F64?,
) -> Bool {
  echoes.size == filters.size and every at, filter in filters {
    identical(echoes[at].photons, light_before(tally, filter, gate, gain))
      and identical(echoes[at].exposure, exposure_of(tally, filter))
  }
}

proof fn same_totals(echoes: [Echo], filters: [Filter], tally: Tally, gate: Gate, gain: F64?) {
  require are_corrected(echoes, filters, tally, gate, gain)
  claim identical(
    echoes.sum(echo => echo.exposure),
    filters.sum(filter => exposure_of(tally, filter)),
  )
  claim identical(
    echoes.sum(echo => echo.photons * echo.exposure),
    filters.sum(filter => light_before(tally, filter, gate, gain) * exposure_of(tally, filter)),
  )

  if echoes.size > 0 {
    same_totals(echoes[..echoes.size - 1], filters[..filters.size - 1], tally, gate, gain)
  }
}

// The light that reached the detector, behind a filter. It has a type of its own so that it can't
// be averaged with another filter's by mistake.
type Detected = exactly(DetectedEcho) | at_least(F64)

data DetectedEcho {
  photons: F64,
  shots: F64,
  noise: F64,
  shortfall: F64,
  brightest: F64,
  uses_analog: Bool,
}

fn measure(sums: Sums, background: Background, gate: EchoGate, gain: F64?) -> Detected {
  // Neither channel is believed at a height where it saturated, and a sound one is always used.
  claim match result {
    :exactly(echo) => not sums.is_clipped(gate) and echo.uses_analog == sums.is_saturated(gate)
    :at_least(_) => sums.is_clipped(gate) or (sums.is_saturated(gate) and gain is none)
  }

  if not sums.is_saturated(gate) and not sums.is_clipped(gate) {
    return :exactly(by_counter(sums, background, gate))
  }

  codes_per_photon = gain else return :at_least(least_saturating_photons)
  brightest = F64(Int(sums.peak_analog[gate]) - analog_baseline) / codes_per_photon
  if sums.is_clipped(gate) { return :at_least(brightest) }

  shots = F64(sums.shots)
  electronic = (analog_noise.powi(2) / shots + analog_ripple.powi(2)) / codes_per_photon.powi(2)
  :exactly(DetectedEcho {
    photons: (F64(sums.analog[gate]) - background.analog) / codes_per_photon / shots,
    shots,
    noise: electronic + background.photons / shots.powi(2),
    shortfall: 0.0,
    brightest,
    uses_analog: true,
  })
}

fn by_counter(sums: Sums, background: Background, gate: EchoGate) -> DetectedEcho {
  shots = F64(sums.shots)
  counted = sums.photons(gate)
  echo = counted - background.photons

  // The photons that were missed while the counter was blind add noise that it can't know of.
  missed = counted.powi(2) / shots / F64(dead_times_per_gate)
  DetectedEcho {
    photons: echo / shots,
    shots,
    noise: (background.photons + missed) / shots.powi(2),
    shortfall: blindness_carried_into(sums, gate) * counted / shots,
    // Behind a dark filter, a few stray counts would otherwise look like a bright echo.
    brightest: (echo - 5.0 * counted.sqrt()) / shots,
    uses_analog: false,
  }
}

// The dead-time correction supposes that the light is steady. But after a brighter gate, the
// counter is likelier to begin this one blind, and then has half of a dead time left on average.
// Returns the fraction of the gate that's lost to that.
fn blindness_carried_into(sums: Sums, gate: EchoGate) -> F64 {
  max(blind_fraction(sums, gate - 1) - blind_fraction(sums, gate), 0.0)
    / F64(2 * dead_times_per_gate)
}

// Returns the most of this gate for which the counter can have been blind.
fn blind_fraction(sums: Sums, gate: Gate) -> F64 {
  if sums.is_saturated(gate) { return 1.0 }
  photons = sums.photons(gate) / F64(sums.shots)
  photons / (photons + F64(dead_times_per_gate))
}

fn correct(detected: Detected, filter: Filter) -> Measurement {
  attenuation = F64(filter.attenuation)
  match detected {
    :at_least(photons) => :at_least(photons * attenuation)
    :exactly(echo) => :exactly(Echo {
      photons: echo.photons * attenuation,
      exposure: echo.shots / attenuation,
      noise: echo.noise * attenuation.powi(2),
      shortfall: echo.shortfall * attenuation,
      brightest: echo.brightest * attenuation,
      uses_analog: echo.uses_analog,
    })
  }
}

fn reading_from(echoes: [Echo], lower_bounds: [F64], clear_echo: F64) -> Reading {
  match (average(echoes), lower_bounds.max()) {
    (some(echo), none) => :measured(echo)
    (none, none) => :unmeasured
    (_, some(bound)) if bound <= clear_echo => :unmeasured
    // A cloud can be gone before a darker filter arrives, and then that filter's echo isn't its
    // own.
    (some(echo), some(bound)) if echo.brightest >= bound / 2.0 => :filtered(echo)
    else => :too_bright
  }
}

// Each echo counts for the light that it gathered. Weighing by shots would let the noise of a dark
// filter's few photons drown the faint layers that were seen without it.
fn average(echoes: [Echo]) -> Echo? {
  brightest = try echoes.map(echo => echo.brightest).max()
  exposure = echoes.sum(echo => echo.exposure)
  Echo {
    photons: echoes.sum(echo => echo.photons * echo.exposure) / exposure,
    exposure,
    // A count of nothing is still uncertain by about one photon.
    noise: (1.0 + echoes.sum(echo => echo.noise * echo.exposure.powi(2))) / exposure.powi(2),
    shortfall: echoes.sum(echo => echo.shortfall * echo.exposure) / exposure,
    brightest,
    uses_analog: echoes.any(echo => echo.uses_analog),
  }
}
