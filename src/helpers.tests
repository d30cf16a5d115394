// What the tests of the analysis share: ways to get a tally, and to run one step on a sky.
import ./bands { group }
import ./driver
import ./hardware { Filter, Frame, Gate, Lidar }
import ./layers { Finding, classify }
import ./simulator/instrument { Instrument, Percent }
import ./simulator/sky { parse }
import ./survey { Survey }
import ./tally { Tally }

pub fn observe(
  sky: Str,
  shots: u32,
  seed: Int = 1,
  stalls: Percent = 1,
  chosen: Filter? = none,
) -> Tally {
  var tally = Tally()
  _ = with Lidar = Instrument(parse(sky), seed, stalls) {
    driver.acquire(shots, chosen, edit tally)
  }

  tally
}

// Observes the sky, searches its profile for layers, and returns what this one step makes of them.
pub fn run_step<T: Owned>(
  step: fn([Finding], Survey) -> T,
  sky: Str,
  shots: u32,
  seed: Int = 1,
  stalls: Percent = 1,
  chosen: Filter? = none,
) -> T {
  survey = Survey(observe(sky, shots, seed, stalls, chosen))
  step(classify(survey.joined), survey)
}

// Returns the kind of each band, from the ground up.
pub fn kinds_of(findings: [Finding]) -> Text {
  group(findings).map(band => band.kind.name).join(" ")
}

pub data Sample { gate: Gate, analog: u16, count: u8 }

// Records noiseless shots that are dark except for these samples.
pub fn record_shots(edit tally: Tally, shots: Int, filter: Filter, samples: [Sample]) {
  var frame = Frame { filter }
  for sample in samples {
    frame.analog[sample.gate] = sample.analog
    frame.counts[sample.gate] = sample.count
  }

  for _ in 0..shots {
    frame.shot = tally.fired + 1
    tally.record(frame)
  }
}

// A count of 25 is 49 photons, so this sample shows a gain of 2.
pub const sound_sample = Sample { gate: 400, analog: 198, count: 25 }
