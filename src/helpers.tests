// Ways to get a tally, for the tests of the analysis.
import ./driver
import ./hardware { Filter, Frame, Gate, Lidar }
import ./simulator/instrument { Instrument, Percent }
import ./simulator/sky { parse }
import ./tally { Tally }

pub fn observe(
  sky: Str,
  shots: u32,
  seed: Int = 1,
  stalls: Percent = 1,
  chosen: Filter? = none,
) -> Tally {
  var tally = Tally()
  _ = with Lidar = Instrument(parse(sky), seed, stalls) {
    driver.acquire(shots, chosen, edit tally)
  }

  tally
}

pub data Sample { gate: Gate, analog: u16, count: u8 }

// Records noiseless shots that are dark except for these samples.
pub fn record_shots(edit tally: Tally, shots: Int, filter: Filter, samples: [Sample]) {
  var frame = Frame { filter }
  for sample in samples {
    frame.analog[sample.gate] = sample.analog
    frame.counts[sample.gate] = sample.count
  }

  for _ in 0..shots {
    frame.shot = tally.fired + 1
    tally.record(frame)
  }
}

// A count of 25 is 49 photons, so this sample shows a gain of 2.
pub const sound_sample = Sample { gate: 400, analog: 198, count: 25 }
