// Works out what every step of the analysis needs to know about a run or a period.
import ./fit { Fit, best_fit }
import ./profile { Height }
import ./tally { Tally }

pub data Survey {
  tally: read Tally,
  fit: Fit?,
  joined: List<Height>,  // the profile of every shot
  recent: List<Height>,  // the profile of the last 1,000
}

pub fn Survey.new(tally: Tally) -> Survey {
  fit = best_fit(tally)
  joined = profile.join(tally, fit?.gain)
  recent = profile.recent(tally, fit?.gain)
  Survey { tally, fit, joined, recent }
}

// Returns the standard error of the gain, as a fraction of it. With no fit, no height is taken from
// the analog channel, so the gain adds no error.
pub fn Survey.gain_error(self) -> F64 { @fit?.gain_error() else 0.0 }
