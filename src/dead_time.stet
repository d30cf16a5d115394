// Corrects the photon counter for the photons that arrive while it's blind.
import ./hardware { dead_times_per_gate }

// Photons are kept in fixed point, so that their sums are exact however many shots there are.
pub const units_per_photon = 256

// From this count on, the counter was blind for 60% of the gate, and the correction is too
// uncertain to use.
pub const saturated_count: u8 = 30

const corrections: [u16; 256] = make_corrections()

// The usual formula, n / (1 - n / 50), is for a mean count. It's curved, so on the noisy count of
// one shot it comes out too high by one part in 50, which the 49 in place of 50 takes back.
fn make_corrections() -> [u16; 256] {
  var units = [u16(0); 256]
  for count in 0..Int(saturated_count) {
    live = dead_times_per_gate - count
    units[count] = u16((units_per_photon * count * (dead_times_per_gate - 1) + live / 2) / live)
  }

  units
}

// Returns the photons that one shot's count stands for, in fixed point. A saturated count gives 0,
// and the caller has to leave its gate out.
//
// Each shot is corrected before it's summed. Correcting the mean instead would be wrong whenever
// the sky changes during the run.
pub fn corrected(count: u8) -> u16 { corrections[count] }
