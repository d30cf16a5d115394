// The instrument's data sheet: what it records for each shot, and the limits of its two channels.

// A shot is recorded as a row of gates, each 200 ns long, which is 30 m of height. The first gates
// come before the laser fires, so they hold only skylight and the analog channel's baseline.
pub const gate_count = 1024
pub const echo_gates = 700
pub const background_gates = gate_count - echo_gates
pub const gate_meters = 30

pub type Gate = Int where 0 <= it < gate_count
pub type EchoGate = Int where background_gates <= it < gate_count

// Returns the height at which a gate begins, in meters. It's negative for a background gate.
pub fn base_of(gate: Gate) -> Int { (gate - background_gates) * gate_meters }

// The analog channel has a 12-bit converter. Its gain isn't on the data sheet, and has to be
// fitted.
pub const analog_full_scale: u16 = 4095
pub const analog_baseline: u16 = 100

// The standard deviation of one analog sample, in codes.
pub const analog_noise = 3.0

// The most that the laser's interference shifts a sample, in codes. It's the same in every shot, so
// it doesn't average away, and that's what makes the analog channel useless for weak echoes.
pub const analog_ripple = 0.05

// The counter is blind for 4 ns after each count, which is this fraction of a gate.
pub const dead_times_per_gate = 50

// The filters on the wheel, from lightest to darkest. Each passes one photon in `attenuation`.
pub table Filter | attenuation: Int | label: Str {
  open           | 1                | "no filter"
  light          | 6                | "the 1/6 filter"
  medium         | 36               | "the 1/36 filter"
  dark           | 216              | "the 1/216 filter"
}

pub const filter_count = Filter.all.size

// What a hardware buffer holds after one shot.
pub data Frame {
  shot: u32 = 0,           // The laser numbers its shots from 1.
  filter: Filter? = none,  // This is none if the wheel was between two filters.
  analog: [u16; gate_count] = [analog_baseline; gate_count],
  counts: [u8; gate_count] = [0; gate_count],
}

pub type Buffer = ping | pong

pub fn Buffer.other(self) -> Buffer {
  if self == :ping { :pong } else { :ping }
}

// The laser fires at its own pace, and the digitizer fills its two buffers in turn, beginning with
// ping. A full buffer belongs to the driver until it's released. While both are full, the detector
// is gated off and shots are lost.
pub port Lidar {
  start(shots: u32, filter: Filter)

  // An interrupt is only a hint: one may stand for two buffers, or for none. `finished` means that
  // the laser has stopped and both buffers are free.
  wait() -> interrupt | finished

  is_full(buffer: Buffer) readonly -> Bool
  fetch(buffer: Buffer, edit frame: Frame)
  release(buffer: Buffer)

  // The wheel takes a few shots to arrive, and meanwhile passes no more light than `filter` would.
  select(filter: Filter)

  stop()
  shots_fired() readonly -> u32
}
