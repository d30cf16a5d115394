// The simulated laser, filter wheel and digitizer. It panics if the driver breaks a rule of the
// hardware's.
import random
import /src/hardware { Buffer, Filter, Frame, Lidar }
import ./detector { Detector }
import ./optics { Light, light_at }
import ./sky { Sky }

const wheel_travel_shots = 3
const longest_stall_shots = 4
const spurious_interrupt_chance = 0.01

pub type Percent = Int where 0 <= it <= 100

pub type Instrument {
  sky: Sky,
  light: Light,
  light_until: Int,  // The last shot that `light` is right for.
  detector: Detector,
  timing: random.Rng,
  stall_percent: Percent,
  shots_left: u32 = 0,
  fired: u32 = 0,
  filter: Filter = :dark,
  travel_left: Int = 0,
  frames: [Frame; 2] = [Frame {}; 2],
  is_held: [Bool; 2] = [false; 2],
  filling: Buffer = :ping,
}
  // A full buffer holds a shot that was fired.
  claim every buffer: Buffer {
    if @is_held[Int(buffer)] { 1 <= @shot_in(buffer) <= @fired }
  }

  // The buffer that was filled last has the newer shot.
  claim if @is_held[0] and @is_held[1] { @shot_in(@filling) < @shot_in(@filling.other()) }

spec fn Instrument.shot_in(self, buffer: Buffer) -> Int { @frames[Int(buffer)].shot }

// Whether this buffer, if it was full, still is and with the same shot.
spec fn is_kept(before: Instrument, after: Instrument, buffer: Buffer) -> Bool {
  if before.is_held[Int(buffer)] {
    after.is_held[Int(buffer)] and identical(after.frames[Int(buffer)], before.frames[Int(buffer)])
  }
}

// `stall_percent` is how often the computer is held up while it reads a buffer.
pub fn Instrument.new(take sky: Sky, seed: Int, stall_percent: Percent) -> Instrument {
  Instrument {
    light: light_at(sky, 1),
    light_until: sky.steady_until(1),
    sky,
    detector: Detector(random.stream(seed, 0)),
    timing: random.stream(seed, 1),
    stall_percent,
  }
}

// Lets the time of one shot go by.
fn Instrument.tick(edit self) {
  claim every buffer: Buffer { is_kept(old self, self, buffer) }

  // A shot goes into the buffer whose turn it is, and is only lost if that one is full.
  claim if old @shots_left > 0 and not (old @is_held)[Int(old @filling)] {
    @is_held[Int(old @filling)]
      and @shot_in(old @filling) == @fired
      and @fired == old @fired + 1
      and @filling != old @filling
  } else {
    @is_held == old @is_held and @filling == old @filling
  }

  if @shots_left == 0 { return }
  @shots_left -= 1
  @fired += 1
  if not @is_held[Int(@filling)] { @record_shot() }
  if @travel_left > 0 { @travel_left -= 1 }
}

fn Instrument.record_shot(edit self) {
  proved require @fired >= 1 and every buffer: Buffer {
    if @is_held[Int(buffer)] { buffer != @filling and @shot_in(buffer) < @fired }
  }

  if @fired > @light_until {
    @light = light_at(@sky, @fired)
    @light_until = @sky.steady_until(@fired)
  }

  is_moving = @travel_left > 0
  unblocked = if is_moving { @timing.float() } else { 1.0 }
  edit frame = @frames[Int(@filling)]
  frame.shot = @fired
  frame.filter = if is_moving { none } else { @filter }
  @detector.expose(@light, unblocked / F64(@filter.attenuation), edit frame)
  @is_held[Int(@filling)] = true
  @filling = @filling.other()
}

pub Instrument is Lidar {
  fn start(edit self, shots: u32, filter: Filter) {
    claim every buffer: Buffer { is_kept(old self, self, buffer) }

    @shots_left = shots
    @filter = filter
  }

  fn wait(edit self) -> Lidar.wait {
    claim every buffer: Buffer { is_kept(old self, self, buffer) }
    claim if result == :finished { @shots_left == 0 and not @is_held[0] and not @is_held[1] }

    if @shots_left == 0 and not @is_held.has(true) { return :finished }
    if not @timing.chance(spurious_interrupt_chance) { @tick() }
    :interrupt
  }

  fn is_full(self, buffer: Buffer) -> Bool { @is_held[Int(buffer)] }

  fn fetch(edit self, buffer: Buffer, edit frame: Frame) {
    claim every each: Buffer { is_kept(old self, self, each) }
    claim identical(frame, (old @frames)[Int(buffer)])

    if not @is_held[Int(buffer)] { panic("the driver read a buffer that wasn't full") }
    if @timing.below(100) < @stall_percent {
      for _ in 0..@timing.between(1, longest_stall_shots) { @tick() }
    }

    frame = @frames[Int(buffer)]
  }

  fn release(edit self, buffer: Buffer) {
    claim is_kept(old self, self, buffer.other()) and not @is_held[Int(buffer)]

    if not @is_held[Int(buffer)] { panic("the driver released a buffer that wasn't full") }
    @is_held[Int(buffer)] = false
  }

  fn select(edit self, filter: Filter) {
    claim every buffer: Buffer { is_kept(old self, self, buffer) }

    if filter != @filter { @travel_left = wheel_travel_shots }
    @filter = filter
  }

  fn stop(edit self) {
    claim every buffer: Buffer { is_kept(old self, self, buffer) }

    @shots_left = 0
  }

  fn shots_fired(self) -> u32 { @fired }
}
