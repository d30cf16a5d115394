import ./air
import ./hardware { Filter, analog_full_scale, background_gates }
import ./simulator/detector { true_gain }
import ./simulator/instrument { Instrument, Percent }
import ./simulator/sky { parse }

fn run(
  sky: Str,
  shots: u32,
  seed: Int = 1,
  stalls: Percent = 0,
  chosen: Filter? = none,
) -> (Tally, Ending) {
  var tally = Tally()
  ending = with Lidar = Instrument(parse(sky), seed, stalls) { acquire(shots, chosen, edit tally) }
  (tally, ending)
}

fn Tally.shots_by_filter(self) -> List<u32> { Filter.all.map(filter => @through(filter).shots) }

test "a clear sky loses only the shots that the wheel spoils" {
  (tally, ending) = run("", 100)
  expect ending == :complete
  expect tally.shots_by_filter() == [43, 16, 16, 16] and tally.rejected == 9 and tally.lost == 0
}

test "however the computer stalls, each buffer that's filled is recorded once" {
  var tally = Tally()
  with Lidar = Instrument(parse(""), each(1..4), each(30, 100)) {
    expect acquire(150, none, edit tally) == :complete
    buffers = Lidar.release.calls.map(call => call.args.buffer)
    expect tally.accepted() + tally.rejected == buffers.size
    for at, buffer in buffers { expect Int(buffer) == at % 2 }
  }

  expect tally.fired == 150 and tally.lost > 0
}

test "a cloud that's there from the start never overwhelms the detector" {
  // The thicker cloud is so near the threshold that noise decides when the darkest filter comes
  // out.
  depth = each(3, 4)
  (tally, _) = run("cloud 900..1200 depth {depth}", 100)
  dark_shots = if depth == 3 { 16 } else { tally.through(:dark).shots }
  expect tally.shots_by_filter() == [0, 0, 97 - dark_shots, dark_shots]
  expect tally.by_filter.all(sums => not sums.peak_analog.has(analog_full_scale))
}

test "a cloud that arrives overwhelms the detector for two shots at most, and then it recovers" {
  (tally, ending) = run("cloud 900..1200 depth 9 shots 300..400", 700, each(1..3), each(0, 100))
  expect ending == :complete

  // With no filter, each shot of the cloud's first gate was either clear air or clipped.
  open = tally.through(:open)
  gate = background_gates + 30
  clear_code = 100.0 + true_gain * air.clear_echo(gate)
  clipped =
    ((F64(open.analog[gate]) - clear_code * F64(open.shots)) / (4095.0 - clear_code)).round()
  expect clipped == 1.0 or clipped == 2.0
  expect open.shots > 100 and tally.through(:dark).shots > 50
}

test "fog that overwhelms the darkest filter stops the laser" {
  (tally, ending) = run("cloud 0..200 depth 30", 1000, stalls: each(0, 100))
  expect ending == :stopped_for_safety and 1 <= tally.accepted() <= 2
}

test "a chosen filter is in place for the first shot, and stays however dim the sky is" {
  chosen = each(Filter.all)
  (tally, ending) = run("", 100, chosen: chosen)
  expect ending == :complete and tally.through(chosen).shots == 100
}

test "a cloud that overwhelms a chosen filter brings in the darkest, until it has gone" {
  chosen = each(Filter.open, :light, :medium)
  var tally = Tally(), frames = List<Frame>()
  sky = parse("cloud 900..1200 depth 9 shots {each(1, 50)}..100")
  ending = with Lidar = Instrument(sky, each(1..3), each(0, 100)) {
    acquire_with(400, chosen, edit tally, (frame, _) => frames.push(frame))
  }

  expect ending == :complete and frames.last()?.filter == chosen
  expect 1 <= frames.count(frame => frame.analog.has(analog_full_scale)) <= 2
  expect tally.through(:dark).shots >= 16
  expect Filter.all[..Int(chosen)].all(lighter => tally.through(lighter).shots == 0)
}

test "fog stops the laser whichever filter was chosen" {
  (tally, ending) = run("cloud 0..200 depth 30", 1000, chosen: each(Filter.all))
  expect ending == :stopped_for_safety and tally.through(:dark).shots == 1 and tally.fired <= 5
}

test "each shot that's read is passed on, after its buffer is given back" {
  var tally = Tally(), passed_on = List<u32>()
  with Lidar = Instrument(parse(""), 1, each(0, 100)) {
    _ = acquire_with(150, none, edit tally, (frame, ending) => {
      passed_on.push(frame.shot)
      expect ending == :complete and Lidar.release.calls.size == passed_on.size
    })
  }

  expect passed_on.size == 150 - tally.lost and passed_on.is_sorted()
}

test "the run is said to be stopped from the shot that stopped it" {
  var tally = Tally(), endings = List<Ending>()
  _ = with Lidar = Instrument(parse("cloud 0..200 depth 30 shots 5..150"), 1, 100) {
    acquire_with(150, none, edit tally, (frame, ending) => {
      expect (ending == :stopped_for_safety) == (frame.shot >= 5)
      endings.push(ending)
    })
  }

  expect endings.count(ending => ending == :stopped_for_safety) == 2
}

// A digitizer whose laser can fire during any of the driver's calls. The simulator's only fires
// while the driver waits or reads. Each shot leaves a mark in a gate of its own.
type Burst = Int where 0 <= it <= 3
type Bursts = List<Burst> where it.size <= 40

type RacingLidar {
  bursts: List<Burst>,
  fired: u32 = 0,
  held: [u32?; 2] = [none; 2],
  filled: List<u32> = [],
}

fn RacingLidar.fire_burst(edit self) {
  for _ in 0..(@bursts.pop() else 0) {
    @fired += 1
    edit buffer = @held[@filled.size % 2]
    if buffer is none {
      buffer = @fired
      @filled.push(@fired)
    }
  }
}

RacingLidar is Lidar {
  fn start(edit self, _shots: u32, _filter: Filter) { @fire_burst() }

  fn wait(edit self) -> Lidar.wait {
    if @bursts.is_empty() and @held == [none, none] { return :finished }
    @fire_burst()
    :interrupt
  }

  fn is_full(self, buffer: Buffer) -> Bool { @held[Int(buffer)] is not none }

  fn fetch(edit self, buffer: Buffer, edit frame: Frame) {
    @fire_burst()
    frame = Frame { shot: @held[Int(buffer)] else panic("the buffer is empty"), filter: :dark }
    frame.counts[frame.shot] = 1
  }

  fn release(edit self, buffer: Buffer) {
    @held[Int(buffer)] = none
    @fire_burst()
  }

  fn select(edit self, _filter: Filter) { @fire_burst() }
  fn stop(edit self) { @bursts.clear() }
  fn shots_fired(self) -> u32 { @fired }
}

test "whenever the laser fires, the sums hold just the shots that filled a buffer" (
  bursts: Bursts,
) {
  var tally = Tally(), lidar = RacingLidar { bursts }
  ending = with Lidar = edit lidar { acquire(u32(bursts.sum()), none, edit tally) }
  expect ending == :complete and tally.fired == bursts.sum()
  expect tally.accepted() == lidar.filled.size and tally.lost == tally.fired - lidar.filled.size
  for shot in 0..=tally.fired {
    expect tally.through(:dark).photons(shot) == if lidar.filled.has(shot) { 1.0 } else { 0.0 }
  }
}
