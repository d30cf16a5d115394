import ./hardware { Buffer, analog_full_scale }

// A digitizer that delivers just these shots, and loses the rest of those that it fires.
type ScriptedLidar { waiting: List<Frame>, fired: u32 }

ScriptedLidar is Lidar {
  fn start(edit self, _shots: u32, _filter: Filter) { @waiting.reverse() }

  fn wait(self) -> Lidar.wait {
    if @waiting.is_empty() { :finished } else { :interrupt }
  }

  fn is_full(self, _buffer: Buffer) -> Bool { not @waiting.is_empty() }
  fn fetch(self, _buffer: Buffer, edit frame: Frame) { frame = @waiting[@waiting.size - 1] }
  fn release(edit self, _buffer: Buffer) { _ = @waiting.pop() }
  fn select(self, _filter: Filter) {}
  fn stop(self) {}
  fn shots_fired(self) -> u32 { @fired }
}

fn plain_shot(shot: u32) -> Frame { Frame { shot, filter: :open } }

fn blinding_shot(shot: u32) -> Frame {
  var frame = Frame { shot, filter: :dark }
  frame.analog[400] = analog_full_scale
  frame
}

fn split(shots: u32, length: Length, frames: [Frame] = [], fired: u32? = none) -> List<Period> {
  var tally = Tally(), periods = List<Period>()
  _ = with Lidar = ScriptedLidar { waiting: frames, fired: fired else shots } {
    acquire(shots, none, length, edit tally, period => periods.push(period))
  }

  periods
}

fn bounds(periods: [Period]) -> List<(Int, Int)> {
  periods.map(period => (period.first_shot(), period.last_shot()))
}

test "fewer than 1,000 shots that are left over join the period before" {
  expect bounds(split(1, 1000)) == [(1, 1)]
  expect bounds(split(1999, 1000)) == [(1, 1999)]
  expect bounds(split(2000, 1000)) == [(1, 1000), (1001, 2000)]
  expect bounds(split(10_999, 5000)) == [(1, 5000), (5001, 10_999)]
  expect bounds(split(11_000, 5000)) == [(1, 5000), (5001, 10_000), (10_001, 11_000)]
}

test "the longest run can be split" {
  most = u32.max_value()
  expect bounds(split(most, most, [plain_shot(most)])) == [(1, 4_294_967_295)]
  expect bounds(split(most, most - 999)) == [(1, 4_294_967_295)]
  expect bounds(split(most, 3_000_000_000, [plain_shot(most)]))
    == [(1, 3_000_000_000), (3_000_000_001, 4_294_967_295)]
}

test "the period of the shot that stopped the laser is the last, and ends at the last shot fired" {
  late = split(5000, 1000, [blinding_shot(1000), blinding_shot(1001)], fired: 1004)
  expect bounds(late) == [(1, 1004)] and late[0].tally.accepted() == 2

  early = split(5000, 1000, [plain_shot(1000), blinding_shot(1001)], fired: 1001)
  expect bounds(early) == [(1, 1000), (1001, 1001)]
  expect early.map(period => period.ending) == [:complete, :stopped_for_safety]
}

type NoRoom {}

test "a period is handed over before the run goes on, and a failure stops the laser" {
  var tally = Tally()
  frames = [1, 1001, 1002, 2001].map(shot => plain_shot(u32(shot)))
  with Lidar = ScriptedLidar { waiting: frames, fired: 3000 } {
    expect acquire(3000, none, 1000, edit tally, _ => fail NoRoom {}) fails NoRoom {}
    expect Lidar.fetch.calls.size == 2 and Lidar.stop called
  }
}

// Shot numbers are drawn close to multiples of 500, where the periods and their recent shots begin.
type Step = Int where 0 <= it <= 12
type Nudge = Int where -1 <= it <= 2
type Offers = List<(Step, Nudge, Filter?)> where it.size <= 12

fn shot_near(step: Step, nudge: Nudge) -> u32 { u32(max(500 * step + nudge, 1)) }

test "each period has the tally of a run of its own shots, however many are lost or repeated" (
  offers: Offers,
  step: Step,
  nudge: Nudge,
  is_in_order: Bool,
) {
  (shots, length) = (shot_near(step, nudge), each(1000, 1500, 2500))
  var frames = List<Frame>()
  for at, (offered_step, offered_nudge, filter) in offers {
    var frame = Frame { shot: min(shot_near(offered_step, offered_nudge), shots), filter }
    frame.counts[at] = 1
    frames.push(frame)
  }

  if is_in_order { frames.sort_by(frame => frame.shot) }
  periods = split(shots, u32(length), frames)
  expect periods.size == max(shots / length + if shots % length >= 1000 { 1 } else { 0 }, 1)
  for index, period in periods {
    earlier = index * length
    last = if index == periods.size - 1 { Int(shots) } else { earlier + length }
    var alone = Tally()
    alone.open(u32(last - earlier))
    for at, frame in frames {
      if earlier < frame.shot <= last and frames[..at].all(other => other.shot < frame.shot) {
        alone.record(Frame { ..frame, shot: u32(frame.shot - earlier) })
      }
    }

    alone.close(u32(last - earlier))
    expect period.number == index + 1 and bounds([period]) == [(earlier + 1, last)]
    expect period.tally == alone
  }
}
