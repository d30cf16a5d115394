// Runs the laser, and collects its shots from the two buffers.
import ./hardware { Buffer, Frame, Lidar }
import ./protection { Protection, is_overwhelming }
import ./tally { Tally }

pub type Ending = complete | stopped_for_safety

spec fn is_each_fetch_finished() -> Bool {
  Lidar.fetch.calls.size == Tally.record.calls.size
    and Lidar.fetch.calls.size == Lidar.release.calls.size
}

pub fn acquire(shots: u32, edit tally: Tally) -> Ending {
  require tally.fired == 0

  // Only a full buffer is read, and it's read and recorded once before it's given back.
  claim before Lidar.fetch(buffer, _) { last Lidar.is_full(buffer) returned true }
  claim before Lidar.release(buffer) {
    last Lidar.fetch(buffer, _) returned _
      and Lidar.fetch.calls.size == Lidar.release.calls.size + 1
      and Tally.record.calls.size == Lidar.fetch.calls.size
  }

  // A free buffer lets another shot reach the detector, so protection comes first.
  claim before Lidar.release(_) {
    if last Tally.record(_, recorded) returned _ and is_overwhelming(recorded) {
      Lidar.stop called or (last Lidar.select(chosen) returned _ and chosen == :dark)
    }
  }

  claim never allocates

  var protection = Protection(), frame = Frame {}, next = Buffer.ping, ending = Ending.complete
  Lidar.start(shots, protection.wanted)
  while Lidar.wait() == :interrupt {
    invariant is_each_fetch_finished()

    while Lidar.is_full(next) {
      Lidar.fetch(next, edit frame)
      match protection.decide(frame) {
        :carry_on => {}
        :select(filter) => Lidar.select(filter)
        :stop => {
          Lidar.stop()
          ending = :stopped_for_safety
        }
      }

      tally.record(frame)
      Lidar.release(next)
      next = next.other()
    }
  }

  tally.close(Lidar.shots_fired())
  ending
}
