// Runs the laser, and collects its shots from the two buffers.
import ./hardware { Buffer, Filter, Frame, Lidar }
import ./protection { Protection, is_overwhelming, would_fit }
import ./tally { Tally }

pub type Ending = complete | stopped_for_safety

spec fn is_each_fetch_finished() -> Bool {
  Lidar.fetch.calls.size == Tally.record.calls.size
    and Lidar.fetch.calls.size == Lidar.release.calls.size
}

// The digitizer fills the buffers in turn, so this one has the oldest shot that's still unread.
spec fn is_next_in_turn(buffer: Buffer) -> Bool { Int(buffer) == Lidar.release.calls.size % 2 }

// Each shot that's been read had a higher number than any before it, as the laser's shots do.
spec fn were_shots_in_order() -> Bool {
  every Lidar.fetch(_, earlier) returned _ { earlier.shot > 0 }
    and after Lidar.fetch(_, earlier) returned _ {
      every Lidar.fetch(_, later) returned _ { later.shot > earlier.shot }
    }
}

spec fn has_a_shot_clipped() -> Bool {
  any Lidar.fetch(_, fetched) returned _ { is_overwhelming(fetched) }
}

// `chosen` is the operator's filter. The run only leaves it for a darker one, to protect the
// detector.
pub fn acquire(shots: u32, chosen: Filter?, edit tally: Tally) -> Ending {
  claim never allocates

  acquire_with(shots, chosen, edit tally, (_, _) => {})
}

// Also passes each shot to `on_shot`, once the detector is safe and the buffer is free, with how
// the run stands after it. If that fails, the laser is left for the caller to stop.
pub fn acquire_with<E>(
  shots: u32,
  chosen: Filter?,
  edit tally: Tally,
  on_shot: fn(Frame, Ending) fails E,
) -> Ending {
  require tally.fired == 0

  // Only a full buffer is read, and it's read and recorded once before it's given back. `on_shot`
  // can't reach this tally, so what it records in one of its own doesn't count.
  claim before Lidar.fetch(buffer, _) { last Lidar.is_full(buffer) returned true }
  claim before Lidar.release(buffer) {
    last Lidar.fetch(buffer, _) returned _
      and Lidar.fetch.calls.size == Lidar.release.calls.size + 1
      and Tally.record.calls.size == Lidar.fetch.calls.size
  } except [on_shot]

  // What's recorded is what was read.
  claim before Tally.record(_, recorded) {
    last Lidar.fetch(_, fetched) returned _ and identical(recorded, fetched)
  } except [on_shot]

  // Every filled buffer is read: they're taken in the order that they fill, the driver only waits
  // when the next one is empty, and it only ends once the laser has stopped and both are free.
  claim before Lidar.fetch(buffer, _) { is_next_in_turn(buffer) }
  claim before Lidar.wait() {
    Lidar.wait never called
      or (last Lidar.is_full(buffer) returned false and is_next_in_turn(buffer))
  }

  claim if succeeds { last Lidar.wait returned :finished }
  claim is_each_fetch_finished() except [on_shot]

  // No shot that was read is counted as lost.
  claim if were_shots_in_order() { tally.fired - tally.lost == Lidar.fetch.calls.size }

  // The shots that are accounted for are those that the laser says it fired.
  claim if succeeds {
    last Lidar.shots_fired returned fired and tally.fired == fired
  }

  // The recent shots are the last 1,000 of those that were asked for.
  claim tally.recent_after == max(shots - 1000, 0)

  // The laser is started once, behind the chosen filter or else the darkest, and a stop is
  // reported.
  claim before Lidar.start(asked, filter) {
    asked == shots and filter == (chosen else :dark) and Lidar.start never called
  }

  claim if succeeds { (result == :stopped_for_safety) == (Lidar.stop called) }

  // The laser is only stopped for a shot that overwhelmed the darkest filter.
  claim before Lidar.stop() {
    last Lidar.fetch(_, fetched) returned _ and is_overwhelming(fetched) and fetched.filter == :dark
  }

  claim before Lidar.select(filter) {
    last Lidar.fetch(_, fetched) returned _ and (filter == :dark or would_fit(fetched, filter))
  }

  // The wheel goes no lighter than a chosen filter, and doesn't move at all until a shot has
  // clipped.
  claim before Lidar.select(filter) {
    if chosen is some(asked) {
      filter.attenuation >= asked.attenuation and has_a_shot_clipped()
    }
  }

  // A free buffer lets another shot reach the detector, so protection comes first.
  claim before Lidar.release(_) {
    if last Tally.record(_, recorded) returned _ and is_overwhelming(recorded) {
      Lidar.stop called or (last Lidar.select(filter) returned _ and filter == :dark)
    }
  } except [on_shot]

  var protection = Protection(chosen), frame = Frame {}, next = Buffer.ping
  var ending = Ending.complete
  tally.open(shots)
  Lidar.start(shots, protection.wanted)
  while Lidar.wait() == :interrupt {
    invariant is_each_fetch_finished() and is_next_in_turn(next)
    invariant if were_shots_in_order() { tally.fired - tally.lost == Lidar.fetch.calls.size }
    invariant (ending == :stopped_for_safety) == (Lidar.stop called)
    invariant if chosen is some(asked) {
      protection.lightest == asked and (protection.wanted == asked or has_a_shot_clipped())
    }

    while Lidar.is_full(next) {
      invariant is_each_fetch_finished() and is_next_in_turn(next)
      invariant tally.fired == 0 or any Lidar.fetch(_, got) returned _ { got.shot == tally.fired }
      invariant if were_shots_in_order() { tally.fired - tally.lost == Lidar.fetch.calls.size }
      invariant (ending == :stopped_for_safety) == (Lidar.stop called)
      invariant if chosen is some(asked) {
        protection.lightest == asked and (protection.wanted == asked or has_a_shot_clipped())
      }

      Lidar.fetch(next, edit frame)
      match protection.decide(frame) {
        :carry_on => {}
        :select(filter) => Lidar.select(filter)
        :stop => {
          Lidar.stop()
          ending = :stopped_for_safety
        }
      }

      tally.record(frame)
      Lidar.release(next)
      next = next.other()
      on_shot(frame, ending)
    }
  }

  tally.close(Lidar.shots_fired())
  ending
}
