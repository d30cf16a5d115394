// Decides which shots are accepted, and adds each to the sums for the filter that it came through.
import ./hardware { Filter, Frame, filter_count }
import ./sums { Sums, is_added_once }

// The sky that a run ends under is judged by this many of its shots.
const recent_shots = 1000

pub type Tally {
  pub readonly by_filter: [Sums; filter_count],
  // The shots after `recent_after` are also summed by themselves. They're never added to the rest.
  pub readonly recent_by_filter: [Sums; filter_count] = [Sums(); filter_count],
  pub readonly recent_after: u32 = 0,
  // The number of the last shot that's been accounted for.
  pub readonly fired: u32 = 0,
  // Shots that were taken while the wheel was moving, so that their attenuation is unknown.
  pub readonly rejected: u32 = 0,
  // Shots that were never recorded, because neither buffer was free.
  pub readonly lost: u32 = 0,
}
  // Every shot is accounted for, and none twice.
  claim @fired == @by_filter.sum(each => each.shots) + @rejected + @lost

pub fn Tally.new() -> Tally { Tally { by_filter: [Sums(); filter_count] } }

pub fn Tally.through(self, filter: Filter) -> read Sums { @by_filter[Int(filter)] }

// Returns the tally of a run that had only this filter's shots.
pub fn Tally.only(self, filter: Filter) -> Tally {
  claim identical(result.through(filter), @through(filter))
  claim every other: Filter { other == filter or result.through(other).shots == 0 }

  var by_filter = [Sums(); filter_count]
  by_filter[Int(filter)] = @through(filter)
  Tally { by_filter, fired: @through(filter).shots }
}

// Returns the tally of a run that had only the recent shots.
pub fn Tally.recent(self) -> Tally {
  claim identical(result.by_filter, @recent_by_filter)

  Tally { by_filter: @recent_by_filter, fired: u32(@recent_by_filter.sum(each => Int(each.shots))) }
}

// Begins a run that's meant to have this many shots.
pub fn Tally.open(edit self, shots: u32) {
  claim identical(self, Tally { ..old self, recent_after: u32(max(shots - 1000, 0)) })

  @recent_after = u32(max(Int(shots) - recent_shots, 0))
}

pub fn Tally.accepted(self) -> Int { @by_filter.sum(each => Int(each.shots)) }

pub fn Tally.record(edit self, frame: Frame) {
  // A new shot is added once to its own filter's sums, and to no others.
  claim every filter: Filter {
    if frame.shot > old @fired and frame.filter == filter {
      is_added_once((old self).through(filter), frame, @through(filter))
    } else {
      identical(@through(filter), (old self).through(filter))
    }
  }

  // It's added to the recent sums in the same way, if it's recent.
  claim @recent_after == old @recent_after and every filter: Filter {
    before = (old @recent_by_filter)[Int(filter)]
    if frame.shot > max(old @fired, @recent_after) and frame.filter == filter {
      is_added_once(before, frame, @recent_by_filter[Int(filter)])
    } else {
      identical(@recent_by_filter[Int(filter)], before)
    }
  }

  // Only the numbers that were skipped are lost.
  claim @lost == old @lost + max(frame.shot - old @fired - 1, 0)

  // From then on it isn't new.
  claim @fired == max(old @fired, frame.shot)
  claim never allocates

  if frame.shot <= @fired { return }
  @lost += frame.shot - @fired - 1
  @fired = frame.shot
  match frame.filter {
    some(filter) => {
      @by_filter[Int(filter)].add(frame)
      if frame.shot > @recent_after { @recent_by_filter[Int(filter)].add(frame) }
    }
    none => @rejected += 1
  }
}

// Ends a run of `fired` shots. Those after the last one that was recorded are lost.
pub fn Tally.close(edit self, fired: u32) {
  require fired >= @fired
  claim @fired == fired and identical(@by_filter, old @by_filter)
  claim @lost == old @lost + fired - old @fired

  @lost += fired - @fired
  @fired = fired
}
