// Splits a run into periods, and tallies each as if it had been a run by itself.
import ./driver { Ending }
import ./hardware { Filter, Frame, Lidar }
import ./sums { is_added_once }
import ./tally { Tally }

// Fewer shots than this, left over at the end of a run, join the period before.
const fewest_shots = 1000

pub type Length = Int where fewest_shots <= it <= 4_294_967_295

data Plan { shots: u32, length: u32 }

pub type Period {
  pub readonly number: Int,
  // The shots of all the periods before. This one's tally numbers its own from 1.
  earlier_shots: u32,
  // This is none for the last period, which goes on for as long as the laser does.
  ends_at: u32?,
  pub readonly tally: Tally,
  pub readonly ending: Ending = :complete,
}

pub fn Period.first_shot(self) -> Int { Int(@earlier_shots) + 1 }

// Until the period is closed, this is the last shot so far.
pub fn Period.last_shot(self) -> Int { Int(@earlier_shots) + @tally.fired }

fn Period.new(number: Int, earlier_shots: u32, plan: Plan) -> Period {
  claim result.first_shot() == earlier_shots + 1 and result.last_shot() == earlier_shots
  claim identical(result.tally.by_filter, Tally().by_filter)

  // It has the length that was asked for, unless that would leave fewer than 1,000 shots.
  claim match result.ends_at {
    some(end) => end == earlier_shots + plan.length and plan.shots - end >= 1000
    none => plan.shots - earlier_shots - plan.length < 1000
  }

  // Its recent shots are its own last 1,000.
  claim result.tally.recent_after == max((result.ends_at else plan.shots) - earlier_shots - 1000, 0)
  claim never allocates

  shots_left = plan.shots - earlier_shots
  is_last = Int(shots_left) - plan.length < fewest_shots
  var tally = Tally()
  tally.open(if is_last { shots_left } else { plan.length })
  ends_at = if is_last { none } else { earlier_shots + plan.length }
  Period { number, earlier_shots, ends_at, tally }
}

fn Period.record(edit self, frame: Frame, ending: Ending) {
  // No shot is given to a period that ended before it.
  proved require if @ends_at is some(end) { frame.shot <= end }

  // A new shot is added once to its own filter's sums, and to no others.
  claim every filter: Filter {
    if frame.shot > (old self).last_shot() and frame.filter == filter {
      is_added_once((old @tally).through(filter), frame, @tally.through(filter))
    } else {
      identical(@tally.through(filter), (old @tally).through(filter))
    }
  }

  claim @first_shot() == (old self).first_shot()
  claim @last_shot() == max((old self).last_shot(), frame.shot)

  // The period in which the laser is stopped is the last.
  claim @ends_at == if ending == :stopped_for_safety { none } else { old @ends_at }
  claim never allocates

  if frame.shot > @earlier_shots {
    @tally.record(Frame { ..frame, shot: frame.shot - @earlier_shots })
  }

  // A few more shots can be fired before a stop takes effect, and they don't begin a new period.
  @ending = ending
  if ending == :stopped_for_safety { @ends_at = none }
}

// Whether this period begins with the shot after the last one that was closed, or else at `start`.
spec fn follows(period: Period, start: Int) -> Bool {
  (Period.close never called and period.first_shot() == start)
    or (last Period.close(previous, _, _) returned _
      and period.first_shot() == previous.last_shot() + 1)
}

// Hands over every period that ends before this shot. Lost shots can span more than one.
fn Period.move_to<E>(edit self, shot: u32, plan: Plan, on_period: fn(Period) fails E) {
  // There's no gap or overlap between them, or before the one that's left open.
  claim before Period.close(period, _, _) { follows(period, (old self).first_shot()) }
  claim if succeeds { follows(self, (old self).first_shot()) }

  // None is closed anywhere but at its end, or before a later shot has been fired.
  claim before Period.close(period, end, _) { period.ends_at == end and end < shot }

  while @ends_at is some(end) and end < shot {
    invariant follows(self, (old self).first_shot())

    @close(end, on_period)
    self = Period(@number + 1, end, plan)
  }
}

fn Period.close<E>(edit self, last_shot: u32, on_period: fn(Period) fails E) {
  @tally.close(last_shot - @earlier_shots)
  on_period(self)
}

// Acquires the whole run into `tally`, and passes each period to `on_period` as it ends. If that
// fails, the laser is stopped.
pub fn acquire<E>(
  shots: u32,
  chosen: Filter?,
  length: Length,
  edit tally: Tally,
  on_period: fn(Period) fails E,
) -> Ending {
  // What a period records is what was read, and the last period ends with the last shot fired.
  claim before Period.record(_, recorded, _) {
    last Lidar.fetch(_, fetched) returned _ and identical(recorded, fetched)
  }

  claim if succeeds {
    last Period.close(period, _, _) returned _ and period.last_shot() == tally.fired
  }

  // The laser is never left firing.
  claim Lidar.stop called or last Lidar.wait returned :finished

  plan = Plan { shots, length: u32(length) }
  var period = Period(1, 0, plan)
  ending = driver.acquire_with(shots, chosen, edit tally, (frame, ending_so_far) => {
    period.move_to(frame.shot, plan, on_period)
    period.record(frame, ending_so_far)
  }) catch e {
    Lidar.stop()
    fail e
  }

  period.move_to(tally.fired, plan, on_period)
  period.close(tally.fired, on_period)
  ending
}
