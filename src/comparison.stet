// Compares the recent shots, which are a run's last 1,000, with the whole run.
import ./levels { level_at }
import ./profile { Height }
import ./segments { Mean, no_points, significance }

// What a comparison looks for, and how many standard errors show it. Changed ash only leads to a
// second test of a plume's gap, so it needs fewer than a new layer does.
pub table Change | errors: F64 {
  new_layer      | significance
  changed_ash    | 5.0
}

// Air is only clear if the gaps in an opaque cloud let 2.5% of the light through, and then they
// take as much from the cloud's mean echo. A change of less than this fraction doesn't count.
pub const least_change = 0.02

// The level of a height, or the mean level of several, in each profile.
pub data Pair { overall: Mean, recent: Mean }

// Returns a pair for each of these heights that has an echo in both profiles.
pub fn pairs_of(joined: [Height], recent: [Height]) -> List<Pair> {
  var pairs = List<Pair>()
  for at, height in recent {
    (some(overall), some(now)) = (level_at(joined[at]), level_at(height)) else continue
    pairs.push(Pair { overall, recent: now })
  }

  pairs
}

// Weighs the heights in each profile by that profile's own noise, which measures each level best.
pub fn Pair.mean_of(pairs: [Pair]) -> Pair {
  var overall = no_points, recent = no_points
  for pair in pairs {
    overall = overall.plus(pair.overall)
    recent = recent.plus(pair.recent)
  }

  Pair { overall, recent }
}

// Weighs both profiles as the recent shots do, so that an uneven sky that's steady shows no change.
pub fn Pair.matched_mean_of(pairs: [Pair]) -> Pair {
  var overall = no_points, recent = no_points
  for pair in pairs {
    overall = overall.plus(pair.overall.with_weight(pair.recent.weight))
    recent = recent.plus(pair.recent)
  }

  Pair { overall, recent }
}

// The recent shots' level over the whole run's. A layer that comes or goes scales every echo above.
pub fn Pair.dimming(self) -> F64 { @recent.level() / @overall.level() }

// Whether the recent shots differ from the whole run by more than this dimming explains.
pub fn Pair.shows(self, change: Change, dimming: F64) -> Bool {
  (level, expected) = (@recent.level(), dimming * @overall.level())
  error = @recent.variance_at(max(level, expected)).sqrt()
  (level - expected).abs() > max(change.errors * error, least_change * expected)
}

// Returns the variance of the difference between the two, if both are really at this level. The
// recent shots are among the whole run's, so some of their noise is in both.
pub fn Pair.variance_between(self, level: F64) -> F64 {
  max(@recent.variance_at(level) - @overall.variance_at(level), 0.0)
}
