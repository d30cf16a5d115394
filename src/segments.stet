// Cuts a noisy series into segments of steady level.
//
// Looking at every interval, and not through a window of one width, finds both a thin bright layer
// and a deep one that's too faint to show in any one gate, without blurring the edges of either.

// Two levels differ if they're this many standard errors apart. It's high because a profile has a
// quarter of a million intervals in which noise could pass for a layer.
pub const significance = 6.0

// They must also differ by this fraction, since errors in the gain and in the dead-time correction
// don't shrink as shots are added.
pub const tolerance = 0.05

// A weighted mean of some points, and what's needed to work out its variance.
pub type Mean {
  pub readonly weight: F64,
  total: F64,
  shot_noise: F64,
  other_noise: F64,
  shared_error: F64,
  total_shortfall: F64,
}

// One point, whose variance is `shot_noise` times its true value, plus `other_noise`. The weight
// doesn't depend on the value, because that would favor the points that happened to come out low.
// `shared_error` is a further standard error that moves every point the same way.
// `shortfall` is the most that the value is low by, apart from noise.
pub fn Mean.of_point(
  value: F64,
  shot_noise: F64,
  other_noise: F64,
  shared_error: F64 = 0.0,
  shortfall: F64 = 0.0,
) -> Mean {
  weight = 1.0 / (shot_noise + other_noise)
  Mean {
    weight,
    total: weight * value,
    shot_noise: weight * weight * shot_noise,
    other_noise: weight * weight * other_noise,
    shared_error: weight * shared_error,
    total_shortfall: weight * shortfall,
  }
}

pub fn Mean.of_all(points: [Mean]) -> Mean {
  var mean = no_points
  for point in points { mean = mean.plus(point) }
  mean
}

// Returns the same level and errors, to count for this much in a mean of several.
pub fn Mean.with_weight(self, weight: F64) -> Mean {
  scale = weight / @weight
  Mean {
    weight,
    total: scale * @total,
    shot_noise: scale * scale * @shot_noise,
    other_noise: scale * scale * @other_noise,
    shared_error: scale * @shared_error,
    total_shortfall: scale * @total_shortfall,
  }
}

pub fn Mean.level(self) -> F64 { @total / @weight }
pub fn Mean.shortfall(self) -> F64 { @total_shortfall / @weight }

// Returns the variance that the mean would have if its true level were this.
pub fn Mean.variance_at(self, level: F64) -> F64 {
  (max(level, 0.0) * @shot_noise + @other_noise + @shared_error * @shared_error)
    / (@weight * @weight)
}

pub fn Mean.at_least(self) -> F64 { @level() - @margin() }
pub fn Mean.at_most(self) -> F64 { max(@level(), 0.0) + @margin() }
fn Mean.margin(self) -> F64 { significance * @variance_at(@level()).sqrt() }

// Returns how many standard errors this mean would be out if its true level were this.
pub fn Mean.errors_from(self, level: F64) -> F64 {
  (@level() - level).abs() / @variance_at(level).sqrt()
}

// Returns how many standard errors this mean is above the other, if their true levels are the same.
pub fn Mean.errors_above(self, other: Mean) -> F64 {
  common_level = @plus(other).level()
  (@level() - other.level()) / (@variance_at(common_level) + other.variance_at(common_level)).sqrt()
}

// Returns this mean with as much of its shortfall made up as brings it nearer to that level.
fn Mean.raised_toward(self, level: F64) -> Mean {
  Mean { ..self, total: @total + min(@total_shortfall, max(level * @weight - @total, 0.0)) }
}

pub fn Mean.plus(self, other: Mean) -> Mean {
  Mean {
    weight: @weight + other.weight,
    total: @total + other.total,
    shot_noise: @shot_noise + other.shot_noise,
    other_noise: @other_noise + other.other_noise,
    shared_error: @shared_error + other.shared_error,
    total_shortfall: @total_shortfall + other.total_shortfall,
  }
}

pub const no_points = Mean {
  weight: 0.0,
  total: 0.0,
  shot_noise: 0.0,
  other_noise: 0.0,
  shared_error: 0.0,
  total_shortfall: 0.0,
}

// Returns the square of how many standard errors apart two means are. Neither is taken to be
// quieter than it would be at their common level, or a few gates with no photons would look
// certain.
inline fn contrast(a: Mean, b: Mean, common_level: F64) -> F64 {
  variance =
    a.variance_at(max(a.level(), common_level)) + b.variance_at(max(b.level(), common_level))
  difference = a.level() - b.level()
  difference * difference / variance
}

// The points from `start` up to `end`, which isn't included.
pub data Segment { start: Int, end: Int, mean: Mean }

// The segments go from 0 to `end`, with no gap or overlap, and none is empty.
pub spec fn tile(segments: [Segment], end: Int) -> Bool {
  (segments.last()?.end else 0) == end and every at, segment in segments {
    0 <= segment.start < segment.end <= end
      and segment.start == if at == 0 { 0 } else { segments[at - 1].end }
  }
}

// Returns segments that cover the points in order. Each one's level differs from its neighbors'.
pub fn find_segments(points: [Mean]) -> List<Segment> {
  claim tile(result, points.size)

  var segments = List<Segment>()
  split(points, 0, edit segments)
  merge_alike(edit segments)
  for at in 1..segments.size {
    settle_edge(points, edit segments[at - 1], edit segments[at])
  }

  merge_alike(edit segments)
  segments
}

// Cuts out the interval that stands out most from the rest, and does the same within each part.
fn split(points: [Mean], offset: Int, edit segments: List<Segment>) {
  proved require tile(segments, offset)
  claim tile(segments, offset + points.size)

  if points.is_empty() { return }
  var from = List.filled(points.size + 1, no_points)
  for at, point in reverse points { from[at] = from[at + 1].plus(point) }

  common_level = from[0].level()
  var best = significance * significance, cut: (Int, Int)? = none, before = no_points
  for start in 1..points.size {
    before = before.plus(points[start - 1])
    var inside = no_points
    for end in start + 1..=points.size {
      inside = inside.plus(points[end - 1])
      score = contrast(inside, before.plus(from[end]), common_level)
      if score > best { (best, cut) = (score, (start, end)) }
    }
  }

  if cut is some((start, end)) {
    split(points[..start], offset, edit segments)
    split(points[start..end], offset + start, edit segments)
    split(points[end..], offset + end, edit segments)
  } else {
    segments.push(Segment { start: offset, end: offset + points.size, mean: from[0] })
  }
}

spec fn are_neighbors(lower: Segment, upper: Segment) -> Bool {
  lower.start < lower.end and lower.end == upper.start and upper.start < upper.end
}

// Moves an edge to where it best parts its two segments. It was first placed by a cut that had the
// whole series on one side, and that can miss by a point or two.
fn settle_edge(points: [Mean], edit lower: Segment, edit upper: Segment) {
  proved require are_neighbors(lower, upper)
  claim are_neighbors(lower, upper)
    and lower.start == old lower.start
    and upper.end == old upper.end

  common_level = lower.mean.plus(upper.mean).level()
  for edge in lower.start + 1..upper.end {
    below = Mean.of_all(points[lower.start..edge])
    above = Mean.of_all(points[edge..upper.end])
    if contrast(below, above, common_level) > contrast(lower.mean, upper.mean, common_level)
        and suits_the_points(points, lower, upper, edge) {
      lower = Segment { ..lower, end: edge, mean: below }
      upper = Segment { ..upper, start: edge, mean: above }
    }
  }
}

// Whether the points that this edge would move are more like the segment that they'd join.
//
// Contrast doesn't show that. A bright segment's noise falls as dim points dilute it, so it can
// stand out just as much with clear air in it.
fn suits_the_points(points: [Mean], lower: Segment, upper: Segment, edge: Int) -> Bool {
  moved = Mean.of_all(points[min(edge, lower.end)..max(edge, lower.end)])
  (left, joined) = if edge < lower.end { (lower, upper) } else { (upper, lower) }
  moved.errors_from(joined.mean.level()) < moved.errors_from(left.mean.level())
}

// Joins neighbors that don't differ, the most alike first.
fn merge_alike(edit segments: List<Segment>) {
  claim every end: Int {
    if tile(old segments, end) { tile(segments, end) }
  }

  while segments.size > 1 {
    steps = List.filled_by(segments.size - 1, at => step(segments[at].mean, segments[at + 1].mean))
    at = steps.find_min_by(size => size) else panic("two segments have a step between them")
    if steps[at] >= 1.0 { return }
    upper = segments.remove(at + 1)
    segments[at] = Segment {
      ..segments[at],
      end: upper.end,
      mean: segments[at].mean.plus(upper.mean),
    }
  }
}

// Returns the size of the step between two levels, where 1 is the smallest that counts.
fn step(lower: Mean, upper: Mean) -> F64 {
  (a, b) = (lower.raised_toward(upper.level()), upper)
  by_noise = contrast(a, b, a.plus(b).level()).sqrt() / significance
  difference = (a.level() - b.level()).abs()
  allowed = tolerance * max(a.level(), b.level())
  if difference < allowed { min(by_noise, difference / allowed) } else { by_noise }
}
