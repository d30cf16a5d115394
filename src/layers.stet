// Decides what's at each height, from where the level of the echo rises and falls.
import ./air
import ./hardware { Gate, gate_meters }
import ./levels { level_of }
import ./profile { Echo, Height }
import ./segments { Mean, Segment, find_segments, significance, tolerance }

// From this backscatter on, a layer is called cloud. That's a visibility of about 2 km.
pub const cloud_backscatter = 1e-4

// No kind of particle takes less light than this from the beam, for each unit that it sends back.
const least_lidar_ratio = 15.0

// Air is only called clear if a layer this deep, with twice the echo, would have been found in it.
// So it's also how many heights are judged at a time.
pub const faint_layer_gates = 300 / gate_meters

pub type Finding =
  | clear
  | faint_layer(F64)  // its echo is at least this multiple of clear air's
  | cloud
  | unseen
  | shadowed  // it looks clear, but could be thin ash that's dimmed by what's below

pub fn Finding.is_layer(self) -> Bool { self is :faint_layer(_) | :cloud }

// Returns a finding for each height.
pub fn classify(heights: [Height]) -> List<Finding> {
  // A finding that was skipped or repeated would shift every layer above it.
  claim result.size == heights.size

  var climb = Climb {}
  stretches = heights.chunks_by(height => height.is_measured())
  for index, stretch in stretches {
    invariant climb.findings.size == stretches[..index].sum(each => each.size)

    if stretch[0].is_measured() {
      climb.through_measured(stretch)
    } else {
      for at, height in stretch {
        invariant climb.findings.size == stretches[..index].sum(each => each.size) + at

        climb.through_saturated(height)
      }
    }
  }

  mend_cloud_bases(edit climb.findings)
  take climb.findings
}

// What's been learned on the way up from the ground.
type Climb {
  findings: List<Finding> = [],
  // The highest level that clear air could have here, after the layers below.
  clear_level: F64 = 1.0,
  // A cloud dims its own upper part, which mustn't be taken for a faint layer on top of it.
  is_in_cloud: Bool = false,
}

// Such a height was measured by only some of the shots, so it doesn't say how much the rest were
// dimmed, and it can't be compared with its neighbors.
fn Climb.through_saturated(edit self, height: Height) {
  claim @findings.size == old @findings.size + 1

  if height.reading is :unmeasured {
    @findings.push(:unseen)
  } else if height.reading.echo() is some(echo) {
    @add_particles(height.gate, echo, level_of(height.gate, echo))
  } else {
    @is_in_cloud = true
    @findings.push(:cloud)
  }
}

fn Climb.through_measured(edit self, stretch: [Height]) {
  claim @findings.size == old @findings.size + stretch.size

  echoes = stretch.filter_map(height => height.reading.echo())
  points = List.filled_by(stretch.size, at => level_of(stretch[at].gate, echoes[at]))
  segments = find_segments(points)
  for index, segment in segments {
    invariant @findings.size
      == old @findings.size + if index == 0 { 0 } else { segments[index - 1].end }

    has_particles = outshines_a_neighbor(segments, index)
      or segment.mean.at_least() > @clear_level * (1.0 + tolerance)

    if not has_particles or is_too_steady_for_cloud(segments, index) { @is_in_cloud = false }
    layer_end = if has_particles { end_of_echo(segment, points) } else { segment.start }
    seen_end = if has_particles { @end_of_excess(segments, index, points) } else { segment.end }
    for at in segment.start..segment.end {
      invariant @findings.size == old @findings.size + at

      gate = stretch[at].gate
      if at < min(layer_end, seen_end) {
        @add_particles(gate, echoes[at], segment.mean)
        @dim(gate, segment.mean)
      } else if has_been_cloud(gate, echoes[at]) {
        @findings.push(:cloud)
      } else {
        is_seen = at < seen_end and is_sensitive(points[at], segment.mean)
        @findings.push(if is_seen { :clear } else { :unseen })
      }
    }

    @clear_level = min(@clear_level, highest_air_level(segment.mean))
  }
}

fn Climb.add_particles(edit self, gate: Gate, echo: Echo, mean: Mean) {
  if @least_backscatter(gate, mean) >= cloud_backscatter or has_been_cloud(gate, echo) {
    @is_in_cloud = true
  }

  ratio = max(mean.level() / @clear_level, 1.0)
  @findings.push(if @is_in_cloud { :cloud } else { :faint_layer(ratio) })
}

// Lowers the level of clear air by the least that this gate's particles could have dimmed it.
fn Climb.dim(edit self, gate: Gate, mean: Mean) {
  depth = least_lidar_ratio * @least_backscatter(gate, mean) * F64(gate_meters)
  @clear_level *= (-2.0 * depth).exp()
}

// Returns the least backscatter that the particles in a gate at this level could have.
fn Climb.least_backscatter(self, gate: Gate, mean: Mean) -> F64 {
  max(mean.at_least() / @clear_level - 1.0, 0.0) * air.backscatter(gate)
}

// Returns the highest level that clear air could have above this segment. Air is allowed to
// outshine that by the tolerance, which covers a small shortfall.
fn highest_air_level(mean: Mean) -> F64 {
  max(mean.at_most(), (mean.at_most() + mean.shortfall()) / (1.0 + tolerance))
}

// Clear air can't be brighter than the air below it, and can't dim the air above it.
fn outshines_a_neighbor(segments: [Segment], index: Int) -> Bool {
  [index - 1, index + 1].any(beside => {
    segments.get(beside) is some(neighbor) and segments[index].mean.level() > neighbor.mean.level()
  })
}

// Even the thinnest cloud dims its own echo by a tenth in each gate. An echo that holds up better
// than that, within this segment or from it to the next, is from something else.
fn is_too_steady_for_cloud(segments: [Segment], index: Int) -> Bool {
  segment = segments[index]
  level = segment.mean.level()
  if segment.mean.at_least() < 0.7 * level { return false }  // It's too noisy to tell.
  if segment.end - segment.start >= faint_layer_gates { return true }
  next = segments.get(index + 1) else return false

  // A passing cloud's echo sits on top of the air's that was seen through the gaps.
  air_level = level_after_fall(segments[index + 1..])
  gates_apart = F64(next.end - segment.start) / 2.0
  next.mean.level() - air_level > (level - air_level).abs() * F64(0.93).pow(gates_apart)
}

// Returns the level at which these segments first stop getting dimmer.
fn level_after_fall(segments: [Segment]) -> F64 {
  var level = segments[0].mean.level()
  for segment in segments[1..] {
    if segment.mean.level() > level { break }
    level = segment.mean.level()
  }

  level
}

// Whether some shots saw cloud here, even if they were too few to show in the mean.
fn has_been_cloud(gate: Gate, echo: Echo) -> Bool {
  echo.brightest / air.clear_echo(gate) * air.backscatter(gate) >= cloud_backscatter
}

// A layer can outshine noise that hides the air. But a segment can also run on into noise, so there
// it only counts as far up as there's still an echo.
fn end_of_echo(segment: Segment, points: [Mean]) -> Int {
  for at in segment.start..segment.end {
    if is_sensitive(points[at], segment.mean) { continue }
    if Mean.of_all(points[at..segment.end]).at_least() <= 0.0 { return at }
  }

  segment.end
}

// Noise grows with height, so a very faint layer can have a base that shows and a top that doesn't.
// Its segment then runs on through the air above. Returns the end of the part that stands out most
// from that air, if that leaves out 300 m or more.
fn Climb.end_of_excess(self, segments: [Segment], index: Int, points: [Mean]) -> Int {
  segment = segments[index]
  has_top = segments.get(index + 1) is some(next) and next.mean.level() < segment.mean.level()
  if has_top { return segment.end }

  air_level = min(@clear_level, segments.get(index - 1)?.mean.level() else 1.0)
  var best = 0.0, best_end = segment.end
  for end in segment.start + 1..=segment.end {
    part = Mean.of_all(points[segment.start..end])
    if part.level() > air_level and part.errors_from(air_level) > best {
      (best, best_end) = (part.errors_from(air_level), end)
    }
  }

  if segment.end - best_end >= faint_layer_gates { best_end } else { segment.end }
}

// Whether the echo is strong enough at this point that a faint layer would have shown in it.
fn is_sensitive(point: Mean, around: Mean) -> Bool {
  level = around.level()
  error = (point.variance_at(2.0 * level) / F64(faint_layer_gates)).sqrt()

  // The 3 is for a layer whose echo happens to come out low.
  around.at_least() > 0.0 and level >= (significance + 3.0) * error
}

// A cloud's base seldom falls on the edge of a gate, and the gate that it partly fills is dimmer.
fn mend_cloud_bases(edit findings: [Finding]) {
  for at in 1..findings.size {
    if findings[at] is :cloud and findings[at - 1] is :faint_layer(_) { findings[at - 1] = :cloud }
  }
}
