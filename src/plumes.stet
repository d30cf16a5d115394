// Finds the gaps in a plume that only look clear because of cloud below, or of earlier shots.
//
// shadows.stet misses those, since it takes cloud to dim nothing, and judges the whole run's mean.
import ./air
import ./bands { Band, group }
import ./beam { Beam, ash_lidar_ratio, cloud_lidar_ratio }
import ./comparison { Pair, pairs_of }
import ./hardware { background_gates }
import ./layers { Finding, cloud_backscatter, faint_layer_gates }
import ./levels { levels_in, mean_level }
import ./opacity { hide_unlit, is_clear_only_in_light }
import ./profile { Height, is_all_measured }
import ./segments { Mean, find_segments }
import ./shadows { may_hold_thin_ash, outshines_clean_air, thin_ash_gates }
import ./survey { Survey }

// No layer is hidden or changed, and no air becomes clear.
pub spec fn only_doubts_air(before: [Finding], after: [Finding]) -> Bool {
  after.size == before.size and every at in 0..before.size {
    identical(after[at], before[at]) or (before[at] is :clear and after[at] is :unseen | :shadowed)
  }
}

// Returns the findings with each such gap in shadow, if it could be ash.
pub fn shade_if_late_or_above_cloud(findings: [Finding], survey: Survey) -> List<Finding> {
  require findings.size == survey.joined.size
  claim only_doubts_air(findings, result)
  claim is_clear_only_in_light(result, survey.joined)

  var shaded = copy findings
  for band in group(findings) {
    if band.kind != :clear or band.end - band.start < thin_ash_gates { continue }
    (start, end) = suspect_part(band, findings, survey) else continue
    for at in max(band.start, start)..min(band.end, end) { shaded[at] = :shadowed }
  }

  // A plume can end inside a band, and then what's left has to have light by itself.
  hide_unlit(shaded, survey)
}

// Returns the heights that this clear band puts in shadow, if it could be ash inside a plume.
fn suspect_part(band: Band, findings: [Finding], survey: Survey) -> (Int, Int)? {
  match judge_by_whole_run(band, findings, survey) {
    :could_be_ash => (band.start, band.end)
    :clean if not has_ash_changed(findings[..band.end], survey) => none
    :clean | :light_unknown => suspect_in_recent_shots(band, findings, survey)
  }
}

fn judge_by_whole_run(band: Band, findings: [Finding], survey: Survey) -> Verdict {
  // Any other band is judged by shadows.stet.
  if not is_in_plume_above_cloud(band, findings) { return :clean }
  judge_gap(findings[..band.start], survey.joined[..band.end], survey.gain_error())
}

// Returns the heights of the whole plume, unless the recent shots show that its gap here is clean.
fn suspect_in_recent_shots(band: Band, findings: [Finding], survey: Survey) -> (Int, Int)? {
  plume = Plume(findings, survey.recent)
  (start, end) = (max(band.start, plume.lowest.top), min(band.end, plume.highest.base))
  if end - start < thin_ash_gates { return none }
  match judge_gap(findings[..start], survey.recent[..end], survey.gain_error()) {
    :clean => none
    :could_be_ash | :light_unknown => (plume.lowest.base, plume.highest.top)
  }
}

fn is_in_plume_above_cloud(band: Band, findings: [Finding]) -> Bool {
  below = findings[..band.start]
  below.has(:cloud)
    and below.any(finding => finding is :faint_layer(_))
    and findings[band.end..].any(finding => finding.is_layer())
}

type Verdict = clean | could_be_ash | light_unknown

// Judges the heights that are above those with findings.
fn judge_gap(below: [Finding], heights: [Height], gain_error: F64) -> Verdict {
  var beam = beam_past(below, heights) else return :light_unknown
  gap = heights[below.size..]
  points = levels_in(gap)
  if outshines_clean_air(points, beam.light) { return :could_be_ash }
  beam.pass_through(gap, ash_lidar_ratio)
  if may_hold_thin_ash(points, beam.low_estimate(gain_error)) { :could_be_ash } else { :clean }
}

// Supposes that all but cloud is ash. Returns none if a cloud wasn't measured by every shot, and
// has no air on it to show how much light it left.
fn beam_past(findings: [Finding], heights: [Height]) -> Beam? {
  var beam = Beam()
  bands = group(findings)
  for index, band in bands {
    stretch = heights[band.start..band.end]
    if band.kind != :cloud {
      beam.pass_through(stretch, ash_lidar_ratio)
      continue
    }

    is_measured = is_all_measured(stretch)
    if bands.get(index + 1) is some(above) and above.kind != :faint_layer {
      // That air could be thin ash, so it's only believed if it's the dimmer of the two.
      beam.pass_through(stretch, cloud_lidar_ratio)
      echo = mean_level(heights[above.start..above.end])
      if not is_measured or echo.at_most() < beam.light { beam.measure(echo) }
    } else if is_measured {
      pass_through_cloud_under_ash(edit beam, stretch)
    } else {
      return none
    }
  }

  beam
}

// The lowest of the ash is often called cloud too. A cloud's base can be dim, as it only partly
// fills its gate.
fn pass_through_cloud_under_ash(edit beam: Beam, stretch: [Height]) {
  for step, height in stretch {
    echo = height.reading.echo() else continue
    level = max(echo.photons, echo.brightest) / air.clear_echo(height.gate)
    is_cloud = (level - beam.light) * air.backscatter(height.gate) >= cloud_backscatter * beam.light
    beam.pass_through(
      [height],
      if is_cloud or step == 0 { cloud_lidar_ratio } else { ash_lidar_ratio },
    )
  }
}

// Whether the profiles differ by more than cloud explains. A cloud that comes or goes scales every
// echo above it, and the whole run then judges a gap as well as a steady sky's would.
fn has_ash_changed(findings: [Finding], survey: Survey) -> Bool {
  var start = 0
  for piece in findings.chunks_by(finding => finding is :cloud) {
    end = start + piece.size
    if piece[0] is not :cloud
        and differ_in_shape(pairs_of(survey.joined[start..end], survey.recent[start..end])) {
      return true
    }

    start = end
  }

  false
}

fn differ_in_shape(pairs: [Pair]) -> Bool {
  dimming = Pair.matched_mean_of(pairs).dimming()
  for end in faint_layer_gates..=pairs.size {
    part = Pair.matched_mean_of(pairs[end - faint_layer_gates..end])
    if part.shows(:changed_ash, dimming) { return true }
  }

  false
}

// Any gaps are between its lowest faint layer and its highest layer.
data Plume { lowest: Edges, highest: Edges }

// If just one height in a layer is known, it stands for both edges.
data Edges { base: Int, top: Int }

// A late plume's layers can be too faint in the mean to be found, so the recent shots' count too.
// Their gaps can be bright enough to be layers, so those are told by where the level falls and
// rises.
fn Plume.new(findings: [Finding], recent: [Height]) -> Plume {
  steps = steps_in(recent)
  Plume { lowest: lowest_layer(findings, steps), highest: highest_layer(findings, steps) }
}

type Step = rise(Int) | fall(Int)

// Returns each height at which the level changes, from the ground up.
fn steps_in(heights: [Height]) -> List<Step> {
  known = heights.filter(height => height.reading.echo() is not none)
  segments = find_segments(levels_in(known))
  var steps = List<Step>()
  for index in 1..segments.size {
    at = known[segments[index].start].gate - background_gates
    is_rise = segments[index].mean.level() > segments[index - 1].mean.level()
    steps.push(if is_rise { :rise(at) } else { :fall(at) })
  }

  steps
}

// Returns the base of a layer that's above these steps, which is the ground if the level never
// rose.
fn last_rise(steps: [Step]) -> Int {
  for step in reverse steps {
    if step is :rise(at) { return at }
  }

  0
}

fn lowest_layer(findings: [Finding], steps: [Step]) -> Edges {
  found = findings.find_where(finding => finding is :faint_layer(_)) else findings.size

  // The level can only fall across a layer. So a fall under the lowest faint layer that was found
  // is in one that the whole run missed, unless it's in cloud.
  for index, step in steps {
    :fall(top) = step else continue
    base = last_rise(steps[..index])
    if top < found and not findings[base..top].has(:cloud) { return Edges { base, top } }
  }

  Edges { base: found, top: found }
}

fn highest_layer(findings: [Finding], steps: [Step]) -> Edges {
  found = findings.find_last_where(finding => finding.is_layer()) else 0
  match steps.last() {
    // The whole run missed a higher layer, whose top doesn't show.
    some(:rise(base)) if base > found => Edges { base, top: findings.size }
    // It missed a higher layer that shows from base to top.
    some(:fall(top)) if last_rise(steps) > found => Edges { base: last_rise(steps), top }
    // It missed one that's no brighter than the gap, and so has no rise at its base.
    some(:fall(top)) if top > found => Edges { base: top, top }
    // The recent shots show nothing higher than it did.
    else => Edges { base: found, top: found }
  }
}
