// Finds the gaps in a plume that only look clear because of cloud below, or of earlier shots.
//
// shadows.stet misses those, since it takes cloud to dim nothing, and judges the whole run's mean.
import ./air
import ./bands { Band, group }
import ./beam { Beam, ash_lidar_ratio, cloud_lidar_ratio }
import ./comparison { Pair, pairs_of }
import ./hardware { background_gates }
import ./layers { Finding, cloud_backscatter, faint_layer_gates, level_at }
import ./opacity { hide_unlit, is_clear_only_in_light }
import ./profile { Height }
import ./segments { Mean, find_segments }
import ./shadows { may_hold_thin_ash, outshines_clean_air, thin_ash_gates }
import ./survey { Survey }

// No layer is hidden or changed, and no air becomes clear.
pub spec fn only_doubts_air(before: [Finding], after: [Finding]) -> Bool {
  after.size == before.size and every at in 0..before.size {
    identical(after[at], before[at]) or (before[at] is :clear and after[at] is :unseen | :shadowed)
  }
}

// Returns the findings with each gap marked that could be ash.
pub fn shade(findings: [Finding], survey: Survey) -> List<Finding> {
  require findings.size == survey.joined.size
  claim only_doubts_air(findings, result)
  claim is_clear_only_in_light(result, survey.joined)

  var shaded = copy findings
  for band in group(findings) {
    if band.kind != :clear or band.end - band.start < thin_ash_gates { continue }
    (start, end) = suspect_part(band, findings, survey) else continue
    for at in max(band.start, start)..min(band.end, end) { shaded[at] = :shadowed }
  }

  // A plume can end inside a band, and then what's left has to have light by itself.
  hide_unlit(shaded, survey)
}

// Returns the heights of the plume, if this clear band could be ash inside it.
fn suspect_part(band: Band, findings: [Finding], survey: Survey) -> (Int, Int)? {
  var is_unsettled = has_ash_changed(findings[..band.end], survey)
  if is_in_plume_above_cloud(band, findings) {
    match could_be_ash(findings[..band.start], survey.joined[..band.end], survey.gain_error()) {
      some(true) => return (band.start, band.end)
      some(false) => {}
      none => is_unsettled = true
    }
  }

  if not is_unsettled { return none }
  plume = Plume(findings, survey.recent)
  (start, end) = (max(band.start, plume.gaps_start), min(band.end, plume.gaps_end))
  if end - start < thin_ash_gates { return none }
  if could_be_ash(findings[..start], survey.recent[..end], survey.gain_error()) == false {
    return none
  }

  (plume.base, plume.top)
}

fn is_in_plume_above_cloud(band: Band, findings: [Finding]) -> Bool {
  below = findings[..band.start]
  below.has(:cloud)
    and below.any(finding => finding is :faint_layer(_))
    and findings[band.end..].any(finding => finding.is_layer())
}

// Judges the heights that are above those with findings. Returns none if their light is unknown.
fn could_be_ash(below: [Finding], heights: [Height], gain_error: F64) -> Bool? {
  var beam = try beam_past(below, heights)
  gap = heights[below.size..]
  points = gap.filter_map(height => level_at(height))
  if outshines_clean_air(points, beam.light) { return true }
  beam.pass_through(gap, ash_lidar_ratio)
  may_hold_thin_ash(points, beam.least_light(gain_error))
}

// Supposes that all but cloud is ash. Returns none if a cloud wasn't measured by every shot, and
// has no air on it to show how much light it left.
fn beam_past(findings: [Finding], heights: [Height]) -> Beam? {
  var beam = Beam()
  bands = group(findings)
  for index, band in bands {
    stretch = heights[band.start..band.end]
    if band.kind != :cloud {
      beam.pass_through(stretch, ash_lidar_ratio)
      continue
    }

    is_measured = stretch.all(height => height.reading is :measured(_))
    if bands.get(index + 1) is some(above) and above.kind != :faint_layer {
      // That air could be thin ash, so it's only believed if it's the dimmer of the two.
      beam.pass_through(stretch, cloud_lidar_ratio)
      echo = Mean.of_all(heights[above.start..above.end].filter_map(height => level_at(height)))
      if not is_measured or echo.at_most() < beam.light { beam.measure(echo) }
    } else if is_measured {
      pass_through_cloud_under_ash(edit beam, stretch)
    } else {
      return none
    }
  }

  beam
}

// The lowest of the ash is often called cloud too. A cloud's base can be dim, as it only partly
// fills its gate.
fn pass_through_cloud_under_ash(edit beam: Beam, stretch: [Height]) {
  for step, height in stretch {
    echo = height.reading.echo() else continue
    level = max(echo.photons, echo.brightest) / air.clear_echo(height.gate)
    is_cloud = (level - beam.light) * air.backscatter(height.gate) >= cloud_backscatter * beam.light
    beam.pass_through(
      [height],
      if is_cloud or step == 0 { cloud_lidar_ratio } else { ash_lidar_ratio },
    )
  }
}

// Whether the profiles differ by more than cloud explains. A cloud that comes or goes scales every
// echo above it, and the whole run then judges a gap as well as a steady sky's would.
fn has_ash_changed(findings: [Finding], survey: Survey) -> Bool {
  var start = 0
  for piece in findings.chunks_by(finding => finding is :cloud) {
    end = start + piece.size
    if piece[0] is not :cloud
        and differ_in_shape(pairs_of(survey.joined[start..end], survey.recent[start..end])) {
      return true
    }

    start = end
  }

  false
}

fn differ_in_shape(pairs: [Pair]) -> Bool {
  dimming = Pair.matched_mean_of(pairs).dimming()
  for end in faint_layer_gates..=pairs.size {
    part = Pair.matched_mean_of(pairs[end - faint_layer_gates..end])
    if part.shows(:changed_ash, dimming) { return true }
  }

  false
}

// It goes from the lowest faint layer to the highest layer, and any gaps are between those two.
data Plume { base: Int, gaps_start: Int, gaps_end: Int, top: Int }

// A late plume's layers can be too faint in the mean to be found, so the recent shots' count too.
// Their gaps can be bright enough to be layers, so those are told by where the level falls and
// rises.
fn Plume.new(findings: [Finding], recent: [Height]) -> Plume {
  first = findings.find_where(finding => finding is :faint_layer(_)) else findings.size
  last = findings.find_last_where(finding => finding.is_layer()) else 0
  var plume = Plume { base: first, gaps_start: first, gaps_end: last, top: last }

  known = recent.filter(height => height.reading.echo() is not none)
  segments = find_segments(known.filter_map(height => level_at(height)))
  var last_rise = 0
  for index in 1..segments.size {
    at = known[segments[index].start].gate - background_gates
    if segments[index].mean.level() > segments[index - 1].mean.level() {
      last_rise = at
      if at > last { (plume.gaps_end, plume.top) = (at, findings.size) }
      continue
    }

    if at < plume.gaps_start and not findings[last_rise..at].has(:cloud) {
      (plume.base, plume.gaps_start) = (last_rise, at)
    }

    // An upper layer that's no brighter than the gap has no rise at its base.
    if at > last {
      (plume.gaps_end, plume.top) = (if last_rise > last { last_rise } else { at }, at)
    }
  }

  plume
}
