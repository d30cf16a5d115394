// Finds the bands that may only look clear because the layers below have dimmed them.
//
// Thin ash above dense ash can return the same echo as clean air above thin cloud. layers.stet
// allows for the least that a layer could dim the beam, and this supposes that it's ash.
import ./bands { Band, group, reported_gates }
import ./beam { Beam, allowed_errors, ash_lidar_ratio }
import ./layers { Finding, faint_layer_gates }
import ./levels { levels_in }
import ./profile { Height }
import ./segments { Mean }
import ./survey { Survey }

// A band with this multiple of clean air's echo isn't called clear.
const suspect_brightness = 1.5

// Ash that's 300 m deep fills this many gates, wherever it begins.
pub const thin_ash_gates = faint_layer_gates - 1

spec fn has_layers_around(findings: [Finding], at: Int) -> Bool {
  (any below in 0..at { findings[below] is :faint_layer(_) | :cloud })
    and (any above in at + 1..findings.size { findings[above] is :faint_layer(_) | :cloud })
}

// Returns the findings with each band between layers in shadow, if it could be dimmed ash.
pub inline fn shade_between_layers(findings: [Finding], survey: Survey) -> List<Finding> {
  shade_between_layers_in(findings, survey.joined, survey.gain_error())
}

// Does the same for any profile, such as one filter's own.
pub fn shade_between_layers_in(
  findings: [Finding],
  heights: [Height],
  gain_error: F64,
) -> List<Finding> {
  require findings.size == heights.size

  // Only a clear height between two layers changes, and only to be in shadow.
  claim result.size == findings.size
  claim every at in 0..findings.size {
    identical(result[at], findings[at])
      or (findings[at] is :clear and result[at] is :shadowed and has_layers_around(findings, at))
  }

  // No part of a band in shadow is left as a clear slot.
  claim every at in 1..findings.size {
    if findings[at - 1] is :clear and findings[at] is :clear { result[at - 1] == result[at] }
  }

  // Thin ash that isn't reported as a layer dims the beam too, and only the second allows for it.
  var past_layers = Beam(), past_all = Beam()
  var shaded = copy findings
  for band in group(findings) {
    stretch = heights[band.start..band.end]
    if band.kind == :faint_layer { past_layers.pass_through(stretch, ash_lidar_ratio) }
    if band.kind != :cloud { past_all.pass_through(stretch, ash_lidar_ratio) }
    if band.kind != :clear or not is_between_layers(band, findings) { continue }

    points = levels_in(stretch)
    low_light = past_all.low_estimate(gain_error)
    if outshines_clean_air(points, past_layers.light) or may_hold_thin_ash(points, low_light) {
      for at in band.start..band.end { shaded[at] = :shadowed }
    }
  }

  shaded
}

// This height is above the highest layer, and its clear band ends in unseen air under 18 km.
spec fn is_under_unseen_sky(findings: [Finding], at: Int) -> Bool {
  (any below in 0..at { findings[below].is_layer() })
    and (every above in at..findings.size { not findings[above].is_layer() })
    and any end in at..min(findings.size, 600) {
      findings[end] is :unseen and every between in at..end { findings[between] is :clear }
    }
}

// Dense ash can also hide the top of thin ash that lies on it. Returns the findings with each band
// in shadow that could be such ash.
pub fn shade_above_layers(findings: [Finding], survey: Survey) -> List<Finding> {
  require findings.size == survey.joined.size

  claim result.size == findings.size
  claim every at in 0..findings.size {
    identical(result[at], findings[at])
      or (findings[at] is :clear and result[at] is :shadowed and is_under_unseen_sky(findings, at))
  }

  claim every at in 1..findings.size {
    if findings[at - 1] is :clear and findings[at] is :clear { result[at - 1] == result[at] }
  }

  var past_layers = Beam()
  var shaded = copy findings
  for band in group(findings) {
    stretch = survey.joined[band.start..band.end]
    if band.kind == :faint_layer { past_layers.pass_through(stretch, ash_lidar_ratio) }
    if band.kind != :clear or not is_above_layers(band, findings) { continue }
    if band.end >= reported_gates or findings.get(band.end) is not some(:unseen) { continue }

    if outshines_clean_air(levels_in(stretch), past_layers.light) {
      for at in band.start..band.end { shaded[at] = :shadowed }
    }
  }

  shaded
}

fn is_above_layers(band: Band, findings: [Finding]) -> Bool {
  has_layer(findings[..band.start]) and not has_layer(findings[band.end..])
}

fn is_between_layers(band: Band, findings: [Finding]) -> Bool {
  has_layer(findings[..band.start]) and has_layer(findings[band.end..])
}

fn has_layer(findings: [Finding]) -> Bool { findings.any(finding => finding.is_layer()) }

pub fn outshines_clean_air(points: [Mean], light: F64) -> Bool {
  light <= 0.0 or Mean.of_all(points).level() >= suspect_brightness * light
}

// Whether any 300 m of a band could be twice as bright as the air. Its mean can miss that.
// `low_light` is a low estimate of the light there.
pub fn may_hold_thin_ash(points: [Mean], low_light: F64) -> Bool {
  for end in thin_ash_gates..=points.size {
    part = Mean.of_all(points[end - thin_ash_gates..end])
    error = part.variance_at(part.level()).sqrt()
    if part.level() + allowed_errors * error >= 2.0 * low_light { return true }
  }

  false
}
