// Finds the layers that were only there while a filter was in.
//
// The joined profile counts each shot for the light that it gathered, so it all but leaves out what
// was seen through a dark filter. But it's a change in the sky that brings such a filter in.
import ./bands { group, without_fringes }
import ./hardware { Filter }
import ./layers { Finding, classify, faint_layer_gates }
import ./levels { mean_level }
import ./profile { Height }
import ./segments { Mean, significance, tolerance }
import ./shadows
import ./survey { Survey }
import ./tally { Tally }

// A layer that was found stays as it is, and no air becomes clear.
spec fn is_no_clearer(before: [Finding], after: [Finding]) -> Bool {
  after.size == before.size and every at in 0..before.size {
    identical(after[at], before[at]) or (not before[at].is_layer() and after[at] is not :clear)
  }
}

// Returns the joined profile's findings, with the layers and shadows that each filter saw by
// itself.
pub fn add_layers(findings: [Finding], survey: Survey) -> List<Finding> {
  require findings.size == survey.joined.size
  claim is_no_clearer(findings, result)

  var all_found = copy findings
  for filter in most_light_first(survey.tally) {
    own = profile.through(survey.tally, filter, survey.fit?.gain)

    // For the same sky, the joined profile has less noise and truer edges.
    if not shows_another_sky(own, survey.joined) { continue }
    own_findings = shadows.shade_between_layers_in(classify(own), own, survey.gain_error())
    add_own_layers(edit all_found, without_dark_joins(own_findings, own, all_found))
    add_own_shadows(edit all_found, own_findings)
  }

  all_found
}

// Where two filters saw a layer, the one that saw it best gives its edges.
fn most_light_first(tally: Tally) -> List<Filter> {
  Filter.all
    .filter(filter => tally.through(filter).shots > 0)
    .sorted_by(filter => -F64(tally.through(filter).shots) / F64(filter.attenuation))
}

// Whether the two profiles disagree about any 300 m.
fn shows_another_sky(own: [Height], joined: [Height]) -> Bool {
  for end in faint_layer_gates..=joined.size {
    start = end - faint_layer_gates
    if disagree(own[start..end], joined[start..end]) { return true }
  }

  false
}

fn disagree(own: [Height], joined: [Height]) -> Bool {
  var difference = 0.0, photons = 0.0, variance = 0.0
  for at, height in own {
    echo = height.reading.echo() else continue
    expected = joined[at].reading.echo() else continue
    difference += echo.photons - expected.photons
    photons += expected.photons
    variance += echo.variance_at(max(echo.photons, expected.photons))
  }

  difference.abs() > max(significance * variance.sqrt(), tolerance * photons)
}

// A filter's few photons can run two layers together. Returns its findings without the layer in any
// clear 300 m or more that it joins up, unless that has an echo of its own.
fn without_dark_joins(own_findings: [Finding], own: [Height], found: [Finding]) -> List<Finding> {
  claim result.size == own_findings.size

  var kept = copy own_findings
  for gap in group(found) {
    if gap.kind != :clear or gap.end - gap.start < faint_layer_gates { continue }
    is_joined = [gap.start - 1, gap.end].all(
      at => found.get(at) is some(beside) and beside.is_layer()
    ) and own_findings[gap.start..gap.end].all(finding => finding.is_layer())
    echo = mean_level(own[gap.start..gap.end])
    if is_joined and echo.at_least() <= 0.0 {
      for at in gap.start..gap.end { kept[at] = :unseen }
    }
  }

  kept
}

fn add_own_layers(edit findings: [Finding], own: [Finding]) {
  require findings.size == own.size
  claim is_no_clearer(old findings, findings)

  for band in group(own) {
    if not own[band.start].is_layer() { continue }
    (start, end) = without_fringes(band.start, band.end, findings)
    for at in start..end {
      if not findings[at].is_layer() { findings[at] = own[at] }
    }
  }
}

// As in shadows.stet, no part of a band in shadow is left as a clear slot.
fn add_own_shadows(edit findings: [Finding], own: [Finding]) {
  require findings.size == own.size
  claim is_no_clearer(old findings, findings)

  for band in group(findings) {
    if band.kind == :clear and own[band.start..band.end].has(:shadowed) {
      for at in band.start..band.end { findings[at] = :shadowed }
    }
  }
}
