// Keeps the air above an opaque cloud from being called clear.
//
// Some light gets through any cloud, and with enough shots it's an echo like any other. So whether
// a cloud is opaque is judged by the fraction that comes back, and not by the noise.
import ./air
import ./bands { Band, group }
import ./beam { Beam, ash_lidar_ratio, cloud_lidar_ratio }
import ./layers { Finding, faint_layer_gates }
import ./levels { mean_level }
import ./profile { Height, is_all_measured }
import ./survey { Survey }

// A cloud is opaque from an optical depth of 3, which lets 0.25% of the light up and back. This is
// ten times that, because ash that lies on the cloud makes the air there look better lit.
pub const least_light = 0.025

// Ash that's mixed into an opaque cloud makes its echo a thinner one's, so that it isn't doubted.
// A layer on such a cloud can pass for air while it returns about half of this.
const least_light_above_cloud = 0.1

// If the cloud's own echo shows that it may be opaque, even a far brighter layer has to be ruled
// out. One that could return this much would fade too fast to pass for air.
const least_light_in_doubt = 0.25

// Every accepted shot measured these heights, and together they sent back over 2.5% of what they
// would in an empty sky, or over 10% if they're above cloud.
spec fn has_light(stretch: [Height], is_above_cloud: Bool) -> Bool {
  (every height in stretch { height.reading is :measured(_) })
    and stretch.sum(height => height.reading.echo()?.photons else 0.0)
      > (if is_above_cloud { 0.1 } else { 0.025 })
        * stretch.sum(height => air.clear_echo(height.gate))
}

spec fn has_cloud_below(findings: [Finding], at: Int) -> Bool {
  any below in 0..at { findings[below] is :cloud }
}

// The heights from `start` up to `end` are 300 m of a clear band, or the whole of a shallower one.
spec fn is_clear_stretch(findings: [Finding], start: Int, end: Int) -> Bool {
  0 <= start < end <= findings.size
    and end - start <= 10
    and (every at in start..end { findings[at] is :clear })
    and (end - start == 10
      or ((start == 0 or findings[start - 1] is not :clear)
        and (end == findings.size or findings[end] is not :clear)))
}

spec fn is_clear_but_dark(findings: [Finding], heights: [Height], start: Int, end: Int) -> Bool {
  is_clear_stretch(findings, start, end)
    and end <= heights.size
    and not has_light(heights[start..end], has_cloud_below(findings, start))
}

pub spec fn is_clear_only_in_light(findings: [Finding], heights: [Height]) -> Bool {
  every start: Int, end: Int { not is_clear_but_dark(findings, heights, start, end) }
}

// Putting whole bands in shadow leaves the others as they were tested.
pub proof fn whole_bands_keep_light(before: [Finding], after: [Finding], heights: [Height]) {
  require is_clear_only_in_light(before, heights), after.size == before.size
  require every at in 0..before.size {
    identical(after[at], before[at]) or (before[at] is :clear and after[at] is :shadowed)
  }

  require every at in 1..before.size {
    if before[at - 1] is :clear and before[at] is :clear { after[at - 1] == after[at] }
  }

  claim is_clear_only_in_light(after, heights)
}

// No layer is hidden, and no height moves.
pub spec fn only_hides_air(before: [Finding], after: [Finding]) -> Bool {
  after.size == before.size and every at in 0..before.size {
    identical(after[at], before[at]) or (before[at] is :clear and after[at] is :unseen)
  }
}

// Returns the findings with nothing clear from where the beam is spent.
pub fn hide_unlit(findings: [Finding], survey: Survey) -> List<Finding> {
  require findings.size == survey.joined.size

  claim only_hides_air(findings, result)

  // Whatever was found, all the air that's left clear has light.
  claim is_clear_only_in_light(result, survey.joined)

  // Nor is anything clear above air that hasn't.
  claim every start: Int, end: Int {
    if is_clear_but_dark(findings, survey.joined, start, end) {
      every at in start..result.size { result[at] is not :clear }
    }
  }

  // Air is only hidden if there's such a stretch below it, or in its own band.
  claim every at in 0..findings.size {
    identical(result[at], findings[at]) or any start: Int, end: Int {
      is_clear_but_dark(findings, survey.joined, start, end)
        and every between in at..start { findings[between] is :clear }
    }
  }

  hide_from(findings, first_unlit(findings, survey.joined))
}

pub inline fn hide_from(findings: [Finding], ceiling: Int) -> List<Finding> {
  var hidden = copy findings
  for at in ceiling..findings.size {
    if findings[at] is :clear { hidden[at] = :unseen }
  }

  hidden
}

// Returns where the lowest clear band begins that isn't lit throughout, or else the top of the sky.
fn first_unlit(findings: [Finding], heights: [Height]) -> Int {
  require findings.size == heights.size
  claim 0 <= result <= findings.size
  claim result == 0 or result == findings.size or findings[result - 1] is not :clear
  claim every start: Int, end: Int {
    if is_clear_but_dark(findings, heights, start, end) { result <= start }
  }

  claim result == findings.size or any start: Int, end: Int {
    is_clear_but_dark(findings, heights, start, end)
      and every between in result..start { findings[between] is :clear }
  }

  bands = group(findings)
  for index, band in bands {
    invariant every start: Int, end: Int {
      if is_clear_but_dark(findings, heights, start, end) {
        (if index == 0 { 0 } else { bands[index - 1].end }) <= start
      }
    }

    if band.kind != :clear { continue }
    window = min(faint_layer_gates, band.end - band.start)
    for from in band.start..band.end - window + 1 {
      invariant every start in band.start..from {
        has_light(heights[start..start + window], has_cloud_below(findings, start))
      }

      if not is_lit(heights[from..from + window], is_above_cloud(findings, from)) {
        prove is_clear_but_dark(findings, heights, from, from + window)
        return band.start
      }
    }
  }

  findings.size
}

fn is_above_cloud(findings: [Finding], at: Int) -> Bool {
  require 0 <= at <= findings.size
  claim result == has_cloud_below(findings, at)

  findings[..at].any(finding => finding is :cloud)
}

fn is_lit(stretch: [Height], has_cloud_under_it: Bool) -> Bool {
  claim result == has_light(stretch, has_cloud_under_it)

  least = if has_cloud_under_it { least_light_above_cloud } else { least_light }
  is_all_measured(stretch)
    and stretch.sum(height => height.reading.echo()?.photons else 0.0)
      > least * stretch.sum(height => air.clear_echo(height.gate))
}

// A bright layer on an opaque cloud can return the same echo as clean air above a thinner one. But
// only an opaque cloud sends back all that a cloud can. Returns the findings with nothing clear
// from the first band that could be such a layer.
pub fn hide_doubtful(findings: [Finding], survey: Survey) -> List<Finding> {
  require findings.size == survey.joined.size
  claim only_hides_air(findings, result)

  hide_from(findings, first_doubtful(findings, survey))
}

fn first_doubtful(findings: [Finding], survey: Survey) -> Int {
  require findings.size == survey.joined.size
  claim 0 <= result <= findings.size

  var beam = Beam()
  for band in group(findings) {
    stretch = survey.joined[band.start..band.end]
    if findings[band.start].is_layer() {
      // A filtered echo leaves out the shots that went through the gaps in a passing cloud.
      beam.pass_through(
        stretch.filter(height => height.reading is not :filtered(_)),
        if touches_a_layer(band, findings) { ash_lidar_ratio } else { cloud_lidar_ratio },
      )
    } else if band.kind == :clear {
      echo = mean_level(stretch)
      is_in_doubt = beam.low_estimate(survey.gain_error()) <= least_light
      if is_in_doubt and echo.level() <= least_light_in_doubt { return band.start }
      beam.measure(echo)
    }
  }

  findings.size
}

// Where a faint layer meets a cloud, there's no telling how much of the cloud is really ash.
fn touches_a_layer(band: Band, findings: [Finding]) -> Bool {
  [band.start - 1, band.end].any(at => findings.get(at) is some(beside) and beside.is_layer())
}

// With no fit, a light filter leaves much of a cloud unmeasured, and the few dim gates at its top
// can pass for air. Returns the findings with nothing clear from the first height that not every
// shot measured, and that has no well lit air above it.
pub fn hide_unproven(findings: [Finding], survey: Survey) -> List<Finding> {
  require findings.size == survey.joined.size
  claim only_hides_air(findings, result)

  hide_from(findings, first_unproven(findings, survey.joined))
}

fn first_unproven(findings: [Finding], heights: [Height]) -> Int {
  require findings.size == heights.size
  claim 0 <= result <= findings.size

  var lowest = findings.size
  for at in reverse 0..findings.size {
    end = at + faint_layer_gates
    if end <= findings.size and is_well_lit_air(findings[at..end], heights[at..end]) { break }
    if not heights[at].is_measured() { lowest = at }
  }

  lowest
}

fn is_well_lit_air(findings: [Finding], stretch: [Height]) -> Bool {
  if findings.any(finding => finding.is_layer()) { return false }
  if not is_all_measured(stretch) { return false }

  // Air that's too noisy to be called clear can still show that there's light.
  echo = mean_level(stretch)
  (if findings.all(finding => finding is :clear) { echo.level() } else { echo.at_least() })
    > least_light_in_doubt
}
