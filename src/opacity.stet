// Keeps the air above an opaque cloud from being called clear.
//
// Some light gets through any cloud, and with enough shots it's an echo like any other. So whether
// a cloud is opaque is judged by the fraction that comes back, and not by the noise.
import ./air
import ./bands { group }
import ./hardware { gate_meters }
import ./layers { Finding }
import ./profile { Height }

// A cloud is opaque from an optical depth of 3, which lets 0.25% of the light up and back. This is
// ten times that, because ash that lies on the cloud makes the air there look better lit.
const least_light = 0.025

const window_gates = 300 / gate_meters

// Every accepted shot measured these heights, and together they sent back over 2.5% of what they
// would in an empty sky.
spec fn has_light(stretch: [Height]) -> Bool {
  (every height in stretch { height.reading is :measured(_) })
    and stretch.sum(height => height.reading.echo()?.photons else 0.0)
      > 0.025 * stretch.sum(height => air.clear_echo(height.gate))
}

// The heights from `start` up to `end` are 300 m of a clear band, or the whole of a shallower one.
spec fn is_clear_stretch(findings: [Finding], start: Int, end: Int) -> Bool {
  0 <= start < end <= findings.size
    and end - start <= 10
    and (every at in start..end { findings[at] is :clear })
    and (end - start == 10
      or ((start == 0 or findings[start - 1] is not :clear)
        and (end == findings.size or findings[end] is not :clear)))
}

spec fn is_clear_but_dark(findings: [Finding], heights: [Height], start: Int, end: Int) -> Bool {
  is_clear_stretch(findings, start, end)
    and end <= heights.size
    and not has_light(heights[start..end])
}

pub spec fn is_clear_only_in_light(findings: [Finding], heights: [Height]) -> Bool {
  every start: Int, end: Int { not is_clear_but_dark(findings, heights, start, end) }
}

// Returns the findings for these heights, with nothing clear from where the beam is spent.
pub fn hide_unlit(findings: [Finding], heights: [Height]) -> List<Finding> {
  require findings.size == heights.size

  // No layer is hidden, and no height moves.
  claim result.size == findings.size
  claim every at in 0..findings.size {
    identical(result[at], findings[at]) or (findings[at] is :clear and result[at] is :unseen)
  }

  // Whatever was found, all the air that's left clear has light.
  claim is_clear_only_in_light(result, heights)

  // Nor is anything clear above air that hasn't.
  claim every start: Int, end: Int {
    if is_clear_but_dark(findings, heights, start, end) {
      every at in start..result.size { result[at] is not :clear }
    }
  }

  // Air is only hidden if there's such a stretch below it, or in its own band.
  claim every at in 0..findings.size {
    identical(result[at], findings[at]) or any start: Int, end: Int {
      is_clear_but_dark(findings, heights, start, end)
        and every between in at..start { findings[between] is :clear }
    }
  }

  var hidden = copy findings
  ceiling = first_unlit(findings, heights)
  for at in ceiling..findings.size {
    if findings[at] is :clear { hidden[at] = :unseen }
  }

  hidden
}

// Returns where the lowest clear band begins that isn't lit throughout, or else the top of the sky.
fn first_unlit(findings: [Finding], heights: [Height]) -> Int {
  require findings.size == heights.size
  claim 0 <= result <= findings.size
  claim result == 0 or result == findings.size or findings[result - 1] is not :clear
  claim every start: Int, end: Int {
    if is_clear_but_dark(findings, heights, start, end) { result <= start }
  }

  claim result == findings.size or any start: Int, end: Int {
    is_clear_but_dark(findings, heights, start, end)
      and every between in result..start { findings[between] is :clear }
  }

  bands = group(findings)
  for index, band in bands {
    invariant every start: Int, end: Int {
      if is_clear_but_dark(findings, heights, start, end) {
        (if index == 0 { 0 } else { bands[index - 1].end }) <= start
      }
    }

    if band.kind != :clear { continue }
    window = min(window_gates, band.end - band.start)
    for from in band.start..band.end - window + 1 {
      invariant every start in band.start..from { has_light(heights[start..start + window]) }

      if not is_lit(heights[from..from + window]) {
        prove is_clear_but_dark(findings, heights, from, from + window)
        return band.start
      }
    }
  }

  findings.size
}

fn is_lit(stretch: [Height]) -> Bool {
  claim result == has_light(stretch)

  stretch.all(height => height.reading is :measured(_))
    and stretch.sum(height => height.reading.echo()?.photons else 0.0)
      > least_light * stretch.sum(height => air.clear_echo(height.gate))
}
