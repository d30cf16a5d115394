// Finds the bands that may only look clear because the layers below have dimmed them.
//
// Thin ash above dense ash can return the same echo as clean air above thin cloud. layers.stet
// allows for the least that a layer could dim the beam, and this supposes that it's ash.
import ./air
import ./bands { Band, group }
import ./hardware { Gate, gate_meters }
import ./layers { Finding, level_of }
import ./profile { Height }
import ./segments { Mean }

// Ash takes this much light from the beam, for each unit that it sends back.
const ash_lidar_ratio = 50.0

// A band with this multiple of clean air's echo isn't called clear.
const suspect_brightness = 1.5

// Returns the findings for these heights, with each such band between two layers marked.
pub fn mark(findings: [Finding], heights: [Height]) -> List<Finding> {
  require findings.size == heights.size

  var marked = copy findings, beam = Beam {}
  for band in group(findings) {
    stretch = heights[band.start..band.end]
    if band.kind == :faint_layer { beam.pass_through(stretch) }
    if band.kind == :clear and is_between_layers(band, findings) and may_hide_ash(stretch, beam) {
      for at in band.start..band.end { marked[at] = :shadowed }
    }
  }

  marked
}

fn is_between_layers(band: Band, findings: [Finding]) -> Bool {
  has_layer(findings[..band.start]) and has_layer(findings[band.end..])
}

fn has_layer(findings: [Finding]) -> Bool {
  findings.any(finding => finding is :faint_layer(_) | :cloud)
}

fn may_hide_ash(stretch: [Height], beam: Beam) -> Bool {
  mean = Mean.of_all(levels(stretch).map(((_, level)) => level))
  beam.light <= 0.0 or mean.level() >= suspect_brightness * beam.light
}

// The fraction of the light that gets to a height and back, which is clean air's level there. It
// goes below 0 if the echoes are more than ash could have sent.
type Beam { light: F64 = 1.0 }

// Takes whatever outshines clean air at these heights to be ash, and dims the beam by it.
fn Beam.pass_through(edit self, stretch: [Height]) {
  for (gate, mean) in levels(stretch) {
    @light -= loss_per_level(gate) * max(mean.level() - @light, 0.0)
  }
}

// Returns the light that's lost in a gate, for each unit by which its level is above clean air's.
// The echo from ash and the light that it takes are both in proportion to the light that reaches
// it.
fn loss_per_level(gate: Gate) -> F64 {
  (2.0 * ash_lidar_ratio * air.backscatter(gate) * F64(gate_meters)).expm1()
}

fn levels(stretch: [Height]) -> List<(Gate, Mean)> {
  stretch.filter_map(height => (height.gate, level_of(height.gate, try height.reading.echo())))
}
