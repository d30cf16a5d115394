import ./hardware { gate_meters }
import ./helpers { kinds_of, run_step }

fn shaded_kinds(sky: Str, shots: u32 = 1000, seed: Int = 1) -> Text {
  kinds_of(run_step(shade_between_layers, sky, shots, seed))
}

const with_shadow = "clear faint_layer shadowed faint_layer clear unseen"
const with_clear_gap = "clear faint_layer clear faint_layer clear unseen"

test "a band is in shadow from one and a half times clean air's echo" {
  layers = "ash 2400..3000 depth 0.5\nash 3600..4200 depth 0.3"
  expect shaded_kinds(layers) == with_clear_gap

  // Here a depth of 0.03 doubles the air's echo.
  expect shaded_kinds("{layers}\nash 3000..3600 depth 0.013") == with_clear_gap
  expect shaded_kinds("{layers}\nash 3000..3600 depth 0.017") == with_shadow
}

test "a band is in shadow if ash below it would have left no light" {
  expect shaded_kinds("cloud 2100..3000 depth 0.5\nash 3900..4500 depth 0.2") == with_shadow
}

test "every faint layer below a band counts, and each band is judged by itself" {
  // Neither of the thin clouds would cast a shadow alone.
  clouds = "cloud 1500..1800 depth 0.06\ncloud 2400..2700 depth 0.06"
  expect shaded_kinds("{clouds}\nash 3300..3600 depth 0.1")
    == "clear faint_layer clear faint_layer shadowed faint_layer clear unseen"
}

test "a layer that's called cloud is taken to dim nothing" {
  expect shaded_kinds("cloud 3000..3090 depth 0.4\nash 4200..4800 depth 0.1")
    == "clear cloud clear faint_layer clear unseen"
}

test "a layer above the report's range counts as one above the band" {
  expect shaded_kinds("cloud 15000..15600 depth 0.12\ncloud 18600..18900 depth 0.2", 4000)
    .starts_with("clear faint_layer shadowed")
}

// In each of these, the band's mean is under 1.5 times what the faint layers alone would leave.
test "thin ash in a lower band dims the bands above it" {
  layers = "ash 1200..1800 depth 0.5\nash 3000..3600 depth 0.5\nash 4200..4800 depth 0.5"
  expect shaded_kinds("{layers}\nash 1800..3000 depth 0.08\nash 3600..4200 depth 0.03")
    == "clear faint_layer shadowed faint_layer shadowed faint_layer clear unseen"
}

test "a slight error below doesn't hide ash above a nearly opaque layer" {
  sky = "ash 1080..1860 depth 2.7\nash 1860..2400 depth 0.033\nash 2400..3000 depth 2"
  expect shaded_kinds(sky, seed: 3) == "clear faint_layer shadowed faint_layer unseen"
}

test "clean air in the same band doesn't hide thin ash" {
  sky = "ash 6180..6930 depth 0.29\nash 6930..7260 depth 0.0105\nash 7770..8310 depth 0.5"
  expect shaded_kinds("{sky}\ndaylight 0.1", 100, seed: 179)
    == "clear faint_layer shadowed faint_layer unseen"
}

test "heights that a short run couldn't measure may have dimmed the beam" {
  sky = "ash 250..1080 depth 0.65\nash 1080..1650 depth 0.056\nash 1650..2350 depth 0.19"
  expect shaded_kinds("{sky}\ndaylight 1", 60)
    == "unseen faint_layer unseen faint_layer shadowed faint_layer unseen"
}

// Supposes that the air is clear from 4,200 m up to `ceiling` meters, and is unseen above that.
fn clear_up_to(ceiling: Int, findings: [Finding]) -> List<Finding> {
  var supposed = copy findings
  for at in 4200 / gate_meters..findings.size {
    supposed[at] = if at < ceiling / gate_meters { :clear } else { :unseen }
  }

  supposed
}

fn kinds_up_to(ceiling: Int, sky: Str) -> Text {
  kinds_of(
    run_step((found, survey) => shade_above_layers(clear_up_to(ceiling, found), survey), sky, 1000)
  )
}

test "above the highest layer, a band that's clear to 18 km stays clear" {
  thin_cloud = "cloud 2100..3000 depth 0.3"
  expect kinds_up_to(17_970, thin_cloud) == "clear faint_layer shadowed unseen"
  expect kinds_up_to(18_000, thin_cloud) == "clear faint_layer clear unseen"
}

test "above the highest layer, a band only takes the first test" {
  // The second would put this in shadow, as its noisy top could be twice as bright as the air.
  expect kinds_up_to(17_970, "daylight 1\nash 2100..3000 depth 0.5")
    == "clear faint_layer clear unseen"
}

test "nor is it in the shadow of a layer that's called cloud, or of none" {
  expect kinds_up_to(9000, "cloud 3000..3090 depth 0.4") == "clear cloud clear unseen"
  expect kinds_up_to(9000, "") == "clear unseen"
}
