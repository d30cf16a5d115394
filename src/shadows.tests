import ./fit { best_fit }
import ./helpers { observe }
import ./layers { classify }
import ./profile { join }

// Returns the kind of each band, from the ground up.
fn kinds_for(sky: Str, shots: u32 = 1000, seed: Int = 1) -> Text {
  tally = observe(sky, shots, seed)
  heights = join(tally, best_fit(tally)?.gain)
  group(mark(classify(heights), heights)).map(band => band.kind.name).join(" ")
}

const with_shadow = "clear faint_layer shadowed faint_layer clear unseen"
const with_clear_gap = "clear faint_layer clear faint_layer clear unseen"

test "a band is in shadow from one and a half times clean air's echo" {
  layers = "ash 2400..3000 depth 0.5\nash 3600..4200 depth 0.3"
  expect kinds_for(layers) == with_clear_gap

  // Here a depth of 0.03 doubles the air's echo.
  expect kinds_for("{layers}\nash 3000..3600 depth 0.013") == with_clear_gap
  expect kinds_for("{layers}\nash 3000..3600 depth 0.017") == with_shadow
}

test "a band is in shadow if ash below it would have left no light" {
  expect kinds_for("cloud 2100..3000 depth 0.5\nash 3900..4500 depth 0.2") == with_shadow
}

test "every faint layer below a band counts, and each band is judged by itself" {
  // Neither of the thin clouds would cast a shadow alone.
  clouds = "cloud 1500..1800 depth 0.06\ncloud 2400..2700 depth 0.06"
  expect kinds_for("{clouds}\nash 3300..3600 depth 0.1")
    == "clear faint_layer clear faint_layer shadowed faint_layer clear unseen"
}

test "a layer that's called cloud is taken to dim nothing" {
  expect kinds_for("cloud 3000..3090 depth 0.4\nash 4200..4800 depth 0.1")
    == "clear cloud clear faint_layer clear unseen"
}

test "a layer above the report's range counts as one above the band" {
  expect kinds_for("cloud 15000..15600 depth 0.12\ncloud 18600..18900 depth 0.2", 4000)
    .starts_with("clear faint_layer shadowed")
}
