import ./helpers { kinds_of, observe, run_step }

// Returns the kinds from the ground to the top of the plume.
fn plume_kinds(sky: Str, shots: u32 = 2000) -> Text {
  kinds_of(run_step(shade_if_late_or_above_cloud, sky, shots)[..4200 / 30])
}

// In the gap, a depth of 0.03 doubles the air's echo.
fn plume(gap_depth: F64, spell: Str = "") -> Text {
  ["2400..3000 depth 0.7", "3000..3600 depth {gap_depth}", "3600..4200 depth 0.2"]
    .map(layer => "ash {layer} {spell}\n")
    .join("")
}

const gaps = [(0.0, "clear"), (0.032, "shadowed")]

test "a cloud dims the plume above it, whether it's steady, has gone or has just come" {
  (depth, gap) = each(gaps)
  cloud = "cloud 1500..1600 depth 0.3 {each("", "shots 100..900", "shots 1001..2000")}"
  expect plume_kinds(plume(depth) + cloud) == "clear cloud clear faint_layer {gap} faint_layer"
}

test "the last shots judge a gap if a cloud that clipped has no air on it" {
  (depth, gap) = each(gaps)
  expect plume_kinds(plume(depth) + "cloud 2430..2490 depth 9 shots 500..600")
    .ends_with("cloud faint_layer {gap} faint_layer")
}

test "a late plume is judged by the last shots" {
  (depth, gap) = each(gaps)
  expect plume_kinds(plume(depth, "shots 2001..3000"), 3000)
    == "clear faint_layer {gap} faint_layer"
}

test "so is ash that comes late to the gap in a steady plume" {
  expect plume_kinds(plume(0.0) + "ash 3000..3600 depth 0.032 shots 3001..4000", 4000)
    == "clear faint_layer shadowed faint_layer"
}

test "a steady sky with no cloud is left to shadows.stet" {
  expect plume_kinds(plume(0.032)) == "clear faint_layer clear faint_layer"
}

test "a plume that the whole run misses is in shadow from its base to its top, if its gap could be ash" {
  (sky, expected) = each(
    (plume(0.032), "2400 4200 21000"),
    (plume(0.0).replace("depth 0.7", "depth 0.03").replace("depth 0.2", "depth 0.03"), "21000"),
    ("ash 2400..4200 depth 0.1", "21000"),
  )

  empty = Survey(observe("", 1000))
  late = profile.join(observe(sky, 1000), empty.fit?.gain)
  shaded = shade_if_late_or_above_cloud(List.filled(700, Finding.clear), Survey {
    ..empty,
    fit: none,
    recent: late,
  })

  expect group(shaded).map(band => "{30 * band.end}").join(" ") == expected
}

// The whole run has found cloud from 10 to 20, and a faint layer from 50 to 60.
fn sketched_findings() -> List<Finding> {
  List.filled_by(100, at => match at {
    10..=19 => Finding.cloud
    50..=59 => :faint_layer(2.0)
    else => :clear
  })
}

test "a plume begins at the first fall in the level that's under its layers, and isn't in cloud" {
  findings = sketched_findings()
  expect lowest_layer(findings, [:rise(30), :fall(35), :fall(40)]) == Edges { base: 30, top: 35 }
  expect lowest_layer(findings, [:fall(5)]) == Edges { base: 0, top: 5 }
  expect lowest_layer(findings, [:rise(10), :fall(20), :rise(50), :fall(60)])
    == Edges { base: 50, top: 50 }
}

test "it ends at the last step in the level, if that's above its layers" {
  findings = sketched_findings()
  expect highest_layer(findings, [:fall(60), :rise(70)]) == Edges { base: 70, top: 100 }
  expect highest_layer(findings, [:rise(70), :fall(80)]) == Edges { base: 70, top: 80 }
  expect highest_layer(findings, [:rise(50), :fall(80)]) == Edges { base: 80, top: 80 }
  expect highest_layer(findings, [:rise(50), :fall(55)]) == Edges { base: 59, top: 59 }
}
