import ./hardware { Filter }
import ./helpers { observe, run_step }
import ./profile
import ./simulator/instrument { Percent }

// Returns the height in meters from which the recent shots hide the air.
fn ceiling_for(
  sky: Str,
  shots: u32 = 2000,
  seed: Int = 1,
  stalls: Percent = 1,
  chosen: Filter? = none,
) -> Int? {
  30 * try run_step(first_blocked, sky, shots, seed, stalls, chosen)
}

const recently = "shots 1001..2000"

test "an opaque cloud that has arrived hides the air from its base, at any height" {
  base = each(600, 5100, 16_500)
  expect ceiling_for("daylight 1\ncloud {base}..{base + 600} depth 3 {recently}") == base
}

test "a steady sky hides nothing, though the recent shots can't see through it" {
  sky = each("cloud 15000..15600 depth 0.8", "cloud 3000..3300 depth 9", "cloud 60..90 depth 1")
  expect ceiling_for("daylight 1\n{sky}", each(60, 2000)) is none
}

test "nor does a cloud that's gone by the first of those shots, or the layer above it" {
  gone = "cloud {each(600, 6000)}..6300 depth 9 shots 500..1000"
  expect ceiling_for("daylight 1\n{gone}\ncloud 15000..15600 depth 0.8") is none
}

test "a new layer is thin if it would leave light as ash, or if light comes back from above it" {
  layer = each("ash 16500..17100 depth 0.3", "cloud 3000..3300 depth 1")
  expect ceiling_for("daylight 1\n{layer} {recently}") is none
}

test "a new cloud that can't be shown to be thin hides the air" {
  cloud = "cloud 16500..17100 depth 0.5 {recently}"
  expect ceiling_for(cloud) is none
  expect ceiling_for("daylight 1\n{cloud}") == 16_500
}

test "a new thin cloud doesn't make a steady one above it look new" {
  sky = "daylight 1\ncloud 600..700 depth 0.3 {recently}\ncloud 12000..12600 depth 0.3"
  expect ceiling_for(sky) is none
}

test "air is hidden where a new cloud leaves too little light to show another" {
  expect ceiling_for("daylight 1\ncloud 300..360 depth 1.3 {recently}") is some(meters)
    and meters > 9000
}

// In each of these, a new cloud dims the recent shots' view of an opaque one.
test "an opaque cloud isn't taken to be steady because the shots that differ clipped" {
  sky = "cloud 497..1277 depth 1.1 shots 1501..2500\ncloud 5923..5949 depth 3.67 shots 793..2500"
  expect ceiling_for("daylight 0.1\n{sky}", 2500, seed: 789) == 5910
}

test "nor because its short gap is lost in the noise" {
  sky = "cloud 388..425 depth 0.83 shots 400..2500\ncloud 8226..8801 depth 30 shots 97..2500"
  expect ceiling_for(sky, 2500, seed: 41) == 8220
}

test "nor is its last echo taken for light from above it" {
  sky =
    "ash 271..318 depth 1.0876 shots 1501..2500\ncloud 14280..14981 depth 4.7614 shots 1501..2500"
  expect ceiling_for(sky, 2500, seed: 375) == 14_280
}

test "nor is a last echo that's all in one gate" {
  sky =
    "cloud 391..402 depth 1.226 shots 9001..10000\ncloud 12539..12725 depth 3.617 shots 9001..10000"
  expect ceiling_for("daylight 1\n{sky}", 10_000, seed: 7860) == 12_540
}

test "nor is it missed because only its base is found" {
  sky = "cloud 212..241 depth 1.286 shots 9001..10000\ncloud 9158..12098 depth 3 shots 9001..10000"
  expect ceiling_for("daylight 1\n{sky}", 10_000, seed: 7344, stalls: 0) == 9150
}

test "nor is it taken to be steady because a chosen filter leaves too little light to show its gap" {
  sky = "cloud 4978..5127 depth 3 shots 1903..10000"
  expect ceiling_for(sky, 10_000, seed: 125, stalls: 30, chosen: :dark) == 4950
}

test "a steady layer that leaves light hides nothing through a chosen filter" {
  sky = each("cloud 3000..3300 depth 1", "cloud 6000..6300 depth 0.5", "ash 5000..5600 depth 0.7")
  expect ceiling_for(sky, 3000, chosen: each(Filter.open, :dark)) is none
}

test "air is hidden where a chosen filter leaves too little light to show a new cloud" {
  // A thousand unfiltered shots stand for a run that's 216 times as long, and sees to the top.
  sky = "daylight 1\nash 1500..2700 depth 1.5"
  (long, short) = (observe(sky, 1000, chosen: :open), observe(sky, 1000, chosen: :dark))
  var survey = Survey(long)
  survey.recent = profile.join(short, survey.fit?.gain)
  findings = classify(survey.joined).map(found => if found.is_layer() { found } else { :clear })
  expect first_blocked(findings, survey) is some(at) and at > 6000 / 30
}

test "steady ash isn't taken for lost light because a new cloud has dimmed it" {
  sky = "cloud 7890..8060 depth 0.8 {recently}\nash 8650..9020 depth 0.08"
  expect ceiling_for(sky, chosen: :open) is none
}

test "the light that new ash has taken isn't there for a deep cloud above it" {
  spell = "shots 19001..20000"
  sky = "cloud 3903..9182 depth 3 {spell}\nash 2403..2903 depth 0.65674 {spell}"
  expect ceiling_for(sky, 20_000, seed: 70, stalls: 30, chosen: :medium) == 3900
}

test "a sliver between the pieces of a cloud that clipped doesn't show how much light is left" {
  var sky = "ash 200..240 depth 0.14231"
  for step in 0..20 {
    (base, first) = (max(2515 - 168 * step, 250), 3001 + 50 * step)
    sky.add("\ncloud {base}..{base + 149} depth 3 shots {first}..{first + 49}")
  }

  expect ceiling_for(sky, 4000, seed: 1061, stalls: 0) is some(meters) and meters <= 2664
}
