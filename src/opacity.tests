import ./helpers { kinds_of, run_step }

fn lit_kinds(sky: Str, shots: u32 = 3000, seed: Int = 1) -> Text {
  kinds_of(run_step(hide_unlit, sky, shots, seed))
}

test "air above a barely opaque cloud is unseen, though its echo is well above the noise" {
  expect lit_kinds("cloud 1500..2100 depth 3") == "clear cloud unseen"
}

test "ash that lies on an opaque cloud isn't taken for clear air above a thinner one" {
  expect lit_kinds("cloud 1366..1385 depth 3\nash 1385..3955 depth 0.486\ndaylight 0.1", seed: 49)
    == "clear cloud unseen"
}

test "air above a cloud that lets enough light through is still clear" {
  // These leave 12% and 9% of the light. Nearer to 10%, noise decides.
  expect lit_kinds("cloud 1500..2100 depth 1.05") == "clear cloud clear unseen"
  expect lit_kinds("cloud 1500..2100 depth 1.2") == "clear cloud unseen"
}

test "air with only faint layers below it needs less" {
  // These leave 5% and 2.2% of the light.
  expect lit_kinds("ash 1500..2700 depth 1.5") == "clear faint_layer clear unseen"
  expect lit_kinds("ash 1500..2700 depth 1.9") == "clear faint_layer unseen"
}

test "a cloud counts however far below the air it is" {
  expect lit_kinds("cloud 1500..1560 depth 0.3\nash 2400..3600 depth 1.1")
    == "clear cloud clear faint_layer unseen"
}

test "a layer that shows through an opaque cloud is still reported" {
  expect lit_kinds("cloud 1500..2100 depth 3\nash 3000..3300 depth 0.5")
    == "clear cloud unseen faint_layer unseen"
}

fn is_doubted(sky: Str, shots: u32 = 3000) -> Bool {
  run_step((findings, survey) => hide_doubtful(findings, survey) != findings, sky, shots)
}

test "a cloud's own echo tells an opaque one from a thinner one" {
  expect is_doubted("cloud 1500..2100 depth 3")
  expect not is_doubted("cloud 1500..2100 depth 1.5")
}

test "ash under an opaque cloud doesn't make it look thinner, whether or not they touch" {
  expect is_doubted("ash 900..{each(1200, 1500)} depth 0.1\ncloud 1500..2100 depth 3")
}

test "above a cloud that can't be judged, a quarter of the light is enough" {
  expect not is_doubted("cloud 60..90 depth 0.6", 100)
  expect is_doubted("cloud 60..90 depth 0.8", 100)
}

test "the gaps in an opaque cloud aren't doubted, though they let little of the light through" {
  expect not is_doubted("cloud 3000..3300 depth 9 shots 70..3000")
}
