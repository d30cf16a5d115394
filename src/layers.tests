import ./helpers { observe }
import ./survey { Survey }

fn findings_for(sky: Str, shots: u32 = 400, seed: Int = 1) -> List<Finding> {
  classify(Survey(observe(sky, shots, seed)).joined)
}

fn between(findings: [Finding], base: Int, top: Int = 21_000) -> [Finding] {
  findings[base / gate_meters..top / gate_meters]
}

fn has_no_layer(findings: [Finding]) -> Bool { findings.all(each => each is :clear | :unseen) }
fn is_all(findings: [Finding], wanted: Finding) -> Bool { findings.all(each => each == wanted) }
fn is_faint_layer(findings: [Finding]) -> Bool { findings.all(each => each is :faint_layer(_)) }

test "an empty sky is clear until its echo fades, with no step where the channels meet" {
  findings = findings_for(each("", "daylight 1"))
  expect has_no_layer(findings)
  expect is_all(between(findings, 0, 6000), :clear) and is_all(between(findings, 18_000), :unseen)
}

test "a run too short to fit the channels makes up no layers" {
  expect has_no_layer(findings_for("", each(1, 20, 39, 41, 58)))
}

test "a faint layer is found to the gate" {
  base = each(0, 1500, 4200)
  findings = findings_for("ash {base}..{base + 600} depth 0.03")
  expect is_all(between(findings, 0, base), :clear)
  expect is_faint_layer(between(findings, base, base + 600))
  expect has_no_layer(between(findings, base + 600))
}

test "the top of thick ash is found though it's dimmer than the air below" {
  findings = findings_for("ash 1200..3000 depth 1.8")
  expect is_faint_layer(between(findings, 1200, 3000)) and has_no_layer(between(findings, 3000))
}

test "air above an opaque cloud is unseen, and so is the ash in it" {
  base = each(0, 310, 1525, 6000)
  sky = "cloud {base}..{base + 300} depth 12\nash 8000..9000 depth 0.1\ndaylight {each(0, 1)}"
  findings = findings_for(sky)
  expect findings[base / gate_meters] == :cloud
  expect is_all(between(findings, base + 300), :unseen)
  expect not findings.any(each => each is :faint_layer(_))
}

test "ash is seen through the gaps in a cloud, however short or long they are" {
  findings =
    findings_for("cloud 900..1200 depth 9 shots 200..{each(200, 400)}\nash 3000..3600 depth 0.03")
  expect findings[30] == :cloud and is_all(between(findings, 1200, 3000), :clear)
  expect is_faint_layer(between(findings, 3000, 3600))
}

test "a high cloud in a few shots isn't diluted into a faint layer" {
  findings = findings_for("cloud 9000..9300 depth 3 shots 200..202")
  expect findings[300] == :cloud and not findings.any(each => each is :faint_layer(_))
}

test "ash that touches a thin cloud isn't swallowed by it" {
  findings = findings_for("ash 3000..6000 depth 0.2\ncloud 4500..4590 depth 0.4")
  expect is_faint_layer(between(findings, 3000, 4470))
  expect is_all(between(findings, 4500, 4590), :cloud)
  expect is_faint_layer(between(findings, 4590, 5940))
}

test "a layer that fades into noise isn't reported up to the top of the range" {
  findings = findings_for("ash 886..4153 depth 0.625", 22)
  expect is_faint_layer(between(findings, 960, 1500)) and is_all(between(findings, 4170), :unseen)
}

test "nor is ash that's dense enough to dim itself" {
  findings = findings_for("ash 30..1080 depth 0.5\ncloud 120..210 depth 0.3")
  expect is_all(between(findings, 120, 210), :cloud)
  expect is_faint_layer(between(findings, 210, 1080))
}

test "an unlucky estimate of the skylight doesn't make a layer" {
  expect has_no_layer(findings_for("daylight 1", 69, seed: 3952))
}

test "a layer that fades into noise doesn't break into pieces" {
  findings = findings_for("daylight 1\nash 9000..11000 depth 0.06", 100, seed: 65)
  runs = findings.chunks_by(each => each is :faint_layer(_))
  expect runs.filter(run => is_faint_layer(run)).size == 1
}

test "a thin bright layer doesn't take in the clear air below it or above it" {
  below = findings_for("ash 2056..2066 depth 0.1", 300, seed: 140)
  expect is_all(between(below, 0, 2040), :clear) and is_faint_layer(between(below, 2040, 2070))

  above = findings_for("cloud 769..799 depth 0.05", 3000, seed: 513)
  expect is_faint_layer(between(above, 750, 810)) and is_all(between(above, 810, 6000), :clear)
}

test "a very faint layer whose top doesn't show isn't reported up to the top of the range" {
  findings = findings_for("ash 4339..7339 depth 0.013081", 100, seed: 2254)
  expect is_faint_layer(between(findings, 4500, 6900))
  expect is_all(between(findings, 7800), :unseen)
}

test "nor does it run on to the next layer" {
  sky = "ash 6332..9332 depth 0.010196\nash 14097..14127 depth 0.003477\ndaylight 0.1"
  findings = findings_for(sky, 300, seed: 2305)
  expect is_faint_layer(between(findings, 6330, 9300))
  expect is_all(between(findings, 9360, 14_070), :unseen)
  expect is_faint_layer(between(findings, 14_100, 14_130))
}
