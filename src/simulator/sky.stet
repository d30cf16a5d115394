// A made-up sky, and the text that describes one:
//
//   daylight 0.1                                  # from 0 at night to 1 at noon
//   ash 4200..4800 depth 0.02                     # meters above the ground, and optical depth
//   cloud 600..900 depth 12 shots 3000..6000      # only there during these shots

// The lidar ratio is how much light a material takes out of the beam for each unit that it sends
// straight back, in steradians.
pub table Material | lidar_ratio: F64 {
  ash              | 50.0
  cloud            | 18.0
}

// The thickest storm clouds have an optical depth of a few hundred.
pub type OpticalDepth = F64 where 0.0 <= it <= 1000.0
pub type Daylight = F64 where 0.0 <= it <= 1.0

pub data Layer {
  material: Material,
  base: Int,
  top: Int,
  depth: OpticalDepth,
  first_shot: Int = 1,
  last_shot: Int = Int.max_value(),
} where 0 <= base < top, 1 <= first_shot <= last_shot

pub data Sky { layers: List<Layer> = [], daylight: Daylight = 0.0 }

pub table Problem | message: LogLine {
  unknown_line    | "a line begins with ash, cloud or daylight"
  bad_layer       | "a layer is written as in: ash 4200..4800 depth 0.02 [shots 1..5000]"
  bad_heights     | "heights are BASE..TOP in whole meters, with the base below the top"
  bad_depth       | "an optical depth is a number from 0 to 1000"
  bad_shots       | "shots are FIRST..LAST, in order and counted from 1"
  bad_daylight    | "daylight is one number from 0 to 1"
  second_daylight | "daylight was already given"
}

pub data BadLine { number: Int, problem: Problem }

pub fn parse(text: Str) -> Sky {
  var layers = List<Layer>(), daylight: Daylight? = none
  with_line_feeds = text.trim_prefix("\u{feff}").replace("\r\n", "\n").replace("\r", "\n")
  for index, line in with_line_feeds.lines() {
    (content, _) = line.cut('#')
    parse_line(content.words().list(), edit layers, edit daylight) catch problem {
      fail BadLine { number: index + 1, problem }
    }
  }

  Sky { layers, daylight: daylight else 0.0 }
}

fn parse_line(words: [Str], edit layers: List<Layer>, edit daylight: Daylight?) {
  match words {
    [] => {}
    ["daylight", ..] => {
      if daylight is not none { fail Problem.second_daylight }
      daylight = parse_daylight(words[1..]) else fail Problem.bad_daylight
    }
    [name, ..] => {
      material = Material.from_name(name) else fail Problem.unknown_line
      layers.push(parse_layer(material, words[1..]))
    }
  }
}

fn parse_daylight(words: [Str]) -> Daylight? {
  [word] = words else return none
  Daylight.of(try word.to_float())
}

fn parse_layer(material: Material, words: [Str]) -> Layer {
  [heights, "depth", depth_word, ..] = words else fail Problem.bad_layer
  (base, top) = parse_range(heights) else fail Problem.bad_heights
  if not 0 <= base < top { fail Problem.bad_heights }
  number = depth_word.to_float() else fail Problem.bad_depth
  depth = OpticalDepth.of(number) else fail Problem.bad_depth
  if words.size == 3 { return Layer { material, base, top, depth } }

  ["shots", shots] = words[3..] else fail Problem.bad_layer
  (first_shot, last_shot) = parse_range(shots) else fail Problem.bad_shots
  if not 1 <= first_shot <= last_shot { fail Problem.bad_shots }
  Layer { material, base, top, depth, first_shot, last_shot }
}

fn parse_range(word: Str) -> (Int, Int)? {
  (low, high) = word.cut_text("..")
  (try low.to_int(), try (try high).to_int())
}

pub fn Layer.is_present(self, shot: Int) -> Bool { @first_shot <= shot <= @last_shot }

// Returns the last shot up to which the sky stays as it is at `shot`.
pub fn Sky.steady_until(self, shot: Int) -> Int {
  var until = Int.max_value()
  for layer in @layers {
    if shot < layer.first_shot { until = min(until, layer.first_shot - 1) }
    if layer.is_present(shot) { until = min(until, layer.last_shot) }
  }

  until
}
