expect parse("") == Sky {}

test "every kind of line, with comments and blanks" {
  text = "# A morning.\r\n\r\ndaylight 0.5\n  ash 4200..4800  depth 2e-2 # faint\n"
    + "cloud\t0..90 depth 12 shots 7..7"

  expect parse(text) == Sky {
    daylight: 0.5,
    layers: [
      Layer { material: :ash, base: 4200, top: 4800, depth: 0.02 },
      Layer { material: :cloud, base: 0, top: 90, depth: 12.0, first_shot: 7, last_shot: 7 },
    ],
  }
}

table Mistake   | line: Str                             | problem: Problem {
  unknown       | "smoke 1..2 depth 1"                  | :unknown_line
  no_depth      | "ash 1..2"                            | :bad_layer
  extra_word    | "ash 1..2 depth 1 please"             | :bad_layer
  no_thickness  | "ash 2..2 depth 1"                    | :bad_heights
  underground   | "ash -1..2 depth 1"                   | :bad_heights
  huge_top      | "ash 1..99999999999999999999 depth 1" | :bad_heights
  negative      | "ash 1..2 depth -1"                   | :bad_depth
  not_a_number  | "ash 1..2 depth NaN"                  | :bad_depth
  shot_zero     | "ash 1..2 depth 1 shots 0..5"         | :bad_shots
  shots_swapped | "ash 1..2 depth 1 shots 6..5"         | :bad_shots
  too_bright    | "daylight 1.5"                        | :bad_daylight
  no_daylight   | "daylight"                            | :bad_daylight
}

test "a mistake is reported with its line" {
  mistake = each(Mistake.all)
  _ = parse("# first\n{mistake.line}") catch bad {
    expect bad == BadLine { number: 2, problem: mistake.problem }
    return
  }

  panic("the line was accepted")
}

expect parse("daylight 0\ndaylight 1") fails BadLine { number: 2, problem: :second_daylight }

test "the sky is steady until a layer comes or goes" {
  sky = parse("ash 1..2 depth 1 shots 5..9\ncloud 1..2 depth 1 shots 7..7")
  expect [1, 4, 5, 7, 8, 10].map(shot => sky.steady_until(shot)) == [4, 4, 6, 7, 9, Int.max_value()]
}

test "no text makes the parser panic" (text: Text, position: u8) {
  line = "cloud 600..900 depth 12 shots 3..6"
  at = Int(position) % line.size
  _ = parse("{line[..at]}{text}{line[at..]}") catch _ { return }
}

test "a comment ends at a bare carriage return" {
  expect parse("# my sky\rash 4200..4800 depth 0.02\r").layers
    == [Layer { material: :ash, base: 4200, top: 4800, depth: 0.02 }]
}

table LineEnd | text: Str {
  lf          | "\n"
  cr          | "\r"
  cr_lf       | "\r\n"
}

table Line | text: Str {
  blank    | " "
  comment  | "# ash 1..2 depth 1"
  layer    | "ash 1..2 depth 1"
  remarked | "cloud 1..2 depth 1 # low"
}

test "however its lines end, a sky keeps each layer and each line's number" (
  lines: List<(Line, LineEnd)>,
) {
  text = lines.map(((line, end)) => "{line.text}{end.text}").join("")
  expect parse(text).layers.size == lines.count(((line, _)) => line is :layer | :remarked)
  _ = parse("{text}smoke") catch bad {
    expect bad.number == lines.size + 1
    return
  }

  panic("the last line was lost")
}

// An empty line counts too.
expect parse("\r\r\n\n\r\n\rsmoke") fails BadLine { number: 6, problem: :unknown_line }
