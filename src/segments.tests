import random

fn edges(values: [F64], error: F64) -> List<Int> {
  find_segments(values.map(value => Mean.of_point(value, 0.0, error * error))).map(each => each.end)
}

expect edges([], 0.1) == []
expect edges([1.0], 0.1) == [1]
expect edges([0.0, 0.0, 0.0], 0.1) == [3]
expect edges([1.0, 1.0, 5.0, 1.0, 0.0, 0.0], 0.01) == [2, 3, 4, 6]

// A step of 2% could be the instrument's, however well it's measured.
expect edges([1.0, 1.0, 1.02, 1.02], 1e-6) == [4]

test "a point that may be low isn't a step up to the next, unless it's lower than that explains" {
  (dip, expected) = each((0.8, [1, 4]), (0.7, [1, 2, 4]))
  points = [(9.0, 0.0), (dip, 0.2), (1.0, 0.0), (1.0, 0.0)].map(((value, shortfall)) => {
    Mean.of_point(value, 0.0, 1e-6, 0.0, shortfall)
  })

  expect find_segments(points).map(each => each.end) == expected
}

test "a deep layer is found though it's no brighter than one point's noise" {
  var rng = random.new(each(0..5))
  values = List.filled_by(400, at => rng.normal() + if 150 <= at < 270 { 2.0 } else { 1.0 })
  [base, top, 400] = edges(values, 1.0) else panic("there should be three segments")

  // Noise this strong can really move an edge, so the edges are judged by their log-likelihood at
  // the true levels. They have to explain the values as well as the true edges do.
  expect values[base..top].sum(value => value - 1.5) >= values[150..270].sum(value => value - 1.5)
}

test "noise alone is one segment" {
  var rng = random.new(each(0..20))
  expect edges(List.filled_by(200, _ => rng.normal()), 1.0) == [200]
}

test "without noise, the segments are the runs of equal values" (bits: List<(Bool, Bool)>) {
  values = bits.map(((high, low)) => F64(2 * Int(high) + Int(low)))
  var ends = List<Int>()
  for at, value in values {
    if values.get(at + 1) != value { ends.push(at + 1) }
  }

  expect edges(values, 0.001) == ends
}
