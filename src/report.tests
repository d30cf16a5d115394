fn findings_of(runs: [(Int, Finding)]) -> List<Finding> {
  runs.flat_map(((gates, finding)) => List.filled(gates, finding))
}

test "each kind of band has its row" {
  findings = findings_of([
    (2, :unseen),
    (98, :clear),
    (5, :faint_layer(2.54)),
    (5, :faint_layer(1.5)),
    (10, :cloud),
    (580, :unseen),
  ])

  expect layer_table(findings).lines() == [
    "Base m   Top m  Base ft  Top ft  Finding",
    " 3,600  and up   11,810  and up  unseen, above cloud",
    " 3,300   3,600   10,830  11,810  cloud, top not seen",
    " 3,000   3,300    9,840  10,830  faint layer, 2.5 times the air's echo",
    "    60   3,000      200   9,840  clear",
    "     0      60        0     200  unseen, no usable echo",
  ]
}

test "a layer that goes out of range has no known top" {
  expect layer_table(findings_of([(590, :clear), (110, :faint_layer(3.0))])).lines()[1..] == [
    "18,000  and up   59,060  and up  unseen, out of range",
    "17,700  18,000   58,070  59,060  faint layer, 3.0 times the air's echo, top not seen",
    "     0  17,700        0  58,070  clear",
  ]
}

test "a strength that isn't known is left out" {
  expect layer_table(findings_of([(10, :faint_layer(1.0)), (690, :clear)]))
    .ends_with("faint layer\n")
}

test "a band in shadow has its own row, and hides the top of the layer under it" {
  findings = findings_of([
    (10, :faint_layer(2.0)),
    (10, :shadowed),
    (10, :cloud),
    (10, :shadowed),
    (10, :unseen),
    (10, :cloud),
    (640, :shadowed),
  ])

  expect layer_table(findings).lines()[1..] == [
    "18,000  and up   59,060  and up  unseen, out of range",
    " 1,800  18,000    5,910  59,060  unseen, in a layer's shadow",
    " 1,500   1,800    4,920   5,910  cloud, top not seen",
    " 1,200   1,500    3,940   4,920  unseen, no usable echo",
    "   900   1,200    2,950   3,940  unseen, in a layer's shadow",
    "   600     900    1,970   2,950  cloud, top not seen",
    "   300     600      980   1,970  unseen, in a layer's shadow",
    "     0     300        0     980  faint layer, 2.0 times the air's echo, top not seen",
  ]
}

type RunGates = Int where 1 <= it <= 200
type Runs = List<(RunGates, Kind)> where it.size <= 8

table example_of(kind: Kind) -> (Finding, Str) {
  :clear       => (:clear, "clear")
  :faint_layer => (:faint_layer(2.0), "faint")
  :cloud       => (:cloud, "cloud")
  :unseen      => (:unseen, "unseen")
  :shadowed    => (:shadowed, "unseen")
}

test "the table reads back as the findings, in meters and in feet" (runs: Runs, rest: Kind) {
  kinds = runs.flat_map(((gates, kind)) => List.filled(gates, kind)) + List.filled(700, rest)
  printed = layer_table(kinds[..700].map(kind => example_of(kind).0))

  // There's a word for each 30 m, and one more for all that's out of range.
  var words = List<Text>()
  for row in reverse printed.replace(",", "").replace("and up", "18030").lines()[1..] {
    cells = row.words().list()
    [base, top, base_feet, top_feet] =
      cells[..4].filter_map(cell => cell.to_int()) else panic("{row}")
    expect base == 30 * words.size and top > base
    expect (F64(base_feet) - F64(base) / 0.3048).abs() <= 5.0
    expect top == 18_030 or (F64(top_feet) - F64(top) / 0.3048).abs() <= 5.0
    words.grow_to(top / 30, cells[4])
  }

  expect words == kinds[..600].map(kind => "{example_of(kind).1}") + ["unseen"]
}
