fn plain_draw(edit rng: random.Rng) -> F64 { -(1.0 - rng.float()).ln() }

test "the draws are spread as the plain version's are, out into the tail" {
  var rng = random.new(1)
  fast = List.filled_by(1_000_000, _ => draw(edit rng))
  plain = List.filled_by(1_000_000, _ => plain_draw(edit rng))
  edges = [0.0, 0.01, 0.06, 0.3, 1.0, 2.0, 4.0, 6.0, 7.0, 7.7, 9.0, 99.0]
  for at in 1..edges.size {
    found = fast.count(x => edges[at - 1] <= x < edges[at])
    wanted = plain.count(x => edges[at - 1] <= x < edges[at])
    expect (found - wanted).abs() <= 4 * (found + wanted).isqrt()
  }
}
