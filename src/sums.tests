fn frame_with(gate: Gate, analog: u16, count: u8) -> Frame {
  var frame = Frame {}
  frame.analog[gate] = analog
  frame.counts[gate] = count
  frame
}

test "each shot is corrected for dead time before it's summed" {
  var sums = Sums()
  sums.add(frame_with(500, 180, 25))
  sums.add(frame_with(500, 102, 1))
  expect sums.shots == 2 and sums.analog[500] == 282
  expect sums.photons(500) == 49.0 + 1.0
}

test "one saturated shot among many marks its gate, and no other" {
  var sums = Sums()
  sums.add(frame_with(400, 4095, 0))
  sums.add(frame_with(401, 100, 30))
  for _ in 0..50 { sums.add(frame_with(402, 4094, 29)) }
  for gate in 0..gate_count {
    expect sums.is_clipped(gate) == (gate == 400)
    expect sums.is_saturated(gate) == (gate == 401)
  }
}

test "the background leaves out the echo" {
  var sums = Sums()
  sums.add(frame_with(background_gates, 4000, 20))
  sums.add(Frame { counts: [1; gate_count] })
  expect sums.background() == Background { analog: 200.0, photons: 1.0 }
}
