fn frame_with_peak(filter: Filter?, peak: u16) -> Frame {
  var frame = Frame { filter }
  frame.analog[400] = peak
  frame
}

// Returns how many such shots it takes to get an action, up to 100, and the action.
fn Protection.next_action(edit self, filter: Filter?, peak: u16) -> (Int, Action)? {
  for shots in 1..=100 {
    action = @decide(frame_with_peak(filter, peak))
    if action != :carry_on { return (shots, action) }
  }

  none
}

test "filters come out one at a time, and go in all at once" {
  var protection = Protection()
  expect protection.next_action(:dark, 110) == (16, :select(:medium))
  expect protection.next_action(:medium, 160) == (16, :select(:light))
  expect protection.next_action(:light, 460) == (16, :select(:open))
  expect protection.next_action(:open, 4094) is none
  expect protection.next_action(:open, 4095) == (1, :select(:dark))
  expect protection.next_action(:dark, 4095) == (1, :stop)
}

test "a filter stays in if the next would leave too little room" {
  var protection = Protection()
  expect protection.next_action(:dark, 600) is none
  expect protection.next_action(:dark, 599) == (16, :select(:medium))
}

test "shots through another filter, or a moving wheel, don't count as calm" {
  var protection = Protection()
  expect protection.next_action(:open, 100) is none
  expect protection.next_action(none, 100) is none
}

test "one bright shot starts the wait again" {
  var protection = Protection()
  for _ in 1..patience {
    expect protection.decide(frame_with_peak(:dark, 110)) == :carry_on
  }

  expect protection.decide(frame_with_peak(:dark, 2000)) == :carry_on
  expect protection.next_action(:dark, 110) == (16, :select(:medium))
}

test "filters only come out as far as the chosen one, even after a shot has clipped" {
  var protection = Protection(:light)
  expect protection.next_action(:light, 100) is none
  expect protection.next_action(:light, 4094) is none
  expect protection.next_action(:light, 4095) == (1, :select(:dark))
  expect protection.next_action(:dark, 100) == (16, :select(:medium))
  expect protection.next_action(:medium, 100) == (16, :select(:light))
  expect protection.next_action(:light, 100) is none
}
