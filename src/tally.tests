type ShotNumber = u32 where it <= 12

// Each shot leaves a mark in a gate of its own, so the sums show how often it was added, and where.
fn marked_frame(shot: ShotNumber, filter: Filter?) -> Frame {
  var frame = Frame { shot, filter }
  frame.counts[shot] = 1
  frame
}

test "shots that are repeated, skipped or out of order are added once at most" (
  offers: List<(ShotNumber, Filter?)>,
) {
  var tally = Tally(), accepted = List<(ShotNumber, Filter?)>()
  for at, (shot, filter) in offers {
    tally.record(marked_frame(shot, filter))
    if shot > 0 and offers[..at].all(earlier => earlier.0 < shot) { accepted.push((shot, filter)) }
  }

  tally.close(12)
  for filter in Filter.all {
    for shot in 0..=12 {
      times = accepted.count(offer => offer.0 == shot and offer.1 == filter)
      expect tally.through(filter).photons(shot) == F64(times)
    }
  }

  expect tally.accepted() == accepted.count(offer => offer.1 is not none)
  expect tally.rejected == accepted.count(offer => offer.1 is none)
  expect tally.lost == 12 - accepted.size
}

test "the laser's last shot number can be recorded" {
  var tally = Tally()
  tally.record(Frame { shot: u32.max_value(), filter: :open })
  tally.close(u32.max_value())
  expect tally.accepted() == 1 and tally.lost == u32.max_value() - 1
}

test "the recent sums hold the last 1,000 shots, each under its own filter" {
  shots: u32 = each(1, 1000, 1001, 1500)
  var tally = Tally()
  tally.open(shots)
  for shot in 1..=shots {
    tally.record(Frame { shot, filter: if shot == shots { :dark } else { :open } })
  }

  expect tally.accepted() == shots and tally.recent().accepted() == min(shots, 1000)
  expect tally.recent().through(:dark).shots == 1
}
