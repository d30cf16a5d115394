expect corrected(0) == 0

// A lone count hid nothing.
expect corrected(1) == units_per_photon

// A counter that was blind half the time missed about half.
expect corrected(25) == 49 * units_per_photon

test "each further count stands for more photons than the one before" {
  count = u8(each(2..Int(saturated_count)))
  expect corrected(count) - corrected(count - 1) > corrected(count - 1) - corrected(count - 2)
}
