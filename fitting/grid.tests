test "a few gaps are each tried at their start, middle and end" {
  expect spots(0) == []
  expect spots(2).map(spot => (spot.gap, spot.halves))
    == [(0, 0), (0, 1), (0, 2), (1, 0), (1, 1), (1, 2)]
}

test "many gaps get a limited number of spots, from one extreme to the other" {
  gap_count = each(22, 1_000_000)
  found = spots(gap_count)
  expect found.size == 64
  expect found[0] == Spot { gap: 0, halves: 0 }
    and found[63] == Spot { gap: gap_count - 1, halves: 2 }
}
