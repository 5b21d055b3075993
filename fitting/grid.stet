// Spreads the candidates for a knot, for a coarse scan with or without a step.

import ./model { Knot, Model }

// How many candidates the coarse scan tries for each knot.
const most_spots = 64

// One of some gaps, by its rank among them, and how many halves of the way across it.
pub data Spot { gap: Size, halves: Int } where 0 <= halves <= 2

// The start, middle and end of each of some gaps, or an even spread of those if they're too many.
// Both extremes are always among them.
pub fn spots(gap_count: Int) -> List<Spot> {
  proved require 0 <= gap_count <= 1 << 48
  claim every spot in result { spot.gap < gap_count }
  claim if gap_count > 0 { result.size > 0 and result[0].gap == 0 }

  count = 3 * gap_count
  size = min(most_spots, count)
  List.filled_by(size, i => {
    rank = i * (count - 1) / (size - 1)
    Spot { gap: rank / 3, halves: rank % 3 }
  })
}

// A knot at this spot, given the split of its gap.
pub fn Spot.knot(self, model: Model, split: Int) -> Knot {
  proved require 1 <= split < model.inputs.xs.size
  claim result.split == split and result.is_in_gap(model.inputs.xs)

  (start, end) = (model.inputs.xs[split - 1], model.inputs.xs[split])
  model.knot_near(split, [start, (start + end) / 2.0, end][@halves])
}
