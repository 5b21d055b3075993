// The best connected segments for given bend positions. Finding the positions is left to others.

import ./inputs { Inputs }
import ./line { Line }

// A bend's position, somewhere in the gap xs[split - 1]..=xs[split]. The inputs before `split`
// belong to the segments on its left, so an input that's right at a bend counts for one side only.
pub data Knot {
  split: Int,
  x: F64,
  // Frees the two segments from meeting at x, for long enough to see where they'd cross.
  is_loose: Bool = false,
}

pub spec fn Knot.is_in_gap(self, xs: [F64]) -> Bool {
  1 <= @split < xs.size and xs[@split - 1] <= @x <= xs[@split]
}

// What the segment on one side of this knot asks of the segment on the other.
pub fn Knot.anchor(self, line: Line) -> Line {
  if @is_loose { Line { error: line.error } } else { line.anchor_at(@x) }
}

// Knots from left to right, with the weighted sum of squared residuals of their best segments.
// Segment i ends at knot i. With no minimum of inputs, two knots may share a gap. The fit can then
// jump there, and the error is the same for any two xs in it, in either order.
pub data Chain { knots: List<Knot>, error: F64 }

pub fn Chain.keep_better(edit self, take other: Chain) {
  if other.error < @error { self = other }
}

pub fn Chain.knots_without(self, index: Int) -> List<Knot> {
  proved require 0 <= index < @knots.size

  @knots[..index] + @knots[index + 1..]
}

// What's kept still while the rest of a chain is refitted, to see whether its value is plausible.
// `gap` keeps a knot in its gap, but lets it move there.
pub type Hold = nothing | knot(Int) | gap(Int) | slope(Int, F64)

pub data Model {
  inputs: read Inputs,
  min_inputs: Size,
  flat_first: Bool,
  flat_last: Bool,
  hold: Hold = :nothing,
}

// Whether each knot is in its gap, and each segment has the minimum of inputs. The search and the
// refits only ever make such chains.
pub spec fn Model.allows(self, knots: [Knot]) -> Bool {
  @min_inputs <= @inputs.xs.size
    and (every knot in knots { @allows_place(knot) })
    and every i in 1..knots.size { knots[i].split - knots[i - 1].split >= @min_inputs }
}

pub spec fn Model.allows_place(self, knot: Knot) -> Bool {
  knot.is_in_gap(@inputs.xs) and @min_inputs <= knot.split <= @inputs.xs.size - @min_inputs
}

pub fn Model.holds_knot(self, index: Int) -> Bool { @hold == :knot(index) }

// Whether a knot has to stay in its gap.
pub fn Model.holds_gap(self, index: Int) -> Bool { @hold == :gap(index) or @holds_knot(index) }

// A segment's slope, if it isn't free.
pub fn Model.fixed_slope(self, segment: Int, knot_count: Int) -> F64? {
  if @hold is :slope(held, slope) and held == segment { return slope }
  is_flat = (@flat_first and segment == 0) or (@flat_last and segment == knot_count)
  if is_flat { 0.0 } else { none }
}

pub fn Model.is_flat(self, segment: Int, knot_count: Int) -> Bool {
  @fixed_slope(segment, knot_count) == 0.0
}

// The first and last splits that divide the inputs from..to, with the minimum on each side. Even if
// that's 0, a knot stays within the data.
pub fn Model.splits_within(self, from: Int, to: Int) -> (Int, Int) {
  proved require 0 <= from <= @inputs.xs.size and 0 <= to <= @inputs.xs.size

  (max(from + @min_inputs, 1), min(to - @min_inputs, @inputs.count() - 1))
}

// The place in a gap that's nearest to x. For a NaN, as where two equal lines cross, it's the
// start.
pub fn Model.knot_near(self, split: Int, x: F64) -> Knot {
  proved require 1 <= split < @inputs.xs.size
  claim result.split == split and result.is_in_gap(@inputs.xs)

  Knot { split, x: x.max_ignoring_nan(@inputs.xs[split - 1]).min_ignoring_nan(@inputs.xs[split]) }
}

pub fn Model.middle_of_gap(self, split: Int) -> Knot {
  proved require 1 <= split < @inputs.xs.size

  @knot_near(split, (@inputs.xs[split - 1] + @inputs.xs[split]) / 2.0)
}

// The inputs that belong to a segment, as from..to.
pub fn Model.span(self, knots: [Knot], segment: Int) -> (Int, Int) {
  proved require 0 <= segment <= knots.size

  from = if segment == 0 { 0 } else { knots[segment - 1].split }
  to = if segment == knots.size { @inputs.count() } else { knots[segment].split }
  (from, to)
}

// A segment's best line through its own points and the given anchors.
pub fn Model.line(self, knots: [Knot], segment: Int, anchors: Line) -> Line {
  proved require 0 <= segment <= knots.size and @allows(knots)

  (from, to) = @span(knots, segment)
  @inputs.line(from, to).merged(anchors).with_slope(@fixed_slope(segment, knots.size))
}

// For each segment, the anchor that stands for all the segments on its left.
pub fn Model.left_anchors(self, knots: [Knot]) -> List<Line> {
  proved require @allows(knots)
  claim result.size == knots.size + 1

  var anchors = List.filled(knots.size + 1, Line {})
  for i, knot in knots { anchors[i + 1] = knot.anchor(@line(knots, i, anchors[i])) }

  anchors
}

// For each segment, the anchor that stands for all the segments on its right.
pub fn Model.right_anchors(self, knots: [Knot]) -> List<Line> {
  proved require @allows(knots)
  claim result.size == knots.size + 1

  var anchors = List.filled(knots.size + 1, Line {})
  for i, knot in reverse knots {
    anchors[i] = knot.anchor(@line(knots, i + 1, anchors[i + 1]))
  }

  anchors
}

// Each segment's line in the best connected fit.
pub fn Model.lines(self, knots: [Knot]) -> List<Line> {
  proved require @allows(knots)
  claim result.size == knots.size + 1
  claim every i, line in result {
    if @is_flat(i, knots.size) { line.slope == 0.0 }
  }

  left = @left_anchors(knots)
  right = @right_anchors(knots)
  List.filled_by(knots.size + 1, i => @line(knots, i, left[i].merged(right[i])))
}

pub fn Model.chain(self, take knots: List<Knot>) -> Chain {
  proved require @allows(knots)
  claim identical(result.knots, old knots)

  error = @line(knots, knots.size, @left_anchors(knots)[knots.size]).error
  Chain { knots, error }
}

// The number of points, less one for the height, each knot and each slope that isn't flat.
pub fn Model.degrees_of_freedom(self, knot_count: Size) -> Int {
  flat_count = min(Int(@flat_first) + Int(@flat_last), knot_count + 1)
  @inputs.point_count - (2 * knot_count + 2 - flat_count)
}

// Whether each segment can have its inputs, with a point left over to measure the noise by.
pub fn Model.has_room_for(self, knot_count: Size) -> Bool {
  @inputs.count() / (knot_count + 1) >= @min_inputs and @degrees_of_freedom(knot_count) >= 1
}

// The variance of the noise at a point of weight 1, if the chain is right.
pub fn Model.variance(self, chain: Chain) -> F64 {
  max(chain.error, @inputs.error_floor) / F64(@degrees_of_freedom(chain.knots.size))
}
