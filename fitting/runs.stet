// Tells a stray from a point on a segment that the fit of the others lacks, as after a late bend or
// at the edge of a step. Such a point is one of a run of neighboring inputs that line up.

import ../bends { Point }
import ./jumps { shortest_level }
import ./line { Line }
import ./others { Others }
import ./student

// An input is off the fit if even its nearest point is more surprising than this.
const off_from = 3.0

// How often the points of a straight segment pass as straight.
const straight_confidence = 0.998

// Each input of a run past the third may add this many times the variance to its line's error.
// Noise adds about one.
const input_allowance = 2.0

// A run may curve by this share of its rise, however little noise there is.
const curve_share = 0.05

// A line is close to something if it's within this share of the point's miss.
const close_share = 0.25

// A run is spread out if no gap is more than this share of its width.
const widest_gap_share = 0.7

// An input, by its point that's nearest to the fit. All this is in the fit's own units.
data Input { point: Point, height: F64, is_off: Bool }

fn Input.miss(self) -> F64 { @point.y - @height }

// The inputs of a run that are on one side of the point.
data Side {
  line: Line = Line {},
  off_count: Size = 0,
  widest_gap: F64 = 0.0,
  least_weight: F64 = F64.infinity(),
}

pub type Runs { inputs: List<Input>, others: read Others, straight_limit: F64 }

// The points have to be in order of x.
pub fn Runs.new(points: [Point], others: Others) -> Runs {
  var inputs = List<Input>()
  for group in points.chunks_by(point => point.x) {
    nearest = group.min_by(point => others.miss(point)) else never
    point = others.scaled(nearest)
    is_off = others.surprise(nearest) > off_from
    inputs.push(Input { point, height: others.height_at(point.x), is_off })
  }

  straight_limit = student.critical_value(straight_confidence, others.degrees_of_freedom)
  Runs { inputs, others, straight_limit }
}

// Whether a segment of its own would explain one of the points, along with its neighbors.
pub fn Runs.explain(self, given: Point) -> Bool {
  point = @others.scaled(given)
  index = @inputs.partition_point(input => input.point.x < point.x)
  if not (@inputs.get(index) is some(own) and own.is_off) { return false }

  reach = shortest_level(@others.min_inputs)
  from = max(index - reach, 0)
  var near = copy @inputs[from..min(index + reach + 1, @inputs.size)]
  at = index - from
  near[at].point = point
  if @has_run(near, at) { return true }

  // A stray among its neighbors doesn't break the run.
  worst = near.find_max_by(input => input.miss().abs()) else never
  if worst == at { return false }
  near.remove(worst)
  @has_run(near, if worst < at { at - 1 } else { at })
}

// A run has the minimum of inputs, if it doesn't jump back to the fit at either end. One that's as
// long as a real level may.
fn Runs.has_run(self, inputs: [Input], at: Int) -> Bool {
  proved require 0 <= at < inputs.size

  least = @others.min_inputs
  (lefts, rights) = (sides(inputs, at, -1), sides(inputs, at, 1))
  for size in [least, shortest_level(least)] {
    for left_count, left in lefts {
      right = rights.get(size - 1 - left_count) else continue
      (first, last) = (at - left_count, at - left_count + size - 1)
      width = inputs[last].point.x - inputs[first].point.x
      line = @line_of_run(inputs[at], left, right, size, width) else continue

      // A point whose neighbors are on the fit, and lead to it, is just a corner that the fit cuts.
      if size > least or left.off_count + right.off_count == 0 { return true }

      miss = inputs[at].miss()
      if not (jumps_back(inputs, first, -1, line, miss)
          or jumps_back(inputs, last, 1, line, miss)) {
        return true
      }
    }
  }

  false
}

// The line through a point and its neighbors, if they're straight and they bear it out.
fn Runs.line_of_run(self, own: Input, left: Side, right: Side, size: Int, width: F64) -> Line? {
  Point { x, y, weight } = own.point
  neighbors = left.line.merged(right.line)
  line = neighbors.merged(Line.of_point(x, y, weight))

  // A line through three inputs has one degree of freedom, so noise leaves it an error of up to t²
  // variances. Each further input adds another degree, and gets an allowance.
  variances = @straight_limit.powi(2) + input_allowance * (F64(size) - 3.0)
  noise_error = @others.noise.powi(2) * variances
  least_weight = min(weight, min(left.least_weight, right.least_weight))
  curve_error = least_weight * (curve_share * line.slope * width).powi(2)
  is_straight = line.error <= max(noise_error, curve_error)

  // Any line can reach one or two distant points. So if some neighbors are on the fit, they have to
  // be spread out, and to lead to the point without its help.
  is_spread = max(left.widest_gap, right.widest_gap) <= widest_gap_share * width
  is_led_to = (y - neighbors.height_at(x)).abs() <= close_share * own.miss().abs()
  is_borne_out = left.off_count + right.off_count + 1 == size or (is_spread and is_led_to)
  if is_straight and is_borne_out { line } else { none }
}

// Whether the inputs past a run's end keep to its line, and are then on the fit before the line has
// come close to that.
fn jumps_back(inputs: [Input], end: Int, direction: Int, line: Line, miss: F64) -> Bool {
  proved require 0 <= end < inputs.size and (direction == 1 or direction == -1)

  var longer = line
  for step in 1..inputs.size {
    input = inputs.get(end + direction * step) else break
    height = longer.height_at(input.point.x)
    if not input.is_off { return (height - input.height) / miss > close_share }
    if (height - input.point.y).abs() > close_share * miss.abs() { break }

    // A few noisy points give a poor slope, which would soon lead away from the rest of the run.
    longer = longer.merged(Line.of_point(input.point.x, input.point.y, input.point.weight))
  }

  false
}

// The nearest 0, 1, 2 and so on inputs in one direction.
fn sides(inputs: [Input], at: Int, direction: Int) -> List<Side> {
  proved require 0 <= at < inputs.size and (direction == 1 or direction == -1)
  claim result.size <= if direction == 1 { inputs.size - at } else { at + 1 }

  var found: List<Side> = [Side {}]
  for step in 1..inputs.size {
    input = inputs.get(at + direction * step) else break
    Point { x, y, weight } = input.point
    gap = (x - inputs[at + direction * (step - 1)].point.x).abs()
    nearer = found[step - 1]
    found.push(Side {
      line: nearer.line.merged(Line.of_point(x, y, weight)),
      off_count: nearer.off_count + Int(input.is_off),
      widest_gap: max(nearer.widest_gap, gap),
      least_weight: min(nearer.least_weight, weight),
    })
  }

  found
}
