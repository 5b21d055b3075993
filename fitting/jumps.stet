// Finds where the readings jump, as they do around dropouts. It needs no fit, so it sees those that
// a fit has bent to follow. The inputs between two jumps are a real level if there are enough of
// them, and otherwise a suspect.

import ./inputs { Inputs }

// A suspect is closed by a jump that's at least this share of the largest.
const closing_share = 0.25

// A few neighboring inputs that may be dropouts. The xs are in the caller's units.
pub data Suspect { first_x: F64, last_x: F64 }

pub fn Suspect.covers(self, x: F64) -> Bool { @first_x <= x <= @last_x }

// The fewest inputs that make a real level, which leaves room for bends to follow it.
pub fn shortest_level(min_inputs: Size) -> Int { 2 * min_inputs }

// The suspects just before and after the largest jump, if that stands out. Each is closed by
// another jump or by an end of the data.
pub fn suspects(inputs: Inputs, min_inputs: Size) -> List<Suspect> {
  proved require min_inputs >= 1

  count = inputs.count()
  inner = List.filled_by(count - 1, i => jump_before(inputs, i + 1))
  split = 1 + (inner.find_max_by(jump => jump) else return [])
  largest = inner[split - 1]
  if not (largest > chance_limit(count) * inner.sorted()[inner.size / 2]) { return [] }

  closing = closing_share * largest
  jumps = [closing] + inner + [closing]
  longest = shortest_level(min_inputs) - 1
  (first, last) = (max(split - longest, 0), min(split + longest, count))
  from = first + (jumps[first..split].find_max_by(jump => jump) else never)
  to = split + 1 + (jumps[split + 1..last + 1].find_max_by(jump => jump) else never)

  var found = List<Suspect>()
  if jumps[from] >= closing { found.push(Suspect.of_inputs(inputs, from, split)) }
  if jumps[to] >= closing { found.push(Suspect.of_inputs(inputs, split, to)) }
  found
}

// How far an input's mean is from that of the one before, allowing for their weights.
fn jump_before(inputs: Inputs, index: Int) -> F64 {
  proved require 1 <= index < inputs.xs.size

  (before, after) = (inputs.at(index - 1), inputs.at(index))
  (after.mean_y - before.mean_y).abs() / (1.0 / before.weight + 1.0 / after.weight).sqrt()
}

// How many times the median jump the largest has to be. Bare noise reaches about two thirds of it.
fn chance_limit(input_count: Size) -> F64 { 2.0 * (2.0 * F64(input_count).ln()).sqrt() }

// The inputs from..to.
fn Suspect.of_inputs(inputs: Inputs, from: Int, to: Int) -> Suspect {
  proved require 0 <= from < to <= inputs.xs.size

  Suspect {
    first_x: inputs.x_scale.restore(inputs.xs[from]),
    last_x: inputs.x_scale.restore(inputs.xs[to - 1]),
  }
}
