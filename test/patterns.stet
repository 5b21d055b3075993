// Checks that at most 1 fit in 100 leaves a pattern, where the noise is independent.

import bends { Point }
import random
import ./measure { check_share }

const sample_count = 300

// A straight line or one clear bend, with equal weights or unequal ones that the noise follows.
fn sample(count: Size, points_per_x: Size, seed: Int) -> List<Point> {
  var rng = random.new(seed)
  List.filled_by(count, i => {
    x = F64(i - i % points_per_x) / F64(count)
    y = if seed % 2 == 0 { x } else { max(x, 0.41) }
    weight = if seed % 4 < 2 { 1.0 } else { 100.0.pow(rng.float()) }
    Point { x, y: y + 0.02 * rng.normal() / weight.sqrt(), weight }
  })
}

fn main() {
  for count in [12, 36, 365] {
    for points_per_x in [1, 3] {
      fits = List.filled_by(sample_count, seed => bends.fit(sample(count, points_per_x, seed)))
      marks = fits.map(fit => fit.leaves_pattern)
      check_share("marked, of {count} points with {points_per_x} to an x", marks, 0.0, 0.01)
    }
  }
}
