// Fits 200,000 points, which would take hours if any step were quadratic in them.

import bends { Options, Point }
import random
import ../tests/views { places, positions, rounded_places }

fn main() {
  var rng = random.new(1)
  var points = List.filled_by(200_000, _ => {
    x = rng.float()
    Point { x, y: x.clamp(0.41, 0.73) + 0.05 * rng.normal() }
  })

  if rounded_places(bends.fit(points), 2) != [0.41, 0.73] { panic("the two bends weren't found") }

  // Nearly every gap holds a multiple of the finer step.
  for step in [0.01, 1e-6] {
    fit = bends.fit(points, Options { step })
    if rounded_places(fit, 2) != [0.41, 0.73] or places(fit) != rounded_places(fit, 6) {
      panic("the two bends weren't put on the multiples")
    }
  }

  dropouts = List.filled_by(1000, i => 200 * i)
  for i in dropouts { points[i].y = -1.0 }

  // The first fit would spend most of a minute on bends that reach the dropouts.
  fit = bends.fit(points, Options { max_strays: 2000, max_bends: 4 })
  if positions(fit) != dropouts or fit.bends.size != 2 { panic("the dropouts weren't set aside") }
}
