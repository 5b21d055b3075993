// Fits 200,000 points, which would take hours if any step were quadratic in them.

import bends { Options, Point }
import random

fn main() {
  var rng = random.new(1)
  var points = List.filled_by(200_000, _ => {
    x = rng.float()
    Point { x, y: x.clamp(0.41, 0.73) + 0.05 * rng.normal() }
  })

  if bends.fit(points).bends.map(bend => bend.x.round_to(2)) != [0.41, 0.73] {
    panic("the two bends weren't found")
  }

  // Nearly every gap holds a multiple of the finer step.
  for step in [0.01, 1e-6] {
    places = bends.fit(points, Options { step }).bends.map(bend => bend.x)
    if places.map(x => x.round_to(2)) != [0.41, 0.73] or places.any(x => x != x.round_to(6)) {
      panic("the two bends weren't put on the multiples")
    }
  }

  dropouts = List.filled_by(1000, i => 200 * i)
  for i in dropouts { points[i].y = -1.0 }

  // The first fit would spend most of a minute on bends that reach the dropouts.
  fit = bends.fit(points, Options { max_strays: 2000, max_bends: 4 })
  if fit.strays.map(stray => Int(stray.position)) != dropouts or fit.bends.size != 2 {
    panic("the dropouts weren't set aside")
  }
}
