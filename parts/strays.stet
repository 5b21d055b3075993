// Decides which of the strays that fitting/screen.stet found may go. The worst go first, and one
// stays if it's past the quota, if the rest can't be fitted without it, or if it's too close to
// their lines.

part of bends

// The fit without as many of the strays as may go, or none if they all have to stay.
fn set_aside(points: [Point], worst_first: [Size], options: Options) -> Fit? {
  proved require options.max_strays >= 0
  proved require every position in worst_first {
    position < points.size and points[position].weight > 0.0
  }

  claim if result is some(found) {
    found.is_same_as(fit_all(kept(points, found.strays), options.without_strays()))
  }

  claim if result is some(found) { found.keeps_limits(kept(points, found.strays), options) }
  claim if result is some(found) {
    found.is_bounded_by(
      fit_all(kept(points, found.strays), options.without_strays().without_step())
    )
  }

  claim if result is some(found) {
    found.strays.size <= min(options.max_strays, points.count(point => point.weight > 0.0) / 4)
  }

  claim if result is some(found) {
    every stray in found.strays {
      points.get(stray.position) is some(point)
        and point.weight > 0.0
        and stray.miss == found.miss(point)
        and found.is_far_from(point)
    }
  }

  var going = within_quota(points, worst_first, options)
  while not going.is_empty() {
    invariant every position in going { position < points.size and points[position].weight > 0.0 }
    decreases going.size

    positions = going.sorted()
    rest = fit_all(without(points, positions), options.without_strays()) catch _ {
      // There's no telling which point the rest need, so the mildest stray stays for another try.
      _ = going.pop()
      continue
    }

    // Strays that stay add to the noise, and may leave those that went too close to the lines.
    far = going.filter(position => rest.is_far_from(points[position]))
    if far.size == going.size {
      strays = positions.map(position => Stray { position, miss: rest.miss(points[position]) })
      prove every position in positions { rest.is_far_from(points[position]) }
      prove every stray in strays { positions.has(stray.position) }
      prove identical(kept(points, strays), without(points, positions))
      proof step_only_limits(kept(points, strays), options.without_strays())
      return Fit { ..rest, strays, keeps_strays: strays.size < worst_first.size }
    }

    going = far
  }

  none
}

// The first of the given positions that the quota lets go. One is passed over if it's the last
// point at an input that the rest need.
fn within_quota(points: [Point], worst_first: [Size], options: Options) -> List<Size> {
  proved require every position in worst_first { position < points.size }
  proved require options.max_strays >= 0
  claim result.size <= min(options.max_strays, points.count(point => point.weight > 0.0) / 4)
  claim every position in result { worst_first.has(position) }

  xs = points.filter(point => point.weight > 0.0).map(point => point.x).sorted()
  most = min(options.max_strays, xs.size / 4)
  var input_count = xs.chunks_by(x => x).size

  // How many points have gone from each input, which is known by its first place in xs.
  var gone = List.filled(xs.size + 1, 0), going = List<Size>()
  for position in worst_first {
    if going.size >= most { break }

    x = points[position].x
    input = xs.partition_point(other => other < x)
    is_last = input + gone[input] + 1 == xs.partition_point(other => other <= x)
    if is_last and input_count <= options.min_inputs { continue }
    if is_last { input_count -= 1 }
    gone[input] += 1
    going.push(position)
  }

  going
}

fn without(points: [Point], positions: [Size]) -> List<Point> {
  proved require every position in positions { position < points.size }
  claim result.size == points.size
  claim every i, point in points {
    identical(result[i], if positions.has(i) { Point { ..point, weight: 0.0 } } else { point })
  }

  var rest = copy points
  for position in positions { rest[position].weight = 0.0 }
  rest
}

fn Fit.miss(self, point: Point) -> F64 { point.y - @predict(point.x) }

fn Fit.is_far_from(self, point: Point) -> Bool {
  miss = @miss(point)
  miss.is_finite() and miss.abs() > 3.0 * @noise / point.weight.sqrt()
}

fn Options.without_strays(self) -> Options { Options { ..self, max_strays: 0 } }
