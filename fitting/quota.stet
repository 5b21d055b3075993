// Decides which of the strays that were found may go.

import ../bends { Options, Point }

// The first of the given positions that the limits let go. One is passed over if it's the last
// point at an input that the rest need.
pub fn allowed(points: [Point], worst_first: [Size], options: Options) -> List<Size> {
  proved require every position in worst_first { position < points.size }
  proved require options.max_strays >= 0
  claim result.size <= min(options.max_strays, points.count(point => point.weight > 0.0) / 4)
  claim every position in result { worst_first.has(position) }

  xs = points.filter(point => point.weight > 0.0).map(point => point.x).sorted()
  most = min(options.max_strays, xs.size / 4)
  var input_count = xs.chunks_by(x => x).size

  // How many points have gone from each input, which is known by its first place in xs.
  var gone = List.filled(xs.size + 1, 0), going = List<Size>()
  for position in worst_first {
    if going.size >= most { break }

    x = points[position].x
    input = xs.partition_point(other => other < x)
    is_last = input + gone[input] + 1 == xs.partition_point(other => other <= x)
    if is_last and input_count <= options.min_inputs { continue }
    if is_last { input_count -= 1 }
    gone[input] += 1
    going.push(position)
  }

  going
}
