// A slow, obvious version of the fit, by textbook regression. It calls none of the package's code.

import ../bends { Point }

// A fit's weighted sum of squared residuals, and its coefficient for each column.
pub data Solution { error: F64, coefficients: List<F64> }

// Solves the normal equations, by Gauss-Jordan elimination. A column of zeros gets a 0.
fn regress(points: [Point], columns_at: fn(F64) -> List<F64>) -> Solution {
  size = columns_at(points[0].x).size
  var matrix = List.filled(size, List.filled(size + 1, 0.0))
  for point in points {
    row = columns_at(point.x) + [point.y]
    for i in 0..size {
      for j in 0..=size { matrix[i][j] += point.weight * row[i] * row[j] }
    }
  }

  for pivot in 0..size {
    if matrix[pivot][pivot] == 0.0 { matrix[pivot][pivot] = 1.0 }
    for i in 0..size {
      if i == pivot { continue }
      factor = matrix[i][pivot] / matrix[pivot][pivot]
      for j in 0..=size { matrix[i][j] -= factor * matrix[pivot][j] }
    }
  }

  coefficients = List.filled_by(size, i => matrix[i][size] / matrix[i][i])
  var error = 0.0
  for point in points {
    var residual = point.y
    for i, value in columns_at(point.x) { residual -= coefficients[i] * value }
    error += point.weight * residual * residual
  }

  Solution { error, coefficients }
}

pub data Flats { first: Bool = false, last: Bool = false }

// How far x has gone along each segment that may slope, and then a 1 for the height.
fn columns(x: F64, bends: [F64], flats: Flats) -> List<F64> {
  runs = List.filled_by(bends.size + 1, i => {
    if (flats.first and i == 0) or (flats.last and i == bends.size) { return 0.0 }
    x.clamp(bends.get(i - 1) else -F64.infinity(), bends.get(i) else F64.infinity())
  })

  runs + [1.0]
}

// The best fit with the given bends. Coefficient i is the slope of segment i.
pub fn fit_at(points: [Point], bends: [F64], flats: Flats) -> Solution {
  regress(points, x => columns(x, bends, flats))
}
