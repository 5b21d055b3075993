// The parts of a fit that tests and scripts compare, as lists.

import ../bends { Fit }

// The strays' positions among the points.
pub fn positions(found: Fit) -> List<Int> { found.strays.map(stray => Int(stray.position)) }

// The bends' xs.
pub fn places(found: Fit) -> List<F64> { found.bends.map(bend => bend.x) }

pub fn rounded_places(found: Fit, decimals: Int) -> List<F64> {
  places(found).map(x => x.round_to(decimals))
}

// The low and high edge of each bend's range.
pub fn rounded_ranges(found: Fit, decimals: Int) -> List<(F64, F64)> {
  found.bends.map(
    bend => (bend.x_range.low.round_to(decimals), bend.x_range.high.round_to(decimals))
  )
}
