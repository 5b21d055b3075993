// Maps the caller's weights to numbers that only depend on their ratios.
//
// Many chains have the same error, so the last digit of a weight can decide which of them a search
// goes on from, and where it ends. Multiplying all weights by one number changes those digits, and
// they're rounded away here.

// A weight's ratio to the lightest keeps 32 bits, so its fraction is a whole number of these.
const step = 1.0 / 4294967296.0

// A ratio goes up to the next step from this share of the way there. It isn't a half, since round
// ratios such as 1e14 are just there, and their last digit would decide.
const rounds_up_from = 0.6180339887498949

// Scaled weights stay below 2 to this power, which leaves room for their sums and products.
const max_exponent = 256

type Exponent = Int where -1100 <= it <= 1100

// A scaled weight of 1 is the caller's unit × 2^exponent. The unit is the lightest weight's digits,
// from 1 up to 2.
pub type WeightScale { pub readonly unit: F64, pub readonly exponent: Exponent }

// Where some weights are far lighter than others, this lets the heaviest go well past 1, so that
// the lightest times a squared run doesn't underflow.
pub fn WeightScale.new(weights: [F64]) -> WeightScale {
  require not weights.is_empty()

  (fraction, lightest) = (weights.min() else never).frexp()
  unit = 2.0 * fraction
  heaviest = in_units(weights.max() else never, unit).1

  // An even shift leaves roots unrounded.
  shift = 2 * ((heaviest - lightest) / 4).clamp(0, max_exponent / 2)
  WeightScale { unit, exponent: heaviest - shift }
}

pub fn WeightScale.apply(self, weight: F64) -> F64 {
  (fraction, exponent) = in_units(weight, @unit)
  fraction.ldexp(exponent - @exponent)
}

// The rounded weight / unit, as `frexp` would split it. Its parts can't overflow or underflow.
fn in_units(weight: F64, unit: F64) -> (F64, Int) {
  (fraction, exponent) = weight.frexp()
  quotient = fraction / unit
  (ratio, power) = if quotient < 0.5 {
    (2.0 * quotient, exponent - 1)
  } else {
    (quotient, exponent)
  }

  rounded = (ratio / step + (1.0 - rounds_up_from)).floor() * step
  if rounded == 1.0 { (0.5, power + 1) } else { (rounded, power) }
}
