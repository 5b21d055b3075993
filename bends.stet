// Fits connected straight segments to weighted points, and finds where they bend.

pub module

// One observation. Weights are relative precisions: a point of weight 4 is taken to be half as
// noisy as one of weight 1, as the mean of four readings is. A point of weight 0 is left out.
pub data Point { x: F64, y: F64, weight: F64 = 1.0 }
