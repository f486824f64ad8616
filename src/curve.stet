// The arithmetic of cubic curves, for both the routes and the easing.

// One coordinate of a Bézier curve, whose parameter goes from 0 to 1.
pub fn cubic(controls: [F64], at: F64) -> F64 {
  rest = 1.0 - at
  rest * rest * (rest * controls[0] + 3.0 * at * controls[1])
    + at * at * (3.0 * rest * controls[2] + at * controls[3])
}

// `rising` has a function's values at even steps from 0 to 1. Returns where it has this value.
pub fn inverse(rising: [F64], value: F64) -> F64 {
  next = rising.partition_point(each => each <= value)
  if next == 0 { return 0.0 }
  if next == rising.size { return 1.0 }
  share = (value - rising[next - 1]) / (rising[next] - rising[next - 1])
  (F64(next - 1) + share) / F64(rising.size - 1)
}
