// Why arithmetic on lines agrees with arithmetic on their values.
part of solutions

proof fn lines_add(first: Line, second: Line, x: Fraction, a: Ratio?, b: Ratio?) {
  require first.gives(x, a), second.gives(x, b)
  claim first.plus(second).gives(x, sum_of(a, b))
}

proof fn lines_multiply(first: Line, second: Line, x: Fraction, a: Ratio?, b: Ratio?) {
  require first.gives(x, a), second.gives(x, b)
  claim if first.times(second) is some(line) { line.gives(x, product_of(a, b)) }

  level_line(first, x, a)
  level_line(second, x, b)
}

proof fn lines_divide(first: Line, second: Line, x: Fraction, a: Ratio?, b: Ratio?) {
  require first.gives(x, a), second.gives(x, b)
  claim if first.over(second) is some(line) { line.gives(x, quotient_of(a, b)) }

  level_line(second, x, b)
}

// A line with no slope has one value, whatever x is.
proof fn level_line(line: Line, x: Fraction, value: Ratio?) {
  require line.gives(x, value)
  claim if line.slope.value() == 0 and value is some(ratio) {
    ratio.top * line.scale.value() == line.offset.value() * ratio.bottom
  }
}

proof fn lines_compare(
  first: Line,
  comparison: Comparison,
  second: Line,
  x: Fraction,
  a: Ratio?,
  b: Ratio?,
) {
  require first.gives(x, a), second.gives(x, b)
  claim if first.solve(comparison, second) returns solutions {
    order_of(a, b) is some(order) and comparison.allows(order) == solutions.has(x)
  }

  if a is some(left) and b is some(right) {
    (p, q) = (x.top.value(), x.bottom.value())
    (s, t) = (first.scale.value(), second.scale.value())
    slope = first.slope.value() * t - second.slope.value() * s
    gap = second.offset.value() * s - first.offset.value() * t
    difference = left.top * right.bottom - right.top * left.bottom

    // Both are the gap between the sides, with every denominator multiplied out.
    prove difference * (s * t * q) == (slope * p - gap * q) * (left.bottom * right.bottom)
    signs_agree(difference, s, t, q, slope * p - gap * q, left.bottom, right.bottom)
    if first.solve(comparison, second) returns solutions {
      scaled = if (s < 0) == (t < 0) { comparison } else { comparison.turned }
      has_just_the_solutions(solutions, slope, scaled, gap, x)
    }
  }
}

proof fn has_just_the_solutions(
  solutions: Solutions,
  slope: Int,
  comparison: Comparison,
  gap: Int,
  x: Fraction,
) {
  require solves_line(solutions, slope, comparison, gap)
  claim solutions.has(x)
    == comparison.allows(order_between(slope * x.top.value(), gap * x.bottom.value()))
}

// Equal products have the same sign, and each negative factor changes it.
proof fn signs_agree(a: Int, s: Int, t: Int, q: Int, b: Int, u: Int, v: Int) {
  require a * (s * t * q) == b * (u * v), s != 0, t != 0, q > 0, u != 0, v != 0
  claim (a == 0) == (b == 0)
  claim if a != 0 {
    ((a < 0) == ((s < 0) == (t < 0))) == ((b < 0) == ((u < 0) == (v < 0)))
  }
}
