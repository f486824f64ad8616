// Why arithmetic on lines agrees with arithmetic on their values.
part of solutions

proof fn lines_add(first: Line, second: Line, x: Fraction, a: Ratio?, b: Ratio?) {
  require first.gives(x, a), second.gives(x, b)
  claim first.plus(second).gives(x, sum_of(a, b))
}

proof fn lines_multiply(first: Line, second: Line, x: Fraction, a: Ratio?, b: Ratio?) {
  require first.gives(x, a), second.gives(x, b)
  claim if first.times(second) is some(line) { line.gives(x, product_of(a, b)) }

  level_line(first, x, a)
  level_line(second, x, b)
}

proof fn lines_divide(first: Line, second: Line, x: Fraction, a: Ratio?, b: Ratio?) {
  require first.gives(x, a), second.gives(x, b)
  claim if first.over(second) is some(line) { line.gives(x, quotient_of(a, b)) }

  level_line(second, x, b)
}

// A line with no slope has one value, whatever x is.
proof fn level_line(line: Line, x: Fraction, value: Ratio?) {
  require line.gives(x, value)
  claim if line.slope.value() == 0 and value is some(ratio) {
    ratio.top * line.scale.value() == line.offset.value() * ratio.bottom
  }
}

proof fn lines_meet(first: Line, second: Line, x: Fraction, a: Ratio?, b: Ratio?) {
  require first.gives(x, a), second.gives(x, b)
  claim if first.meets(second) returns solutions { are_equal(a, b) == some(solutions.has(x)) }

  if a is some(left) and b is some(right) {
    (p, q) = (x.top.value(), x.bottom.value())
    (s, t) = (first.scale.value(), second.scale.value())
    slope = first.slope.value() * t - second.slope.value() * s
    gap = second.offset.value() * s - first.offset.value() * t
    difference = left.top * right.bottom - right.top * left.bottom
    prove difference * (s * t * q) == (slope * p - gap * q) * (left.bottom * right.bottom)
    zero_together(difference, s * t * q, slope * p - gap * q, left.bottom * right.bottom)
    if first.meets(second) returns solutions { has_just_the_roots(solutions, slope, gap, x) }
  }
}

proof fn has_just_the_roots(solutions: Solutions, slope: Int, gap: Int, x: Fraction) {
  require solves_line(solutions, slope, gap)
  claim solutions.has(x) == (slope * x.top.value() == gap * x.bottom.value())
}

proof fn zero_together(a: Int, a_factor: Int, b: Int, b_factor: Int) {
  require a * a_factor == b * b_factor, a_factor != 0, b_factor != 0
  claim (a == 0) == (b == 0)
}
