// Finds an equation's solutions directly, with none of the solver's steps. This is the judge of
// those steps, so it's proved against the plain meaning of an equation, which comes first here.
import big { Integer }
import ./comparison { Comparison, Order, order_between }
import ./equation { Equation, Factor, Term }
import ./fraction { Fraction }
import ./ray { Ray }

part proofs/solutions

// The number top / bottom, which needn't be in lowest terms.
pub spec data Ratio { top: Int, bottom: Int }

pub spec fn ratio_of(number: Fraction) -> Ratio {
  Ratio { top: number.top.value(), bottom: number.bottom.value() }
}

// Arithmetic as it's taught. None stands for a value that divides by zero.
pub spec fn sum_of(first: Ratio?, second: Ratio?) -> Ratio? {
  (a, b) = (try first, try second)
  Ratio { top: a.top * b.bottom + b.top * a.bottom, bottom: a.bottom * b.bottom }
}

pub spec fn product_of(first: Ratio?, second: Ratio?) -> Ratio? {
  (a, b) = (try first, try second)
  Ratio { top: a.top * b.top, bottom: a.bottom * b.bottom }
}

pub spec fn quotient_of(first: Ratio?, second: Ratio?) -> Ratio? {
  (a, b) = (try first, try second)
  if b.top == 0 { none } else { Ratio { top: a.top * b.bottom, bottom: a.bottom * b.top } }
}

pub spec fn are_equal(first: Ratio?, second: Ratio?) -> Bool? {
  (a, b) = (try first, try second)
  a.top * b.bottom == b.top * a.bottom
}

// Cross-multiplying reverses the order if just one of the bottoms is negative.
pub spec fn order_of(first: Ratio?, second: Ratio?) -> Order? {
  (a, b) = (try first, try second)
  lead = a.top * b.bottom - b.top * a.bottom
  is_reversed = (a.bottom < 0) != (b.bottom < 0)
  if lead == 0 { :level } else if (lead > 0) != is_reversed { :above } else { :below }
}

// The value of the first `count` terms when the letter is x.
pub spec fn sum_value(terms: [Term], count: Int, x: Fraction) -> Ratio? {
  if not (0 < count <= terms.size) { return Ratio { top: 0, bottom: 1 } }
  last = terms[count - 1]
  sum_of(sum_value(terms, count - 1, x), product_value(last, last.factors.size, x))
}

// The value of a term's sign and its first `count` factors.
pub spec fn product_value(term: Term, count: Int, x: Fraction) -> Ratio? {
  if not (0 < count <= term.factors.size) {
    return Ratio { top: if term.negative { -1 } else { 1 }, bottom: 1 }
  }

  product_of(product_value(term, count - 1, x), factor_value(term.factors[count - 1], x))
}

pub spec fn factor_value(factor: Factor, x: Fraction) -> Ratio? {
  match factor {
    :number(number) => ratio_of(number.value)
    :letter(_) => ratio_of(x)
    :group(group) => sum_value(group.terms, group.terms.size, x)
    :quotient(quotient) => quotient_of(
      sum_value(quotient.top, quotient.top.size, x),
      sum_value(quotient.bottom, quotient.bottom.size, x),
    )
  }
}

// Whether the sign is true of the two sides when the letter is x, or none if either divides by
// zero.
pub spec fn truth(equation: Equation, x: Fraction) -> Bool? {
  equation.comparison.allows(try order_of_sides(equation, x))
}

pub spec fn order_of_sides(equation: Equation, x: Fraction) -> Order? {
  order_of(
    sum_value(equation.left, equation.left.size, x),
    sum_value(equation.right, equation.right.size, x),
  )
}

pub type Solutions = only(Fraction) | ray(Ray) | no_number | every_number

pub spec fn Solutions.has(self, x: Fraction) -> Bool {
  match self {
    :only(answer) => answer.equals(x.top.value(), x.bottom.value())
    :ray(ray) =>
      order_of(ratio_of(x), ratio_of(ray.boundary)) is some(order) and ray.comparison.allows(order)
    :no_number => false
    :every_number => true
  }
}

// True if the equation never divides by zero, and holds for just these numbers.
pub spec fn Solutions.solve(self, equation: Equation) -> Bool {
  every x: Fraction { truth(equation, x) == some(@has(x)) }
}

// Returns none if the equation divides by zero, or isn't linear.
pub fn solutions_of(equation: Equation) -> Solutions? {
  claim if result is some(solutions) { solutions.solve(equation) }

  left = try line_of_sum(equation.left)
  right = try line_of_sum(equation.right)
  solutions = left.solve(equation.comparison, right)
  prove every x: Fraction { truth(equation, x) == some(solutions.has(x)) } by {
    lines_compare(
      left,
      equation.comparison,
      right,
      x,
      sum_value(equation.left, equation.left.size, x),
      sum_value(equation.right, equation.right.size, x),
    )
  }

  solutions
}

// The expression (slope * x + offset) / scale.
type Line { slope: Integer, offset: Integer, scale: Integer }

spec fn Line.gives(self, x: Fraction, value: Ratio?) -> Bool {
  opaque
  value is some(ratio)
    and ratio.bottom != 0
    and @scale.value() != 0
    and ratio.top * @scale.value() * x.bottom.value()
      == (@slope.value() * x.top.value() + @offset.value() * x.bottom.value()) * ratio.bottom
}

fn Line.from_ints(slope: Int, offset: Int) -> Line {
  Line {
    slope: Integer.from_int(slope),
    offset: Integer.from_int(offset),
    scale: Integer.from_int(1),
  }
}

fn line_of_sum(terms: [Term]) -> Line? {
  claim if result is some(line) {
    every x: Fraction { line.gives(x, sum_value(terms, terms.size, x)) }
  }

  var total = Line.from_ints(0, 0)
  for done, term in terms {
    // The line so far has the value of the terms so far, whatever x is.
    invariant every x: Fraction { total.gives(x, sum_value(terms, done, x)) }

    line = try line_of_term(term)
    next = total.plus(line)
    prove every x: Fraction { next.gives(x, sum_value(terms, done + 1, x)) } by {
      lines_add(
        total,
        line,
        x,
        sum_value(terms, done, x),
        product_value(term, term.factors.size, x),
      )
    }

    total = next
  }

  total
}

fn line_of_term(term: Term) -> Line? {
  claim if result is some(line) {
    every x: Fraction { line.gives(x, product_value(term, term.factors.size, x)) }
  }

  var product = Line.from_ints(0, if term.negative { -1 } else { 1 })
  for done, factor in term.factors {
    // The line so far has the value of the factors so far, whatever x is.
    invariant every x: Fraction { product.gives(x, product_value(term, done, x)) }

    line = try line_of_factor(factor)
    next = try product.times(line)
    prove every x: Fraction { next.gives(x, product_value(term, done + 1, x)) } by {
      lines_multiply(product, line, x, product_value(term, done, x), factor_value(factor, x))
    }

    product = next
  }

  product
}

fn line_of_factor(factor: Factor) -> Line? {
  claim if result is some(line) {
    every x: Fraction { line.gives(x, factor_value(factor, x)) }
  }

  match factor {
    :number(number) => Line {
      slope: Integer.from_int(0),
      offset: number.value.top,
      scale: number.value.bottom,
    }
    :letter(_) => Line.from_ints(1, 0)
    :group(group) => line_of_sum(group.terms)
    :quotient(quotient) => {
      (top, bottom) = (try line_of_sum(quotient.top), try line_of_sum(quotient.bottom))
      line = try top.over(bottom)
      prove every x: Fraction { line.gives(x, factor_value(factor, x)) } by {
        lines_divide(
          top,
          bottom,
          x,
          sum_value(quotient.top, quotient.top.size, x),
          sum_value(quotient.bottom, quotient.bottom.size, x),
        )
      }

      line
    }
  }
}

fn Line.plus(self, other: Line) -> Line {
  Line {
    slope: @slope.mul(other.scale).add(other.slope.mul(@scale)),
    offset: @offset.mul(other.scale).add(other.offset.mul(@scale)),
    scale: @scale.mul(other.scale),
  }
}

fn Line.times(self, other: Line) -> Line? {
  if not @slope.is_zero() and not other.slope.is_zero() { return none }

  Line {
    slope: @slope.mul(other.offset).add(other.slope.mul(@offset)),
    offset: @offset.mul(other.offset),
    scale: @scale.mul(other.scale),
  }
}

fn Line.over(self, divisor: Line) -> Line? {
  if not divisor.slope.is_zero() or divisor.offset.is_zero() { return none }

  Line {
    slope: @slope.mul(divisor.scale),
    offset: @offset.mul(divisor.scale),
    scale: @scale.mul(divisor.offset),
  }
}

// Returns where the sign is true of this line and the other.
fn Line.solve(self, comparison: Comparison, other: Line) -> Solutions {
  claim solves_line(
    result,
    @slope.value() * other.scale.value() - other.slope.value() * @scale.value(),
    if (@scale.value() < 0) == (other.scale.value() < 0) { comparison } else { comparison.turned },
    other.offset.value() * @scale.value() - @offset.value() * other.scale.value(),
  )

  // Both lines are multiplied by both scales, which leaves slope * x and gap.
  slope = @slope.mul(other.scale).sub(other.slope.mul(@scale))
  gap = other.offset.mul(@scale).sub(@offset.mul(other.scale))
  scaled = after_scaling(after_scaling(comparison, @scale), other.scale)
  if Fraction.reduced(gap, slope) is some(boundary) {
    if comparison is :equal { return :only(boundary) }
    return :ray(Ray { comparison: after_scaling(scaled, slope), boundary })
  }

  order = Order.of(Integer.from_int(0), gap)
  if scaled.allows(order) { :every_number } else { :no_number }
}

fn after_scaling(comparison: Comparison, factor: Integer) -> Comparison {
  if Order.of(factor, Integer.from_int(0)) is :below { comparison.turned } else { comparison }
}

// True if these are the solutions of slope * x = gap, with this sign in place of =.
spec fn solves_line(solutions: Solutions, slope: Int, comparison: Comparison, gap: Int) -> Bool {
  match solutions {
    :only(answer) => answer.equals(gap, slope) and comparison is :equal
    :ray(ray) => ray.boundary.equals(gap, slope)
      and ray.comparison == if slope < 0 { comparison.turned } else { comparison }
    :no_number => slope == 0 and not comparison.allows(order_between(0, gap))
    :every_number => slope == 0 and comparison.allows(order_between(0, gap))
  }
}
