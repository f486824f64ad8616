// Why it makes no difference that fractions are put in lowest terms along the way.
part of value

spec fn are_same(a: Ratio?, b: Ratio?) -> Bool {
  opaque
  if a is some(p) and b is some(q) {
    p.bottom != 0 and q.bottom != 0 and p.top * q.bottom == q.top * p.bottom
  } else {
    a is none and b is none
  }
}

spec fn as_ratio(found: Fraction?) -> Ratio? { ratio_of(try found) }

proof fn same_again(a: Ratio?, b: Ratio?, c: Ratio?) {
  require are_same(a, b), are_same(b, c)
  claim are_same(a, c)
}

proof fn same_arithmetic(a: Ratio?, b: Ratio?, c: Ratio?, d: Ratio?) {
  require are_same(a, c), are_same(b, d)
  claim are_same(sum_of(a, b), sum_of(c, d))
  claim are_same(product_of(a, b), product_of(c, d))
  claim are_same(quotient_of(a, b), quotient_of(c, d))
}

// Whatever agrees with arithmetic on two fractions agrees with it on any other form of them.
proof fn carries_over(found: Fraction?, first: Fraction?, second: Fraction?, a: Ratio?, b: Ratio?) {
  require agrees(first, a), agrees(second, b)
  claim if agrees(found, sum_of(as_ratio(first), as_ratio(second))) { agrees(found, sum_of(a, b)) }
  claim if agrees(found, product_of(as_ratio(first), as_ratio(second))) {
    agrees(found, product_of(a, b))
  }

  claim if agrees(found, quotient_of(as_ratio(first), as_ratio(second))) {
    agrees(found, quotient_of(a, b))
  }

  (p, q) = (as_ratio(first), as_ratio(second))
  same_arithmetic(p, q, a, b)
}

// Comparing two fractions is the same as comparing any other forms of them.
pub proof fn compare_alike(first: Fraction, second: Fraction, a: Ratio?, b: Ratio?) {
  require agrees(first, a), agrees(second, b)
  claim are_equal(a, b) == some(first == second)

  (p, q) = (as_ratio(first), as_ratio(second))
  equal_by_value(first, second)
  if are_same(p, q) { same_again(a, p, q) }

  if are_same(a, b) { same_again(p, b, q) }
}
