// What numbering leaves the same in each term and factor.
part of symbols

spec fn same_term(first: Term, second: Term) -> Bool {
  every x: Fraction {
    product_value(first, first.factors.size, x) == product_value(second, second.factors.size, x)
  }
}

spec fn same_factor(first: Factor, second: Factor) -> Bool {
  every x: Fraction { factor_value(first, x) == factor_value(second, x) }
}
