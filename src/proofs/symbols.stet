// Why numbering an equation's symbols doesn't change what it means.
part of symbols

spec fn same_term(first: Term, second: Term) -> Bool {
  every x: Fraction {
    product_value(first, first.factors.size, x) == product_value(second, second.factors.size, x)
  }
}

spec fn same_factor(first: Factor, second: Factor) -> Bool {
  every x: Fraction { factor_value(first, x) == factor_value(second, x) }
}

proof fn same_sums(first: [Term], second: [Term], count: Int, x: Fraction) {
  require first.size == second.size, every i in 0..first.size { same_term(first[i], second[i]) }
  claim sum_value(first, count, x) == sum_value(second, count, x)

  if count > 0 { same_sums(first, second, count - 1, x) }
}

proof fn same_products(first: Term, second: Term, count: Int, x: Fraction) {
  require first.negative == second.negative, first.factors.size == second.factors.size
  require every i in 0..first.factors.size { same_factor(first.factors[i], second.factors[i]) }
  claim product_value(first, count, x) == product_value(second, count, x)

  if count > 0 { same_products(first, second, count - 1, x) }
}
