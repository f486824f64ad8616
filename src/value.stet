// Works out one side of an equation for a given x, and is proved against its plain meaning.
import ./equation { Factor, Term }
import ./fraction { Fraction, equal_by_value }
import ./solutions {
  Ratio, are_equal, factor_value, product_of, product_value, quotient_of, ratio_of, sum_of,
  sum_value,
}

part proofs/value

// True if both are the same number, or both divide by zero.
pub spec fn agrees(found: Fraction?, meant: Ratio?) -> Bool {
  opaque
  if found is some(number) {
    meant is some(ratio) and number.equals(ratio.top, ratio.bottom)
  } else {
    meant is none
  }
}

// Returns none if the sum divides by zero.
pub fn value_at(terms: [Term], x: Fraction) -> Fraction? {
  claim agrees(result, sum_value(terms, terms.size, x))

  var total: Fraction? = Fraction.from_int(0)
  for done, term in terms {
    // The total so far is the value of the terms so far.
    invariant agrees(total, sum_value(terms, done, x))

    value = term_at(term, x)
    next = plus(total, value)
    proof carries_over(
      next,
      total,
      value,
      sum_value(terms, done, x),
      product_value(term, term.factors.size, x),
    )
    total = next
  }

  total
}

fn term_at(term: Term, x: Fraction) -> Fraction? {
  claim agrees(result, product_value(term, term.factors.size, x))

  var product: Fraction? = Fraction.from_int(if term.negative { -1 } else { 1 })
  for done, factor in term.factors {
    // The product so far is the value of the factors so far.
    invariant agrees(product, product_value(term, done, x))

    value = factor_at(factor, x)
    next = times(product, value)
    proof carries_over(next, product, value, product_value(term, done, x), factor_value(factor, x))
    product = next
  }

  product
}

fn factor_at(factor: Factor, x: Fraction) -> Fraction? {
  claim agrees(result, factor_value(factor, x))

  match factor {
    :number(number) => number.value
    :letter(_) => x
    :group(group) => value_at(group.terms, x)
    :quotient(quotient) => {
      (top, bottom) = (value_at(quotient.top, x), value_at(quotient.bottom, x))
      value = over(top, bottom)
      proof carries_over(
        value,
        top,
        bottom,
        sum_value(quotient.top, quotient.top.size, x),
        sum_value(quotient.bottom, quotient.bottom.size, x),
      )
      value
    }
  }
}

fn plus(first: Fraction?, second: Fraction?) -> Fraction? {
  claim agrees(result, sum_of(as_ratio(first), as_ratio(second)))

  (try first).plus(try second)
}

fn times(first: Fraction?, second: Fraction?) -> Fraction? {
  claim agrees(result, product_of(as_ratio(first), as_ratio(second)))

  (try first).times(try second)
}

fn over(first: Fraction?, second: Fraction?) -> Fraction? {
  claim agrees(result, quotient_of(as_ratio(first), as_ratio(second)))

  (try first).over(try second)
}
