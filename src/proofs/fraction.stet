// Why fractions stay in lowest terms, and why each number has only one such form.
part of fraction

proof fn any_signs(number: Int, a: Int, b: Int, new_number: Int, new_a: Int, new_b: Int) {
  require is_combination(number, a, b)
  require new_number == number or new_number == -number
  require new_a == a or new_a == -a, new_b == b or new_b == -b
  claim is_combination(new_number, new_a, new_b)

  prove every weights: Weights {
    if number == weights.first * a + weights.second * b { is_combination(new_number, new_a, new_b) }
  } by {
    first = if (new_a == a) == (new_number == number) { weights.first } else { -weights.first }
    second = if (new_b == b) == (new_number == number) { weights.second } else { -weights.second }
    has_weights(new_number, new_a, new_b, first, second)
  }
}

proof fn divided_through(factor: Int, a: Int, b: Int) {
  require factor != 0, is_combination(factor, a * factor, b * factor)
  claim is_combination(1, a, b)

  prove every weights: Weights {
    if factor == weights.first * (a * factor) + weights.second * (b * factor) {
      is_combination(1, a, b)
    }
  } by {
    prove factor * (weights.first * a + weights.second * b - 1) == 0
    has_weights(1, a, b, weights.first, weights.second)
  }
}

proof fn divides_one(factor: Int, a: Int, b: Int) {
  require factor > 0, is_combination(1, factor * a, factor * b)
  claim factor == 1

  prove every weights: Weights {
    if 1 == weights.first * (factor * a) + weights.second * (factor * b) { factor == 1 }
  } by {
    factor_is_no_greater(1, factor, weights.first * a + weights.second * b)
  }
}

// Any other way to write top / bottom has a bottom that's a multiple of this one.
proof fn bottom_is_least(top: Int, bottom: Int, other_top: Int, other_bottom: Int) {
  require is_combination(1, top, bottom), bottom > 0, other_bottom > 0
  require top * other_bottom == other_top * bottom
  claim bottom <= other_bottom

  prove every weights: Weights {
    if 1 == weights.first * top + weights.second * bottom { bottom <= other_bottom }
  } by {
    big.multiply_both_sides(other_bottom, 1, weights.first * top + weights.second * bottom)
    big.multiply_both_sides(weights.first, top * other_bottom, other_top * bottom)
    factor_is_no_greater(
      other_bottom,
      bottom,
      weights.first * other_top + weights.second * other_bottom,
    )
  }
}

proof fn factor_is_no_greater(product: Int, factor: Int, other: Int) {
  require product == factor * other, product > 0, factor > 0
  claim factor <= product
}
