// Why fractions stay in lowest terms, and why each number has only one such form.
part of fraction

proof fn any_signs(number: Int, a: Int, b: Int, new_number: Int, new_a: Int, new_b: Int) {
  require is_combination(number, a, b)
  require new_number == number or new_number == -number
  require new_a == a or new_a == -a, new_b == b or new_b == -b
  claim is_combination(new_number, new_a, new_b)

  prove every weights: Weights {
    if number == weights.first * a + weights.second * b { is_combination(new_number, new_a, new_b) }
  } by {
    first = if (new_a == a) == (new_number == number) { weights.first } else { -weights.first }
    second = if (new_b == b) == (new_number == number) { weights.second } else { -weights.second }
    has_weights(new_number, new_a, new_b, first, second)
  }
}

proof fn divided_through(factor: Int, a: Int, b: Int) {
  require factor != 0, is_combination(factor, a * factor, b * factor)
  claim is_combination(1, a, b)

  prove every weights: Weights {
    if factor == weights.first * (a * factor) + weights.second * (b * factor) {
      is_combination(1, a, b)
    }
  }
}

proof fn divides_one(factor: Int, a: Int, b: Int) {
  require factor > 0, is_combination(1, factor * a, factor * b)
  claim factor == 1
}
