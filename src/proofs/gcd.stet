// Why each number in Euclid's algorithm is a combination of the first two.
part of gcd

pub proof fn has_weights(number: Int, a: Int, b: Int, first: Int, second: Int) {
  require number == first * a + second * b
  claim is_combination(number, a, b)

  weights = Weights { first, second }
  prove number == weights.first * a + weights.second * b
}

proof fn combines_itself(a: Int, b: Int) {
  claim is_combination(a, a, b) and is_combination(b, a, b)

  has_weights(a, a, b, 1, 0)
  has_weights(b, a, b, 0, 1)
}

proof fn combines_again(number: Int, x: Int, y: Int, a: Int, b: Int) {
  require is_combination(number, x, y), is_combination(x, a, b), is_combination(y, a, b)
  claim is_combination(number, a, b)

  prove every n: Weights {
    every p: Weights {
      every q: Weights {
        if number == n.first * x + n.second * y
            and x == p.first * a + p.second * b
            and y == q.first * a + q.second * b {
          is_combination(number, a, b)
        }
      }
    }
  } by {
    has_weights(
      number,
      a,
      b,
      n.first * p.first + n.second * q.first,
      n.first * p.second + n.second * q.second,
    )
  }
}

proof fn combines_to_remainder(x: Int, y: Int, a: Int, b: Int) {
  require is_combination(x, a, b), is_combination(y, a, b), x >= 0, y > 0
  claim is_combination(x % y, a, b)

  has_weights(x % y, x, y, 1, -(x / y))
  combines_again(x % y, x, y, a, b)
}
