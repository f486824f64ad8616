test "gcd agrees with the library's, on numbers of several limbs with a common factor" (
  a: List<u64>,
  b: List<u64>,
  factor: List<u64>,
) {
  common = Nat.from_limbs(factor).add(Nat.from_u64(1))
  (x, y) = (Nat.from_limbs(a).mul(common), Nat.from_limbs(b).mul(common))
  expect gcd(x, y) == x.gcd(y)
}

test "gcd agrees with the library's, on either side of each limit" {
  near_power =
    Nat.from_u64(1).shl(each(0, 59, 60, 61, 64, 128)).to_integer().add_int(each(-1, 0, 1))
  x = near_power.magnitude
  y = Nat.from_u64(3).pow(each(0, 38, 40, 41, 81, 500)).mul(Nat.from_u64(each(0, 1, 10)))
  expect gcd(x, y) == x.gcd(y) and gcd(y, x) == x.gcd(y) and gcd(x, x) == x
}

test "neighboring Fibonacci numbers, which take the most steps, have no common factor" {
  var smaller = Nat.zero(), larger = Nat.from_u64(1)
  for _ in 0..400 {
    smaller = replace(edit larger, smaller.add(larger))
    expect gcd(larger, smaller) == Nat.from_u64(1)
  }
}
