// The greatest common divisor. The one in `big` has no claims, so a proof can't use it.
import big { Integer, Nat }

part proofs/gcd

pub spec data Weights { first: Int, second: Int }

// True if `number` is a multiple of a plus a multiple of b. Then whatever divides a and b divides
// it too, so no common divisor is greater.
pub spec fn is_combination(number: Int, a: Int, b: Int) -> Bool {
  opaque
  any weights: Weights { number == weights.first * a + weights.second * b }
}

// Euclid's algorithm. On long numbers, Lehmer's shortcut takes many of its steps at once.
pub fn gcd(a: Nat, b: Nat) -> Nat {
  claim is_combination(result.value(), a.value(), b.value())

  if a.to_u64() is some(small_a) and b.to_u64() is some(small_b) {
    return Nat.from_u64(small_gcd(small_a, small_b))
  }

  proof combines_itself(a.value(), b.value())
  var x = copy a, y = copy b
  while not y.is_zero() {
    // Each new number is a combination of the last two, and so of the first two.
    invariant is_combination(x.value(), a.value(), b.value())
      and is_combination(y.value(), a.value(), b.value())

    if shortcut(x, y) is some((for_x, for_y)) {
      (next_x, next_y) = (for_x.of(x, y), for_y.of(x, y))
      proof combines_again(next_x.value(), x.value(), y.value(), a.value(), b.value())
      x = next_x
      y = next_y
    } else {
      remainder = (x.div_rem(y) else panic("y isn't zero")).remainder
      proof combines_to_remainder(x.value(), y.value(), a.value(), b.value())
      x = replace(edit y, remainder)
    }
  }

  x
}

fn small_gcd(a: u64, b: u64) -> u64 {
  claim is_combination(result, a, b)

  proof combines_itself(a, b)
  var x = a, y = b
  while y != 0 {
    proof combines_to_remainder(x, y, a, b)
    x = replace(edit y, x % y)
  }

  x
}

// So many of one number, and so many of another.
type Mix { first: Int, second: Int }

fn Mix.of(self, x: Nat, y: Nat) -> Nat {
  claim is_combination(result.value(), x.value(), y.value())

  sum = x.to_integer().mul_int(@first).add(y.to_integer().mul_int(@second))
  proof has_weights(sum.value(), x.value(), y.value(), @first, @second)
  proof has_weights(-sum.value(), x.value(), y.value(), -@first, -@second)
  take sum.magnitude
}

// Takes Euclid's steps on just the leading bits, for as long as the other bits couldn't change a
// quotient. Returns how to make the next x and y from these, or none if no step was sure.
fn shortcut(x: Nat, y: Nat) -> (Mix, Mix)? {
  dropped = max(0, max(x.bit_length(), y.bit_length()) - 60)
  var high = leading_bits(x, dropped), low = leading_bits(y, dropped)
  var for_x = Mix { first: 1, second: 0 }, for_y = Mix { first: 0, second: 1 }
  while low + for_y.first != 0 and low + for_y.second != 0 {
    quotient = (high + for_x.first) / (low + for_y.first)
    if quotient != (high + for_x.second) / (low + for_y.second) { break }

    remainder = Mix {
      first: for_x.first - quotient * for_y.first,
      second: for_x.second - quotient * for_y.second,
    }

    for_x = replace(edit for_y, remainder)
    high = replace(edit low, high - quotient * low)
  }

  if for_x.second == 0 { none } else { (for_x, for_y) }
}

fn leading_bits(number: Nat, dropped: Size) -> Int {
  number.shr(dropped).to_integer().to_int() else panic("at most 60 bits are left")
}
