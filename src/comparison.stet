// The sign between two sides, and what it says of them.
import big { Integer }

// `turned` says the same of the sides when they're swapped, or when both are negated.
pub table Comparison | sign: Str | words: Str     | turned: Comparison {
  equal              | "="       | "equal to"     | :equal
  less               | "<"       | "less than"    | :greater
  greater            | ">"       | "greater than" | :less
  at_most            | "≤"       | "at most"      | :at_least
  at_least           | "≥"       | "at least"     | :at_most
}

// How one number stands to another, with the sign that says just that.
pub table Order | comparison: Comparison {
  below         | :less
  level         | :equal
  above         | :greater
}

pub spec fn order_between(first: Int, second: Int) -> Order {
  if first < second { :below } else if first > second { :above } else { :level }
}

pub fn Order.of(first: Integer, second: Integer) -> Order {
  claim result == order_between(first.value(), second.value())

  sign = first.compare(second)
  if sign < 0 { :below } else if sign > 0 { :above } else { :level }
}

// True if the sign is true of two numbers in this order.
pub table Comparison.allows(self, order: Order) -> Bool {
  :equal or :at_most or :at_least | :level => true
  :less or :at_most               | :below => true
  :greater or :at_least           | :above => true
  _                               | _      => false
}

// The code and the claims share `allows` and `turned`, so this holds them to the usual meanings.
pub proof fn signs_mean_the_usual(comparison: Comparison, a: Int, b: Int) {
  claim comparison.allows(order_between(a, b)) == match comparison {
    :equal => a == b
    :less => a < b
    :greater => a > b
    :at_most => a <= b
    :at_least => a >= b
  }

  claim comparison.turned.allows(order_between(b, a)) == comparison.allows(order_between(a, b))
}
