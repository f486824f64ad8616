// Generated equations, and a model of them that shares no code with the program.

pub type Small = Int where 0 <= it <= 12

// An expression that's linear however it's put together.
pub type Expression =
  | x
  | whole(Small)
  | tenths(Small)
  | minus(Expression)
  | sum(Expression, Expression)
  | difference(Expression, Expression)
  | times(Small, Expression)
  | times_after(Expression, Small, Small)    // e * (a - b)
  | over(Expression, Small)                  // e / (n + 1)
  | over_sum(Expression, Small)              // e / (1/2 - n)
  | over_fraction(Expression, Small, Small)  // e ÷ (a + 1)/(b + 1)

pub fn Expression.typed(self) -> Text {
  match self {
    :x => "x"
    :whole(n) => "{n}"
    :tenths(n) => "{n / 10}.{n % 10}"
    :minus(e) => "(-{e.enclosed()})"
    :sum(a, b) => "{a.typed()} + {b.typed()}"
    :difference(a, b) => "{a.typed()} - {b.enclosed()}"
    :times(n, e) => "{n} * {e.enclosed()}"
    :times_after(e, a, b) => "{e.enclosed()}({a} - {b})"
    :over(e, n) => "{e.enclosed()}/{n + 1}"
    :over_sum(e, n) => "{e.enclosed()}/(1/2 - {n})"
    :over_fraction(e, a, b) => "{e.enclosed()} ÷ {a + 1}/{b + 1}"
  }
}

fn Expression.enclosed(self) -> Text {
  if self is :x | :whole(_) | :tenths(_) | :minus(_) { @typed() } else { "({@typed()})" }
}

// The model works modulo a large prime, where dividing is exact and no number grows.
const prime = 2_147_483_647

fn product(a: Int, b: Int) -> Int { (a * b).floor_mod(prime) }

pub fn quotient(top: Int, bottom: Int) -> Int {
  var answer = top.floor_mod(prime), square = bottom.floor_mod(prime)
  for bit in 0..31 {
    if ((prime - 2) >> bit) % 2 == 1 { answer = product(answer, square) }
    square = product(square, square)
  }

  answer
}

pub fn Expression.at(self, x: Int) -> Int {
  value = match self {
    :x => x
    :whole(n) => n
    :tenths(n) => quotient(n, 10)
    :minus(e) => -e.at(x)
    :sum(a, b) => a.at(x) + b.at(x)
    :difference(a, b) => a.at(x) - b.at(x)
    :times(n, e) => n * e.at(x)
    :times_after(e, a, b) => e.at(x) * (a - b)
    :over(e, n) => quotient(e.at(x), n + 1)
    :over_sum(e, n) => quotient(2 * e.at(x), 1 - 2 * n)
    :over_fraction(e, a, b) => quotient(e.at(x) * (b + 1), a + 1)
  }

  value.floor_mod(prime)
}

// Reads a number such as −2/3 into the model.
pub fn modeled(number: Str) -> Int {
  (top, bottom) = number.trim_prefix("−").cut('/')
  size = quotient(residue(top), residue(bottom else "1"))
  (if number.starts_with("−") { -size } else { size }).floor_mod(prime)
}

fn residue(digits: Str) -> Int {
  var value = 0
  for digit in digits.bytes {
    value = (value * 10 + (digit.to_digit(10) else panic("not a number: {digits}"))) % prime
  }

  value
}
