// Reads the equation or inequality that a teacher typed, and refuses one that isn't linear or
// divides by zero.
import big { Integer }
import scan { Scanner }
import system
import ./comparison { Comparison }
import ./equation { Equation, Factor, Group, Letter, Number, Quotient, Term, as_sum, has_letter }
import ./fraction { Fraction }
import ./value { value_at }

const digits = ascii_set("0123456789")

// Word processors turn hyphens into dashes, so pasted equations have these too.
const minus_signs: List<Text> = ["-", "−", "–"]
const times_signs: List<Text> = ["*", "×", "·", "⋅"]

// Each sign comes before any shorter one that it begins with.
const comparisons: List<(Text, Comparison)> = [
  ("<=", :at_most),
  (">=", :at_least),
  ("≤", :at_most),
  ("≥", :at_least),
  ("<", :less),
  (">", :greater),
  ("=", :equal),
]

const refused_signs: List<Text> = ["≠", "!=", "<>", "=<", "=>"]

type Parser { input: Scanner, letter: Char? = none, is_past_sign: Bool = false }

pub fn parse(typed: Str) -> Equation {
  line = on_one_line(typed)
  var parser = Parser { input: scan.new(line) }
  left = parser.sum()
  comparison = parser.comparison()
  right = parser.sum()
  if parser.input.skip_to_token() is not none { fail parser.unexpected("the end of the equation") }

  Equation { left, comparison, right }
}

// Makes every kind of space a plain one. A mistake's column is a position in this line.
pub fn on_one_line(typed: Str) -> Text {
  var line = ""
  for c in typed.chars {
    line.push_char(if is_space(c) { ' ' } else { c })
  }

  line
}

fn is_space(c: Char) -> Bool { c.is_space() or c is '\u{a0}' | '\u{2009}' | '\u{202f}' }

fn Parser.unexpected(edit self, expected: Str) -> scan.ParseError {
  _ = @input.skip_to_token()
  match @input.peek() {
    some('^' | '²' | '³') => @input.error("a linear equation has no powers")
    _ if @is_past_sign and @is_at_sign() => @input.error("there can be only one sign of comparison")
    else => @input.error("expected {expected}")
  }
}

fn Parser.is_at_sign(self) -> Bool {
  @refused_sign() is not none or comparisons.any(((sign, _)) => @input.rest.starts_with(sign))
}

fn Parser.refused_sign(self) -> Text? {
  refused_signs.first_where(sign => @input.rest.starts_with(sign))
}

fn Parser.comparison(edit self) -> Comparison {
  _ = @input.skip_to_token()
  if @refused_sign() is some(sign) {
    fail @input.error("the sign of comparison can be =, <, >, <= or >=, but not {sign}")
  }

  for (sign, comparison) in comparisons {
    if @input.eat(sign) {
      @is_past_sign = true
      return comparison
    }
  }

  fail @unexpected("an equals sign")
}

fn Parser.eat_any(edit self, signs: [Text]) -> Bool {
  for sign in signs {
    if @input.eat_token(sign) { return true }
  }

  false
}

// Skips any spaces, and returns where the next symbol starts.
fn Parser.next_offset(edit self) -> Size {
  _ = @input.skip_to_token()
  @input.offset()
}

fn Parser.sum(edit self) -> List<Term> {
  var terms = List<Term>()
  loop {
    negative = @eat_any(minus_signs)
    has_sign = negative or @input.eat_token("+")
    if not has_sign and not terms.is_empty() { return terms }
    terms.push(Term { negative, factors: @product() })
  }
}

// A fraction bar goes under the factors since the last times sign, and over just the next factor.
// So 1/2 * 3x/4 is two fractions, and 1/2x is half of x.
fn Parser.product(edit self) -> List<Factor> {
  var factors = List<Factor>(), numerator_start: Size = 0
  @multiply_by_next(edit factors)
  loop {
    if @divisor() is some(bottom) {
      top = as_sum(factors.split_off(numerator_start))
      factors.push(:quotient(Quotient { top, bottom }))
    } else if @eat_any(times_signs) {
      numerator_start = factors.size
      @multiply_by_next(edit factors)
    } else if @input.peek() is some('(' | '[' | 'a'..='z' | 'A'..='Z') {
      @multiply_by_next(edit factors)
    } else if @input.peek() is some('0'..='9' | '.') {
      fail @input.error("expected + or * before this number")
    } else {
      return factors
    }
  }
}

fn Parser.multiply_by_next(edit self, edit factors: List<Factor>) {
  start = @next_offset()
  factor = @factor()
  if not factors.is_empty() and factor.has_letter() and factors.any(each => each.has_letter()) {
    fail @input.error_at(start, "this multiplies the unknown by itself, so it isn't linear")
  }

  factors.push(factor)
}

// Reads a division sign and what it divides by, if one comes next. In x ÷ 2/3, that's all of 2/3.
fn Parser.divisor(edit self) -> List<Term>? {
  if @input.eat_token("/") { return @denominator() }
  if not @input.eat_token("÷") { return none }

  var divisor = @denominator()
  while @input.eat_token("/") {
    divisor = as_sum([:quotient(Quotient { top: divisor, bottom: @denominator() })])
  }

  divisor
}

fn Parser.denominator(edit self) -> List<Term> {
  start = @next_offset()
  bottom = as_sum([@factor()])
  if has_letter(bottom) {
    fail @input.error_at(start, "this divides by the unknown, so it isn't linear")
  }

  divisor = value_at(bottom, Fraction.from_int(0))
    else panic("the denominators inside this one were checked first")
  if divisor.is_zero() { fail @input.error_at(start, "this divides by zero") }
  bottom
}

fn Parser.factor(edit self) -> Factor {
  if not @eat_any(minus_signs) { return @unsigned_factor() }

  // 2 * -3 is written as 2(−3).
  :group(Group { terms: [Term { negative: true, factors: [@unsigned_factor()] }] })
}

fn Parser.unsigned_factor(edit self) -> Factor {
  if @input.eat_token("(") { return @group_until(")") }
  if @input.eat_token("[") { return @group_until("]") }

  match @input.peek() {
    some('0'..='9' | '.') => :number(@number())
    some(name) if name is 'a'..='z' | 'A'..='Z' => :letter(@unknown(name))
    else => fail @unexpected("a number, a letter or a parenthesis")
  }
}

fn Parser.group_until(edit self, close: Str) -> Factor {
  terms = @sum()
  if not @input.eat_token(close) { fail @unexpected("a closing {close}") }

  // The parentheses in (2/3)x are only needed to type it on one line.
  if terms is [Term { negative: false, factors: [:quotient(quotient)], .. }] {
    return :quotient(quotient)
  }

  :group(Group { terms })
}

fn Parser.unknown(edit self, name: Char) -> Letter {
  if @letter is some(first) and first != name {
    fail @input.error("there can be only one unknown, and this has both {first} and {name}")
  }

  @letter = name
  _ = @input.eat("{name}")
  Letter { name }
}

fn Parser.number(edit self) -> Number {
  whole = @input.eat_while(digits)
  has_point = @input.eat(".")
  decimals = @input.eat_while(digits)
  if has_point and decimals.is_empty() { fail @input.error("expected a digit after the point") }

  top = Integer.parse_decimal(whole + decimals, system.no_limit) else panic("these are all digits")
  value = Fraction.reduced(top, Integer.from_int(10).pow(decimals.size))
    else panic("a power of ten isn't zero")
  Number { value, places: decimals.size }
}
