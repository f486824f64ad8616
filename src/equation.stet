// An equation as it's written: a tree of the symbols on the page.
import big { Integer }
import ./comparison { Comparison }
import ./fraction { Fraction }

// An inequality is an Equation too, with another sign between its sides.
pub data Equation { left: List<Term>, comparison: Comparison, right: List<Term> }

// One term of a sum. Every term has a sign, though a leading plus isn't shown.
pub data Term { sign: Mark = Mark {}, negative: Bool = false, factors: List<Factor> }

pub type Factor = number(Number) | letter(Letter) | group(Group) | quotient(Quotient)

// A whole number or a decimal, without a sign. It's written with `places` digits after the point.
pub data Number { mark: Mark = Mark {}, value: Fraction, places: Size = 0 }

pub data Letter { mark: Mark = Mark {}, name: Char }

// A sum in parentheses.
pub data Group { open: Mark = Mark {}, terms: List<Term>, close: Mark = Mark {} }

// One sum over another.
pub data Quotient { top: List<Term>, bar: Mark = Mark {}, bottom: List<Term> }

// A symbol's position in its equation, in reading order.
pub type SymbolId = Size

// Says which symbols of the current line a symbol stands for. In that line itself, each symbol has
// just its own id. So a step records where things went simply by moving, copying and joining marks.
pub data Mark { ids: List<SymbolId> = [] }

pub fn whole_number(value: Integer, mark: Mark) -> Factor {
  require not value.negative

  :number(Number { mark, value: Fraction.whole(value) })
}

// A fraction bar holds its parts together, so they don't need their parentheses.
pub fn as_sum(take factors: List<Factor>) -> List<Term> {
  if factors is [:group(group)] { group.terms } else { [Term { factors }] }
}

pub fn Term.map_factors(self, change: fn(Factor) -> Factor) -> Term {
  Term { sign: @sign, negative: @negative, factors: @factors.map(change) }
}

// Returns this term with each sum that's directly inside one of its factors changed.
pub fn Term.map_sums(self, change: fn([Term]) -> List<Term>) -> Term {
  @map_factors(factor => factor.map_sums(change))
}

// Returns this factor with each sum that's directly inside it changed.
pub fn Factor.map_sums(self, change: fn([Term]) -> List<Term>) -> Factor {
  match self {
    :number(_) | :letter(_) => self
    :group(group) =>
      :group(Group { open: group.open, terms: change(group.terms), close: group.close })
    :quotient(quotient) => :quotient(Quotient {
      top: change(quotient.top),
      bar: quotient.bar,
      bottom: change(quotient.bottom),
    })
  }
}

pub fn has_letter(terms: [Term]) -> Bool { terms.any(term => term.has_letter()) }

pub fn Term.has_letter(self) -> Bool { @factors.any(factor => factor.has_letter()) }

pub fn Factor.has_letter(self) -> Bool {
  match self {
    :number(_) => false
    :letter(_) => true
    :group(group) => has_letter(group.terms)
    :quotient(quotient) => has_letter(quotient.top) or has_letter(quotient.bottom)
  }
}

pub fn Equation.is_two_numbers(self) -> Bool { is_plain_number(@left) and is_plain_number(@right) }

// True of 5, −5 and −2/3.
pub fn is_plain_number(side: [Term]) -> Bool {
  match side {
    [Term { factors: [:number(_)], .. }] => true
    [Term { factors: [:quotient(quotient)], .. }] =>
      is_digits(quotient.top) and is_digits(quotient.bottom)
    else => false
  }
}

fn is_digits(terms: [Term]) -> Bool {
  terms is [Term { negative: false, factors: [:number(_)], .. }]
}

// True if this factor needs a dot to part it from the one before, as in 2 · 3 but not in 2x.
pub fn Factor.needs_dot(self) -> Bool { self is :number(_) | :quotient(_) }

pub fn Number.text(self) -> Text {
  scaled = @value.times(Fraction.whole(Integer.from_int(10).pow(@places)))
  if not scaled.is_whole() { panic("a number has all the places that it needs") }
  if @places == 0 { return "{scaled}" }

  digits = "{scaled}".pad_start(@places + 1, '0')
  point = digits.size - @places
  "{digits[..point]}.{digits[point..]}"
}

pub fn Equation.is_inequality(self) -> Bool { @comparison is not :equal }

pub fn Equation.text(self) -> Text { @text_with(@comparison.sign) }

pub fn Equation.text_with(self, sign: Str) -> Text { "{sum_text(@left)} {sign} {sum_text(@right)}" }

// Returns the unknown, or none if the equation is only numbers.
pub fn Equation.letter(self) -> Char? {
  @text().char_list().first_where(c => c is 'a'..='z' | 'A'..='Z')
}

// Writes a sum on one line, in a form that can be typed back in.
pub fn sum_text(terms: [Term]) -> Text {
  var text = ""
  for index, term in terms {
    if index == 0 {
      text.add(term.text())
    } else {
      text.add(if term.negative { " − " } else { " + " })
      text.add(product_text(term.factors))
    }
  }

  text
}

pub fn Term.text(self) -> Text {
  if @negative { "−{product_text(@factors)}" } else { product_text(@factors) }
}

fn product_text(factors: [Factor]) -> Text {
  var text = ""
  for index, factor in factors {
    if index > 0 and factor.needs_dot() { text.add(" · ") }
    touches_next = factors.get(index + 1) is some(next) and not next.needs_dot()
    text.add(match factor {
      :number(number) => number.text()
      :letter(letter) => "{letter.name}"
      :group(group) => "({sum_text(group.terms)})"
      :quotient(quotient) => if touches_next { "({quotient.text()})" } else { quotient.text() }
    })
  }

  text
}

fn Quotient.text(self) -> Text {
  top_is_bare = @top is [term]
    and not term.negative
    and term.factors is not [:group(_)]
    and term.factors.first() is not some(:quotient(_))
    and term.factors.last_items(term.factors.size - 1).all(factor => not factor.needs_dot())
  bottom_is_bare = @bottom is [Term { negative: false, factors: [:number(_)], .. }]
  "{enclosed_unless(top_is_bare, @top)}/{enclosed_unless(bottom_is_bare, @bottom)}"
}

fn enclosed_unless(is_bare: Bool, terms: [Term]) -> Text {
  if is_bare { sum_text(terms) } else { "({sum_text(terms)})" }
}
