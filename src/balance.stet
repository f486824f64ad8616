// The rules that do the same thing to both sides.
import ./comparison { Comparison }
import ./equation { Equation, Mark, Quotient, Term, has_letter, whole_number }
import ./fraction { Fraction, least_common_denominator }
import ./like_terms { zero_in_place_of }
import ./product { Product, number_term }
import ./step { Action, Change, Move }
import ./symbols { ids_in, symbols_in }

fn coefficient_of(term: Term) -> Fraction {
  (Product.of(term) else panic("sums of plain numbers have been added up")).coefficient
}

// True if this side is just x or −x.
fn is_lone_letter(side: [Term]) -> Bool { side is [Term { factors: [:letter(_)], .. }] }

// Multiplies every term by the least common denominator. This waits while parentheses like those of
// 2(x/3 + 1) hide a fraction, so that one multiplier can clear them all. It isn't worth doing when
// there's only arithmetic left, as in x = 1/2 + 1/3.
pub fn clear_fractions(equation: Equation) -> Change? {
  with_letter = [equation.left, equation.right].filter(side => has_letter(side))
  if with_letter.is_empty() or (with_letter is [side] and is_lone_letter(side)) { return none }

  terms = equation.left + equation.right
  if terms.any(hides_fraction) { return none }
  multiplier = least_common_denominator(terms.map(coefficient_of))
  if multiplier.to_int() == 1 { return none }

  factor = whole_number(multiplier, Mark {})
  words = "multiply every term on both sides by {multiplier}, the least common denominator"
  Change {
    move: :clear_fractions,
    actions: [Action { words, symbols: [] }],
    equation: map_terms(equation, term => Term { ..term, factors: [factor] + term.factors }),
  }
}

fn hides_fraction(term: Term) -> Bool {
  coefficient_of(term).is_whole() and symbols_in([term]).any(symbol => symbol.kind is :bar)
}

fn map_terms(equation: Equation, change: fn(Term) -> Term) -> Equation {
  Equation {
    left: equation.left.map(change),
    comparison: equation.comparison,
    right: equation.right.map(change),
  }
}

// The remaining rules expect each side to be at most one term with the letter and one number.

// If both sides have the letter, the smaller term crosses over, which leaves a positive one.
pub fn collect_letters(equation: Equation) -> Change? {
  left = try equation.left.find_where(term => term.has_letter())
  right = try equation.right.find_where(term => term.has_letter())
  lead = coefficient_of(equation.left[left]).minus(coefficient_of(equation.right[right]))
  if lead.is_negative() {
    cross(:collect_letters, equation, :left, left)
  } else {
    cross(:collect_letters, equation, :right, right)
  }
}

pub fn collect_numbers(equation: Equation) -> Change? {
  side = try side_with_letter(equation)
  index = try side.of(equation).find_where(term => not term.has_letter())
  cross(:collect_numbers, equation, side, index)
}

type Side = left | right

fn Side.of(self, equation: Equation) -> read List<Term> {
  if self is :left { equation.left } else { equation.right }
}

fn side_with_letter(equation: Equation) -> Side? {
  if has_letter(equation.left) { :left } else if has_letter(equation.right) { :right } else { none }
}

fn cross(move: Move, take equation: Equation, from: Side, index: Size) -> Change {
  if from is :right { swap(edit equation.left, edit equation.right) }
  term = equation.left.remove(index)
  leaves_zero = equation.left.is_empty()
  if leaves_zero { equation.left.push(zero_in_place_of([term])) }
  equation.right.push(Term { ..term, negative: not term.negative })
  if from is :right { swap(edit equation.left, edit equation.right) }

  size = Term { ..term, negative: false }.text()
  var words = if term.negative {
    "add {size} to both sides, so −{size} crosses over as +{size}"
  } else {
    "subtract {size} from both sides, so it crosses over as −{size}"
  }

  if leaves_zero { words += ", leaving 0" }
  Change { move, actions: [Action { words, symbols: ids_in([term]) }], equation }
}

// Once each side is one term, this removes the letter's coefficient.
pub fn isolate_letter(equation: Equation) -> Change? {
  term = (try side_with_letter(equation)).of(equation)[0]
  coefficient = coefficient_of(term)
  if coefficient.is_one() { return none }
  if coefficient.negated().is_one() { return change_signs(equation) }

  [:number(number), :letter(_)] = term.factors else panic("the fractions have been cleared")
  sign = if term.negative { term.sign } else { Mark {} }
  bottom = [number_term(coefficient, sign, number.mark.ids)]
  words = "divide both sides by {coefficient}"
  change = Change {
    move: :divide,
    actions: [Action { words, symbols: sign.ids + number.mark.ids }],
    equation: map_terms(equation, each => Term {
      factors: [:quotient(Quotient { top: [each], bottom })],
    }),
  }

  if coefficient.is_negative() { by_a_negative(change) } else { change }
}

fn change_signs(equation: Equation) -> Change {
  words = "multiply both sides by −1"
  by_a_negative(Change {
    move: :change_signs,
    actions: [Action { words, symbols: ids_in(equation.left + equation.right) }],
    equation: map_terms(equation, term => Term {
      ..term,
      negative: not term.negative and not coefficient_of(term).is_zero(),
    }),
  })
}

// Multiplying or dividing by a negative number turns an inequality's sign.
fn by_a_negative(take change: Change) -> Change {
  if change.equation.is_inequality() {
    change.actions[0].words += ", which is negative, so {turning(change.equation.comparison)}"
    change.equation.comparison = change.equation.comparison.turned
  }

  change
}

fn turning(comparison: Comparison) -> Text {
  "{comparison.sign} turns into {comparison.turned.sign}"
}

pub fn put_letter_first(equation: Equation) -> Change? {
  if not has_letter(equation.right) { return none }

  words = if equation.is_inequality() {
    "read backward, {turning(equation.comparison)}"
  } else {
    "an equation means the same when it's read backward"
  }

  Change {
    move: :swap_sides,
    actions: [Action { words, symbols: ids_in(equation.left + equation.right) }],
    equation: Equation {
      left: equation.right,
      comparison: equation.comparison.turned,
      right: equation.left,
    },
  }
}
