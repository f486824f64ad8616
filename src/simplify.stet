// The rules that rewrite part of one side, and keep that side's value.
import ./equation { Equation, Factor, Mark, Term }
import ./product { Product, number_term }
import ./step { Action, Change, Move }
import ./symbols { ids_in }

pub table Rule     | move: Move {
  rewrite_decimals | :rewrite_decimals
  work_out         | :work_out
}

// Applies the rule everywhere that it fits, or returns none if it fits nowhere.
pub fn Rule.apply(self, equation: Equation) -> Change? {
  var actions = List<Action>()
  left = @rewrite_sum(equation.left, edit actions)
  right = @rewrite_sum(equation.right, edit actions)
  if actions.is_empty() { return none }
  Change { move: @move, actions, equation: Equation { left, right } }
}

// Works from the inside out. Whatever changed inside is left for a later step, so that no symbol
// has two things happen to it at once.
fn Rule.rewrite_sum(self, terms: [Term], edit actions: List<Action>) -> List<Term> {
  var rewritten = List<Term>()
  for term in terms {
    before_term = actions.size
    inside = @rewrite_inside(term, edit actions)
    if actions.size == before_term and @rewrite_term(term, edit actions) is some(replacement) {
      rewritten.extend(replacement)
    } else {
      rewritten.push(inside)
    }
  }

  rewritten
}

fn Rule.rewrite_inside(self, take term: Term, edit actions: List<Action>) -> Term {
  for edit factor in term.factors {
    match edit factor {
      :number(_) | :letter(_) => {}
      :group(group) => group.terms = @rewrite_sum(group.terms, edit actions)
      :quotient(quotient) => {
        quotient.top = @rewrite_sum(quotient.top, edit actions)
        quotient.bottom = @rewrite_sum(quotient.bottom, edit actions)
      }
    }
  }

  term
}

fn Rule.rewrite_term(self, term: Term, edit actions: List<Action>) -> List<Term>? {
  match self {
    :rewrite_decimals => rewrite_decimals(term, edit actions)
    :work_out => work_out(term, edit actions)
  }
}

fn rewrite_decimals(take term: Term, edit actions: List<Action>) -> List<Term>? {
  before = actions.size
  for edit factor in term.factors {
    :number(number) = copy factor else continue
    if number.places == 0 { continue }
    actions.push(Action { words: "{number.text()} is {number.value}", symbols: number.mark.ids })
    factor = number_term(number.value, Mark {}, number.mark.ids).factors[0]
  }

  if actions.size == before { none } else { [term] }
}

fn work_out(term: Term, edit actions: List<Action>) -> List<Term>? {
  var product = try Product.of(term)
  if product.is_shortest(term) { return none }

  canceled = product.cancel_numbers()
  shortest = product.term()
  terms = if shortest is Term { negative: false, factors: [:group(group)], .. } {
    without_parentheses(shortest.sign, group.terms)
  } else {
    [shortest]
  }

  words = "{term.text()} makes {equation.sum_text(terms)}"
  actions.push(Action { words, symbols: ids_in([term]), canceled })
  terms
}

// The plus sign before the parentheses joins the sign of the first term inside.
fn without_parentheses(plus: Mark, take terms: List<Term>) -> List<Term> {
  terms[0].sign.ids.extend(plus.ids)
  terms
}
