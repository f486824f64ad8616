// The rules that rewrite part of one side, and keep that side's value.
import ./equation { Equation, Factor, Group, Mark, Term, sum_text }
import ./like_terms
import ./product { Product, number_term }
import ./step { Action, Change, Move }
import ./symbols { ids_in }

pub table Rule     | move: Move {
  rewrite_decimals | :rewrite_decimals
  work_out         | :work_out
  cancel           | :cancel
  combine_inside   | :combine  // only inside parentheses and fractions
  combine          | :combine
  distribute       | :distribute
}

// Applies the rule everywhere that it fits, or returns none if it fits nowhere.
pub fn Rule.apply(self, equation: Equation) -> Change? {
  var actions = List<Action>()
  left = @rewrite_side(equation.left, edit actions)
  right = @rewrite_side(equation.right, edit actions)
  if actions.is_empty() { return none }
  Change {
    move: @move,
    actions,
    equation: Equation { left, comparison: equation.comparison, right },
  }
}

// A decimal or a term that cancels has no sum of several terms inside it, so those two rules can
// act at every depth at once.
fn Rule.rewrite_side(self, side: [Term], edit actions: List<Action>) -> List<Term> {
  match self {
    :rewrite_decimals => rewrite_decimals(side, edit actions)
    :cancel => like_terms.cancel(side, edit actions)
    :work_out | :combine_inside | :combine | :distribute =>
      @rewrite_sum(side, edit actions, is_side: true)
  }
}

// Works from the inside out. Whatever changed inside is left for a later step, so that no symbol
// has two things happen to it at once.
fn Rule.rewrite_sum(
  self,
  terms: [Term],
  edit actions: List<Action>,
  is_side: Bool = false,
) -> List<Term> {
  before_sum = actions.size
  var rewritten = List<Term>()
  for term in terms {
    before_term = actions.size
    inside = term.map_factors(factor => factor.map_sums(sum => @rewrite_sum(sum, edit actions)))
    if actions.size == before_term and @rewrite_term(term, edit actions) is some(replacement) {
      rewritten.extend(replacement)
    } else {
      rewritten.push(inside)
    }
  }

  if actions.size > before_sum { return rewritten }
  match self {
    :combine_inside if is_side => rewritten
    :combine_inside | :combine => like_terms.combine(terms, edit actions)
    :rewrite_decimals | :cancel | :work_out | :distribute => rewritten
  }
}

fn Rule.rewrite_term(self, term: Term, edit actions: List<Action>) -> List<Term>? {
  match self {
    :work_out => work_out(term, edit actions)
    :distribute => distribute(term, edit actions)
    :rewrite_decimals | :cancel | :combine_inside | :combine => none
  }
}

fn rewrite_decimals(terms: [Term], edit actions: List<Action>) -> List<Term> {
  terms.map(term => term.map_factors(factor => without_decimals(factor, edit actions)))
}

fn without_decimals(factor: Factor, edit actions: List<Action>) -> Factor {
  :number(number) = factor else return factor.map_sums(sum => rewrite_decimals(sum, edit actions))
  if number.places == 0 { return factor }

  actions.push(Action { words: "{number.text()} is {number.value}", symbols: number.mark.ids })
  number_term(number.value, Mark {}, number.mark.ids).factors[0]
}

fn work_out(term: Term, edit actions: List<Action>) -> List<Term>? {
  var product = try Product.of(term)
  if product.is_shortest(term) { return none }

  canceled = product.cancel_numbers()
  shortest = product.term()
  terms = if shortest is Term { negative: false, factors: [:group(group)], .. } {
    without_parentheses(shortest.sign, group.terms)
  } else {
    [shortest]
  }

  words = "{term.text()} makes {sum_text(terms)}"
  actions.push(Action { words, symbols: ids_in([term]), canceled })
  terms
}

// A fractional multiplier is left alone, since clearing the fractions makes it whole.
fn distribute(term: Term, edit actions: List<Action>) -> List<Term>? {
  match term.factors {
    [:number(multiplier), :group(group)] => {
      signed = Term { ..term, factors: [:number(multiplier)] }
      actions.push(Action {
        words: "{signed.text()} multiplies each term of {sum_text(group.terms)}",
        symbols: if term.negative { ids_in([signed]) } else { multiplier.mark.ids },
      })

      group.terms.map(inner => multiplied(signed, inner))
    }
    [:group(group)] if term.negative => {
      words = "the minus sign changes each sign in {sum_text(group.terms)}"
      actions.push(Action { words, symbols: term.sign.ids })
      group.terms.map(inner => Term {
        sign: Mark { ids: term.sign.ids + inner.sign.ids },
        negative: not inner.negative,
        factors: inner.factors,
      })
    }
    [:group(group)] => {
      words = "{sum_text(group.terms)} doesn't need its parentheses"
      actions.push(Action { words, symbols: ids_in(group.terms) })
      without_parentheses(term.sign, group.terms)
    }
    else => none
  }
}

// Writes the product without working it out. A negative multiplier takes its sign along, as in
// −3(−2), so that the next step can show two minus signs making a plus.
fn multiplied(multiplier: Term, inner: Term) -> Term {
  if not multiplier.negative {
    return Term { ..inner, factors: multiplier.factors + inner.factors }
  }

  factors: List<Factor> = if inner.negative {
    [:group(Group { terms: [inner] })]
  } else {
    inner.factors
  }

  Term { ..multiplier, factors: multiplier.factors + factors }
}

// The plus sign before the parentheses joins the sign of the first term inside.
fn without_parentheses(plus: Mark, take terms: List<Term>) -> List<Term> {
  terms[0].sign.ids.extend(plus.ids)
  terms
}
