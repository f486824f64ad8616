// The rules that rewrite part of one side, and keep that side's value. Each acts everywhere that it
// fits, or returns none if it fits nowhere.
import ./equation { Equation, Factor, Group, Mark, Term, sum_text }
import ./like_terms
import ./product { Product, number_term }
import ./step { Action, Change, Move }
import ./symbols { ids_in }

// A decimal or a term that cancels has no sum of several terms inside it, so these two rules can
// act at every depth at once.

pub fn rewrite_decimals(equation: Equation) -> Change? {
  on_each_side(equation, :rewrite_decimals, sum_without_decimals)
}

pub fn cancel(equation: Equation) -> Change? { on_each_side(equation, :cancel, like_terms.cancel) }

// The others work from the inside out. Whatever changed inside is left for a later step, so that no
// symbol has two things happen to it at once.

pub fn work_out(equation: Equation) -> Change? {
  on_each_side(equation, :work_out, (side, edit actions) => {
    rewrite_terms(side, edit actions, work_out_term)
  })
}

pub fn distribute(equation: Equation) -> Change? {
  on_each_side(equation, :distribute, (side, edit actions) => {
    rewrite_terms(side, edit actions, distribute_term)
  })
}

pub fn combine(equation: Equation) -> Change? { on_each_side(equation, :combine, combine_sum) }

// Combines like terms only inside parentheses and fractions.
pub fn combine_inside(equation: Equation) -> Change? {
  on_each_side(equation, :combine, combine_inner_sums)
}

fn on_each_side(
  equation: Equation,
  move: Move,
  rewrite: fn([Term], edit List<Action>) -> List<Term>,
) -> Change? {
  var actions = List<Action>()
  left = rewrite(equation.left, edit actions)
  right = rewrite(equation.right, edit actions)
  if actions.is_empty() { return none }
  Change { move, actions, equation: Equation { left, comparison: equation.comparison, right } }
}

// Rewrites each term in which nothing deeper was rewritten. `rewrite` returns none to leave it.
fn rewrite_terms(
  terms: [Term],
  edit actions: List<Action>,
  rewrite: fn(Term, edit List<Action>) -> List<Term>?,
) -> List<Term> {
  var rewritten = List<Term>()
  for term in terms {
    count = actions.size
    inside = term.map_sums(sum => rewrite_terms(sum, edit actions, rewrite))
    if actions.size == count and rewrite(term, edit actions) is some(replacement) {
      rewritten.extend(replacement)
    } else {
      rewritten.push(inside)
    }
  }

  rewritten
}

fn combine_sum(terms: [Term], edit actions: List<Action>) -> List<Term> {
  count = actions.size
  inside = combine_inner_sums(terms, edit actions)
  if actions.size == count { like_terms.combine(terms, edit actions) } else { inside }
}

fn combine_inner_sums(terms: [Term], edit actions: List<Action>) -> List<Term> {
  terms.map(term => term.map_sums(sum => combine_sum(sum, edit actions)))
}

fn sum_without_decimals(terms: [Term], edit actions: List<Action>) -> List<Term> {
  terms.map(term => term.map_factors(factor => without_decimals(factor, edit actions)))
}

fn without_decimals(factor: Factor, edit actions: List<Action>) -> Factor {
  :number(number) =
    factor else return factor.map_sums(sum => sum_without_decimals(sum, edit actions))
  if number.places == 0 { return factor }

  actions.push(Action { words: "{number.text()} is {number.value}", symbols: number.mark.ids })
  number_term(number.value, Mark {}, number.mark.ids).factors[0]
}

fn work_out_term(term: Term, edit actions: List<Action>) -> List<Term>? {
  var product = try Product.of(term)
  if product.is_shortest(term) { return none }

  canceled = product.cancel_numbers()
  shortest = product.term()
  terms = if shortest is Term { negative: false, factors: [:group(group)], .. } {
    without_parentheses(shortest.sign, group.terms)
  } else {
    [shortest]
  }

  words = "{term.text()} makes {sum_text(terms)}"
  actions.push(Action { words, symbols: ids_in([term]), canceled })
  terms
}

// A fractional multiplier is left alone, since clearing the fractions makes it whole.
fn distribute_term(term: Term, edit actions: List<Action>) -> List<Term>? {
  match term.factors {
    [:number(multiplier), :group(group)] => {
      signed = Term { ..term, factors: [:number(multiplier)] }
      actions.push(Action {
        words: "{signed.text()} multiplies each term of {sum_text(group.terms)}",
        symbols: if term.negative { ids_in([signed]) } else { multiplier.mark.ids },
      })

      group.terms.map(inner => multiplied(signed, inner))
    }
    [:group(group)] if term.negative => {
      words = "the minus sign changes each sign in {sum_text(group.terms)}"
      actions.push(Action { words, symbols: term.sign.ids })
      group.terms.map(inner => Term {
        sign: Mark { ids: term.sign.ids + inner.sign.ids },
        negative: not inner.negative,
        factors: inner.factors,
      })
    }
    [:group(group)] => {
      words = "{sum_text(group.terms)} doesn't need its parentheses"
      actions.push(Action { words, symbols: ids_in(group.terms) })
      without_parentheses(term.sign, group.terms)
    }
    else => none
  }
}

// Writes the product without working it out. A negative multiplier takes its sign along, as in
// −3(−2), so that the next step can show two minus signs making a plus.
fn multiplied(multiplier: Term, inner: Term) -> Term {
  if not multiplier.negative {
    return Term { ..inner, factors: multiplier.factors + inner.factors }
  }

  factors: List<Factor> = if inner.negative {
    [:group(Group { terms: [inner] })]
  } else {
    inner.factors
  }

  Term { ..multiplier, factors: multiplier.factors + factors }
}

// The plus sign before the parentheses joins the sign of the first term inside.
fn without_parentheses(plus: Mark, take terms: List<Term>) -> List<Term> {
  terms[0].sign.ids.extend(plus.ids)
  terms
}
