// Tries a number in the original equation, and works out both sides. This uses none of the solver's
// rules, so it's a real check of them.
import ./accounts { all_accounted_for, objection }
import ./comparison { Order }
import ./equation { Equation, Factor, Group, Letter, Mark, SymbolId, Term, has_letter, sum_text }
import ./fraction { Fraction }
import ./product { number_term }
import ./solutions { sum_value }
import ./step { Action, Change, Move, Stage, Step }
import ./symbols { ids_in, quantities_in }
import ./value { agrees, value_at }

// `left` and `right` are what the two sides come to when the letter is `x`.
pub data Trial { x: Fraction, steps: List<Step>, left: Fraction, right: Fraction }

// True if this line's sides come to `left` and `right` when the letter is x.
pub spec fn has_sides(line: Equation, x: Fraction, left: Fraction, right: Fraction) -> Bool {
  agrees(left, sum_value(line.left, line.left.size, x))
    and agrees(right, sum_value(line.right, line.right.size, x))
}

// True if these steps from `first` leave nothing to put in or work out.
pub spec fn ends_at_numbers(first: Equation, steps: [Step]) -> Bool {
  if steps.last() is some(last) {
    last.after.equation.is_two_numbers()
  } else {
    first.is_two_numbers()
  }
}

pub fn Trial.new(first: Stage, x: Fraction) -> Trial {
  claim result.x == x and has_sides(first.equation, x, result.left, result.right)

  // Neither side changes its value from one line to the next.
  claim every step in result.steps { has_sides(step.after.equation, x, result.left, result.right) }
  claim every step in result.steps { step.after.equation.comparison == first.equation.comparison }
  claim all_accounted_for(first, result.steps)
  claim ends_at_numbers(first.equation, result.steps)

  sides = sides_at(first.equation, x)
  var steps = List<Step>(), stage = copy first
  for phase in Phase.all {
    invariant stage == if steps.last() is some(last) { last.after } else { first }

    step = Step.new(phase.apply(stage.equation, x) else continue)
    if sides_at(step.after.equation, x) != sides { panic("the check changed a side") }
    if objection(stage, step) is some(reason) {
      panic("a step of the check was refused: {reason.message}")
    }

    stage = step.after
    steps.push(step)
  }

  if not stage.equation.is_two_numbers() { panic("the check stopped short") }
  Trial { x, steps, left: sides.0, right: sides.1 }
}

fn sides_at(line: Equation, x: Fraction) -> (Fraction, Fraction) {
  (some(left), some(right)) =
    (value_at(line.left, x), value_at(line.right, x)) else panic("no denominator is zero")
  (left, right)
}

pub fn Trial.gap(self) -> Fraction { @left.minus(@right) }

pub fn Trial.order(self) -> Order { @left.order(@right) }

table Phase  | move: Move {
  substitute | :substitute
  inside     | :evaluate_inside
  terms      | :evaluate_terms
  sides      | :add_up
}

fn Phase.apply(self, equation: Equation, x: Fraction) -> Change? {
  var actions = List<Action>()
  left = @rewrite(equation.left, x, edit actions)
  right = @rewrite(equation.right, x, edit actions)
  if actions.is_empty() { return none }
  Change {
    move: @move,
    actions,
    equation: Equation { left, comparison: equation.comparison, right },
  }
}

fn Phase.rewrite(self, side: [Term], x: Fraction, edit actions: List<Action>) -> List<Term> {
  match self {
    :substitute => substitute(side, x, edit actions)
    :inside => side.map(term => collapse_inside(term, edit actions))
    :terms => side.map(term => collapse([term], edit actions))
    :sides => [collapse(side, edit actions)]
  }
}

fn substitute(terms: [Term], x: Fraction, edit actions: List<Action>) -> List<Term> {
  // A negative number needs no parentheses where it stands alone, as on top of a fraction.
  if x.is_negative() and terms is [Term { negative: false, factors: [:letter(letter)], .. }] {
    note_substitution(letter, x, ids_in(terms), edit actions)
    return [number_term(x, Mark { ids: ids_in(terms) }, letter.mark.ids)]
  }

  terms.map(term => term.map_factors(factor => substitute_factor(factor, x, edit actions)))
}

fn substitute_factor(factor: Factor, x: Fraction, edit actions: List<Action>) -> Factor {
  :letter(letter) = factor else return factor.map_sums(sum => substitute(sum, x, edit actions))

  note_substitution(letter, x, letter.mark.ids, edit actions)
  number = number_term(x, letter.mark, letter.mark.ids)
  if number.negative { :group(Group { terms: [number] }) } else { number.factors[0] }
}

// All the letters share one action.
fn note_substitution(letter: Letter, x: Fraction, symbols: [SymbolId], edit actions: List<Action>) {
  if actions.is_empty() {
    actions.push(Action { words: "write {x} in place of {letter.name}", symbols: [] })
  }

  actions[0].symbols.extend(symbols)
}

fn collapse_inside(term: Term, edit actions: List<Action>) -> Term {
  term.map_factors(factor => factor.map_sums(sum => [collapse(sum, edit actions)]))
}

// Replaces a sum with its value, unless it's that number already.
fn collapse(terms: [Term], edit actions: List<Action>) -> Term {
  sign = Mark { ids: terms.flat_map(term => term.sign.ids) }
  number = number_term(value_of(terms), sign, quantities_in(terms))
  if sum_text(terms) == number.text() { return terms[0] }

  actions.push(Action { words: "{sum_text(terms)} makes {number.text()}", symbols: ids_in(terms) })
  number
}

fn value_of(terms: [Term]) -> Fraction {
  if has_letter(terms) { panic("the letter has been replaced") }
  value_at(terms, Fraction.from_int(0)) else panic("no denominator is zero")
}
