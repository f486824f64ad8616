// Checks that what a step strikes out really cancels. There are two ways that it can: whole terms
// of one sum that add up to zero, or numbers of one product that multiply to one.
import ./equation { Equation, Mark, Number, SymbolId, Term }
import ./fraction { Fraction }
import ./solutions { solutions_of }
import ./step { Action }
import ./symbols { ids_in }

// The line has to be numbered. Each action has to cancel by itself, since each has its own words.
pub fn really_cancels(line: Equation, actions: [Action]) -> Bool {
  var strikes = Strikes {}
  for index, action in actions {
    for id in action.canceled { strikes.unexplained[id] = index }
  }

  if strikes.unexplained.is_empty() { return true }
  strikes.cancel_in_sum(line.left)
    and strikes.cancel_in_sum(line.right)
    and strikes.unexplained.is_empty()
}

// The struck symbols that haven't been met yet, each with the action that struck it.
type Strikes { unexplained: Map<SymbolId, Size> = Map() }

// The struck numbers of one product, multiplied out, by the action that struck them.
type Ratios = Map<Size, Fraction>

fn Strikes.action_on(self, mark: Mark) -> Size? { @unexplained.get(mark.ids[0]) }

// A term whose sign is struck has to be struck whole.
fn Strikes.cancel_in_sum(edit self, terms: [Term]) -> Bool {
  var struck_terms = Map<Size, List<Term>>()
  for term in terms {
    if @action_on(term.sign) is some(action) {
      for id in ids_in([term]) {
        if @unexplained.swap_remove(id) != action { return false }
      }

      struck_terms.get_or_insert(action, []).push(term)
    } else {
      var ratios = Ratios()
      if not @gather(term, divides: false, edit ratios) { return false }
      if not ratios.all((_, ratio) => ratio.is_one()) { return false }
    }
  }

  struck_terms.all(
    (_, left) => solutions_of(Equation { left, comparison: :equal, right: [] })
      is some(:every_number)
  )
}

// A product reaches through parentheses and fraction bars, as far as a sum of several terms.
fn Strikes.gather(edit self, term: Term, divides: Bool, edit ratios: Ratios) -> Bool {
  for factor in term.factors {
    is_sound = match factor {
      :number(number) => @gather_number(number, divides, edit ratios)
      :letter(_) => true
      :group(group) => @gather_inside(group.terms, divides, edit ratios)
      :quotient(quotient) => @gather_inside(quotient.top, divides, edit ratios)
        and @gather_inside(quotient.bottom, not divides, edit ratios)
    }

    if not is_sound { return false }
  }

  true
}

fn Strikes.gather_inside(edit self, terms: [Term], divides: Bool, edit ratios: Ratios) -> Bool {
  if terms is [only] { @gather(only, divides, edit ratios) } else { @cancel_in_sum(terms) }
}

fn Strikes.gather_number(edit self, number: Number, divides: Bool, edit ratios: Ratios) -> Bool {
  action = @unexplained.swap_remove(number.mark.ids[0]) else return true
  edit ratio = ratios.get_or_insert(action, Fraction.from_int(1))
  ratio = if divides {
    ratio.over(number.value) else return false
  } else {
    ratio.times(number.value)
  }

  true
}
