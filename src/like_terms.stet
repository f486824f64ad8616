// Cancels and combines the like terms of a sum. Its terms have been worked out already.
import ./equation { Letter, Mark, Number, Term }
import ./fraction { Fraction }
import ./product { Product, number_term }
import ./step { Action }
import ./symbols { ids_in, quantities_in }

// Returns the term as a product if it's a number, or a number times the letter.
fn simple_product(term: Term) -> Product? {
  product = try Product.of(term)
  if product.rest is some(:group(_)) { none } else { product }
}

// Removes zeros and pairs of opposites, here and in every sum inside. If nothing else is left of a
// sum, they leave a zero behind.
pub fn cancel(terms: [Term], edit actions: List<Action>) -> List<Term> {
  if terms is [only] { return [cancel_inside(only, edit actions)] }

  var kept = List.filled<Term?>(terms.size, none)
  var unpaired = Map<(Bool, Text), List<Size>>()  // positions, by the letter and the coefficient
  for index, term in terms {
    product = simple_product(term) else {
      kept[index] = cancel_inside(term, edit actions)
      continue
    }

    has_letter = product.rest is not none
    if product.coefficient.is_zero() {
      actions.push(canceling("adding 0 changes nothing", [term]))
    } else if unpaired.get_or_insert((has_letter, "{product.coefficient.negated()}"), []).pop()
        is some(other) {
      kept[other] = none
      words = "{terms[other].text()} and {term.text()} are opposites"
      actions.push(canceling(words, [terms[other], term]))
    } else {
      unpaired.get_or_insert((has_letter, "{product.coefficient}"), []).push(index)
      kept[index] = term
    }
  }

  left = kept.filter_map(term => term)
  if left.is_empty() { [zero_in_place_of(terms)] } else { left }
}

fn cancel_inside(term: Term, edit actions: List<Action>) -> Term {
  term.map_sums(sum => cancel(sum, edit actions))
}

fn canceling(words: Str, terms: [Term]) -> Action {
  Action { words, symbols: ids_in(terms), canceled: ids_in(terms) }
}

pub fn zero_in_place_of(terms: [Term]) -> Term {
  number_term(Fraction.from_int(0), Mark {}, quantities_in(terms))
}

// Adds up the terms with the letter, and the plain numbers. Each total takes its first term's
// place.
pub fn combine(terms: [Term], edit actions: List<Action>) -> List<Term> {
  simple = terms.filter(term => simple_product(term) is not none)
  var combined = List<Term>(), kinds_done = List<Bool>()
  for term in terms {
    if simple_product(term) is none {
      combined.push(term)
    } else if not kinds_done.has(term.has_letter()) {
      kinds_done.push(term.has_letter())
      alike = simple.filter(other => other.has_letter() == term.has_letter())
      combined.push(if alike.size == 1 { term } else { add_up(alike, edit actions) })
    }
  }

  combined
}

fn add_up(alike: [Term], edit actions: List<Action>) -> Term {
  var total = Product { coefficient: Fraction.from_int(0) }, letters = List<Letter>()
  for term in alike {
    product = simple_product(term) else panic("only simple terms are alike")
    total.coefficient = total.coefficient.plus(product.coefficient)
    total.signs.extend(product.signs)
    total.bars.extend(product.bars)
    total.above.extend(product.above)
    total.below.extend(product.below)
    if product.rest is some(:letter(each)) {
      letters.push(each)

      // A bare x counts as one x, so it gives rise to the total's number too.
      if product.above.is_empty() {
        total.above.push(Number { mark: each.mark, value: Fraction.from_int(1) })
      }
    }
  }

  if letters.first() is some(letter) {
    // In 3x − 2x, the total has no number of its own, so the numbers end up in its letter.
    ids = if total.coefficient.abs().is_one() {
      quantities_in(alike)
    } else {
      letters.flat_map(each => each.mark.ids)
    }

    total.rest = :letter(Letter { mark: Mark { ids }, name: letter.name })
  }

  sum = total.term()
  names = alike.map(term => term.text())
  listed = "{names[..names.size - 1].join(", ")} and {names[names.size - 1]}"
  actions.push(Action { words: "{listed} make {sum.text()}", symbols: ids_in(alike) })
  sum
}
