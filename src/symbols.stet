// Numbers an equation's symbols, and reads back where each one came from.
import ./equation { Equation, Factor, Mark, SymbolId, Term }
import ./fraction { Fraction }
import ./solutions { factor_value, product_value, sum_value }

part proofs/symbols

pub type Kind = sign | number | letter | parenthesis | bar

// Numbers and letters make up a term. The other symbols only say how they're joined.
pub fn Kind.is_quantity(self) -> Bool { self is :number | :letter }

// `sources` are the symbols in the line before that gave rise to this one.
pub data Symbol { kind: Kind, sources: List<SymbolId> }

// True if the two sums come to the same, whatever the letter is.
pub spec fn mean_the_same(first: [Term], second: [Term]) -> Bool {
  every x: Fraction {
    sum_value(first, first.size, x) == sum_value(second, second.size, x)
  }
}

// Makes this the current line, by giving each symbol its own id. Returns the symbols in the order
// of those ids, each with the mark that it had before.
pub fn number_symbols(edit equation: Equation) -> List<Symbol> {
  claim mean_the_same(equation.left, old equation.left)
  claim mean_the_same(equation.right, old equation.right)
  claim equation.comparison == old equation.comparison

  var symbols = List<Symbol>()
  number_sum(edit equation.left, edit symbols)
  number_sum(edit equation.right, edit symbols)
  symbols
}

// Returns the ids in all the marks of these terms.
pub fn ids_in(terms: [Term]) -> List<SymbolId> { symbols_in(terms).flat_map(each => each.sources) }

// The same, for just the numbers and letters.
pub fn quantities_in(terms: [Term]) -> List<SymbolId> {
  symbols_in(terms).filter(each => each.kind.is_quantity()).flat_map(each => each.sources)
}

pub fn symbols_in(terms: [Term]) -> List<Symbol> {
  var symbols = List<Symbol>(), scratch = copy terms
  number_sum(edit scratch, edit symbols)
  symbols
}

fn number_sum(edit terms: [Term], edit symbols: List<Symbol>) {
  claim mean_the_same(terms, old terms)

  for edit term in terms { number_term(edit term, edit symbols) }
}

fn number_term(edit term: Term, edit symbols: List<Symbol>) {
  claim same_term(term, old term)

  number(edit term.sign, :sign, edit symbols)
  for edit factor in term.factors { number_factor(edit factor, edit symbols) }
}

fn number_factor(edit factor: Factor, edit symbols: List<Symbol>) {
  claim same_factor(factor, old factor)

  match edit factor {
    :number(digits) => number(edit digits.mark, :number, edit symbols)
    :letter(letter) => number(edit letter.mark, :letter, edit symbols)
    :group(group) => {
      number(edit group.open, :parenthesis, edit symbols)
      number_sum(edit group.terms, edit symbols)
      number(edit group.close, :parenthesis, edit symbols)
    }
    :quotient(quotient) => {
      number_sum(edit quotient.top, edit symbols)
      number(edit quotient.bar, :bar, edit symbols)
      number_sum(edit quotient.bottom, edit symbols)
    }
  }
}

fn number(edit mark: Mark, kind: Kind, edit symbols: List<Symbol>) {
  sources = replace(edit mark.ids, [symbols.size])
  symbols.push(Symbol { kind, sources })
}
