// A term seen as one number times the rest, and the shortest way to write that.
import ./equation {
  Factor, Group, Mark, Number, Quotient, SymbolId, Term, has_letter, whole_number,
}
import ./fraction { Fraction }
import ./symbols { quantities_in }

pub data Product {
  coefficient: Fraction,
  rest: Factor? = none,  // the letter, or a group of several terms that has it
  signs: List<SymbolId> = [],
  bars: List<SymbolId> = [],
  above: List<Number> = [],  // the numbers that multiply
  below: List<Number> = [],  // the numbers that divide
}

// Returns none if the term has a sum of plain numbers, which has to be added up first.
pub fn Product.of(term: Term) -> Product? {
  var product = Product { coefficient: Fraction.from_int(1) }
  if product.absorb(term, divides: false) { product } else { none }
}

fn Product.absorb(edit self, term: Term, divides: Bool) -> Bool {
  @signs.extend(term.sign.ids)
  if term.negative { @coefficient = @coefficient.negated() }
  for factor in term.factors {
    match factor {
      :number(number) => @absorb_number(number, divides)
      :letter(_) => @rest = factor
      :group(group) => if not @absorb_group(group, divides) { return false }
      :quotient(quotient) => {
        @bars.extend(quotient.bar.ids)
        if not @absorb_group(Group { terms: quotient.top }, divides) { return false }
        if not @absorb_group(Group { terms: quotient.bottom }, not divides) { return false }
      }
    }
  }

  true
}

fn Product.absorb_number(edit self, number: Number, divides: Bool) {
  if divides {
    @coefficient = @coefficient.over(number.value) else panic("no denominator is zero")
    @below.push(number)
  } else {
    @coefficient = @coefficient.times(number.value)
    @above.push(number)
  }
}

fn Product.absorb_group(edit self, group: Group, divides: Bool) -> Bool {
  if group.terms is [only] { return @absorb(only, divides) }
  if not has_letter(group.terms) { return false }
  @rest = :group(group)
  true
}

fn ids_of(numbers: [Number]) -> List<SymbolId> { numbers.flat_map(number => number.mark.ids) }

// Takes out the numbers that the product can do without, and returns their ids: those that are both
// above and below the bar, or all of them if they multiply the rest by one.
pub fn Product.cancel_numbers(edit self) -> List<SymbolId> {
  var canceled = List<SymbolId>()
  if @rest is not none and @coefficient.abs().is_one() {
    return ids_of(replace(edit @above, []) + replace(edit @below, []))
  }

  for low in reverse 0..@below.size {
    // A plain number needs something left above the bar, as the 1 in 3/3 does.
    if @rest is none and @above.size == 1 { break }
    high = @above.find_where(number => number.value == @below[low].value) else continue
    canceled.extend(ids_of([@above.remove(high), @below.remove(low)]))
  }

  canceled
}

// Writes the product in its shortest form, such as 5, x, 2x/3 or (x + 1)/2.
pub fn Product.term(self) -> Term {
  (above, below) = (ids_of(@above), ids_of(@below))
  sign = Mark { ids: @signs }
  if @coefficient.is_zero() {
    rest = if @rest is some(factor) { quantities_in([Term { factors: [factor] }]) } else { [] }
    zero = whole_number(@coefficient.top, Mark { ids: above + below + rest })
    return Term { sign, factors: [zero] }
  }

  (top, bottom) = (@coefficient.top.abs(), @coefficient.bottom)
  shows_top = @rest is none or top.to_int() != 1
  var factors = List<Factor>()
  if shows_top {
    ids = if @coefficient.is_whole() { above + below } else { above }
    factors.push(whole_number(top, Mark { ids }))
  }

  if @rest is some(rest) { factors.push(rest) }

  if not @coefficient.is_whole() {
    denominator = whole_number(bottom, Mark { ids: if shows_top { below } else { above + below } })
    quotient = Quotient {
      top: equation.as_sum(factors),
      bar: Mark { ids: @bars },
      bottom: [Term { factors: [denominator] }],
    }

    factors = [:quotient(quotient)]
  }

  Term { sign, negative: @coefficient.is_negative(), factors }
}

// True if the term is this product with nothing left to work out. Both 2x/3 and (2/3)x are.
pub fn Product.is_shortest(self, term: Term) -> Bool {
  written = term.text()
  if written == @term().text() { return true }
  rest = @rest else return false
  if @coefficient.is_whole() { return false }

  var fraction_first = Product { coefficient: @coefficient }.term()
  fraction_first.factors.push(rest)
  written == fraction_first.text()
}

// Writes a number as a term, all of whose digits come from `sources`.
pub fn number_term(value: Fraction, sign: Mark, sources: [SymbolId]) -> Term {
  part = Number { mark: Mark { ids: copy sources }, value }
  below: List<Number> = if value.is_whole() { [] } else { [part] }
  Product { coefficient: value, signs: sign.ids, above: [part], below }.term()
}
