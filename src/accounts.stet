// Checks that a step's captions cover all that it does. It compares the two lines themselves, and
// uses none of the rules that made them.
import ./canceling { really_cancels }
import ./comparison { Comparison }
import ./equation { Equation, Factor, SymbolId, Term }
import ./fraction { Fraction }
import ./step { Move, Stage, Step }
import ./symbols { Symbol }

pub table Objection | message: Str {
  no_caption        | "it has no caption"
  bad_ids           | "it names a symbol that isn't there, or that isn't its own"
  appeared          | "a symbol appeared from nowhere"
  vanished          | "a symbol vanished without a caption"
  does_not_cancel   | "what's struck out doesn't cancel"
  changed           | "a symbol changed or moved without a caption"
  wrong_turn        | "the sign of comparison doesn't do what the caption says"
}

// True if each step passes `objection`, from the line that the one before it led to.
pub spec fn all_accounted_for(first: Stage, steps: [Step]) -> Bool {
  every i in 0..steps.size {
    objection(if i == 0 { first } else { steps[i - 1].after }, steps[i]) is none
  }
}

// True if the step keeps this sign, or else turns it round with a caption that says so.
pub spec fn announces_turn(before: Comparison, step: Step) -> Bool {
  after = step.after.equation.comparison
  after == before
    or (after == before.turned
      and step.actions.first() is some(action)
      and says_turn(action.words, before, after))
}

// Returns none if a student could follow every symbol from the line before through this step.
pub fn objection(before: Stage, step: Step) -> Objection? {
  claim if result is none { announces_turn(before.equation.comparison, step) }

  if step.actions.is_empty() or step.actions.any(action => action.words.is_blank()) {
    return :no_caption
  }

  if not explains_sign(before.equation.comparison, step) { return :wrong_turn }

  ledger = Ledger.of(before, step) else return :bad_ids
  if not ledger.explains_arrivals(step) { return :appeared }
  if not ledger.explains_departures(before, step) { return :vanished }
  if not ledger.explains_changes(step) { return :changed }
  if not really_cancels(before.equation, step.actions) or ledger.revives_struck() {
    return :does_not_cancel
  }

  none
}

// A turn is the doing of the step's first action. No caption tells of one that doesn't happen.
fn explains_sign(before: Comparison, step: Step) -> Bool {
  after = step.after.equation.comparison
  if after == before {
    return not step.actions.any(action => action.words.contains(" turns into "))
  }

  after == before.turned and says_turn(step.actions[0].words, before, after)
}

fn says_turn(words: Str, before: Comparison, after: Comparison) -> Bool {
  words.ends_with(" {before.sign} turns into {after.sign}")
}

// What the step says of one symbol in the line before. A bystander is in no action.
data Entry { action: Size? = none, is_struck: Bool = false, heirs: List<SymbolId> = [] }

// `entries` and `old_line` go by the ids of the line before, and `new_line` by those of the next.
type Ledger { entries: List<Entry>, old_line: List<Sight>, new_line: List<Sight> }

fn Ledger.of(before: Stage, step: Step) -> Ledger? {
  var entries = List.filled(before.symbols.size, Entry {})
  for index, action in step.actions {
    for id in action.symbols {
      edit entry = try entries.get(id)
      if entry.action is some(other) and other != index { return none }
      entry.action = index
    }

    for id in action.canceled {
      edit entry = try entries.get(id)
      if entry.action != index { return none }
      entry.is_struck = true
    }
  }

  for heir, symbol in step.after.symbols {
    for id in symbol.sources {
      edit entry = try entries.get(id)
      if entry.heirs.last() != heir { entry.heirs.push(heir) }
    }
  }

  Ledger { entries, old_line: sights(before.equation), new_line: sights(step.after.equation) }
}

// Only punctuation comes from nowhere, and the one number that a move may bring in.
fn Ledger.explains_arrivals(self, step: Step) -> Bool {
  var newcomers = List<Face>()
  for id, symbol in step.after.symbols {
    sources = symbol.sources.map(source => @old_line[source].face)
    is_explained = match @new_line[id].face {
      :plus | :parenthesis | :bar => true
      :minus => not sources.is_empty()
      :letter(_) => sources.has(@new_line[id].face)
      :number(_, _) if sources.is_empty() => {
        newcomers.push(@new_line[id].face)
        step.move.brings_new_numbers
      }
      :number(_, _) => sources.all(face => face is :number(_, _) | :letter(_))
    }

    if not is_explained { return false }
  }

  newcomers.all(face => face == newcomers[0])
}

// A number or a letter goes on as one, unless it's struck out. Other bystanders go on too, but for
// the parentheses and plus signs that multiplying out does away with.
fn Ledger.explains_departures(self, before: Stage, step: Step) -> Bool {
  every id, entry in @entries {
    if before.symbols[id].kind.is_quantity() {
      entry.is_struck or entry.heirs.any(heir => step.after.symbols[heir].kind.is_quantity())
    } else {
      entry.action is not none
        or not entry.heirs.is_empty()
        or (step.move is :distribute and @old_line[id].face is :plus | :parenthesis)
    }
  }
}

// Bystanders keep their order, aren't copied, and look as they did. All else is an action's doing.
fn Ledger.explains_changes(self, step: Step) -> Bool {
  heirs = @entries.filter(entry => entry.action is none).flat_map(entry => entry.heirs)
  (every i in 1..heirs.size { heirs[i - 1] < heirs[i] })
    and @entries.all(entry => entry.action is not none or entry.heirs.size <= 1)
    and every id, symbol in step.after.symbols {
      symbol.sources.is_empty()
        or (symbol.sources is [source] and @old_line[source] == @new_line[id])
        or @is_made_by_action(symbol, step.move)
    }
}

// Multiplying out may flip a bystander's sign, as in −(x − 2). Anything else comes wholly from one
// action, unless it's the zero that's left when all its sources cancel.
fn Ledger.is_made_by_action(self, symbol: Symbol, move: Move) -> Bool {
  if symbol.kind is :sign and move is :distribute {
    return symbol.sources.any(id => @entries[id].action is not none)
      and symbol.sources.all(id => @old_line[id].face is :plus | :minus)
  }

  action = @entries[symbol.sources[0]].action else return false
  symbol.sources.all(id => @entries[id].action == action)
    or symbol.sources.all(id => @entries[id].is_struck)
}

// What's struck out is gone, though it may leave a zero behind.
fn Ledger.revives_struck(self) -> Bool {
  @entries.any(entry => entry.is_struck and entry.heirs.any(heir => not @new_line[heir].is_zero()))
}

type Face = plus | minus | number(Fraction, places: Size) | letter(Char) | parenthesis | bar

// A place divides if it's under an odd number of fraction bars.
data Place { is_on_left: Bool, divides: Bool = false }

// What a student sees of one symbol.
data Sight { face: Face, place: Place }

fn Sight.is_zero(self) -> Bool { @face is :number(value, _) and value.is_zero() }

// Returns them in reading order, which is the order of their ids.
fn sights(line: Equation) -> List<Sight> {
  var seen = List<Sight>()
  see_sum(line.left, Place { is_on_left: true }, edit seen)
  see_sum(line.right, Place { is_on_left: false }, edit seen)
  seen
}

fn see_sum(terms: [Term], place: Place, edit seen: List<Sight>) {
  for term in terms {
    seen.push(Sight { face: if term.negative { :minus } else { :plus }, place })
    for factor in term.factors { see_factor(factor, place, edit seen) }
  }
}

fn see_factor(factor: Factor, place: Place, edit seen: List<Sight>) {
  match factor {
    :number(number) => seen.push(Sight { face: :number(number.value, number.places), place })
    :letter(letter) => seen.push(Sight { face: :letter(letter.name), place })
    :group(group) => {
      seen.push(Sight { face: :parenthesis, place })
      see_sum(group.terms, place, edit seen)
      seen.push(Sight { face: :parenthesis, place })
    }
    :quotient(quotient) => {
      see_sum(quotient.top, place, edit seen)
      seen.push(Sight { face: :bar, place })
      see_sum(quotient.bottom, Place { ..place, divides: not place.divides }, edit seen)
    }
  }
}
