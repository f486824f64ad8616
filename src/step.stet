// One captioned step from a line to the next, with a record of where each symbol went.
import ./equation { Equation, SymbolId }
import ./symbols { Symbol, mean_the_same, number_symbols }

pub table Move     | headline: Str                       | brings_new_numbers: Bool {
  rewrite_decimals | "Write the decimals as fractions"   | false
  work_out         | "Multiply and divide"               | false
  cancel           | "Cancel what adds up to zero"       | false
  combine          | "Combine like terms"                | false
  distribute       | "Multiply out the parentheses"      | false
  clear_fractions  | "Clear the fractions"               | true
  collect_letters  | "Collect the unknown on one side"   | false
  collect_numbers  | "Move the number to the other side" | false
  divide           | "Divide to leave the unknown alone" | false
  change_signs     | "Change the signs"                  | false
  swap_sides       | "Swap the sides"                    | false
  write_as_decimal | "Write the answer as a decimal"     | false
  substitute       | "Put the number in"                 | false
  evaluate_inside  | "Work out the insides first"        | false
  evaluate_terms   | "Work out each term"                | false
  add_up           | "Add up each side"                  | false
}

// One thing that a step does. The ids are those of the line before the step.
pub data Action {
  words: Text,                    // its part of the caption
  symbols: List<SymbolId>,        // the symbols that it's about
  canceled: List<SymbolId> = [],  // those of them that are struck out
}

// What a rule proposes. The marks in its equation refer to the line that the rule was given.
pub data Change { move: Move, actions: List<Action>, equation: Equation }

// A numbered line.
pub data Stage { equation: Equation, symbols: List<Symbol> }

pub fn Stage.new(take equation: Equation) -> Stage {
  claim mean_the_same(result.equation.left, (old equation).left)
  claim mean_the_same(result.equation.right, (old equation).right)
  claim result.equation.comparison == (old equation).comparison

  symbols = number_symbols(edit equation)
  Stage { equation, symbols }
}

pub data Step { move: Move, actions: List<Action>, after: Stage }

pub fn Step.new(take change: Change) -> Step {
  Step { move: change.move, actions: take change.actions, after: Stage.new(take change.equation) }
}

pub fn Step.caption(self) -> Text { @actions.map(action => action.words).join("; ") }

// Returns the position of the action that each symbol takes part in, if it's in one.
pub fn Step.actions_by_symbol(self) -> Map<SymbolId, Size> {
  var action_of = Map<SymbolId, Size>()
  for index, action in @actions {
    for id in action.symbols { action_of[id] = index }
  }

  action_of
}
