// What was typed, as far as it affects how a lesson is worded.
import ./chapter { Relation }
import ./comparison { Comparison, Order }
import ./equation { Equation }

// `goal` is what a solution makes of it.
pub table ProblemKind | noun: Str    | goal: Str             | has_number_line: Bool {
  equation            | "equation"   | "the two sides equal" | false
  inequality          | "inequality" | "the inequality true" | true
}

// What a check ends with, between two numbers in this order.
pub fn ProblemKind.outcome(self, order: Order) -> Relation {
  match (self, order) {
    (:equation, :below | :above) => :differs
    (:equation, :level) | (:inequality, _) => :states(order.comparison)
  }
}

// If it has no letter, the captions call the unknown x.
pub data Problem { comparison: Comparison, letter: Char, has_letter: Bool }

pub fn Problem.of(equation: Equation) -> Problem {
  letter = equation.letter()
  Problem {
    comparison: equation.comparison,
    letter: letter else 'x',
    has_letter: letter is not none,
  }
}

pub fn Problem.kind(self) -> ProblemKind {
  if @comparison is :equal { :equation } else { :inequality }
}
