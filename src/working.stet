// The lines of a solution. A step gets in only if it keeps the solutions and accounts for every
// term, so a mistake in a rule stops the program before a student can see it.
import ./accounts { all_accounted_for, objection }
import ./equation { Equation }
import ./solutions { Solutions, solutions_of }
import ./step { Change, Stage, Step }
import ./symbols { mean_the_same }

pub type Working {
  pub readonly first: Stage,
  pub readonly steps: List<Step>,
  pub readonly solutions: Solutions,
}
  claim @solutions.solve(@first.equation)
  claim every step in @steps { @solutions.solve(step.after.equation) }
  claim all_accounted_for(@first, @steps)

// The equation has to be one that the parser accepts.
pub fn Working.new(equation: Equation) -> Working {
  claim result.solutions.solve(equation)
  claim mean_the_same(result.first.equation.left, equation.left)
  claim mean_the_same(result.first.equation.right, equation.right)
  claim result.first.equation.comparison == equation.comparison

  solutions = solutions_of(equation) else panic("the equation is linear, with no zero divisor")
  Working { first: Stage.new(equation), steps: [], solutions }
}

pub fn Working.last(self) -> read Stage {
  if @steps.last() is some(step) { step.after } else { @first }
}

pub fn Working.apply(edit self, take change: Change) {
  claim @solutions == old @solutions and @first == old @first

  step = Step.new(change)
  if solutions_of(step.after.equation) != @solutions { panic("a step changed the solutions") }
  if objection(@last(), step) is some(reason) { panic("a step was refused: {reason.message}") }
  @steps.push(step)
}
