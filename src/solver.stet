// Chooses the steps, in the order that they're usually taught.
import ./balance
import ./decimal { write_as_decimal }
import ./equation { Equation, Term, is_plain_number }
import ./fraction { Fraction }
import ./simplify
import ./solutions { Solutions, truth }
import ./step { Change }
import ./symbols { mean_the_same }
import ./working { Working }

// Works until the equation is the letter and its value, or is two plain numbers.
pub fn solve(equation: Equation, as_decimal: Bool = false) -> Working {
  claim result.solutions.solve(equation)

  // A student who puts the answer back in is never let down.
  claim if result.solutions is :only(answer) { truth(equation, answer) == some(true) }

  // No line gains or loses a solution, or divides by zero.
  claim every step in result.steps {
    every x: Fraction {
      truth(step.after.equation, x) == some(truth(equation, x) == some(true))
    }
  }

  claim mean_the_same(result.first.equation.left, equation.left)
  claim mean_the_same(result.first.equation.right, equation.right)
  claim result.first.equation.comparison == equation.comparison
  claim is_finished(result.last().equation, result.solutions)

  var working = Working.new(equation)
  while next_change(working.last().equation) is some(change) { working.apply(change) }
  if as_decimal and write_as_decimal(working.last().equation) is some(change) {
    working.apply(change)
  }

  if not is_finished(working.last().equation, working.solutions) {
    panic("the steps stopped short")
  }

  working
}

// True if the solutions can be read straight from this line.
pub fn is_finished(line: Equation, solutions: Solutions) -> Bool {
  match solutions {
    :only(_) | :ray(_) => line.left is [Term { negative: false, factors: [:letter(_)], .. }]
      and is_plain_number(line.right)
    :no_number | :every_number => line.is_two_numbers()
  }
}

// Each rule relies on those before it having nothing left to do.
fn next_change(equation: Equation) -> Change? {
  simplify.rewrite_decimals(equation)
    else simplify.work_out(equation)
    else simplify.cancel(equation)
    else simplify.combine_inside(equation)
    else balance.clear_fractions(equation)
    else simplify.distribute(equation)
    else simplify.combine(equation)
    else balance.collect_letters(equation)
    else balance.collect_numbers(equation)
    else balance.isolate_letter(equation)
    else balance.put_letter_first(equation)
}
