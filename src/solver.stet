// Chooses the steps, in the order that they're usually taught.
import ./balance
import ./equation { Equation }
import ./fraction { Fraction }
import ./simplify { Rule }
import ./solutions { truth }
import ./step { Change }
import ./working { Working }

// Works until the equation is the letter and its value, or is two plain numbers.
pub fn solve(equation: Equation) -> Working {
  claim result.solutions.solve(equation)

  // A student who puts the answer back in is never let down.
  claim if result.solutions is :only(answer) { truth(equation, answer) == some(true) }

  // No line gains or loses a solution, or divides by zero.
  claim every step in result.steps {
    every x: Fraction {
      truth(step.after.equation, x) == some(truth(equation, x) == some(true))
    }
  }

  var working = Working.new(equation)
  while next_change(working.last().equation) is some(change) { working.apply(change) }
  working
}

// Each rule relies on those before it having nothing left to do.
fn next_change(equation: Equation) -> Change? {
  Rule.rewrite_decimals.apply(equation)
    else Rule.work_out.apply(equation)
    else Rule.cancel.apply(equation)
    else Rule.combine_inside.apply(equation)
    else balance.clear_fractions(equation)
    else Rule.distribute.apply(equation)
    else Rule.combine.apply(equation)
    else balance.collect_letters(equation)
    else balance.collect_numbers(equation)
    else balance.isolate_letter(equation)
    else balance.put_letter_first(equation)
}
