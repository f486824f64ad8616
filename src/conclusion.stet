// What the solving comes to, as it's told to the student.
import ./equation { Equation, sum_text }
import ./fraction { Fraction }
import ./ray { Ray }
import ./solutions { Solutions }

// `numeral` is the answer or the boundary as the solving's last line has it, which may be a
// decimal. Whatever gives the answer copies that, so that it's always written one way.
pub type Conclusion =
  | only(Fraction, numeral: Text)
  | ray(Ray, numeral: Text)
  | no_number
  | every_number

pub fn Conclusion.of(solutions: Solutions, last_line: Equation) -> Conclusion {
  match solutions {
    :only(answer) => :only(answer, sum_text(last_line.right))
    :ray(ray) => :ray(ray, sum_text(last_line.right))
    :no_number => :no_number
    :every_number => :every_number
  }
}

pub spec fn Conclusion.solutions(self) -> Solutions {
  match self {
    :only(answer, _) => :only(answer)
    :ray(ray, _) => :ray(ray)
    :no_number => :no_number
    :every_number => :every_number
  }
}
