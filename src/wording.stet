// The sentences that open and close a chapter, and the verdict. Each rule words its own step.
import ./chapter { Caption }
import ./comparison { Comparison }
import ./conclusion { Conclusion }
import ./equation { Equation }
import ./fraction { Fraction }
import ./problem { Problem }
import ./ray { Ray }
import ./solutions { Solutions }
import ./trial { Trial }

pub fn solving_title(problem: Problem) -> Text { "Solve for {problem.letter}" }

pub fn solving_opening(problem: Problem) -> Caption {
  Caption {
    headline: solving_title(problem),
    detail: "find every number that makes {problem.kind().goal}",
  }
}

pub fn solving_closing(letter: Char, conclusion: Conclusion, last_line: Equation) -> Caption {
  match conclusion {
    :only(_, numeral) => Caption { headline: "Solved", detail: number_closing(letter, numeral) }
    :ray(ray, numeral) => Caption { headline: "Solved", detail: ray_closing(letter, ray, numeral) }
    :no_number => Caption {
      headline: "No solution",
      detail: "{last_line.text()} is false, whatever {letter} is",
    }
    :every_number => Caption {
      headline: "Every number works",
      detail: "{last_line.text()} is true, whatever {letter} is",
    }
  }
}

pub fn number_closing(letter: Char, numeral: Str) -> Text { "{letter} has to be {numeral}" }

pub fn ray_closing(letter: Char, ray: Ray, numeral: Str) -> Text {
  "{letter} has to be {ray.comparison.words} {numeral}"
}

pub fn check_title(problem: Problem, x: Fraction) -> Text { "Check {problem.letter} = {x}" }

pub fn check_opening(problem: Problem, x: Fraction) -> Caption {
  Caption { headline: "Check", detail: "try {x} in the original {problem.kind().noun}" }
}

// `index` is the number of checks before this one.
pub fn check_closing(problem: Problem, trial: Trial, index: Size, solutions: Solutions) -> Caption {
  match problem.kind() {
    :equation => equation_check_closing(trial, index, solutions)
    :inequality => inequality_check_closing(trial, problem.comparison, index, solutions)
  }
}

fn equation_check_closing(trial: Trial, index: Size, solutions: Solutions) -> Caption {
  is_equal = trial.gap().is_zero()
  outcome = if is_equal {
    "both sides come to {trial.left}"
  } else {
    "the sides differ by {trial.gap().abs()}"
  }

  if solutions is :only(_) {
    Caption { headline: "It checks out", detail: outcome }
  } else if index == 0 {
    Caption {
      headline: "{trial.x} {if is_equal { "works" } else { "doesn't work" }}",
      detail: outcome,
    }
  } else {
    Caption {
      headline: "{trial.x} {if is_equal { "works too" } else { "doesn't work either" }}",
      detail: "{outcome}, and in a linear equation, a gap that's the same twice never changes",
    }
  }
}

fn inequality_check_closing(
  trial: Trial,
  comparison: Comparison,
  index: Size,
  solutions: Solutions,
) -> Caption {
  holds = comparison.allows(trial.order())
  var detail =
    "{trial.left} {comparison.sign} {trial.right} is {if holds { "true" } else { "false" }}"
  if index > 0 and solutions is not :ray(_) {
    detail += ", and the gap between the sides never changes"
  }

  Caption { headline: "{trial.x} {if holds { "works" } else { "doesn't work" }}", detail }
}

pub fn verdict(letter: Char, conclusion: Conclusion) -> Text {
  match conclusion {
    :only(_, numeral) => number_verdict(letter, numeral)
    :ray(ray, numeral) => ray_verdict(letter, ray, numeral)
    :no_number => "There is no solution"
    :every_number => "Every number is a solution"
  }
}

pub fn number_verdict(letter: Char, numeral: Str) -> Text {
  "The only solution is {letter} = {numeral}"
}

pub fn ray_verdict(letter: Char, ray: Ray, numeral: Str) -> Text {
  interval = ray.interval(numeral)
  "The solutions are {letter} {ray.comparison.sign} {numeral}, the interval {interval}"
}
