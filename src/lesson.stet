// Everything that a student is shown, in order: the solving, the checks and the verdict.
import ./accounts { all_accounted_for, announces_turn }
import ./chapter { Caption, Chapter }
import ./comparison { Comparison }
import ./equation { Equation, sum_text }
import ./fraction { Fraction }
import ./number_line { NumberLine }
import ./ray { Ray }
import ./solutions { Solutions, sum_value, truth }
import ./solver
import ./step { Stage }
import ./teaching { are_checks, has_same_sides, is_solving, presents, teaches, tries }
import ./trial { Trial, ends_at_numbers, has_sides }
import ./value { compare_alike }
import ./working { Working }

part proofs/lesson

// The line that gives the solutions, or a few words if they're none or all of the numbers.
pub type Answer = line(Stage) | words(Text)

pub data Lesson {
  original: Stage,
  chapters: List<Chapter>,
  answer: Answer,
  number_line: NumberLine?,  // only for an inequality
  verdict: Text,
}

pub fn Lesson.new(equation: Equation, as_decimal: Bool = false) -> Lesson {
  claim teaches(result, equation)

  // Whatever has a letter is checked.
  claim if result.original.equation.letter() is not none { result.chapters.size > 1 }

  // Nobody is told that there's no solution when there's one, or that a number works when it
  // doesn't.
  claim if result.answer is :words(words) {
    every x: Fraction {
      if truth(equation, x) == some(true) {
        words != "No solution"
      } else {
        words != "Every number"
      }
    }
  }

  // The sign never changes from one line of the solving to the next, unless the caption says so.
  claim result.chapters.first() is some(chapter) and every i in 0..chapter.steps.size {
    before = if i == 0 { equation } else { chapter.steps[i - 1].after.equation }
    announces_turn(before.comparison, chapter.steps[i])
  }

  // An inequality has a number line, which shows just the numbers that make it true.
  claim if result.number_line is some(line) {
    every x: Fraction { truth(equation, x) == some(line.includes(x)) }
  } else {
    equation.comparison is :equal
  }

  working = solver.solve(equation, as_decimal)
  letter = working.first.equation.letter()

  // Whatever gives the answer copies it from the last line, so that it's always written one way.
  numeral = sum_text(working.last().equation.right)
  chapters: List<Chapter> = [solving(working, letter else 'x', numeral)] + checks(working, letter)

  (answer, verdict): (Answer, Text) = match working.solutions {
    :only(_) => (:line(working.last()), only_solution(letter else 'x', numeral))
    :ray(ray) => (:line(working.last()), ray_of_solutions(letter else 'x', ray, numeral))
    :no_number => (:words("No solution"), "There is no solution")
    :every_number => (:words("Every number"), "Every number is a solution")
  }

  number_line: NumberLine? = if equation.is_inequality() {
    NumberLine.of(working.solutions, numeral)
  } else {
    none
  }

  spec solutions = working.solutions
  lesson = Lesson { original: working.first, chapters, answer, number_line, verdict }
  prove presents(lesson, equation, solutions)
  lesson
}

pub fn only_solution(letter: Char, numeral: Str) -> Text {
  "The only solution is {letter} = {numeral}"
}

pub fn ray_of_solutions(letter: Char, ray: Ray, numeral: Str) -> Text {
  interval = ray.interval(numeral)
  "The solutions are {letter} {ray.comparison.sign} {numeral}, the interval {interval}"
}

pub fn has_to_be(letter: Char, numeral: Str) -> Text { "{letter} has to be {numeral}" }

pub fn has_to_be_on(letter: Char, ray: Ray, numeral: Str) -> Text {
  "{letter} has to be {ray.comparison.words} {numeral}"
}

fn solving(working: Working, letter: Char, numeral: Str) -> Chapter {
  claim is_solving(result, working.solutions)
  claim if working.solutions is :only(_) { result.closing.detail == has_to_be(letter, numeral) }
  claim if working.solutions is :ray(ray) {
    result.closing.detail == has_to_be_on(letter, ray, numeral)
  }

  last = working.last().equation.text()
  goal = if working.first.equation.is_inequality() {
    "the inequality true"
  } else {
    "the two sides equal"
  }

  Chapter {
    title: "Solve for {letter}",
    opening: Caption {
      headline: "Solve for {letter}",
      detail: "find every number that makes {goal}",
    },
    steps: working.steps,
    outcome: none,
    holds: working.solutions is not :no_number,
    closing: match working.solutions {
      :only(_) => Caption { headline: "Solved", detail: has_to_be(letter, numeral) }
      :ray(ray) => Caption { headline: "Solved", detail: has_to_be_on(letter, ray, numeral) }
      :no_number => Caption {
        headline: "No solution",
        detail: "{last} is false, whatever {letter} is",
      }
      :every_number => Caption {
        headline: "Every number works",
        detail: "{last} is true, whatever {letter} is",
      }
    },
  }
}

// An answer is checked by trying it, and a ray at its boundary and just inside. The other verdicts
// take two trials as well: the gap between two linear sides changes at a steady rate, so if it's
// the same twice, it's always the same.
fn checks(working: Working, letter: Char?) -> List<Chapter> {
  claim are_checks(result, working.first.equation, working.solutions)
  claim if letter is not none { result.size > 0 }
  claim every chapter in result { all_accounted_for(working.first, chapter.steps) }

  values: List<Fraction> = match working.solutions {
    :only(answer) => [answer]
    :ray(ray) => [ray.boundary, ray.first_whole()]
    _ if letter is none => return []
    else => [Fraction.from_int(1), Fraction.from_int(2)]
  }

  comparison = working.first.equation.comparison
  var chapters = List<Chapter>(), gaps = List<Fraction>()
  for done, x in values {
    // Each chapter so far tries its own value.
    invariant chapters.size == done
    invariant every i in 0..done { tries(chapters[i], working.first.equation, values[i]) }

    trial = Trial.new(working.first, x)
    closing = if comparison is :equal {
      equation_closing(trial, done, working.solutions)
    } else {
      inequality_closing(trial, comparison, done, working.solutions)
    }

    chapter = check(trial, comparison, letter else 'x', closing)
    proof shows_trial(chapter, trial, working.first.equation)
    chapters.push(chapter)
    gaps.push(trial.gap())
  }

  if not bears_out(gaps, comparison, working.solutions) {
    panic("the check disagrees with the solution")
  }

  chapters
}

fn check(trial: Trial, comparison: Comparison, letter: Char, take closing: Caption) -> Chapter {
  order = trial.order()
  holds = comparison.allows(order)
  original = if comparison is :equal { "equation" } else { "inequality" }
  Chapter {
    title: "Check {letter} = {trial.x}",
    opening: Caption { headline: "Check", detail: "try {trial.x} in the original {original}" },
    steps: trial.steps,
    outcome: if comparison is :equal and not holds { :differs } else { :states(order.comparison) },
    closing,
    holds,
  }
}

fn equation_closing(trial: Trial, index: Size, solutions: Solutions) -> Caption {
  is_equal = trial.gap().is_zero()
  outcome = if is_equal {
    "both sides come to {trial.left}"
  } else {
    "the sides differ by {trial.gap().abs()}"
  }

  if solutions is :only(_) {
    Caption { headline: "It checks out", detail: outcome }
  } else if index == 0 {
    Caption {
      headline: "{trial.x} {if is_equal { "works" } else { "doesn't work" }}",
      detail: outcome,
    }
  } else {
    Caption {
      headline: "{trial.x} {if is_equal { "works too" } else { "doesn't work either" }}",
      detail: "{outcome}, and in a linear equation, a gap that's the same twice never changes",
    }
  }
}

fn inequality_closing(
  trial: Trial,
  comparison: Comparison,
  index: Size,
  solutions: Solutions,
) -> Caption {
  holds = comparison.allows(trial.order())
  var detail =
    "{trial.left} {comparison.sign} {trial.right} is {if holds { "true" } else { "false" }}"
  if index > 0 and solutions is not :ray(_) {
    detail += ", and the gap between the sides never changes"
  }

  Caption { headline: "{trial.x} {if holds { "works" } else { "doesn't work" }}", detail }
}

fn bears_out(gaps: [Fraction], comparison: Comparison, solutions: Solutions) -> Bool {
  holds = gaps.map(gap => comparison.allows(gap.order(Fraction.from_int(0))))
  if solutions is :ray(_) {
    return gaps[0].is_zero() and not gaps[1].is_zero() and holds[1]
  }

  gaps.all(gap => gap == gaps[0]) and holds[0] == (solutions is not :no_number)
}
