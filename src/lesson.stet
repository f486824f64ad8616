// Everything that a student is shown, in order: the solving, the checks and the verdict.
import ./accounts { announces_turn }
import ./chapter { Chapter }
import ./checking { checking_chapters }
import ./conclusion { Conclusion }
import ./equation { Equation }
import ./fraction { Fraction }
import ./number_line { NumberLine }
import ./problem { Problem }
import ./solutions { truth }
import ./solver
import ./step { Stage }
import ./teaching { is_solving, presents, teaches }
import ./wording
import ./working { Working }

// The line that gives the solutions, or a few words if they're none or all of the numbers.
pub type Answer = line(Stage) | words(Text)

pub data Lesson {
  original: Stage,
  chapters: List<Chapter>,
  answer: Answer,
  number_line: NumberLine?,  // only for an inequality
  verdict: Text,
}

pub fn Lesson.new(equation: Equation, as_decimal: Bool = false) -> Lesson {
  claim teaches(result, equation)

  // Whatever has a letter is checked.
  claim if result.original.equation.letter() is not none { result.chapters.size > 1 }

  // Nobody is told that there's no solution when there's one, or that a number works when it
  // doesn't.
  claim if result.answer is :words(words) {
    every x: Fraction {
      if truth(equation, x) == some(true) {
        words != "No solution"
      } else {
        words != "Every number"
      }
    }
  }

  // The sign never changes from one line of the solving to the next, unless the caption says so.
  claim result.chapters.first() is some(chapter) and every i in 0..chapter.steps.size {
    before = if i == 0 { equation } else { chapter.steps[i - 1].after.equation }
    announces_turn(before.comparison, chapter.steps[i])
  }

  // An inequality has a number line, which shows just the numbers that make it true.
  claim if result.number_line is some(line) {
    every x: Fraction { truth(equation, x) == some(line.includes(x)) }
  } else {
    equation.comparison is :equal
  }

  working = solver.solve(equation, as_decimal)
  problem = Problem.of(working.first.equation)
  conclusion = Conclusion.of(working.solutions, working.last().equation)
  chapters: List<Chapter> =
    [solving_chapter(working, problem, conclusion)] + checking_chapters(working, problem)
  answer: Answer = match conclusion {
    :only(_, _) | :ray(_, _) => :line(working.last())
    :no_number => :words("No solution")
    :every_number => :words("Every number")
  }

  spec solutions = working.solutions
  lesson = Lesson {
    original: working.first,
    chapters,
    answer,
    number_line: if problem.kind().has_number_line { NumberLine.of(conclusion) } else { none },
    verdict: wording.verdict(problem.letter, conclusion),
  }

  prove presents(lesson, equation, solutions)
  lesson
}

fn solving_chapter(working: Working, problem: Problem, conclusion: Conclusion) -> Chapter {
  proved require conclusion.solutions() == working.solutions
  claim is_solving(result, working.solutions)
  claim if conclusion is :only(_, numeral) {
    result.closing.detail == wording.number_closing(problem.letter, numeral)
  }

  claim if conclusion is :ray(ray, numeral) {
    result.closing.detail == wording.ray_closing(problem.letter, ray, numeral)
  }

  Chapter {
    title: wording.solving_title(problem),
    opening: wording.solving_opening(problem),
    steps: working.steps,
    outcome: none,
    closing: wording.solving_closing(problem.letter, conclusion, working.last().equation),
    holds: conclusion is not :no_number,
  }
}
