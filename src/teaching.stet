// What it means for a lesson to be right. Only claims use this.
import ./accounts { all_accounted_for }
import ./chapter { Chapter }
import ./equation { Equation, sum_text }
import ./fraction { Fraction }
import ./lesson { Lesson }
import ./solutions { Solutions, are_equal, order_of_sides, sum_value, truth }
import ./solver { is_finished }
import ./symbols { mean_the_same }
import ./trial { ends_at_numbers }
import ./wording { number_closing, number_verdict, ray_closing, ray_verdict }

pub spec fn teaches(lesson: Lesson, equation: Equation) -> Bool {
  opaque
  any solutions: Solutions { presents(lesson, equation, solutions) }
}

// True if the equation has these solutions, and every part of the lesson agrees with them.
pub spec fn presents(lesson: Lesson, equation: Equation, solutions: Solutions) -> Bool {
  original = lesson.original.equation
  solutions.solve(equation)
    and mean_the_same(original.left, equation.left)
    and mean_the_same(original.right, equation.right)
    and original.comparison == equation.comparison
    and lesson.chapters.size > 0
    and is_solving(lesson.chapters[0], solutions)
    and are_checks(lesson.chapters[1..], original, solutions)
    and gives_answer(lesson, solutions)
    and every chapter in lesson.chapters { all_accounted_for(lesson.original, chapter.steps) }
}

// Every line is shown with its own sign and has just these solutions, and the closing words say
// which they are.
pub spec fn is_solving(chapter: Chapter, solutions: Solutions) -> Bool {
  (every i in 0..chapter.steps.size {
    chapter.relation_after(i) == :states(chapter.steps[i].after.equation.comparison)
  })
    and (every step in chapter.steps { solutions.solve(step.after.equation) })
    and match solutions {
      :only(_) | :ray(_) => chapter.holds and chapter.closing.headline == "Solved"
      :no_number => not chapter.holds and chapter.closing.headline == "No solution"
      :every_number => chapter.holds and chapter.closing.headline == "Every number works"
    }
}

// An answer is always checked, and it's the answer that's tried. A ray is tried at its boundary,
// and then at the first whole number beyond that.
pub spec fn are_checks(chapters: [Chapter], original: Equation, solutions: Solutions) -> Bool {
  if solutions is :only(answer) {
    chapters.size == 1 and tries(chapters[0], original, answer)
  } else if solutions is :ray(ray) {
    chapters.size == 2
      and tries(chapters[0], original, ray.boundary)
      and any x: Fraction { ray.is_first_whole(x) and tries(chapters[1], original, x) }
  } else {
    every chapter in chapters {
      any x: Fraction { tries(chapter, original, x) }
    }
  }
}

// Every line has the values that the original's two sides have at x. It's a question until the
// end, where it's two plain numbers, with whichever of <, = and > is true of them. An equation
// has ≠ for < and >.
pub spec fn tries(chapter: Chapter, original: Equation, x: Fraction) -> Bool {
  truth(original, x) == some(chapter.holds)
    and order_of_sides(original, x) is some(order)
    and (every i in 0..chapter.steps.size - 1 {
      chapter.relation_after(i) == :asks(original.comparison)
    })
    and chapter.outcome == some(match order {
      :level => :states(:equal)
      _ if original.comparison is :equal => :differs
      :below => :states(:less)
      :above => :states(:greater)
    })
    and ends_at_numbers(original, chapter.steps)
    and every step in chapter.steps { has_same_sides(step.after.equation, original, x) }
}

pub spec fn has_same_sides(line: Equation, original: Equation, x: Fraction) -> Bool {
  are_equal(
    sum_value(line.left, line.left.size, x),
    sum_value(original.left, original.left.size, x),
  ) == some(true)
    and are_equal(
      sum_value(line.right, line.right.size, x),
      sum_value(original.right, original.right.size, x),
    ) == some(true)
}

// The solving ends at a line that the solutions can be read from, and the last scene gives them.
// The closing words, the verdict and the number line write the number just as that line does.
spec fn gives_answer(lesson: Lesson, solutions: Solutions) -> Bool {
  last = if lesson.chapters.first() is some(solving) and solving.steps.last() is some(step) {
    step.after
  } else {
    lesson.original
  }

  letter = lesson.original.equation.letter() else 'x'
  numeral = sum_text(last.equation.right)
  closing = lesson.chapters.first()?.closing
  is_finished(last.equation, solutions) and match solutions {
    :only(_) => lesson.answer == :line(last)
      and closing?.detail == number_closing(letter, numeral)
      and lesson.verdict == number_verdict(letter, numeral)
    :ray(ray) => lesson.answer == :line(last)
      and closing?.detail == ray_closing(letter, ray, numeral)
      and lesson.verdict == ray_verdict(letter, ray, numeral)
      and if lesson.number_line is some(line) { line.label == numeral }
    :no_number =>
      lesson.answer == :words("No solution") and lesson.verdict == "There is no solution"
    :every_number =>
      lesson.answer == :words("Every number") and lesson.verdict == "Every number is a solution"
  }
}
