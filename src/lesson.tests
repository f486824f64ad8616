import ./parser
import ./samples { Expression }

fn expect_progress(first: Stage, steps: [Step]) {
  lines = [first.equation.text()] + steps.map(step => step.after.equation.text())
  for i in 1..lines.size { expect lines[i] != lines[i - 1] }
}

test "every step changes the printed line" (left: Expression, right: Expression) {
  lesson = Lesson.new(parser.parse("{left.typed()} = {right.typed()}"))
  for chapter in lesson.chapters { expect_progress(lesson.original, chapter.steps) }

  // Few generated equations have a negative answer, so each is checked with every kind of number.
  for (top, bottom) in [(0, 1), (2, 1), (-2, 1), (2, 3), (-2, 3)] {
    x = Fraction.from_int(top).over(Fraction.from_int(bottom)) else panic("no bottom is zero")
    expect_progress(lesson.original, Trial.new(lesson.original, x).steps)
  }
}
