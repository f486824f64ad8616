// Everything that a student is shown, in order: the solving, the checks and the verdict.
import ./equation { Equation }
import ./fraction { Fraction }
import ./solutions { Solutions }
import ./solver
import ./step { Stage, Step }
import ./trial { Trial }
import ./working { Working }

// What stands between a line's two sides.
pub table Relation | sign: Str {
  equals           | "="
  to_check         | "≟"
  differs          | "≠"
}

pub data Caption { headline: Text, detail: Text }

// A run of steps from the original equation.
pub data Chapter {
  title: Text,
  opening: Caption,
  steps: List<Step>,
  along_the_way: Relation,
  at_the_end: Relation,
  closing: Caption,
  holds: Bool,  // false if it ends with two sides that can't be equal
}

// The relation in the line that the step at `index` leads to.
pub fn Chapter.relation_after(self, index: Size) -> Relation {
  if index == @steps.size - 1 { @at_the_end } else { @along_the_way }
}

// The line that gives the one solution, or a few words if there isn't just one.
pub type Answer = line(Stage) | words(Text)

pub data Lesson { original: Stage, chapters: List<Chapter>, answer: Answer, verdict: Text }

pub fn Lesson.new(equation: Equation) -> Lesson {
  working = solver.solve(equation)
  letter = working.first.equation.letter()
  var chapters: List<Chapter> = [solving(working, letter else 'x')]
  if letter is some(name) { chapters += checks(working, name) }

  (answer, verdict): (Answer, Text) = match working.solutions {
    :only(value) => (:line(working.last()), "The only solution is {letter else 'x'} = {value}")
    :no_number => (:words("No solution"), "There is no solution")
    :every_number => (:words("Every number"), "Every number is a solution")
  }

  Lesson { original: working.first, chapters, answer, verdict }
}

fn solving(working: Working, letter: Char) -> Chapter {
  last = working.last().equation.text()
  Chapter {
    title: "Solve for {letter}",
    opening: Caption {
      headline: "Solve for {letter}",
      detail: "find every number that makes the two sides equal",
    },
    steps: working.steps,
    along_the_way: :equals,
    at_the_end: :equals,
    holds: working.solutions is not :no_number,
    closing: match working.solutions {
      :only(answer) => Caption { headline: "Solved", detail: "{letter} has to be {answer}" }
      :no_number => Caption {
        headline: "No solution",
        detail: "{last} is false, whatever {letter} is",
      }
      :every_number => Caption {
        headline: "Every number works",
        detail: "{last} is true, whatever {letter} is",
      }
    },
  }
}

// An answer is checked by trying it. The other verdicts take two trials: the gap between the sides
// of a linear equation changes at a steady rate, so if it's the same twice, it's always the same.
fn checks(working: Working, letter: Char) -> List<Chapter> {
  values: List<Fraction> = if working.solutions is :only(answer) {
    [answer]
  } else {
    [Fraction.from_int(1), Fraction.from_int(2)]
  }

  trials = values.map(x => Trial.new(working.first, x))
  if not bears_out(trials, working.solutions) { panic("the check disagrees with the solution") }

  var chapters = List<Chapter>()
  for index, trial in trials {
    is_equal = trial.gap().is_zero()
    outcome = if is_equal {
      "both sides come to {trial.left}"
    } else {
      "the sides differ by {trial.gap().abs()}"
    }

    closing = if working.solutions is :only(_) {
      Caption { headline: "It checks out", detail: outcome }
    } else if index == 0 {
      Caption {
        headline: "{trial.x} {if is_equal { "works" } else { "doesn't work" }}",
        detail: outcome,
      }
    } else {
      Caption {
        headline: "{trial.x} {if is_equal { "works too" } else { "doesn't work either" }}",
        detail: "{outcome}, and in a linear equation, a gap that's the same twice never changes",
      }
    }

    chapters.push(Chapter {
      title: "Check {letter} = {trial.x}",
      opening: Caption { headline: "Check", detail: "try {trial.x} in the original equation" },
      steps: trial.steps,
      along_the_way: :to_check,
      at_the_end: if is_equal { :equals } else { :differs },
      closing,
      holds: is_equal,
    })
  }

  chapters
}

fn bears_out(trials: [Trial], solutions: Solutions) -> Bool {
  gap = trials[0].gap()
  trials.all(trial => trial.gap() == gap) and gap.is_zero() == (solutions is not :no_number)
}

pub fn Lesson.text(self) -> Text {
  var text = ""
  for chapter in @chapters {
    text.add("{chapter.title}\n      {@original.equation.text()}\n")
    for index, step in chapter.steps {
      text.add("  {step.move.headline}: {step.caption()}.\n")
      text.add("      {step.after.equation.text(chapter.relation_after(index).sign)}\n")
    }

    text.add("  {chapter.closing.headline}: {chapter.closing.detail}.\n\n")
  }

  text + "{@verdict}.\n"
}
