// Runs the checks of every subject on whole lessons, frame by frame, in the finished SVG.
import ./caption { expect_captioned }
import ./fixtures { Filmed, filmed, lesson_for }
import ./flight { expect_quantities_followed }
import ./footage { Footage, cues }
import ./joints { expect_joints_kept, expect_nothing_crossed_out }
import ./meeting { expect_clear_meetings }
import ./samples { Expression }
import ./sign { expect_sign_followed }

pub fn follow_step(footage: Footage) {
  expect_captioned(footage)
  expect_quantities_followed(footage)
  expect_joints_kept(footage)
  expect_nothing_crossed_out(footage)
  if footage.cue.step.move is :cancel { expect_clear_meetings(footage) }
  if footage.cue.is_solving { expect_sign_followed(footage) }
}

// With the decimal, a lesson has all the steps that it has without, and maybe one more.
pub fn follow_lesson(typed: Str) {
  Filmed { lesson, movie, .. } = filmed(typed, as_decimal: true)
  for cue in cues(lesson) { follow_step(Footage.new(movie, cue)) }
}

const examples: List<Text> = [
  "2(x + 1)/3 - x/4 = 0.5 - (x - 2)",
  "4 + x - 4 = 3(2x + 0)",
  "1 = -x",
  "x = x",
  "0.1/(1/2 - 0) = x",  // a trail passes behind another action's highlight
  "x/3 + 1/2 = x/4",
  // the bar and the dots aren't part of the step, but all their numbers are
  "0.5 * 0.2 = x * 0.5/0.2",
  "2 * 3x(1 + 2) = 2 * 3x/6",
  "x > 0 * ((x/(1/2 - 0)) ÷ 1/1)",  // a dot stays, but another number ends up next to it
  "2 * (x * 3)/5 = 1",
  "x/3 * 3/2 = 1",  // one bar stays behind, and the other goes on to the new line
  "1/2 <= 1 - x/3",
  "2 > -x",
  "-2x < 1",
  "-x >= 0",
  "x < -3/8",  // the minus sign goes along with the fraction that turns into a decimal
]

test "the examples have every kind of step" {
  lessons = examples.map(typed => lesson_for(typed, as_decimal: true))
  steps = lessons.flat_map(lesson => lesson.chapters.flat_map(chapter => chapter.steps))
  expect Set.of(steps.map(step => step.move)) == Set.of(Move.all)
}

test "each symbol of the examples can be followed to where it goes, under its caption" {
  follow_lesson(each(examples))
}

test "each symbol of a generated equation or inequality can be followed to where it goes" (
  left: Expression,
  comparison: Comparison,
  right: Expression,
) {
  set_time_limit(120s)
  follow_lesson("{left.typed()} {comparison.sign} {right.typed()}")
}
