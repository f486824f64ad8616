import ./chapter { Relation }
import ./comparison { Comparison }
import ./equation { Equation }
import ./fixtures { Filmed, filmed }
import ./reader { Reading, ink_between, looks_like, read_line }
import ./samples { Expression }
import ./screen { Band, arrived }
import ./viewer { Movie, Painted }

const examples: List<Text> = [
  "x = 1",
  "1/2 = 1/3",
  "2(x + 1)/3 - x/4 = 0.5 - (x - 2)",
  "3(x + 1/2) = 3x + 2",
  "2(n + 1) = 2n + 2",
  "x < 3",
  "1/2 <= 1 - x/3",
  "4 - n > 6",
  "x + 1 >= x",
  "1 > 2",
]

test "scenes follow each other with no gap, and then the verdict fills out the loop" {
  Filmed { lesson, svg, movie } = filmed(each(examples), step_time: 2s)
  var headings = List<Text>()
  for chapter in lesson.chapters {
    count = chapter.steps.size
    headings.push(chapter.title)
    for step in 1..=count { headings.push("{chapter.title} Step {step} of {count}") }
    headings.push(chapter.title)
  }

  headings.push("Answer")

  // A gap would leave a scene with no heading, and an overlap would give it two.
  seen = List.filled_by(movie.cuts.size - 1, scene => Band.header.text(movie.frame(scene, 50.0)))
  expect seen == headings

  [verdict_start, period] = movie.cuts.last_items(2) else panic("there's a verdict")
  expect period == verdict_start + 2000
  expect svg.count(" dur='{period}ms' repeatCount='indefinite'") == svg.count("<animate")
}

test "each step's scene has its caption" {
  Filmed { lesson, svg, .. } = filmed(each(examples), step_time: 2s)
  scenes = svg.lines().filter(line => line.contains(">Step "))
  steps = lesson.chapters.flat_map(chapter => chapter.steps)
  expect scenes.size == steps.size
  for index, step in steps {
    expect scenes[index].contains(step.move.headline)
    for action in step.actions {
      words: Html = "{action.words}"
      expect scenes[index].contains(words.text())
    }
  }
}

test "a wide or tall line is shrunk to fit the board" {
  wide = Board.holding([Bounds { left: -9000, top: -46, right: 1000, bottom: 46 }])
  expect wide.scale * 10_000.0 <= F64(layout.usable_width) and wide.middle == -4000
  tall = Board.holding([Bounds { left: -100, top: -46, right: 100, bottom: 980 }])
  expect tall.scale == 0.1 and tall.pitch == 2500
}

fn is_line(seen: Reading, equation: Equation, relation: Relation) -> Bool {
  seen.equation.left == equation.left
    and seen.equation.right == equation.right
    and seen.relation == relation
}

fn is_stated(seen: Reading, equation: Equation) -> Bool {
  is_line(seen, equation, :states(equation.comparison))
}

// Nothing on the board jumps, comes or goes as this scene takes over from the one before.
fn expect_no_jump(movie: Movie, scene: Size) {
  last = Band.board.ink(movie.frame(scene - 1, 100.0))
  first = Band.board.ink(movie.frame(scene, 0.0))
  expect last.size == first.size
  expect last.all(shape => first.any(other => looks_like(shape, other)))
}

// Returns the scene after the chapter's last.
fn watch_chapter(movie: Movie, first_scene: Size, chapter: Chapter, original: Equation) -> Size {
  opening = movie.frame(first_scene, 50.0)
  expect is_stated(Band.board.line(opening), original)
  expect Band.caption.text(opening) == "{chapter.opening.headline} {chapter.opening.detail}"

  var line = copy original, relation = Relation.states(original.comparison), scene = first_scene + 1
  for index, step in chapter.steps {
    expect_no_jump(movie, scene)
    frame = movie.frame(scene, arrived)
    expect is_stated(Band.header.line(frame), original)
    expect Band.header.text(frame)
      .ends_with("{chapter.title} Step {index + 1} of {chapter.steps.size}")
    expect Band.caption.text(frame) == "{step.move.headline} {step.caption()}"
    expect is_line(Band.upper_line.line(frame), line, relation)

    line = step.after.equation
    relation = match chapter.outcome {
      none => :states(line.comparison)
      some(_) if index + 1 < chapter.steps.size => :asks(original.comparison)
      some(outcome) => outcome
    }

    expect is_line(Band.lower_line.line(frame), line, relation)
    expect is_line(Band.board.line(movie.frame(scene, 100.0)), line, relation)
    scene += 1
  }

  expect_no_jump(movie, scene)
  closing = movie.frame(scene, 50.0)
  expect is_line(Band.board.line(closing), line, relation)
  expect Band.caption.text(closing) == "{chapter.closing.headline} {chapter.closing.detail}"
  expect closing.any(shape => shape.color == drawing.green.pale) == chapter.holds
  scene + 1
}

// Returns where the last scene has its question and its answer.
fn last_bands(equation: Equation) -> (Band, Band) {
  if equation.is_inequality() { (:question, :answer) } else { (:upper_line, :lower_line) }
}

// The answer is all that's below the question, and above any number line.
fn answer_in(frame: [Painted], equation: Equation) -> Text {
  (question, answer) = last_bands(equation)
  shapes = ink_between(frame, question.bottom, answer.bottom)
  if shapes.is_empty() { return answer.text(frame) }
  seen = read_line(shapes)
  seen.equation.text_with(seen.relation.sign())
}

fn watch(typed: Str, step_time: Duration, as_decimal: Bool = false) {
  Filmed { lesson, movie, .. } = filmed(typed, as_decimal, step_time)
  var scene: Size = 0
  for chapter in lesson.chapters {
    scene = watch_chapter(movie, scene, chapter, lesson.original.equation)
  }

  expect movie.cuts.size == scene + 2
  for frame in [movie.frame(scene, 50.0), movie.frame(scene, 100.0), movie.still()] {
    expect is_stated(last_bands(lesson.original.equation).0.line(frame), lesson.original.equation)
    expect Band.caption.text(frame).starts_with("{lesson.verdict} ")
    expect answer_in(frame, lesson.original.equation) == match lesson.answer {
      :line(stage) => stage.equation.text()
      :words(words) => words
    }
  }
}

test "each scene shows the lesson's own lines and words" { watch(each(examples), each(1s, 3600s)) }

test "each scene shows the lesson's lines and words when the answer is a decimal" {
  watch(each("1.08p = 54.27", "3 - 4x >= 13", "x > 1/20", "1024x = 1"), 5s, as_decimal: true)
}

test "each scene shows the lines and words of a generated equation or inequality" (
  left: Expression,
  comparison: Comparison,
  right: Expression,
) {
  set_time_limit(120s)
  watch("{left.typed()} {comparison.sign} {right.typed()}", 5s)
}

fn last_scene(typed: Str, as_decimal: Bool = false) -> Text {
  Filmed { lesson, movie, .. } = filmed(typed, as_decimal)
  frame = movie.still()
  answer = answer_in(frame, lesson.original.equation)
  "{answer} | {Band.caption.text(frame).cut_text(" every step").0}"
}

test last_scene {
  "4 = -6n"    => "n = −2/3 | The only solution is n = −2/3"
  "x = 0"      => "x = 0 | The only solution is x = 0"
  "4 < -6n"    => "n < −2/3 | The solutions are n < −2/3, the interval (−∞, −2/3)"
  "x + 1 = x"  => "No solution | There is no solution"
  "1 = 2"      => "No solution | There is no solution"
  "2x = x + x" => "Every number | Every number is a solution"
  "1/2 = 0.5"  => "Every number | Every number is a solution"
}

test "the last scene has the decimal, if there is one" {
  expect last_scene("4p = 201", as_decimal: true) == "p = 50.25 | The only solution is p = 50.25"
  expect last_scene("-2x >= 5", as_decimal: true)
    == "x ≤ −2.5 | The solutions are x ≤ −2.5, the interval (−∞, −2.5]"
  expect last_scene("3x = 1", as_decimal: true) == "x = 1/3 | The only solution is x = 1/3"
}
