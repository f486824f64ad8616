import ./comparison { Comparison }
import ./equation { Equation }
import ./lesson { Relation }
import ./parser
import ./reader { Reading, ink_between, looks_like, read_line }
import ./samples { Expression }
import ./screen { Band, arrived }
import ./viewer { Movie, Painted }

const examples: List<Text> = [
  "x = 1",
  "1/2 = 1/3",
  "2(x + 1)/3 - x/4 = 0.5 - (x - 2)",
  "3(x + 1/2) = 3x + 2",
  "2(n + 1) = 2n + 2",
  "x < 3",
  "1/2 <= 1 - x/3",
  "4 - n > 6",
  "x + 1 >= x",
  "1 > 2",
]

// The start and length of each scene that has to be switched on, in milliseconds.
fn scene_times(svg: Str) -> List<(Int, Int)> {
  svg.lines().filter_map(line => display_time(line, "inline;none"))
}

// Returns when the display with these values begins, and how long it keeps the first of them.
fn display_time(svg: Str, values: Str) -> (Int, Int)? {
  keys = try svg.cut_text("values='{values}' keyTimes='0;").1
  start = try (try keys.cut_text("begin='").1).cut('m').0.to_int()
  period = try (try keys.cut_text("dur='").1).cut('m').0.to_float()
  share = try keys.cut('\'').0.to_float()
  (start, try (share * period).round().to_int())
}

test "scenes follow each other with no gap, and then the verdict fills out the loop" {
  lesson = Lesson.new(parser.parse(each(examples)))
  svg = film(lesson, 2s)
  times = scene_times(svg)
  expect times.size == lesson.chapters.sum(chapter => chapter.steps.size + 2)

  var elapsed = 0
  for (start, length) in times {
    expect start == elapsed
    elapsed += length
  }

  expect display_time(svg, "none;inline") == some((0, elapsed))
  expect svg.count(" dur='{elapsed + 2000}ms' repeatCount='indefinite'") == svg.count("<animate")
}

test "each step's scene has its caption" {
  lesson = Lesson.new(parser.parse(each(examples)))
  svg = film(lesson, 2s)
  scenes = svg.lines().filter(line => line.contains(">Step "))
  steps = lesson.chapters.flat_map(chapter => chapter.steps)
  expect scenes.size == steps.size
  for index, step in steps {
    expect scenes[index].contains(step.move.headline)
    for action in step.actions {
      words: Html = "{action.words}"
      expect scenes[index].contains(words.text())
    }
  }
}

test "a wide or tall line is shrunk to fit the board" {
  wide = Board.holding([Bounds { left: -9000, top: -46, right: 1000, bottom: 46 }])
  expect wide.scale * 10_000.0 <= board_width and wide.middle == -4000
  tall = Board.holding([Bounds { left: -100, top: -46, right: 100, bottom: 980 }])
  expect tall.scale == 0.1 and tall.pitch == 2500
}

fn is_line(seen: Reading, equation: Equation, relation: Relation) -> Bool {
  seen.equation.left == equation.left
    and seen.equation.right == equation.right
    and seen.relation == relation
}

fn is_stated(seen: Reading, equation: Equation) -> Bool {
  is_line(seen, equation, :states(equation.comparison))
}

// Nothing on the board jumps, comes or goes as this scene takes over from the one before.
fn expect_no_jump(movie: Movie, scene: Size) {
  last = Band.board.ink(movie.frame(scene - 1, 100.0))
  first = Band.board.ink(movie.frame(scene, 0.0))
  expect last.size == first.size
  expect last.all(shape => first.any(other => looks_like(shape, other)))
}

// Returns the scene after the chapter's last.
fn watch_chapter(movie: Movie, first_scene: Size, chapter: Chapter, original: Equation) -> Size {
  opening = movie.frame(first_scene, 50.0)
  expect is_stated(Band.board.line(opening), original)
  expect Band.caption.text(opening) == "{chapter.opening.headline} {chapter.opening.detail}"

  var line = copy original, relation = Relation.states(original.comparison), scene = first_scene + 1
  for index, step in chapter.steps {
    expect_no_jump(movie, scene)
    frame = movie.frame(scene, arrived)
    expect is_stated(Band.header.line(frame), original)
    expect Band.header.text(frame)
      .ends_with("{chapter.title} Step {index + 1} of {chapter.steps.size}")
    expect Band.caption.text(frame) == "{step.move.headline} {step.caption()}"
    expect is_line(Band.upper_line.line(frame), line, relation)

    line = step.after.equation
    relation = match chapter.outcome {
      none => :states(line.comparison)
      some(_) if index + 1 < chapter.steps.size => :asks(original.comparison)
      some(outcome) => outcome
    }

    expect is_line(Band.lower_line.line(frame), line, relation)
    expect is_line(Band.board.line(movie.frame(scene, 100.0)), line, relation)
    scene += 1
  }

  expect_no_jump(movie, scene)
  closing = movie.frame(scene, 50.0)
  expect is_line(Band.board.line(closing), line, relation)
  expect Band.caption.text(closing) == "{chapter.closing.headline} {chapter.closing.detail}"
  expect closing.any(shape => shape.color == drawing.green.pale) == chapter.holds
  scene + 1
}

// Returns where the last scene has its question and its answer.
fn last_bands(equation: Equation) -> (Band, Band) {
  if equation.is_inequality() { (:question, :answer) } else { (:upper_line, :lower_line) }
}

// The answer is all that's below the question, and above any number line.
fn answer_in(frame: [Painted], equation: Equation) -> Text {
  (question, answer) = last_bands(equation)
  shapes = ink_between(frame, question.bottom, answer.bottom)
  if shapes.is_empty() { return answer.text(frame) }
  seen = read_line(shapes)
  seen.equation.text_with(seen.relation.sign())
}

fn watch(typed: Str, step_time: Duration, as_decimal: Bool = false) {
  lesson = Lesson.new(parser.parse(typed), as_decimal)
  movie = Movie.new(film(lesson, step_time))
  var scene: Size = 0
  for chapter in lesson.chapters {
    scene = watch_chapter(movie, scene, chapter, lesson.original.equation)
  }

  expect movie.cuts.size == scene + 2
  for frame in [movie.frame(scene, 50.0), movie.frame(scene, 100.0), movie.still()] {
    expect is_stated(last_bands(lesson.original.equation).0.line(frame), lesson.original.equation)
    expect Band.caption.text(frame).starts_with("{lesson.verdict} ")
    expect answer_in(frame, lesson.original.equation) == match lesson.answer {
      :line(stage) => stage.equation.text()
      :words(words) => words
    }
  }
}

test "each scene shows the lesson's own lines and words" { watch(each(examples), each(1s, 3600s)) }

test "so does each scene when the answer is a decimal" {
  watch(each("1.08p = 54.27", "3 - 4x >= 13", "x > 1/20", "1024x = 1"), 5s, as_decimal: true)
}

test "so does each scene for a generated equation or inequality" (
  left: Expression,
  comparison: Comparison,
  right: Expression,
) {
  set_time_limit(120s)
  watch("{left.typed()} {comparison.sign} {right.typed()}", 5s)
}

fn last_scene(typed: Str, as_decimal: Bool = false) -> Text {
  equation = parser.parse(typed)
  frame = Movie.new(film(Lesson.new(equation, as_decimal), 5s)).still()
  "{answer_in(frame, equation)} | {Band.caption.text(frame).cut_text(" every step").0}"
}

test last_scene {
  "4 = -6n"    => "n = −2/3 | The only solution is n = −2/3"
  "x = 0"      => "x = 0 | The only solution is x = 0"
  "4 < -6n"    => "n < −2/3 | The solutions are n < −2/3, the interval (−∞, −2/3)"
  "x + 1 = x"  => "No solution | There is no solution"
  "1 = 2"      => "No solution | There is no solution"
  "2x = x + x" => "Every number | Every number is a solution"
  "1/2 = 0.5"  => "Every number | Every number is a solution"
}

test "the last scene has the decimal, if there is one" {
  expect last_scene("4p = 201", as_decimal: true) == "p = 50.25 | The only solution is p = 50.25"
  expect last_scene("-2x >= 5", as_decimal: true)
    == "x ≤ −2.5 | The solutions are x ≤ −2.5, the interval (−∞, −2.5]"
  expect last_scene("3x = 1", as_decimal: true) == "x = 1/3 | The only solution is x = 1/3"
}
