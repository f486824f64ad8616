// Puts a lesson's scenes in order, and writes them as one looping SVG.
import markup
import ./axis { axis }
import ./caption { Phrase, caption }
import ./chapter { Caption, Chapter }
import ./drawing
import ./geometry { Bounds, Point, origin }
import ./layout { LastScene }
import ./lesson { Lesson }
import ./meeting { meeting_room }
import ./motion { Motion }
import ./schedule { SceneKind }
import ./timeline { Scene }
import ./transcript { transcript }
import ./transition { Line, transition }
import ./typeset { Row, typeset }

pub fn film(lesson: Lesson, step_time: Duration) -> Text {
  original = Line.of(lesson.original.equation)
  var reel = Reel.new(lesson, step_time)
  for chapter in lesson.chapters { reel.add_chapter(chapter, original) }

  (width, height) = (layout.width, layout.height)
  ending = reel.next_scene(:verdict)
  progress = timeline.fill("width", width, reel.period)
  reminder = drawing.fitted(original.picture(), original.row.bounds, layout.reminder_space, 0.32)
  svg: Html = """
    <svg xmlns="http://www.w3.org/2000/svg" viewBox="0 0 {width} {height}" role="img">
    <title>{lesson.original.equation.text()}</title>
    <desc>{transcript(lesson)}</desc>
    {drawing.style()}
    <rect width="{width}" height="{height}" fill="{drawing.paper}"/>
    <rect y="{layout.caption_top}" width="{width}" height="{height - layout.caption_top}" fill="{drawing.caption_panel}"/>
    <rect y="{height - layout.progress_height}" width="{width}" height="{layout.progress_height}" fill="{drawing.blue.strong}">{progress}</rect>
    <g opacity="0.6">{reminder}</g>
    {reel.scenes}{ending.show_last(verdict(ending, lesson))}</svg>

    """
  svg.xml()
}

type Reel { step_ms: Int, period: Int, elapsed_ms: Int = 0, scenes: List<Html> = [] }

// Each scene has to know how long the whole film is.
fn Reel.new(lesson: Lesson, step_time: Duration) -> Reel {
  step_ms = step_time.ms()
  framing = SceneKind.opening.length(step_ms) + SceneKind.closing.length(step_ms)
  chapters =
    lesson.chapters.sum(chapter => framing + chapter.steps.size * SceneKind.step.length(step_ms))
  Reel { step_ms, period: chapters + SceneKind.verdict.length(step_ms) }
}

fn Reel.next_scene(edit self, kind: SceneKind) -> Scene {
  scene = Scene { start: @elapsed_ms, length: kind.length(@step_ms), period: @period }
  @elapsed_ms = scene.end()
  scene
}

// Each scene ends with its last line just where the next scene first shows it.
fn Reel.add_chapter(edit self, chapter: Chapter, original: Line) {
  var lines: List<Line> = [original], meetings = List<Bounds>()
  for index, step in chapter.steps {
    if meeting_room(lines[index].row, step) is some(room) { meetings.push(room) }
    lines.push(Line { row: typeset(step.after.equation), relation: chapter.relation_after(index) })
  }

  board = Board.holding(lines.map(line => line.row.bounds), meetings)
  @add_opening(chapter, board, lines[0])
  for index, step in chapter.steps {
    (before, after) = (lines[index], lines[index + 1])
    scene = @next_scene(:step)
    motion = Motion.plan(before.row, step, after.row, board.pitch)
    is_last = index == chapter.steps.size - 1
    resting_place = if is_last { board.center_stage(after.row) } else { origin }
    scroll = resting_place.minus(Point { x: 0, y: board.pitch })
    picture =
      scene.move(schedule.scrolling, scroll, transition(scene, before, after, motion, board.pitch))

    var phrases = List<Phrase>()
    for position, action in step.actions {
      phrases.push(Phrase {
        words: action.words,
        color: drawing.accent_of(step.move, position).strong,
      })
    }

    words = scene.fade_in(
      schedule.step_caption_in,
      scene.fade_out(schedule.clearing, caption(step.move.headline, phrases)),
    )
    heading = header(chapter.title, "Step {index + 1} of {chapter.steps.size}")
    @scenes.push(scene.show("{heading}{board.show(picture)}{words}"))
  }

  @add_closing(chapter, board, lines[chapter.steps.size])
}

fn Reel.add_opening(edit self, chapter: Chapter, board: Board, line: Line) {
  scene = @next_scene(:opening)
  center = board.center_stage(line.row)
  shift = if chapter.steps.is_empty() { origin } else { origin.minus(center) }

  picture = scene.move(schedule.rising, shift, moved(line.picture(), center))
  words = scene.fade_out(schedule.opening_caption_out, plain_caption(chapter.opening))
  content = scene.fade_in(schedule.opening_in, "{board.show(picture)}{words}")
  @scenes.push(scene.show("{header(chapter.title, "")}{content}"))
}

fn Reel.add_closing(edit self, chapter: Chapter, board: Board, line: Line) {
  scene = @next_scene(:closing)
  accent = if chapter.holds { drawing.green } else { drawing.orange }
  frame = scene.fade_in(schedule.closing_in, drawing.frame(line.row.bounds, accent))
  picture = moved("{frame}{line.picture()}", board.center_stage(line.row))
  words = scene.fade_in(schedule.closing_in, plain_caption(chapter.closing))
  content = scene.fade_out(schedule.closing_out, "{board.show(picture)}{words}")
  @scenes.push(scene.show("{header(chapter.title, "")}{content}"))
}

fn verdict(scene: Scene, lesson: Lesson) -> Html {
  original = Line.of(lesson.original.equation)
  places: LastScene = if lesson.number_line is none { :roomy } else { :above_number_line }
  question =
    drawing.fitted(original.picture(), original.row.bounds, places.question_space(), largest_scale)

  answer: Html = match lesson.answer {
    :line(stage) => {
      line = Line.of(stage.equation)
      framed: Html = "{drawing.frame(line.row.bounds, drawing.green)}{line.picture()}"
      drawing.fitted(framed, line.row.bounds.grown(40), places.answer_space(), 0.9)
    }
    :words(words) => "<text x='{layout.middle}' y='{places.words_baseline}' font-size='64' font-weight='bold' fill='{drawing.blue.strong}'>{words}</text>"
  }

  number_line: Html = if lesson.number_line is some(line) { axis(line) } else { "" }
  words = plain_caption(Caption {
    headline: lesson.verdict,
    detail: "every step kept the solutions the same",
  })

  scene.fade_in(schedule.verdict_in, "{header("Answer", "")}{question}{answer}{number_line}{words}")
}

fn header(title: Str, count: Str) -> Html {
  (left, right) = (layout.header_inset, layout.width - layout.header_inset)
  y = layout.header_baseline
  size = min(24.0, 480.0 / F64(title.char_count()))
  "<g fill='{drawing.muted_ink}'><text class='start' x='{left}' y='{y}' font-size='{size.to_fixed(3)}' font-weight='bold'>{title}</text><text class='end' x='{right}' y='{y}' font-size='24'>{count}</text></g>"
}

fn plain_caption(shown: Caption) -> Html {
  caption(shown.headline, [Phrase { words: shown.detail, color: drawing.muted_ink }])
}

fn moved(content: Html, shift: Point) -> Html {
  "<g transform='translate({shift.x} {shift.y})'>{content}</g>"
}

// Where a chapter's lines go. They share one scale, and their signs line up. The upper
// line's sign is the origin, and `middle` and `pitch` are in the typesetter's units.
type Board { scale: F64, middle: Int, pitch: Int }

const largest_scale = 0.76
const meeting_margin = 16  // above and below opposites that meet, in the typesetter's units

// `meetings` have to fit between two of the lines.
fn Board.holding(lines: [Bounds], meetings: [Bounds] = []) -> Board {
  var extent = lines[0]
  for bounds in lines + meetings { extent = extent.union(bounds) }

  reach = max(-extent.top, extent.bottom)
  fitting = min(F64(layout.usable_width) / F64(extent.width()), layout.line_reach / F64(reach))
  var scale = min(largest_scale, fitting)
  for room in meetings {
    scale = min(scale, layout.line_distance / F64(room.height() + 2 * (meeting_margin + reach)))
  }

  pitch = (layout.line_distance / scale).to_int() else panic("the scale is positive")
  Board { scale, middle: extent.center().x, pitch }
}

// Returns the shift that takes a row from the upper line to the middle of the board.
fn Board.center_stage(self, row: Row) -> Point {
  Point { x: @middle, y: @pitch / 2 }.minus(row.bounds.center())
}

fn Board.show(self, content: Html) -> Html {
  (x, y) = (layout.middle, layout.upper_line_y)
  transform = "translate({x} {y}) scale({@scale}) translate({-@middle} 0)"
  "<g class='math' transform='{transform}'>{content}</g>"
}
