// Plays one step of a finished film frame by frame, and tracks each shape through it. The checks
// that look at this footage are in the tests of each subject, and transition.tests runs them all.
import ./drawing
import ./equation { SymbolId }
import ./fixtures { Filmed, filmed }
import ./lesson { Lesson }
import ./reader { Joint, Reading, looks_like }
import ./screen { Band, arrived }
import ./step { Move, Stage, Step }
import ./viewer { Box, Movie, Painted, visible }

// One shape in each frame of a step, with an opacity of 0 where it's covered.
pub type Track = List<Painted>

// One of a lesson's steps, and the scene of the film that shows it.
pub data Cue { scene: Size, before: Stage, step: Step, is_solving: Bool }

pub fn cues(lesson: Lesson) -> List<Cue> {
  var found = List<Cue>(), opening: Size = 0
  for chapter in lesson.chapters {
    for index, step in chapter.steps {
      before = if index == 0 { lesson.original } else { chapter.steps[index - 1].after }
      found.push(Cue {
        scene: opening + 1 + index,
        before,
        step,
        is_solving: chapter.outcome is none,
      })
    }

    // Each chapter has an opening and a closing scene too.
    opening += chapter.steps.size + 2
  }

  found
}

// A step as it's seen, up to the moment when both lines are at rest.
pub data Footage {
  cue: Cue,
  frames: List<List<Painted>>,
  tracks: List<Track>,               // of the numbers and letters
  old_line: Map<SymbolId, Painted>,  // the same
  new_line: Map<SymbolId, Painted>,
  joints: List<Joint>,        // in the old line
  joint_tracks: List<Track>,  // of whatever may be a bar or a dot
  punctuation: List<Track>,   // of the parentheses, and the signs with more than one stroke
  new_joints: List<Joint>,
  new_groups: List<Box>,
}

pub const frame_count = 50

pub fn Footage.new(movie: Movie, cue: Cue) -> Footage {
  var frames = List<List<Painted>>(), tracks = Map<Size, Track>()
  for index in 0..=frame_count {
    shapes = movie.shapes(cue.scene, arrived * F64(index) / F64(frame_count))
    frame = visible(shapes)
    seen = Set.of(frame.map(shape => shape.element))
    for shape in shapes {
      if shape.color != drawing.ink { continue }

      opacity = if seen.has(shape.element) { shape.opacity } else { 0.0 }
      tracks.get_or_insert(shape.element, []).push(Painted { ..shape, opacity })
    }

    frames.push(frame)
  }

  upper_line = Band.upper_line.line(frames[frame_count])
  lower_line = Band.lower_line.line(frames[frame_count])
  Footage {
    cue,
    frames,
    tracks: tracks.values().filter(track => track[0].figure is :words(_, _)),
    old_line: by_id(cue.before, upper_line),
    new_line: by_id(cue.step.after, lower_line),
    joints: upper_line.joints,
    joint_tracks: tracks.values().filter(track => track[0].figure is :disc | :strokes([[_, _]])),
    punctuation: tracks.values().filter(track => track[0].figure is :outline(_) | :strokes([_, _])),
    new_joints: lower_line.joints,
    new_groups: lower_line.groups,
  }
}

// Returns the lesson's first step, or its first with this move.
pub fn Footage.first_step(typed: Str, move: Move? = none) -> Footage {
  Filmed { lesson, movie, .. } = filmed(typed)
  cue = cues(lesson).first_where(cue => move is none or move == cue.step.move)
    else panic("there's no such step")
  Footage.new(movie, cue)
}

fn by_id(stage: Stage, seen: Reading) -> Map<SymbolId, Painted> {
  // The last line of a check has another sign than the one that was typed.
  expect seen.equation.left == stage.equation.left and seen.equation.right == stage.equation.right
  var shapes = Map<SymbolId, Painted>()
  for id, symbol in stage.symbols {
    if symbol.kind.is_quantity() { shapes[id] = seen.quantities[shapes.size] }
  }

  shapes
}

// Returns the frames in which it has set off and not yet arrived. The last of them may be very
// close, since a flight eases to its end.
pub fn under_way(track: Track) -> List<Int> {
  (from, to) = (track[0].box.center(), track[frame_count].box.center())
  List
    .filled_by(track.size, i => i)
    .filter(i => track[i].box.center() != from and track[i].box.center() != to)
}

// It's at full strength soon after it sets off, and can still be seen halfway. After that it may
// fade into what it becomes, unless it stays itself.
pub fn can_be_followed(track: Track, stays_itself: Bool) -> Bool {
  opacities = under_way(track).map(i => track[i].opacity)
  count = opacities.size
  (from, to) = (track[0].box.center(), track[frame_count].box.center())
  halfway =
    track.last_where(shape => shape.box.center().distance(from) < shape.box.center().distance(to))
  count >= 6
    and opacities[1..if stays_itself { count } else { count / 3 }].all(opacity => opacity > 0.99)
    and halfway is some(shape)
    and shape.opacity > 0.4
}

pub fn Footage.last(self) -> read List<Painted> { @frames[frame_count] }

// Returns the highlights of one action that are behind this shape.
pub fn Footage.chips_behind(self, shape: Painted, action: Size) -> List<Painted> {
  @last().filter(
    chip => chip.figure is :panel
      and chip.color == drawing.accent_of(@cue.step.move, action).pale
      and chip.box.has(shape.box.center())
  )
}

pub fn Footage.is_struck(self, shape: Painted) -> Bool {
  @last().any(
    stroke => stroke.figure is :strokes([[_, _]])
      and stroke.color != drawing.ink
      and stroke.opacity > 0.99
      and stroke.box.has(shape.box.center())
  )
}
