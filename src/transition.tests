// These tests follow each number and letter through a step, frame by frame, in the finished SVG.
import ./comparison { Comparison }
import ./equation { SymbolId }
import ./fixtures { Filmed, filmed, lesson_for }
import ./lesson { Lesson }
import ./reader { Joint, Reading, comparison_in, looks_like }
import ./samples { Expression }
import ./screen { Band, arrived, have_met, screen }
import ./step { Move, Stage, Step }
import ./viewer { Box, Movie, Painted, Spot, visible }

// One shape in each frame of a step, with an opacity of 0 where it's covered.
type Track = List<Painted>

// One of a lesson's steps, and the scene of the film that shows it.
data Cue { scene: Size, before: Stage, step: Step, is_solving: Bool }

fn cues(lesson: Lesson) -> List<Cue> {
  var found = List<Cue>(), opening: Size = 0
  for chapter in lesson.chapters {
    for index, step in chapter.steps {
      before = if index == 0 { lesson.original } else { chapter.steps[index - 1].after }
      found.push(Cue {
        scene: opening + 1 + index,
        before,
        step,
        is_solving: chapter.outcome is none,
      })
    }

    // Each chapter has an opening and a closing scene too.
    opening += chapter.steps.size + 2
  }

  found
}

// A step as it's seen, up to the moment when both lines are at rest.
data Footage {
  cue: Cue,
  frames: List<List<Painted>>,
  tracks: List<Track>,               // of the numbers and letters
  old_line: Map<SymbolId, Painted>,  // the same
  new_line: Map<SymbolId, Painted>,
  joints: List<Joint>,        // in the old line
  joint_tracks: List<Track>,  // of whatever may be a bar or a dot
  punctuation: List<Track>,   // of the parentheses, and the signs with more than one stroke
  new_joints: List<Joint>,
  new_groups: List<Box>,
}

const frame_count = 50

fn Footage.new(movie: Movie, cue: Cue) -> Footage {
  var frames = List<List<Painted>>(), tracks = Map<Size, Track>()
  for index in 0..=frame_count {
    shapes = movie.shapes(cue.scene, arrived * F64(index) / F64(frame_count))
    frame = visible(shapes)
    seen = Set.of(frame.map(shape => shape.element))
    for shape in shapes {
      if shape.color != drawing.ink { continue }

      opacity = if seen.has(shape.element) { shape.opacity } else { 0.0 }
      tracks.get_or_insert(shape.element, []).push(Painted { ..shape, opacity })
    }

    frames.push(frame)
  }

  upper_line = Band.upper_line.line(frames[frame_count])
  lower_line = Band.lower_line.line(frames[frame_count])
  Footage {
    cue,
    frames,
    tracks: tracks.values().filter(track => track[0].figure is :words(_, _)),
    old_line: by_id(cue.before, upper_line),
    new_line: by_id(cue.step.after, lower_line),
    joints: upper_line.joints,
    joint_tracks: tracks.values().filter(track => track[0].figure is :disc | :strokes([[_, _]])),
    punctuation: tracks.values().filter(track => track[0].figure is :outline(_) | :strokes([_, _])),
    new_joints: lower_line.joints,
    new_groups: lower_line.groups,
  }
}

// Returns the lesson's first step, or its first with this move.
fn Footage.first_step(typed: Str, move: Move? = none) -> Footage {
  Filmed { lesson, movie, .. } = filmed(typed)
  cue = cues(lesson).first_where(cue => move is none or move == cue.step.move)
    else panic("there's no such step")
  Footage.new(movie, cue)
}

fn by_id(stage: Stage, seen: Reading) -> Map<SymbolId, Painted> {
  // The last line of a check has another sign than the one that was typed.
  expect seen.equation.left == stage.equation.left and seen.equation.right == stage.equation.right
  var shapes = Map<SymbolId, Painted>()
  for id, symbol in stage.symbols {
    if symbol.kind.is_quantity() { shapes[id] = seen.quantities[shapes.size] }
  }

  shapes
}

fn is_at(shape: Painted, spot: Spot) -> Bool { shape.box.center().distance(spot) < 0.01 }

// Returns the frames in which it has set off and not yet arrived. The last of them may be very
// close, since a flight eases to its end.
fn under_way(track: Track) -> List<Int> {
  (from, to) = (track[0].box.center(), track[frame_count].box.center())
  List
    .filled_by(track.size, i => i)
    .filter(i => track[i].box.center() != from and track[i].box.center() != to)
}

// It's at full strength soon after it sets off, and can still be seen halfway. After that it may
// fade into what it becomes, unless it stays itself.
fn can_be_followed(track: Track, stays_itself: Bool) -> Bool {
  opacities = under_way(track).map(i => track[i].opacity)
  count = opacities.size
  (from, to) = (track[0].box.center(), track[frame_count].box.center())
  halfway =
    track.last_where(shape => shape.box.center().distance(from) < shape.box.center().distance(to))
  count >= 6
    and opacities[1..if stays_itself { count } else { count / 3 }].all(opacity => opacity > 0.99)
    and halfway is some(shape)
    and shape.opacity > 0.4
}

fn Footage.flies(self, from: Painted, to: Painted, stays_itself: Bool) -> Bool {
  @tracks.any(
    track => looks_like(track[0], from)
      and is_at(track[frame_count], to.box.center())
      and can_be_followed(track, stays_itself)
  )
}

// From the time that they set off, whatever is bound for this place makes up for what fades.
fn Footage.stays_in_sight(self, to: Painted) -> Bool {
  bound_here = @tracks.filter(track => is_at(track[frame_count], to.box.center()))
  start = bound_here.flat_map(under_way).min() else return false
  every i in start + 1..=frame_count { bound_here.sum(track => track[i].opacity) > 0.99 }
}

fn Footage.last(self) -> read List<Painted> { @frames[frame_count] }

// Returns the highlights of one action that are behind this shape.
fn Footage.chips_behind(self, shape: Painted, action: Size) -> List<Painted> {
  @last().filter(
    chip => chip.figure is :panel
      and chip.color == drawing.accent_of(@cue.step.move, action).pale
      and chip.box.has(shape.box.center())
  )
}

fn Footage.has_trail(self, from: Painted, to: Painted, action: Size) -> Bool {
  (starts, ends) = (@chips_behind(from, action), @chips_behind(to, action))
  @last().any(
    trail => trail.figure is :strokes([spots])
      and trail.color == drawing.accent_of(@cue.step.move, action).strong
      and trail.opacity > 0.5
      and starts.any(chip => chip.box.has(spots[0]))
      and ends.any(chip => chip.box.has(spots[spots.size - 1]))
  )
}

fn Footage.is_struck(self, shape: Painted) -> Bool {
  @last().any(
    stroke => stroke.figure is :strokes([[_, _]])
      and stroke.color != drawing.ink
      and stroke.opacity > 0.99
      and stroke.box.has(shape.box.center())
  )
}

fn Footage.leaves_behind(self, shape: Painted) -> Bool {
  @is_struck(shape)
    and @tracks.all(track => not looks_like(track[0], shape) or under_way(track).is_empty())
}

fn expect_captioned(footage: Footage) {
  step = footage.cue.step
  moving = Set.of(footage.tracks.flat_map(under_way))
  for index in moving {
    expect Band.caption.text(footage.frames[index]) == "{step.move.headline} {step.caption()}"
  }

  // Each action's words have the color of its highlights.
  var colors: List<Text> = step.move.headline.words().map(_ => copy drawing.ink)
  for index, action in step.actions {
    colors += action.words.words().map(_ => copy drawing.accent_of(step.move, index).strong)
    for shape in action.symbols.filter_map(id => footage.old_line.get(id)) {
      expect not footage.chips_behind(shape, index).is_empty()
    }
  }

  expect Band.caption.words(footage.last()).map(word => word.1) == colors
}

fn expect_quantities_followed(footage: Footage) {
  step = footage.cue.step
  struck = Set.of(step.actions.flat_map(action => action.canceled))
  for id, shape in footage.old_line {
    expect footage.is_struck(shape) == struck.has(id)
    if struck.has(id) and step.move is :cancel {
      expect footage.tracks.any(
        track => looks_like(track[0], shape)
          and can_be_followed(track, stays_itself: true)
          and track[frame_count].opacity == 0.0
      )
    }
  }

  // Nothing is left between the lines but a number that the step brings in.
  newcomers = Band.between_lines.ink(footage.last())
  expect newcomers.size == if step.move is :clear_fractions { 1 } else { 0 }

  for id, shape in footage.new_line {
    sources = step.after.symbols[id].sources

    // Only the zero that's left when everything cancels has nothing flying to it.
    if sources.is_empty() or not sources.all(each => struck.has(each)) {
      expect footage.stays_in_sight(shape)
    }

    if sources.is_empty() {
      expect newcomers[0].figure == shape.figure
      expect footage.flies(newcomers[0], shape, stays_itself: true)
      expect footage.has_trail(newcomers[0], shape, 0)
    }

    for source in sources.filter(each => not struck.has(each)) {
      from = footage.old_line.get(source) else panic("it comes from a number or a letter")
      action = step.actions.find_where(each => each.symbols.has(source))
      expect footage.flies(from, shape, stays_itself: action is none)
      if action is some(index) { expect footage.has_trail(from, shape, index) }
    }
  }
}

// The footage's first frame in which the opposites have met.
const meeting_frame =
  (F64(frame_count) * have_met / arrived).ceil().to_int() else panic("it's finite")

// Each pair or zero comes to rest on highlights of its own color, with nothing else on them and
// nothing of another pair between them. It's all on the board, and fades where it is.
fn expect_clear_meetings(footage: Footage) {
  step = footage.cue.step
  frame = footage.frames[meeting_frame]
  staying = Set.of(footage.last().map(shape => shape.element))
  chips = frame.filter(shape => shape.figure is :panel and not staying.has(shape.element))
  words = frame.filter(shape => shape.figure is :words(_, _))
  lines = Band.board.ink(footage.last())
  var places = List<Box>(), colors = Set<Text>()
  for index, action in step.actions {
    tracks = action.canceled
      .filter_map(id => footage.old_line.get(id))
      .flat_map(
        shape => footage.tracks.filter(
          track => looks_like(track[0], shape) and not under_way(track).is_empty()
        )
      )
    met = tracks.map(track => track[meeting_frame])
    expect met.all(shape => shape.opacity > 0.99)
    expect tracks.all(track => looks_like(track[meeting_frame], track[frame_count]))

    own = chips.filter(chip => met.any(shape => chip.box.holds(shape.box)))
    expect not own.is_empty()
      and own.all(chip => chip.color == drawing.accent_of(step.move, index).pale)
    place = viewer.box_of(own)
    expect screen.holds(place) and not places.any(other => other.overlaps(place))
    expect not lines.any(shape => shape.box.overlaps(place))
    expect words.count(shape => shape.box.overlaps(place)) == met.size
    expect met.all(shape => met.count(other => other.box.overlaps(shape.box)) == 1)
    places.push(place)
    colors.add(own[0].color)
  }

  expect colors.size == step.actions.size
}

// Each bar and dot travels when the first of what it joins does. It's in full view until they
// begin to merge, unless a bar has to give way. But a bar stays put if its denominator is struck
// out and left behind.
fn expect_joints_kept(footage: Footage) {
  for joint in footage.joints {
    if joint.kind is :bar(denominator) and denominator.all(part => footage.leaves_behind(part)) {
      // The new line's bar may start from the same place unseen, and fade in on the way.
      copies = footage.joint_tracks.filter(
        track => looks_like(track[0], joint.shape)
          and not (under_way(track).first() is some(i) and track[i].opacity == 0.0)
      )
      expect copies is [track] and under_way(track).is_empty() and track[frame_count].opacity > 0.99
      continue
    }

    company = footage.tracks.filter(
      track => joint.joins.any(part => looks_like(part, track[0]))
        and not under_way(track).is_empty()
    )
    first = company.min_by(track => under_way(track)[0]) else continue
    expect footage.joint_tracks.any(
      track => looks_like(track[0], joint.shape)
        and under_way(track) == under_way(first)
        and (can_be_followed(track, stays_itself: false) or footage.gives_way(track))
    )
  }
}

fn is_letter(shape: Painted) -> Bool { shape.figure is :words(word, _) and word[0].is_letter() }

fn ends_in(track: Track, group: Box) -> Bool { group.has(track[frame_count].box.center()) }

// Returns the places that tell which parentheses a fraction bar belongs in, or none if the track
// isn't a bar's. A bar that merges away belongs wherever its denominator ends up.
fn Footage.homes_of(self, bar: Track) -> List<Track>? {
  if @new_joints.any(joint => joint.kind is :bar(_) and looks_like(joint.shape, bar[frame_count])) {
    return [bar]
  }

  joint = try @joints.first_where(joint => looks_like(joint.shape, bar[0]))
  :bar(denominator) = joint.kind else return none
  @tracks.filter(track => denominator.any(part => looks_like(part, track[0])))
}

// Returns what this would seem to cross out if it's a bar: every letter, and the numbers,
// signs and parentheses of each sum that it isn't inside.
fn Footage.in_danger_from(self, bar: Track) -> List<Track> {
  homes = @homes_of(bar) else return []
  others = @new_groups.filter(group => not homes.any(home => ends_in(home, group)))
  minuses = @joint_tracks.filter(track => track[0].figure is not :disc and @homes_of(track) is none)
  (@tracks + @punctuation + minuses).filter(
    track => is_letter(track[0]) or others.any(group => ends_in(track, group))
  )
}

// A glyph's ink falls short of its box, by about as much as a bar is thick.
fn runs_through(bar: Painted, shape: Painted) -> Bool {
  shape.opacity > 0.0 and bar.box.overlaps(shape.box.grown(-bar.thickness))
}

// True of a bar that sets off in plain sight, and would go on to touch a letter or a sum.
fn Footage.gives_way(self, bar: Track) -> Bool {
  moving = under_way(bar)
  bar[moving[0]].opacity > 0.5
    and @in_danger_from(bar).any(other => moving.any(i => brushes(bar, other, i)))
}

// The viewer's box for a digit or a letter ends at its baseline. The program's goes a little lower,
// and it gives a bar some height too, so it takes them to touch when they're nearly two thicknesses
// of a bar apart here. The third is to spare.
const vertical_reach = 3.0  // in thicknesses of a bar

// True if the bar comes close to the other shape, between the frames on either side of this one.
// Close is within its own thickness to the left or right, and `vertical_reach` above or below.
fn brushes(bar: Track, other: Track, frame: Size) -> Bool {
  gaps = [frame - 1, frame, frame + 1].map(i => {
    (a, b) = (bar[i].box, other[i].box)
    (below, above) = (b.top - a.bottom, a.top - b.bottom)
    [b.left - a.right, a.left - b.right, below / vertical_reach, above / vertical_reach]
  })

  every side in 0..4 { gaps.any(gap => gap[side] < bar[frame].thickness) }
}

// A bar may be run over while it stands in a line. But it never shows on a letter or a
// parenthesized sum while it's traveling or fading in.
fn expect_nothing_crossed_out(footage: Footage) {
  for bar in footage.joint_tracks {
    endangered = footage.in_danger_from(bar)
    moving = under_way(bar)
    for i, shape in bar {
      if shape.opacity > 0.0 and (moving.has(i) or shape.opacity < 1.0) {
        expect not endangered.any(track => runs_through(shape, track[i]))
      }
    }
  }
}

// The sign that ends up in the new line, in each frame.
fn Footage.sign(self) -> Track {
  [sign] = Band.lower_line.ink(@last()).filter(shape => comparison_in(shape) is not none)
    else panic("the new line has one sign")
  @frames.filter_map(frame => frame.first_where(shape => shape.element == sign.element))
}

fn is_highlighted(sign: Painted, frame: [Painted]) -> Bool {
  frame.any(
    chip => chip.color == drawing.blue.pale
      and chip.opacity > 0.99
      and chip.box.holds(sign.box)
      and chip.box.center().distance(sign.box.center()) < 0.01
  )
}

// A sign that turns narrows to its edge and opens out the other way, highlighted all the while.
fn expect_sign_followed(footage: Footage) {
  before = footage.cue.before.equation.comparison
  after = footage.cue.step.after.equation.comparison
  track = footage.sign()
  expect track.size == footage.frames.size and track.all(sign => sign.opacity > 0.99)

  var seen = track.filter_map(comparison_in)
  seen.dedup()
  widths =
    track.map(sign => (sign.box.right - sign.box.left) / (track[0].box.right - track[0].box.left))
  narrowed = List.filled_by(track.size, i => i).filter(i => widths[i] < 0.99)
  if before == after {
    expect seen == [before] and narrowed.is_empty()
    expect not is_highlighted(track[frame_count], footage.last())
    return
  }

  expect seen == [before, after] and narrowed.size >= 6 and widths.any(width => width < 0.2)
  for i in under_way(track) + narrowed { expect is_highlighted(track[i], footage.frames[i]) }
  expect is_highlighted(track[0], footage.last())
}

fn follow_step(footage: Footage) {
  expect_captioned(footage)
  expect_quantities_followed(footage)
  expect_joints_kept(footage)
  expect_nothing_crossed_out(footage)
  if footage.cue.step.move is :cancel { expect_clear_meetings(footage) }
  if footage.cue.is_solving { expect_sign_followed(footage) }
}

// With the decimal, a lesson has all the steps that it has without, and maybe one more.
fn follow_lesson(typed: Str) {
  Filmed { lesson, movie, .. } = filmed(typed, as_decimal: true)
  for cue in cues(lesson) { follow_step(Footage.new(movie, cue)) }
}

const examples: List<Text> = [
  "2(x + 1)/3 - x/4 = 0.5 - (x - 2)",
  "4 + x - 4 = 3(2x + 0)",
  "1 = -x",
  "x = x",
  "0.1/(1/2 - 0) = x",  // a trail passes behind another action's highlight
  "x/3 + 1/2 = x/4",
  // the bar and the dots aren't part of the step, but all their numbers are
  "0.5 * 0.2 = x * 0.5/0.2",
  "2 * 3x(1 + 2) = 2 * 3x/6",
  "x > 0 * ((x/(1/2 - 0)) ÷ 1/1)",  // a dot stays, but another number ends up next to it
  "2 * (x * 3)/5 = 1",
  "x/3 * 3/2 = 1",  // one bar stays behind, and the other goes on to the new line
  "1/2 <= 1 - x/3",
  "2 > -x",
  "-2x < 1",
  "-x >= 0",
  "x < -3/8",  // the minus sign goes along with the fraction that turns into a decimal
]

test "the examples have every kind of step" {
  lessons = examples.map(typed => lesson_for(typed, as_decimal: true))
  steps = lessons.flat_map(lesson => lesson.chapters.flat_map(chapter => chapter.steps))
  expect Set.of(steps.map(step => step.move)) == Set.of(Move.all)
}

test "each number and letter can be followed to where it goes, under its caption" {
  follow_lesson(each(examples))
}

test "so can those of a generated equation or inequality" (
  left: Expression,
  comparison: Comparison,
  right: Expression,
) {
  set_time_limit(120s)
  follow_lesson("{left.typed()} {comparison.sign} {right.typed()}")
}

test "two numbers don't vanish before their total appears" {
  movie = filmed("1 + 2 = x").movie

  // These percents of the step run from soon after the numbers set off until after they've landed.
  shapes = Band.board.ink(movie.frame(1, F64(each(40..=70))))
  numbers = shapes.filter(shape => shape.figure is :words("1" | "2" | "3", _))

  // Two of them are in the old line.
  expect numbers.count(number => number.opacity > 0.4) > 2
}

test "two pairs of opposites don't rest on one spot" {
  (typed, scene) = each(("3x + 5 - (5 + 3x) = x", 2), ("x + 3 - 3 - x = 0", 1))
  movie = filmed(typed).movie
  met = Band.between_lines.ink(movie.frame(scene, have_met))
    .filter(shape => shape.figure is :words(_, _))
  expect met.size >= 4 and met.all(shape => met.count(other => other.box.overlaps(shape.box)) == 1)
}

test "each pair and each zero meets in a clear place" {
  typed = each(
    "3x + 5 - (5 + 3x) = x",
    "x + 3 + 0 - 3 = 1",
    "1/2 + x/3 - 1/2 = 1",  // taller than the usual space between the lines
    "1 + 2 + 3 + 4 + 5 + 6 + 7 + x - 7 - 6 - 5 - 4 - 3 - 2 - 1 = 0 + 0",
    // wider than the line, once they're side by side
    "(x + 1 - 1 + 2 - 2 + 3 - 3 + 4 - 4)/(1 + 5 - 5 + 6 - 6 + 7 - 7 + 8 - 8) = 1",
  )

  follow_step(Footage.first_step(typed, move: :cancel))
}

table Opposite   | typed: Str {
  zero           | "0"
  whole          | "3"
  long           | "1000000"
  letter         | "x"
  multiple       | "12x"
  fraction       | "1/2"
  part_of_letter | "2x/3"
}

type Spread = Int where 0 <= it <= 4

// A term and its opposite go into one of the line's sums, each at a position among its terms.
data Pair { term: Opposite, sum: Spread, first: Spread, second: Spread }

type Pairs = List<Pair> where 1 <= it.size <= 8

test "so do those that are scattered through any of a line's sums" (pairs: Pairs) {
  set_time_limit(120s)
  var sums = List.filled<List<Text>>(5, ["+ 5"])
  for pair in pairs {
    // The last sum is a denominator, which can't have the letter.
    edit sum = sums[if pair.term.typed.contains("x") { pair.sum % 4 } else { pair.sum }]
    sum.insert(pair.first % (sum.size + 1), "+ {pair.term.typed}")
    sum.insert(pair.second % (sum.size + 1), "- {pair.term.typed}")
  }

  typed = sums.map(sum => sum.join(" "))
  line = "{typed[0]} + 2(x {typed[1]}) = {typed[2]} + (x {typed[3]})/(1 {typed[4]})"
  follow_step(Footage.first_step(line, move: :cancel))
}

test "the bar of (x + 1)/2 doesn't cross out x as it's multiplied by 4" {
  movie = filmed("(x + 1)/2 = x/4").movie

  // These percents of step 2 are the last part of the flight, in which a bar that heads straight
  // for the merging numbers goes through x + 1.
  shapes = Band.board.ink(movie.frame(2, F64(each(50..=56))))
  bars = shapes.filter(shape => shape.figure is :strokes([[_, _]]))
  letters = shapes.filter(shape => shape.figure is :words("x", _))
  expect not bars.any(bar => letters.any(letter => bar.box.overlaps(letter.box)))
}

test "no bar crosses out a letter or a parenthesized sum" {
  follow_lesson(
    each(
      "(x + 1)/2 = x/4",
      "2(x + 1)/3 - x/4 = 1/2 - (x - 2)",
      "x/(1/2) = (x/2)/3",
      "(2/3)x * 2 = 1/2(x + 1) * 3",  // a bar beside them turns into one under them
      "((1 + 2 + 3)/2)x = 1",  // a bar gets narrower as the letter closes in
      "(x + 1 + 2 + 3 + 4 + 5)/2 = 1",  // the letter goes further than its bar
      "2(x - 0.2x) = 1",  // another term's letter comes past the bar
      "7 = 3x",  // the sides pass each other, and then the letter turns into a fraction
      "x = 10000000/5000000",  // the bar is far wider than what it merges into
      "0 * (x + 1)/2 = x",
      "1/2(1 + x)/3 = (x + 1)/2 * 2/3",  // the sums end up on top of a bar, with no parentheses
      "x >= 0.1 + (x(4 - 0) - (x + x)) ÷ 1/1",  // in the check, a long numerator spreads out
    )
  )
}

test "a bar keeps in step with its own letter or sum, and so needn't give way" {
  typed = each(
    "4 * (x + 1)/2 = 4 * x/2",
    "12 * 2(x + 1)/3 - 12 * x/4 = 12 * 1/2",
    "x/(1/2) = (x/2)/3",
    "(2/3)x * 2 = 1/2(x + 1) * 4",
    "((1 + 2 + 3)/2)x = 1",
  )

  footage = Footage.first_step(typed)
  expect_nothing_crossed_out(footage)
  for joint in footage.joints {
    expect footage.joint_tracks.any(
      track => looks_like(track[0], joint.shape) and can_be_followed(track, stays_itself: false)
    )
  }
}
