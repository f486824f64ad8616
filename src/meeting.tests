// Watches opposites and zeros meet between the lines, and fade.
import ./drawing
import ./fixtures { filmed }
import ./footage { Footage, frame_count, under_way }
import ./reader { looks_like }
import ./screen { Band, arrived, have_met, screen }
import ./transition { follow_step }
import ./viewer { Box }

// The footage's first frame in which the opposites have met.
const meeting_frame =
  (F64(frame_count) * have_met / arrived).ceil().to_int() else panic("it's finite")

// Each pair or zero comes to rest on highlights of its own color, with nothing else on them and
// nothing of another pair between them. It's all on the board, and fades where it is.
pub fn expect_clear_meetings(footage: Footage) {
  step = footage.cue.step
  frame = footage.frames[meeting_frame]
  staying = Set.of(footage.last().map(shape => shape.element))
  chips = frame.filter(shape => shape.figure is :panel and not staying.has(shape.element))
  words = frame.filter(shape => shape.figure is :words(_, _))
  lines = Band.board.ink(footage.last())
  var places = List<Box>(), colors = Set<Text>()
  for index, action in step.actions {
    tracks = action.canceled
      .filter_map(id => footage.old_line.get(id))
      .flat_map(
        shape => footage.tracks.filter(
          track => looks_like(track[0], shape) and not under_way(track).is_empty()
        )
      )
    met = tracks.map(track => track[meeting_frame])
    expect met.all(shape => shape.opacity > 0.99)
    expect tracks.all(track => looks_like(track[meeting_frame], track[frame_count]))

    own = chips.filter(chip => met.any(shape => chip.box.holds(shape.box)))
    expect not own.is_empty()
      and own.all(chip => chip.color == drawing.accent_of(step.move, index).pale)
    place = viewer.box_of(own)
    expect screen.holds(place) and not places.any(other => other.overlaps(place))
    expect not lines.any(shape => shape.box.overlaps(place))
    expect words.count(shape => shape.box.overlaps(place)) == met.size
    expect met.all(shape => met.count(other => other.box.overlaps(shape.box)) == 1)
    places.push(place)
    colors.add(own[0].color)
  }

  expect colors.size == step.actions.size
}

test "two pairs of opposites don't rest on one spot" {
  (typed, scene) = each(("3x + 5 - (5 + 3x) = x", 2), ("x + 3 - 3 - x = 0", 1))
  movie = filmed(typed).movie
  met = Band.between_lines.ink(movie.frame(scene, have_met))
    .filter(shape => shape.figure is :words(_, _))
  expect met.size >= 4 and met.all(shape => met.count(other => other.box.overlaps(shape.box)) == 1)
}

test "each pair and each zero meets in a clear place" {
  typed = each(
    "3x + 5 - (5 + 3x) = x",
    "x + 3 + 0 - 3 = 1",
    "1/2 + x/3 - 1/2 = 1",  // taller than the usual space between the lines
    "1 + 2 + 3 + 4 + 5 + 6 + 7 + x - 7 - 6 - 5 - 4 - 3 - 2 - 1 = 0 + 0",
    // wider than the line, once they're side by side
    "(x + 1 - 1 + 2 - 2 + 3 - 3 + 4 - 4)/(1 + 5 - 5 + 6 - 6 + 7 - 7 + 8 - 8) = 1",
  )

  follow_step(Footage.first_step(typed, move: :cancel))
}

table Opposite   | typed: Str {
  zero           | "0"
  whole          | "3"
  long           | "1000000"
  letter         | "x"
  multiple       | "12x"
  fraction       | "1/2"
  part_of_letter | "2x/3"
}

type Spread = Int where 0 <= it <= 4

// A term and its opposite go into one of the line's sums, each at a position among its terms.
data Pair { term: Opposite, sum: Spread, first: Spread, second: Spread }

type Pairs = List<Pair> where 1 <= it.size <= 8

test "opposites that are scattered through a line's sums each meet in a clear place" (
  pairs: Pairs,
) {
  set_time_limit(120s)
  var sums = List.filled<List<Text>>(5, ["+ 5"])
  for pair in pairs {
    // The last sum is a denominator, which can't have the letter.
    edit sum = sums[if pair.term.typed.contains("x") { pair.sum % 4 } else { pair.sum }]
    sum.insert(pair.first % (sum.size + 1), "+ {pair.term.typed}")
    sum.insert(pair.second % (sum.size + 1), "- {pair.term.typed}")
  }

  typed = sums.map(sum => sum.join(" "))
  line = "{typed[0]} + 2(x {typed[1]}) = {typed[2]} + (x {typed[3]})/(1 {typed[4]})"
  follow_step(Footage.first_step(line, move: :cancel))
}
