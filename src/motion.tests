// These tests say where each glyph is sent. joints.tests watches how the bars are then steered.
import ./fixtures { lesson_for }
import ./samples { Expression }
import ./typeset { Shape, typeset }

const pitch = 400

fn first_motion(typed: Str, as_decimal: Bool = false) -> Motion {
  lesson = lesson_for(typed, as_decimal)
  step = lesson.chapters[0].steps[0]
  Motion.unsteered(typeset(lesson.original.equation), step, typeset(step.after.equation), pitch)
}

fn Motion.of_shape(self, shape: Shape) -> List<Flight> {
  @flights.filter(flight => flight.look.shape == shape)
}

test "a multiplier spreads from one place to each term" {
  motion = first_motion("3(x - 2) = 1")
  [first, second] = motion.of_shape(:digits("3")) else panic("expected two copies")
  expect first.from == second.from and first.to != second.to and first.is_active()
  expect motion.chips.size == 1 and motion.trails.size == 2
  expect not motion.of_shape(:letter('x'))[0].is_active()
}

test "a term crosses the equals sign, and its sign turns on the way" {
  motion = first_motion("x + 4 = 9")
  expect motion.of_shape(:digits("4")) is [four] and four.from.x < 0 < four.to.x
  expect motion.of_shape(:plus) is [Flight { showing: :first_half, .. }]
  expect motion.of_shape(:minus) is [Flight { showing: :second_half, .. }]
}

test "like terms slide to one place" {
  motion = first_motion("2x + 1 + 3x = 9")
  total = motion.of_shape(:digits("5"))[0].to
  expect motion.of_shape(:digits("2"))[0].to == total
  expect motion.of_shape(:digits("3"))[0].to == total
  expect motion.trails is [first, second] and first.to == second.to and first.from != second.from
}

test "opposites meet between the lines and fade" {
  motion = first_motion("4 + x - 4 = 9")
  fours = motion.of_shape(:digits("4"))
  expect fours.size == 2 and motion.struck.size == 2
  expect fours.all(four => four.showing is :until_canceled and four.to.y == pitch / 2)
}

test "a common denominator comes in once, and spreads to every term" {
  motion = first_motion("x/2 + 1/3 = 1")
  newcomer = motion.newcomer else panic("expected a newcomer")
  expect motion.of_shape(:digits("6")).map(six => six.from) == List.filled(3, newcomer.center)
}

test "12 · 1/2 keeps its dot and its bar until they merge into 6" {
  motion = first_motion("12 * 1/2 = x")
  total = motion.of_shape(:digits("6"))[0].to
  expect motion.of_shape(each(Shape.dot, Shape.bar)) is [joint]
    and joint.to == total
    and joint.showing is :until_met
    and joint.is_active()
}

test "a dot that stays flies to its new place, and one between struck numbers stays behind" {
  expect first_motion("0.5 + 2 * 3 = x").of_shape(:dot) is [dot]
    and dot.showing is :throughout
    and not dot.is_active()
  expect first_motion("2 * 3x/6 = 1").of_shape(:dot).is_empty()
}

test "a bar stays behind with a denominator that's struck out" {
  motion =
    first_motion(each("2x/2 = 1", "-2x/-2 = 1", "4 * x/4 = 1", "3(x + 1)/3 = 1", "5 * 2/2 = x"))
  expect motion.struck.size == 2 and motion.of_shape(:bar).is_empty()
}

test "a bar stays with its struck denominator even if the new line has another fraction's bar" {
  motion = first_motion("x/3 * 3/2 = 1")
  starts = Set.of(motion.of_shape(:bar).map(bar => bar.from.x))
  expect starts.keys() == [motion.of_shape(:digits("2"))[0].from.x]
}

test "a bar goes along with a denominator that's only partly struck out, or that meets its opposite" {
  expect first_motion("3x/(3/2) = 1").of_shape(:bar).size == 2
  expect first_motion("1/2 + x - 1/2 = 1").of_shape(:bar).map(bar => bar.showing)
    == [:until_canceled, :until_canceled]
}

test "a number that turns into a fraction has its bar as soon as it has its digits" {
  motion = first_motion("0.5 = x")
  start = motion.of_shape(:digits("0.5"))[0].from
  expect motion.of_shape(each(Shape.digits("1"), Shape.bar, Shape.digits("2"))) is [part]
    and part.from == start
    and part.showing is :second_half
}

test "a fraction travels with its bar, a highlight and a trail, and merges into its decimal" {
  motion = first_motion("p = 201/4", as_decimal: true)
  [decimal] = motion.of_shape(:digits("50.25")) else panic("expected one decimal")
  expect decimal.showing is :once_there and motion.chips.size == 1 and motion.trails.size == 1
  expect motion.of_shape(each(Shape.digits("201"), Shape.bar, Shape.digits("4"))) is [part]
    and part.to == decimal.to
    and part.showing is :until_met
    and part.is_active()
}

test "the flights end as exactly the new line, and leave no number or letter behind" (
  left: Expression,
  right: Expression,
) {
  lesson = lesson_for("{left.typed()} = {right.typed()}")
  for chapter in lesson.chapters {
    var before = typeset(lesson.original.equation)
    for step in chapter.steps {
      after = typeset(step.after.equation)
      motion = Motion.unsteered(before, step, after, pitch)
      landed =
        motion.flights.filter(flight => flight.showing is :throughout | :second_half | :once_there)
      wanted = after.glyphs.filter(glyph => glyph.is_visible())
      expect landed.map(flight => (flight.look, flight.to.x, flight.to.y - pitch))
        == wanted.map(glyph => (glyph.look, glyph.center.x, glyph.center.y))

      departures = Set.of(motion.flights.map(flight => flight.from))
      for glyph in before.glyphs {
        if glyph.look.shape is :digits(_) | :letter(_) {
          expect departures.has(glyph.center) or motion.struck.has(glyph.bounds())
        }
      }

      before = after
    }
  }
}
