// These tests read the number line off the film's last scene.
import ./comparison { Comparison }
import ./fixtures { filmed }
import ./parser
import ./samples { Expression }
import ./screen { Band, screen }
import ./solutions { solutions_of }
import ./viewer { Box, Painted }

fn label_at(shapes: [Painted], x: F64) -> Text {
  labels =
    shapes.filter(shape => shape.figure is :words(_, _) and (shape.box.center().x - x).abs() < 0.01)
  [Painted { figure: :words(words, _), .. }] = labels else panic("each mark has one label")
  words
}

// Writes out what's on the line from left to right, as in "<== 0 == ○3 --".
fn read_axis(frame: [Painted]) -> Text {
  space = Box { ..screen, top: Band.number_line.top, bottom: Band.number_line.bottom }
  shapes = frame.filter(shape => shape.figure is not :panel and space.has(shape.box.center()))
  if shapes.is_empty() { return "nothing" }
  expect shapes.all(shape => space.holds(shape.box) and shape.opacity > 0.99)

  level = shapes.filter(shape => shape.figure is :strokes(_) and shape.box.top == shape.box.bottom)
  [thin] = level.filter(shape => shape.thickness < 5.0) else panic("there's one thin line")
  rays = level.filter(shape => shape.thickness > 10.0 and shape.box.top == thin.box.top)
  heads = shapes.filter_map(shape => if shape.figure is :outline([tip, _, _]) { tip } else { none })
  marks = shapes
    .filter(shape => shape.figure is :disc or shape.box.left == shape.box.right)
    .sorted_by(shape => shape.box.left)
  labels = shapes.filter(shape => shape.figure is :words(_, _)).sorted_by(shape => shape.box.left)
  expect shapes.size == 1 + rays.size + heads.size + 2 * marks.size
  expect every i in 1..labels.size { labels[i - 1].box.right + 20.0 < labels[i].box.left }

  var words = List<Text>(), from = thin.box.left + 40.0
  for mark in marks {
    center = mark.box.center()
    expect center.y == thin.box.top and rays.all(ray => ray.element < mark.element)
    dot = if mark.figure is not :disc {
      ""
    } else if mark.color == drawing.paper {
      "○"
    } else {
      "●"
    }

    expect mark.thickness > 0.0
    words += [stretch(rays, from, center.x), "{dot}{label_at(labels, center.x)}"]
    from = center.x
  }

  words.push(stretch(rays, from, thin.box.right - 40.0))
  left = if heads.any(tip => tip.x <= thin.box.left) { "<" } else { "" }
  right = if heads.any(tip => tip.x >= thin.box.right) { ">" } else { "" }
  "{left}{words.join(" ")}{right}"
}

// The stretch is shaded either all the way or not at all.
fn stretch(rays: [Painted], from: F64, to: F64) -> Text {
  if rays.any(ray => ray.box.left <= from and to <= ray.box.right) { return "==" }
  expect rays.all(ray => ray.box.right <= from or to <= ray.box.left)
  "--"
}

// A viewer that can't animate shows the same.
fn shown(typed: Str, as_decimal: Bool = false) -> Text {
  movie = filmed(typed, as_decimal).movie
  seen = read_axis(movie.still())
  expect read_axis(movie.frame(movie.cuts.size - 2, 50.0)) == seen
  seen
}

test shown {
  "2x + 3 < 9"   => "<== 0 == ○3 --"
  "5 - 2x >= 11" => "<== ●−3 -- 0 --"
  "4 - n < 6"    => "-- ○−2 == 0 ==>"
  "4 <= 3x"      => "-- 0 -- ●4/3 ==>"
  "x > 0"        => "-- ○0 ==>"
  "-x >= 0"      => "<== ●0 --"
  "1000x > 1"    => "-- 0 -- ○1/1000 ==>"
  "x < x + 1"    => "<== 0 ==>"
  "1 <= 1"       => "<== 0 ==>"
  "x > x"        => "-- 0 --"
  "x + 1 = x"    => "nothing"
}

test "the label is a decimal just when the answer is" {
  expect shown("3 - 4x >= 13", as_decimal: true) == "<== ●−2.5 -- 0 --"
  expect shown("x > 1/20", as_decimal: true) == "-- 0 -- ○0.05 ==>"
  expect shown("4 <= 3x", as_decimal: true) == "-- 0 -- ●4/3 ==>"
  expect shown("x < x + 1/2", as_decimal: true) == "<== 0 ==>"
}

test "a long label stays whole, inside the picture and clear of zero" {
  digits = "123456789".repeat(each(1, 4, 40)) + "1"
  power = "1" + "0".repeat(digits.size - 1)
  expect shown("x < {digits}") == "<== 0 == ○{digits} --"
  expect shown("x >= -{digits}/{power}") == "-- ●−{digits}/{power} == 0 ==>"
}

test "the number line of a generated inequality shows its solutions" (
  left: Expression,
  comparison: Comparison,
  right: Expression,
) {
  set_time_limit(120s)
  if comparison is :equal { return }
  typed = "{left.typed()} {comparison.sign} {right.typed()}"
  wanted = match solutions_of(parser.parse(typed)) {
    some(:every_number) => "<== 0 ==>"
    some(:no_number) => "-- 0 --"
    some(:ray(ray)) => {
      (before, after) = if ray.comparison is :less | :at_most { ("==", "--") } else { ("--", "==") }
      point = "{if ray.comparison is :less | :greater { "○" } else { "●" }}{ray.boundary}"
      line = match ray.boundary.top.sign() {
        0 => "{before} {point} {after}"
        1 => "{before} 0 {before} {point} {after}"
        else => "{before} {point} {after} 0 {after}"
      }

      if before == "==" { "<{line}" } else { "{line}>" }
    }
    else => panic("an inequality has a ray, no number or every number")
  }

  expect shown(typed) == wanted
}
